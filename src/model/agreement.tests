// The whole server against the plain model, in each kind of random market.
import keys
import random
import server/scenarios
import ../market { Sale }
import ../scene { load, move_naomi, open_auction, sale, with_server }
import ./checks {
  check_benchmarks, check_comparison, check_directs, check_index, check_summary, check_totals,
}
import ./markets { pick, random_run }
import ./plain { Run, between, family_of, growers, new_years, weeks }

with scenarios
with Keys, keys.KeyChecks = scene.fake_keys()

// ## Every kind of read

// Loads three batches and withdraws one. A rose may become a tulip after any of them. Returns how
// many benchmarks were shown.
fn check_random_market(seed: Int, batch_size: Size) -> Int {
  var rng = random.new(seed), lots = List<Sale>(), shown = 0
  var tulips: List<Text> = ["strong-gold"]
  clerk = open_auction()
  (withdrawn, moved_after) = (rng.below(3), rng.below(6))
  for batch in 0..3 {
    sales = markets.mixed(edit rng, batch_size)
    load(clerk, "batch-{batch}", sales)
    if batch != withdrawn { lots.extend(sales) }
    if batch == moved_after {
      move_naomi(clerk, "tulip")
      tulips.push("naomi")
    }
  }

  expect clerk.delete("/batches/batch-{withdrawn}").status() == 204
  for family in ["rose", "tulip"] {
    _ = check_index(clerk, family, lots.filter(lot => family_of(lot, tulips) == family), weeks)
  }

  for (week, monday, sunday) in weeks {
    check_totals(clerk.get("/weeks/{week}/totals"), between(lots, monday, sunday), tulips)
  }

  for grower in growers {
    own = lots.filter(lot => lot.grower == grower)
    shown += check_benchmarks(clerk, "/growers/{grower}/lots?limit={3 + rng.below(12)}", own, lots)
  }

  (_, from, to) = pick(edit rng, weeks)
  wanted = between(lots, from, to).filter(lot => lot.grower == "ann" and lot.variety == "avalanche")
  _ = check_benchmarks(
    clerk,
    "/growers/ann/lots?limit=2&from={from}&to={to}&variety=avalanche",
    wanted,
    lots,
  )
  shown
}

type BatchSize = Int where 1 <= it <= 30

test "the server agrees with the model" (seed: u32, batch_size: BatchSize) {
  set_time_limit(120s)
  with_server(() => { _ = check_random_market(seed, batch_size) })
}

test "it agrees in a busy market, where some benchmarks are shown and some withheld" {
  with_server(() => expect 0 < check_random_market(1, 100) < 200)
}

// ## Lots and summaries

test "it agrees on a summary of more products than are read at once" {
  with_server(() => {
    var rng = random.new(1)
    lots = markets.wide(edit rng)
    clerk = open_auction()
    load(clerk, "wide", lots)
    check_summary(clerk.get("/growers/ann/summary"), lots.filter(lot => lot.grower == "ann"), lots)
  })
}

type Hour = Int where 0 <= it <= 23

test "it agrees as the days go by, on pages with lots of yesterday, today and tomorrow" (
  seed: u32,
  hour: Hour,
) {
  set_time_limit(120s)
  days: List<Text> = ["2027-02-28", "2027-03-01", "2027-03-02", "2027-03-03"]
  with_server(() => {
    var rng = random.new(seed)
    lots = markets.on_days(edit rng, days[..3])
    clerk = open_auction()
    load(clerk, "lately", lots)
    for today in days[1..] {
      if today != days[1] { scene.set_clock("{today}T{hour.zero_pad(2)}:00:00Z") }
      for grower in growers {
        own = lots.filter(lot => lot.grower == grower)
        _ = check_benchmarks(
          clerk,
          "/growers/{grower}/lots?limit={3 + rng.below(12)}",
          own,
          lots,
          today,
        )
      }
    }
  })
}

// ## The index in a thin market

// Returns how many weeks matched by passing over others.
fn check_thin_market(seed: Int, lengths: Int) -> Int {
  var rng = random.new(seed)
  (calendar, lots) = markets.thin(edit rng, lengths)
  clerk = open_auction()

  // Another family's sales never make a week match, or keep it from being passed over.
  tulips = calendar.map(((_, monday, _)) => sale(1, 1, on: monday, variety: "strong-gold"))
  load(clerk, "thin", lots + tulips)
  check_index(clerk, "rose", lots, calendar)
}

type Lengths = Int where 2 <= it <= 12

test "it agrees in a thin market, from every base" (seed: u32, lengths: Lengths) {
  set_time_limit(120s)
  with_server(() => { _ = check_thin_market(seed, lengths) })
}

test "it agrees where several weeks match by passing over others" {
  with_server(() => expect check_thin_market(1, 6) >= 3)
}

// ## Comparisons

// Compares random periods before and after a withdrawal and a variety's move.
fn check_random_periods(seed: Int, batch_size: Size) {
  var rng = random.new(seed)
  clerk = open_auction()
  batches = List.filled_by(2, _ => markets.mixed(edit rng, batch_size, new_years))
  for at, sales in batches { load(clerk, "batch-{at}", sales) }

  var lots = batches[0] + batches[1]
  var tulips: List<Text> = ["strong-gold"]
  for is_revised in [false, true] {
    if is_revised {
      expect clerk.delete("/batches/batch-1").status() == 204
      move_naomi(clerk, "tulip")
      lots = batches[0]
      tulips.push("naomi")
    }

    family = if rng.below(3) == 0 { "tulip" } else { "rose" }
    own = lots.filter(lot => family_of(lot, tulips) == family)
    (period, against, span) = (random_run(edit rng), random_run(edit rng), random_run(edit rng))
    path = "/families/{family}/comparison?period={period.first}..{period.last}"
    _ = check_comparison(clerk.get(path), own, period, period.year_before())
    _ = check_comparison(clerk.get("{path}&against={against.name()}"), own, period, against)
    fixed = if rng.below(2) == 0 { some(against) } else { none }
    _ = check_directs(clerk, family, own, "base={span.first}&to={span.last}", fixed)
  }
}

test "it agrees on comparisons of any two periods, from any span of the index" (
  seed: u32,
  batch_size: BatchSize,
) {
  set_time_limit(120s)
  with_server(() => check_random_periods(seed, batch_size))
}

test "it agrees on every week of a busy market, against a year before and against each week" {
  with_server(() => {
    var rng = random.new(1)
    lots = markets.mixed(edit rng, 100, new_years)
    roses = lots.filter(lot => lot.variety != "strong-gold")
    clerk = open_auction()
    load(clerk, "busy", lots)
    expect check_directs(clerk, "rose", roses, "", none) == 4
    for (week, _, _) in new_years {
      expect check_directs(clerk, "rose", roses, "", Run { first: week, last: week }) == 7
    }
  })
}

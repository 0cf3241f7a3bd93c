// The whole server against a plain model, which is a list of sales and some floats. It's written
// from SPEC.md and NOTES.md, and calls none of the server's code.
import keys
import random
import server/scenarios { Reply, TestClient }
import ./market { Price, Sale }
import ./scene { load, move_naomi, open_auction, sale, with_server }

with scenarios
with Keys, keys.KeyChecks = scene.fake_keys()

const growers: List<market.Code> = ["ann", "bo", "cas", "dirk", "eva"]

// Each week's name, Monday and Sunday.
type Calendar = List<(Text, Text, Text)>

// These have a new year and a gap among them.
const weeks: Calendar = [
  ("2026-W53", "2026-12-28", "2027-01-03"),
  ("2027-W01", "2027-01-04", "2027-01-10"),
  ("2027-W03", "2027-01-18", "2027-01-24"),
]

fn pick<T: Copy + Owned>(edit rng: random.Rng, choices: [T]) -> T {
  choices[rng.below(choices.size)]
}

// Most are of a common rose, so that some lots have three rivals and some products have no match.
fn random_sale(edit rng: random.Rng, calendar: Calendar = weeks) -> Sale {
  (_, monday, sunday) = pick(edit rng, calendar)
  sale(
    1 + rng.below(5_000),
    Price(market.Euros.units(50 + rng.below(2_000))),
    on: if rng.below(4) == 0 { sunday } else { monday },
    grower: pick(edit rng, growers),
    variety: match rng.below(6) {
      0 => "naomi"
      1 => "strong-gold"
      else => "avalanche"
    },
    length_cm: if rng.below(5) == 0 { 70 } else { 50 },
    quality: if rng.below(5) == 0 { :a2 } else { :a1 },
  )
}

// `tulips` is the varieties that are in that family now.
fn family_of(lot: Sale, tulips: [Text]) -> Str {
  if tulips.has(lot.variety) { "tulip" } else { "rose" }
}

fn grade(lot: Sale) -> Text {
  "{lot.variety} {lot.length_cm} {lot.quality.name.upper_ascii()}"
}

fn of_grade(lots: [Sale], wanted: Str) -> List<Sale> { lots.filter(lot => grade(lot) == wanted) }

fn between(lots: [Sale], from: Str, to: Str) -> List<Sale> {
  lots.filter(lot => from <= "{lot.day}" <= to)
}

fn stems(lots: [Sale]) -> Int { lots.sum(lot => Int(lot.stems)) }
fn turnover(lots: [Sale]) -> F64 { lots.sum(lot => F64(lot.price) * F64(lot.stems)) }
fn mean_price(lots: [Sale]) -> F64 { turnover(lots) / F64(stems(lots)) }

// A matched grade's weight, and what it multiplies the index by.
data Effect { weight: F64, factor: F64 }

fn effects(before: [Sale], after: [Sale]) -> Map<Text, Effect> {
  still_sold = before.filter(lot => not of_grade(after, grade(lot)).is_empty())
  sold_again = after.filter(lot => not of_grade(before, grade(lot)).is_empty())
  Map.of(still_sold, lot => {
    (earlier, later) = (of_grade(before, grade(lot)), of_grade(after, grade(lot)))
    weight =
      (turnover(earlier) / turnover(still_sold) + turnover(later) / turnover(sold_again)) / 2.0
    (grade(lot), Effect { weight, factor: (mean_price(later) / mean_price(earlier)).pow(weight) })
  })
}

fn price_ratio(matched: Map<Text, Effect>) -> F64 {
  var ratio = 1.0
  for _, effect in matched { ratio *= effect.factor }
  ratio
}

// Figures have four places. A contribution is the difference of two that were rounded.
fn shows(reply: Reply, path: Str, exact: F64, roundings: F64 = 1.0) -> Bool {
  reply.json_at(path).to_float() is some(shown) and (shown - exact).abs() <= roundings * 0.000051
}

fn grade_at(reply: Reply, path: Str) -> Text {
  "{reply.text_at("{path}.variety")} {reply.int_at("{path}.length_cm")} {reply.text_at("{path}.quality")}"
}

// A week with sales. `level` is its index when no base is given.
data Traded { week: Text, lots: List<Sale>, has_matched: Bool, level: F64 }

fn week_to_compare(history: [Traded], lots: [Sale]) -> read Traded? {
  for earlier in reverse history {
    if not effects(earlier.lots, lots).is_empty() { return earlier }
    if earlier.has_matched { break }
  }

  history.last()
}

// `lots` are the family's. Returns how many weeks matched by passing over others.
fn check_index(clerk: TestClient, family: Str, lots: [Sale], calendar: Calendar) -> Int {
  series = clerk.get("/families/{family}/index")
  var level = 100.0, history = List<Traded>(), passing = 0
  for (week, monday, sunday) in calendar {
    after = between(lots, monday, sunday)
    why = clerk.get("/families/{family}/index/{week}")
    expect why.status() == if after.is_empty() { 404 } else { 200 }
    if after.is_empty() { continue }

    (compared_with, before): (Text, List<Sale>) = match week_to_compare(history, after) {
      some(earlier) => ("\"{earlier.week}\"", earlier.lots)
      none => ("null", [])
    }

    if history.last() is some(last) and last.lots != before { passing += 1 }
    matched = effects(before, after)
    level *= price_ratio(matched)
    point = "weeks.{history.size}"
    expect series.text_at("{point}.week") == week
    expect series.json_at("{point}.compared_with") == compared_with
    expect shows(series, "{point}.index", level)
    expect shows(series, "{point}.average_price", mean_price(after))
    expect series.int_at("{point}.stems") == stems(after)
    expect series.int_at("{point}.matched_products") == matched.size

    expect why.json_at("compared_with") == compared_with
    expect why.json_at("change_percent") == series.json_at("{point}.change_percent")
    check_breakdown(why, before, after)
    expect stems_in(why, "movers", "after.stems") == series.int_at("{point}.matched_stems")
    history.push(Traded { week, lots: after, has_matched: not matched.is_empty(), level })
  }

  expect series.int_at("weeks.size") == history.size
  for (base, _, _) in calendar {
    check_rebased(clerk.get("/families/{family}/index?base={base}"), series, history, base)
  }

  passing
}

// The part that a page of movers and a comparison have in common.
fn check_breakdown(why: Reply, before: [Sale], after: [Sale]) {
  matched = effects(before, after)
  ratio = price_ratio(matched)
  expect (why.json_at("change_percent") == "null") == matched.is_empty()
  expect matched.is_empty() or shows(why, "change_percent", 100.0 * (ratio - 1.0))
  expect why.int_at("movers.size") == matched.size
  stretch = if (ratio - 1.0).abs() < 1e-9 { 1.0 } else { (ratio - 1.0) / ratio.ln() }
  for at in 0..matched.size {
    name = grade_at(why, "movers.{at}")
    effect = matched.get(name) else panic("an unmatched product is a mover")
    expect shows(why, "movers.{at}.contribution", 100.0 * stretch * effect.factor.ln(), 2.0)
    expect shows(why, "movers.{at}.weight_percent", 100.0 * effect.weight)
    check_figures(why, "movers.{at}.before", of_grade(before, name))
    check_figures(why, "movers.{at}.after", of_grade(after, name))
  }

  check_unmatched(why, "entered", after.filter(lot => not matched.has(grade(lot))))
  check_unmatched(why, "left", before.filter(lot => not matched.has(grade(lot))))
  expect stems_in(why, "movers", "after.stems") + stems_in(why, "entered") == stems(after)
  expect stems_in(why, "movers", "before.stems") + stems_in(why, "left") == stems(before)
}

// A base only rescales the `whole` index, apart from the first week that's listed.
fn check_rebased(rebased: Reply, whole: Reply, history: [Traded], base: Str) {
  first = history.count(traded => traded.week < base)
  expect rebased.int_at("weeks.size") == history.size - first
  for at, traded in history[first..] {
    expect rebased.text_at("weeks.{at}.week") == traded.week
    expect shows(rebased, "weeks.{at}.index", 100.0 * traded.level / history[first].level)
    for (field, in_first_week) in [
      ("compared_with", "null"),
      ("change_percent", "null"),
      ("matched_products", "0"),
      ("matched_stems", "0"),
    ] {
      expect rebased.json_at("weeks.{at}.{field}")
        == if at == 0 { in_first_week } else { whole.json_at("weeks.{first + at}.{field}") }
    }
  }
}

fn check_figures(reply: Reply, path: Str, lots: [Sale]) {
  expect reply.int_at("{path}.stems") == stems(lots)
  expect shows(reply, "{path}.turnover", turnover(lots))
  expect shows(reply, "{path}.average_price", mean_price(lots))
}

fn check_unmatched(reply: Reply, list: Str, lots: [Sale]) {
  names = List.filled_by(reply.int_at("{list}.size"), at => grade_at(reply, "{list}.{at}"))
  expect names.sorted() == Set.of(lots.map(grade)).keys().sorted()
  for at, name in names { check_figures(reply, "{list}.{at}", of_grade(lots, name)) }
}

fn stems_in(reply: Reply, list: Str, field: Str = "stems") -> Int {
  List.filled_by(reply.int_at("{list}.size"), at => reply.int_at("{list}.{at}.{field}")).sum()
}

// Checks that a list's items share out `lots` by a field, and passes on each with its own lots.
fn check_level(
  reply: Reply,
  list: Str,
  lots: [Sale],
  is_in: fn(Sale, Str) -> Bool,
  then: fn(Str, [Sale]),
) {
  expect stems_in(reply, list) == stems(lots)
  for at in 0..reply.int_at("{list}.size") {
    path = "{list}.{at}"
    own = lots.filter(lot => is_in(lot, path))
    expect reply.int_at("{path}.stems") == stems(own)
      and shows(reply, "{path}.turnover", turnover(own))
    then(path, own)
  }
}

fn check_totals(totals: Reply, lots: [Sale], tulips: [Text]) {
  expect totals.int_at("stems") == stems(lots) and shows(totals, "turnover", turnover(lots))
  check_level(
    totals,
    "growers",
    lots,
    (lot, at) => lot.grower == totals.text_at("{at}.grower"),
    (_, _) => {},
  )
  check_level(
    totals,
    "days",
    lots,
    (lot, at) => "{lot.day}" == totals.text_at("{at}.day"),
    (_, _) => {},
  )
  check_level(
    totals,
    "families",
    lots,
    (lot, at) => family_of(lot, tulips) == totals.text_at("{at}.family"),
    (family, of_family) => {
      check_level(
        totals,
        "{family}.varieties",
        of_family,
        (lot, at) => lot.variety == totals.text_at("{at}.variety"),
        (variety, of_variety) => {
          check_level(
            totals,
            "{variety}.products",
            of_variety,
            (lot, at) => grade(lot) == grade_at(totals, at),
            (_, _) => {},
          )
        },
      )
    },
  )
}

// The lots that `lot` is compared with. There are none if its benchmark is withheld.
fn rivals_of(lot: Sale, lots: [Sale], today: Str) -> List<Sale> {
  same_day = lots.filter(other => other.day == lot.day and other.grower != lot.grower)
  rivals = of_grade(same_day, grade(lot))
  are_too_few = growers.count(name => rivals.any(rival => rival.grower == name)) < 3
  if are_too_few or "{lot.day}" >= today { [] } else { rivals }
}

fn check_summary(summary: Reply, own: [Sale], lots: [Sale], today: Str = "2027-03-01") {
  expect summary.int_at("lots") == own.size and summary.int_at("stems") == stems(own)
  expect shows(summary, "turnover", turnover(own))
  expect (summary.json_at("average_price") == "null") == own.is_empty()
  expect own.is_empty() or shows(summary, "average_price", mean_price(own))

  compared = own.filter(lot => not rivals_of(lot, lots, today).is_empty())
  value = compared.sum(lot => F64(lot.stems) * mean_price(rivals_of(lot, lots, today)))
  expect summary.int_at("compared_stems") == stems(compared)
  expect (summary.json_at("premium_percent") == "null") == compared.is_empty()
  expect compared.is_empty()
    or shows(summary, "premium_percent", 100.0 * (turnover(compared) / value - 1.0))
}

// Checks that a query's pages list just the `own` lots, and that its summary covers the same ones.
// Returns how many have a benchmark.
fn check_benchmarks(
  clerk: TestClient,
  path: Str,
  own: [Sale],
  lots: [Sale],
  today: Str = "2027-03-01",
) -> Int {
  check_summary(clerk.get(path.replace("/lots?", "/summary?")), own, lots, today)

  var oldest_first = own.sorted_by(lot => lot.day), shown = 0
  for page in scene.all_pages(clerk, path) {
    for at in 0..page.int_at("items.size") {
      lot = oldest_first.pop() else panic("too many lots are listed")
      expect page.int_at("items.{at}.stems") == lot.stems
      expect grade_at(page, "items.{at}") == grade(lot)
        and page.text_at("items.{at}.day") == "{lot.day}"
      rivals = rivals_of(lot, lots, today)
      if rivals.is_empty() {
        expect page.json_at("items.{at}.benchmark") == "null"
        continue
      }

      premium = 100.0 * (F64(lot.price) / mean_price(rivals) - 1.0)
      expect shows(page, "items.{at}.benchmark.price", mean_price(rivals))
      expect shows(page, "items.{at}.benchmark.premium_percent", premium)
      shown += 1
    }
  }

  expect oldest_first.is_empty()
  shown
}

// Loads three batches and withdraws one. A rose may become a tulip after any of them. Returns how
// many benchmarks were shown.
fn check_random_market(seed: Int, batch_size: Int) -> Int {
  var rng = random.new(seed), lots = List<Sale>(), shown = 0
  var tulips: List<Text> = ["strong-gold"]
  clerk = open_auction()
  (withdrawn, moved_after) = (rng.below(3), rng.below(6))
  for batch in 0..3 {
    sales = List.filled_by(batch_size, _ => random_sale(edit rng))
    load(clerk, "batch-{batch}", sales)
    if batch != withdrawn { lots.extend(sales) }
    if batch == moved_after {
      move_naomi(clerk, "tulip")
      tulips.push("naomi")
    }
  }

  expect clerk.delete("/batches/batch-{withdrawn}").status() == 204
  for family in ["rose", "tulip"] {
    _ = check_index(clerk, family, lots.filter(lot => family_of(lot, tulips) == family), weeks)
  }

  for (week, monday, sunday) in weeks {
    check_totals(clerk.get("/weeks/{week}/totals"), between(lots, monday, sunday), tulips)
  }

  for grower in growers {
    own = lots.filter(lot => lot.grower == grower)
    shown += check_benchmarks(clerk, "/growers/{grower}/lots?limit={3 + rng.below(12)}", own, lots)
  }

  (_, from, to) = pick(edit rng, weeks)
  wanted = between(lots, from, to).filter(lot => lot.grower == "ann" and lot.variety == "avalanche")
  _ = check_benchmarks(
    clerk,
    "/growers/ann/lots?limit=2&from={from}&to={to}&variety=avalanche",
    wanted,
    lots,
  )
  shown
}

type BatchSize = Int where 1 <= it <= 30

test "the server agrees with the model" (seed: u32, batch_size: BatchSize) {
  set_time_limit(120s)
  with_server(() => { _ = check_random_market(seed, batch_size) })
}

test "it agrees in a busy market, where some benchmarks are shown and some withheld" {
  with_server(() => expect 0 < check_random_market(1, 100) < 200)
}

test "it agrees on a summary of more products than are read at once" {
  with_server(() => {
    var rng = random.new(1), lots = List<Sale>()
    for length_cm in 1..=401 {
      first = Sale { ..random_sale(edit rng), grower: "ann", length_cm }
      lots.push(first)
      for grower in growers[..3 + rng.below(3)] {
        other = random_sale(edit rng)
        lots.push(Sale { ..first, grower, stems: other.stems, price: other.price })
      }
    }

    clerk = open_auction()
    load(clerk, "wide", lots)
    check_summary(clerk.get("/growers/ann/summary"), lots.filter(lot => lot.grower == "ann"), lots)
  })
}

// Twenty weeks of up to two lots each, so that many weeks match nothing. Returns how many matched
// by passing over others.
fn check_thin_market(seed: Int, lengths: Int) -> Int {
  var rng = random.new(seed), calendar = Calendar(), lots = List<Sale>()
  for week in 0..20 {
    monday = scene.day("2026-01-05").plus_days(7 * week) else panic("it's in 2026")
    sunday = monday.plus_days(6) else panic("it's in 2026")
    calendar.push(("2026-W{(week + 2).zero_pad(2)}", "{monday}", "{sunday}"))
    for _ in 0..pick(edit rng, [0, 1, 1, 1, 2]) {
      lots.push(
        sale(
          1 + rng.below(5_000),
          Price(market.Euros.units(400 + rng.below(400))),
          on: "{pick(edit rng, [monday, sunday])}",
          length_cm: 50 + rng.below(lengths),
        )
      )
    }
  }

  clerk = open_auction()

  // Another family's sales never make a week match, or keep it from being passed over.
  tulips = calendar.map(((_, monday, _)) => sale(1, 1, on: monday, variety: "strong-gold"))
  load(clerk, "thin", lots + tulips)
  check_index(clerk, "rose", lots, calendar)
}

type Lengths = Int where 2 <= it <= 12

test "it agrees in a thin market, from every base" (seed: u32, lengths: Lengths) {
  set_time_limit(120s)
  with_server(() => { _ = check_thin_market(seed, lengths) })
}

test "it agrees where several weeks match by passing over others" {
  with_server(() => expect check_thin_market(1, 6) >= 3)
}

// Two new years, of which only the second has a week 53.
const new_years: Calendar = [
  ("2025-W51", "2025-12-15", "2025-12-21"),
  ("2025-W52", "2025-12-22", "2025-12-28"),
  ("2026-W01", "2025-12-29", "2026-01-04"),
  ("2026-W51", "2026-12-14", "2026-12-20"),
  ("2026-W52", "2026-12-21", "2026-12-27"),
  ("2026-W53", "2026-12-28", "2027-01-03"),
  ("2027-W01", "2027-01-04", "2027-01-10"),
]

// The names of a period's ends, which sort as the weeks do.
data Run { first: Text, last: Text }

fn random_run(edit rng: random.Rng) -> Run {
  ends = [pick(edit rng, new_years).0, pick(edit rng, new_years).0].sorted()
  Run { first: ends[0], last: ends[if rng.below(3) == 0 { 0 } else { 1 }] }
}

fn Run.name(self) -> Text {
  if @first == @last { @first } else { "{@first}..{@last}" }
}

fn Run.lots(self, lots: [Sale]) -> List<Sale> {
  new_years
    .filter(((week, _, _)) => @first <= week <= @last)
    .flat_map(((_, monday, sunday)) => between(lots, monday, sunday))
}

fn Run.year_before(self) -> Run {
  ends = [@first, @last].map(week => {
    year = week[..4].to_int() else panic("a week begins with its year")
    "{year - 1}{week[4..].replace("W53", "W52")}"
  })

  Run { first: ends[0], last: ends[1] }
}

// `lots` are the family's. Returns whether both periods had sales.
fn check_comparison(reply: Reply, lots: [Sale], period: Run, against: Run) -> Bool {
  (before, after) = (against.lots(lots), period.lots(lots))
  have_sales = not before.is_empty() and not after.is_empty()
  expect reply.status() == if have_sales { 200 } else { 404 }
  if not have_sales { return false }

  expect reply.text_at("period") == period.name() and reply.text_at("against") == against.name()
  check_breakdown(reply, before, after)
  matched = effects(before, after)
  for (side, sold) in [("before", before), ("after", after)] {
    check_figures(reply, side, sold)
    share = turnover(sold.filter(lot => matched.has(grade(lot)))) / turnover(sold)
    expect shows(reply, "{side}.matched_percent", 100.0 * share)
  }

  mix = mean_price(after) / mean_price(before) / price_ratio(matched)
  expect (reply.json_at("mix_percent") == "null") == matched.is_empty()
  expect matched.is_empty() or shows(reply, "mix_percent", 100.0 * (mix - 1.0))
  true
}

// Checks each week's `direct` against its comparison, and that against the model. `fixed` is none
// for a year before. Returns how many weeks had one.
fn check_directs(clerk: TestClient, family: Str, lots: [Sale], span: Str, fixed: Run?) -> Int {
  against = fixed.map(run => run.name()) else "year-before"
  plain = clerk.get("/families/{family}/index?{span}")
  series = clerk.get("/families/{family}/index?{span}&against={against}")
  expect series.int_at("weeks.size") == plain.int_at("weeks.size")
  var found = 0
  for at in 0..plain.int_at("weeks.size") {
    (point, direct) = ("weeks.{at}", "weeks.{at}.direct")
    expect series.json_at(point)
      == plain.json_at(point).replace(`}`, `,"direct":` + series.json_at(direct) + `}`)

    week = Run { first: plain.text_at("{point}.week"), last: plain.text_at("{point}.week") }
    full = clerk.get("/families/{family}/comparison?period={week.name()}&against={against}")
    if not check_comparison(full, lots, week, fixed else week.year_before()) {
      expect series.json_at(direct) == "null"
      continue
    }

    for field in ["against", "change_percent", "mix_percent"] {
      expect series.json_at("{direct}.{field}") == full.json_at(field)
    }

    expect series.json_at("{direct}.matched_percent") == full.json_at("after.matched_percent")
    if plain.json_at("{point}.compared_with") == full.json_at("against") {
      expect plain.json_at("{point}.change_percent") == full.json_at("change_percent")
    }

    found += 1
  }

  found
}

// Compares random periods before and after a withdrawal and a variety's move.
fn check_random_periods(seed: Int, batch_size: Int) {
  var rng = random.new(seed)
  clerk = open_auction()
  batches =
    List.filled_by(2, _ => List.filled_by(batch_size, _ => random_sale(edit rng, new_years)))
  for at, sales in batches { load(clerk, "batch-{at}", sales) }

  var lots = batches[0] + batches[1]
  var tulips: List<Text> = ["strong-gold"]
  for is_revised in [false, true] {
    if is_revised {
      expect clerk.delete("/batches/batch-1").status() == 204
      move_naomi(clerk, "tulip")
      lots = batches[0]
      tulips.push("naomi")
    }

    family = if rng.below(3) == 0 { "tulip" } else { "rose" }
    own = lots.filter(lot => family_of(lot, tulips) == family)
    (period, against, span) = (random_run(edit rng), random_run(edit rng), random_run(edit rng))
    path = "/families/{family}/comparison?period={period.first}..{period.last}"
    _ = check_comparison(clerk.get(path), own, period, period.year_before())
    _ = check_comparison(clerk.get("{path}&against={against.name()}"), own, period, against)
    fixed = if rng.below(2) == 0 { some(against) } else { none }
    _ = check_directs(clerk, family, own, "base={span.first}&to={span.last}", fixed)
  }
}

test "it agrees on comparisons of any two periods, from any span of the index" (
  seed: u32,
  batch_size: BatchSize,
) {
  set_time_limit(120s)
  with_server(() => check_random_periods(seed, batch_size))
}

test "it agrees on every week of a busy market, against a year before and against each week" {
  with_server(() => {
    var rng = random.new(1)
    lots = List.filled_by(100, _ => random_sale(edit rng, new_years))
    roses = lots.filter(lot => lot.variety != "strong-gold")
    clerk = open_auction()
    load(clerk, "busy", lots)
    expect check_directs(clerk, "rose", roses, "", none) == 4
    for (week, _, _) in new_years {
      expect check_directs(clerk, "rose", roses, "", Run { first: week, last: week }) == 7
    }
  })
}

type Hour = Int where 0 <= it <= 23

test "it agrees as the days go by, on pages with lots of yesterday, today and tomorrow" (
  seed: u32,
  hour: Hour,
) {
  set_time_limit(120s)
  days: List<Text> = ["2027-02-28", "2027-03-01", "2027-03-02", "2027-03-03"]
  with_server(() => {
    var rng = random.new(seed)
    lots = List.filled_by(60, _ => Sale {
      ..random_sale(edit rng),
      day: scene.day(pick(edit rng, days[..3])),
    })

    clerk = open_auction()
    load(clerk, "lately", lots)
    for today in days[1..] {
      if today != days[1] { scene.set_clock("{today}T{hour.zero_pad(2)}:00:00Z") }
      for grower in growers {
        own = lots.filter(lot => lot.grower == grower)
        _ = check_benchmarks(
          clerk,
          "/growers/{grower}/lots?limit={3 + rng.below(12)}",
          own,
          lots,
          today,
        )
      }
    }
  })
}

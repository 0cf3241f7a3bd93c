// The whole server against a plain model, which is a list of sales and some floats. It's written
// from SPEC.md and NOTES.md, and calls none of the server's code.
import keys
import random
import server/scenarios { Reply, TestClient }
import ./market { Price, Sale }
import ./scene { load, open_auction, sale, with_server }

with scenarios
with Keys, keys.KeyChecks = scene.fake_keys()

const growers: List<market.Code> = ["ann", "bo", "cas", "dirk", "eva"]

// Each week's Monday and Sunday, with a new year and a gap among them.
const weeks: List<(Text, Text, Text)> = [
  ("2026-W53", "2026-12-28", "2027-01-03"),
  ("2027-W01", "2027-01-04", "2027-01-10"),
  ("2027-W03", "2027-01-18", "2027-01-24"),
]

fn pick<T: Copy + Owned>(edit rng: random.Rng, choices: [T]) -> T {
  choices[rng.below(choices.size)]
}

// Most are of a common rose, so that some lots have three rivals and some products have no match.
fn random_sale(edit rng: random.Rng) -> Sale {
  (_, monday, sunday) = pick(edit rng, weeks)
  sale(
    1 + rng.below(5_000),
    Price(market.Euros.units(50 + rng.below(2_000))),
    on: if rng.below(4) == 0 { sunday } else { monday },
    grower: pick(edit rng, growers),
    variety: match rng.below(6) {
      0 => "naomi"
      1 => "strong-gold"
      else => "avalanche"
    },
    length_cm: if rng.below(5) == 0 { 70 } else { 50 },
    quality: if rng.below(5) == 0 { :a2 } else { :a1 },
  )
}

fn family_of(lot: Sale) -> Str {
  if lot.variety == "strong-gold" { "tulip" } else { "rose" }
}

fn grade(lot: Sale) -> Text {
  "{lot.variety} {lot.length_cm} {lot.quality.name.upper_ascii()}"
}

fn of_grade(lots: [Sale], wanted: Str) -> List<Sale> { lots.filter(lot => grade(lot) == wanted) }

fn between(lots: [Sale], from: Str, to: Str) -> List<Sale> {
  lots.filter(lot => from <= "{lot.day}" <= to)
}

fn stems(lots: [Sale]) -> Int { lots.sum(lot => Int(lot.stems)) }
fn turnover(lots: [Sale]) -> F64 { lots.sum(lot => F64(lot.price) * F64(lot.stems)) }
fn mean_price(lots: [Sale]) -> F64 { turnover(lots) / F64(stems(lots)) }

// What each matched grade multiplies the index by.
fn factors(before: [Sale], after: [Sale]) -> Map<Text, F64> {
  still_sold = before.filter(lot => not of_grade(after, grade(lot)).is_empty())
  sold_again = after.filter(lot => not of_grade(before, grade(lot)).is_empty())
  Map.of(still_sold, lot => {
    (earlier, later) = (of_grade(before, grade(lot)), of_grade(after, grade(lot)))
    weight =
      (turnover(earlier) / turnover(still_sold) + turnover(later) / turnover(sold_again)) / 2.0
    (grade(lot), (mean_price(later) / mean_price(earlier)).pow(weight))
  })
}

// Figures have four places. A contribution is the difference of two that were rounded.
fn shows(reply: Reply, path: Str, exact: F64, roundings: F64 = 1.0) -> Bool {
  reply.json_at(path).to_float() is some(shown) and (shown - exact).abs() <= roundings * 0.000051
}

fn grade_at(reply: Reply, path: Str) -> Text {
  "{reply.text_at("{path}.variety")} {reply.int_at("{path}.length_cm")} {reply.text_at("{path}.quality")}"
}

fn check_index(clerk: TestClient, family: Str, lots: [Sale]) {
  series = clerk.get("/families/{family}/index")
  var level = 100.0, before = List<Sale>(), listed = 0
  for (week, monday, sunday) in weeks {
    after = between(lots, monday, sunday).filter(lot => family_of(lot) == family)
    if after.is_empty() { continue }

    matched = factors(before, after)
    var ratio = 1.0
    for _, factor in matched { ratio *= factor }
    level *= ratio
    expect series.text_at("weeks.{listed}.week") == week
    expect shows(series, "weeks.{listed}.index", level)
    expect series.int_at("weeks.{listed}.stems") == stems(after)

    why = clerk.get("/families/{family}/index/{week}")
    expect why.json_at("change_percent") == series.json_at("weeks.{listed}.change_percent")
    expect matched.is_empty() or shows(why, "change_percent", 100.0 * (ratio - 1.0))
    expect why.int_at("movers.size") == matched.size
    stretch = if (ratio - 1.0).abs() < 1e-9 { 1.0 } else { (ratio - 1.0) / ratio.ln() }
    for at in 0..matched.size {
      factor =
        matched.get(grade_at(why, "movers.{at}")) else panic("an unmatched product is a mover")
      expect shows(why, "movers.{at}.contribution", 100.0 * stretch * factor.ln(), 2.0)
    }

    expect stems_in(why, "movers", "after.stems") == series.int_at("weeks.{listed}.matched_stems")
    expect stems_in(why, "movers", "after.stems") + stems_in(why, "entered") == stems(after)
    expect stems_in(why, "movers", "before.stems") + stems_in(why, "left") == stems(before)
    before = after
    listed += 1
  }

  expect series.int_at("weeks.size") == listed
}

fn stems_in(reply: Reply, list: Str, field: Str = "stems") -> Int {
  List.filled_by(reply.int_at("{list}.size"), at => reply.int_at("{list}.{at}.{field}")).sum()
}

// Checks that a list's items share out `lots` by a field, and passes on each with its own lots.
fn check_level(
  reply: Reply,
  list: Str,
  lots: [Sale],
  is_in: fn(Sale, Str) -> Bool,
  then: fn(Str, [Sale]),
) {
  expect stems_in(reply, list) == stems(lots)
  for at in 0..reply.int_at("{list}.size") {
    path = "{list}.{at}"
    own = lots.filter(lot => is_in(lot, path))
    expect reply.int_at("{path}.stems") == stems(own)
      and shows(reply, "{path}.turnover", turnover(own))
    then(path, own)
  }
}

fn check_totals(totals: Reply, lots: [Sale]) {
  expect totals.int_at("stems") == stems(lots)
  check_level(
    totals,
    "growers",
    lots,
    (lot, at) => lot.grower == totals.text_at("{at}.grower"),
    (_, _) => {},
  )
  check_level(
    totals,
    "days",
    lots,
    (lot, at) => "{lot.day}" == totals.text_at("{at}.day"),
    (_, _) => {},
  )
  check_level(
    totals,
    "families",
    lots,
    (lot, at) => family_of(lot) == totals.text_at("{at}.family"),
    (family, of_family) => {
      check_level(
        totals,
        "{family}.varieties",
        of_family,
        (lot, at) => lot.variety == totals.text_at("{at}.variety"),
        (variety, of_variety) => {
          check_level(
            totals,
            "{variety}.products",
            of_variety,
            (lot, at) => grade(lot) == grade_at(totals, at),
            (_, _) => {},
          )
        },
      )
    },
  )
}

// Returns how many of the grower's lots have a benchmark.
fn check_benchmarks(clerk: TestClient, grower: Str, lots: [Sale]) -> Int {
  page = clerk.get("/growers/{grower}/lots")
  newest_first = lots.filter(lot => lot.grower == grower).sorted_by(lot => lot.day).reversed()
  expect page.int_at("items.size") == newest_first.size

  var shown = 0
  for at, lot in newest_first {
    expect page.int_at("items.{at}.stems") == lot.stems
    rivals =
      of_grade(lots, grade(lot)).filter(other => other.day == lot.day and other.grower != grower)
    if growers.count(name => rivals.any(rival => rival.grower == name)) < 3 {
      expect page.json_at("items.{at}.benchmark") == "null"
      continue
    }

    premium = 100.0 * (F64(lot.price) / mean_price(rivals) - 1.0)
    expect shows(page, "items.{at}.benchmark.price", mean_price(rivals))
    expect shows(page, "items.{at}.benchmark.premium_percent", premium)
    shown += 1
  }

  shown
}

// Loads three batches and withdraws one. Returns how many benchmarks were shown.
fn check_random_market(seed: Int, batch_size: Int) -> Int {
  var rng = random.new(seed), lots = List<Sale>(), shown = 0
  clerk = open_auction()
  withdrawn = rng.below(3)
  for batch in 0..3 {
    sales = List.filled_by(batch_size, _ => random_sale(edit rng))
    load(clerk, "batch-{batch}", sales)
    if batch != withdrawn { lots.extend(sales) }
  }

  expect clerk.delete("/batches/batch-{withdrawn}").status() == 204
  for family in ["rose", "tulip"] { check_index(clerk, family, lots) }
  for (week, monday, sunday) in weeks {
    check_totals(clerk.get("/weeks/{week}/totals"), between(lots, monday, sunday))
  }

  for grower in growers { shown += check_benchmarks(clerk, grower, lots) }
  shown
}

type BatchSize = Int where 1 <= it <= 30

test "the server agrees with the model" (seed: u32, batch_size: BatchSize) {
  set_time_limit(120s)
  with_server(() => { _ = check_random_market(seed, batch_size) })
}

test "it agrees in a busy market, where some benchmarks are shown and some withheld" {
  with_server(() => expect 0 < check_random_market(1, 100) < 200)
}

// Checks the server's replies against the plain model.
import server/scenarios { Reply, TestClient }
import ../market { Sale }
import ../scene
import ./plain {
  Calendar, Run, Traded, between, effects, family_of, grade, mean_price, of_grade, price_ratio,
  rivals_of, stems, turnover, week_to_compare,
}

// Figures have four places. A contribution is the difference of two that were rounded.
fn shows(reply: Reply, path: Str, exact: F64, roundings: F64 = 1.0) -> Bool {
  reply.json_at(path).to_float() is some(shown) and (shown - exact).abs() <= roundings * 0.000051
}

fn grade_at(reply: Reply, path: Str) -> Text {
  "{reply.text_at("{path}.variety")} {reply.int_at("{path}.length_cm")} {reply.text_at("{path}.quality")}"
}

fn stems_in(reply: Reply, list: Str, field: Str = "stems") -> Int {
  List.filled_by(reply.int_at("{list}.size"), at => reply.int_at("{list}.{at}.{field}")).sum()
}

// ## The index and its movers

// `lots` are the family's. Returns how many weeks matched by passing over others.
pub fn check_index(clerk: TestClient, family: Str, lots: [Sale], calendar: Calendar) -> Int {
  series = clerk.get("/families/{family}/index")
  var level = 100.0, history = List<Traded>(), passing = 0
  for (week, monday, sunday) in calendar {
    after = between(lots, monday, sunday)
    why = clerk.get("/families/{family}/index/{week}")
    expect why.status() == if after.is_empty() { 404 } else { 200 }
    if after.is_empty() { continue }

    (compared_with, before): (Text, List<Sale>) = match week_to_compare(history, after) {
      some(earlier) => ("\"{earlier.week}\"", earlier.lots)
      none => ("null", [])
    }

    if history.last() is some(last) and last.lots != before { passing += 1 }
    matched = effects(before, after)
    level *= price_ratio(matched)
    point = "weeks.{history.size}"
    expect series.text_at("{point}.week") == week
    expect series.json_at("{point}.compared_with") == compared_with
    expect shows(series, "{point}.index", level)
    expect shows(series, "{point}.average_price", mean_price(after))
    expect series.int_at("{point}.stems") == stems(after)
    expect series.int_at("{point}.matched_products") == matched.size

    expect why.json_at("compared_with") == compared_with
    expect why.json_at("change_percent") == series.json_at("{point}.change_percent")
    check_breakdown(why, before, after)
    expect stems_in(why, "movers", "after.stems") == series.int_at("{point}.matched_stems")
    history.push(Traded { week, lots: after, has_matched: not matched.is_empty(), level })
  }

  expect series.int_at("weeks.size") == history.size
  for (base, _, _) in calendar {
    check_rebased(clerk.get("/families/{family}/index?base={base}"), series, history, base)
  }

  passing
}

// The part that a page of movers and a comparison have in common.
fn check_breakdown(why: Reply, before: [Sale], after: [Sale]) {
  matched = effects(before, after)
  ratio = price_ratio(matched)
  expect (why.json_at("change_percent") == "null") == matched.is_empty()
  expect matched.is_empty() or shows(why, "change_percent", 100.0 * (ratio - 1.0))
  expect why.int_at("movers.size") == matched.size
  stretch = if (ratio - 1.0).abs() < 1e-9 { 1.0 } else { (ratio - 1.0) / ratio.ln() }
  for at in 0..matched.size {
    name = grade_at(why, "movers.{at}")
    effect = matched.get(name) else panic("an unmatched product is a mover")
    expect shows(why, "movers.{at}.contribution", 100.0 * stretch * effect.factor.ln(), 2.0)
    expect shows(why, "movers.{at}.weight_percent", 100.0 * effect.weight)
    check_figures(why, "movers.{at}.before", of_grade(before, name))
    check_figures(why, "movers.{at}.after", of_grade(after, name))
  }

  check_unmatched(why, "entered", after.filter(lot => not matched.has(grade(lot))))
  check_unmatched(why, "left", before.filter(lot => not matched.has(grade(lot))))
  expect stems_in(why, "movers", "after.stems") + stems_in(why, "entered") == stems(after)
  expect stems_in(why, "movers", "before.stems") + stems_in(why, "left") == stems(before)
}

// A base only rescales the `whole` index, apart from the first week that's listed.
fn check_rebased(rebased: Reply, whole: Reply, history: [Traded], base: Str) {
  first = history.count(traded => traded.week < base)
  expect rebased.int_at("weeks.size") == history.size - first
  for at, traded in history[first..] {
    expect rebased.text_at("weeks.{at}.week") == traded.week
    expect shows(rebased, "weeks.{at}.index", 100.0 * traded.level / history[first].level)
    for (field, in_first_week) in [
      ("compared_with", "null"),
      ("change_percent", "null"),
      ("matched_products", "0"),
      ("matched_stems", "0"),
    ] {
      expect rebased.json_at("weeks.{at}.{field}")
        == if at == 0 { in_first_week } else { whole.json_at("weeks.{first + at}.{field}") }
    }
  }
}

fn check_figures(reply: Reply, path: Str, lots: [Sale]) {
  expect reply.int_at("{path}.stems") == stems(lots)
  expect shows(reply, "{path}.turnover", turnover(lots))
  expect shows(reply, "{path}.average_price", mean_price(lots))
}

fn check_unmatched(reply: Reply, list: Str, lots: [Sale]) {
  names = List.filled_by(reply.int_at("{list}.size"), at => grade_at(reply, "{list}.{at}"))
  expect names.sorted() == Set.of(lots.map(grade)).keys().sorted()
  for at, name in names { check_figures(reply, "{list}.{at}", of_grade(lots, name)) }
}

// ## Comparisons

// `lots` are the family's. Returns whether both periods had sales.
pub fn check_comparison(reply: Reply, lots: [Sale], period: Run, against: Run) -> Bool {
  (before, after) = (against.lots(lots), period.lots(lots))
  have_sales = not before.is_empty() and not after.is_empty()
  expect reply.status() == if have_sales { 200 } else { 404 }
  if not have_sales { return false }

  expect reply.text_at("period") == period.name() and reply.text_at("against") == against.name()
  check_breakdown(reply, before, after)
  matched = effects(before, after)
  for (side, sold) in [("before", before), ("after", after)] {
    check_figures(reply, side, sold)
    share = turnover(sold.filter(lot => matched.has(grade(lot)))) / turnover(sold)
    expect shows(reply, "{side}.matched_percent", 100.0 * share)
  }

  mix = mean_price(after) / mean_price(before) / price_ratio(matched)
  expect (reply.json_at("mix_percent") == "null") == matched.is_empty()
  expect matched.is_empty() or shows(reply, "mix_percent", 100.0 * (mix - 1.0))
  true
}

// Checks each week's `direct` against its comparison, and that against the model. `fixed` is none
// for a year before. Returns how many weeks had one.
pub fn check_directs(clerk: TestClient, family: Str, lots: [Sale], span: Str, fixed: Run?) -> Int {
  against = fixed.map(run => run.name()) else "year-before"
  plain = clerk.get("/families/{family}/index?{span}")
  series = clerk.get("/families/{family}/index?{span}&against={against}")
  expect series.int_at("weeks.size") == plain.int_at("weeks.size")
  var found = 0
  for at in 0..plain.int_at("weeks.size") {
    (point, direct) = ("weeks.{at}", "weeks.{at}.direct")
    expect series.json_at(point)
      == plain.json_at(point).replace(`}`, `,"direct":` + series.json_at(direct) + `}`)

    week = Run { first: plain.text_at("{point}.week"), last: plain.text_at("{point}.week") }
    full = clerk.get("/families/{family}/comparison?period={week.name()}&against={against}")
    if not check_comparison(full, lots, week, fixed else week.year_before()) {
      expect series.json_at(direct) == "null"
      continue
    }

    for field in ["against", "change_percent", "mix_percent"] {
      expect series.json_at("{direct}.{field}") == full.json_at(field)
    }

    expect series.json_at("{direct}.matched_percent") == full.json_at("after.matched_percent")
    if plain.json_at("{point}.compared_with") == full.json_at("against") {
      expect plain.json_at("{point}.change_percent") == full.json_at("change_percent")
    }

    found += 1
  }

  found
}

// ## A week's totals

// Checks that a list's items share out `lots` by a field, and passes on each with its own lots.
fn check_level(
  reply: Reply,
  list: Str,
  lots: [Sale],
  is_in: fn(Sale, Str) -> Bool,
  then: fn(Str, [Sale]),
) {
  expect stems_in(reply, list) == stems(lots)
  for at in 0..reply.int_at("{list}.size") {
    path = "{list}.{at}"
    own = lots.filter(lot => is_in(lot, path))
    expect reply.int_at("{path}.stems") == stems(own)
      and shows(reply, "{path}.turnover", turnover(own))
    then(path, own)
  }
}

pub fn check_totals(totals: Reply, lots: [Sale], tulips: [Text]) {
  expect totals.int_at("stems") == stems(lots) and shows(totals, "turnover", turnover(lots))
  check_level(
    totals,
    "growers",
    lots,
    (lot, at) => lot.grower == totals.text_at("{at}.grower"),
    (_, _) => {},
  )
  check_level(
    totals,
    "days",
    lots,
    (lot, at) => "{lot.day}" == totals.text_at("{at}.day"),
    (_, _) => {},
  )
  check_level(
    totals,
    "families",
    lots,
    (lot, at) => family_of(lot, tulips) == totals.text_at("{at}.family"),
    (family, of_family) => {
      check_level(
        totals,
        "{family}.varieties",
        of_family,
        (lot, at) => lot.variety == totals.text_at("{at}.variety"),
        (variety, of_variety) => {
          check_level(
            totals,
            "{variety}.products",
            of_variety,
            (lot, at) => grade(lot) == grade_at(totals, at),
            (_, _) => {},
          )
        },
      )
    },
  )
}

// ## Lots and summaries

pub fn check_summary(summary: Reply, own: [Sale], lots: [Sale], today: Str = "2027-03-01") {
  expect summary.int_at("lots") == own.size and summary.int_at("stems") == stems(own)
  expect shows(summary, "turnover", turnover(own))
  expect (summary.json_at("average_price") == "null") == own.is_empty()
  expect own.is_empty() or shows(summary, "average_price", mean_price(own))

  compared = own.filter(lot => not rivals_of(lot, lots, today).is_empty())
  value = compared.sum(lot => F64(lot.stems) * mean_price(rivals_of(lot, lots, today)))
  expect summary.int_at("compared_stems") == stems(compared)
  expect (summary.json_at("premium_percent") == "null") == compared.is_empty()
  expect compared.is_empty()
    or shows(summary, "premium_percent", 100.0 * (turnover(compared) / value - 1.0))
}

// Checks that a query's pages list just the `own` lots, and that its summary covers the same ones.
// Returns how many have a benchmark.
pub fn check_benchmarks(
  clerk: TestClient,
  path: Str,
  own: [Sale],
  lots: [Sale],
  today: Str = "2027-03-01",
) -> Int {
  check_summary(clerk.get(path.replace("/lots?", "/summary?")), own, lots, today)

  var oldest_first = own.sorted_by(lot => lot.day), shown = 0
  for page in scene.all_pages(clerk, path) {
    for at in 0..page.int_at("items.size") {
      lot = oldest_first.pop() else panic("too many lots are listed")
      expect page.int_at("items.{at}.stems") == lot.stems
      expect grade_at(page, "items.{at}") == grade(lot)
        and page.text_at("items.{at}.day") == "{lot.day}"
      rivals = rivals_of(lot, lots, today)
      if rivals.is_empty() {
        expect page.json_at("items.{at}.benchmark") == "null"
        continue
      }

      premium = 100.0 * (F64(lot.price) / mean_price(rivals) - 1.0)
      expect shows(page, "items.{at}.benchmark.price", mean_price(rivals))
      expect shows(page, "items.{at}.benchmark.premium_percent", premium)
      shown += 1
    }
  }

  expect oldest_first.is_empty()
  shown
}

// The plain model, which is a list of sales and some floats. It's written from SPEC.md, README.md
// and NOTES.md, and calls none of the server's code.
import ../market { Code, Sale }

pub const growers: List<Code> = ["ann", "bo", "cas", "dirk", "eva"]

// `tulips` is the varieties that are in that family now.
pub fn family_of(lot: Sale, tulips: [Text]) -> Str {
  if tulips.has(lot.variety) { "tulip" } else { "rose" }
}

pub fn grade(lot: Sale) -> Text {
  "{lot.variety} {lot.length_cm} {lot.quality.name.upper_ascii()}"
}

pub fn of_grade(lots: [Sale], wanted: Str) -> List<Sale> {
  lots.filter(lot => grade(lot) == wanted)
}

pub fn between(lots: [Sale], from: Str, to: Str) -> List<Sale> {
  lots.filter(lot => from <= "{lot.day}" <= to)
}

pub fn stems(lots: [Sale]) -> Int { lots.sum(lot => Int(lot.stems)) }
pub fn turnover(lots: [Sale]) -> F64 { lots.sum(lot => F64(lot.price) * F64(lot.stems)) }
pub fn mean_price(lots: [Sale]) -> F64 { turnover(lots) / F64(stems(lots)) }

// A matched grade's weight, and what it multiplies the index by.
pub data Effect { weight: F64, factor: F64 }

pub fn effects(before: [Sale], after: [Sale]) -> Map<Text, Effect> {
  still_sold = before.filter(lot => not of_grade(after, grade(lot)).is_empty())
  sold_again = after.filter(lot => not of_grade(before, grade(lot)).is_empty())
  Map.of(still_sold, lot => {
    (earlier, later) = (of_grade(before, grade(lot)), of_grade(after, grade(lot)))
    weight =
      (turnover(earlier) / turnover(still_sold) + turnover(later) / turnover(sold_again)) / 2.0
    (grade(lot), Effect { weight, factor: (mean_price(later) / mean_price(earlier)).pow(weight) })
  })
}

pub fn price_ratio(matched: Map<Text, Effect>) -> F64 {
  var ratio = 1.0
  for _, effect in matched { ratio *= effect.factor }
  ratio
}

// A week with sales. `level` is its index when no base is given.
pub data Traded { week: Text, lots: List<Sale>, has_matched: Bool, level: F64 }

pub fn week_to_compare(history: [Traded], lots: [Sale]) -> read Traded? {
  for earlier in reverse history {
    if not effects(earlier.lots, lots).is_empty() { return earlier }
    if earlier.has_matched { break }
  }

  history.last()
}

// The lots that `lot` is compared with. There are none if its benchmark is withheld.
pub fn rivals_of(lot: Sale, lots: [Sale], today: Str) -> List<Sale> {
  same_day = lots.filter(other => other.day == lot.day and other.grower != lot.grower)
  rivals = of_grade(same_day, grade(lot))
  are_too_few = growers.count(name => rivals.any(rival => rival.grower == name)) < 3
  if are_too_few or "{lot.day}" >= today { [] } else { rivals }
}

// ## Weeks and periods

// Each week's name, Monday and Sunday.
pub type Calendar = List<(Text, Text, Text)>

// These have a new year and a gap among them.
pub const weeks: Calendar = [
  ("2026-W53", "2026-12-28", "2027-01-03"),
  ("2027-W01", "2027-01-04", "2027-01-10"),
  ("2027-W03", "2027-01-18", "2027-01-24"),
]

// Two new years, of which only the second has a week 53.
pub const new_years: Calendar = [
  ("2025-W51", "2025-12-15", "2025-12-21"),
  ("2025-W52", "2025-12-22", "2025-12-28"),
  ("2026-W01", "2025-12-29", "2026-01-04"),
  ("2026-W51", "2026-12-14", "2026-12-20"),
  ("2026-W52", "2026-12-21", "2026-12-27"),
  ("2026-W53", "2026-12-28", "2027-01-03"),
  ("2027-W01", "2027-01-04", "2027-01-10"),
]

// The names of a period's ends, which sort as the weeks do.
pub data Run { first: Text, last: Text }

pub fn Run.name(self) -> Text {
  if @first == @last { @first } else { "{@first}..{@last}" }
}

pub fn Run.lots(self, lots: [Sale]) -> List<Sale> {
  new_years
    .filter(((week, _, _)) => @first <= week <= @last)
    .flat_map(((_, monday, sunday)) => between(lots, monday, sunday))
}

pub fn Run.year_before(self) -> Run {
  ends = [@first, @last].map(week => {
    year = week[..4].to_int() else panic("a week begins with its year")
    "{year - 1}{week[4..].replace("W53", "W52")}"
  })

  Run { first: ends[0], last: ends[1] }
}

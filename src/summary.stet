// A grower's summary has one premium for many lots: what they fetched, against what they would have
// at their rivals' prices.
import big { Integer }
import json { Json }
import sql { Row }
import time { Date }
import server/db { Tx }
import server/http
import server/row
import ./access { Bearer, GrowerView, Lots }
import ./benchmark { Supply, has_three_rivals, rival_stems, rival_turnover }
import ./database
import ./lots { Filter, filtered_lots, page_size, supplies_beside }
import ./market { Code, Euros, MeanPrice, Percent, Sold }
import ./rounding { is_half_even }
import ./turns

// ## The route

pub fn add_routes(edit router: http.Router<Bearer>) {
  // A summary may cover a whole history, as an index does.
  turns.add_long_read(edit router, "GET /growers/:grower/summary", cpu: 60s, show_summary)
}

data Totals is Row { lots: Int, stems: Int, turnover: Euros }

data Summary {
  grower: Code,
  lots: Int,
  stems: Int,
  turnover: Euros,
  average_price: MeanPrice?,
  compared_stems: Int,
  premium_percent: Percent?,
}

Summary is Json { writes_null = true }

// The statements see one moment, so they agree even while a batch is being loaded.
fn show_summary(view: GrowerView, edit tx: Tx, filter: Filter) -> Summary {
  rows = filtered_lots(view, filter)
  Totals { lots, stems, turnover } = row.required(tx.one<Totals>("""
    select count(*) as lots, coalesce(sum(stems), 0) as stems,
      coalesce(sum(stems * price), 0) as turnover
    from {rows}
    """))
  compared = compare_with_rivals(view, edit tx, rows)

  Summary {
    grower: view.grower,
    lots,
    stems,
    turnover,
    average_price: if lots == 0 { none } else { (Sold { stems, turnover }).mean_price() },
    compared_stems: compared.sum(part => Int(part.own.stems)),
    premium_percent: premium(compared),
  }
}

fn compare_with_rivals(view: GrowerView, edit tx: Tx, rows: sql.Rows<Lots>) -> List<Compared> {
  // A filter picks all of a product's lots on a day or none of them, so one can stand for the rest.
  ids = tx.all<Int>("""
    select distinct on (day, variety, length_cm, quality) id from {rows}
    order by day, variety, length_cm, quality, id
    """)
  today = database.today(edit tx)

  // No more of the rivals' supplies are in memory at once than for a page of lots.
  var compared = List<Compared>()
  for chunk in ids.chunks(page_size) {
    compared.append(compare(view.grower, supplies_beside(view, edit tx, chunk, today), today))
  }

  compared
}

// ## The arithmetic

// What a grower and their rivals sold of one product on one day.
data Compared { own: Sold, rivals: Sold }

// Those of the `candidates` that are the grower's and have a benchmark among the `supplies`.
spec fn benchmarked(
  grower: Code,
  candidates: [Supply],
  supplies: [Supply],
  today: Date,
) -> [Supply] {
  candidates.filter(
    own => own.grower == grower and own.day < today and has_three_rivals(own, supplies)
  )
}

spec fn is_beside_rivals(part: Compared, own: Supply, supplies: [Supply]) -> Bool {
  part.own == own.sold
    and part.rivals.stems == rival_stems(own, supplies)
    and part.rivals.turnover.units == rival_turnover(own, supplies)
}

// Only lots that have a benchmark are compared. The filters can pick out any other, and its premium
// would then give the withheld price away.
fn compare(grower: Code, supplies: [Supply], today: Date) -> List<Compared> {
  claim result.size == benchmarked(grower, supplies, supplies, today).size
  claim every at, own in benchmarked(grower, supplies, supplies, today) {
    is_beside_rivals(result[at], own, supplies)
  }

  equivalents = supplies.group_by(supply => (supply.product, supply.day))
  var parts = List<Compared>()
  for next, own in supplies {
    invariant parts.size == benchmarked(grower, supplies[..next], supplies, today).size
    invariant every at, done in benchmarked(grower, supplies[..next], supplies, today) {
      is_beside_rivals(parts[at], done, supplies)
    }

    if own.grower != grower or own.day >= today { continue }

    same =
      equivalents.get((own.product, own.day)) else panic("a supply is among its own equivalents")
    proof benchmark.only_equivalents_count(own, supplies, same)
    if benchmark.sold_by_rivals(own, same) is some(rivals) {
      parts.push(Compared { own: own.sold, rivals })
    }
  }

  parts
}

// Each part is worth `own.stems * rivals.turnover / rivals.stems` at the rivals' mean price. These
// two are the sum of those fractions, in thousandths of a euro.
spec fn value_numerator(parts: [Compared]) -> Int {
  claim result >= parts.size

  last = parts.last() else return 0
  rest = parts[..parts.size - 1]
  value_numerator(rest) * last.rivals.stems
    + last.own.stems * last.rivals.turnover.units * value_denominator(rest)
}

spec fn value_denominator(parts: [Compared]) -> Int {
  claim result >= 1

  last = parts.last() else return 1
  value_denominator(parts[..parts.size - 1]) * last.rivals.stems
}

spec fn own_turnover(parts: [Compared]) -> Int { parts.sum(part => part.own.turnover.units) }

spec fn sold_at_rivals_price(parts: [Compared]) -> Bool {
  every part in parts {
    part.own.turnover.units * part.rivals.stems == part.own.stems * part.rivals.turnover.units
  }
}

// Negative for a discount, and none if nothing was compared.
fn premium(parts: [Compared]) -> Percent? {
  claim (result is none) == parts.is_empty()
  claim if result is some(shown) {
    is_half_even(
      shown.units,
      1_000_000 * (own_turnover(parts) * value_denominator(parts) - value_numerator(parts)),
      value_numerator(parts),
    )
  }

  // No mix of products makes a premium or a discount by itself.
  claim if result is some(shown) and sold_at_rivals_price(parts) { shown.units == 0 }

  if parts.is_empty() { return none }

  value = value_at_rivals_prices(parts)
  turnover = parts.sum(part => Int(part.own.turnover.units))
  gain = value.denominator.mul_int(turnover).sub(value.numerator)
  rounded = gain.mul_int(1_000_000).div_rounded(value.numerator, :half_even)
    else panic("every lot is worth something")
  prove turnover == own_turnover(parts)
  prove gain.value() == own_turnover(parts) * value_denominator(parts) - value_numerator(parts)
  proof same_prices_same_value(parts)
  Percent.units(rounded.to_int() else panic("no price is more than a million times another"))
}

// A mean price seldom ends after any number of places, so only a fraction holds it exactly.
data Fraction { numerator: Integer, denominator: Integer }

// The fraction grows with each part, so adding them one by one would take quadratic time.
fn value_at_rivals_prices(parts: [Compared]) -> Fraction {
  require parts.size >= 1

  claim terminates
  claim result.numerator.value() == value_numerator(parts)
  claim result.denominator.value() == value_denominator(parts)

  if parts is [only] {
    return Fraction {
      numerator: Integer.from_int(only.own.stems).mul_int(only.rivals.turnover.units),
      denominator: Integer.from_int(only.rivals.stems),
    }
  }

  half = parts.size / 2
  proof values_add(parts[..half], parts[half..])

  // allow(deep-input): each call halves the list.
  (a, b) = (value_at_rivals_prices(parts[..half]), value_at_rivals_prices(parts[half..]))
  Fraction {
    numerator: a.numerator.mul(b.denominator).add(b.numerator.mul(a.denominator)),
    denominator: a.denominator.mul(b.denominator),
  }
}

proof fn values_add(a: [Compared], b: [Compared]) {
  claim value_denominator(a + b) == value_denominator(a) * value_denominator(b)
  claim value_numerator(a + b)
    == value_numerator(a) * value_denominator(b) + value_numerator(b) * value_denominator(a)

  if b.size > 0 {
    rest = b[..b.size - 1]
    values_add(a, rest)
  }
}

proof fn same_prices_same_value(parts: [Compared]) {
  claim if sold_at_rivals_price(parts) {
    own_turnover(parts) * value_denominator(parts) == value_numerator(parts)
  }

  if parts.size > 0 { same_prices_same_value(parts[..parts.size - 1]) }
}

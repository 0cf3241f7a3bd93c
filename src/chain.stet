// Chains one family's links into an index. Only the logarithm is carried from week to week, so
// rounding a published figure never affects a later one.
import json { Json }
import ./candidates { Candidate, Candidates }
import ./link { Link, SalesByProduct, only_mix_changed }
import ./market { MeanPrice, Percent }
import ./rounding
import ./week { Week }

pub type Level = Decimal(4)

pub data Point {
  week: Week,
  index: Level?,
  compared_with: Week?,
  change_percent: Percent?,
  average_price: MeanPrice,
  stems: Int,
  matched_stems: Int,
  matched_products: Int,
}

pub Point is Json { writes_null = true }

pub type Chain { candidates: Candidates, log_level: Int }

// None if it's over 900 trillion, which only absurd prices could lead to.
fn level(log_level: Int) -> Level? {
  Level.from_float(100.0 * (F64(log_level) / F64(link.one)).exp(), :half_up)
}

spec fn has_own_figures(point: Point, sales: SalesByProduct) -> Bool {
  turnover = sales.values().sum(sold => sold.turnover.units)
  point.stems == sales.values().sum(sold => sold.stems)
    and rounding.is_half_up(point.average_price.units, 10 * turnover, point.stems)
}

// A week that's compared with none.
fn Point.alone(week: Week, sales: SalesByProduct, log_level: Int) -> Point {
  require not sales.is_empty()

  claim result.week == week and result.index == level(log_level) and has_own_figures(result, sales)
  claim result.compared_with is none and result.change_percent is none
  claim result.matched_stems == 0 and result.matched_products == 0

  sold = market.total(sales.values()) else panic("the week has sales")
  Point {
    week,
    index: level(log_level),
    compared_with: none,
    change_percent: none,
    average_price: sold.mean_price(),
    stems: sold.stems,
    matched_stems: 0,
    matched_products: 0,
  }
}

// Starts the index at 100 in `base`. That's compared with none, but a later week may pass over it
// to the `earlier` ones.
pub fn Chain.start(
  take earlier: Candidates,
  base: Week,
  take sales: SalesByProduct,
) -> (Chain, Point) {
  require not sales.is_empty()

  claim result.0.log_level == 0 and result.1 == Point.alone(base, old sales, 0)

  point = Point.alone(base, sales, 0)
  var candidates = earlier
  candidates.add(base, sales)
  (Chain { candidates, log_level: 0 }, point)
}

// Takes the next week in which the family sold anything.
pub fn Chain.add(edit self, week: Week, take sales: SalesByProduct) -> Point {
  require not sales.is_empty()

  spec compared = (old @candidates).choose(old sales)
  claim @log_level == old @log_level + Link.between(compared.sales, old sales).log_change
  claim result.index == level(@log_level)
  claim result.week == week and result.compared_with == compared.week

  // The week becomes a candidate, and the only one if it matched.
  claim {
    added = Candidate { week, sales: old sales }
    if result.change_percent is none {
      identical(@candidates.weeks, old @candidates.weeks + [added])
    } else {
      identical(@candidates.weeks, [added])
    }
  }

  // The change and the counts that are reported are those of the link that moved the index.
  claim {
    step = Link.between(compared.sales, old sales)
    result.change_percent == step.change_percent()
      and result.matched_products == step.terms.size
      and result.matched_stems == step.terms.sum(term => term.matched.after.stems)
  }

  claim has_own_figures(result, old sales)

  // A change of mix alone never moves the index, and is never reported as a change.
  claim if only_mix_changed(compared.sales, old sales) {
    result.index == level(old @log_level) and (result.change_percent else 0) == 0
  }

  // A change is reported exactly when some product was sold in both weeks.
  claim (result.change_percent is not none)
    == any product, _ in compared.sales { (old sales).has(product) }

  earlier = @candidates.choose(sales)
  (compared_with, step) = (earlier.week, Link.between(earlier.sales, sales))
  @log_level += step.log_change
  point = Point {
    ..Point.alone(week, sales, @log_level),
    compared_with,
    change_percent: step.change_percent(),
    matched_stems: step.terms.sum(term => Int(term.matched.after.stems)),
    matched_products: step.terms.size,
  }

  @candidates.add(week, sales)
  point
}

// If a week matches nothing and the next has none of its products, that next week gets the same
// index and change as if the odd week had had no sales. If the two do share a product, they're
// compared, which can hide a change in the others. This is only for the proof.
pub fn unrelated_week_is_passed_over(
  chain: Chain,
  odd: (Week, SalesByProduct),
  next: (Week, SalesByProduct),
) -> Bool {
  require not odd.1.is_empty(), not next.1.is_empty()
  require odd.1.all((product, _) => not next.1.has(product))

  claim result

  var with_odd = copy chain, without = copy chain
  if with_odd.add(odd.0, odd.1).change_percent is not none { return true }

  (shown, expected) = (with_odd.add(next.0, next.1), without.add(next.0, next.1))
  shown.index == expected.index and shown.change_percent == expected.change_percent
}

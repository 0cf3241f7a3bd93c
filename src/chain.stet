// Chains one family's links into an index. Only the logarithm is carried from week to week, so
// rounding a published figure never affects a later one.
import json { Json }
import ./candidates { Candidate, Candidates }
import ./link { Link, SalesByProduct, only_mix_changed }
import ./market { MeanPrice, Percent }
import ./rounding
import ./week { Week }

pub type Level = Decimal(4)

pub data Point {
  week: Week,
  index: Level?,
  compared_with: Week?,
  change_percent: Percent?,
  average_price: MeanPrice,
  stems: Int,
  matched_stems: Int,
  matched_products: Int,
}

pub Point is Json { writes_null = true }

pub type Chain { candidates: Candidates, log_level: Int = 0 }

// The index stands at 100, and the next week is compared with one of these.
pub fn Chain.new(take candidates: Candidates = Candidates.new()) -> Chain { Chain { candidates } }

// None if it's over 900 trillion, which only absurd prices could lead to.
fn level(log_level: Int) -> Level? {
  Level.from_float(100.0 * (F64(log_level) / F64(link.one)).exp(), :half_up)
}

// Takes the next week in which the family sold anything.
pub fn Chain.add(edit self, week: Week, take sales: SalesByProduct) -> Point {
  require not sales.is_empty()

  spec compared = (old @candidates).choose(old sales)
  claim @log_level == old @log_level + Link.between(compared.sales, old sales).log_change
  claim result.index == level(@log_level)
  claim result.week == week and result.compared_with == compared.week

  // The week becomes a candidate, and the only one if it matched.
  claim {
    added = Candidate { week, sales: old sales }
    if result.change_percent is none {
      identical(@candidates.weeks, old @candidates.weeks + [added])
    } else {
      identical(@candidates.weeks, [added])
    }
  }

  // The change and the counts that are reported are those of the link that moved the index.
  claim {
    step = Link.between(compared.sales, old sales)
    result.change_percent == step.change_percent()
      and result.matched_products == step.terms.size
      and result.matched_stems == step.terms.sum(term => term.matched.after.stems)
  }

  claim {
    turnover = (old sales).values().sum(sold => sold.turnover.units)
    result.stems == (old sales).values().sum(sold => sold.stems)
      and rounding.is_half_up(result.average_price.units, 10 * turnover, result.stems)
  }

  // A change of mix alone never moves the index, and is never reported as a change.
  claim if only_mix_changed(compared.sales, old sales) {
    result.index == level(old @log_level) and (result.change_percent else 0) == 0
  }

  // A change is reported exactly when some product was sold in both weeks.
  claim (result.change_percent is not none)
    == any product, _ in compared.sales { (old sales).has(product) }

  earlier = @candidates.choose(sales)
  (compared_with, step) = (earlier.week, Link.between(earlier.sales, sales))
  sold = market.total(sales.values()) else panic("the week has sales")
  @log_level += step.log_change
  @candidates.add(week, sales)

  Point {
    week,
    index: level(@log_level),
    compared_with,
    change_percent: step.change_percent(),
    average_price: sold.mean_price(),
    stems: sold.stems,
    matched_stems: step.terms.sum(term => Int(term.matched.after.stems)),
    matched_products: step.terms.size,
  }
}

// If a week matches nothing and the next has none of its products, that next week gets the same
// index and change as if the odd week had had no sales. If the two do share a product, they're
// compared, which can hide a change in the others. This is only for the proof.
pub fn unrelated_week_is_passed_over(
  chain: Chain,
  odd: (Week, SalesByProduct),
  next: (Week, SalesByProduct),
) -> Bool {
  require not odd.1.is_empty(), not next.1.is_empty()
  require odd.1.all((product, _) => not next.1.has(product))

  claim result

  var with_odd = copy chain, without = copy chain
  if with_odd.add(odd.0, odd.1).change_percent is not none { return true }

  (shown, expected) = (with_odd.add(next.0, next.1), without.add(next.0, next.1))
  shown.index == expected.index and shown.change_percent == expected.change_percent
}

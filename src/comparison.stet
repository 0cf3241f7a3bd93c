// Compares two periods of one family directly, by linking them as two weeks are. No other period's
// sales come into it, so it can't drift as the chain does.
import error
import format
import json { Json }
import server/db { Tx }
import server/http
import ./access { Analyst, Bearer }
import ./family_lots { FamilyLots }
import ./link { Link, SalesByProduct, only_mix_changed }
import ./market { Code, Percent, Sold }
import ./movers { Breakdown, Figures }
import ./period { Against, Period }
import ./rounding
import ./turns

// ## The route

pub fn add_routes(edit router: http.Router<Bearer>) {
  turns.add_long_read(edit router, "GET /families/:family/comparison", cpu: 60s, show_comparison)
}

data Periods is http.Query { period: Period, against: Against? = none }
data FamilyComparison is Json { family: Code, comparison: format.Flat<Comparison> }

fn show_comparison(
  analyst: Analyst,
  edit tx: Tx,
  family: Code,
  asked: Periods,
) -> FamilyComparison {
  lots = FamilyLots.of(analyst, edit tx, family)
  against = (asked.against else :year_before).period_for(asked.period)
  after = PeriodSales.read(edit tx, lots, asked.period)
    else fail error.not_found("the family sold nothing in `period`")
  before = PeriodSales.read(edit tx, lots, against)
    else fail error.not_found("the family sold nothing in `against`")

  FamilyComparison { family, comparison: format.Flat(compare(before, after)) }
}

pub fn PeriodSales.read(edit tx: Tx, lots: FamilyLots, period: Period) -> PeriodSales? {
  PeriodSales.of(period, lots.sales_in(edit tx, period))
}

// ## The arithmetic

// What a family sold in a period, which is never nothing.
pub type PeriodSales {
  pub readonly period: Period,
  pub readonly products: SalesByProduct,
  pub readonly total: Sold,
}
  claim @total.stems == @products.values().sum(sold => sold.stems)
  claim @total.turnover.units == @products.values().sum(sold => sold.turnover.units)

pub fn PeriodSales.of(period: Period, take products: SalesByProduct) -> PeriodSales? {
  claim (result is none) == (old products).is_empty()
  claim if result is some(sales) {
    sales.period == period and identical(sales.products, old products)
  }

  total = try market.total(products.values())
  PeriodSales { period, products, total }
}

// Whether `percent` is the share of the turnover of `sales` that's from products in `other` too.
spec fn is_matched_share(percent: Percent, sales: PeriodSales, other: PeriodSales) -> Bool {
  matched = sales.products.entry_list().sum(entry => {
    if other.products.has(entry.key) { entry.value.turnover.units } else { 0 }
  })

  rounding.is_half_up(percent.units, 1_000_000 * matched, sales.total.turnover.units)
}

fn matched_percent(sales: PeriodSales, other: PeriodSales) -> Percent {
  claim is_matched_share(result, sales, other)

  var matched = 0
  for product, sold in sales.products {
    if other.products.has(product) { matched += sold.turnover.units }
  }

  Percent(100).mul_div(matched, sales.total.turnover.units, :half_up)
    else panic("a part is at most the whole")
}

// The change in the average price that the link's change leaves unexplained.
fn mix_percent(before: Sold, after: Sold, step: Link) -> Percent? {
  claim (result is none) == step.terms.is_empty()

  if step.terms.is_empty() { return none }

  // These are the average price that the link would explain and the real one, on the same scale.
  explained =
    F64(i128(before.turnover.units) * after.stems) * (F64(step.log_change) / F64(link.one)).exp()
  actual = F64(i128(after.turnover.units) * before.stems)
  Percent.from_float(100.0 * (actual - explained) / explained, :half_up)
    else panic("neither ratio is over a million, or under a millionth")
}

// The whole family in one of the two periods.
pub data Side is Json { figures: format.Flat<Figures>, matched_percent: Percent }

fn Side.of(sales: PeriodSales, other: PeriodSales) -> Side {
  Side {
    figures: format.Flat(Figures.of(sales.total)),
    matched_percent: matched_percent(sales, other),
  }
}

pub data Comparison {
  period: Period,
  against: Period,
  before: Side,
  after: Side,
  mix_percent: Percent?,
  breakdown: format.Flat<Breakdown>,
}

pub Comparison is Json { writes_null = true }

// `before` is the period that `after` is compared against, even if it's the later one.
pub fn compare(before: PeriodSales, after: PeriodSales) -> Comparison {
  claim result.period == after.period and result.against == before.period
  claim result.breakdown.value == movers.break_down(before.products, after.products)
  claim movers.shows(result.before.figures.value, before.total)
  claim movers.shows(result.after.figures.value, after.total)
  claim is_matched_share(result.before.matched_percent, before, after)
  claim is_matched_share(result.after.matched_percent, after, before)

  // There's a change and a mix exactly when some product was sold in both periods.
  claim (result.breakdown.value.change_percent is not none)
    == any product, _ in before.products { after.products.has(product) }
  claim (result.mix_percent is none) == (result.breakdown.value.change_percent is none)

  // Prices that came back show no change, and the movers add up to whatever change there is.
  claim {
    breakdown = result.breakdown.value
    change = breakdown.change_percent else 0
    breakdown.movers.sum(mover => mover.contribution) == change
      and if only_mix_changed(before.products, after.products) { change == 0 }
  }

  step = Link.between(before.products, after.products)
  Comparison {
    period: after.period,
    against: before.period,
    before: Side.of(before, after),
    after: Side.of(after, before),
    mix_percent: mix_percent(before.total, after.total, step),
    breakdown: format.Flat(movers.break_down(before.products, after.products)),
  }
}

// What the index shows of a week's comparison. `matched_percent` is the week's own.
pub data Direct {
  against: Period,
  change_percent: Percent?,
  mix_percent: Percent?,
  matched_percent: Percent,
}

pub Direct is Json { writes_null = true }

pub fn Direct.of(before: PeriodSales, after: PeriodSales) -> Direct {
  // This is what `Chain.add` reports, where it compares the same two weeks.
  claim result.change_percent == Link.between(before.products, after.products).change_percent()

  step = Link.between(before.products, after.products)
  Direct {
    against: before.period,
    change_percent: step.change_percent(),
    mix_percent: mix_percent(before.total, after.total, step),
    matched_percent: matched_percent(after, before),
  }
}

// A week's `direct` agrees with its comparison. This is only for the proof.
pub fn direct_agrees(before: PeriodSales, after: PeriodSales) -> Bool {
  claim result

  (direct, full) = (Direct.of(before, after), compare(before, after))
  direct.against == full.against
    and direct.change_percent == full.breakdown.value.change_percent
    and direct.mix_percent == full.mix_percent
    and direct.matched_percent == full.after.matched_percent
}

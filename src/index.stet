// The routes for a family's index and comparisons. They're worked out from the lots at each
// request, so a late batch or a withdrawn one shows at once, and there's no second copy to fall out
// of step.
import error
import format
import json { Json }
import sql { Row }
import time { Date }
import server/db { Tx }
import server/http
import ./access { Analyst, Bearer, Lots }
import ./candidates { Candidates, have_common_product }
import ./chain { Chain, Point }
import ./comparison { Comparison, Direct, PeriodSales }
import ./link { SalesByProduct }
import ./market { Code, Day, Product, Sold }
import ./movers { Breakdown }
import ./period { Against, Period }
import ./week { Week }
import ./turns

pub fn add_routes(edit router: http.Router<Bearer>) {
  // A whole history takes about a second for each million of the family's lots.
  turns.add_long_read(edit router, "GET /families/:family/index", cpu: 60s, show_index)
  turns.add_long_read(edit router, "GET /families/:family/index/:week", cpu: 60s, explain_week)
  turns.add_long_read(edit router, "GET /families/:family/comparison", cpu: 60s, show_comparison)
}

// The index is 100 in the first week that has sales, from `base` on.
data Span is http.Query { base: Week? = none, to: Week? = none, against: Against? = none }
data Series is Json { family: Code, weeks: List<Listed> }

// `direct` is left out unless there's an `against`, and is null if nothing was sold in its period.
data Listed { point: format.Flat<Point>, direct: Direct?? }
Listed is Json { writes_null = true }

fn show_index(analyst: Analyst, edit tx: Tx, family: Code, span: Span) -> Series {
  var lots = family_lots(analyst, edit tx, family)

  // This has all of the lots, since a week may be compared with a period after `to`.
  var yardstick = Yardstick { lots, against: span.against }
  if span.to is some(to) {
    error.check((span.base else to).monday <= to.monday, "`to` is before `base`")
    lots = lots.where("day <= {to.sunday()}")
  }

  base = first_week(edit tx, lots, span.base?.monday else market.first_day)
    else return Series { family, weeks: [] }
  base_sales = week_sales(edit tx, lots, base)

  // The base is compared with none, but a later week may pass over it to those before.
  var candidates = candidates_for(edit tx, lots, base, base_sales), unlinked = Chain.new()
  candidates.add(base, base_sales)
  var series = Chain.new(candidates)
  var weeks: List<Listed> = [list_week(edit tx, edit unlinked, edit yardstick, base, base_sales)]

  // Only the candidates' and the yardstick's products stay in memory, however long the history is.
  var next = first_week(edit tx, lots, base.next_monday())
  while next is some(week) {
    sales = week_sales(edit tx, lots, week)
    weeks.push(list_week(edit tx, edit series, edit yardstick, week, sales))
    next = first_week(edit tx, lots, week.next_monday())
  }

  Series { family, weeks }
}

fn list_week(
  edit tx: Tx,
  edit chain: Chain,
  edit yardstick: Yardstick,
  week: Week,
  take sales: SalesByProduct,
) -> Listed {
  direct = yardstick.direct(edit tx, week, sales)
  Listed { point: format.Flat(chain.add(week, sales)), direct }
}

// What the listed weeks are compared with directly. It keeps the last period's sales, so that a
// fixed period is read only once.
type Yardstick {
  lots: sql.Rows<Lots>,
  against: Against?,
  period: Period? = none,
  sales: PeriodSales? = none,
}

fn Yardstick.direct(edit self, edit tx: Tx, week: Week, sales: SalesByProduct) -> Direct?? {
  period = (try @against).period_for(Period.of(week))
  if @period != period {
    @period = period
    @sales = period_sales(edit tx, @lots, period)
  }

  after = PeriodSales.of(Period.of(week), sales) else panic("a listed week has sales")
  some(@sales.map(before => Direct.of(before, after)))
}

data Explanation {
  family: Code,
  week: Week,
  compared_with: Week?,
  breakdown: format.Flat<Breakdown>,
}

Explanation is Json { writes_null = true }

fn explain_week(analyst: Analyst, edit tx: Tx, family: Code, week: Week) -> Explanation {
  lots = family_lots(analyst, edit tx, family)
  after = week_sales(edit tx, lots, week)
  if after.is_empty() { fail error.not_found("the family sold nothing in that week") }

  candidates = candidates_for(edit tx, lots, week, after)
  before = candidates.choose(after)
  Explanation {
    family,
    week,
    compared_with: before.week,
    breakdown: format.Flat(movers.break_down(before.sales, after)),
  }
}

data Periods is http.Query { period: Period, against: Against? = none }
data FamilyComparison is Json { family: Code, comparison: format.Flat<Comparison> }

fn show_comparison(
  analyst: Analyst,
  edit tx: Tx,
  family: Code,
  asked: Periods,
) -> FamilyComparison {
  lots = family_lots(analyst, edit tx, family)
  against = (asked.against else :year_before).period_for(asked.period)
  after = period_sales(edit tx, lots, asked.period)
    else fail error.not_found("the family sold nothing in `period`")
  before = period_sales(edit tx, lots, against)
    else fail error.not_found("the family sold nothing in `against`")

  FamilyComparison { family, comparison: format.Flat(comparison.compare(before, after)) }
}

// Whether a week matched can depend on any number of earlier ones. But nothing that comes before
// two neighbors with a product in common affects the later of them, or any week after it. So this
// goes back to the nearest such pair, which `week` is usually in, and works forward from there.
fn candidates_for(
  edit tx: Tx,
  lots: sql.Rows<Lots>,
  week: Week,
  sales: SalesByProduct,
) -> Candidates {
  var start = week, start_sales = copy sales
  while last_week_before(edit tx, lots, start) is some(earlier) {
    start = earlier
    later_sales = replace(edit start_sales, week_sales(edit tx, lots, earlier))
    if have_common_product(start_sales, later_sales) { break }
  }

  var candidates = Candidates.new()
  if start == week { return candidates }

  candidates.add(start, start_sales)
  var next = first_week(edit tx, lots, start.next_monday())
  while next is some(between) and between != week {
    candidates.add(between, week_sales(edit tx, lots, between))
    next = first_week(edit tx, lots, between.next_monday())
  }

  candidates
}

fn family_lots(analyst: Analyst, edit tx: Tx, family: Code) -> sql.Rows<Lots> {
  families = access.families(analyst.bearer)
  _ = error.found(tx.one<Code>("select code from {families} where code = {family}"))
  access.all_lots(analyst).where("family = {family}")
}

fn first_week(edit tx: Tx, lots: sql.Rows<Lots>, from: Date) -> Week? {
  Week.of(try tx.one<Day>("select day from {lots} where day >= {from} order by day limit 1"))
}

fn last_week_before(edit tx: Tx, lots: sql.Rows<Lots>, week: Week) -> Week? {
  Week.of(
    try tx.one<Day>("select day from {lots} where day < {week.monday} order by day desc limit 1")
  )
}

fn week_sales(edit tx: Tx, lots: sql.Rows<Lots>, week: Week) -> SalesByProduct {
  product_sales(edit tx, lots, Period.of(week))
}

fn period_sales(edit tx: Tx, lots: sql.Rows<Lots>, period: Period) -> PeriodSales? {
  PeriodSales.of(period, product_sales(edit tx, lots, period))
}

data ProductSales is Row { product: Product, sold: Sold }

fn product_sales(edit tx: Tx, lots: sql.Rows<Lots>, period: Period) -> SalesByProduct {
  rows = tx.all<ProductSales>("""
    select variety, length_cm, quality, sum(stems) as stems, sum(stems * price) as turnover
    from {lots} where day between {period.first.monday} and {period.last.sunday()}
    group by 1, 2, 3 order by 1, 2, 3
    """)
  Map.of(rows, row => (row.product, row.sold))
}

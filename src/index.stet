// The routes for a family's index and comparisons.
import error
import format
import json { Json }
import server/db { Tx }
import server/http
import ./access { Analyst, Bearer }
import ./chain { Chain, Point }
import ./comparison { Comparison, Direct, PeriodSales }
import ./family_lots { FamilyLots }
import ./link { SalesByProduct }
import ./look_back
import ./market { Code }
import ./movers { Breakdown }
import ./period { Against, Period }
import ./week { Week }
import ./turns

pub fn add_routes(edit router: http.Router<Bearer>) {
  // A whole history takes about a second for each million of the family's lots.
  turns.add_long_read(edit router, "GET /families/:family/index", cpu: 60s, show_index)
  turns.add_long_read(edit router, "GET /families/:family/index/:week", cpu: 60s, explain_week)
  turns.add_long_read(edit router, "GET /families/:family/comparison", cpu: 60s, show_comparison)
}

// The index is 100 in the first week that has sales, from `base` on.
data Span is http.Query { base: Week? = none, to: Week? = none, against: Against? = none }
data Series is Json { family: Code, weeks: List<Listed> }

// `direct` is left out unless there's an `against`, and is null if nothing was sold in its period.
data Listed { point: format.Flat<Point>, direct: Direct?? }
Listed is Json { writes_null = true }

fn show_index(analyst: Analyst, edit tx: Tx, family: Code, span: Span) -> Series {
  var lots = FamilyLots.of(analyst, edit tx, family)

  // This has all of the lots, since a week may be compared with a period after `to`.
  var yardstick = Yardstick { lots, against: span.against }
  if span.to is some(to) {
    error.check((span.base else to).monday <= to.monday, "`to` is before `base`")
    lots = lots.up_to(to)
  }

  base = lots.first_week_from(edit tx, span.base?.monday else market.first_day)
    else return Series { family, weeks: [] }
  base_sales = lots.sales_in(edit tx, Period.of(base))
  earlier = look_back.candidates_for(edit tx, lots, base, base_sales)
  base_direct = yardstick.direct(edit tx, base, base_sales)
  var (chain, base_point) = Chain.start(earlier, base, base_sales)
  var weeks: List<Listed> = [Listed { point: format.Flat(base_point), direct: base_direct }]

  // Only the candidates' and the yardstick's products stay in memory, however long the history is.
  lots.each_week(edit tx, after: base, (same_tx, week, sales) => {
    direct = yardstick.direct(edit same_tx, week, sales)
    weeks.push(Listed { point: format.Flat(chain.add(week, sales)), direct })
  })

  Series { family, weeks }
}

// What the listed weeks are compared with directly. It keeps the last period's sales, so that a
// fixed period is read only once.
type Yardstick {
  lots: FamilyLots,
  against: Against?,
  period: Period? = none,
  sales: PeriodSales? = none,
}

fn Yardstick.direct(edit self, edit tx: Tx, week: Week, sales: SalesByProduct) -> Direct?? {
  period = (try @against).period_for(Period.of(week))
  if @period != period {
    @period = period
    @sales = PeriodSales.read(edit tx, @lots, period)
  }

  after = PeriodSales.of(Period.of(week), sales) else panic("a listed week has sales")
  some(@sales.map(before => Direct.of(before, after)))
}

data Explanation {
  family: Code,
  week: Week,
  compared_with: Week?,
  breakdown: format.Flat<Breakdown>,
}

Explanation is Json { writes_null = true }

fn explain_week(analyst: Analyst, edit tx: Tx, family: Code, week: Week) -> Explanation {
  lots = FamilyLots.of(analyst, edit tx, family)
  after = lots.sales_in(edit tx, Period.of(week))
  if after.is_empty() { fail error.not_found("the family sold nothing in that week") }

  candidates = look_back.candidates_for(edit tx, lots, week, after)
  before = candidates.choose(after)
  Explanation {
    family,
    week,
    compared_with: before.week,
    breakdown: format.Flat(movers.break_down(before.sales, after)),
  }
}

data Periods is http.Query { period: Period, against: Against? = none }
data FamilyComparison is Json { family: Code, comparison: format.Flat<Comparison> }

fn show_comparison(
  analyst: Analyst,
  edit tx: Tx,
  family: Code,
  asked: Periods,
) -> FamilyComparison {
  lots = FamilyLots.of(analyst, edit tx, family)
  against = (asked.against else :year_before).period_for(asked.period)
  after = PeriodSales.read(edit tx, lots, asked.period)
    else fail error.not_found("the family sold nothing in `period`")
  before = PeriodSales.read(edit tx, lots, against)
    else fail error.not_found("the family sold nothing in `against`")

  FamilyComparison { family, comparison: format.Flat(comparison.compare(before, after)) }
}

// The SQL for one family's sales. They're summed from the lots at each request, so a late batch or
// a withdrawn one shows at once, and there's no second copy to fall out of step.
import error
import sql { Row }
import time { Date }
import server/db { Tx }
import ./access { Analyst, Lots }
import ./link { SalesByProduct }
import ./market { Code, Day, Product, Sold }
import ./period { Period }
import ./week { Week }

pub type FamilyLots { rows: sql.Rows<Lots> }

// Fails with 404 if there's no such family.
pub fn FamilyLots.of(analyst: Analyst, edit tx: Tx, family: Code) -> FamilyLots {
  families = access.families(analyst.bearer)
  _ = error.found(tx.one<Code>("select code from {families} where code = {family}"))
  FamilyLots { rows: access.all_lots(analyst).where("family = {family}") }
}

pub fn FamilyLots.up_to(self, last: Week) -> FamilyLots {
  FamilyLots { rows: @rows.where("day <= {last.sunday()}") }
}

data ProductRow is Row { product: Product, sold: Sold }

pub fn FamilyLots.sales_in(self, edit tx: Tx, period: Period) -> SalesByProduct {
  products = tx.all<ProductRow>("""
    select variety, length_cm, quality, sum(stems) as stems, sum(stems * price) as turnover
    from {@rows} where day between {period.first.monday} and {period.last.sunday()}
    group by 1, 2, 3 order by 1, 2, 3
    """)
  Map.of(products, row => (row.product, row.sold))
}

// ## The weeks that had sales

pub fn FamilyLots.first_week_from(self, edit tx: Tx, from: Date) -> Week? {
  Week.of(try tx.one<Day>("select day from {@rows} where day >= {from} order by day limit 1"))
}

pub fn FamilyLots.last_week_before(self, edit tx: Tx, week: Week) -> Week? {
  Week.of(
    try tx.one<Day>("select day from {@rows} where day < {week.monday} order by day desc limit 1")
  )
}

// Reads them in order, one at a time. It visits neither `after` nor `until`.
pub fn FamilyLots.each_week(
  self,
  edit tx: Tx,
  after: Week,
  until: Week? = none,
  visit: fn(edit Tx, Week, take SalesByProduct) fails error.Error,
) {
  var last = after
  while @first_week_from(edit tx, last.next_monday()) is some(week) {
    if until is some(end) and week.monday >= end.monday { return }

    sales = @sales_in(edit tx, Period.of(week))
    visit(edit tx, week, sales)
    last = week
  }
}

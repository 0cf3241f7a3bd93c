// What the index's weeks are compared with directly. It keeps the last period's sales, so that a
// fixed period is read only once.
import server/db { Tx }
import ./comparison { Direct, PeriodSales }
import ./family_lots { FamilyLots }
import ./link { SalesByProduct }
import ./period { Against, Period }
import ./week { Week }

pub type Yardstick {
  lots: FamilyLots,
  against: Against?,
  period: Period? = none,
  sales: PeriodSales? = none,
}

pub fn Yardstick.new(take lots: FamilyLots, against: Against?) -> Yardstick {
  Yardstick { lots, against }
}

// None if there's no `against`, and `some(none)` if the family sold nothing in that period.
pub fn Yardstick.direct(edit self, edit tx: Tx, week: Week, sales: SalesByProduct) -> Direct?? {
  period = (try @against).period_for(Period.of(week))
  if @period != period {
    @period = period
    @sales = PeriodSales.read(edit tx, @lots, period)
  }

  after = PeriodSales.of(Period.of(week), sales) else panic("a listed week has sales")
  some(@sales.map(before => Direct.of(before, after)))
}

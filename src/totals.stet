// A week's stems and turnover, at every level.
import format
import json { Json }
import sql { Row }
import time { Date }
import server/db { Tx }
import server/http
import ./access { Analyst, Bearer }
import ./market { Code, Stems, Turnover }
import ./rollup { AuctionTotal, ProductTotal }
import ./week { Week }
import ./turns

pub fn add_routes(edit router: http.Router<Bearer>) {
  turns.add_long_read(edit router, "GET /weeks/:week/totals", cpu: 5s, show_totals)
}

data GrowerTotal is Json, Row { grower: Code, stems: Stems, turnover: Turnover }
data DayTotal is Json, Row { day: Date, stems: Stems, turnover: Turnover }

data WeekTotals is Json {
  week: Week,
  auction: format.Flat<AuctionTotal>,
  growers: List<GrowerTotal>,
  days: List<DayTotal>,
}

// The three statements see one moment, so they agree even while a batch is being loaded.
fn show_totals(analyst: Analyst, edit tx: Tx, week: Week) -> WeekTotals {
  lots = access.all_lots(analyst).where("day between {week.monday} and {week.sunday()}")
  products = tx.all<ProductTotal>("""
    select family, variety, length_cm, quality, sum(stems) as stems, sum(stems * price) as turnover
    from {lots} group by 1, 2, 3, 4 order by 1, 2, 3, 4
    """)
  growers = tx.all<GrowerTotal>("""
    select grower, sum(stems) as stems, sum(stems * price) as turnover
    from {lots} group by grower order by grower
    """)
  days = tx.all<DayTotal>("""
    select day, sum(stems) as stems, sum(stems * price) as turnover
    from {lots} group by day order by day
    """)

  WeekTotals { week, auction: format.Flat(rollup.roll_up(products)), growers, days }
}

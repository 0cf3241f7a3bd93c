// A family's index, week by week.
import error
import format
import json { Json }
import server/db { Tx }
import server/http
import ./access { Analyst, Bearer }
import ./chain { Chain, Point }
import ./comparison { Direct }
import ./family_lots { FamilyLots }
import ./look_back
import ./market { Code }
import ./period { Against, Period }
import ./turns
import ./week { Week }
import ./yardstick { Yardstick }

pub fn add_routes(edit router: http.Router<Bearer>) {
  // A whole history takes about a second for each million of the family's lots.
  turns.add_long_read(edit router, "GET /families/:family/index", cpu: 60s, show_index)
}

// The index is 100 in the first week that has sales, from `base` on.
data Span is http.Query { base: Week? = none, to: Week? = none, against: Against? = none }
data Series is Json { family: Code, weeks: List<Listed> }

// `direct` is left out unless there's an `against`, and is null if nothing was sold in its period.
data Listed { point: format.Flat<Point>, direct: Direct?? }
Listed is Json { writes_null = true }

fn show_index(analyst: Analyst, edit tx: Tx, family: Code, span: Span) -> Series {
  var lots = FamilyLots.of(analyst, edit tx, family)

  // This has all of the lots, since a week may be compared with a period after `to`.
  var yardstick = Yardstick(lots, span.against)
  if span.to is some(to) {
    error.check((span.base else to).monday <= to.monday, "`to` is before `base`")
    lots = lots.up_to(to)
  }

  base = lots.first_week_from(edit tx, span.base?.monday else market.first_day)
    else return Series { family, weeks: [] }
  base_sales = lots.sales_in(edit tx, Period.of(base))
  earlier = look_back.candidates_for(edit tx, lots, base, base_sales)
  base_direct = yardstick.direct(edit tx, base, base_sales)
  var (chain, base_point) = Chain.start(earlier, base, base_sales)
  var weeks: List<Listed> = [Listed { point: format.Flat(base_point), direct: base_direct }]

  // Only the candidates' and the yardstick's products stay in memory, however long the history is.
  lots.each_week(edit tx, after: base, (same_tx, week, sales) => {
    direct = yardstick.direct(edit same_tx, week, sales)
    weeks.push(Listed { point: format.Flat(chain.add(week, sales)), direct })
  })

  Series { family, weeks }
}

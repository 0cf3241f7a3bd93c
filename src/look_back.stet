// Finds the earlier weeks that a week may be compared with, without reading the whole history.
import server/db { Tx }
import ./candidates { Candidates, have_common_product }
import ./family_lots { FamilyLots }
import ./link { SalesByProduct }
import ./period { Period }
import ./week { Week }

// Whether a week matched can depend on any number of earlier ones. But nothing that comes before
// two neighbors with a product in common affects the later of them, or any week after it. So this
// goes back to the nearest such pair, which `week` is usually in, and works forward from there.
pub fn candidates_for(
  edit tx: Tx,
  lots: FamilyLots,
  week: Week,
  sales: SalesByProduct,
) -> Candidates {
  var start = week, start_sales = copy sales
  while lots.last_week_before(edit tx, start) is some(earlier) {
    start = earlier
    later_sales = replace(edit start_sales, lots.sales_in(edit tx, Period.of(earlier)))
    if have_common_product(start_sales, later_sales) { break }
  }

  var candidates = Candidates.new()
  if start == week { return candidates }

  candidates.add(start, start_sales)
  lots.each_week(
    edit tx,
    after: start,
    until: week,
    (_, between, sold) => candidates.add(between, sold),
  )
  candidates
}

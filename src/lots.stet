// A grower's lots, each beside its benchmark.
import format
import json { Json }
import sql { Row }
import time { Date }
import server/db { Page, Tx }
import server/http
import server/owned
import ./access { Bearer, GrowerView, Lots }
import ./benchmark { Benchmark, Supply }
import ./database
import ./market { Code, Day, Sale }
import ./turns

pub const page_size = 200

pub fn add_routes(edit router: http.Router<Bearer>) {
  turns.add_page_read(edit router, "GET /growers/:grower/lots", cpu: 5s, list_lots)
}

pub data Filter is http.Query { from: Day? = none, to: Day? = none, variety: Code? = none }

pub fn filtered_lots(view: GrowerView, filter: Filter) -> sql.Rows<Lots> {
  var rows = access.grower_lots(view)
  if filter.from is some(from) { rows = rows.where("day >= {from}") }
  if filter.to is some(to) { rows = rows.where("day <= {to}") }
  if filter.variety is some(variety) { rows = rows.where("variety = {variety}") }
  rows
}

// The row's `id` is never shown, since its gaps would count the rivals' lots.
data Lot is Row { id: Int, batch: Code, number: Int, loaded_at: Moment, sale: Sale }

fn Lot.public_id(self) -> Text { "{@batch}/{@sale.grower}/{@number}" }

data ComparedLot { id: Text, batch: Code, sale: format.Flat<Sale>, benchmark: Benchmark? }
ComparedLot is Json { writes_null = true }

type Paging = owned.Wanted<page_size>

fn list_lots(view: GrowerView, edit tx: Tx, filter: Filter, paging: Paging) -> Page<ComparedLot> {
  rows = filtered_lots(view, filter)

  // The cursor shows these keys, so none of them may depend on a rival's lots.
  page = tx.page<Lot>(rows, "day desc, loaded_at desc, batch desc, number desc", paging.page())

  today = database.today(edit tx)
  supplies = supplies_beside(view, edit tx, page.items.map(lot => lot.id), today)
  Page { items: with_benchmarks(page.items, supplies, today), next: page.next }
}

fn with_benchmarks(lots: [Lot], supplies: [Supply], today: Date) -> List<ComparedLot> {
  // Once its day is over, each lot gets its own benchmark, from all of its rivals among the
  // supplies. Until then it gets none.
  claim result.map(item => item.sale.value) == lots.map(lot => lot.sale)
  claim every item in result {
    if item.sale.value.day < today {
      benchmark.is_benchmark(item.benchmark, item.sale.value, supplies)
    } else {
      item.benchmark is none
    }
  }

  equivalents = supplies.group_by(supply => (supply.product, supply.day))
  lots.map(lot => {
    var compared = ComparedLot {
      id: lot.public_id(),
      batch: lot.batch,
      sale: format.Flat(lot.sale),
      benchmark: none,
    }

    if lot.sale.day < today {
      same = equivalents.get((lot.sale.product(), lot.sale.day))
        else panic("a lot is among its own equivalents")
      proof benchmark.only_equivalents_count(Supply.of(lot.sale), supplies, same)
      compared.benchmark = benchmark.compare(lot.sale, same)
    }

    compared
  })
}

// Everyone's sales of these lots' products on their days, if those are over. Only
// `benchmark.compare` and `summary.compare` may be shown them.
pub fn supplies_beside(view: GrowerView, edit tx: Tx, ids: [Int], today: Date) -> List<Supply> {
  tx.all<Supply>("""
    select grower, variety, length_cm, quality, day,
      sum(stems) as stems, sum(stems * price) as turnover
    from {access.lots_for_benchmarks(view, today)}
    where (variety, day, length_cm, quality) in (
      select variety, day, length_cm, quality from {access.grower_lots(view)} where id = any({ids}))
    group by 1, 2, 3, 4, 5
    """)
}

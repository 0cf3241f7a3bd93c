// A grower's lots, each beside its benchmark, and their summary.
import format
import json { Json }
import sql { Row }
import time { Date }
import server/db { Page, Tx }
import server/http
import server/owned
import server/row
import ./access { Bearer, GrowerView, Lots }
import ./benchmark { Benchmark, Supply }
import ./market { Code, Day, Euros, MeanPrice, Percent, Sale, Sold }
import ./summary
import ./turns

const page_size = 200

pub fn add_routes(edit router: http.Router<Bearer>) {
  turns.add_page_read(edit router, "GET /growers/:grower/lots", cpu: 5s, list_lots)

  // A summary may cover a whole history, as an index does.
  turns.add_long_read(edit router, "GET /growers/:grower/summary", cpu: 60s, show_summary)
}

data Filter is http.Query { from: Day? = none, to: Day? = none, variety: Code? = none }

fn filtered_lots(view: GrowerView, filter: Filter) -> sql.Rows<Lots> {
  var rows = access.grower_lots(view)
  if filter.from is some(from) { rows = rows.where("day >= {from}") }
  if filter.to is some(to) { rows = rows.where("day <= {to}") }
  if filter.variety is some(variety) { rows = rows.where("variety = {variety}") }
  rows
}

// Every copy shares the database's clock, and this time is never later than the snapshot's.
fn read_today(edit tx: Tx) -> Date { time.date(row.required(tx.one<Moment>("select now()"))) }

// The row's `id` is never shown, since its gaps would count the rivals' lots.
data Lot is Row { id: Int, batch: Code, number: Int, loaded_at: Moment, sale: Sale }

fn Lot.public_id(self) -> Text { "{@batch}/{@sale.grower}/{@number}" }

data ComparedLot { id: Text, batch: Code, sale: format.Flat<Sale>, benchmark: Benchmark? }
ComparedLot is Json { writes_null = true }

type Paging = owned.Wanted<page_size>

fn list_lots(view: GrowerView, edit tx: Tx, filter: Filter, paging: Paging) -> Page<ComparedLot> {
  rows = filtered_lots(view, filter)

  // The cursor shows these keys, so none of them may depend on a rival's lots.
  page = tx.page<Lot>(rows, "day desc, loaded_at desc, batch desc, number desc", paging.page())

  today = read_today(edit tx)
  supplies = supplies_beside(view, edit tx, page.items.map(lot => lot.id), today)
  Page { items: with_benchmarks(page.items, supplies, today), next: page.next }
}

fn with_benchmarks(lots: [Lot], supplies: [Supply], today: Date) -> List<ComparedLot> {
  // Once its day is over, each lot gets its own benchmark, from all of its rivals among the
  // supplies. Until then it gets none.
  claim result.map(item => item.sale.value) == lots.map(lot => lot.sale)
  claim every item in result {
    if item.sale.value.day < today {
      benchmark.is_benchmark(item.benchmark, item.sale.value, supplies)
    } else {
      item.benchmark is none
    }
  }

  equivalents = supplies.group_by(supply => (supply.product, supply.day))
  lots.map(lot => {
    var compared = ComparedLot {
      id: lot.public_id(),
      batch: lot.batch,
      sale: format.Flat(lot.sale),
      benchmark: none,
    }

    if lot.sale.day < today {
      same = equivalents.get((lot.sale.product(), lot.sale.day))
        else panic("a lot is among its own equivalents")
      proof benchmark.only_equivalents_count(Supply.of(lot.sale), supplies, same)
      compared.benchmark = benchmark.compare(lot.sale, same)
    }

    compared
  })
}

data Totals is Row { lots: Int, stems: Int, turnover: Euros }

data Summary {
  grower: Code,
  lots: Int,
  stems: Int,
  turnover: Euros,
  average_price: MeanPrice?,
  compared_stems: Int,
  premium_percent: Percent?,
}

Summary is Json { writes_null = true }

// The statements see one moment, so they agree even while a batch is being loaded.
fn show_summary(view: GrowerView, edit tx: Tx, filter: Filter) -> Summary {
  rows = filtered_lots(view, filter)
  Totals { lots, stems, turnover } = row.required(tx.one<Totals>("""
    select count(*) as lots, coalesce(sum(stems), 0) as stems,
      coalesce(sum(stems * price), 0) as turnover
    from {rows}
    """))
  compared = compare_with_rivals(view, edit tx, rows)

  Summary {
    grower: view.grower,
    lots,
    stems,
    turnover,
    average_price: if lots == 0 { none } else { (Sold { stems, turnover }).mean_price() },
    compared_stems: compared.sum(part => Int(part.own.stems)),
    premium_percent: summary.premium(compared),
  }
}

fn compare_with_rivals(
  view: GrowerView,
  edit tx: Tx,
  rows: sql.Rows<Lots>,
) -> List<summary.Compared> {
  // A filter picks all of a product's lots on a day or none of them, so one can stand for the rest.
  ids = tx.all<Int>("""
    select distinct on (day, variety, length_cm, quality) id from {rows}
    order by day, variety, length_cm, quality, id
    """)
  today = read_today(edit tx)

  // No more of the rivals' supplies are in memory at once than for a page of lots.
  var compared = List<summary.Compared>()
  for chunk in ids.chunks(page_size) {
    compared.append(
      summary.compare(view.grower, supplies_beside(view, edit tx, chunk, today), today)
    )
  }

  compared
}

// Everyone's sales of these lots' products on their days, if those are over. Only
// `benchmark.compare` and `summary.compare` may be shown them.
fn supplies_beside(view: GrowerView, edit tx: Tx, ids: [Int], today: Date) -> List<Supply> {
  tx.all<Supply>("""
    select grower, variety, length_cm, quality, day,
      sum(stems) as stems, sum(stems * price) as turnover
    from {access.lots_for_benchmarks(view, today)}
    where (variety, day, length_cm, quality) in (
      select variety, day, length_cm, quality from {access.grower_lots(view)} where id = any({ids}))
    group by 1, 2, 3, 4, 5
    """)
}

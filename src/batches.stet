// Clerks load sales in batches. Two real lots can be alike in every field, so it's the batch's
// reference that keeps a sale from being counted twice.
import codec
import error
import json { Json }
import sha256
import sql { Row }
import server/db { Page, Tx }
import server/http
import server/owned
import server/row
import server/row_ids { Id }
import server/verbs { Verbs }
import ./access { Analyst, Batches, Bearer, Clerk }
import ./catalog
import ./database
import ./market { Code, Sale }

pub fn add_routes(edit router: http.Router<Bearer>) {
  router.query("GET /batches", list_batches)
  router.change("DELETE /batches/:reference", withdraw_batch)

  // The reference does the job of an idempotency key, and never expires.
  router.with(http.Options { max_body: 4_000_000, cpu: 5s }, group => {
    group.change("PUT /batches/:reference", load_batch, key: :ignored)
  })
}

const max_sales = 10_000

type Sales = List<Sale> where 1 <= it.size <= max_sales
data NewBatch is Json { sales: Sales }

data Batch is Json, Row {
  reference: Id<Batches>,
  lots: Int,
  stems: Int,
  loaded_by: Int,
  loaded_at: Moment,
  withdrawn_by: Int?,
  withdrawn_at: Moment?,
}

// What a batch's row records of its sales.
data Contents { fingerprint: Text, lots: Int, stems: Int }

fn Contents.of(sales: [Sale]) -> Contents {
  Contents {
    fingerprint: codec.hex(sha256.sha256(json.encode(sales))),
    lots: sales.size,
    stems: sales.sum(sale => Int(sale.stems)),
  }
}

// A reference that's withdrawn before any load is closed by a placeholder, which is a row in
// `batch` with contents that no load could have.
const placeholder = Contents { fingerprint: "", lots: 0, stems: 0 }
const is_placeholder: Sql = "lots = 0"

fn list_batches(analyst: Analyst, edit tx: Tx, paging: owned.Wanted<500>) -> Page<Batch> {
  loaded = access.batches(analyst).where("not ({is_placeholder})")
  tx.page<Batch>(loaded, "loaded_at desc, reference desc", paging.page())
}

// A plain Response's body wouldn't be kept for a repeat of an idempotency key.
data Withdrawal { was_loaded: Bool }

Withdrawal is http.Reply {
  fn respond(take self) -> http.Response {
    if @was_loaded { http.empty(204) } else { http.json(200, `{"loaded":false}`) }
  }
}

// The batch's own row stays, so that a late load can't bring the sales back. If nothing was loaded,
// a placeholder takes the reference instead.
fn withdraw_batch(clerk: Clerk, edit tx: Tx, reference: Code) -> Withdrawal {
  account = clerk.bearer.account
  Contents { fingerprint, lots, stems } = placeholder

  // This waits for any load of the same reference to end.
  was_loaded = row.required(tx.execute_one<Bool>("""
    insert into {access.edit_batches(clerk)}
      (reference, fingerprint, lots, stems, loaded_by, withdrawn_by, withdrawn_at)
    values ({reference}, {fingerprint}, {lots}, {stems}, {account}, {account}, now())
    on conflict (reference) do update
    set withdrawn_by = coalesce(batch.withdrawn_by, excluded.withdrawn_by),
      withdrawn_at = coalesce(batch.withdrawn_at, excluded.withdrawn_at)
    returning not ({is_placeholder})
    """))
  if was_loaded {
    held = catalog.hold_varieties(edit tx)
    tx.execute("delete from {access.edit_lots(clerk, held)} where batch = {reference}")
  }

  Withdrawal { was_loaded }
}

fn load_batch(clerk: Clerk, edit tx: Tx, reference: Code, new: NewBatch) -> Batch {
  Contents { fingerprint, lots, stems } = Contents.of(new.sales)

  // This waits for any other load or withdrawal of the same reference to end.
  batch = tx.execute_one<Batch>("""
    insert into {access.edit_batches(clerk)} (reference, fingerprint, lots, stems, loaded_by)
    values ({reference}, {fingerprint}, {lots}, {stems}, {clerk.bearer.account})
    on conflict (reference) do nothing returning *
    """)
    else return first_reply(clerk, edit tx, reference, fingerprint)

  // This comes first, so that the families that are read can't change.
  held = catalog.hold_varieties(edit tx)
  new_lots = checked_lots(clerk, edit tx, reference, new.sales)
  _ = tx.insert_all(access.edit_lots(clerk, held), new_lots)
  batch
}

data Stored is Row { batch: Batch, fingerprint: Text }

// Answers a load whose reference has been used.
fn first_reply(clerk: Clerk, edit tx: Tx, reference: Code, fingerprint: Str) -> Batch {
  batches = access.edit_batches(clerk)
  stored = row.required(tx.one<Stored>("select * from {batches} where reference = {reference}"))
  if stored.batch.withdrawn_at is not none {
    fail error.conflict("that batch was withdrawn, so use a new reference", code: "withdrawn")
  }

  if stored.fingerprint == fingerprint { return stored.batch }
  fail error.conflict("other sales were loaded under that reference", code: "reference_taken")
}

data NewLot is Row { batch: Code, number: Int, family: Code, sale: Sale }
data InFamily is Row { code: Code, family: Code }

// Fails at the first sale that isn't in the catalog, or whose day hasn't come.
fn checked_lots(clerk: Clerk, edit tx: Tx, batch: Code, sales: [Sale]) -> List<NewLot> {
  named_growers = Set.of(sales.map(sale => sale.grower)).keys()
  growers = Set.of(
    tx.all<Code>("select code from {access.edit_growers(clerk)} where code = any({named_growers})")
  )

  named_varieties = Set.of(sales.map(sale => sale.variety)).keys()
  varieties = tx.all<InFamily>(
    "select code, family from {access.varieties(clerk.bearer)} where code = any({named_varieties})"
  )
  families = Map.of(varieties, variety => (variety.code, variety.family))

  // It may already be tomorrow where the auction is.
  last_day = database.today(edit tx).plus_days(1) else panic("dates go far beyond today")

  numbers = own_numbers(sales)
  var lots = List<NewLot>()
  for at, sale in sales {
    if not growers.has(sale.grower) { fail bad_sale(at, "grower", "isn't a known grower") }
    family = families.get(sale.variety) else fail bad_sale(at, "variety", "isn't a known variety")
    if sale.day > last_day { fail bad_sale(at, "day", "is in the future") }
    lots.push(NewLot { batch, number: numbers[at], family, sale })
  }

  lots
}

// Numbers each grower's sales from 1. Growers see these, so they mustn't count anyone else's.
fn own_numbers(sales: [Sale]) -> List<Int> {
  claim result.size == sales.size
  claim every at, sale in sales {
    result[at] == 1 + sales[..at].count(earlier => earlier.grower == sale.grower)
  }

  var counts = Map<Code, Int>(), numbers = List<Int>()
  for at, sale in sales {
    invariant every grower: Code {
      (counts.get(grower) else 0) == sales[..at].count(earlier => earlier.grower == grower)
    }

    number = 1 + (counts.get(sale.grower) else 0)
    counts[sale.grower] = number
    numbers.push(number)
  }

  numbers
}

fn bad_sale(at: Int, field: Str, reason: error.Sentence) -> error.Error {
  error.with_field(error.bad_request(reason), "sales[{at}].{field}")
}

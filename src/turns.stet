// A read holds a connection to the database until it ends. So every read of lots waits here for a
// turn, and there are too few turns to take the connections that writes need.
import error
import serving
import settings
import server/db { Tx }
import server/http { Input, Reply }
import server/marks { Snapshot }
import server/slots
import server/verbs { Verbs }
import ./access { Bearer, Reader }

// How many reads may run at once. Pages have their own turns, so that long reads can't hold them
// up.
pub type Turns { long: Int, pages: Int }

// The library keeps two connections from transactions, so five leave at least one for writes.
pub fn Turns.new(connections: Int) -> Turns {
  claim if connections >= 5 { result.long + result.pages < connections - 2 }

  Turns { long: max(connections / 4, 1), pages: max(connections / 3, 1) }
}

// How many long reads one account may have running or in line.
const places_per_account = 6

// A long read may spend half of this in line.
const long_time_limit = 10m

// Adds a route that takes longer the more lots there are. It's like a `query`, but waits for a
// turn.
pub fn add_long_read<W: Reader, A: Copy + record of Input, R: Reply>(
  edit router: http.Router<Bearer>,
  route: verbs.Route<http.Reads, Bearer, W, A, R>,
  cpu: http.CpuTime,
  handler: readonly fn(W, edit Tx, ..A) -> R fails error.Error allowing serving.Reads,
) {
  from handler

  router.with(http.Options { time_limit: long_time_limit, cpu }, group => {
    group.read<W, A, R>(route, (reader, ..inputs) => {
      in_long_turn(reader.signed_in(), tx => handler(reader, edit tx, ..inputs))
    })
  })
}

// The same for one page of lots, which waits for as long as its request may.
pub fn add_page_read<W: Reader, A: Copy + record of Input, R: Reply>(
  edit router: http.Router<Bearer>,
  route: verbs.Route<http.Reads, Bearer, W, A, R>,
  cpu: http.CpuTime,
  handler: readonly fn(W, edit Tx, ..A) -> R fails error.Error allowing serving.Reads,
) {
  from handler

  router.with(http.Options { cpu }, group => {
    group.read<W, A, R>(route, (reader, ..inputs) => {
      in_page_turn(reader.signed_in(), tx => handler(reader, edit tx, ..inputs))
    })
  })
}

fn in_long_turn<R>(bearer: Bearer, read: Snapshot<Tx, R>) -> R {
  turns = settings.Given<Turns>.get().long
  slots.run_when_free("places of {bearer.account}", () => places_per_account, 30s, () => {
    slots.run_when_free(
      "long reads",
      () => turns,
      long_time_limit / 2,
      max_per_tenant: max(turns / 2, 1),
      () => snapshot(bearer, read),
    ) else fail error.unavailable(code: "busy")
  }) else fail error.new(429, "wait for your other long reads to end", code: "too_many_reads")
}

fn in_page_turn<R>(bearer: Bearer, read: Snapshot<Tx, R>) -> R {
  turns = settings.Given<Turns>.get().pages
  slots.run_when_free("pages", () => turns, forever, () => snapshot(bearer, read))
    else fail error.unavailable(code: "busy")
}

// The token may have been ended while its read waited.
fn snapshot<R>(bearer: Bearer, read: Snapshot<Tx, R>) -> R {
  db.snapshot(tx => {
    bearer.check_token(edit tx)
    read(edit tx)
  })
}

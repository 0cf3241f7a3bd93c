// A read holds a connection to the database until it ends. So every read of lots waits here for a
// turn, and there are too few turns to take the connections that writes need.
import error
import settings
import server/db { Tx }
import server/marks { Snapshot }
import server/slots
import ./access { Bearer }

// How many reads may run at once. Pages have their own turns, so that long reads can't hold them
// up.
pub type Turns { long: Int, pages: Int }

// The library keeps two connections from transactions, so five leave at least one for writes.
pub fn Turns.new(connections: Int) -> Turns {
  claim if connections >= 5 { result.long + result.pages < connections - 2 }

  Turns { long: max(connections / 4, 1), pages: max(connections / 3, 1) }
}

// The time limit of a route that calls `long_read`. It may spend half of that in line.
pub const long_time_limit = 10m

// How many long reads one account may have running or in line.
const places_per_account = 6

// For a read that takes longer the more lots there are.
pub fn long_read<R>(bearer: Bearer, read: Snapshot<Tx, R>) -> R {
  turns = settings.Given<Turns>.get().long
  slots.run_when_free("places of {bearer.account}", () => places_per_account, 30s, () => {
    slots.run_when_free(
      "long reads",
      () => turns,
      long_time_limit / 2,
      max_per_tenant: max(turns / 2, 1),
      () => snapshot(bearer, read),
    ) else fail error.unavailable(code: "busy")
  }) else fail error.new(429, "wait for your other long reads to end", code: "too_many_reads")
}

// For one page of lots. It waits for as long as its request may.
pub fn page_read<R>(bearer: Bearer, read: Snapshot<Tx, R>) -> R {
  turns = settings.Given<Turns>.get().pages
  slots.run_when_free("pages", () => turns, forever, () => snapshot(bearer, read))
    else fail error.unavailable(code: "busy")
}

// The token may have been ended while its read waited.
fn snapshot<R>(bearer: Bearer, read: Snapshot<Tx, R>) -> R {
  db.snapshot(tx => {
    bearer.check_token(edit tx)
    read(edit tx)
  })
}

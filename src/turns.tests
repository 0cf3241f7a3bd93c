import keys
import tasks
import server/scenarios { TestClient }
import ./scene { admin, load, open_auction, sale, sign_up, with_locks }

with scenarios
with Keys, keys.KeyChecks = scene.fake_keys()

// The readers all ask at once, and `meanwhile` begins two seconds later. Returns their statuses.
fn ask_at_once(readers: [TestClient], path: Str, meanwhile: concurrent fn()) -> List<Int> {
  (replies, _) = tasks.all(
    () => tasks.map(readers, max_tasks: readers.size, reader => reader.with_timeout(20m).get(path)),
    () => {
      scenarios.wait(2s)
      meanwhile()
    },
  )
  replies.map(reply => Int(reply.status()))
}

fn promptly(client: TestClient) -> TestClient { client.with_timeout(1s) }

fn analysts(count: Size) -> List<TestClient> {
  List.filled_by(count, at => sign_up("analyst {at}", :analyst))
}

const long_paths: List<Text> = [
  "/growers/ann/summary",
  "/families/rose/index",
  "/families/rose/index/2027-W05",
  "/families/rose/comparison?period=2027-W05&against=2027-W05",
  "/weeks/2027-W05/totals",
]

test "whichever reads of lots are slow, and however many callers ask, a write finds a connection" {
  set_time_limit(120s)
  (pool, path) = (each(5, 16), each(long_paths + ["/growers/ann/lots"]))
  scene.with_settings(["SQL_POOL={pool}"], () => {
    load(open_auction(), "monday", [sale(100, 0.5)])
    readers = analysts(pool)
    with_locks("lock table lot", 10s, () => {
      summaries = ask_at_once(readers, "/growers/ann/summary", () => {
        others = ask_at_once(readers, path, () => {
          expect promptly(admin()).delete("/accounts/2/token").end is :status(204)
        })

        expect others.all(status => status == 200)
      })

      expect summaries.all(status => status == 200)
    })
  })
}

test "no kind of long read holds up a page of a list" {
  path = each(long_paths)
  scene.with_server(() => {
    clerk = open_auction()
    load(clerk, "monday", [sale(100, 0.5)])
    readers = analysts(16)
    with_locks("lock table lot", 40s, () => {
      statuses =
        ask_at_once(readers, path, () => expect promptly(clerk).get("/batches").end is :status(200))
      expect statuses.all(status => status == 200)
    })
  })
}

import keys
import tasks
import server/scenarios { TestClient }
import ./scene { admin, load, open_auction, sale, sign_up, with_locks }

with scenarios
with Keys, keys.KeyChecks = scene.fake_keys()

// The readers all ask at once, and `meanwhile` begins two seconds later. Returns their statuses.
fn ask_at_once(readers: [TestClient], path: Str, meanwhile: concurrent fn()) -> List<Int> {
  (replies, _) = tasks.all(
    () => tasks.map(readers, max_tasks: readers.size, reader => reader.with_timeout(20m).get(path)),
    () => {
      scenarios.wait(2s)
      meanwhile()
    },
  )
  replies.map(reply => Int(reply.status()))
}

fn promptly(client: TestClient) -> TestClient { client.with_timeout(1s) }

fn analysts(count: Size) -> List<TestClient> {
  List.filled_by(count, at => sign_up("analyst {at}", :analyst))
}

const long_paths: List<Text> = [
  "/growers/ann/summary",
  "/families/rose/index",
  "/families/rose/index/2027-W05",
  "/families/rose/comparison?period=2027-W05&against=2027-W05",
  "/weeks/2027-W05/totals",
]

test "whichever reads of lots are slow, and however many callers ask, a write finds a connection" {
  set_time_limit(120s)
  (pool, path) = (each(5, 16), each(long_paths + ["/growers/ann/lots"]))
  scene.with_settings(["SQL_POOL={pool}"], () => {
    load(open_auction(), "monday", [sale(100, 0.5)])
    readers = analysts(pool)
    with_locks("lock table lot", 10s, () => {
      summaries = ask_at_once(readers, "/growers/ann/summary", () => {
        others = ask_at_once(readers, path, () => {
          expect promptly(admin()).delete("/accounts/2/token").end is :status(204)
        })

        expect others.all(status => status == 200)
      })

      expect summaries.all(status => status == 200)
    })
  })
}

test "no kind of long read holds up a page of a list" {
  path = each(long_paths)
  scene.with_server(() => {
    clerk = open_auction()
    load(clerk, "monday", [sale(100, 0.5)])
    readers = analysts(16)
    with_locks("lock table lot", 40s, () => {
      statuses =
        ask_at_once(readers, path, () => expect promptly(clerk).get("/batches").end is :status(200))
      expect statuses.all(status => status == 200)
    })
  })
}

// Only the index and comparisons read the families.
test "one caller's long reads hold up no one's load, withdrawal, lots or summary" {
  count = each(14, 100)
  scene.with_server(() => {
    (clerk, ann) = (promptly(open_auction()), promptly(scene.sign_up_grower("ann")))
    readers = List.filled(count, sign_up("anna", :analyst))
    with_locks("lock table family", 40s, () => {
      statuses = ask_at_once(readers, "/families/rose/index", () => {
        load(clerk, "monday", [sale(100, 0.5)])
        expect ann.get("/growers/ann/lots").int_at("items.0.stems") == 100
        expect ann.get("/growers/ann/summary").int_at("stems") == 100
        expect clerk.delete("/batches/monday").status() == 204
      })

      expect statuses.sorted() == List.filled(6, 200) + List.filled(count - 6, 429)
    })
  })
}

test "a token can be ended while a grower's summaries are slow" {
  count = each(14, 100)
  scene.with_server(() => {
    (_, ann) = (open_auction(), scene.sign_up_grower("ann"))
    with_locks("lock table lot", 40s, () => {
      statuses = ask_at_once(List.filled(count, ann), "/growers/ann/summary", () => {
        expect promptly(admin()).delete("/accounts/2/token").end is :status(204)
      })

      expect statuses.has(200) and statuses.all(status => status is 200 | 429)
    })
  })
}

test "one caller's many reads all succeed if they're quick" {
  scene.with_server(() => {
    statuses = ask_at_once(List.filled(100, open_auction()), "/growers/ann/summary", () => {})
    expect statuses.all(status => status == 200)
  })
}

test "four long reads run at once, and one that has waited five minutes gets a 503" {
  (takes, others) = each((290s, 200), (310s, 503))
  scene.with_server(() => {
    _ = open_auction()
    readers = analysts(7)
    with_locks("lock table lot", takes, () => {
      statuses = ask_at_once(readers, "/growers/ann/summary", () => {})
      expect statuses.sorted() == List.filled(4, 200) + List.filled(3, others)
    })
  })
}

test "a read that's waiting its turn gives no figures once its token is ended or replaced" {
  set_time_limit(120s)
  (action, path) = (each("DELETE", "POST"), each(long_paths + ["/growers/ann/lots"]))
  scene.with_server(() => {
    clerk = open_auction()
    load(clerk, "monday", [sale(100, 0.5)])
    with_locks("lock table lot", 10s, () => {
      statuses = ask_at_once(List.filled(10, clerk), path, () => {
        expect admin().call(action, "/accounts/2/token", "").status() is 201 | 204
      })

      running = if long_paths.has(path) { 2 } else { 5 }
      expect statuses.sorted() == List.filled(running, 200) + List.filled(10 - running, 401)
    })
  })
}

test "a caller who hangs up gives up their turns" {
  scene.with_server(() => {
    clerk = open_auction()
    with_locks("lock table family", 40s, () => {
      tasks.each_index(10, _ => {
        expect promptly(clerk).get("/families/rose/index").end is not :status(_)
      })

      expect clerk.with_timeout(10s).get("/growers/ann/summary").status() == 200
    })
  })
}

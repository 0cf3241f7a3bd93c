// A grower has to get the same bytes from every route in two worlds that differ only in what she
// mustn't learn of her rivals.
import keys
import server/scenarios { TestClient, anonymous }
import server/two_worlds
import ./market
import ./scene { load, open_auction, sale, send, sign_up_grower, with_server }

with scenarios
with Keys, keys.KeyChecks = scene.fake_keys()

// The tests below try every route as Ann, including any that are added later, and these paths too.
// A short page has a cursor, which anyone can decode.
const telling_paths: List<Text> = [
  "/growers/ann/lots",
  "/growers/ann/lots?limit=1",
  "/growers/ann/lots?limit=2",
  "/growers/ann/summary",
  "/growers/bo/lots",
  "/growers/bo/summary",
  "/weeks/2027-W05/totals",
  "/families/rose/index",
  "/families/rose/index/2027-W06",
  "/families/rose/comparison?period=2027-W06&against=2027-W05",
]

// For each route, those tests take a request that worked, and try every combination of the scene's
// words in its inputs. So this sends a comparison that works without `against`, which would be a
// third input and make them take some 60 times as long.
fn open_with_history() -> TestClient {
  clerk = open_auction()
  load(clerk, "history", [sale(10, 0.5, "2025-01-27", "eva"), sale(10, 0.5, "2026-01-26", "eva")])
  expect clerk.get("/families/rose/comparison?period=2026-W05").status() == 200
  clerk
}

test "no route shows a grower any trace of what two rivals sold" {
  set_time_limit(10m)
  two_worlds.run(with_server, worlds => {
    (clerk, ann) = (open_with_history(), sign_up_grower("ann"))
    load(clerk, "known", [sale(10, 0.45), sale(10, 0.5, on: "2027-02-08")])
    rivals = [sale(100, 0.3, grower: "bo"), sale(100, 0.4, grower: "cas")]
    _ = worlds.secretly(
      owner: clerk,
      outsiders: [ann, anonymous()],
      () => send(clerk, "secret", rivals),
    )
    worlds.also_get(telling_paths)
  })
}

test "nor do the ids or cursors of her lots that were loaded among and after theirs" {
  set_time_limit(10m)
  two_worlds.run(with_server, worlds => {
    (clerk, ann) = (open_with_history(), sign_up_grower("ann"))
    (first, last) = (sale(10, 0.45), sale(20, 0.5))
    _ = worlds.secretly_either(
      owner: clerk,
      outsiders: [ann, anonymous()],
      () => send(clerk, "mixed", [
        first,
        sale(100, 0.3, grower: "bo"),
        sale(100, 0.4, grower: "cas"),
        last,
      ]),
      () => send(clerk, "mixed", [first, last]),
    )
    load(clerk, "later", [sale(30, 0.55)])
    worlds.also_get(telling_paths)
  })
}

// Both markets average 0.50 a stem. They differ in rivals, lots, stems, turnover and spread.
test "rivals with the same mean price look the same, however many they are and however much they sold" {
  set_time_limit(10m)
  few = [
    sale(100, 0.3, grower: "bo"),
    sale(100, 0.4, grower: "cas"),
    sale(200, 0.65, grower: "dirk"),
  ]
  many = [
    sale(7_000, 0.49, grower: "bo"),
    sale(3_000, 0.5, grower: "cas"),
    sale(11, 0.5, grower: "dirk"),
    sale(500, 0.54, grower: "eva"),
    sale(500, 0.6, grower: "eva"),
  ]
  two_worlds.run(with_server, worlds => {
    (clerk, ann) = (open_with_history(), sign_up_grower("ann"))
    _ = worlds.secretly_either(
      owner: clerk,
      outsiders: [ann],
      () => send(clerk, "mixed", [sale(10, 0.45)] + few + [sale(20, 0.6)]),
      () => send(clerk, "mixed", many + [sale(10, 0.45), sale(20, 0.6)]),
    )
    expect ann.get("/growers/ann/lots").json_at("items.0.benchmark.price") == "0.5000"
    worlds.also_get(telling_paths)
  })
}

// The secret adds a fourth rival today, and a third tomorrow.
test "no route shows a grower anything of her rivals' sales on a day that isn't over" {
  set_time_limit(10m)
  (today, tomorrow) = ("2027-03-01", "2027-03-02")
  growers: List<market.Code> = ["ann", "bo", "cas", "dirk"]
  known = growers.map(grower => sale(10, 0.5, today, grower))
    + growers[..3].map(grower => sale(10, 0.5, tomorrow, grower))
  secret = [sale(10, 0.7, today, "eva"), sale(10, 0.7, tomorrow, "eva")]
  two_worlds.run(with_server, worlds => {
    (clerk, ann) = (open_with_history(), sign_up_grower("ann"))
    load(clerk, "known", known)
    _ = worlds.secretly(owner: clerk, outsiders: [ann], () => send(clerk, "secret", secret))
    worlds.also_get(telling_paths + ["/weeks/2027-W09/totals"])
  })
}

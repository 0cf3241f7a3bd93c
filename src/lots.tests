import keys
import server/scenarios { anonymous }
import server/two_worlds
import ./scene { load, open_auction, sale, send, sign_up, sign_up_grower, with_server }

with scenarios
with Keys, keys.KeyChecks = scene.fake_keys()

test "a grower sees a premium or a discount once three rivals have sold" {
  with_server(() => {
    (clerk, ann) = (open_auction(), sign_up_grower("ann"))
    load(clerk, "early", [
      sale(10, 0.45),
      sale(9_000, 0.6),
      sale(60, 0.3, grower: "bo"),
      sale(40, 0.3, grower: "bo"),
      sale(100, 0.4, grower: "cas"),
    ])
    expect ann.get("/growers/ann/lots").json_at("items.0.benchmark") == "null"

    load(clerk, "late", [sale(200, 0.65, grower: "dirk")])
    lots = ann.get("/growers/ann/lots")
    expect lots.int_at("items.size") == 2
    expect lots.json_at("items.0.benchmark") == `{"price":0.5000,"premium_percent":20.0000}`
    expect lots.json_at("items.1.benchmark") == `{"price":0.5000,"premium_percent":-10.0000}`

    _ = clerk.delete("/batches/late")
    expect ann.get("/growers/ann/lots").json_at("items.0.benchmark") == "null"
  })
}

test "lots are filtered, and paged from the newest" {
  with_server(() => {
    clerk = open_auction()
    load(clerk, "february", [
      sale(3, 1, on: "2027-02-03"),
      sale(1, 1, on: "2027-02-01"),
      sale(2, 1, on: "2027-02-02", variety: "naomi"),
    ])

    first = clerk.get("/growers/ann/lots?limit=2")
    expect first.int_at("items.0.stems") == 3 and first.int_at("items.1.stems") == 2
    expect clerk.get("/growers/ann/lots?after={first.text_at("next")}").int_at("items.0.stems") == 1
    for filter in ["from=2027-02-02&to=2027-02-02", "variety=naomi"] {
      found = clerk.get("/growers/ann/lots?{filter}")
      expect found.int_at("items.size") == 1 and found.int_at("items.0.stems") == 2
    }
  })
}

test "only the grower and the auction's staff see a grower's lots" {
  with_server(() => {
    load(open_auction(), "monday", [sale(10, 0.45)])
    (bo, analyst) = (sign_up_grower("bo"), sign_up("anna", :analyst))
    expect analyst.get("/growers/ann/lots").int_at("items.size") == 1
    expect analyst.get("/growers/nobody/lots").status() == 404
    expect bo.get("/growers/bo/lots").int_at("items.size") == 0
    expect bo.get("/growers/ann/lots").status() == 404
    expect anonymous().get("/growers/ann/lots").status() == 401
  })
}

// This tries every route as Ann, including any that are added later.
test "no route shows a grower any trace of what two rivals sold" {
  set_time_limit(5m)
  two_worlds.run(with_server, worlds => {
    (clerk, ann) = (open_auction(), sign_up_grower("ann"))
    load(clerk, "known", [sale(10, 0.45), sale(10, 0.5, on: "2027-02-08")])
    rivals = [sale(100, 0.3, grower: "bo"), sale(100, 0.4, grower: "cas")]
    _ = worlds.secretly(
      owner: clerk,
      outsiders: [ann, anonymous()],
      () => send(clerk, "secret", rivals),
    )
    worlds.also_get([
      "/growers/ann/lots",
      "/growers/bo/lots",
      "/weeks/2027-W05/totals",
      "/families/rose/index",
      "/families/rose/index/2027-W06",
    ])
  })
}

import keys
import tasks
import server/access_test { Customer }
import server/scenarios
import ./scene { admin, load, open_auction, sale, sign_up, sign_up_grower, with_server }

with scenarios
with Keys, keys.KeyChecks = scene.fake_keys()

fn with_auction(steps: fn()) {
  with_server(() => {
    _ = open_auction()
    steps()
  })
}

fn set_up_grower(name: Str) -> Customer {
  code = market.Code.of(name.lower_ascii()) else panic("a customer's name makes a code")
  grower = sign_up_grower(code)
  (analyst, clerk) = (sign_up("analyst", :analyst), sign_up("clerk", :clerk))
  load(clerk, "of-{code}", [
    sale(10, 0.5, grower: code),
    sale(20, 0.6, on: "2027-02-08", grower: code),
  ])
  load(
    clerk,
    "grades-{code}",
    market.Quality.all.map(quality => sale(10, 0.5, grower: code, quality: quality)),
  )
  first = grower.get("/growers/{code}/lots?limit=1")
  _ = grower.get("/growers/{code}/lots?after={first.text_at("next")}")
  _ = grower.get("/growers/{code}/summary")
  for path in [
    "/weeks/2027-W05/totals", "/families/rose/index?base=2027-W05&to=2027-W06&against=2027-W05",
    "/families/rose/index/2027-W06", "/families/rose/comparison?period=2027-W06&against=2027-W05",
  ] {
    _ = analyst.get(path)
  }

  Customer {
    people: [grower],
    staff: [sign_up("manager", :admin), clerk, analyst],
    staff_only: [
      "/accounts/*", "/batches/*", "/weeks/*", "/families/:family/*", "GET /growers", "PUT /*",
    ],
    refused: [
      (analyst, "POST PUT PATCH DELETE /*"),
      (analyst, "/accounts/*"),
      (clerk, "/accounts/*"),
    ],
  }
}

// This finds each route by itself, including any that are added later.
test "each route keeps growers apart, and each role within its rights" {
  set_time_limit(5m)
  access_test.run(with_auction, set_up_grower, [
    :shared("GET /families"),
    :shared("GET /varieties"),
  ])
}

// A request that works for each route, with the least role that may send it.
const requests: List<(Role, Text, Text, Text)> = [
  (:grower, "GET", "/families", `{}`),
  (:grower, "GET", "/varieties", `{}`),
  (:grower, "GET", "/growers/ann/lots", `{}`),
  (:grower, "GET", "/growers/ann/summary", `{}`),
  (:analyst, "GET", "/growers", `{}`),
  (:analyst, "GET", "/growers/bo/lots", `{}`),
  (:analyst, "GET", "/batches", `{}`),
  (:analyst, "GET", "/families/rose/index", `{}`),
  (:analyst, "GET", "/families/rose/index/2027-W05", `{}`),
  (:analyst, "GET", "/families/rose/comparison?period=2027-W05&against=2027-W05", `{}`),
  (:analyst, "GET", "/weeks/2027-W05/totals", `{}`),
  (:clerk, "PUT", "/families/lily", `{"name":"Lilies"}`),
  (:clerk, "PUT", "/varieties/naomi", `{"name":"Naomi","family":"tulip"}`),
  (:clerk, "PUT", "/growers/fien", `{"name":"Fien"}`),
  (:clerk, "PUT", "/batches/tuesday", json.object().put("sales", [sale(1, 1)]).finish()),
  (:clerk, "DELETE", "/batches/monday", `{}`),
  (:admin, "GET", "/accounts", `{}`),
  (:admin, "POST", "/accounts", `{"name":"Spare","role":"admin"}`),
  (:admin, "POST", "/accounts/2/token", `{}`),
  (:admin, "DELETE", "/accounts/2/token", `{}`),
]

test "once a token is ended or replaced, a request that it had left open is refused" {
  set_time_limit(120s)
  (action, acted) = each(("DELETE", 204), ("POST", 201))
  with_server(() => {
    load(open_auction(), "monday", [sale(10, 0.5)])
    for at, (role, method, path, body) in requests {
      caller = if role == :grower { sign_up_grower("ann") } else { sign_up("leaver", role) }
      (reply, _) = tasks.all(
        () => caller.with_slow_body(2s).call(method, path, body),
        () => {
          scenarios.wait(500ms)
          expect admin().call(action, "/accounts/{3 + at}/token", "").status() == acted
        },
      )
      expect reply.status() == 401
    }
  })
}

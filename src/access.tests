import keys
import server/access_test { Customer }
import server/scenarios
import ./scene { load, open_auction, sale, sign_up, sign_up_grower, with_server }

with scenarios
with Keys, keys.KeyChecks = scene.fake_keys()

fn with_auction(steps: fn()) {
  with_server(() => {
    _ = open_auction()
    steps()
  })
}

fn set_up_grower(name: Str) -> Customer {
  code = market.Code.of(name.lower_ascii()) else panic("a customer's name makes a code")
  grower = sign_up_grower(code)
  (analyst, clerk) = (sign_up("analyst", :analyst), sign_up("clerk", :clerk))
  load(clerk, "of-{code}", [
    sale(10, 0.5, grower: code),
    sale(20, 0.6, on: "2027-02-08", grower: code),
  ])
  load(
    clerk,
    "grades-{code}",
    market.Quality.all.map(quality => sale(10, 0.5, grower: code, quality: quality)),
  )
  first = grower.get("/growers/{code}/lots?limit=1")
  _ = grower.get("/growers/{code}/lots?after={first.text_at("next")}")
  for path in [
    "/weeks/2027-W05/totals", "/families/rose/index?base=2027-W05&to=2027-W06",
    "/families/rose/index/2027-W06",
  ] {
    _ = analyst.get(path)
  }

  Customer {
    people: [grower],
    staff: [sign_up("manager", :admin), clerk, analyst],
    staff_only: [
      "/accounts/*", "/batches/*", "/weeks/*", "/families/:family/*", "GET /growers", "PUT /*",
    ],
    refused: [
      (analyst, "POST PUT PATCH DELETE /*"),
      (analyst, "/accounts/*"),
      (clerk, "/accounts/*"),
    ],
  }
}

// This finds each route by itself, including any that are added later.
test "each route keeps growers apart, and each role within its rights" {
  set_time_limit(5m)
  access_test.run(with_auction, set_up_grower, [
    :shared("GET /families"),
    :shared("GET /varieties"),
  ])
}

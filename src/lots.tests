import keys
import server/scenarios { Reply, TestClient, anonymous }
import server/test_db
import server/two_worlds
import ./database
import ./main
import ./scene {
  load, open_auction, sale, send, sign_up, sign_up_grower, three_rivals, with_server,
}

with scenarios
with Keys, keys.KeyChecks = scene.fake_keys()

// Ann's lot has a premium of 13.9138 among these, and of 4.2954 once `evas_lot` is loaded too.
fn anns_morning(on: Str) -> List<Sale> {
  [
    sale(100, 0.5, on, "ann", "naomi"),
    sale(150, 0.412, on, "bo", "naomi"),
    sale(350, 0.455, on, "cas", "naomi"),
    sale(200, 0.431, on, "dirk", "naomi"),
  ]
}

fn evas_lot(on: Str) -> Sale { sale(650, 0.523, on, "eva", "naomi") }

test "a grower sees a premium or a discount once three rivals have sold" {
  with_server(() => {
    (clerk, ann) = (open_auction(), sign_up_grower("ann"))
    load(clerk, "early", [
      sale(10, 0.45),
      sale(9_000, 0.6),
      sale(60, 0.3, grower: "bo"),
      sale(40, 0.3, grower: "bo"),
      sale(100, 0.4, grower: "cas"),
    ])
    expect ann.get("/growers/ann/lots").json_at("items.0.benchmark") == "null"

    load(clerk, "late", [sale(200, 0.65, grower: "dirk")])
    lots = ann.get("/growers/ann/lots")
    expect lots.int_at("items.size") == 2
    expect lots.json_at("items.0.benchmark") == `{"price":0.5000,"premium_percent":20.0000}`
    expect lots.json_at("items.1.benchmark") == `{"price":0.5000,"premium_percent":-10.0000}`

    _ = clerk.delete("/batches/late")
    expect ann.get("/growers/ann/lots").json_at("items.0.benchmark") == "null"
  })
}

test "lots are filtered, and paged from the newest" {
  with_server(() => {
    clerk = open_auction()
    load(clerk, "february", [
      sale(3, 1, on: "2027-02-03"),
      sale(1, 1, on: "2027-02-01"),
      sale(2, 1, on: "2027-02-02", variety: "naomi"),
    ])

    first = clerk.get("/growers/ann/lots?limit=2")
    expect first.int_at("items.0.stems") == 3 and first.int_at("items.1.stems") == 2
    expect clerk.get("/growers/ann/lots?after={first.text_at("next")}").int_at("items.0.stems") == 1
    for filter in ["from=2027-02-02&to=2027-02-02", "variety=naomi"] {
      found = clerk.get("/growers/ann/lots?{filter}")
      expect found.int_at("items.size") == 1 and found.int_at("items.0.stems") == 2
    }
  })
}

test "a lot has the same benchmark on any page and under any filter, and never her own lots in it" {
  with_server(() => {
    (clerk, ann) = (open_auction(), sign_up_grower("ann"))
    markets: List<(Str, market.Code, market.Price)> = [
      ("2027-02-01", "avalanche", 0.8),
      ("2027-02-02", "naomi", 0.5),
      ("2027-02-03", "avalanche", 0.25),
    ]
    for (on, variety, price) in markets {
      load(clerk, "rivals-{on}", three_rivals(price, on, variety))
      load(clerk, "own-{on}", [sale(900, 2, on, "ann", variety), sale(10, 1, on, "ann", variety)])
    }

    load(clerk, "thin", [
      sale(10, 1, on: "2027-02-02"),
      sale(10, 9, on: "2027-02-02", grower: "bo"),
    ])
    (monday, tuesday, wednesday) = ("25.0000 150.0000", "100.0000 300.0000", "300.0000 700.0000")
    for limit in [1, 2, 3, 200] {
      expect premiums(ann, "limit={limit}") == "{wednesday} withheld {tuesday} {monday}"
      expect premiums(ann, "limit={limit}&variety=naomi") == tuesday
      expect premiums(ann, "limit={limit}&from=2027-02-03") == wednesday
      expect premiums(ann, "limit={limit}&to=2027-02-02&variety=avalanche") == "withheld {monday}"
    }
  })
}

// The premium of each of Ann's lots, through all of the pages.
fn premiums(ann: TestClient, query: Str) -> Text {
  scene.all_pages(ann, "/growers/ann/lots?{query}")
    .flat_map(page => List.filled_by(page.int_at("items.size"), at => {
      if page.json_at("items.{at}.benchmark") == "null" { return "withheld" }
      page.json_at("items.{at}.benchmark.premium_percent")
    }))
    .join(" ")
}

fn ids(page: Reply) -> List<Text> {
  List.filled_by(page.int_at("items.size"), at => page.text_at("items.{at}.id"))
}

test "a lot keeps its id, which counts only its grower's lots, and the last loaded comes first" {
  with_server(() => {
    clerk = open_auction()
    load(clerk, "morning", [sale(1, 1), sale(2, 1, grower: "bo"), sale(3, 1)])
    load(clerk, "afternoon", [sale(4, 1, grower: "bo"), sale(5, 1)])
    expect ids(clerk.get("/growers/ann/lots"))
      == ["afternoon/ann/1", "morning/ann/2", "morning/ann/1"]

    // A cursor outlasts the lot that it was made from.
    next = clerk.get("/growers/ann/lots?limit=1").text_at("next")
    _ = clerk.delete("/batches/afternoon")
    expect ids(clerk.get("/growers/ann/lots?after={next}")) == ["morning/ann/2", "morning/ann/1"]
  })
}

const unnumbered_lots: Sql = """
  insert into family values ('rose', 'Roses');
  insert into variety values ('avalanche', 'Avalanche', 'rose');
  insert into grower values ('ann', 'Ann'), ('bo', 'Bo');
  with loaded as (
    insert into batch (reference, fingerprint, lots, stems, loaded_by, loaded_at)
    values ('morning', '', 3, 6, 1, '2027-02-01 08:00Z'), ('afternoon', '', 1, 4, 1, '2027-02-01 14:00Z'))
  insert into lot (batch, grower, stems, family, variety, length_cm, quality, day, price)
  select *, 'rose', 'avalanche', 50, 'a1', '2027-02-01', 1
  from (values ('morning', 'ann', 1), ('morning', 'bo', 2), ('morning', 'ann', 3), ('afternoon', 'ann', 4)) sold
  """

test "lots that were loaded before they had numbers get them, and keep their order" {
  test_db.run(main.main, database.Migrations.steps[..12], inserts: [unnumbered_lots], () => {
    load(scene.admin(), "evening", [sale(5, 1)])
    page = scene.admin().get("/growers/ann/lots")
    expect ids(page) == ["evening/ann/1", "afternoon/ann/1", "morning/ann/2", "morning/ann/1"]
    expect page.int_at("items.2.stems") == 3
  })
}

test "only the grower and the auction's staff see a grower's lots" {
  with_server(() => {
    load(open_auction(), "monday", [sale(10, 0.45)])
    (bo, analyst) = (sign_up_grower("bo"), sign_up("anna", :analyst))
    expect analyst.get("/growers/ann/lots").int_at("items.size") == 1
    expect analyst.get("/growers/nobody/lots").status() == 404
    expect bo.get("/growers/bo/lots").int_at("items.size") == 0
    expect bo.get("/growers/ann/lots").status() == 404
    expect bo.get("/growers/ann/lots").body == bo.get("/growers/nobody/lots").body
    expect anonymous().get("/growers/ann/lots").status() == 401
  })
}

const june_1: Str = "2026-06-01"

fn summary_of(client: TestClient, query: Str = "") -> Text {
  reply = client.get("/growers/ann/summary?{query}")
  expect reply.status() == 200
  scene.fields(reply, "lots stems turnover average_price compared_stems premium_percent")
}

test "a summary of one lot has its premium, which a late batch or a withdrawal revises" {
  with_server(() => {
    (clerk, ann) = (open_auction(), sign_up_grower("ann"))
    load(clerk, "morning", anns_morning(june_1))
    expect ann.get("/growers/ann/summary").body
      == `{"grower":"ann","lots":1,"stems":100,"turnover":50.000,"average_price":0.5000,`
        + `"compared_stems":100,"premium_percent":13.9138}`
    expect premiums(ann, "") == "13.9138"

    load(clerk, "evas", [evas_lot(june_1)])
    expect summary_of(ann) == "1 100 50.000 0.5000 100 4.2954"

    expect clerk.delete("/batches/evas").status() == 204
    expect summary_of(ann) == "1 100 50.000 0.5000 100 13.9138"
  })
}

fn load_two_weeks(clerk: TestClient) {
  load(
    clerk,
    "first",
    [sale(100, 0.6, june_1, "ann", "naomi")] + three_rivals(0.5, june_1, "naomi"),
  )
  load(clerk, "second", [sale(300, 0.9, "2026-06-08")] + three_rivals(1, "2026-06-08", "avalanche"))
}

test "a summary has one premium for the lots that its filters pick" {
  with_server(() => {
    (clerk, ann) = (open_auction(), sign_up_grower("ann"))
    load_two_weeks(clerk)
    expect summary_of(ann) == "2 400 330.000 0.8250 400 -5.7143"
    expect summary_of(ann, "to=2026-06-01") == "1 100 60.000 0.6000 100 20.0000"
    for filter in ["from=2026-06-08", "variety=avalanche"] {
      expect summary_of(ann, filter) == "1 300 270.000 0.9000 300 -10.0000"
    }
  })
}

test "a lot that can't be compared counts in all but the compared stems and the premium" {
  with_server(() => {
    (clerk, ann) = (open_auction(), sign_up_grower("ann"))
    load(clerk, "long", [sale(200, 1.5, june_1, "ann", "naomi", 80)])
    expect summary_of(ann) == "1 200 300.000 1.5000 0 null"

    load_two_weeks(clerk)
    expect summary_of(ann) == "3 600 630.000 1.0500 400 -5.7143"
  })
}

test "a summary compares a lot only once it has three rivals and its day is over, whoever asks" {
  with_server(() => {
    (clerk, ann) = (open_auction(), sign_up_grower("ann"))
    two_rivals = three_rivals(0.5, june_1, "avalanche")[..2]
    load(clerk, "thin", [sale(100, 0.7, june_1)] + two_rivals + two_rivals)
    load(clerk, "morning", anns_morning("2027-03-01"))
    scene.set_clock("2027-03-01T23:59:59Z")
    for caller in [ann, clerk] { expect summary_of(caller) == "2 200 120.000 0.6000 0 null" }

    scene.set_clock("2027-03-02T00:00:00Z")
    for caller in [ann, clerk] {
      expect summary_of(caller) == "2 200 120.000 0.6000 100 13.9138"
    }
  })
}

test "a summary has no pages" {
  with_server(() => {
    (clerk, ann) = (open_auction(), sign_up_grower("ann"))
    load(clerk, "small", List.filled_by(250, _ => sale(10, 0.55, june_1, "ann", "naomi")))
    load(
      clerk,
      "rest",
      [sale(500, 0.4, june_1, "ann", "naomi")] + three_rivals(0.5, june_1, "naomi"),
    )
    for query in ["", "limit=1"] {
      expect summary_of(ann, query) == "251 3000 1575.000 0.5250 3000 5.0000"
    }
  })
}

test "a summary of no lots has zeros, and no average or premium" {
  with_server(() => {
    (clerk, ann) = (open_auction(), sign_up_grower("ann"))
    load(clerk, "morning", anns_morning(june_1))
    for filter in ["from=2026-06-02", "variety=unknown", "from=2026-06-02&to=2026-06-01"] {
      expect summary_of(ann, filter) == "0 0 0.000 null 0 null"
    }
  })
}

test "a summary is shown and refused as the list of lots is" {
  with_server(() => {
    load(open_auction(), "morning", anns_morning(june_1))
    (ann, bo, analyst) = (sign_up_grower("ann"), sign_up_grower("bo"), sign_up("anna", :analyst))
    expect analyst.get("/growers/ann/summary").body == ann.get("/growers/ann/summary").body
    expect analyst.get("/growers/nobody/summary").status() == 404
    expect bo.get("/growers/ann/summary").status() == 404
    expect bo.get("/growers/ann/summary").body == bo.get("/growers/nobody/summary").body
    expect anonymous().get("/growers/ann/summary").status() == 401
    for (field, value) in [("from", "2026-02-30"), ("to", "3000-01-01"), ("variety", "Naomi")] {
      refusal = ann.get("/growers/ann/summary?{field}={value}")
      expect refusal.status() == 400 and refusal.text_at("field") == field
      expect refusal.body == ann.get("/growers/ann/lots?{field}={value}").body
    }
  })
}

// The tests below try every route as Ann, including any that are added later, and these paths too.
// A short page has a cursor, which anyone can decode.
const telling_paths: List<Text> = [
  "/growers/ann/lots",
  "/growers/ann/lots?limit=1",
  "/growers/ann/lots?limit=2",
  "/growers/ann/summary",
  "/growers/bo/lots",
  "/growers/bo/summary",
  "/weeks/2027-W05/totals",
  "/families/rose/index",
  "/families/rose/index/2027-W06",
  "/families/rose/comparison?period=2027-W06&against=2027-W05",
]

// For each route, those tests take a request that worked, and try every combination of the scene's
// words in its inputs. So this sends a comparison that works without `against`, which would be a
// third input and make them take some 60 times as long.
fn open_with_history() -> TestClient {
  clerk = open_auction()
  load(clerk, "history", [sale(10, 0.5, "2025-01-27", "eva"), sale(10, 0.5, "2026-01-26", "eva")])
  expect clerk.get("/families/rose/comparison?period=2026-W05").status() == 200
  clerk
}

test "no route shows a grower any trace of what two rivals sold" {
  set_time_limit(10m)
  two_worlds.run(with_server, worlds => {
    (clerk, ann) = (open_with_history(), sign_up_grower("ann"))
    load(clerk, "known", [sale(10, 0.45), sale(10, 0.5, on: "2027-02-08")])
    rivals = [sale(100, 0.3, grower: "bo"), sale(100, 0.4, grower: "cas")]
    _ = worlds.secretly(
      owner: clerk,
      outsiders: [ann, anonymous()],
      () => send(clerk, "secret", rivals),
    )
    worlds.also_get(telling_paths)
  })
}

test "nor do the ids or cursors of her lots that were loaded among and after theirs" {
  set_time_limit(10m)
  two_worlds.run(with_server, worlds => {
    (clerk, ann) = (open_with_history(), sign_up_grower("ann"))
    (first, last) = (sale(10, 0.45), sale(20, 0.5))
    _ = worlds.secretly_either(
      owner: clerk,
      outsiders: [ann, anonymous()],
      () => send(clerk, "mixed", [
        first,
        sale(100, 0.3, grower: "bo"),
        sale(100, 0.4, grower: "cas"),
        last,
      ]),
      () => send(clerk, "mixed", [first, last]),
    )
    load(clerk, "later", [sale(30, 0.55)])
    worlds.also_get(telling_paths)
  })
}

// Both markets average 0.50 a stem. They differ in rivals, lots, stems, turnover and spread.
test "rivals with the same mean price look the same, however many they are and however much they sold" {
  set_time_limit(10m)
  few = [
    sale(100, 0.3, grower: "bo"),
    sale(100, 0.4, grower: "cas"),
    sale(200, 0.65, grower: "dirk"),
  ]
  many = [
    sale(7_000, 0.49, grower: "bo"),
    sale(3_000, 0.5, grower: "cas"),
    sale(11, 0.5, grower: "dirk"),
    sale(500, 0.54, grower: "eva"),
    sale(500, 0.6, grower: "eva"),
  ]
  two_worlds.run(with_server, worlds => {
    (clerk, ann) = (open_with_history(), sign_up_grower("ann"))
    _ = worlds.secretly_either(
      owner: clerk,
      outsiders: [ann],
      () => send(clerk, "mixed", [sale(10, 0.45)] + few + [sale(20, 0.6)]),
      () => send(clerk, "mixed", many + [sale(10, 0.45), sale(20, 0.6)]),
    )
    expect ann.get("/growers/ann/lots").json_at("items.0.benchmark.price") == "0.5000"
    worlds.also_get(telling_paths)
  })
}

test "a lot of today or tomorrow is listed at once, with no benchmark for anyone" {
  on = each("2027-03-01", "2027-03-02")
  with_server(() => {
    (clerk, ann, analyst) = (open_auction(), sign_up_grower("ann"), sign_up("anna", :analyst))
    load(clerk, "morning", anns_morning(on))
    before = ann.get("/growers/ann/lots")
    expect before.int_at("items.0.stems") == 100 and before.json_at("items.0.benchmark") == "null"

    load(clerk, "evas", [evas_lot(on)])
    expect ann.get("/growers/ann/lots").body == before.body
    for staff in [analyst, clerk, scene.admin()] {
      expect staff.get("/growers/ann/lots").body == before.body
    }

    expect analyst.get("/weeks/2027-W09/totals").int_at("stems") == 1_450
  })
}

test "the benchmark appears at midnight in UTC, and a withdrawal or a late batch still revises it" {
  with_server(() => {
    (clerk, ann) = (open_auction(), sign_up_grower("ann"))
    load(clerk, "morning", anns_morning("2027-03-01"))
    load(clerk, "evas", [evas_lot("2027-03-01")])
    scene.set_clock("2027-03-01T23:59:59Z")
    expect ann.get("/growers/ann/lots").json_at("items.0.benchmark") == "null"

    scene.set_clock("2027-03-02T00:00:00Z")
    of_four = `{"price":0.4794,"premium_percent":4.2954}`
    expect ann.get("/growers/ann/lots").json_at("items.0.benchmark") == of_four

    expect clerk.delete("/batches/evas").status() == 204
    expect ann.get("/growers/ann/lots").json_at("items.0.benchmark")
      == `{"price":0.4389,"premium_percent":13.9138}`

    load(clerk, "evas-again", [evas_lot("2027-03-01")])
    expect ann.get("/growers/ann/lots").json_at("items.0.benchmark") == of_four
  })
}

// The secret adds a fourth rival today, and a third tomorrow.
test "no route shows a grower anything of her rivals' sales on a day that isn't over" {
  set_time_limit(10m)
  (today, tomorrow) = ("2027-03-01", "2027-03-02")
  growers: List<market.Code> = ["ann", "bo", "cas", "dirk"]
  known = growers.map(grower => sale(10, 0.5, today, grower))
    + growers[..3].map(grower => sale(10, 0.5, tomorrow, grower))
  secret = [sale(10, 0.7, today, "eva"), sale(10, 0.7, tomorrow, "eva")]
  two_worlds.run(with_server, worlds => {
    (clerk, ann) = (open_with_history(), sign_up_grower("ann"))
    load(clerk, "known", known)
    _ = worlds.secretly(owner: clerk, outsiders: [ann], () => send(clerk, "secret", secret))
    worlds.also_get(telling_paths + ["/weeks/2027-W09/totals"])
  })
}

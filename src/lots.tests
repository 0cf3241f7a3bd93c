import keys
import server/scenarios { Reply, TestClient, anonymous }
import server/test_db
import ./database
import ./main
import ./scene {
  load, naomi, open_auction, sale, sign_up, sign_up_grower, three_rivals, with_server,
}

with scenarios
with Keys, keys.KeyChecks = scene.fake_keys()

// Ann's lot has a premium of 13.9138 among these, and of 4.2954 once `evas_lot` is loaded too.
pub fn anns_morning(on: Str) -> List<Sale> {
  [
    sale(100, 0.5, on, "ann", "naomi"),
    sale(150, 0.412, on, "bo", "naomi"),
    sale(350, 0.455, on, "cas", "naomi"),
    sale(200, 0.431, on, "dirk", "naomi"),
  ]
}

pub fn evas_lot(on: Str) -> Sale { sale(650, 0.523, on, "eva", "naomi") }

// The premium of each of Ann's lots, through all of the pages.
pub fn premiums(ann: TestClient, query: Str) -> Text {
  scene.all_pages(ann, "/growers/ann/lots?{query}")
    .flat_map(page => List.filled_by(page.int_at("items.size"), at => {
      if page.json_at("items.{at}.benchmark") == "null" { return "withheld" }
      page.json_at("items.{at}.benchmark.premium_percent")
    }))
    .join(" ")
}

fn ids(page: Reply) -> List<Text> {
  List.filled_by(page.int_at("items.size"), at => page.text_at("items.{at}.id"))
}

// ## Benchmarks

test "a grower sees a premium or a discount once three rivals have sold" {
  with_server(() => {
    (clerk, ann) = (open_auction(), sign_up_grower("ann"))
    load(clerk, "early", [
      sale(10, 0.45),
      sale(9_000, 0.6),
      sale(60, 0.3, grower: "bo"),
      sale(40, 0.3, grower: "bo"),
      sale(100, 0.4, grower: "cas"),
    ])
    expect ann.get("/growers/ann/lots").json_at("items.0.benchmark") == "null"

    load(clerk, "late", [sale(200, 0.65, grower: "dirk")])
    lots = ann.get("/growers/ann/lots")
    expect lots.int_at("items.size") == 2
    expect lots.json_at("items.0.benchmark") == `{"price":0.5000,"premium_percent":20.0000}`
    expect lots.json_at("items.1.benchmark") == `{"price":0.5000,"premium_percent":-10.0000}`

    _ = clerk.delete("/batches/late")
    expect ann.get("/growers/ann/lots").json_at("items.0.benchmark") == "null"
  })
}

test "three rivals are enough, even if one sold nearly all of the stems" {
  with_server(() => {
    (clerk, ann) = (open_auction(), sign_up_grower("ann"))
    load(clerk, "june", [
      naomi("2026-W23", 50, 100, 0.5),
      naomi("2026-W23", 50, 100_000, 0.4, "bo"),
      naomi("2026-W23", 50, 10, 0.5, "cas"),
      naomi("2026-W23", 50, 10, 0.6, "dirk"),
    ])
    lots = ann.get("/growers/ann/lots")
    expect lots.json_at("items.0.benchmark") == `{"price":0.4000,"premium_percent":24.9906}`

    second_account = sign_up_grower("ann")
    expect second_account.get("/growers/ann/lots").body == lots.body
  })
}

test "a lot has the same benchmark on any page and under any filter, and never her own lots in it" {
  with_server(() => {
    (clerk, ann) = (open_auction(), sign_up_grower("ann"))
    markets: List<(Str, market.Code, market.Price)> = [
      ("2027-02-01", "avalanche", 0.8),
      ("2027-02-02", "naomi", 0.5),
      ("2027-02-03", "avalanche", 0.25),
    ]
    for (on, variety, price) in markets {
      load(clerk, "rivals-{on}", three_rivals(price, on, variety))
      load(clerk, "own-{on}", [sale(900, 2, on, "ann", variety), sale(10, 1, on, "ann", variety)])
    }

    load(clerk, "thin", [
      sale(10, 1, on: "2027-02-02"),
      sale(10, 9, on: "2027-02-02", grower: "bo"),
    ])
    (monday, tuesday, wednesday) = ("25.0000 150.0000", "100.0000 300.0000", "300.0000 700.0000")
    for limit in [1, 2, 3, 200] {
      expect premiums(ann, "limit={limit}") == "{wednesday} withheld {tuesday} {monday}"
      expect premiums(ann, "limit={limit}&variety=naomi") == tuesday
      expect premiums(ann, "limit={limit}&from=2027-02-03") == wednesday
      expect premiums(ann, "limit={limit}&to=2027-02-02&variety=avalanche") == "withheld {monday}"
    }
  })
}

test "a lot of today or tomorrow is listed at once, with no benchmark for anyone" {
  on = each("2027-03-01", "2027-03-02")
  with_server(() => {
    (clerk, ann, analyst) = (open_auction(), sign_up_grower("ann"), sign_up("anna", :analyst))
    load(clerk, "morning", anns_morning(on))
    before = ann.get("/growers/ann/lots")
    expect before.int_at("items.0.stems") == 100 and before.json_at("items.0.benchmark") == "null"

    load(clerk, "evas", [evas_lot(on)])
    expect ann.get("/growers/ann/lots").body == before.body
    for staff in [analyst, clerk, scene.admin()] {
      expect staff.get("/growers/ann/lots").body == before.body
    }

    expect analyst.get("/weeks/2027-W09/totals").int_at("stems") == 1_450
  })
}

test "the benchmark appears at midnight in UTC, and a withdrawal or a late batch still revises it" {
  with_server(() => {
    (clerk, ann) = (open_auction(), sign_up_grower("ann"))
    load(clerk, "morning", anns_morning("2027-03-01"))
    load(clerk, "evas", [evas_lot("2027-03-01")])
    scene.set_clock("2027-03-01T23:59:59Z")
    expect ann.get("/growers/ann/lots").json_at("items.0.benchmark") == "null"

    scene.set_clock("2027-03-02T00:00:00Z")
    of_four = `{"price":0.4794,"premium_percent":4.2954}`
    expect ann.get("/growers/ann/lots").json_at("items.0.benchmark") == of_four

    expect clerk.delete("/batches/evas").status() == 204
    expect ann.get("/growers/ann/lots").json_at("items.0.benchmark")
      == `{"price":0.4389,"premium_percent":13.9138}`

    load(clerk, "evas-again", [evas_lot("2027-03-01")])
    expect ann.get("/growers/ann/lots").json_at("items.0.benchmark") == of_four
  })
}

// ## Pages, ids and who may see them

test "lots are filtered, and paged from the newest" {
  with_server(() => {
    clerk = open_auction()
    load(clerk, "february", [
      sale(3, 1, on: "2027-02-03"),
      sale(1, 1, on: "2027-02-01"),
      sale(2, 1, on: "2027-02-02", variety: "naomi"),
    ])

    first = clerk.get("/growers/ann/lots?limit=2")
    expect first.int_at("items.0.stems") == 3 and first.int_at("items.1.stems") == 2
    expect clerk.get("/growers/ann/lots?after={first.text_at("next")}").int_at("items.0.stems") == 1
    for filter in ["from=2027-02-02&to=2027-02-02", "variety=naomi"] {
      found = clerk.get("/growers/ann/lots?{filter}")
      expect found.int_at("items.size") == 1 and found.int_at("items.0.stems") == 2
    }
  })
}

test "a page has 1 to 200 lots" {
  with_server(() => scene.check_page_limit(open_auction(), "/growers/ann/lots", 200))
}

test "a lot keeps its id, which counts only its grower's lots, and the last loaded comes first" {
  with_server(() => {
    clerk = open_auction()
    load(clerk, "morning", [sale(1, 1), sale(2, 1, grower: "bo"), sale(3, 1)])
    load(clerk, "afternoon", [sale(4, 1, grower: "bo"), sale(5, 1)])
    expect ids(clerk.get("/growers/ann/lots"))
      == ["afternoon/ann/1", "morning/ann/2", "morning/ann/1"]

    // A cursor outlasts the lot that it was made from.
    next = clerk.get("/growers/ann/lots?limit=1").text_at("next")
    _ = clerk.delete("/batches/afternoon")
    expect ids(clerk.get("/growers/ann/lots?after={next}")) == ["morning/ann/2", "morning/ann/1"]
  })
}

const unnumbered_lots: Sql = """
  insert into family values ('rose', 'Roses');
  insert into variety values ('avalanche', 'Avalanche', 'rose');
  insert into grower values ('ann', 'Ann'), ('bo', 'Bo');
  with loaded as (
    insert into batch (reference, fingerprint, lots, stems, loaded_by, loaded_at)
    values ('morning', '', 3, 6, 1, '2027-02-01 08:00Z'), ('afternoon', '', 1, 4, 1, '2027-02-01 14:00Z'))
  insert into lot (batch, grower, stems, family, variety, length_cm, quality, day, price)
  select *, 'rose', 'avalanche', 50, 'a1', '2027-02-01', 1
  from (values ('morning', 'ann', 1), ('morning', 'bo', 2), ('morning', 'ann', 3), ('afternoon', 'ann', 4)) sold
  """

test "lots that were loaded before they had numbers get them, and keep their order" {
  test_db.run(main.main, database.Migrations.steps[..12], inserts: [unnumbered_lots], () => {
    load(scene.admin(), "evening", [sale(5, 1)])
    page = scene.admin().get("/growers/ann/lots")
    expect ids(page) == ["evening/ann/1", "afternoon/ann/1", "morning/ann/2", "morning/ann/1"]
    expect page.int_at("items.2.stems") == 3
  })
}

test "only the grower and the auction's staff see a grower's lots" {
  with_server(() => {
    load(open_auction(), "monday", [sale(10, 0.45)])
    (bo, analyst) = (sign_up_grower("bo"), sign_up("anna", :analyst))
    expect analyst.get("/growers/ann/lots").int_at("items.size") == 1
    expect analyst.get("/growers/nobody/lots").status() == 404
    expect bo.get("/growers/bo/lots").int_at("items.size") == 0
    expect bo.get("/growers/ann/lots").status() == 404
    expect bo.get("/growers/ann/lots").body == bo.get("/growers/nobody/lots").body
    expect anonymous().get("/growers/ann/lots").status() == 401
  })
}

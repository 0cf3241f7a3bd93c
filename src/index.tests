import keys
import server/scenarios { Reply }
import ./market { Sale }
import ./scene {
  fields, load, move_naomi, naomi, open_auction, sale, sign_up, sign_up_grower, with_server,
}

with scenarios
with Keys, keys.KeyChecks = scene.fake_keys()

// One field of each week, as JSON.
pub fn column(reply: Reply, field: Str) -> Text {
  List.filled_by(reply.int_at("weeks.size"), at => reply.json_at("weeks.{at}.{field}")).join(" ")
}

test "longer roses raise the average price, and only dearer roses raise the index" {
  with_server(() => {
    load(open_auction(), "february", [
      sale(900, 0.2),
      sale(100, 0.6, length_cm: 80),
      sale(100, 0.2, on: "2027-02-08"),
      sale(800, 0.6, on: "2027-02-09", grower: "bo", length_cm: 80),
      sale(100, 2, on: "2027-02-09", length_cm: 100),
      sale(100, 9, on: "2027-02-09", variety: "strong-gold"),
      sale(50, 0.21, on: "2027-02-15"),
      sale(25, 0.24, on: "2027-02-21", grower: "bo"),
      sale(25, 0.66, on: "2027-02-15", length_cm: 80),
    ])

    roses = sign_up("anna", :analyst).get("/families/rose/index")
    expect column(roses, "week") == `"2027-W05" "2027-W06" "2027-W07"`
    expect column(roses, "average_price") == "0.2400 0.7000 0.3300"
    expect column(roses, "index") == "100.0000 100.0000 110.0000"
    expect column(roses, "change_percent") == "null 0.0000 10.0000"
    expect column(roses, "stems") == "1000 1000 100"
    expect column(roses, "matched_stems") == "0 900 100"
    expect column(roses, "matched_products") == "0 2 2"
  })
}

test "a shift among growers moves the index, and the same sales in another order are refused" {
  with_server(() => {
    clerk = open_auction()
    sales = [
      naomi("2026-W23", 50, 900, 0.4),
      naomi("2026-W23", 50, 100, 0.6, "bo"),
      naomi("2026-W24", 50, 100, 0.4),
      naomi("2026-W24", 50, 900, 0.6, "bo"),
    ]
    load(clerk, "june", sales)
    roses = clerk.get("/families/rose/index")
    expect column(roses, "index") == "100.0000 138.0952"

    refusal = scene.send(clerk, "june", sales.reversed())
    expect refusal.status() == 409 and refusal.text_at("code") == "reference_taken"
    expect clerk.get("/families/rose/index").body == roses.body
  })
}

test "a closed week loses no change, and a week with no match carries the level" {
  with_server(() => {
    clerk = open_auction()
    load(clerk, "winter", [
      sale(10, 0.5, on: "2026-12-21"),
      sale(10, 0.6, on: "2027-01-04"),
      sale(10, 3, on: "2027-01-11", quality: :a2),
      sale(10, 1.5, on: "2027-01-18", quality: :a2),
    ])

    roses = clerk.get("/families/rose/index")
    expect column(roses, "compared_with") == `null "2026-W52" "2027-W01" "2027-W02"`
    expect column(roses, "index") == "100.0000 120.0000 120.0000 60.0000"
    expect column(roses, "change_percent") == "null 20.0000 null -50.0000"
    expect column(roses, "matched_products") == "0 1 0 1"

    rebased = clerk.get("/families/rose/index?base=2026-W53")
    expect column(rebased, "index") == "100.0000 100.0000 50.0000"
    expect column(clerk.get("/families/rose/index?to=2027-W01"), "index") == "100.0000 120.0000"
  })
}

test "a late batch revises the index, and withdrawing it undoes that" {
  with_server(() => {
    clerk = open_auction()
    load(clerk, "on-time", [sale(10, 0.5), sale(10, 0.5, on: "2027-02-08")])
    before = clerk.get("/families/rose/index").body
    load(clerk, "late", [sale(10, 1.5, grower: "bo")])
    expect column(clerk.get("/families/rose/index"), "index") == "100.0000 50.0000"
    _ = clerk.delete("/batches/late")
    expect clerk.get("/families/rose/index").body == before
  })
}

test "a variety that's moved leaves one family's index and joins the other's, for all of its history" {
  with_server(() => {
    clerk = open_auction()
    load(clerk, "february", [
      sale(100, 0.5),
      sale(100, 0.5, on: "2027-02-08"),
      sale(100, 0.5, variety: "naomi"),
      sale(25, 2, on: "2027-02-08", variety: "naomi"),
      sale(25, 3, on: "2027-02-15", variety: "naomi"),
    ])
    before = clerk.get("/families/rose/index")
    expect column(before, "index") == "100.0000 200.0000 300.0000"

    move_naomi(clerk, "tulip")
    expect column(clerk.get("/families/rose/index"), "index") == "100.0000 100.0000"
    expect column(clerk.get("/families/tulip/index"), "index") == "100.0000 400.0000 600.0000"
    expect clerk.get("/families/rose/index/2027-W06").int_at("movers.size") == 1
    expect clerk.get("/families/rose/index/2027-W07").status() == 404
    expect clerk.get("/families/tulip/index/2027-W06").text_at("movers.0.variety") == "naomi"

    move_naomi(clerk, "rose")
    expect clerk.get("/families/rose/index").body == before.body
    expect clerk.get("/families/tulip/index").int_at("weeks.size") == 0
  })
}

test "an index that's too large to write is null, and comes back when prices do" {
  with_server(() => {
    clerk = open_auction()
    days = ["2027-01-04", "2027-01-11", "2027-01-18", "2027-01-25", "2027-02-01"]
    for i in 0..4 {
      (from, to): (market.Price, market.Price) = if i < 3 { (0.001, 1_000) } else { (1_000, 0.001) }
      load(clerk, "wild-{i}", [
        sale(1, from, on: days[i], length_cm: 50 + i),
        sale(1, to, on: days[i + 1], length_cm: 50 + i),
      ])
    }

    roses = clerk.get("/families/rose/index")
    expect roses.json_at("weeks.3.index") == "null"
    expect roses.json_at("weeks.2.index") != "null"
    expect roses.json_at("weeks.4.index") == roses.json_at("weeks.2.index")
  })
}

test "the index is for staff, of a known family, over a span that makes sense" {
  with_server(() => {
    clerk = open_auction()
    expect clerk.get("/families/rose/index").int_at("weeks.size") == 0
    expect clerk.get("/families/lily/index").status() == 404
    expect clerk.get("/families/rose/index?base=2027-02-01").status() == 400
    expect clerk.get("/families/rose/index?base=2027-W06&to=2027-W05").status() == 400
    expect sign_up_grower("ann").get("/families/rose/index").status() == 403
  })
}

// ## Weeks that match nothing

fn doubling_across_an_odd_week() -> List<Sale> {
  [
    naomi("2026-W23", 50, 1_000, 0.4),
    naomi("2026-W24", 80, 20, 0.9),
    naomi("2026-W25", 50, 1_000, 0.8),
  ]
}

test "a price change is kept across a week that matches nothing" {
  with_server(() => {
    clerk = open_auction()
    load(clerk, "june", doubling_across_an_odd_week())
    roses = clerk.get("/families/rose/index")
    expect column(roses, "index") == "100.0000 100.0000 200.0000"
    expect column(roses, "compared_with") == `null "2026-W23" "2026-W23"`
    expect column(roses, "change_percent") == "null null 100.0000"
    expect column(roses, "matched_products") == "0 0 1"
    expect column(roses, "matched_stems") == "0 0 1000"

    why = clerk.get("/families/rose/index/2026-W25")
    expect why.text_at("compared_with") == "2026-W23"
    expect why.int_at("movers.size") == 1 and why.json_at("movers.0.contribution") == "100.0000"
    expect why.json_at("entered") == "[]" and why.json_at("left") == "[]"
  })
}

test "a week that matches nothing hides a price change if the next has one of its products" {
  with_server(() => {
    clerk = open_auction()
    load(clerk, "june", doubling_across_an_odd_week() + [naomi("2026-W25", 80, 20, 0.9)])
    roses = clerk.get("/families/rose/index")
    expect column(roses, "index") == "100.0000 100.0000 100.0000"
    expect fields(roses, "weeks.2.compared_with weeks.2.change_percent") == `"2026-W24" 0.0000`
    direct = clerk.get("/families/rose/comparison?period=2026-W25&against=2026-W23")
    expect direct.json_at("change_percent") == "100.0000"
  })
}

test "a week may be compared with one before the base" {
  with_server(() => {
    clerk = open_auction()
    load(clerk, "june", doubling_across_an_odd_week())
    roses = clerk.get("/families/rose/index?base=2026-W24")
    expect column(roses, "index") == "100.0000 200.0000"
    expect column(roses, "compared_with") == `null "2026-W23"`
    expect column(roses, "change_percent") == "null 100.0000"
  })
}

test "a week that matched by passing over another isn't passed over itself" {
  with_server(() => {
    clerk = open_auction()
    load(clerk, "june", doubling_across_an_odd_week() + [naomi("2026-W26", 80, 20, 1.8)])
    roses = clerk.get("/families/rose/index")
    expect column(roses, "index") == "100.0000 100.0000 200.0000 200.0000"
    expect roses.text_at("weeks.3.compared_with") == "2026-W25"
    expect roses.json_at("weeks.3.change_percent") == "null"
    expect clerk.get("/families/rose/index/2026-W26").text_at("compared_with") == "2026-W25"

    rebased = clerk.get("/families/rose/index?base=2026-W24")
    expect column(rebased, "index") == "100.0000 200.0000 200.0000"
  })
}

test "several weeks are passed over, as far as the nearest with a product in common" {
  with_server(() => {
    clerk = open_auction()
    load(clerk, "june", [
      naomi("2026-W23", 50, 100, 0.4),
      naomi("2026-W24", 80, 100, 0.9),
      naomi("2026-W25", 60, 100, 0.5),
      naomi("2026-W26", 50, 100, 0.5),
    ])
    roses = clerk.get("/families/rose/index")
    expect column(roses, "index") == "100.0000 100.0000 100.0000 125.0000"
    expect column(roses, "compared_with") == `null "2026-W23" "2026-W24" "2026-W23"`
    expect column(roses, "change_percent") == "null null null 25.0000"

    load(clerk, "long", [naomi("2026-W26", 80, 100, 0.99)])
    revised = clerk.get("/families/rose/index")
    expect revised.text_at("weeks.3.compared_with") == "2026-W24"
    expect revised.json_at("weeks.3.index") == "110.0000"

    why = clerk.get("/families/rose/index/2026-W26")
    expect why.int_at("movers.size") == 1 and why.int_at("movers.0.length_cm") == 80
    expect why.int_at("entered.size") == 1 and why.int_at("entered.0.length_cm") == 50
    expect why.json_at("left") == "[]"
  })
}

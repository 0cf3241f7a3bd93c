import keys
import server/scenarios { Reply, TestClient, anonymous }
import ./market { Sale }
import ./scene {
  fields, load, move_naomi, naomi, open_auction, sale, sign_up, sign_up_grower, with_server,
}

with scenarios
with Keys, keys.KeyChecks = scene.fake_keys()

// One field of each week, as JSON.
fn column(reply: Reply, field: Str) -> Text {
  List.filled_by(reply.int_at("weeks.size"), at => reply.json_at("weeks.{at}.{field}")).join(" ")
}

test "longer roses raise the average price, and only dearer roses raise the index" {
  with_server(() => {
    load(open_auction(), "february", [
      sale(900, 0.2),
      sale(100, 0.6, length_cm: 80),
      sale(100, 0.2, on: "2027-02-08"),
      sale(800, 0.6, on: "2027-02-09", grower: "bo", length_cm: 80),
      sale(100, 2, on: "2027-02-09", length_cm: 100),
      sale(100, 9, on: "2027-02-09", variety: "strong-gold"),
      sale(50, 0.21, on: "2027-02-15"),
      sale(25, 0.24, on: "2027-02-21", grower: "bo"),
      sale(25, 0.66, on: "2027-02-15", length_cm: 80),
    ])

    roses = sign_up("anna", :analyst).get("/families/rose/index")
    expect column(roses, "week") == `"2027-W05" "2027-W06" "2027-W07"`
    expect column(roses, "average_price") == "0.2400 0.7000 0.3300"
    expect column(roses, "index") == "100.0000 100.0000 110.0000"
    expect column(roses, "change_percent") == "null 0.0000 10.0000"
    expect column(roses, "stems") == "1000 1000 100"
    expect column(roses, "matched_stems") == "0 900 100"
    expect column(roses, "matched_products") == "0 2 2"
  })
}

test "a closed week loses no change, and a week with no match carries the level" {
  with_server(() => {
    clerk = open_auction()
    load(clerk, "winter", [
      sale(10, 0.5, on: "2026-12-21"),
      sale(10, 0.6, on: "2027-01-04"),
      sale(10, 3, on: "2027-01-11", quality: :a2),
      sale(10, 1.5, on: "2027-01-18", quality: :a2),
    ])

    roses = clerk.get("/families/rose/index")
    expect column(roses, "compared_with") == `null "2026-W52" "2027-W01" "2027-W02"`
    expect column(roses, "index") == "100.0000 120.0000 120.0000 60.0000"
    expect column(roses, "change_percent") == "null 20.0000 null -50.0000"
    expect column(roses, "matched_products") == "0 1 0 1"

    rebased = clerk.get("/families/rose/index?base=2026-W53")
    expect column(rebased, "index") == "100.0000 100.0000 50.0000"
    expect column(clerk.get("/families/rose/index?to=2027-W01"), "index") == "100.0000 120.0000"
  })
}

test "a late batch revises the index, and withdrawing it undoes that" {
  with_server(() => {
    clerk = open_auction()
    load(clerk, "on-time", [sale(10, 0.5), sale(10, 0.5, on: "2027-02-08")])
    before = clerk.get("/families/rose/index").body
    load(clerk, "late", [sale(10, 1.5, grower: "bo")])
    expect column(clerk.get("/families/rose/index"), "index") == "100.0000 50.0000"
    _ = clerk.delete("/batches/late")
    expect clerk.get("/families/rose/index").body == before
  })
}

test "a variety that's moved leaves one family's index and joins the other's, for all of its history" {
  with_server(() => {
    clerk = open_auction()
    load(clerk, "february", [
      sale(100, 0.5),
      sale(100, 0.5, on: "2027-02-08"),
      sale(100, 0.5, variety: "naomi"),
      sale(25, 2, on: "2027-02-08", variety: "naomi"),
      sale(25, 3, on: "2027-02-15", variety: "naomi"),
    ])
    before = clerk.get("/families/rose/index")
    expect column(before, "index") == "100.0000 200.0000 300.0000"

    move_naomi(clerk, "tulip")
    expect column(clerk.get("/families/rose/index"), "index") == "100.0000 100.0000"
    expect column(clerk.get("/families/tulip/index"), "index") == "100.0000 400.0000 600.0000"
    expect clerk.get("/families/rose/index/2027-W06").int_at("movers.size") == 1
    expect clerk.get("/families/rose/index/2027-W07").status() == 404
    expect clerk.get("/families/tulip/index/2027-W06").text_at("movers.0.variety") == "naomi"

    move_naomi(clerk, "rose")
    expect clerk.get("/families/rose/index").body == before.body
    expect clerk.get("/families/tulip/index").int_at("weeks.size") == 0
  })
}

test "an index that's too large to write is null, and comes back when prices do" {
  with_server(() => {
    clerk = open_auction()
    days = ["2027-01-04", "2027-01-11", "2027-01-18", "2027-01-25", "2027-02-01"]
    for i in 0..4 {
      (from, to): (market.Price, market.Price) = if i < 3 { (0.001, 1_000) } else { (1_000, 0.001) }
      load(clerk, "wild-{i}", [
        sale(1, from, on: days[i], length_cm: 50 + i),
        sale(1, to, on: days[i + 1], length_cm: 50 + i),
      ])
    }

    roses = clerk.get("/families/rose/index")
    expect roses.json_at("weeks.3.index") == "null"
    expect roses.json_at("weeks.2.index") != "null"
    expect roses.json_at("weeks.4.index") == roses.json_at("weeks.2.index")
  })
}

test "the index is for staff, of a known family, over a span that makes sense" {
  with_server(() => {
    clerk = open_auction()
    expect clerk.get("/families/rose/index").int_at("weeks.size") == 0
    expect clerk.get("/families/lily/index").status() == 404
    expect clerk.get("/families/rose/index?base=2027-02-01").status() == 400
    expect clerk.get("/families/rose/index?base=2027-W06&to=2027-W05").status() == 400
    expect sign_up_grower("ann").get("/families/rose/index").status() == 403
  })
}

test "an analyst sees which products moved the index, and which were left out" {
  with_server(() => {
    load(open_auction(), "february", [
      sale(100, 0.5),
      sale(50, 1, length_cm: 80),
      sale(10, 2, variety: "naomi"),
      sale(100, 0.5, on: "2027-02-15"),
      sale(40, 1.25, on: "2027-02-15", length_cm: 80),
      sale(70, 3, on: "2027-02-15", quality: :b1),
    ])

    analyst = sign_up("anna", :analyst)
    why = analyst.get("/families/rose/index/2027-W07")
    expect why.text_at("compared_with") == "2027-W05"

    // Half of the turnover rose by a quarter, and the square root of 1.25 is 1.118034.
    expect why.json_at("change_percent") == "11.8034"
    expect why.json_at("movers.0")
      == [
        `{"variety":"avalanche","length_cm":80,"quality":"A1",`,
        `"before":{"stems":50,"turnover":50.000,"average_price":1.0000},`,
        `"after":{"stems":40,"turnover":50.000,"average_price":1.2500},`,
        `"weight_percent":50.0000,"contribution":11.8034}`,
      ].join("")
    expect why.json_at("movers.1.contribution") == "0.0000"
    expect why.text_at("entered.0.quality") == "B1" and why.text_at("left.0.variety") == "naomi"

    first = analyst.get("/families/rose/index/2027-W05")
    expect first.json_at("change_percent") == "null" and first.int_at("entered.size") == 3
    expect analyst.get("/families/rose/index/2027-W06").status() == 404
    expect sign_up_grower("ann").get("/families/rose/index/2027-W07").status() == 403
  })
}

fn doubling_across_an_odd_week() -> List<Sale> {
  [
    naomi("2026-W23", 50, 1_000, 0.4),
    naomi("2026-W24", 80, 20, 0.9),
    naomi("2026-W25", 50, 1_000, 0.8),
  ]
}

test "a price change is kept across a week that matches nothing" {
  with_server(() => {
    clerk = open_auction()
    load(clerk, "june", doubling_across_an_odd_week())
    roses = clerk.get("/families/rose/index")
    expect column(roses, "index") == "100.0000 100.0000 200.0000"
    expect column(roses, "compared_with") == `null "2026-W23" "2026-W23"`
    expect column(roses, "change_percent") == "null null 100.0000"
    expect column(roses, "matched_products") == "0 0 1"
    expect column(roses, "matched_stems") == "0 0 1000"

    why = clerk.get("/families/rose/index/2026-W25")
    expect why.text_at("compared_with") == "2026-W23"
    expect why.int_at("movers.size") == 1 and why.json_at("movers.0.contribution") == "100.0000"
    expect why.json_at("entered") == "[]" and why.json_at("left") == "[]"
  })
}

test "a week that matches nothing hides a price change if the next has one of its products" {
  with_server(() => {
    clerk = open_auction()
    load(clerk, "june", doubling_across_an_odd_week() + [naomi("2026-W25", 80, 20, 0.9)])
    roses = clerk.get("/families/rose/index")
    expect column(roses, "index") == "100.0000 100.0000 100.0000"
    expect fields(roses, "weeks.2.compared_with weeks.2.change_percent") == `"2026-W24" 0.0000`
    expect compared(clerk, "period=2026-W25&against=2026-W23").json_at("change_percent")
      == "100.0000"
  })
}

test "a week may be compared with one before the base" {
  with_server(() => {
    clerk = open_auction()
    load(clerk, "june", doubling_across_an_odd_week())
    roses = clerk.get("/families/rose/index?base=2026-W24")
    expect column(roses, "index") == "100.0000 200.0000"
    expect column(roses, "compared_with") == `null "2026-W23"`
    expect column(roses, "change_percent") == "null 100.0000"
  })
}

test "a week that matched by passing over another isn't passed over itself" {
  with_server(() => {
    clerk = open_auction()
    load(clerk, "june", doubling_across_an_odd_week() + [naomi("2026-W26", 80, 20, 1.8)])
    roses = clerk.get("/families/rose/index")
    expect column(roses, "index") == "100.0000 100.0000 200.0000 200.0000"
    expect roses.text_at("weeks.3.compared_with") == "2026-W25"
    expect roses.json_at("weeks.3.change_percent") == "null"
    expect clerk.get("/families/rose/index/2026-W26").text_at("compared_with") == "2026-W25"

    rebased = clerk.get("/families/rose/index?base=2026-W24")
    expect column(rebased, "index") == "100.0000 200.0000 200.0000"
  })
}

test "several weeks are passed over, as far as the nearest with a product in common" {
  with_server(() => {
    clerk = open_auction()
    load(clerk, "june", [
      naomi("2026-W23", 50, 100, 0.4),
      naomi("2026-W24", 80, 100, 0.9),
      naomi("2026-W25", 60, 100, 0.5),
      naomi("2026-W26", 50, 100, 0.5),
    ])
    roses = clerk.get("/families/rose/index")
    expect column(roses, "index") == "100.0000 100.0000 100.0000 125.0000"
    expect column(roses, "compared_with") == `null "2026-W23" "2026-W24" "2026-W23"`
    expect column(roses, "change_percent") == "null null null 25.0000"

    load(clerk, "long", [naomi("2026-W26", 80, 100, 0.99)])
    revised = clerk.get("/families/rose/index")
    expect revised.text_at("weeks.3.compared_with") == "2026-W24"
    expect revised.json_at("weeks.3.index") == "110.0000"

    why = clerk.get("/families/rose/index/2026-W26")
    expect why.int_at("movers.size") == 1 and why.int_at("movers.0.length_cm") == 80
    expect why.int_at("entered.size") == 1 and why.int_at("entered.0.length_cm") == 50
    expect why.json_at("left") == "[]"
  })
}

// ## Comparisons

fn compared(client: TestClient, query: Str) -> Reply {
  client.get("/families/rose/comparison?{query}")
}

fn longer_roses_a_year_on() -> List<Sale> {
  [
    naomi("2025-W23", 50, 900, 0.2),
    naomi("2025-W23", 80, 100, 0.6),
    naomi("2026-W23", 50, 100, 0.22),
    naomi("2026-W23", 80, 900, 0.66),
  ]
}

test "a week is compared with a year before, and the mix is told apart from the prices" {
  with_server(() => {
    load(open_auction(), "june", longer_roses_a_year_on())
    analyst = sign_up("anna", :analyst)
    found = compared(analyst, "period=2026-W23")
    expect fields(found, "family period against") == `"rose" "2026-W23" "2025-W23"`
    expect fields(found, "change_percent mix_percent entered left") == "10.0000 133.3333 [] []"
    expect found.json_at("before")
      == `{"stems":1000,"turnover":240.000,"average_price":0.2400,"matched_percent":100.0000}`
    expect found.json_at("after")
      == `{"stems":1000,"turnover":616.000,"average_price":0.6160,"matched_percent":100.0000}`
    expect fields(found, "movers.0.length_cm movers.0.contribution") == "80 6.0714"
    expect fields(found, "movers.1.length_cm movers.1.contribution") == "50 3.9286"
    for against in ["year-before", "2025-W23", "2025-W23..2025-W23", ""] {
      expect compared(analyst, "period=2026-W23..2026-W23&against={against}").body == found.body
    }
  })
}

// The 70 cm leaves while it's cheap, and comes back at its first price.
fn drifting_june() -> List<Sale> {
  [23, 24, 25, 26].map(week => naomi("2026-W{week}", 50, 1_000, 0.5)) + [
    naomi("2026-W23", 70, 1_000, 0.5),
    naomi("2026-W24", 70, 1_000, 0.25),
    naomi("2026-W26", 70, 1_000, 0.5),
  ]
}

test "prices that came back show no change, whatever happened in between" {
  with_server(() => {
    clerk = open_auction()
    load(clerk, "june", drifting_june())
    expect compared(clerk, "period=2026-W26&against=2026-W23").json_at("change_percent") == "0.0000"

    found = compared(clerk, "period=2026-W25&against=2026-W23")
    expect found.int_at("left.size") == 1 and found.int_at("left.0.length_cm") == 70
    expect fields(found, "change_percent before.matched_percent after.matched_percent")
      == "0.0000 50.0000 100.0000"
  })
}

fn two_valentines() -> List<Sale> {
  [
    naomi("2025-W06", 50, 100, 0.5),
    naomi("2025-W07", 50, 300, 0.9),
    naomi("2026-W06", 50, 200, 0.8),
    naomi("2026-W07", 50, 200, 1.2),
    naomi("2026-W07", 80, 100, 2),
  ]
}

test "runs are compared in either order, and may overlap" {
  with_server(() => {
    clerk = open_auction()
    load(clerk, "valentines", two_valentines())
    found = compared(clerk, "period=2026-W06..2026-W07")
    expect fields(found, "against change_percent mix_percent")
      == `"2025-W06..2025-W07" 25.0000 20.0000`
    expect fields(found, "before.stems before.turnover before.matched_percent")
      == "400 320.000 100.0000"
    expect fields(found, "after.stems after.turnover after.matched_percent")
      == "500 600.000 66.6667"
    expect found.int_at("entered.size") == 1
      and fields(found, "entered.0.length_cm left") == "80 []"

    swapped = compared(clerk, "period=2025-W06..2025-W07&against=2026-W06..2026-W07")
    expect fields(swapped, "change_percent mix_percent entered") == "-20.0000 -16.6667 []"
    expect swapped.json_at("left") == found.json_at("entered")

    overlapping = compared(clerk, "period=2026-W07&against=2026-W06..2026-W07")
    expect overlapping.json_at("change_percent") == "11.6834"
  })
}

test "a shift among a run's weeks moves a product's price" {
  with_server(() => {
    clerk = open_auction()
    load(
      clerk,
      "valentines",
      two_valentines()[..2] + [naomi("2026-W06", 50, 300, 0.5), naomi("2026-W07", 50, 100, 0.9)],
    )
    expect fields(compared(clerk, "period=2026-W06..2026-W07"), "change_percent mix_percent")
      == "-25.0000 0.0000"
  })
}

test "a year before week 53 is week 52" {
  with_server(() => {
    clerk = open_auction()
    load(clerk, "decembers", [
      naomi("2025-W52", 50, 100, 0.4),
      naomi("2026-W52", 50, 100, 0.44),
      naomi("2026-W53", 50, 100, 0.5),
    ])
    expect fields(compared(clerk, "period=2026-W53"), "against change_percent")
      == `"2025-W52" 25.0000`
    expect fields(compared(clerk, "period=2026-W52..2026-W53"), "against change_percent")
      == `"2025-W52" 17.5000`
    expect compared(clerk, "period=2025-W52").status() == 404
  })
}

test "a year before may reach back past the first day that a sale can have" {
  with_server(() => {
    clerk = open_auction()
    load(clerk, "old", [naomi("1900-W01", 50, 100, 0.4), naomi("1901-W01", 50, 100, 0.6)])
    expect compared(clerk, "period=1900-W01").status() == 404
    expect fields(compared(clerk, "period=1900-W01..1901-W01"), "against change_percent")
      == `"1899-W01..1900-W01" 25.0000`
  })
}

fn an_odd_week_a_year_before() -> List<Sale> {
  [naomi("2025-W22", 50, 100, 0.4), naomi("2025-W23", 80, 20, 0.9), naomi("2026-W23", 50, 100, 0.5)]
}

test "a comparison passes nothing over, and a late batch or a withdrawal revises it" {
  with_server(() => {
    clerk = open_auction()
    load(clerk, "june", an_odd_week_a_year_before())
    found = compared(clerk, "period=2026-W23")
    expect fields(found, "against change_percent mix_percent movers") == `"2025-W23" null null []`
    expect fields(found, "before.matched_percent after.matched_percent") == "0.0000 0.0000"
    expect found.int_at("entered.size") == 1 and found.int_at("entered.0.length_cm") == 50
    expect found.int_at("left.size") == 1 and found.int_at("left.0.length_cm") == 80

    load(clerk, "late", [naomi("2025-W23", 50, 100, 0.25)])
    expect compared(clerk, "period=2026-W23").json_at("change_percent") == "100.0000"
    expect clerk.delete("/batches/late").status() == 204
    expect compared(clerk, "period=2026-W23").body == found.body
  })
}

test "a comparison is for staff, of a known family, and of periods that had sales" {
  with_server(() => {
    clerk = open_auction()
    load(clerk, "june", longer_roses_a_year_on())
    for (query, field) in [
      ("", "period"),
      ("period=", "period"),
      ("period=2026-W24..2026-W23", "period"),
      ("period=2025-W53", "period"),
      ("period=2026-W23..", "period"),
      ("period=year-before", "period"),
      ("period=2026-W23&against=2025", "against"),
      ("period=2026-W23&against=2025-W24..2025-W23", "against"),
    ] {
      refusal = compared(clerk, query)
      expect refusal.status() == 400 and refusal.text_at("field") == field
    }

    expect compared(clerk, "period=2026-W30&against=2025-W23").status() == 404
    expect clerk.get("/families/lily/comparison?period=2026-W23").status() == 404
    expect compared(sign_up_grower("ann"), "period=2026-W23").status() == 403
    expect compared(anonymous(), "period=2026-W23").status() == 401
  })
}

// ## Direct comparisons in the index

test "the chain drifts, and the direct changes don't" {
  with_server(() => {
    clerk = open_auction()
    load(clerk, "june", drifting_june())
    roses = clerk.get("/families/rose/index?against=2026-W23")
    expect column(roses, "index") == "100.0000 74.9154 74.9154 74.9154"
    expect column(roses, "direct.change_percent") == "0.0000 -25.0846 0.0000 0.0000"

    rebased = clerk.get("/families/rose/index?against=2026-W23&base=2026-W25")
    expect column(rebased, "index") == "100.0000 100.0000"
    expect column(rebased, "direct.change_percent") == "0.0000 0.0000"
  })
}

test "each week is compared with a year before, or with a period after the last that's listed" {
  with_server(() => {
    clerk = open_auction()
    load(clerk, "valentines", two_valentines())
    expect column(clerk.get("/families/rose/index?against=year-before"), "direct")
      == [
        "null null",
        `{"against":"2025-W06","change_percent":60.0000,"mix_percent":0.0000,"matched_percent":100.0000}`,
        `{"against":"2025-W07","change_percent":33.3333,"mix_percent":22.2222,"matched_percent":54.5455}`,
      ].join(" ")

    early = clerk.get("/families/rose/index?to=2025-W06&against=2026-W06")
    expect column(early, "direct.change_percent") == "-37.5000"
    expect column(clerk.get("/families/rose/index?against=2024-W06"), "direct")
      == "null null null null"
  })
}

test "a week with no match a year before has a direct with no change, until a late batch comes" {
  with_server(() => {
    clerk = open_auction()
    load(clerk, "june", an_odd_week_a_year_before())
    path = "/families/rose/index?against=year-before"
    roses = clerk.get(path)
    expect roses.json_at("weeks.2.index") == "125.0000"
    expect roses.json_at("weeks.2.direct")
      == `{"against":"2025-W23","change_percent":null,"mix_percent":null,"matched_percent":0.0000}`

    load(clerk, "late", [naomi("2025-W23", 50, 100, 0.25)])
    expect clerk.get(path).json_at("weeks.2.direct.change_percent") == "100.0000"
    expect clerk.delete("/batches/late").status() == 204
    expect clerk.get(path).body == roses.body
  })
}

test "`against` only adds `direct` to the index, and is refused if it's malformed" {
  with_server(() => {
    clerk = open_auction()
    load(clerk, "june", [naomi("2026-W23", 50, 100, 0.4)])
    plain = [
      `{"family":"rose","weeks":[{"week":"2026-W23","index":100.0000,"compared_with":null,`,
      `"change_percent":null,"average_price":0.4000,"stems":100,"matched_stems":0,`,
      `"matched_products":0}]}`,
    ].join("")
    expect clerk.get("/families/rose/index").body == plain
    expect clerk.get("/families/rose/index?against=").body == plain
    expect clerk.get("/families/rose/index?against=year-before").body
      == plain.replace(`}]}`, `,"direct":null}]}`)

    refusal = clerk.get("/families/rose/index?against=2025")
    expect refusal.status() == 400 and refusal.text_at("field") == "against"
  })
}

import keys
import server/scenarios { Reply, TestClient, anonymous }
import ./market { Sale }
import ./scene { fields, load, naomi, open_auction, sign_up, sign_up_grower, with_server }

with scenarios
with Keys, keys.KeyChecks = scene.fake_keys()

fn compared(client: TestClient, query: Str) -> Reply {
  client.get("/families/rose/comparison?{query}")
}

fn longer_roses_a_year_on() -> List<Sale> {
  [
    naomi("2025-W23", 50, 900, 0.2),
    naomi("2025-W23", 80, 100, 0.6),
    naomi("2026-W23", 50, 100, 0.22),
    naomi("2026-W23", 80, 900, 0.66),
  ]
}

test "a week is compared with a year before, and the mix is told apart from the prices" {
  with_server(() => {
    load(open_auction(), "june", longer_roses_a_year_on())
    analyst = sign_up("anna", :analyst)
    found = compared(analyst, "period=2026-W23")
    expect fields(found, "family period against") == `"rose" "2026-W23" "2025-W23"`
    expect fields(found, "change_percent mix_percent entered left") == "10.0000 133.3333 [] []"
    expect found.json_at("before")
      == `{"stems":1000,"turnover":240.000,"average_price":0.2400,"matched_percent":100.0000}`
    expect found.json_at("after")
      == `{"stems":1000,"turnover":616.000,"average_price":0.6160,"matched_percent":100.0000}`
    expect fields(found, "movers.0.length_cm movers.0.contribution") == "80 6.0714"
    expect fields(found, "movers.1.length_cm movers.1.contribution") == "50 3.9286"
    for against in ["year-before", "2025-W23", "2025-W23..2025-W23", ""] {
      expect compared(analyst, "period=2026-W23..2026-W23&against={against}").body == found.body
    }
  })
}

// The 70 cm leaves while it's cheap, and comes back at its first price.
pub fn drifting_june() -> List<Sale> {
  [23, 24, 25, 26].map(week => naomi("2026-W{week}", 50, 1_000, 0.5)) + [
    naomi("2026-W23", 70, 1_000, 0.5),
    naomi("2026-W24", 70, 1_000, 0.25),
    naomi("2026-W26", 70, 1_000, 0.5),
  ]
}

test "prices that came back show no change, whatever happened in between" {
  with_server(() => {
    clerk = open_auction()
    load(clerk, "june", drifting_june())
    expect compared(clerk, "period=2026-W26&against=2026-W23").json_at("change_percent") == "0.0000"

    found = compared(clerk, "period=2026-W25&against=2026-W23")
    expect found.int_at("left.size") == 1 and found.int_at("left.0.length_cm") == 70
    expect fields(found, "change_percent before.matched_percent after.matched_percent")
      == "0.0000 50.0000 100.0000"
  })
}

pub fn two_valentines() -> List<Sale> {
  [
    naomi("2025-W06", 50, 100, 0.5),
    naomi("2025-W07", 50, 300, 0.9),
    naomi("2026-W06", 50, 200, 0.8),
    naomi("2026-W07", 50, 200, 1.2),
    naomi("2026-W07", 80, 100, 2),
  ]
}

test "runs are compared in either order, and may overlap" {
  with_server(() => {
    clerk = open_auction()
    load(clerk, "valentines", two_valentines())
    found = compared(clerk, "period=2026-W06..2026-W07")
    expect fields(found, "against change_percent mix_percent")
      == `"2025-W06..2025-W07" 25.0000 20.0000`
    expect fields(found, "before.stems before.turnover before.matched_percent")
      == "400 320.000 100.0000"
    expect fields(found, "after.stems after.turnover after.matched_percent")
      == "500 600.000 66.6667"
    expect found.int_at("entered.size") == 1
      and fields(found, "entered.0.length_cm left") == "80 []"

    swapped = compared(clerk, "period=2025-W06..2025-W07&against=2026-W06..2026-W07")
    expect fields(swapped, "change_percent mix_percent entered") == "-20.0000 -16.6667 []"
    expect swapped.json_at("left") == found.json_at("entered")

    overlapping = compared(clerk, "period=2026-W07&against=2026-W06..2026-W07")
    expect overlapping.json_at("change_percent") == "11.6834"
  })
}

test "a shift among a run's weeks moves a product's price" {
  with_server(() => {
    clerk = open_auction()
    load(
      clerk,
      "valentines",
      two_valentines()[..2] + [naomi("2026-W06", 50, 300, 0.5), naomi("2026-W07", 50, 100, 0.9)],
    )
    expect fields(compared(clerk, "period=2026-W06..2026-W07"), "change_percent mix_percent")
      == "-25.0000 0.0000"
  })
}

test "a year before week 53 is week 52" {
  with_server(() => {
    clerk = open_auction()
    load(clerk, "decembers", [
      naomi("2025-W52", 50, 100, 0.4),
      naomi("2026-W52", 50, 100, 0.44),
      naomi("2026-W53", 50, 100, 0.5),
    ])
    expect fields(compared(clerk, "period=2026-W53"), "against change_percent")
      == `"2025-W52" 25.0000`
    expect fields(compared(clerk, "period=2026-W52..2026-W53"), "against change_percent")
      == `"2025-W52" 17.5000`
    expect compared(clerk, "period=2025-W52").status() == 404
  })
}

test "a year before may reach back past the first day that a sale can have" {
  with_server(() => {
    clerk = open_auction()
    load(clerk, "old", [naomi("1900-W01", 50, 100, 0.4), naomi("1901-W01", 50, 100, 0.6)])
    expect compared(clerk, "period=1900-W01").status() == 404
    expect fields(compared(clerk, "period=1900-W01..1901-W01"), "against change_percent")
      == `"1899-W01..1900-W01" 25.0000`
  })
}

pub fn an_odd_week_a_year_before() -> List<Sale> {
  [naomi("2025-W22", 50, 100, 0.4), naomi("2025-W23", 80, 20, 0.9), naomi("2026-W23", 50, 100, 0.5)]
}

test "a comparison passes nothing over, and a late batch or a withdrawal revises it" {
  with_server(() => {
    clerk = open_auction()
    load(clerk, "june", an_odd_week_a_year_before())
    found = compared(clerk, "period=2026-W23")
    expect fields(found, "against change_percent mix_percent movers") == `"2025-W23" null null []`
    expect fields(found, "before.matched_percent after.matched_percent") == "0.0000 0.0000"
    expect found.int_at("entered.size") == 1 and found.int_at("entered.0.length_cm") == 50
    expect found.int_at("left.size") == 1 and found.int_at("left.0.length_cm") == 80

    load(clerk, "late", [naomi("2025-W23", 50, 100, 0.25)])
    expect compared(clerk, "period=2026-W23").json_at("change_percent") == "100.0000"
    expect clerk.delete("/batches/late").status() == 204
    expect compared(clerk, "period=2026-W23").body == found.body
  })
}

test "a comparison is for staff, of a known family, and of periods that had sales" {
  with_server(() => {
    clerk = open_auction()
    load(clerk, "june", longer_roses_a_year_on())
    for (query, field) in [
      ("", "period"),
      ("period=", "period"),
      ("period=2026-W24..2026-W23", "period"),
      ("period=2025-W53", "period"),
      ("period=2026-W23..", "period"),
      ("period=year-before", "period"),
      ("period=2026-W23&against=2025", "against"),
      ("period=2026-W23&against=2025-W24..2025-W23", "against"),
    ] {
      refusal = compared(clerk, query)
      expect refusal.status() == 400 and refusal.text_at("field") == field
    }

    expect compared(clerk, "period=2026-W30&against=2025-W23").status() == 404
    expect clerk.get("/families/lily/comparison?period=2026-W23").status() == 404
    expect compared(sign_up_grower("ann"), "period=2026-W23").status() == 403
    expect compared(anonymous(), "period=2026-W23").status() == 401
  })
}

import keys
import server/scenarios
import ./scene { fields, load, open_auction, sale, sign_up, sign_up_grower, with_server }

with scenarios
with Keys, keys.KeyChecks = scene.fake_keys()

test "an analyst sees which products moved the index, and which were left out" {
  with_server(() => {
    load(open_auction(), "february", [
      sale(100, 0.5),
      sale(50, 1, length_cm: 80),
      sale(10, 2, variety: "naomi"),
      sale(100, 0.5, on: "2027-02-15"),
      sale(40, 1.25, on: "2027-02-15", length_cm: 80),
      sale(70, 3, on: "2027-02-15", quality: :b1),
    ])

    analyst = sign_up("anna", :analyst)
    why = analyst.get("/families/rose/index/2027-W07")
    expect why.text_at("compared_with") == "2027-W05"

    // Half of the turnover rose by a quarter, and the square root of 1.25 is 1.118034.
    expect why.json_at("change_percent") == "11.8034"
    expect why.json_at("movers.0")
      == [
        `{"variety":"avalanche","length_cm":80,"quality":"A1",`,
        `"before":{"stems":50,"turnover":50.000,"average_price":1.0000},`,
        `"after":{"stems":40,"turnover":50.000,"average_price":1.2500},`,
        `"weight_percent":50.0000,"contribution":11.8034}`,
      ].join("")
    expect why.json_at("movers.1.contribution") == "0.0000"
    expect why.text_at("entered.0.quality") == "B1" and why.text_at("left.0.variety") == "naomi"

    first = analyst.get("/families/rose/index/2027-W05")
    expect first.json_at("change_percent") == "null" and first.int_at("entered.size") == 3
    expect analyst.get("/families/rose/index/2027-W06").status() == 404
    expect sign_up_grower("ann").get("/families/rose/index/2027-W07").status() == 403
  })
}

test "movers of the same size come in order of variety, length and quality" {
  with_server(() => {
    clerk = open_auction()
    for on in ["2026-06-01", "2026-06-08"] {
      load(clerk, on, [
        sale(100, 0.5, on, "ann", "naomi", 100, :a1),
        sale(100, 0.5, on, "ann", "naomi", 50, :a2),
        sale(100, 0.5, on, "ann", "naomi", 50, :a1),
        sale(100, 0.5, on, "ann", "avalanche", 60, :b1),
      ])
    }

    for path in ["index/2026-W24", "comparison?period=2026-W24&against=2026-W23"] {
      why = clerk.get("/families/rose/{path}")
      expect why.int_at("movers.size") == 4
      for at, product in [
        `"avalanche" 60 "B1"`,
        `"naomi" 50 "A1"`,
        `"naomi" 50 "A2"`,
        `"naomi" 100 "A1"`,
      ] {
        mover = "movers.{at}"
        expect fields(why, "{mover}.variety {mover}.length_cm {mover}.quality") == product
        expect fields(why, "{mover}.weight_percent {mover}.contribution") == "25.0000 0.0000"
      }
    }
  })
}

import keys
import server/scenarios
import ./comparison_route { an_odd_week_a_year_before, drifting_june, two_valentines }
import ./index { column }
import ./scene { load, naomi, open_auction, with_server }

with scenarios
with Keys, keys.KeyChecks = scene.fake_keys()

test "the chain drifts, and the direct changes don't" {
  with_server(() => {
    clerk = open_auction()
    load(clerk, "june", drifting_june())
    roses = clerk.get("/families/rose/index?against=2026-W23")
    expect column(roses, "index") == "100.0000 74.9154 74.9154 74.9154"
    expect column(roses, "direct.change_percent") == "0.0000 -25.0846 0.0000 0.0000"

    rebased = clerk.get("/families/rose/index?against=2026-W23&base=2026-W25")
    expect column(rebased, "index") == "100.0000 100.0000"
    expect column(rebased, "direct.change_percent") == "0.0000 0.0000"
  })
}

test "each week is compared with a year before, or with a period after the last that's listed" {
  with_server(() => {
    clerk = open_auction()
    load(clerk, "valentines", two_valentines())
    expect column(clerk.get("/families/rose/index?against=year-before"), "direct")
      == [
        "null null",
        `{"against":"2025-W06","change_percent":60.0000,"mix_percent":0.0000,"matched_percent":100.0000}`,
        `{"against":"2025-W07","change_percent":33.3333,"mix_percent":22.2222,"matched_percent":54.5455}`,
      ].join(" ")

    early = clerk.get("/families/rose/index?to=2025-W06&against=2026-W06")
    expect column(early, "direct.change_percent") == "-37.5000"
    expect column(clerk.get("/families/rose/index?against=2024-W06"), "direct")
      == "null null null null"
  })
}

test "a week with no match a year before has a direct with no change, until a late batch comes" {
  with_server(() => {
    clerk = open_auction()
    load(clerk, "june", an_odd_week_a_year_before())
    path = "/families/rose/index?against=year-before"
    roses = clerk.get(path)
    expect roses.json_at("weeks.2.index") == "125.0000"
    expect roses.json_at("weeks.2.direct")
      == `{"against":"2025-W23","change_percent":null,"mix_percent":null,"matched_percent":0.0000}`

    load(clerk, "late", [naomi("2025-W23", 50, 100, 0.25)])
    expect clerk.get(path).json_at("weeks.2.direct.change_percent") == "100.0000"
    expect clerk.delete("/batches/late").status() == 204
    expect clerk.get(path).body == roses.body
  })
}

test "`against` only adds `direct` to the index, and is refused if it's malformed" {
  with_server(() => {
    clerk = open_auction()
    load(clerk, "june", [naomi("2026-W23", 50, 100, 0.4)])
    plain = [
      `{"family":"rose","weeks":[{"week":"2026-W23","index":100.0000,"compared_with":null,`,
      `"change_percent":null,"average_price":0.4000,"stems":100,"matched_stems":0,`,
      `"matched_products":0}]}`,
    ].join("")
    expect clerk.get("/families/rose/index").body == plain
    expect clerk.get("/families/rose/index?against=").body == plain
    expect clerk.get("/families/rose/index?against=year-before").body
      == plain.replace(`}]}`, `,"direct":null}]}`)

    refusal = clerk.get("/families/rose/index?against=2025")
    expect refusal.status() == 400 and refusal.text_at("field") == "against"
  })
}

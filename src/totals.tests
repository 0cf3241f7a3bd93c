import keys
import tasks
import server/scenarios
import ./scene { load, move_naomi, open_auction, sale, sign_up, sign_up_grower, with_server }

with scenarios
with Keys, keys.KeyChecks = scene.fake_keys()

test "a week's totals agree at every level, from its Monday to its Sunday" {
  with_server(() => {
    clerk = open_auction()
    load(clerk, "february", [
      sale(9_000, 1, on: "2027-01-31"),
      sale(100, 0.5),
      sale(50, 0.601, on: "2027-02-07", grower: "bo"),
      sale(20, 0.9, length_cm: 70),
      sale(7, 1, variety: "naomi"),
      sale(1_000, 0.1, grower: "bo", variety: "strong-gold"),
      sale(9_000, 1, on: "2027-02-08"),
    ])

    totals = sign_up("anna", :analyst).get("/weeks/2027-W05/totals")
    for (level, stems, turnover) in [
      ("", 1_177, "205.050"),
      ("families.0.", 177, "105.050"),
      ("families.0.varieties.0.", 170, "98.050"),
      ("families.0.varieties.0.products.0.", 150, "80.050"),
      ("families.0.varieties.0.products.1.", 20, "18.000"),
      ("families.0.varieties.1.", 7, "7.000"),
      ("families.1.", 1_000, "100.000"),
      ("growers.0.", 127, "75.000"),
      ("growers.1.", 1_050, "130.050"),
      ("days.0.", 1_127, "175.000"),
      ("days.1.", 50, "30.050"),
    ] {
      expect totals.int_at("{level}stems") == stems
      expect totals.json_at("{level}turnover") == turnover
    }

    expect clerk.get("/weeks/2027-W20/totals").int_at("stems") == 0
    expect clerk.get("/weeks/2027-W53/totals").status() == 404
    expect sign_up_grower("ann").get("/weeks/2027-W05/totals").status() == 403
  })
}

test "a variety that's moved to another family takes its sales along" {
  with_server(() => {
    clerk = open_auction()
    load(clerk, "monday", [sale(100, 0.5), sale(7, 1, variety: "naomi")])
    move_naomi(clerk, "tulip")

    totals = clerk.get("/weeks/2027-W05/totals")
    expect totals.int_at("families.0.stems") == 100 and totals.int_at("families.1.stems") == 7
  })
}

test "totals agree while clerks load and withdraw" {
  with_server(() => {
    clerk = open_auction()
    load(clerk, "stays", [sale(1, 0.5)])
    load(clerk, "goes", [sale(10, 0.5), sale(10, 0.5)])
    _ = tasks.map_index(6, i => match i {
      0 => load(clerk, "comes", [sale(100, 0.5), sale(100, 0.5)])
      1 => expect clerk.delete("/batches/goes").status() == 204
      else => {
        totals = clerk.get("/weeks/2027-W05/totals")
        stems = totals.int_at("stems")
        expect stems is 1 | 21 | 201 | 221
        expect totals.int_at("growers.0.stems") == stems and totals.int_at("days.0.stems") == stems
      }
    })
  })
}

test "a variety that's moved while its sales are loaded is counted once, in its new family" {
  with_server(() => {
    clerk = open_auction()
    load(clerk, "early", [sale(1, 1, variety: "naomi")])
    _ = simulate(only: [], () => tasks.map_index(3, i => match i {
      0 => load(clerk, "first", [sale(10, 1, variety: "naomi")])
      1 => move_naomi(clerk, "tulip")
      else => load(clerk, "second", [sale(100, 1, variety: "naomi")])
    }))

    totals = clerk.get("/weeks/2027-W05/totals")
    expect totals.int_at("families.size") == 1 and totals.text_at("families.0.family") == "tulip"
    expect totals.int_at("families.0.stems") == 111
    expect clerk.get("/families/tulip/index").int_at("weeks.0.stems") == 111
  })
}

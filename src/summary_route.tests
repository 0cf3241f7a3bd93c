import keys
import server/scenarios { TestClient, anonymous }
import ./lots { anns_morning, evas_lot, premiums }
import ./scene { load, open_auction, sale, sign_up, sign_up_grower, three_rivals, with_server }

with scenarios
with Keys, keys.KeyChecks = scene.fake_keys()

const june_1: Str = "2026-06-01"

fn summary_of(client: TestClient, query: Str = "") -> Text {
  reply = client.get("/growers/ann/summary?{query}")
  expect reply.status() == 200
  scene.fields(reply, "lots stems turnover average_price compared_stems premium_percent")
}

test "a summary of one lot has its premium, which a late batch or a withdrawal revises" {
  with_server(() => {
    (clerk, ann) = (open_auction(), sign_up_grower("ann"))
    load(clerk, "morning", anns_morning(june_1))
    expect ann.get("/growers/ann/summary").body
      == `{"grower":"ann","lots":1,"stems":100,"turnover":50.000,"average_price":0.5000,`
        + `"compared_stems":100,"premium_percent":13.9138}`
    expect premiums(ann, "") == "13.9138"

    load(clerk, "evas", [evas_lot(june_1)])
    expect summary_of(ann) == "1 100 50.000 0.5000 100 4.2954"

    expect clerk.delete("/batches/evas").status() == 204
    expect summary_of(ann) == "1 100 50.000 0.5000 100 13.9138"
  })
}

// The premium of her second lot is exactly 0.78125.
test "a tie goes to the even digit, in a summary as in the list" {
  with_server(() => {
    (clerk, ann) = (open_auction(), sign_up_grower("ann"))
    load(clerk, "first", anns_morning(june_1))
    load(
      clerk,
      "second",
      [sale(100, 0.129, "2026-06-08", "ann", "naomi")] + three_rivals(0.128, "2026-06-08", "naomi"),
    )
    expect premiums(ann, "") == "0.7812 13.9138"
    expect summary_of(ann, "from=2026-06-08") == "1 100 12.900 0.1290 100 0.7812"
  })
}

fn load_two_weeks(clerk: TestClient) {
  load(
    clerk,
    "first",
    [sale(100, 0.6, june_1, "ann", "naomi")] + three_rivals(0.5, june_1, "naomi"),
  )
  load(clerk, "second", [sale(300, 0.9, "2026-06-08")] + three_rivals(1, "2026-06-08", "avalanche"))
}

test "a summary has one premium for the lots that its filters pick" {
  with_server(() => {
    (clerk, ann) = (open_auction(), sign_up_grower("ann"))
    load_two_weeks(clerk)
    expect summary_of(ann) == "2 400 330.000 0.8250 400 -5.7143"
    expect summary_of(ann, "to=2026-06-01") == "1 100 60.000 0.6000 100 20.0000"
    for filter in ["from=2026-06-08", "variety=avalanche"] {
      expect summary_of(ann, filter) == "1 300 270.000 0.9000 300 -10.0000"
    }
  })
}

test "a lot that can't be compared counts in all but the compared stems and the premium" {
  with_server(() => {
    (clerk, ann) = (open_auction(), sign_up_grower("ann"))
    load(clerk, "long", [sale(200, 1.5, june_1, "ann", "naomi", 80)])
    expect summary_of(ann) == "1 200 300.000 1.5000 0 null"

    load_two_weeks(clerk)
    expect summary_of(ann) == "3 600 630.000 1.0500 400 -5.7143"
  })
}

test "a summary compares a lot only once it has three rivals and its day is over, whoever asks" {
  with_server(() => {
    (clerk, ann) = (open_auction(), sign_up_grower("ann"))
    two_rivals = three_rivals(0.5, june_1, "avalanche")[..2]
    load(clerk, "thin", [sale(100, 0.7, june_1)] + two_rivals + two_rivals)
    load(clerk, "morning", anns_morning("2027-03-01"))
    scene.set_clock("2027-03-01T23:59:59Z")
    for caller in [ann, clerk] { expect summary_of(caller) == "2 200 120.000 0.6000 0 null" }

    scene.set_clock("2027-03-02T00:00:00Z")
    for caller in [ann, clerk] {
      expect summary_of(caller) == "2 200 120.000 0.6000 100 13.9138"
    }
  })
}

test "a summary has no pages" {
  with_server(() => {
    (clerk, ann) = (open_auction(), sign_up_grower("ann"))
    load(clerk, "small", List.filled_by(250, _ => sale(10, 0.55, june_1, "ann", "naomi")))
    load(
      clerk,
      "rest",
      [sale(500, 0.4, june_1, "ann", "naomi")] + three_rivals(0.5, june_1, "naomi"),
    )
    for query in ["", "limit=1"] {
      expect summary_of(ann, query) == "251 3000 1575.000 0.5250 3000 5.0000"
    }
  })
}

test "a summary of no lots has zeros, and no average or premium" {
  with_server(() => {
    (clerk, ann) = (open_auction(), sign_up_grower("ann"))
    load(clerk, "morning", anns_morning(june_1))
    for filter in ["from=2026-06-02", "variety=unknown", "from=2026-06-02&to=2026-06-01"] {
      expect summary_of(ann, filter) == "0 0 0.000 null 0 null"
    }
  })
}

test "a summary is shown and refused as the list of lots is" {
  with_server(() => {
    load(open_auction(), "morning", anns_morning(june_1))
    (ann, bo, analyst) = (sign_up_grower("ann"), sign_up_grower("bo"), sign_up("anna", :analyst))
    expect analyst.get("/growers/ann/summary").body == ann.get("/growers/ann/summary").body
    expect analyst.get("/growers/nobody/summary").status() == 404
    expect bo.get("/growers/ann/summary").status() == 404
    expect bo.get("/growers/ann/summary").body == bo.get("/growers/nobody/summary").body
    expect anonymous().get("/growers/ann/summary").status() == 401
    for (field, value) in [("from", "2026-02-30"), ("to", "3000-01-01"), ("variety", "Naomi")] {
      refusal = ann.get("/growers/ann/summary?{field}={value}")
      expect refusal.status() == 400 and refusal.text_at("field") == field
      expect refusal.body == ann.get("/growers/ann/lots?{field}={value}").body
    }
  })
}

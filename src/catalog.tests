import keys
import server/scenarios
import ./scene { sign_up, with_server }

with scenarios
with Keys, keys.KeyChecks = scene.fake_keys()

test "a clerk adds and renames a family, and an analyst can't" {
  with_server(() => {
    (clerk, analyst) = (sign_up("cees", :clerk), sign_up("anna", :analyst))
    expect clerk.put("/families/rose", `{"name":"Rosa"}`).status() == 204
    expect clerk.put("/families/rose", `{"name":"Roses"}`).status() == 204
    expect analyst.put("/families/rose", `{"name":"Tulips"}`).status() == 403
    expect clerk.put("/families/Rose", `{"name":"Roses"}`).status() == 404
    expect analyst.get("/families").json_at("items") == `[{"code":"rose","name":"Roses"}]`
  })
}

test "a variety belongs to a known family" {
  with_server(() => {
    clerk = sign_up("cees", :clerk)
    avalanche = `{"name":"Avalanche","family":"rose"}`
    refused = clerk.put("/varieties/avalanche", avalanche)
    expect refused.status() == 400 and refused.text_at("field") == "family"

    _ = clerk.put("/families/rose", `{"name":"Roses"}`)
    expect clerk.put("/varieties/avalanche", avalanche).status() == 204
    expect clerk.get("/varieties").text_at("items.0.family") == "rose"
  })
}

test "growers are listed by code, a page at a time" {
  with_server(() => {
    clerk = sign_up("cees", :clerk)
    for code in ["bo", "ann"] { _ = clerk.put("/growers/{code}", `{"name":"A nursery"}`) }

    first = clerk.get("/growers?limit=1")
    expect first.text_at("items.0.code") == "ann"
    expect clerk.get("/growers?after={first.text_at("next")}").text_at("items.0.code") == "bo"
  })
}

test "a page has 1 to 500 growers" {
  with_server(() => scene.check_page_limit(scene.admin(), "/growers", 500))
}

test "a name has 1 to 100 characters, however many bytes they take" {
  with_server(() => {
    clerk = scene.open_auction()
    for path in ["/families/rose", "/varieties/naomi", "/growers/ann"] {
      for size in [0, 100, 101] {
        named = json.object().text("name", "é".repeat(size))
        body = if path == "/varieties/naomi" { named.text("family", "rose") } else { named }
        reply = clerk.put(path, body.finish())
        expect reply.status() == if size == 100 { 204 } else { 400 }
        expect size == 100 or reply.text_at("field") == "name"
      }
    }
  })
}

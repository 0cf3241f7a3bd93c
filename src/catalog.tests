import keys
import server/scenarios
import server/test_db
import ./scene { sign_up, with_server }

with scenarios
with Keys, keys.KeyChecks = scene.fake_keys()

test "a clerk adds and renames a family, and an analyst can't" {
  with_server(() => {
    (clerk, analyst) = (sign_up("cees", :clerk), sign_up("anna", :analyst))
    expect clerk.put("/families/rose", `{"name":"Rosa"}`).status() == 204
    expect clerk.put("/families/rose", `{"name":"Roses"}`).status() == 204
    expect analyst.put("/families/rose", `{"name":"Tulips"}`).status() == 403
    expect clerk.put("/families/Rose", `{"name":"Roses"}`).status() == 404
    expect test_db.rows("select name from family") == [[some("Roses")]]
  })
}

import keys
import server/scenarios { anonymous }
import ./scene { sign_up, admin, with_server }

with scenarios
with Keys, keys.KeyChecks = scene.fake_keys()

test "only an admin hands out tokens, and a new token ends the last one" {
  with_server(() => {
    clerk = sign_up("cees", :clerk)
    expect clerk.post("/accounts/2/token", "").status() == 403
    expect anonymous().post("/accounts/2/token", "").status() == 401
    expect admin().post("/accounts/2/token", "").status() == 201
    expect clerk.post("/accounts/2/token", "").status() == 401
  })
}

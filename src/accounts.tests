import keys
import tasks
import server/scenarios { anonymous }
import server/test_db
import ./database
import ./main
import ./scene { admin, open_auction, sale, sign_up, sign_up_grower, with_server }

with scenarios
with Keys, keys.KeyChecks = scene.fake_keys()

test "only an admin hands out tokens, and a new token ends the last one" {
  with_server(() => {
    clerk = sign_up("cees", :clerk)
    expect clerk.post("/accounts/2/token", "").status() == 403
    expect anonymous().post("/accounts/2/token", "").status() == 401
    expect admin().post("/accounts/2/token", "").status() == 201
    expect clerk.post("/accounts/2/token", "").status() == 401
  })
}

test "an account names a known grower exactly if that's its role" {
  with_server(() => {
    _ = sign_up_grower("ann")
    for refused in [
      `{"name":"Bo","role":"grower"}`,
      `{"name":"Bo","role":"grower","grower":"bo"}`,
      `{"name":"Bo","role":"clerk","grower":"ann"}`,
    ] {
      expect admin().post("/accounts", refused).status() == 400
    }

    listed = admin().get("/accounts")
    expect listed.int_at("items.size") == 2 and listed.text_at("items.1.grower") == "ann"
  })
}

test "a token that's ended no longer signs in" {
  with_server(() => {
    ann = sign_up_grower("ann")
    expect ann.get("/families").status() == 200
    expect admin().delete("/accounts/2/token").status() == 204
    expect ann.get("/families").status() == 401
  })
}

test "an admin whose token is ended can't get another by a request that was left open" {
  with_server(() => {
    leaver = sign_up("mallory", :admin).with_slow_body(2s)
    (reply, _) = tasks.all(
      () => leaver.post("/accounts/2/token", `{}`),
      () => {
        scenarios.wait(500ms)
        expect admin().delete("/accounts/2/token").status() == 204
      },
    )
    expect reply.status() == 401
  })
}

test "an admin who replaces their token just as it's ended is left with none" {
  with_server(() => {
    leaver = sign_up("mallory", :admin)
    (reply, _) = simulate(
      only: [],
      () => tasks.all(
        () => leaver.post("/accounts/2/token", ""),
        () => expect admin().delete("/accounts/2/token").status() == 204,
      ),
    )
    expect reply.status() is 201 | 401
    expect test_db.rows("select id from account where token_hash is not null").is_empty()
  })
}

// Her load refers to her account's row. If `token_hash` were a key, changing it would wait for
// that.
test "ending a clerk's token doesn't wait for her load, which still counts" {
  with_server(() => {
    (clerk, sales) = (open_auction(), [sale(100, 0.5, "2026-06-01", variety: "naomi")])
    scene.during_move(5s, () => {
      _ = tasks.all(
        () => scene.load(clerk, "waiting", sales),
        () => {
          scenarios.wait(1s)
          expect admin().with_timeout(1s).delete("/accounts/2/token").end is :status(204)
          expect scene.send(clerk, "next", sales).status() == 401
          expect test_db.rows("select id from lot").is_empty()
        },
      )
    })

    expect admin().get("/weeks/2026-W23/totals").int_at("stems") == 100
  })
}

test "ADMIN_TOKEN is a setting, so the routes don't pretend to end or replace it" {
  with_server(() => {
    manager = sign_up("manon", :admin)
    expect manager.call(each("DELETE", "POST"), "/accounts/1/token", "").status() == 409
    expect admin().get("/accounts").status() == 200
  })
}

test "whoever's token it is, it stops working exactly when the reply says that it has" {
  (method, id) = (each("DELETE", "POST"), each(1..=5))
  with_server(() => {
    holders = [
      admin(),
      sign_up_grower("ann"),
      sign_up("anna", :analyst),
      sign_up("cees", :clerk),
      sign_up("manon", :admin),
    ]
    is_done = admin().call(method, "/accounts/{id}/token", "").status() is 201 | 204
    for at, holder in holders {
      expect holder.get("/families").status() == if is_done and at + 1 == id { 401 } else { 200 }
    }
  })
}

test "an upgrade ends a token that was stored for the first admin, and no other" {
  tokens: Sql = """
    update account set token_hash = 'spare';
    insert into account (name, role, token_hash) values ('Manon', 'admin', 'hers')
    """
  test_db.run(main.main, database.Migrations.steps[..15], inserts: [tokens], () => {
    holders = test_db.rows("select name from account where token_hash is not null")
    expect holders.size == 1 and holders[0][0] == "Manon"
  })
}

import keys { FakeKeys }
import server/scenarios { anonymous }
import server/test_db
import ./scene { admin, with_server }

with scenarios

fn check_refuses_to_start() {
  test_db.run(main, database.Migrations.steps, autostart: false, () => {
    result = scenarios.run_command("")
    expect result.exit_code == 2 and result.stderr.contains("ADMIN_TOKEN")
  })
}

test "the server doesn't start with no ADMIN_TOKEN"
    with Keys, keys.KeyChecks = FakeKeys.with_keys([("DATABASE_URL", "".bytes)]) {
  check_refuses_to_start()
}

test "the server doesn't start with an ADMIN_TOKEN of 15 bytes"
    with Keys, keys.KeyChecks = scene.fake_keys("a".repeat(15)) {
  check_refuses_to_start()
}

test "the server starts with an ADMIN_TOKEN of 16 bytes"
    with Keys, keys.KeyChecks = scene.fake_keys("a".repeat(16)) {
  with_server(() => expect anonymous().get("/healthz").status() == 200)
}

test "/healthz needs no token, and doesn't ask the database"
    with Keys, keys.KeyChecks = scene.fake_keys() {
  with_server(() => {
    expect anonymous().get("/healthz").status() == 200
    scenarios.set_peer("sql", :down)
    expect anonymous().get("/healthz").status() == 200
    expect admin().get("/families").status() == 503
  })
}

// What the scenes share. Each runs the real server beside an empty database, on a simulated network
// and clock, which starts on Monday 2027-03-01.
import json
import keys { FakeKeys }
import sql
import tasks
import time { Date }
import server/db { Schema }
import server/scenarios { Reply, TestClient, as_user }
import server/test_db
import ./access { Role }
import ./database
import ./main as server
import ./market { Code, Day, Length, LotStems, Price, Quality, Sale }
import ./week { Week }

const admin_token: Str = "the admin's token for tests"

// The test database accepts any client, so its password is empty.
pub fn fake_keys(token: Str = admin_token) -> FakeKeys {
  FakeKeys.with_keys([("DATABASE_URL", "".bytes), ("ADMIN_TOKEN", token.bytes)])
}

pub fn with_server(scene: fn()) { with_settings([], scene) }

pub fn with_settings(settings: [Str], scene: fn()) {
  test_db.run(server.main, database.Migrations.steps, settings: settings, scene)
}

fn with_token(name: Str, token: Str) -> TestClient {
  as_user(name).with_header("authorization", "Bearer {token}")
}

pub fn admin() -> TestClient { with_token("admin", admin_token) }

fn add_account(name: Str, body: Str) -> TestClient {
  id = admin().post("/accounts", body).int_at("id")
  with_token(name, admin().post("/accounts/{id}/token", "").text_at("token"))
}

pub fn sign_up(name: Str, role: Role) -> TestClient {
  add_account(name, json.object().text("name", name).text("role", role.name).finish())
}

pub fn add_grower(code: Str) {
  expect admin().put("/growers/{code}", json.object().text("name", code).finish()).status() == 204
}

pub fn sign_up_grower(code: Str) -> TestClient {
  add_grower(code)
  body = json.object().text("name", code).text("role", "grower").text("grower", code).finish()
  add_account(code, body)
}

// Stocks the catalog with two roses, a tulip and five growers, and returns a clerk.
pub fn open_auction() -> TestClient {
  clerk = sign_up("cees", :clerk)
  for family in ["rose", "tulip"] { _ = clerk.put("/families/{family}", `{"name":"A family"}`) }
  for (variety, family) in [("avalanche", "rose"), ("naomi", "rose"), ("strong-gold", "tulip")] {
    body = json.object().text("name", variety).text("family", family).finish()
    expect clerk.put("/varieties/{variety}", body).status() == 204
  }

  for grower in ["ann", "bo", "cas", "dirk", "eva"] { add_grower(grower) }
  clerk
}

pub fn day(text: Str) -> Day { Date.read(text) else panic("a test's day is a date") }

// The database's clock follows the server's.
pub fn set_clock(to: Str) {
  moment = time.parse(to) else panic("a test's time is in RFC 3339")
  scenarios.move_clock(moment - Moment.from_ms(scenarios.checkpoint().at))
}

// The first of February 2027 is the Monday of week 5.
pub fn sale(
  stems: LotStems,
  price: Price,
  on: Str = "2027-02-01",
  grower: Code = "ann",
  variety: Code = "avalanche",
  length_cm: Length = 50,
  quality: Quality = :a1,
) -> Sale {
  Sale { grower, variety, length_cm, quality, day: day(on), stems, price }
}

// A lot of Red Naomi on the Monday of `week`.
pub fn naomi(
  week: Str,
  length_cm: Length,
  stems: LotStems,
  price: Price,
  grower: Code = "ann",
) -> Sale {
  monday = Week.read(week)?.monday else panic("a test's week is one")
  sale(stems, price, "{monday}", grower, "naomi", length_cm)
}

// Bo, Cas and Dirk each sell 100 stems.
pub fn three_rivals(price: Price, on: Str, variety: Code) -> List<Sale> {
  rivals: List<Code> = ["bo", "cas", "dirk"]
  rivals.map(grower => sale(100, price, on, grower, variety))
}

pub fn send(clerk: TestClient, reference: Str, sales: [Sale]) -> Reply {
  clerk.put("/batches/{reference}", json.object().put("sales", sales).finish())
}

pub fn load(clerk: TestClient, reference: Str, sales: [Sale]) {
  expect send(clerk, reference, sales).status() == 200
}

pub fn move_naomi(clerk: TestClient, to: Code) {
  body = json.object().text("name", "Naomi").text("family", to).finish()
  expect clerk.put("/varieties/naomi", body).status() == 204
}

// Several fields, as JSON. Spaces separate their paths, and their values.
pub fn fields(reply: Reply, paths: Str) -> Text {
  paths.words().map(path => reply.json_at(path)).join(" ")
}

// Follows a list's cursors to its end. `path` has to have a query.
pub fn all_pages(client: TestClient, path: Str) -> List<Reply> {
  var pages: List<Reply> = [client.get(path)]
  while json.parse(pages[pages.size - 1].body).at("next").opt_text() is some(next) {
    pages.push(client.get("{path}&after={next}"))
  }

  pages
}

pub fn check_page_limit(client: TestClient, path: Str, largest: Int) {
  expect client.get("{path}?limit={largest}").status() == 200
  for limit in [0, largest + 1] {
    refusal = client.get("{path}?limit={limit}")
    expect refusal.status() == 400 and refusal.text_at("field") == "limit"
  }
}

// A statement takes none of a scene's time. So to make the server's work slow, this holds the locks
// that `statement` takes, for the first part of `steps`.
pub fn with_locks(statement: sql.Statement, held_for: Duration, steps: concurrent fn()) {
  var own = test_db.of_scene()
  own.idle_transaction_timeout = none
  _ = tasks.all(
    () => with db.Pool = db.new_pool(), db.Db = own {
      db.transaction_no_retry(tx => {
        _ = tx.execute_and_count(statement)
        scenarios.wait(1s + held_for)
      }) catch _ {
        panic("the test's own locks are free")
      }
    },
    () => {
      scenarios.wait(1s)
      steps()
    },
  )
}

// Runs `steps` from a second into a slow move of Naomi to the tulips. It needs no lots.
pub fn during_move(takes: Duration, steps: concurrent fn()) {
  during_move_stopped_by("select code from variety where code = 'naomi' for update", takes, steps)
}

// The same, with the move held up at the rows that `lock` locks.
pub fn during_move_stopped_by(lock: sql.Statement, takes: Duration, steps: concurrent fn()) {
  with_locks(lock, takes, () => {
    _ = tasks.all(
      () => move_naomi(admin(), "tulip"),
      () => {
        scenarios.wait(1s)
        steps()
      },
    )
  })
}

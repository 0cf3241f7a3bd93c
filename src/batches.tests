import error
import json
import keys
import tasks
import server/db
import server/scenarios { TestClient }
import server/test_db
import ./scene { during_move, load, open_auction, sale, send, sign_up, with_server }

with scenarios
with Keys, keys.KeyChecks = scene.fake_keys()

fn stored_stems() -> Int {
  total = test_db.rows("select coalesce(sum(stems), 0) from lot")[0][0]
  total?.to_int() else panic("a sum is a number")
}

// ## Loading

test "lots that are alike all count, but a batch that's sent again doesn't" {
  with_server(() => {
    clerk = open_auction()
    sales = [sale(100, 0.5), sale(100, 0.5)]
    first = send(clerk, "monday", sales)
    expect first.int_at("lots") == 2 and first.int_at("stems") == 200
    expect send(clerk, "monday", sales).body == first.body
    expect send(clerk, "monday", [sale(100, 0.5), sale(100, 0.6)]).status() == 409
    expect stored_stems() == 200
  })
}

test "one bad sale refuses its whole batch, and is named" {
  with_server(() => {
    clerk = open_auction()
    for (field, bad) in [
      ("grower", sale(1, 1, grower: "nobody")),
      ("variety", sale(1, 1, variety: "nothing")),
      ("day", sale(1, 1, on: "2027-03-03")),
    ] {
      refused = send(clerk, "monday", [sale(100, 0.5), bad])
      expect refused.status() == 400 and refused.text_at("field") == "sales[1].{field}"
    }

    expect stored_stems() == 0
    load(clerk, "monday", [sale(1, 1, on: "2027-03-02")])
  })
}

test "a value that no sale could have is refused, and never rounded" {
  with_server(() => {
    clerk = open_auction()
    good = json.object().put("sales", [sale(100, 0.5)]).finish()
    for (from, to) in [
      (":100", ":0"),
      (":100", ":1.5"),
      (":100", ":1000001"),
      ("0.500", "0"),
      ("0.500", "-0.5"),
      ("0.500", "0.5005"),
      ("0.500", "1000.001"),
      (":50", ":0"),
      ("A1", "A3"),
      ("02-01", "02-30"),
      ("2027", "0207"),
    ] {
      expect clerk.put("/batches/monday", good.replace(from, to)).status() == 400
    }

    expect send(clerk, "monday", []).status() == 400
    expect send(sign_up("anna", :analyst), "monday", [sale(1, 1)]).status() == 403
    expect stored_stems() == 0
  })
}

test "when clerks use one reference at once, only one batch counts" {
  with_server(() => {
    clerks = [open_auction(), sign_up("carla", :clerk), sign_up("chris", :clerk)]
    stems = [100, 100, 7]
    replies = tasks.map_index(3, i => send(clerks[i], "monday", [sale(stems[i], 0.5)]))
    kept = stored_stems()
    expect stems.has(kept)
    for i, reply in replies {
      expect reply.status() == if stems[i] == kept { 200 } else { 409 }
    }
  })
}

test "whatever fails, a batch is stored whole or not at all, and a retry stores it once" {
  with_server(() => {
    clerk = open_auction()
    sales = [sale(100, 0.5), sale(20, 0.7, grower: "bo")]
    reply = simulate(() => send(clerk, "monday", sales))
    expect stored_stems() == 120 or (stored_stems() == 0 and reply.end is not :status(200))
    load(clerk, "monday", sales)
    expect stored_stems() == 120
  })
}

test "a batch that's refused never takes its reference from a good one that races it" {
  with_server(() => {
    clerk = open_auction()
    (bad, good) = simulate(
      only: [],
      () => tasks.all(
        () => send(clerk, "monday", [sale(7, 0.5, grower: "nobody")]),
        () => send(clerk, "monday", [sale(100, 0.5)]),
      ),
    )
    expect bad.status() is 400 | 409
    expect good.status() == 200 and stored_stems() == 100
  })
}

// If this changed, a retry of a batch that an earlier build loaded would be refused.
test "a batch's fingerprint stays the same from build to build, however its JSON is spelled" {
  with_server(() => {
    clerk = open_auction()
    load(clerk, "monday", [sale(100, 0.5)])
    expect test_db.rows("select fingerprint from batch")[0][0]
      == "72fcfa14fb9c464a9bc2efe8f6b1a6dd39dc3886b96382c4a14913f91a33e858"

    respelled = """
      \{"sales": [\{"price": 0.50, "stems": 100, "day": "2027-02-01", "quality": "A1",
        "length_cm": 50, "variety": "avalanche", "grower": "ann"}]}
      """
    expect clerk.put("/batches/monday", respelled).status() == 200 and stored_stems() == 100
  })
}

// ## Withdrawing

test "a withdrawn batch no longer counts, and a late retry doesn't bring it back" {
  with_server(() => {
    (clerk, analyst) = (open_auction(), sign_up("anna", :analyst))
    load(clerk, "monday", [sale(100, 0.5)])
    load(clerk, "tuesday", [sale(20, 0.5)])
    expect analyst.delete("/batches/monday").status() == 403
    expect clerk.delete("/batches/sunday").status() == 200
    expect clerk.delete("/batches/monday").status() == 204
    expect scene.admin().delete("/batches/monday").status() == 204
    expect send(clerk, "monday", [sale(100, 0.5)]).text_at("code") == "withdrawn"
    expect stored_stems() == 20

    listed = analyst.get("/batches")
    expect listed.text_at("items.0.reference") == "tuesday"
    expect listed.int_at("items.1.withdrawn_by") == 2
  })
}

test "a withdrawal closes a reference that nothing was loaded under, and says so" {
  with_server(() => {
    (clerk, sales) = (open_auction(), [sale(100, 0.5, "2026-06-01")])
    for _ in 0..2 {
      reply = clerk.delete("/batches/monday")
      expect reply.status() == 200 and reply.body == `{"loaded":false}`
    }

    for _ in 0..2 {
      refusal = send(clerk, "monday", sales)
      expect refusal.status() == 409 and refusal.text_at("code") == "withdrawn"
      scenarios.kill()
      scenarios.start([])
    }

    load(clerk, "monday-2", sales)
    expect clerk.get("/weeks/2026-W23/totals").int_at("stems") == 100
    listed = clerk.get("/batches?limit=1")
    expect listed.text_at("items.0.reference") == "monday-2" and not listed.contains("next")

    for _ in 0..2 { expect clerk.delete("/batches/monday-2").status() == 204 }
    expect clerk.get("/weeks/2026-W23/totals").int_at("stems") == 0
  })
}

test "an idempotency key repeats a withdrawal's reply, and never for another reference" {
  with_server(() => {
    clerk = open_auction()
    load(clerk, "monday", [sale(100, 0.5)])
    for (reference, status, body) in [("monday", 204, ""), ("sunday", 200, `{"loaded":false}`)] {
      keyed = clerk.with_header("idempotency-key", "withdrawing-{reference}")
      for _ in 0..2 {
        reply = keyed.delete("/batches/{reference}")
        expect reply.status() == status and reply.body == body
      }

      expect keyed.delete("/batches/tuesday").text_at("code") == "key_reused"
    }
  })
}

test "a withdrawal or a load that's refused leaves its reference free" {
  with_server(() => {
    clerk = open_auction()
    expect sign_up("anna", :analyst).delete("/batches/tuesday").status() == 403
    expect scenarios.anonymous().delete("/batches/tuesday").status() == 401
    load(clerk, "tuesday", [sale(100, 0.5)])

    expect send(clerk, "wednesday", [sale(100, 0.5, grower: "nobody")]).status() == 400
    load(clerk, "wednesday", [sale(100, 0.5)])
  })
}

test "whatever fails, a withdrawal that gets a 200 has closed its reference" {
  with_server(() => {
    clerk = open_auction()
    reply = simulate(() => clerk.delete("/batches/monday"))
    if reply.end is not :status(200) { expect clerk.delete("/batches/monday").status() == 200 }
    expect send(clerk, "monday", [sale(100, 0.5)]).text_at("code") == "withdrawn"
  })
}

test "whatever fails, a withdrawal takes all of a batch or none, and a retry finishes it" {
  with_server(() => {
    clerk = open_auction()
    load(clerk, "monday", [sale(100, 0.5), sale(20, 0.7, grower: "bo")])
    reply = simulate(() => clerk.delete("/batches/monday"))
    expect stored_stems() == 0 or (stored_stems() == 120 and reply.end is not :status(204))
    expect clerk.delete("/batches/monday").status() == 204 and stored_stems() == 0
  })
}

test "a withdrawal that races a load and its retry leaves the batch gone for good" {
  with_server(() => {
    (clerk, sales) = (open_auction(), [sale(100, 0.5), sale(20, 0.7)])
    head_start = each(0ms, 5ms, 20ms, 1s)
    statuses = simulate(only: [], () => tasks.map_index(3, i => {
      if i < 2 { return send(clerk, "monday", sales).status() }
      scenarios.wait(head_start)
      clerk.delete("/batches/monday").status()
    }))

    if statuses[2] == 200 {
      expect statuses[..2] == [409, 409]
    } else {
      expect statuses[2] == 204 and statuses[..2].sorted() is [200, 200 | 409]
    }

    expect send(clerk, "monday", sales).text_at("code") == "withdrawn" and stored_stems() == 0
  })
}

// ## During a variety's move

test "a batch that's corrected while its load waits for a move counts once" {
  with_server(() => {
    (clerk, sales) = (open_auction(), [sale(100, 0.5, "2026-06-01")])
    during_move(20s, () => {
      expect send(clerk.with_timeout(1s), "monday", sales).end is not :status(_)
      _ = clerk.delete("/batches/monday")
      load(clerk, "monday-2", sales)
    })

    scenarios.wait(30s)
    expect clerk.get("/weeks/2026-W23/totals").int_at("stems") == 100
  })
}

type Action = load | load_other | load_unknown_grower | load_and_hang_up | withdraw
type Delay = Int where 0 <= it <= 20
type Actions = List<(Action, Delay)> where it.size <= 5

test "in any order of loads and withdrawals, nothing counts once a withdrawal is answered" (
  drawn: Actions,
  last_delay: Delay,
  is_moving: Bool,
) {
  set_time_limit(120s)
  actions = drawn + [(:withdraw, last_delay)]
  with_server(() => {
    clerk = open_auction()
    load(clerk, "other", [sale(1, 1, variety: "naomi")])
    if is_moving { during_move(5s, () => race(clerk, actions)) } else { race(clerk, actions) }

    scenarios.wait(30s)
    expect send(clerk, "monday", [sale(100, 0.5)]).text_at("code") == "withdrawn"
    expect stored_stems() == 1
  })
}

fn race(clerk: TestClient, actions: [(Action, Delay)]) {
  _ = tasks.map(actions, ((action, delay)) => {
    scenarios.wait(1ms * delay)
    match action {
      :load => expect send(clerk, "monday", [sale(100, 0.5)]).status() is 200 | 409
      :load_other => expect send(clerk, "monday", [sale(20, 0.5)]).status() is 200 | 409
      :load_unknown_grower =>
        expect send(clerk, "monday", [sale(7, 0.5, grower: "nobody")]).status() is 400 | 409
      :load_and_hang_up => _ = send(clerk.with_timeout(5ms), "monday", [sale(100, 0.5)])
      :withdraw => {
        status = clerk.delete("/batches/monday").status()
        expect stored_stems() == 1
        expect status == if clerk.get("/batches").contains("monday") { 204 } else { 200 }
      }
    }
  })
}

// In a large table, a move reaches a batch's lots in order of day, and a withdrawal in order of
// grower. Postgres would end a deadlock between them by failing either one.
test "a batch that's withdrawn when a move is halfway through it causes no deadlock" {
  by_index = "options=-c%20enable_seqscan%3Doff%20-c%20enable_bitmapscan%3Doff"
  scene.with_settings(["DATABASE_URL={test_db.url}&{by_index}"], () => {
    clerk = open_auction()
    load(clerk, "halfway", [sale(1, 1, "2026-01-02", variety: "naomi")])
    load(clerk, "around", [
      sale(10, 1, "2026-01-01", "cas", "naomi"),
      sale(10, 1, "2026-01-03", "ann", "naomi"),
    ])
    since = scenarios.checkpoint()
    scene.during_move_stopped_by(
      "select id from lot where batch = 'halfway' for update",
      5s,
      () => { expect clerk.delete("/batches/around").status() == 204 },
    )
    expect not since.was_logged("deadlock") and stored_stems() == 1
  })
}

test "a load or a withdrawal that has waited 30 s for a move gets a 503, and can be sent again" {
  with_server(() => {
    clerk = open_auction()
    load(clerk, "other", [sale(1, 1, variety: "naomi")])
    load(clerk, "monday", [sale(100, 0.5)])
    during_move(40s, () => {
      (withdrawal, loading) = tasks.all(
        () => clerk.delete("/batches/monday"),
        () => send(clerk, "tuesday", [sale(20, 0.5)]),
      )
      expect withdrawal.status() == 503 and loading.status() == 503
    })

    expect stored_stems() == 101
    expect clerk.delete("/batches/monday").status() == 204
    load(clerk, "tuesday", [sale(20, 0.5)])
    expect stored_stems() == 21
  })
}

// ## The database's own rules

test "the database refuses to let a batch and its lots disagree" {
  with_server(() => {
    load(open_auction(), "monday", [sale(100, 0.5), sale(20, 0.5)])
    with db.Pool = db.new_pool(), db.Db = test_db.of_scene() {
      expect db.transaction(
        tx => tx.execute("delete from lot where stems = 20")
      ) fails error.Error { status: 500, .. }
      expect db.transaction(
        tx => tx.execute("update lot set stems = stems + 1")
      ) fails error.Error { status: 500, .. }
      expect db.transaction(
        tx => tx.execute("update batch set withdrawn_at = now()")
      ) fails error.Error { status: 500, .. }
      db.transaction(tx => tx.execute("update lot set stems = 60"))
    }
  })
}

test "the database refuses to forget a batch, to rewrite it or to undo its withdrawal" {
  attempt = each(0..6)
  with_server(() => {
    clerk = open_auction()
    load(clerk, "gone", [sale(7, 0.5)])
    _ = clerk.delete("/batches/gone")
    load(clerk, "monday", [sale(100, 0.5)])
    with db.Pool = db.new_pool(), db.Db = test_db.of_scene() {
      // After each of these, every batch would still agree with its lots.
      expect db.transaction(tx => match attempt {
        0 => tx.execute("delete from batch where reference = 'gone'")
        1 => tx.execute("update batch set reference = 'other' where reference = 'gone'")
        2 => tx.execute("update batch set fingerprint = ''")
        3 => tx.execute("update batch set lots = 2 where reference = 'gone'")
        4 => {
          tx.execute("update lot set stems = 1")
          tx.execute("update batch set stems = 1")
        }
        else => {
          tx.execute("update batch set withdrawn_at = null")
          tx.execute("""
            insert into lot (batch, number, stems, grower, family, variety, length_cm, quality, day, price)
            select 'gone', 1, 7, grower, family, variety, length_cm, quality, day, price from lot
            """)
        }
      }) fails error.Error { status: 500, .. }
    }
  })
}

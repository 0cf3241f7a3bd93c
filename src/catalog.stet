// Clerks keep the lists that a sale refers to.
import error
import json { Json }
import sql { Row }
import server/db { Page, Tx }
import server/http
import server/owned
import server/verbs { Verbs }
import ./access { Analyst, AnyAccount, Bearer, Clerk }
import ./market { Code, Name }

pub fn add_routes(edit router: http.Router<Bearer>) {
  router.query("GET /families", list_families)
  router.change("PUT /families/:code", put_family)
  router.query("GET /varieties", list_varieties)
  router.query("GET /growers", list_growers)
  router.change("PUT /growers/:code", put_grower)

  // Moving a variety to another family rewrites all of its lots.
  router.with(http.Options { time_limit: 5m }, group => {
    group.change("PUT /varieties/:code", put_variety)
  })
}

type Paging = owned.Wanted<500>

data Named is Json { name: Name }
data Entry is Json, Row { code: Code, name: Name }

fn list_families(caller: AnyAccount, edit tx: Tx, paging: Paging) -> Page<Entry> {
  tx.page<Entry>(access.families(caller.bearer), "code", paging.page())
}

fn put_family(clerk: Clerk, edit tx: Tx, code: Code, family: Named) {
  tx.execute("""
    insert into {access.edit_families(clerk)} (code, name) values ({code}, {family.name})
    on conflict (code) do update set name = excluded.name
    """)
}

data Variety is Json, Row { code: Code, name: Name, family: Code }

fn list_varieties(caller: AnyAccount, edit tx: Tx, paging: Paging) -> Page<Variety> {
  tx.page<Variety>(access.varieties(caller.bearer), "code", paging.page())
}

// Whatever writes lots shares this lock, and a change to a variety takes it alone. Postgres grants
// it in turn, whereas overlapping loads could keep a variety's row locked for good. The number is
// arbitrary.
const varieties_lock = 7_301_126

// No variety is being moved, and none will be until the transaction ends.
pub check VarietiesHeld {}

// Lock the batch's row before this, as every caller does, so that no two can deadlock.
pub fn hold_varieties(edit tx: Tx) -> VarietiesHeld {
  // It's sent at once, since a wait that's sent with the commit can't be canceled.
  _ = tx.execute_and_count("select pg_advisory_xact_lock_shared({varieties_lock})")
  VarietiesHeld {}
}

data NewVariety is Json { name: Name, family: Code }

fn put_variety(clerk: Clerk, edit tx: Tx, code: Code, variety: NewVariety) {
  families = access.families(clerk.bearer)
  family = tx.one<Code>("select code from {families} where code = {variety.family}")
  _ = error.check_field("family", family, "isn't a known family")

  tx.execute("select pg_advisory_xact_lock({varieties_lock})")
  tx.execute("""
    insert into {access.edit_varieties(clerk)} (code, name, family)
    values ({code}, {variety.name}, {variety.family})
    on conflict (code) do update set name = excluded.name, family = excluded.family
    """)
}

fn list_growers(analyst: Analyst, edit tx: Tx, paging: Paging) -> Page<Entry> {
  tx.page<Entry>(access.growers(analyst), "code", paging.page())
}

fn put_grower(clerk: Clerk, edit tx: Tx, code: Code, grower: Named) {
  tx.execute("""
    insert into {access.edit_growers(clerk)} (code, name) values ({code}, {grower.name})
    on conflict (code) do update set name = excluded.name
    """)
}

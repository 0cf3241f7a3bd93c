// Clerks keep the lists that a sale refers to.
import error
import json { Json }
import sql { Row }
import server/db { Page, Tx }
import server/http { SignedIn }
import server/owned
import server/verbs { Verbs }
import ./access { Analyst, Clerk }
import ./market { Code, Name }

pub fn add_routes(edit router: http.Router<Text>) {
  router.read("GET /families", list_families)
  router.change("PUT /families/:code", put_family)
  router.read("GET /varieties", list_varieties)
  router.read("GET /growers", list_growers)
  router.change("PUT /growers/:code", put_grower)

  // Moving a variety to another family rewrites all of its lots.
  router.with(http.Options { time_limit: 5m }, group => {
    group.change("PUT /varieties/:code", put_variety)
  })
}

type Paging = owned.Wanted<500>

data Named is Json { name: Name }
data Entry is Json, Row { code: Code, name: Name }

fn list_families(caller: SignedIn<Text>, paging: Paging) -> Page<Entry> {
  db.page<Entry>(access.families(caller), "code", paging.page())
}

fn put_family(clerk: Clerk, edit tx: Tx, code: Code, family: Named) {
  tx.execute("""
    insert into {access.edit_families(clerk)} (code, name) values ({code}, {family.name})
    on conflict (code) do update set name = excluded.name
    """)
}

data Variety is Json, Row { code: Code, name: Name, family: Code }

fn list_varieties(caller: SignedIn<Text>, paging: Paging) -> Page<Variety> {
  db.page<Variety>(access.varieties(caller), "code", paging.page())
}

data NewVariety is Json { name: Name, family: Code }

fn put_variety(clerk: Clerk, edit tx: Tx, code: Code, variety: NewVariety) {
  families = access.families(clerk.caller)
  family = tx.one<Code>("select code from {families} where code = {variety.family}")
  _ = error.check_field("family", family, "isn't a known family")

  tx.execute("""
    insert into {access.edit_varieties(clerk)} (code, name, family)
    values ({code}, {variety.name}, {variety.family})
    on conflict (code) do update set name = excluded.name, family = excluded.family
    """)
}

fn list_growers(analyst: Analyst, paging: Paging) -> Page<Entry> {
  db.page<Entry>(access.growers(analyst), "code", paging.page())
}

fn put_grower(clerk: Clerk, edit tx: Tx, code: Code, grower: Named) {
  tx.execute("""
    insert into {access.edit_growers(clerk)} (code, name) values ({code}, {grower.name})
    on conflict (code) do update set name = excluded.name
    """)
}

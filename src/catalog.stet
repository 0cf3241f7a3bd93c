// Clerks keep the lists that a sale refers to.
import json { Json }
import server/db { Tx }
import server/http
import server/verbs { Verbs }
import ./access { Clerk }
import ./market { Code, Name }

pub fn add_routes(edit router: http.Router<Text>) {
  router.change("PUT /families/:code", put_family)
}

data Named is Json { name: Name }

fn put_family(clerk: Clerk, edit tx: Tx, code: Code, family: Named) {
  tx.execute("""
    insert into {access.edit_families(clerk)} (code, name) values ({code}, {family.name})
    on conflict (code) do update set name = excluded.name
    """)
}

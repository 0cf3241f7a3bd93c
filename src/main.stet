// A weekly price index for a flower auction, on Postgres. Any number of copies can share the
// database. NOTES.md lists the rules that must always hold, and README.md what checks each.

import cores
import keys
import settings
import system
import server/config
import server/db { Db, Tx }
import server/http
import ./access { Bearer }
import ./accounts
import ./batches
import ./catalog
import ./comparison
import ./database
import ./index
import ./lots
import ./movers
import ./summary
import ./totals
import ./turns

fn add_routes(edit router: http.Router<Bearer>) {
  accounts.add_routes(edit router)
  catalog.add_routes(edit router)
  batches.add_routes(edit router)
  totals.add_routes(edit router)
  index.add_routes(edit router)
  movers.add_routes(edit router)
  comparison.add_routes(edit router)
  lots.add_routes(edit router)
  summary.add_routes(edit router)
  router.health("/healthz", () => true)
}

// HOSTS lists the names that the server answers to, and DATABASE_URL names the database.
pub fn main() {
  system.private_file_modes()  // so that this machine's other users can't read what it saves
  host = settings.host("HOST") else "127.0.0.1"
  port = settings.port("PORT") else 8080
  admin_token = Keys.get("ADMIN_TOKEN") else fail config.invalid("ADMIN_TOKEN", "it isn't set")
  if not keys.has_min_size(admin_token, 16) {
    fail config.invalid("ADMIN_TOKEN", "it's under 16 bytes, so it could be guessed")
  }

  http_config = http.Config { max_body: 65_536 }

  // The library sizes its pool by the same setting, with the same default.
  read_turns = turns.Turns(settings.int("SQL_POOL", 1) else 16)

  // Check the settings first, since a migration can't be undone.
  http_config.validate(host)

  // A change has to lock what it relies on, and then waits its turn. If it were serializable, a
  // long one could lose to other clerks' batches on every try. A query still sees one moment.
  var opened = db.open_from_settings(db.all_read_committed())
  opened.migrate<database.Migrations>()

  // Up to four cores serve requests. They share what's created above, and the database's
  // connections. Each has its own copy of anything that's created inside this call
  // (`stet doc SERVICE.cores`).
  cores.each(config.core_count(port), _ => {
    with Db = opened, settings.Given = settings.give(read_turns) {
      http.serve(
        host,
        port,
        http_config,
        request => access.sign_in(request, admin_token),
        http.json_errors,
        add_routes,
      )
    }
  })
}

// A checkout service that merges a guest's cart into their saved one. Any number of copies can
// share the database. NOTES.md lists the rules that must always hold.

import cores
import settings
import server/config
import server/db { Db }
import server/http
import server/members
import server/session
import server/session_sql
import ./access { Role }
import ./account_routes
import ./cart_routes
import ./carts
import ./catalog_routes
import ./cleanup
import ./database
import ./merge_routes

// Whichever route saves a cart has locked it in the same transaction.
claim before carts.save(_, owner, _, _) inside db.change { carts.lock(_, owner) returned _ }

fn add_routes(edit router: http.Router<Text>) {
  // A write sets something to a value or uses up what it names, so it's safe to send again without
  // a key.
  router.ignore_idempotency_keys()

  account_routes.add_routes(edit router)
  catalog_routes.add_routes(edit router)
  cart_routes.add_routes(edit router)
  merge_routes.add_routes(edit router)
  router.background(cleanup.run)
  router.health("/healthz", () => true)
}

// HOSTS lists the names that the server answers to, and DATABASE_URL names the database.
pub fn main() {
  host = settings.host("HOST") else "127.0.0.1"
  port = settings.port("PORT") else 8080
  http_config = http.Config { max_body: 65_536, staff_role: Int(Role.support) }

  // Check the settings first, since a migration can't be undone.
  http_config.validate(host)
  session.bearer_only()

  var opened = db.open_from_settings(db.all_read_committed())
  opened.migrate<database.Migrations>()

  with Db = opened {
    members.add_admin_from_env("ADMIN_NAME", "ADMIN_PASSWORD", database.accounts, Int(Role.admin))
  }

  cores.each(config.core_count(port), _ => {
    with Db = opened, session.Sessions = session_sql.in_db() {
      http.serve(host, port, http_config, access.sign_in, http.coded_errors, add_routes)
    }
  })
}

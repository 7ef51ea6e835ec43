// A checkout service that merges a guest's cart into their saved one. Any number of copies can
// share the database. NOTES.md lists the rules that must always hold.

import cores
import settings
import server/auth
import server/config
import server/db { Db }
import server/http
import ./catalog_routes
import ./database

fn add_routes(edit router: http.Router<Text>) {
  catalog_routes.add_routes(edit router)
  router.health("/healthz", () => true)
}

// HOSTS lists the names that the server answers to, and DATABASE_URL names the database.
fn main() {
  host = settings.host("HOST") else "127.0.0.1"
  port = settings.port("PORT") else 8080
  http_config = http.Config { max_body: 65_536 }

  // Check the settings first, since a migration can't be undone.
  http_config.validate(host)

  var opened = db.open_from_settings(db.all_read_committed())
  opened.migrate<database.Migrations>()

  cores.each(config.core_count(port), _ => {
    with Db = opened {
      http.serve(
        host,
        port,
        http_config,
        _ => auth.SignIn<Text>.unknown,
        http.json_errors,
        add_routes,
      )
    }
  })
}

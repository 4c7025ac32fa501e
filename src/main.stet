// Stores Until Landfall tracks a ship's food, water and cooking gas, and plans the meals that they
// allow. NOTES.md has the rules that must always hold.

import cores
import keys
import settings
import system
import server/config
import server/db { Db }
import server/http
import ./access { Role }
import ./accounts
import ./database
import ./items
import ./lockers
import ./meals
import ./movements
import ./plan
import ./rotation
import ./served
import ./voyage

fn add_routes(edit router: http.Router<access.Bearer>) {
  accounts.add_routes(edit router)
  lockers.add_routes(edit router)
  items.add_routes(edit router)
  movements.add_routes(edit router)
  voyage.add_routes(edit router)
  meals.add_routes(edit router)
  rotation.add_routes(edit router)
  plan.add_routes(edit router)
  served.add_routes(edit router)
  router.health("/healthz", () => true)
}

// HOSTS lists the names that the server answers to, and DATABASE_URL names the database.
pub fn main() {
  system.private_file_modes()  // so that this machine's other users can't read what it saves
  host = settings.host("HOST") else "127.0.0.1"
  port = settings.port("PORT") else 8080
  skipper_token =
    Keys.get("SKIPPER_TOKEN") else fail config.invalid("SKIPPER_TOKEN", "it isn't set")
  if not keys.has_min_size(skipper_token, 16) {
    fail config.invalid("SKIPPER_TOKEN", "it's under 16 bytes, so it could be guessed")
  }

  http_config = http.Config { max_body: 65_536, staff_role: Int(Role.skipper) }

  // Check the settings first, since a migration can't be undone.
  http_config.validate(host)

  // Transactions behave as if they ran one at a time, across all copies of the server. So what a
  // handler has checked is still true when it commits.
  var opened = db.open_from_settings(db.all_serializable())
  opened.migrate<database.Migrations>()

  // Up to four cores serve requests. They share what's created above, and the database's
  // connections.
  cores.each(config.core_count(port), _ => {
    with Db = opened {
      http.serve(
        host,
        port,
        http_config,
        request => access.sign_in(request, skipper_token),
        http.json_errors,
        add_routes,
      )
    }
  })
}

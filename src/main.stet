// A custody service, which returns records from institutions to the communities that they concern.
// NOTES.md lists what must always hold. database.stet has the tables, and access.stet says who may
// reach which rows. Any number of copies can share the database.

import cores
import keys
import settings
import system
import server/config
import server/db { Db, Tx }
import server/http
import ./access
import ./claims
import ./collections
import ./concerns
import ./conditions
import ./database
import ./filing
import ./handover
import ./items
import ./parties
import ./standing
import ./transfers
import ./uses

// These two handlers claim when content may be read for a use, and when items may move. So nothing
// else may do either.
claim never uses access.item_to_open except [uses.open_item]
claim never uses handover.move_part except [handover.accept]

fn add_routes(edit router: http.Router<Text>) {
  parties.add_routes(edit router)
  collections.add_routes(edit router)
  items.add_routes(edit router)
  filing.add_routes(edit router)
  conditions.add_routes(edit router)
  uses.add_routes(edit router)
  standing.add_routes(edit router)
  concerns.add_routes(edit router)
  transfers.add_routes(edit router)
  claims.add_routes(edit router)
  handover.add_routes(edit router)
  router.health("/healthz", () => true)
}

// HOSTS lists the names that the server answers to, and DATABASE_URL names the database.
pub fn main() {
  system.private_file_modes()  // so that this machine's other users can't read what it saves
  host = settings.host("HOST") else "127.0.0.1"
  port = settings.port("PORT") else 8080
  admin_token = Keys.get("ADMIN_TOKEN") else fail config.invalid("ADMIN_TOKEN", "it isn't set")
  if not keys.has_min_size(admin_token, 16) {
    fail config.invalid("ADMIN_TOKEN", "it's under 16 bytes, so it could be guessed")
  }

  http_config = http.Config { max_body: 65_536, staff_role: access.governance_role }

  // Check the settings first, since a migration can't be undone.
  http_config.validate(host)

  // An acceptance can take minutes, and if it were serializable, anyone's write could make it start
  // again. So the locks in access.stet keep what a handler has checked true until it commits.
  var opened = db.open_from_settings(db.all_read_committed())

  // Writes that waited for the whole of an acceptance would use up the connections.
  opened.lock_timeout = 5s
  opened.migrate<database.Migrations>()

  // Up to four cores serve requests. They share what's created above, and the database's
  // connections. Each has its own copy of anything that's created inside this call.
  cores.each(config.core_count(port), _ => {
    with Db = opened {
      http.serve(
        host,
        port,
        http_config,
        request => access.sign_in(request, admin_token),
        http.json_errors,
        add_routes,
      )
    }
  })
}

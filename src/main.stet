// A service that pairs a company's employees with mentors once a year, and tops that up in between.
// Any number of copies can share the database. README.md and NOTES.md give the rules, and README.md
// says what makes sure of them.

import cores
import keys
import settings
import system
import server/config
import server/db { Db }
import server/http
import ./access { Identity, Role }
import ./database
import ./entries
import ./exclusions
import ./holds
import ./openings
import ./outcomes
import ./pairs
import ./people
import ./receipts
import ./rounds
import ./saving
import ./top_ups
import ./yearly

// An outcome is only saved after the check that its draft still holds, and so is whatever else
// each kind of matching records with it.
claim never uses saving.save except [saving.try_save]
claim before rounds.mark_matched inside saving.try_save { saving.has_checked_draft() }
claim before holds.release_all inside saving.try_save { saving.has_checked_draft() }
claim before holds.Hold.release_with_earlier inside saving.try_save { saving.has_checked_draft() }
claim before receipts.add inside saving.try_save { saving.has_checked_draft() }

fn add_routes(edit router: http.Router<Identity>) {
  people.add_routes(edit router)
  rounds.add_routes(edit router)
  entries.add_routes(edit router)
  exclusions.add_routes(edit router)
  yearly.add_routes(edit router)
  top_ups.add_routes(edit router)
  outcomes.add_routes(edit router)
  pairs.add_routes(edit router)
  openings.add_routes(edit router)
  router.health("/healthz", () => true)
}

// HOSTS lists the names that the server answers to, and DATABASE_URL names the database.
fn main() {
  system.private_file_modes()  // so that this machine's other users can't read what it saves
  host = settings.host("HOST") else "127.0.0.1"
  port = settings.port("PORT") else 8080
  coordinator_token =
    Keys.get("COORDINATOR_TOKEN") else fail config.invalid("COORDINATOR_TOKEN", "it isn't set")
  if not keys.has_min_size(coordinator_token, 16) {
    fail config.invalid("COORDINATOR_TOKEN", "it's under 16 bytes, so it could be guessed")
  }

  http_config = http.Config { max_body: 65_536, staff_role: Int(Role.coordinator) }

  // Check the settings first, since a migration can't be undone.
  http_config.validate(host)

  // Transactions behave as if they ran one at a time, across all copies of the server. So what a
  // handler has checked is still true when it commits.
  var opened = db.open_from_settings(db.all_serializable())

  // Saving a large matching takes seconds, so it would lose every time to a stream of small writes
  // to other rounds. After a few tries, those wait for it.
  opened.max_write_pause = 15s
  opened.migrate<database.Migrations>()

  // Up to four cores serve requests. They share what's created above, and the database's
  // connections. Each has its own copy of anything that's created inside this call.
  cores.each(config.core_count(port), _ => {
    with Db = opened {
      http.serve(
        host,
        port,
        http_config,
        request => access.sign_in(request, coordinator_token),
        http.json_errors,
        add_routes,
      )
    }
  })
}

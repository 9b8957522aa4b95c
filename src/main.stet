// A sourcing service: buyers publish tenders, suppliers place sealed bids, and the service awards
// each line among them. Any number of copies can share the database. NOTES.md lists the rules that
// must always hold, and README.md says what checks each.

import cores
import keys
import settings
import system
import server/config
import server/db { Db, Tx }
import server/http
import ./access { Identity }
import ./accounts
import ./awards
import ./bids
import ./comparison
import ./database
import ./extensions
import ./limit_changes
import ./publishing
import ./report
import ./rounds
import ./tender_box
import ./tenders

// These are the only ways to the bids' table. Two read it, and have claims about who gets what.
claim never uses tender_box.all_bids except [
  tender_box.read,
  tender_box.read_for_rounds,
  tender_box.place,
  tender_box.withdraw,
  tender_box.prepare_for_takeover,
]

fn add_routes(edit router: http.Router<Identity>) {
  accounts.add_routes(edit router)
  publishing.add_routes(edit router)
  tenders.add_routes(edit router)
  extensions.add_routes(edit router)
  limit_changes.add_routes(edit router)
  bids.add_routes(edit router)
  comparison.add_routes(edit router)
  awards.add_routes(edit router)
  report.add_routes(edit router)
  router.background(rounds.run_when_due)
  router.health("/healthz", () => true)
}

// HOSTS lists the names that the server answers to, and DATABASE_URL names the database.
fn main() {
  system.private_file_modes()  // so that this machine's other users can't read what it saves
  host = settings.host("HOST") else "127.0.0.1"
  port = settings.port("PORT") else 8080
  admin_token = Keys.get("ADMIN_TOKEN") else fail config.invalid("ADMIN_TOKEN", "it isn't set")
  if not keys.has_min_size(admin_token, 16) {
    fail config.invalid("ADMIN_TOKEN", "it's under 16 bytes, so it could be guessed")
  }

  http_config = http.Config {
    max_body: 65_536,
    max_kept_response: 2_000_000,  // The largest tender's reply is kept for its retries too.
    staff_role: access.admin_rank,
  }

  // Check the settings first, since a migration can't be undone.
  http_config.validate(host)

  // Transactions behave as if they ran one at a time, across all copies of the server. So what a
  // handler has checked is still true when it commits.
  var opened = db.open_from_settings(db.all_serializable())
  opened.migrate<database.Migrations>()

  // Up to four cores serve requests. They share what's created above, and the database's
  // connections. Each has its own copy of anything that's created inside this call
  // (`stet doc SERVICE.cores`).
  cores.each(config.core_count(port), _ => {
    with Db = opened {
      http.serve(
        host,
        port,
        http_config,
        request => access.sign_in(request, admin_token),
        http.json_errors,
        add_routes,
      )
    }
  })
}

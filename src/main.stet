// An HTTP service that keeps an org chart for every date. Any number of copies can share the
// database. NOTES.md lists the rules that must always hold.

import cores
import keys
import settings
import system
import server/config
import server/db { Db, Tx }
import server/http
import ./access { Role }
import ./accounts
import ./bundles
import ./database
import ./people
import ./refusals
import ./replans
import ./reports
import ./tokens

const longest_replay = 10s

// Only these can change which bundles are approved, and each of them claims to publish that.
claim never uses access.bundles_to_decide except [
  bundles.approve,
  bundles.withdraw,
  bundles.record,
  replans.carry_out,
]

fn add_routes(edit router: http.Router<tokens.Bearer>, reserve: db.Database) {
  from reserve

  accounts.add_routes(edit router)
  tokens.add_routes(edit router, reserve)
  people.add_routes(edit router)

  // These work on a whole chart, and a back-dated record replays all the years since its date.
  router.with(http.Options { cpu: longest_replay, memory: 1 << 30 }, heavy => {
    bundles.add_routes(edit heavy)
    replans.add_routes(edit heavy)
    reports.add_routes(edit heavy)
  })

  router.health("/healthz", () => true)
}

// HOSTS lists the names that the server answers to, and DATABASE_URL names the database.
fn main() {
  system.private_file_modes()  // so that this machine's other users can't read what it saves
  host = settings.host("HOST") else "127.0.0.1"
  port = settings.port("PORT") else 8080
  admin_token = Keys.get("ADMIN_TOKEN") else fail config.invalid("ADMIN_TOKEN", "it isn't set")
  if not keys.has_min_size(admin_token, 16) {
    fail config.invalid("ADMIN_TOKEN", "it's under 16 bytes, so it could be guessed")
  }

  http_config = http.Config { max_body: 65_536, staff_role: Int(Role.admin) }

  // Check the settings first, since a migration can't be undone.
  http_config.validate(host)

  // Whatever changes the timeline takes one lock, in schedule.publish, and so waits its turn
  // instead of conflicting and starting again.
  var opened = db.open_from_settings(db.all_read_committed())
  opened.idle_transaction_timeout = longest_replay * 2  // To Postgres, a replay looks idle.
  opened.migrate<database.Migrations>()
  reserve = tokens.open_reserve()

  // Up to four cores serve requests. They share what's created above, and the database's
  // connections. Each has its own copy of anything that's created inside this call.
  cores.each(config.core_count(port), _ => {
    with Db = opened {
      http.serve(
        host,
        port,
        http_config,
        request => tokens.sign_in(request, admin_token),
        refusals.error_reply,
        router => add_routes(edit router, reserve),
      )
    }
  })
}

// Recomputes crew diagrams after timetable amendments, and emails the crew whose rest shrinks below
// the minimum. Any number of copies can share the database. NOTES.md has the rules.

import cores
import settings
import system
import server/account
import server/config
import server/db { Db }
import server/http
import server/session { Sessions }
import server/session_sql
import ./access
import ./amendments
import ./cover
import ./crew
import ./database
import ./deliveries
import ./follow_up
import ./notices
import ./outbox { Mailer }
import ./planners
import ./policy
import ./refusals

// A notice begins as queued, and only a Delivery's steps change its status.
claim never uses access.writable_notices except [
  notices.add,
  deliveries.lock_delivery,
  deliveries.save_delivery,
  notices.save_rests,
]

// A notice's rests are only ever added to.
claim never uses notices.save_rests except [deliveries.gain]

fn add_routes(edit router: http.Router<Text>, mailer: Mailer) {
  from mailer

  // Every other route needs a planner's token.
  claim before http.Router.adds(_, route, _) {
    route.entry is :credential | :staff
      or route.text == "POST /login"
      or route.text == "GET /healthz"
  }

  planners.add_routes(edit router)
  crew.add_routes(edit router)
  cover.add_routes(edit router)
  amendments.add_routes(edit router)
  follow_up.add_routes(edit router)
  router.background(() => mailer.run())
  router.health("/healthz", () => true)
}

fn main() {
  system.private_file_modes()
  host = settings.host("HOST") else "127.0.0.1"
  port = settings.port("PORT") else 8080
  http_config = http.Config { max_body: 65_536, staff_role: planners.admin_role }

  // Check the settings first, since a migration can't be undone.
  http_config.validate(host)
  operator = policy.from_settings()
  _ = Mailer.from_settings()
  session.bearer_only()
  account.reserve_hash_memory()

  // Under serializable, a transaction could go by what it saw before an amendment was superseded.
  // Here it takes a lock, and then sees the latest rows.
  var opened = db.open_from_settings(db.all_read_committed())
  opened.migrate<database.Migrations>()

  with Db = opened, Sessions = session_sql.in_db(), settings.Given = settings.give(operator) {
    planners.add_first_admin()
    cores.each(config.core_count(port), _ => {
      mailer = Mailer.from_settings()
      http.serve(
        host,
        port,
        http_config,
        planners.identify,
        refusals.respond,
        router => add_routes(edit router, mailer),
      )
    })
  }
}

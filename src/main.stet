// Triage for shipments of donated wheelchairs. NOTES.md lists the rules that must always hold, and
// README.md says what checks each of them.

import cores
import settings
import system
import server/auth
import server/config
import server/http
import server/members
import server/saved_state
import ./accounts
import ./bench_routes
import ./choosing
import ./orders
import ./planning
import ./shipments
import ./state { database, mechanic_role }
import ./workshop

fn add_routes(edit router: http.Router<Text>) {
  accounts.add_routes(edit router)
  shipments.add_routes(edit router)
  workshop.add_routes(edit router)
  planning.add_routes(edit router)
  choosing.add_routes(edit router)
  orders.add_routes(edit router)
  bench_routes.add_routes(edit router)
  router.health("/healthz", () => true)
}

fn sign_in(request: http.SignInRequest) -> auth.SignIn<Text> {
  members.identify_caller(request, database.members())
}

fn main() {
  system.private_file_modes()
  host = settings.host("HOST") else "127.0.0.1"
  port = settings.port("PORT") else 8080
  http_config = http.Config { max_body: 65_536, staff_role: mechanic_role }

  // Check the settings first, since opening the data may upgrade it, and that can't be undone.
  http_config.validate(host)
  with saved_state.Store = database.open() {
    members.add_admin_from_env("MECHANIC_NAME", "MECHANIC_PASSWORD", database, role: mechanic_role)
    cores.each(config.core_count(port), _ => {
      http.serve(
        host,
        port,
        http_config,
        sign_in,
        http.coded_errors,
        add_routes,
        store: database.upkeep(),
      )
    })
  }
}

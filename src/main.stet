// An HTTP service that books repeating bus routes into station bays. NOTES.md lists the rules that
// must always hold, and README.md says what checks each of them.

import cores
import settings
import system
import server/config
import server/http
import server/saved_state
import ./access { manager_role }
import ./corridor_api
import ./handover
import ./password_api
import ./planner_api
import ./route_api
import ./session_api
import ./state { database }

fn add_routes(edit router: http.Router<Text>) {
  session_api.add_routes(edit router)
  password_api.add_routes(edit router)
  planner_api.add_routes(edit router)
  corridor_api.add_routes(edit router)
  route_api.add_routes(edit router)
  router.health("/healthz", () => true)
}

fn main() {
  system.private_file_modes()  // so that this machine's other users can't read what it saves
  host = settings.host("HOST") else "127.0.0.1"
  port = settings.port("PORT") else 8080
  http_config = http.Config {
    max_body: 256 << 10,
    staff_role: manager_role,
    logged_params: ["name"],
  }

  // Check the settings first, since opening the data may upgrade it, and that can't be undone.
  http_config.validate(host)

  // A rename may rewrite every corridor and route in one change, which is up to 80 MB.
  with saved_state.Store = database.open(saved_state.Options { max_change_bytes: 128 << 20 }) {
    handover.appoint_manager()
    cores.each(config.core_count(port), _ => {
      http.serve(
        host,
        port,
        http_config,
        session_api.sign_in,
        http.coded_errors,
        add_routes,
        store: database.upkeep(),
      )
    })
  }
}

// Who Has the Door Key: plans how a restaurant's keys pass between its staff.
//
// NOTES.md lists the rules that must always hold, and README.md says what checks each of them.

import cores
import settings
import system
import server/config
import server/http
import server/saved_state
import ./absence_routes
import ./access
import ./account_routes
import ./alarm_routes
import ./callout_routes
import ./key_routes
import ./people_routes
import ./plan_routes
import ./privacy
import ./shift_routes
import ./state { database, manager_role }
import ./suggestion_routes

fn add_routes(edit router: http.Router<Text>) {
  account_routes.add_routes(edit router)
  people_routes.add_routes(edit router)
  key_routes.add_routes(edit router)
  shift_routes.add_routes(edit router)
  absence_routes.add_routes(edit router)
  callout_routes.add_routes(edit router)
  suggestion_routes.add_routes(edit router)
  plan_routes.add_routes(edit router)
  alarm_routes.add_routes(edit router)
  router.health("/healthz", () => true)
}

fn main() {
  system.private_file_modes()  // so that this machine's other users can't read what it saves
  host = settings.host("HOST") else "127.0.0.1"
  port = settings.port("PORT") else 8080
  panels = access.configured_panels()
  http_config = http.Config { max_body: 262_144, staff_role: manager_role }

  // Check the settings first, since opening the data may upgrade it, and that can't be undone.
  http_config.validate(host)
  with saved_state.Store = database.open() {
    account_routes.add_manager()
    cores.each(config.core_count(port), _ => {
      http.serve(
        host,
        port,
        http_config,
        request => access.sign_in(request, panels),
        http.coded_errors,
        add_routes,
        store: database.upkeep(),
      )
    })
  }
}

// Estimates the waste collected in each neighborhood, from bin lifts and whole-truck weights.
// NOTES.md lists what must always hold, and README.md says what checks each rule.

import cores
import settings
import system
import server/config
import server/http
import server/saved_state
import server/saved_state_disk
import ./access
import ./bin_weights
import ./calendar
import ./changes
import ./decisions
import ./keys
import ./lifts
import ./places
import ./publishing
import ./reports
import ./state { database }
import ./tickets

fn add_routes(edit router: http.Router<Text>) {
  keys.add_routes(edit router)
  places.add_routes(edit router)
  lifts.add_routes(edit router)
  tickets.add_routes(edit router)
  decisions.add_routes(edit router)
  reports.add_routes(edit router)
  bin_weights.add_routes(edit router)
  publishing.add_routes(edit router)
  changes.add_routes(edit router)
  router.health("/healthz", () => true)
}

pub fn main() {
  system.private_file_modes()
  host = settings.host("HOST") else "127.0.0.1"
  port = settings.port("PORT") else 8080
  admin = config.token_from_env("ADMIN_TOKEN", "admin")
  city_calendar = calendar.from_settings()
  http_config = http.Config {
    max_body: 65_536,
    staff_role: access.admin_code,
    logged_params: ["id"],
  }

  // Check the settings first, since opening the data may upgrade it, and that can't be undone.
  http_config.validate(host)
  with saved_state.Store = saved_state_disk.open(database),
      settings.Given = settings.give(city_calendar) {
    cores.each(config.core_count(port), _ => {
      http.serve(
        host,
        port,
        http_config,
        request => keys.sign_in(admin, request),
        http.coded_errors,
        add_routes,
        store: database.upkeep(),
      )
    })
  }
}

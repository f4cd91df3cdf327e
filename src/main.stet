// Follows deliveries through a pulp mill's chip piles, and reports what was fed to the mill.
// yard.stet keeps the books, state.stet holds every change to the rules in rules/, and access.stet
// says who may do what. NOTES.md lists what must always hold.

import cores
import settings
import system
import server/config
import server/http
import server/saved_state
import ./access
import ./api_keys
import ./mill
import ./moisture
import ./piles
import ./record
import ./state { database }
import ./suppliers
import ./tickets

fn add_routes(edit router: http.Router<Text>) {
  api_keys.add_routes(edit router)
  mill.add_routes(edit router)
  moisture.add_routes(edit router)
  piles.add_routes(edit router)
  record.add_routes(edit router)
  suppliers.add_routes(edit router)
  tickets.add_routes(edit router)
  router.health("/healthz", () => true)
}

fn main() {
  system.private_file_modes()  // so that this machine's other users can't read what it saves
  host = settings.host("HOST") else "127.0.0.1"
  port = settings.port("PORT") else 8080
  managers = config.tokens_from_env("MANAGER_TOKENS")
  http_config = http.Config { max_body: 65_536, staff_role: access.manager_role }

  // Check the settings first, since opening the data may upgrade it, and that can't be undone.
  http_config.validate(host)
  with saved_state.Store = database.open() {
    cores.each(config.core_count(port), _ => {
      http.serve(
        host,
        port,
        http_config,
        request => access.sign_in(managers, request),
        http.coded_errors,
        add_routes,
        store: database.upkeep(),
      )
    })
  }
}

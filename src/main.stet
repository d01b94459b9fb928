// An account service that links sign-in identities, merges accounts and splits them again.
// NOTES.md lists what must always hold, and README.md says what checks each rule.
import cores
import settings
import system
import server/config
import server/http
import server/saved_state
import ./access
import ./callers { staff_role }
import ./new_owner
import ./next_holder
import ./room
import ./round_trip
import ./routes/accounts
import ./routes/decisions as decision_routes
import ./routes/groups
import ./routes/history
import ./routes/identities
import ./routes/memberships
import ./routes/merges
import ./routes/proposals
import ./routes/reclaims
import ./routes/settings as setting_routes
import ./routes/sign_ins
import ./routes/splits
import ./same_roles
import ./state { database }
import ./upgrades

fn add_routes(edit router: http.Router<Text>) {
  sign_ins.add_routes(edit router)
  accounts.add_routes(edit router)
  identities.add_routes(edit router)
  memberships.add_routes(edit router)
  groups.add_routes(edit router)
  setting_routes.add_routes(edit router)
  proposals.add_routes(edit router)
  merges.add_routes(edit router)
  splits.add_routes(edit router)
  reclaims.add_routes(edit router)
  decision_routes.add_routes(edit router)
  history.add_routes(edit router)
  router.health("/healthz", () => true)
}

fn main() {
  system.private_file_modes()  // This keeps the machine's other users from reading what's saved.
  host = settings.host("HOST") else "127.0.0.1"
  port = settings.port("PORT") else 8080
  tokens = access.Tokens.from_env()
  http_config = http.Config {
    max_body: 131_072,  // A merge may have a choice for 500 settings.
    staff_role,         // This lets staff use the store's reserve (src/room.stet).
  }

  // Check the settings first, since opening the data may upgrade it, and that can't be undone.
  http_config.validate(host)
  with saved_state.Store = database.open() {
    // The server starts even if there's no room for these, so that reclaims still work.
    upgrades.run() catch e { Log.line("some older decisions can't be accepted yet: {e}") }
    room.catch_up() catch e { Log.line("some reclaims' decisions are still waiting: {e}") }
    cores.each(config.core_count(port), _ => {
      http.serve(
        host,
        port,
        http_config,
        request => tokens.identify(request),
        http.coded_errors,
        add_routes,
        store: database.upkeep(),
      )
    })
  }
}

// The draw desk of one curling bonspiel. NOTES.md lists the rules that must always hold, and
// README.md says what enforces each of them.

import cores
import settings
import system
import server/config
import server/http
import server/saved_state
import ./access
import ./delays
import ./disputes
import ./history
import ./people
import ./pools
import ./schedule
import ./scoring
import ./standings
import ./state { database }
import ./teams
import ./umpiring

fn add_routes(edit router: http.Router<Text>) {
  teams.add_routes(edit router)
  people.add_routes(edit router)
  schedule.add_routes(edit router)
  pools.add_routes(edit router)
  delays.add_routes(edit router)
  scoring.add_routes(edit router)
  umpiring.add_routes(edit router)
  disputes.add_routes(edit router)
  history.add_routes(edit router)
  standings.add_routes(edit router)
  router.health("/healthz", () => true)
}

fn main() {
  system.private_file_modes()  // so that this machine's other users can't read what it saves
  host = settings.host("HOST") else "127.0.0.1"
  port = settings.port("PORT") else 8080
  organizers = config.tokens_from_env("ORGANIZER_TOKENS")

  // This has no `logged_params`, since what's sent as an id may be a token, which looks the same.
  http_config = http.Config { max_body: 65_536 }

  // A delay may rewrite 10,000 games, each with 8 KB of open disputes.
  store_options = saved_state.Options { max_change_bytes: 128 << 20 }

  // Check the settings first, since opening the data may upgrade it, and that can't be undone.
  http_config.validate(host)
  with saved_state.Store = database.open(store_options) {
    cores.each(config.core_count(port), _ => {
      http.serve(
        host,
        port,
        http_config,
        request => access.sign_in(organizers, request),
        http.coded_errors,
        add_routes,
        store: database.upkeep(),
      )
    })
  }
}

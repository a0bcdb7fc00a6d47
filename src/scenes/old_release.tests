// A stand-in for an earlier release, which saves data that today's would have refused.
import json
import server/config
import server/http
import server/saved_state
import server/scenarios
import server/verbs { Verbs }
import ../access
import ../changes
import ../event { Fixture }
import ../main
import ../state { database }

// A scene runs this in place of `main`, and chooses the release with the setting RELEASE.
pub fn either_release() -> u8 {
  if Env.get("RELEASE") != "old" { return main.main() }
  serve_old_release() catch e { panic("the old release failed: {e}") }
  0
}

// Stands in for a release that took two spellings for two sheets, by looking for no clash at all.
fn serve_old_release() {
  organizers = config.tokens_from_env("ORGANIZER_TOKENS")
  with saved_state.Store = database.open() {
    http.serve(
      "127.0.0.1",
      scenarios.port,
      http.Config {},
      request => access.sign_in(organizers, request),
      http.coded_errors,
      router => router.write("POST /games", add_game_unchecked),
      store: database.upkeep(),
    )
  }
}

fn add_game_unchecked(
  by: access.Organizer,
  request: http.Request,
  fixture: Fixture,
) -> http.Response {
  database.write(request, by.caller, (state, tx) => {
    id = tx.new_id()
    _ = changes.begin(edit state, tx, id, fixture)
    http.json(201, json.object().put("id", id).finish())
  })
}

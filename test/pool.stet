// Draws, reads and cancels the largest pool on the built server. It brings the bonspiel to 10,000
// games, and the others are all on its sheets, with its teams, in the day before it.
import json { Json }
import tasks
import ./support/program { at_minute, Listed, Made }

const pool_games = 276

data Row is Json { team: Text }
data Shown is Json { status: Text }

fn main() {
  var server = program.start()
  organizer = program.sign_in_as_organizer()
  sheets = List.filled_by(26, number => "É".repeat(38) + number.zero_pad(2))
  teams = program.add_teams(organizer, 24)

  _ = tasks.map_index(12, pair => {
    for number in pair..10_000 - pool_games by 12 {
      slot = json.object().put("sheet", sheets[pair]).put("starts_at", at_minute(-1 - number / 12))
      fixture = json.object()
        .put("home", teams[2 * pair])
        .put("away", teams[2 * pair + 1])
        .object("slot", slot.put("minutes", 1))

      _ = organizer.post_json<Made>("/games", fixture.finish())
    }
  })

  request = json.object()
    .put("name", "Red")
    .put("teams", teams)
    .put("sheets", sheets)
    .put("times", List.filled_by(500, minute => at_minute(minute)))
    .put("minutes", 1)
    .put("rest_minutes", 15)

  began = Clock.monotonic()
  id = organizer.post_json<Made>("/pools", request.finish()).id
  Console.print("The draw took {Clock.monotonic() - began}.")

  server = program.kill_and_restart(server)
  rows = organizer.get_json<Listed<Row>>("/pools/{id}/standings").items
  if rows.map(row => row.team).sorted() != teams.sorted() { panic("the pool's table is wrong") }

  _ = organizer.post_json<Made>("/pools/{id}/cancel", `{}`)
  for team in teams {
    games = organizer.get_json<Listed<Shown>>("/games?pool={id}&team={team}").items
    if games != List.filled(23, Shown { status: "canceled" }) { panic("a team's games are wrong") }
  }

  program.stop(server)
}

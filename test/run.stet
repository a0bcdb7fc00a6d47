// Runs the largest bonspiel that the limits allow on the built server, kills it, and checks the
// standings after it restarts.
import json { Json }
import tasks
import web
import ./support/program { Listed, at_minute, Made }

const team_count = 512
const game_count = 10_000

// Each team beats the next this many times, which leaves all but the last level on wins. That's the
// slowest tie to break, since each comparison only splits off the two teams at its ends.
const rematches = 19

data Issued is Json { token: Text }
data Row is Json { rank: Int, team: Text }

fn add_game(organizer: web.Client, teams: [Text], number: Int) -> Text {
  home = number % (team_count - 1)
  starts_at = at_minute(120 * number)
  fixture = json.object()
    .put("home", teams[home])
    .put("away", teams[home + 1])
    .object("slot", json.object().put("sheet", "A").put("starts_at", starts_at))

  organizer.post_json<Made>("/games", fixture.finish()).id
}

// The home team wins in the hundredth end.
fn finish_game(umpire: web.Client, id: Str) {
  ends = `{"home":0,"away":0},`.repeat(99) + `{"home":1,"away":0}`
  card =
    `{"revision":1,"conceded_by":null,"reason":"` + "x".repeat(1_000) + `","ends":[` + ends + "]}"
  _ = umpire.request("/games/{id}/card", web.Request {
    method: "PUT",
    body: :bytes("application/json", card),
  })
}

fn main() {
  var server = program.start()
  organizer = program.sign_in_as_organizer()
  umpire = program.sign_in(organizer.post_json<Issued>("/umpires", `{"name":"Una"}`).token)
  teams = program.add_teams(organizer, team_count)

  _ = tasks.map_index(16, worker => {
    for number in worker..game_count by 16 {
      id = add_game(organizer, teams, number)
      if number < rematches * (team_count - 1) { finish_game(umpire, id) }
    }
  })

  server = program.kill_and_restart(server)
  began = Clock.monotonic()
  rows = umpire.get_json<Listed<Row>>("/standings").items
  Console.print("The standings took {Clock.monotonic() - began}.")
  if rows != List.filled_by(team_count, at => Row { rank: at + 1, team: teams[at] }) {
    panic("the standings are wrong")
  }

  if umpire.get_json<Listed<Made>>("/games?limit=200").items.size != 200 { panic("games are lost") }
  if umpire.get_json<Listed<Made>>("/games?disputed=true").items != [] {
    panic("a game is disputed")
  }

  program.stop(server)
}

// Delays as many games as a bonspiel can have on the built server. They're back to back on one
// sheet, so each has as many others near it as it can.
import json { Json }
import tasks
import web
import ./support/program { at_minute, Made }

const game_count = 10_000
const minutes_late = 1_440

data Delayed is Json { moved: Int }
data Slot { starts_at: Moment }
data Shown { revision: Int, slot: Slot }
data Page is Json { items: List<Shown>, next: Text? }

// Gives each minute a game. Drawing pools is much quicker than adding them one by one.
fn fill_bonspiel(organizer: web.Client) {
  teams = program.add_teams(organizer, 24)

  var drawn = 0
  for size in List.filled(36, 24) + [11, 4, 3] {
    pairs = size * (size - 1) / 2
    request = json.object()
      .put("name", "{drawn}")
      .put("teams", copy teams[..size])
      .put("sheets", List.filled(1, "É".repeat(40)))
      .put("times", List.filled_by(pairs, at => at_minute(drawn + at)))
      .put("minutes", 1)

    _ = organizer.post_json<Made>("/pools", request.finish())
    drawn += pairs
  }
}

fn all_games(organizer: web.Client) -> List<Shown> {
  var games = List<Shown>(), from = ""
  loop {
    page = organizer.get_json<Page>("/games?limit=200&from={from}")
    games += page.items
    from = page.next else return games
  }
}

fn main() {
  var server = program.start()
  organizer = program.sign_in_as_organizer()
  fill_bonspiel(organizer)

  request = json.object()
    .put("from", at_minute(0))
    .put("until", at_minute(game_count))
    .put("minutes", minutes_late)

  began = Clock.monotonic()
  moved = organizer.post_json<Delayed>("/delays", request.finish()).moved
  Console.print("The delay took {Clock.monotonic() - began}.")
  if moved != game_count { panic("the count is wrong") }

  server = program.kill_and_restart(server)
  expected = List.filled_by(game_count, minute => {
    Shown { revision: 2, slot: Slot { starts_at: at_minute(minute + minutes_late) } }
  })

  if all_games(organizer) != expected { panic("the games are wrong") }
  program.stop(server)
}

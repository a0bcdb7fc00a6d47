// The standings. Nothing about them is stored or cached, so they can't miss a correction.
import json { Json }
import server/http { Request, SignedIn }
import server/verbs { Verbs }
import ./event { Centimeters, Distance }
import ./ranking { DrawShots, Win }
import ./state { database, State }

pub fn add_routes(edit router: http.Router<Text>) { router.read("GET /standings", show_standings) }

data Row {
  rank: Int,
  team: Text,
  name: Text,
  wins: Int,
  losses: Int,
  draw_shot_total_cm: Centimeters,
  missing_draw_shots: Int,
}

data Standings is Json { items: List<Row> }

fn show_standings(_: SignedIn<Text>, request: Request) -> Standings {
  database.read(request, state => Standings { items: rows(state) })
}

// Teams that share a rank are listed by name.
fn rows(state: State) -> List<Row> {
  teams = state.teams.all_by(it => it.name).to_list()
  (results, shots) = finished_games(state, teams.map(((id, _)) => id))
  places = ranking.places(results, shots)
  by_name = List.filled_by(teams.size, at => Row {
    rank: places[at] + 1,
    team: teams[at].0,
    name: teams[at].1.name,
    wins: results.count(game => game.winner == at),
    losses: results.count(game => game.loser == at),
    draw_shot_total_cm: Centimeters.units(shots[at].total_mm),
    missing_draw_shots: shots[at].missing,
  })

  by_name.sorted_by(row => row.rank)
}

// Returns the results and each team's draw shots, naming each team by its index in `team_ids`.
fn finished_games(state: State, team_ids: [Text]) -> (List<Win>, List<DrawShots>) {
  var indexes = Map<Text, Size>()
  for at, id in team_ids { indexes[id] = at }

  var results = List<Win>(), shots = List.filled(team_ids.size, DrawShots {})
  for row in state.games.all() {
    game = row.value()
    won = game.card.winner() else continue
    winner = indexes.get(game.team(won)) else panic("a team that has games is never removed")
    loser = indexes.get(game.team(won.other())) else panic("a team that has games is never removed")
    results.push(Win { winner, loser })
    add_shot(edit shots[winner], game.draw_shot(won))
    add_shot(edit shots[loser], game.draw_shot(won.other()))
  }

  (results, shots)
}

fn add_shot(edit shots: DrawShots, measured: Distance?) {
  if measured is some(cm) { shots.total_mm += cm.units } else { shots.missing += 1 }
}

// The server's tables against a plain model of a whole bonspiel.
import json
import server/scenarios
import ../ranking { DrawShots, Win }
import ../ranking_model { model_place }
import ./game_model {
  expect_game_as_model, expect_history_as_model, expect_staleness_as_model, Model, Shot, Skip, Step,
  take_step, Who,
}
import ./helpers {
  add_person, add_team, at_hours, book, GameNumber, Gap, listed_games, Match, organizer,
  PoolRequest, slot_at, TeamNumber, team_names, with_server,
}

// How a game goes before the steps begin, since few steps would otherwise meet a result or a tie.
type Opening = unplayed | won_by(Skip) | conceded_by(Skip) | forfeited_by(Skip)

data Pairing { home: TeamNumber, gap: Gap, opening: Opening, shots: [Shot?; 2] }

type BonspielSteps = List<(GameNumber, Step)> where it.size <= 24

// `teams` has the home team and then the away team.
data ModelGame { teams: [TeamNumber; 2], served: Match, model: Model = Model {} }

fn Pairing.steps(self) -> List<Step> {
  measured = Skip.all.filter_map(team => {
    @shots[Int(team)].map(shot => Step.measure(:umpire, team, shot))
  })

  played: List<Step> = match @opening {
    :unplayed => []
    :won_by(:ann) => [:play(:home_scores), :play(:blank)]
    :won_by(:bo) => [:play(:home_scores), :play(:away_scores), :play(:away_scores)]
    :conceded_by(:ann) => [:concede(:ann), :confirm_concession(:bo)]
    :conceded_by(:bo) => [:play(:away_scores), :concede(:bo), :confirm_concession(:ann)]
    :forfeited_by(team) => [:forfeit(team, [])]
  }

  measured + played
}

// Tries each whole number, from the highest down so that a half is rounded up.
fn nearest_to_mean(mms: [Size]) -> Size? {
  highest = try mms.max()
  List
    .filled_by(highest + 1, down => Size(highest - down))
    .min_by(mm => { (mm * mms.size - mms.sum()).abs() })
}

// Returns the team's draw shots, and how many of them are credits.
fn model_shots(team: Int, games: [ModelGame]) -> (DrawShots, Int) {
  var recorded = List<Size>(), unrecorded = List<(Model, Who)>()
  for game in games.filter(game => game.model.winner() is not none) {
    side = game.teams.find(team) else continue
    if game.model.shots[side] is some(shot) {
      recorded.push(shot.mm)
    } else {
      unrecorded.push((game.model, Skip.all[side].who()))
    }
  }

  var shots = DrawShots { total_mm: recorded.sum() }, credits = 0
  for (model, who) in unrecorded {
    is_forfeit = model.conceder is not none and model.ends == []
    if is_forfeit and model.winner() == who and nearest_to_mean(recorded) is some(mean) {
      shots.total_mm += mean
      credits += 1
    } else {
      shots.missing += 1
    }
  }

  (shots, credits)
}

fn model_standings(team_ids: [Text], games: [ModelGame]) -> Text {
  var results = List<Win>()
  for game in games {
    [home, away] = game.teams
    won = game.model.winner() else continue
    (winner, loser) = if won is :ann { (home, away) } else { (away, home) }
    results.push(Win { winner, loser })
  }

  shots = List.filled_by(team_ids.size, team => model_shots(team, games).0)
  rows = List.filled_by(team_ids.size, team => ModelRow {
    rank: model_place(team, results, shots) + 1,
    team: team_ids[team],
    name: team_names[team],
    wins: results.count(game => game.winner == team),
    losses: results.count(game => game.loser == team),
    draw_shot_total_cm: Tenths.units(shots[team].total_mm),
    missing_draw_shots: shots[team].missing,
    credited_draw_shots: model_shots(team, games).1,
  })

  json.object().put("items", rows.sorted_by(row => (row.rank, row.name[..]))).finish()
}

type Tenths = Decimal(1)

data ModelRow is json.Json {
  rank: Int,
  team: Text,
  name: Text,
  wins: Int,
  losses: Int,
  draw_shot_total_cm: Tenths,
  missing_draw_shots: Int,
  credited_draw_shots: Int,
}

test "every row of a bonspiel's standings agrees with the model after every step" (
  pairings: [Pairing; 8],
  steps: BonspielSteps,
) with scenarios {
  set_time_limit(5m)
  with_server(() => {
    team_ids = team_names.map(name => add_team(name))
    skips = team_ids.map(id => add_person("/teams/{id}/skip", "Skip {id}"))
    umpire = add_person("/umpires", "Una")

    var games = List<ModelGame>()
    for number, pairing in pairings {
      (home, away) = (pairing.home, (pairing.home + pairing.gap) % team_ids.size)
      id = book(
        team_ids[home],
        team_ids[away],
        slot_at("A", "{(2 * number).zero_pad(2)}:00"),
        ends: 2,
      ).text_at("id")
      served = Match { path: "/games/{id}", home_skip: skips[home], away_skip: skips[away], umpire }
      var game = ModelGame { teams: [home, away], served }
      for step in pairing.steps() { take_step(served, edit game.model, step) }
      games.push(game)
      expect umpire.get("/standings").body == model_standings(team_ids, games)
    }

    for (number, step) in steps {
      take_step(games[number].served, edit games[number].model, step)
      expect umpire.get("/standings").body == model_standings(team_ids, games)
    }

    for game in games {
      expect_game_as_model(game.served, game.model)
      expect_history_as_model(game.served, game.model)
      expect_staleness_as_model(game.served, game.model)
    }
  })
}

// A pool of the first `size` teams, or the whole bonspiel, and the positions of its games.
data ModelTable { path: Text, size: Int, games: List<Int> }

type PoolGameNumber = Int where 0 <= it < 10

type PoolSteps = List<(PoolGameNumber, Step)> where it.size <= 16

test "the tables of two pools that share teams agree with the model after every step" (
  pairings: [Pairing; 10],
  steps: PoolSteps,
) with scenarios {
  set_time_limit(5m)
  with_server(() => {
    team_ids = team_names.map(name => add_team(name))
    skips = team_ids.map(id => add_person("/teams/{id}/skip", "Skip {id}"))
    umpire = add_person("/umpires", "Una")

    var ids = List<Text>(), tables = List<ModelTable>()
    for size in [4, 3] {
      times = at_hours([0, 2, 4, 6, 8, 10])
      request = PoolRequest {
        name: "{size}",
        teams: team_ids[..size].reversed(),
        times,
        scheduled_ends: 2,
      }

      pool = request.send().text_at("id")
      drawn = listed_games("pool={pool}").map(((id, _)) => id)
      games = List.filled_by(drawn.size, at => ids.size + at)
      tables.push(ModelTable { path: "/pools/{pool}/standings", size, games })
      ids += drawn
    }

    ids.push(
      book(team_ids[0], team_ids[pairings[9].gap], slot_at("A", "20:00"), ends: 2).text_at("id")
    )
    tables.push(ModelTable {
      path: "/standings",
      size: 5,
      games: List.filled_by(10, at => Int(at)),
    })

    var games = ids.map(id => {
      shown = umpire.get("/games/{id}")
      home = team_ids.find(shown.text_at("home.team")) else never
      away = team_ids.find(shown.text_at("away.team")) else never
      served = Match { path: "/games/{id}", home_skip: skips[home], away_skip: skips[away], umpire }
      ModelGame { teams: [home, away], served }
    })

    for number, pairing in pairings {
      for step in pairing.steps() {
        take_step(games[number].served, edit games[number].model, step)
      }
    }

    expect_tables_as_model(tables, team_ids, games)
    for (number, step) in steps {
      take_step(games[number].served, edit games[number].model, step)
      expect_tables_as_model(tables, team_ids, games)
    }

    for game in games { expect_history_as_model(game.served, game.model) }
  })
}

fn expect_tables_as_model(tables: [ModelTable], team_ids: [Text], games: [ModelGame]) {
  for table in tables {
    expect organizer().get(table.path).body
      == model_standings(team_ids[..table.size], table.games.map(at => games[at]))
  }
}

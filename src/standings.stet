// The standings. Nothing about them is stored or cached, so they can't miss a correction.
import error
import json { Json }
import unicode
import server/http { Request, SignedIn }
import server/verbs { Verbs }
import ./event { Centimeters, Distance }
import ./game { Game }
import ./ranking { DrawShots, Win }
import ./state { database, State, Team }

pub fn add_routes(edit router: http.Router<Text>) {
  router.read("GET /standings", show_standings)
  router.read("GET /pools/:id/standings", show_pool_standings)
}

// Which teams and games a table is of.
type Scope = bonspiel | pool(id: Text, teams: List<Text>)

data Row {
  rank: Int,
  team: Text,
  name: Text,
  wins: Int,
  losses: Int,
  draw_shot_total_cm: Centimeters,
  missing_draw_shots: Int,
  credited_draw_shots: Int,
}

data Standings is Json { items: List<Row> }

fn show_standings(_: SignedIn<Text>, request: Request) -> Standings {
  database.read(request, state => Standings { items: rows(state, :bonspiel) })
}

fn show_pool_standings(_: SignedIn<Text>, request: Request, id: Str) -> Standings {
  database.read(request, state => {
    pool = error.found(state.pools.get(id))
    Standings { items: rows(state, :pool(id, pool.teams)) }
  })
}

// ## What a table is of, as the claims state it

spec fn teams_in(state: State, scope: Scope) -> [(Text, Team)] {
  :pool(_, members) = scope else return state.teams.entries()
  state.teams.entries().filter(((id, _)) => members.has(id))
}

spec fn games_in(state: State, scope: Scope) -> [(Text, Game)] {
  :pool(id, _) = scope else return state.games.entries()
  state.games.entries().filter(((_, game)) => game.pool == id)
}

// ## What the games add up to, as the claims state it
// These read just a game's teams, card and draw shots, so nothing else can sway the standings.

// The ids of the winner and the loser, or none if the game isn't finished.
spec fn outcome(game: Game) -> (Text, Text)? {
  if try game.card.winner() is :home { (game.home, game.away) } else { (game.away, game.home) }
}

spec fn wins_of(games: [(Text, Game)], team: Str) -> Int {
  games.count(((_, game)) => outcome(game) is some((winner, _)) and winner == team)
}

spec fn losses_of(games: [(Text, Game)], team: Str) -> Int {
  games.count(((_, game)) => outcome(game) is some((_, loser)) and loser == team)
}

spec fn has_finished(game: Game, team: Str) -> Bool {
  game.card.winner() is not none and (game.home == team or game.away == team)
}

spec fn shot_of(game: Game, team: Str) -> Distance? {
  if game.home == team { game.home_draw_shot } else { game.away_draw_shot }
}

spec fn recorded_shots_of(games: [(Text, Game)], team: Str) -> Int {
  games.count(((_, game)) => has_finished(game, team) and shot_of(game, team) is not none)
}

spec fn recorded_mm_of(games: [(Text, Game)], team: Str) -> Int {
  games.sum(((_, game)) => {
    if has_finished(game, team) and shot_of(game, team) is some(cm) { cm.units } else { 0 }
  })
}

spec fn unrecorded_shots_of(games: [(Text, Game)], team: Str) -> Int {
  games.count(((_, game)) => has_finished(game, team) and shot_of(game, team) is none)
}

spec fn has_won_by_forfeit(game: Game, team: Str) -> Bool {
  game.card.ends.size == 0
    and game.card.conceded_by is some(side)
    and team == if side is :home { game.away } else { game.home }
}

spec fn unrecorded_forfeits_of(games: [(Text, Game)], team: Str) -> Int {
  games.count(((_, game)) => has_won_by_forfeit(game, team) and shot_of(game, team) is none)
}

spec fn credits_of(games: [(Text, Game)], team: Str) -> Int {
  if recorded_shots_of(games, team) > 0 { unrecorded_forfeits_of(games, team) } else { 0 }
}

// The mean of the team's recorded distances, to the nearest millimeter, with halves rounded up.
spec fn mean_mm_of(games: [(Text, Game)], team: Str) -> Int {
  (mm, count) = (recorded_mm_of(games, team), recorded_shots_of(games, team))
  if count == 0 { return 0 }
  if 2 * (mm % count) >= count { mm / count + 1 } else { mm / count }
}

// The finished games, with each team named by its index in `team_ids`.
spec fn results_of(games: [(Text, Game)], team_ids: [Text]) -> [Win] {
  games.filter_map(((_, game)) => result_of(game, team_ids))
}

spec fn result_of(game: Game, team_ids: [Text]) -> Win? {
  (winner, loser) = try outcome(game)
  Win {
    winner: try Size.of(try team_ids.find(winner)),
    loser: try Size.of(try team_ids.find(loser)),
  }
}

spec fn are_distinct(ids: [Text]) -> Bool {
  every a in 0..ids.size {
    every b in 0..a { ids[a] != ids[b] }
  }
}

// ## The rows

// Teams that share a rank are listed by name.
fn rows(state: State, scope: Scope) -> List<Row> {
  claim is_permutation(result, unsorted_rows(state, scope))
  claim every at in 1..result.size { result[at - 1].rank <= result[at].rank }

  unsorted_rows(state, scope).sorted_by(row => (row.rank, unicode.name_key(row.name)))
}

fn unsorted_rows(state: State, scope: Scope) -> List<Row> {
  spec games = games_in(state, scope)

  // Each team has one row, under its own name.
  claim result.map(row => row.team) == teams_in(state, scope).map(((id, _)) => id)
  claim every row in result { state.teams.row(row.team)?.name == row.name }

  // A row counts each of the team's finished games, as it is now.
  claim every row in result {
    row.wins == wins_of(games, row.team) and row.losses == losses_of(games, row.team)
  }

  claim every row in result {
    spec credits = credits_of(games, row.team)
    row.credited_draw_shots == credits
      and row.missing_draw_shots == unrecorded_shots_of(games, row.team) - credits
      and row.draw_shot_total_cm.units
        == recorded_mm_of(games, row.team) + credits * mean_mm_of(games, row.team)
  }

  // A team that was measured in some game is missing no draw shot for an opponent's absence.
  claim every row in result {
    if recorded_shots_of(games, row.team) > 0 {
      row.missing_draw_shots <= games.count(((_, game)) => {
        has_finished(game, row.team) and not has_won_by_forfeit(game, row.team)
      })
    }
  }

  // The ranks are those that the tiebreak rules give for these games and draw shots.
  claim every a in 0..result.size {
    every b in 0..result.size {
      (result[a].rank < result[b].rank) == ranking.ranks_ahead(
        results_of(games, result.map(row => row.team)),
        result.map(row => row.shots()),
        a,
        b,
      )
    }
  }

  claim every row in result { row.rank == 1 + result.count(other => other.rank < row.rank) }

  // Whatever those rules say, nobody is shown behind a team that has won fewer games.
  claim every a in result {
    every b in result {
      if a.wins > b.wins { a.rank < b.rank }
    }
  }

  teams = scope.teams(state)
  team_ids = teams.map(((id, _)) => id)
  (results, tallies) = finished_games(state, scope, team_ids)
  shots = tallies.map(tally => tally.with_credits())
  places = ranking.places(results, shots)
  unsorted = List.filled_by(teams.size, at => Row {
    rank: places[at] + 1,
    team: teams[at].0,
    name: teams[at].1.name,
    wins: results.count(game => game.winner == at),
    losses: results.count(game => game.loser == at),
    draw_shot_total_cm: Centimeters.units(shots[at].total_mm),
    missing_draw_shots: shots[at].missing,
    credited_draw_shots: tallies[at].credits(),
  })

  prove unsorted.map(row => row.team) == team_ids
  unsorted
}

fn Scope.teams(self, state: State) -> List<(Text, Team)> {
  everyone = state.teams.all().to_list()
  if self is :pool(_, members) { everyone.filter(((id, _)) => members.has(id)) } else { everyone }
}

fn Scope.game_ids(self, state: State) -> List<Text> {
  claim result == games_in(state, self).map(((id, _)) => id)

  ids = state.game_ids()
  :pool(pool, _) = self else return ids

  // This doesn't use the index, since a proof doesn't know the order of its rows.
  spec games = state.games.entries()
  var found = List<Text>()
  for done, id in ids {
    invariant found == games[..done].filter(((_, game)) => game.pool == pool).map(((key, _)) => key)

    if state.games.get(id)?.pool == pool { found.push(id) }
  }

  found
}

// The draw shots that a row shows, in the form that the ranking takes.
spec fn Row.shots(self) -> DrawShots {
  DrawShots {
    missing: Size.of(@missing_draw_shots) else 0,
    total_mm: Size.of(@draw_shot_total_cm.units) else 0,
  }
}

// Returns the results and each team's draw shots, naming each team by its index in `team_ids`.
fn finished_games(state: State, scope: Scope, team_ids: [Text]) -> (List<Win>, List<Tally>) {
  spec games = games_in(state, scope)
  proved require are_distinct(team_ids)
  claim result.0 == results_of(games, team_ids) and result.1.size == team_ids.size
  claim every at, id in team_ids {
    result.0.count(game => game.winner == at) == wins_of(games, id)
      and result.0.count(game => game.loser == at) == losses_of(games, id)
      and result.1[at].is_of(games, id)
  }

  var indexes = Map<Text, Size>()
  for at, id in team_ids {
    invariant every earlier in 0..at { indexes.get(team_ids[earlier]) == earlier }
    invariant every key, index in indexes { index < at and team_ids[index] == key }

    indexes[id] = at
  }

  var results = List<Win>(), tallies = List.filled(team_ids.size, Tally {})

  // `State.game_ids` says why this goes by the ids.
  for done, game_id in scope.game_ids(state) {
    invariant results == results_of(games[..done], team_ids) and tallies.size == team_ids.size
    invariant every at, id in team_ids {
      results.count(game => game.winner == at) == wins_of(games[..done], id)
    }

    invariant every at, id in team_ids {
      results.count(game => game.loser == at) == losses_of(games[..done], id)
    }

    invariant every at, id in team_ids { tallies[at].is_of(games[..done], id) }

    game = state.games.get(game_id) else panic("the id was just listed")
    prove identical(games[done].1, game)
    won = game.card.winner() else continue
    winner = indexes.get(game.team(won)) else panic("a table has the teams of all its games")
    loser = indexes.get(game.team(won.other())) else panic("a table has the teams of all its games")
    prove team_ids.find(game.team(won)) == winner and team_ids.find(game.team(won.other())) == loser
    prove result_of(game, team_ids) == Win { winner, loser }
    results.push(Win { winner, loser })
    tallies[winner].add(game.draw_shot(won), won_by_forfeit: game.card.is_forfeit())
    tallies[loser].add(game.draw_shot(won.other()), won_by_forfeit: false)
  }

  (results, tallies)
}

// ## A team's draw shots

// `unrecorded_forfeits` counts those of the unrecorded shots that are in games it won by forfeit.
data Tally {
  recorded: Size = 0,
  recorded_mm: Size = 0,
  unrecorded: Size = 0,
  unrecorded_forfeits: Size = 0,
}

spec fn Tally.is_of(self, games: [(Text, Game)], team: Str) -> Bool {
  @recorded == recorded_shots_of(games, team)
    and @recorded_mm == recorded_mm_of(games, team)
    and @unrecorded == unrecorded_shots_of(games, team)
    and @unrecorded_forfeits == unrecorded_forfeits_of(games, team)
}

fn Tally.add(edit self, measured: Distance?, won_by_forfeit: Bool) {
  if measured is some(cm) {
    @recorded += 1
    @recorded_mm += cm.units
  } else {
    @unrecorded += 1
    if won_by_forfeit { @unrecorded_forfeits += 1 }
  }
}

// A team with no recorded distance has no mean to be credited with.
fn Tally.credits(self) -> Size {
  if @recorded > 0 { @unrecorded_forfeits } else { 0 }
}

fn Tally.with_credits(self) -> DrawShots {
  credits = @credits()
  if credits == 0 {
    return DrawShots { missing: @unrecorded, total_mm: @recorded_mm }
  }

  mean_mm = @recorded_mm.mul_div(1, @recorded, :half_up) else never
  DrawShots { missing: @unrecorded - credits, total_mm: @recorded_mm + credits * mean_mm }
}

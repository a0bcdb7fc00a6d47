// Puts teams in order. Here a team is an index, and its place is the number of teams ahead of it,
// so tied teams share a place.
part proofs/ranking

// A finished game.
pub data Win { winner: Size, loser: Size }

// A team's draw shots in its finished games.
pub data DrawShots { missing: Size = 0, total_mm: Size = 0 }

// ## The tiebreak rules, as the claims state them

spec fn are_between(results: [Win], team_count: Int) -> Bool {
  every game in results { game.winner < team_count and game.loser < team_count }
}

spec fn games_won(results: [Win], team: Int) -> Int { results.count(game => game.winner == team) }

// A team's wins less its losses against the teams that have the same value in `levels`.
spec fn margin(results: [Win], levels: [Int], team: Int) -> Int {
  results.count(game => game.winner == team and levels.get(game.loser) == levels.get(team))
    - results.count(game => game.loser == team and levels.get(game.winner) == levels.get(team))
}

// The same, against the teams that it's level with on wins.
spec fn margin_on_wins(results: [Win], team: Int) -> Int {
  spec won = games_won(results, team)
  results.count(game => game.winner == team and games_won(results, game.loser) == won)
    - results.count(game => game.loser == team and games_won(results, game.winner) == won)
}

spec fn has_better_record(results: [Win], a: Int, b: Int) -> Bool {
  games_won(results, a) > games_won(results, b)
    or (games_won(results, a) == games_won(results, b)
      and margin_on_wins(results, a) > margin_on_wins(results, b))
}

// A team's wins less its losses against the teams in `group`.
spec fn record_in(results: [Win], group: [Int], team: Int) -> Int {
  results.count(game => game.winner == team and group.has(game.loser))
    - results.count(game => game.loser == team and group.has(game.winner))
}

// Compares two teams of a tied group by its games among itself, and then by those of ever smaller
// groups. It's positive if that puts a ahead, negative if it puts b ahead, and 0 if they stay tied.
spec fn head_to_head(results: [Win], group: [Int], a: Int, b: Int) -> Int {
  decreases group.size

  own = record_in(results, group, a)
  if own != record_in(results, group, b) { return own - record_in(results, group, b) }
  still_tied = group.filter(team => record_in(results, group, team) == own)
  if still_tied.size < group.size { head_to_head(results, still_tied, a, b) } else { 0 }
}

// Compares any two teams in the same way, by their wins and then head to head.
spec fn lead_by_games(results: [Win], team_count: Int, a: Int, b: Int) -> Int {
  won = games_won(results, a)
  if won != games_won(results, b) { return won - games_won(results, b) }
  level = range_list(0, team_count).filter(team => games_won(results, team) == won)
  head_to_head(results, level, a, b)
}

spec fn has_better_shots(a: DrawShots, b: DrawShots) -> Bool {
  a.missing < b.missing or (a.missing == b.missing and a.total_mm < b.total_mm)
}

// The whole order. Draw shots decide between just the teams that the games leave tied.
pub spec fn ranks_ahead(results: [Win], shots: [DrawShots], a: Int, b: Int) -> Bool {
  lead = lead_by_games(results, shots.size, a, b)
  lead > 0
    or (lead == 0
      and 0 <= a < shots.size
      and 0 <= b < shots.size
      and has_better_shots(shots[a], shots[b]))
}

// Whether each team's place is the number of teams ahead of it.
pub spec fn are_places(places: [Int]) -> Bool {
  every place in places { place == places.count(other => other < place) }
}

// ## Ranking

// Returns each team's place. `shots` has an item for each team.
pub fn places(results: [Win], shots: [DrawShots]) -> List<Int> {
  require results.all(game => game.winner < shots.size and game.loser < shots.size)
  claim terminates
  claim result.size == shots.size

  // No draw shot, however good, lifts a team past one with a better record.
  claim every a in 0..shots.size {
    every b in 0..shots.size {
      if has_better_record(results, a, b) { result[a] < result[b] }
    }
  }

  // This is the whole order, and teams share a place just when neither is ahead.
  claim every a in 0..shots.size {
    every b in 0..shots.size { (result[a] < result[b]) == ranks_ahead(results, shots, a, b) }
  }

  claim are_places(result)

  by_games = places_by_games(shots.size, results)
  by_missing = break_ties(by_games, shots.map(team => -team.missing))
  break_ties(by_missing, shots.map(team => -team.total_mm))
}

// Ranks by wins, and then each group of tied teams by its games among itself. If that splits the
// group, the smaller groups are compared in the same way, until no group splits.
fn places_by_games(team_count: Size, results: [Win]) -> List<Int> {
  proved require are_between(results, team_count)
  claim result.size == team_count
  claim every a in 0..team_count {
    every b in 0..team_count {
      if has_better_record(results, a, b) { result[a] < result[b] }
    }
  }

  claim every a in 0..team_count {
    every b in 0..team_count {
      (result[b] - result[a]).sign() == lead_by_games(results, team_count, a, b).sign()
    }
  }

  // Teams are left tied only if their games among themselves don't separate them.
  claim every a in 0..team_count {
    every b in 0..team_count {
      if result[a] == result[b] { margin(results, result, a) == margin(results, result, b) }
    }
  }

  by_wins = break_ties(List.filled(team_count, 0), wins(team_count, results))
  prove every team in 0..team_count {
    margin(results, by_wins, team) == margin_on_wins(results, team)
  } by {
    margins_agree(results, by_wins, team)
  }

  prove is_on_course(results, by_wins) by { wins_are_on_course(results, by_wins) }

  var so_far = break_ties(by_wins, margins_among_tied(by_wins, results))
  proof stays_on_course(results, by_wins, so_far)
  loop {
    invariant so_far.size == team_count

    // A later comparison never undoes an earlier one.
    invariant every a in 0..team_count {
      every b in 0..team_count {
        if has_better_record(results, a, b) { so_far[a] < so_far[b] }
      }
    }

    // The comparisons that are still to come will finish putting the teams in the right order.
    invariant is_on_course(results, so_far)

    // The loop ends, since a split moves some team down and none up.
    invariant are_places(so_far)
    decreases so_far.sum(place => team_count - place)

    next = break_ties(so_far, margins_among_tied(so_far, results))
    proof stays_on_course(results, so_far, next)
    if next == so_far {
      proof has_arrived(results, so_far)
      return so_far
    }

    proof split_moves_down(results, so_far, next)
    so_far = next
  }
}

fn wins(team_count: Size, results: [Win]) -> List<Int> {
  proved require are_between(results, team_count)
  claim result.size == team_count
  claim every team in 0..team_count { result[team] == games_won(results, team) }

  var counts = List.filled(team_count, 0)
  for game in results { counts[game.winner] += 1 }
  counts
}

// Each team's wins less its losses against the teams that share its place. Losses count so that a
// game that was never played is worth more than a loss and less than a win.
fn margins_among_tied(so_far: [Int], results: [Win]) -> List<Int> {
  proved require are_between(results, so_far.size)
  claim result.size == so_far.size
  claim every team in 0..so_far.size { result[team] == margin(results, so_far, team) }

  var margins = List.filled(so_far.size, 0)
  for game in results {
    if so_far[game.winner] == so_far[game.loser] {
      margins[game.winner] += 1
      margins[game.loser] -= 1
    }
  }

  margins
}

// Among teams that share a place, puts those with higher scores ahead.
fn break_ties(so_far: [Int], scores: [Int]) -> List<Int> {
  proved require scores.size == so_far.size
  claim result.size == so_far.size
  claim every a in 0..so_far.size {
    every b in 0..so_far.size {
      (result[a] < result[b])
        == (so_far[a] < so_far[b] or (so_far[a] == so_far[b] and scores[a] > scores[b]))
    }
  }

  claim are_places(result)

  teams = List.filled_by(so_far.size, team => (so_far[team], scores[team]))
  teams.map(team => teams.count(other => is_ahead(other, team)))
}

// Each has a place and a score.
fn is_ahead(a: (Int, Int), b: (Int, Int)) -> Bool { a.0 < b.0 or (a.0 == b.0 and a.1 > b.1) }

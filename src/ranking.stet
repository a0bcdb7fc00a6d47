// Puts teams in order. Here a team is an index, and its place is the number of teams ahead of it,
// so tied teams share a place.

// A finished game.
pub data Win { winner: Size, loser: Size }

// A team's draw shots in its finished games.
pub data DrawShots { missing: Size = 0, total_mm: Size = 0 }

// Returns each team's place. `shots` has an item for each team.
pub fn places(results: [Win], shots: [DrawShots]) -> List<Int> {
  by_games = places_by_games(shots.size, results)
  by_missing = break_ties(by_games, shots.map(team => -team.missing))
  break_ties(by_missing, shots.map(team => -team.total_mm))
}

// Ranks by wins, and then each group of tied teams by its games among itself. If that splits the
// group, the smaller groups are compared in the same way, until no group splits.
fn places_by_games(team_count: Size, results: [Win]) -> List<Int> {
  var so_far = break_ties(List.filled(team_count, 0), wins(team_count, results))
  loop {
    next = break_ties(so_far, margins_among_tied(so_far, results))
    if next == so_far { return so_far }
    so_far = next
  }
}

fn wins(team_count: Size, results: [Win]) -> List<Int> {
  var counts = List.filled(team_count, 0)
  for game in results { counts[game.winner] += 1 }
  counts
}

// Each team's wins less its losses against the teams that share its place. Losses count so that a
// game that was never played is worth more than a loss and less than a win.
fn margins_among_tied(so_far: [Int], results: [Win]) -> List<Int> {
  var margins = List.filled(so_far.size, 0)
  for game in results {
    if so_far[game.winner] == so_far[game.loser] {
      margins[game.winner] += 1
      margins[game.loser] -= 1
    }
  }

  margins
}

// Among teams that share a place, puts those with higher scores ahead.
fn break_ties(so_far: [Int], scores: [Int]) -> List<Int> {
  teams = List.filled_by(so_far.size, team => (so_far[team], scores[team]))
  teams.map(team => teams.count(other => is_ahead(other, team)))
}

// Each has a place and a score.
fn is_ahead(a: (Int, Int), b: (Int, Int)) -> Bool { a.0 < b.0 or (a.0 == b.0 and a.1 > b.1) }

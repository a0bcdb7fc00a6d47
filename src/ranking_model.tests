// A plain model of the ranking, which follows one team down through ever smaller groups.
import ./ranking { DrawShots, Win }

// Returns the number of teams that are ahead of this one.
pub fn model_place(team: Int, results: [Win], shots: [DrawShots]) -> Int {
  everyone = List.filled_by(shots.size, other => other)
  won = everyone.map(other => results.count(game => game.winner == other))
  level = everyone.filter(other => won[other] == won[team])
  won.count(count => count > won[team]) + model_place_in(level, team, results, shots)
}

fn model_place_in(group: [Int], team: Int, results: [Win], shots: [DrawShots]) -> Int {
  own = model_record(team, group, results)
  tied = group.filter(other => model_record(other, group, results) == own)
  if tied.size < group.size {
    ahead = group.count(other => model_record(other, group, results) > own)
    return ahead + model_place_in(tied, team, results, shots)
  }

  group.count(other => {
    (shots[other].missing, shots[other].total_mm) < (shots[team].missing, shots[team].total_mm)
  })
}

fn model_record(team: Int, group: [Int], results: [Win]) -> Int {
  results.count(game => game.winner == team and group.has(game.loser))
    - results.count(game => game.loser == team and group.has(game.winner))
}

import ./ranking_model { model_place }

// Each game is a winner and a loser, and each team has a draw-shot total.
fn places_for(games: [(Size, Size)], totals: [Size]) -> List<Int> {
  results = games.map(((winner, loser)) => Win { winner, loser })
  places(results, totals.map(total_mm => DrawShots { total_mm }))
}

test "no teams, and teams that nothing separates" {
  expect places_for([], []) == []
  expect places_for([(0, 1), (0, 2)], [0, 7, 7, 8]) == [0, 1, 1, 3]
}

test "more wins come before the games between teams" {
  expect places_for([(0, 2), (0, 2), (1, 0)], [9, 1, 0]) == [0, 1, 2]
}

test "the game between two level teams comes before their draw shots" {
  expect places_for([(0, 1), (1, 2)], [900, 1, 0]) == [0, 1, 2]
}

test "draw shots decide when level teams split their games, go in a circle or never met" {
  expect places_for([(0, 1), (1, 0)], [5, 4]) == [1, 0]
  expect places_for([(0, 1), (1, 2), (2, 0)], [5, 6, 4]) == [1, 2, 0]
  expect places_for([(0, 2), (1, 2)], [5, 4, 0]) == [1, 0, 2]
}

test "a level team that met neither of two others goes between the winner and the loser" {
  expect places_for([(0, 1), (1, 3), (2, 3)], [9, 1, 5, 0]) == [0, 2, 1, 3]
}

test "teams that are still tied are compared again on just their own games" {
  // 0 to 3 have one win each. Among those four, 1 and 2 both won one and lost one, but 1 beat 2.
  expect places_for([(0, 1), (1, 2), (2, 3), (3, 4)], [4, 3, 2, 1, 0]) == [0, 1, 2, 3, 4]
}

test "a missing draw shot doesn't count as a perfect one" {
  expect places([], [DrawShots { missing: 1 }, DrawShots { total_mm: 1_996 }]) == [1, 0]
}

// ## Against a plain model

fn expect_as_model(results: [Win], shots: [DrawShots]) {
  expect places(results, shots)
    == List.filled_by(shots.size, team => model_place(team, results, shots))
}

test "every bonspiel of five teams that meet at most once agrees with the model" {
  set_time_limit(120s)
  shots = [30, 10, 20, 10, 40].map(mm => DrawShots { total_mm: mm })
  for outcomes in 0..3.pow(10) {
    var results = List<Win>(), rest = outcomes
    for a in 0..5 {
      for b in 0..a {
        if rest % 3 == 1 { results.push(Win { winner: a, loser: b }) }
        if rest % 3 == 2 { results.push(Win { winner: b, loser: a }) }
        rest /= 3
      }
    }

    expect_as_model(results, shots)
  }
}

type OneOfEight = Int where 0 <= it < 8
type Few = Int where 0 <= it <= 2

test "bonspiels with rematches agree with the model" (
  games: List<(OneOfEight, OneOfEight)>,
  measured: [(Few, Few); 8],
) {
  results = games.filter(((a, b)) => a != b).map(((winner, loser)) => Win { winner, loser })
  expect_as_model(results, measured.map(((missing, total_mm)) => DrawShots { missing, total_mm }))
}

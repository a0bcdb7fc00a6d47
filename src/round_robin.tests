fn games_of(team_count: Size) -> Text {
  pairings(team_count).map(game => "{game.home}v{game.away}").join(" ")
}

test "the ends of the list meet first, and then the last entry moves to second place" {
  expect games_of(2) == "0v1"
  expect games_of(4) == "0v3 1v2 2v0 3v1 0v1 2v3"
}

test "an odd number of teams get a bye each" {
  expect games_of(3) == "1v2 2v0 0v1"
  expect games_of(5) == "1v4 2v3 4v0 1v2 0v3 4v2 2v0 3v1 0v1 3v4"
}

test "in a pool of any size, every two teams meet once, and share home games evenly" {
  team_count = Size(each(2..=24))
  games = pairings(team_count)
  expect games.size == team_count * (team_count - 1) / 2
  for team in 0..team_count {
    for other in 0..team {
      expect games.count(game => [game.home, game.away].sorted() == [other, team]) == 1
    }

    (home, away) = (games.count(game => game.home == team), games.count(game => game.away == team))
    expect (home - away).abs() <= 1
  }
}

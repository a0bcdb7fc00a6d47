fn card_of(scheduled_ends: ScheduledEnds, scores: [(Points, Points)]) -> Card {
  Card { scheduled_ends, ends: scores.map(((home, away)) => End { home, away }) }
}

test "an end may be blank, but both teams can't score in it" {
  (home, away) = (each(-1..=9), each(-1..=9))
  end = json.try_decode<End>(json.object().put("home", home).put("away", away).finish())
  expect (end is not none) == (min(home, away) == 0 and max(home, away) <= 8)
}

test "the higher total wins once the scheduled ends are played" {
  expect card_of(3, [(8, 0), (8, 0)]).winner() is none
  expect card_of(3, [(1, 0), (1, 0), (0, 3)]).winner() == :away
  expect card_of(3, [(1, 0), (0, 0), (0, 0)]).winner() == :home
}

test "level teams play extra ends until one of them scores" {
  expect card_of(2, [(1, 0), (0, 1)]).winner() is none
  expect card_of(2, [(1, 0), (0, 1), (0, 0)]).winner() is none
  expect card_of(2, [(1, 0), (0, 1), (0, 0), (0, 1)]).winner() == :away
}

test "a team that concedes loses, even if it's ahead" {
  expect Card { ..card_of(8, [(5, 0)]), conceded_by: :home }.winner() == :away
}

test "there's no extra end after the game is decided" {
  expect card_of(2, []).stops_when_decided()
  expect card_of(2, [(1, 0), (0, 1), (0, 0), (0, 1)]).stops_when_decided()
  expect not card_of(2, [(2, 0), (0, 1), (0, 1)]).stops_when_decided()
  expect not card_of(1, [(0, 0), (0, 1), (2, 0)]).stops_when_decided()
}

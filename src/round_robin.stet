// Who plays whom in a pool, and in what order. Here a team is its position in the pool's list.

pub data Pairing { home: Size, away: Size }

// Returns a game for every two teams, round by round.
pub fn pairings(team_count: Size) -> List<Pairing> {
  // If the number of teams is odd, the entry `team_count` is the bye.
  var entries = List.filled_by(team_count.round_up(2), at => Size(at)), games = List<Pairing>()
  for _ in 1..entries.size {
    for at in 0..entries.size / 2 {
      (one, other) = (entries[at], entries[entries.size - 1 - at])
      if one < team_count and other < team_count { games.push(pairing_of(one, other)) }
    }

    last = entries.remove(entries.size - 1)
    entries.insert(1, last)
  }

  games
}

fn pairing_of(one: Size, other: Size) -> Pairing {
  (earlier, later) = (min(one, other), max(one, other))
  if (later - earlier) % 2 == 1 {
    Pairing { home: earlier, away: later }
  } else {
    Pairing { home: later, away: earlier }
  }
}

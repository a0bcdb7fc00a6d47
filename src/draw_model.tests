// A plain model of a pool's draw. Teams and sheets are numbers, and times are whole hours.

pub data Placed { home: Int, away: Int, sheet: Int, start: Int, hours: Int }
pub data Wish { teams: List<Int>, sheets: List<Int>, starts: List<Int>, hours: Int, rest: Int }

// Returns none if the pool doesn't fit around the other games.
pub fn model_draw(wish: Wish, others: [Placed]) -> List<Placed>? {
  var drawn = List<Placed>()
  for (home, away) in model_pairings(wish.teams) {
    var best: Placed? = none
    for start in wish.starts.sorted() {
      for sheet in wish.sheets {
        game = Placed { home, away, sheet, start, hours: wish.hours }
        if (others + drawn).any(other => is_in_the_way(other, game, wish.rest)) { continue }
        if best is some(found) and sheet_use(found, drawn) <= sheet_use(game, drawn) { continue }
        best = game
      }

      if best is not none { break }
    }

    drawn.push(try best)
  }

  drawn
}

fn model_pairings(teams: [Int]) -> List<(Int, Int)> {
  var entries: List<Int?> = teams.map(team => some(team)), games = List<(Int, Int)>()
  if teams.size % 2 == 1 { entries.push(none) }
  for _ in 1..entries.size {
    for at, entry in entries[..entries.size / 2] {
      (some(one), some(other)) = (entry, entries.reversed()[at]) else continue
      [earlier, later] = teams.filter(team => team == one or team == other) else never
      is_odd = teams.find(earlier).map(it => it % 2) != teams.find(later).map(it => it % 2)
      games.push(if is_odd { (earlier, later) } else { (later, earlier) })
    }

    entries = entries[..1] + entries.last_items(1) + entries[1..entries.size - 1]
  }

  games
}

fn Placed.has(self, team: Int) -> Bool { team == @home or team == @away }

// Whether the other game is on in any hour of this one, or of the margin on each side of it.
fn is_within(margin: Int, game: Placed, other: Placed) -> Bool {
  any hour in game.start - margin..game.start + game.hours + margin {
    other.start <= hour < other.start + other.hours
  }
}

fn is_in_the_way(other: Placed, game: Placed, rest: Int) -> Bool {
  (other.sheet == game.sheet and is_within(0, game, other))
    or ((other.has(game.home) or other.has(game.away)) and is_within(rest, game, other))
}

fn sheet_use(game: Placed, drawn: [Placed]) -> Int {
  drawn
    .filter(other => other.sheet == game.sheet)
    .sum(other => Int(other.has(game.home)) + Int(other.has(game.away)))
}

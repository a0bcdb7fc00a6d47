// A double booking is two uncanceled games that need a sheet or a team at once. Each kind of
// request has its own search for one, since they ask different questions:
// - Adding or moving a game searches around that one by the indexes, and reads only its neighbors.
// - A delay may move 10,000 games, which is too many to search around one by one. So it makes one
//   pass over all the games, once they've moved.
// - A pool's draw has to find free slots, and not just test one. It keeps its own record of them in
//   draw.stet, and is proved against the definition here.
import error
import ./event { Fixture }
import ./game { Game }
import ./slot { max_minutes, Slot }
import ./state { State }

// ## What a double booking is, as the claims state it

// Whether a sheet or a team would be needed for both games at once.
pub spec fn is_double_booking(one: Fixture, other: Fixture) -> Bool {
  one.slot.overlaps(other.slot)
    and (one.slot.sheet_key() == other.slot.sheet_key()
      or one.home == other.home
      or one.home == other.away
      or one.away == other.home
      or one.away == other.away)
}

spec fn uncanceled(state: State, id: Text) -> Game? {
  if state.games.row(id) is some(game) and not game.is_canceled { game } else { none }
}

// Whether two uncanceled games need a sheet or a team at once.
pub spec fn has_double_booking(state: State) -> Bool {
  any id: Text, other_id: Text {
    id != other_id
      and uncanceled(state, id) is some(one)
      and uncanceled(state, other_id) is some(other)
      and is_double_booking(one.fixture(), other.fixture())
  }
}

// ## The refusals

fn sheet_busy() -> error.Error {
  error.conflict("Another game has that sheet then.", code: "sheet_busy")
}

fn team_busy() -> error.Error {
  error.conflict("One of the teams has another game then.", code: "team_busy")
}

// ## The search around one game

// Fails if another game has this one's sheet, or one of its teams, for any of its time.
pub fn check_is_free(state: State, id: Str, game: Game) {
  // Only a game that starts between these times can overlap this one. The search includes them
  // both, since they may have been clamped to the first or the last time that there is.
  (earliest, latest) = (game.slot.starts_at - 1m * max_minutes, game.slot.ends_at())

  sheet = game.slot.sheet_key()
  on_sheet =
    state.games.all_by(it => it.sheet_booking).from((sheet, earliest)).through((sheet, latest))
  if clashes(id, game.slot, on_sheet.to_list()) { fail sheet_busy() }

  for team in [game.home, game.away] {
    of_team =
      state.games.all_by(it => it.team_booking).from((team, earliest)).through((team, latest))
    if clashes(id, game.slot, of_team.to_list()) { fail team_busy() }
  }
}

fn clashes(id: Str, slot: Slot, booked: [(Text, Game)]) -> Bool {
  booked.any(((other_id, other)) => other_id != id and other.slot.overlaps(slot))
}

// ## The search of all the games

// Fails if any two games need a sheet or a team at once.
pub fn check_all_are_free(state: State) {
  claim fails == has_double_booking(state)

  if has_clash_over(:sheet, state) { fail sheet_busy() }
  if has_clash_over(:team, state) { fail team_busy() }
}

// What two games can't share.
type Resource = sheet | team

// A game's hold on a sheet or a team. `game` is its id, and `key` is the sheet's key or the team's
// id.
data Booking { game: Text, key: Text, slot: Slot }

// Whether the game needs the sheet or the team that has this key.
spec fn needs(game: Game, resource: Resource, key: Text) -> Bool {
  match resource {
    :sheet => key == game.slot.sheet_key()
    :team => key == game.home or key == game.away
  }
}

fn has_clash_over(resource: Resource, state: State) -> Bool {
  claim result == any id: Text, other_id: Text {
    id != other_id
      and uncanceled(state, id) is some(one)
      and uncanceled(state, other_id) is some(other)
      and one.slot.overlaps(other.slot)
      and match resource {
        :sheet => needs(other, :sheet, one.slot.sheet_key())
        :team => needs(other, :team, one.home) or needs(other, :team, one.away)
      }
  }

  ids = state.game_ids()
  var bookings = List<Booking>()
  for done, id in ids {
    invariant every booking in bookings {
      uncanceled(state, booking.game) is some(its)
        and booking.slot == its.slot
        and needs(its, resource, booking.key)
    }

    invariant every earlier in ids[..done] {
      every key: Text {
        if uncanceled(state, earlier) is some(its) and needs(its, resource, key) {
          bookings.has(Booking { game: earlier, key, slot: its.slot })
        }
      }
    }

    game = state.games.get(id) else panic("the id was just listed")
    if game.is_canceled { continue }
    match resource {
      :sheet => bookings.push(Booking { game: id, key: game.slot.sheet_key(), slot: game.slot })
      :team => {
        bookings.push(Booking { game: id, key: game.home, slot: game.slot })
        bookings.push(Booking { game: id, key: game.away, slot: game.slot })
      }
    }
  }

  has_clash(bookings)
}

// If any two of a key's bookings overlap, then so do two that start one after the other.
fn has_clash(bookings: [Booking]) -> Bool {
  claim result == any one in bookings {
    any other in bookings { one.clashes_with(other) }
  }

  by_time = bookings.sorted_by(it => it.slot.starts_at)
  var latest = Map<Text, Booking>()
  for done, booking in by_time {
    invariant every key, last in latest { last.key == key and by_time[..done].has(last) }
    invariant every one in by_time[..done] {
      latest.get(one.key) is some(last) and one.slot.starts_at <= last.slot.starts_at
    }

    invariant every one in by_time[..done] {
      every other in by_time[..done] { not one.clashes_with(other) }
    }

    if latest.get(booking.key) is some(previous) and previous.clashes_with(booking) { return true }
    latest[booking.key] = booking
  }

  false
}

fn Booking.clashes_with(self, other: Booking) -> Bool {
  self != other and @key == other.key and @slot.overlaps(other.slot)
}

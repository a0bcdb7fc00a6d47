// Finds a double booking among all the games at once. A delay may move 10,000, which is too many to
// search around one by one.
import ./draw
import ./game { Game }
import ./slot { Slot }
import ./state { State }

// A game's hold on a sheet or a team. `game` is its id, and `key` is the sheet's key or the team's
// id.
data Booking { game: Text, key: Text, slot: Slot }

spec fn uncanceled(state: State, id: Text) -> Game? {
  if state.games.row(id) is some(game) and not game.is_canceled { game } else { none }
}

// Whether two uncanceled games need a sheet or a team at once.
pub spec fn has_double_booking(state: State) -> Bool {
  any id: Text, other_id: Text {
    id != other_id
      and uncanceled(state, id) is some(one)
      and uncanceled(state, other_id) is some(other)
      and draw.is_double_booking(one.fixture(), other.fixture())
  }
}

pub fn has_sheet_clash(state: State) -> Bool {
  claim result == any id: Text, other_id: Text {
    id != other_id
      and uncanceled(state, id) is some(one)
      and uncanceled(state, other_id) is some(other)
      and one.slot.overlaps(other.slot)
      and one.slot.sheet_key() == other.slot.sheet_key()
  }

  ids = state.games.all().keys()
  var bookings = List<Booking>()
  for done, id in ids {
    invariant every booking in bookings {
      uncanceled(state, booking.game) is some(its)
        and booking.slot == its.slot
        and booking.key == its.slot.sheet_key()
    }

    invariant every earlier in ids[..done] {
      if uncanceled(state, earlier) is some(its) {
        bookings.has(Booking { game: earlier, key: its.slot.sheet_key(), slot: its.slot })
      }
    }

    game = state.games.get(id) else panic("the key was just listed")
    if game.is_canceled { continue }
    bookings.push(Booking { game: id, key: game.slot.sheet_key(), slot: game.slot })
  }

  has_clash(bookings)
}

pub fn has_team_clash(state: State) -> Bool {
  claim result == any id: Text, other_id: Text {
    id != other_id
      and uncanceled(state, id) is some(one)
      and uncanceled(state, other_id) is some(other)
      and one.slot.overlaps(other.slot)
      and (one.home == other.home
        or one.home == other.away
        or one.away == other.home
        or one.away == other.away)
  }

  ids = state.games.all().keys()
  var bookings = List<Booking>()
  for done, id in ids {
    invariant every booking in bookings {
      uncanceled(state, booking.game) is some(its)
        and booking.slot == its.slot
        and (booking.key == its.home or booking.key == its.away)
    }

    invariant every earlier in ids[..done] {
      if uncanceled(state, earlier) is some(its) {
        bookings.has(Booking { game: earlier, key: its.home, slot: its.slot })
          and bookings.has(Booking { game: earlier, key: its.away, slot: its.slot })
      }
    }

    game = state.games.get(id) else panic("the key was just listed")
    if game.is_canceled { continue }
    bookings.push(Booking { game: id, key: game.home, slot: game.slot })
    bookings.push(Booking { game: id, key: game.away, slot: game.slot })
  }

  has_clash(bookings)
}

// If any two of a key's bookings overlap, then so do two that start one after the other.
fn has_clash(bookings: [Booking]) -> Bool {
  claim result == any one in bookings {
    any other in bookings { one.clashes_with(other) }
  }

  by_time = bookings.sorted_by(it => it.slot.starts_at)
  var latest = Map<Text, Booking>()
  for done, booking in by_time {
    invariant every key, last in latest { last.key == key and by_time[..done].has(last) }
    invariant every one in by_time[..done] {
      latest.get(one.key) is some(last) and one.slot.starts_at <= last.slot.starts_at
    }

    invariant every one in by_time[..done] {
      every other in by_time[..done] { not one.clashes_with(other) }
    }

    if latest.get(booking.key) is some(previous) and previous.clashes_with(booking) { return true }
    latest[booking.key] = booking
  }

  false
}

fn Booking.clashes_with(self, other: Booking) -> Bool {
  self != other and @key == other.key and @slot.overlaps(other.slot)
}

// Finds a double booking among all the games at once. A delay may move 10,000, which is too many to
// search around one by one.
import ./slot { Slot }
import ./state { State }

// A game's hold on a sheet or a team. `game` is its id, and `key` is the sheet's key or the team's
// id.
data Booking { game: Text, key: Text, slot: Slot }

pub fn has_sheet_clash(state: State) -> Bool {
  var bookings = List<Booking>()
  for id in state.games.all().keys() {
    game = state.games.get(id) else panic("the key was just listed")
    if game.is_canceled { continue }
    bookings.push(Booking { game: id, key: game.slot.sheet_key(), slot: game.slot })
  }

  has_clash(bookings)
}

pub fn has_team_clash(state: State) -> Bool {
  var bookings = List<Booking>()
  for id in state.games.all().keys() {
    game = state.games.get(id) else panic("the key was just listed")
    if game.is_canceled { continue }
    bookings.push(Booking { game: id, key: game.home, slot: game.slot })
    bookings.push(Booking { game: id, key: game.away, slot: game.slot })
  }

  has_clash(bookings)
}

// If any two of a key's bookings overlap, then so do two that start one after the other.
fn has_clash(bookings: [Booking]) -> Bool {
  var latest = Map<Text, Booking>()
  for booking in bookings.sorted_by(it => it.slot.starts_at) {
    if latest.get(booking.key) is some(previous) and previous.clashes_with(booking) { return true }
    latest[booking.key] = booking
  }

  false
}

fn Booking.clashes_with(self, other: Booking) -> Bool {
  self != other and @key == other.key and @slot.overlaps(other.slot)
}

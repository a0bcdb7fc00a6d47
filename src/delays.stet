// The route that pushes games back when play runs late.
part proofs/delays

import error
import json { Json }
import server/http { Request, Response }
import server/saved_state { Tx }
import server/verbs { Verbs }
import ./access { Organizer }
import ./bookings
import ./changes
import ./game { Game }
import ./slot { Slot }
import ./state { database, organizer_level, State }

pub fn add_routes(edit router: http.Router<Text>) {
  // Moving 10,000 games takes about a second, which is all that a change gets by default.
  router.with(http.Options { cpu: 10s }, group => group.write("POST /delays", delay_games))
}

type DelayMinutes = Int where 1 <= it <= 1_440

data Delay { from: Moment, until: Moment, minutes: DelayMinutes }
  where from < until, "until must be later than from"

Delay is Json

data Delayed is Json { moved: Int }

// This is one change, so if any of the games can't be moved, none is.
fn delay_games(organizer: Organizer, request: Request, delay: Delay) -> Response {
  database.write(request, organizer.caller, (state, tx) => {
    access.check_organizer(tx)
    http.json_of(200, Delayed { moved: move_games(edit state, tx, delay) })
  })
}

// Moves the games that the delay takes, and returns how many there were.
fn move_games(edit state: State, tx: Tx, delay: Delay) -> Int {
  require tx.role == organizer_level
  claim if succeeds {
    every id: Text { delay.is_done_to(id, old state, state, tx) }
  }

  claim if succeeds { changes.has_only_new_records(old state, state) }

  // Nobody arrives to find their sheet taken, or their opponent playing someone else.
  claim if succeeds { not bookings.has_double_booking(state) }

  ids = state.game_ids()
  var moved = 0
  for done, id in ids {
    invariant changes.has_only_new_records(old state, state)
    invariant every other: Text {
      if ids[..done].has(other) {
        delay.is_done_to(other, old state, state, tx)
      } else {
        identical(state.games.row(other), (old state).games.row(other))
      }
    }

    game = state.games.get(id) else panic("the id was just listed")
    if is_delayable(game) and delay.from <= game.slot.starts_at < delay.until {
      _ = changes.record(edit state, tx, id, :moved(delayed(game.slot, delay.minutes)))
      moved += 1
    }
  }

  // This waits until they've all moved, since a game may take the slot that another leaves.
  bookings.check_all_are_free(state)
  moved
}

// A forfeit still holds its slot, since an umpire may reopen it, so it has to move with the others.
fn is_delayable(game: Game) -> Bool { game.status() is :scheduled or game.card.is_forfeit() }

fn delayed(slot: Slot, minutes: DelayMinutes) -> Slot {
  // Adding a Duration would stop at the last time that there is, and move the game by too little.
  starts_at = Moment.checked_from_micros(slot.starts_at.micros() + (1m * minutes).micros())
    else fail error.conflict("A game can't start that late.", code: "time_out_of_range")

  Slot { ..slot, starts_at }
}

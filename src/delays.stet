// The route that pushes games back when play runs late.
import error
import json { Json }
import server/http { Request, Response }
import server/saved_state { Tx }
import server/verbs { Verbs }
import ./access { Organizer }
import ./history
import ./schedule
import ./slot { Slot }
import ./state { database, State }

pub fn add_routes(edit router: http.Router<Text>) { router.write("POST /delays", delay_games) }

type DelayMinutes = Int where 1 <= it <= 1_440

data Delay { from: Moment, until: Moment, minutes: DelayMinutes }
  where from < until, "until must be later than from"

Delay is Json

data Delayed is Json { moved: Int }

// This is one change, so if any of the games can't be moved, none is.
fn delay_games(organizer: Organizer, request: Request, delay: Delay) -> Response {
  database.write(request, organizer.caller, (state, tx) => {
    access.check_organizer(tx)
    moved = move_games(edit state, tx, delay)

    // This waits until they've all moved, since a game may take the slot that another leaves.
    for id in moved {
      schedule.check_is_free(state, id, state.games.get(id) else panic("it was just moved"))
    }

    http.json_of(200, Delayed { moved: moved.size })
  })
}

// Moves the games that the delay takes, and returns their ids, earliest first.
fn move_games(edit state: State, tx: Tx, delay: Delay) -> List<Text> {
  ids = taken_games(state, delay)
  for id in ids {
    game = state.games.get(id) else panic("the key was just listed")
    _ = history.record(edit state, tx, id, :moved(delayed(game.slot, delay.minutes)))
  }

  ids
}

fn taken_games(state: State, delay: Delay) -> List<Text> {
  state.games
    .all_by(it => it.starts_at)
    .from(delay.from)
    .before(delay.until)
    .keys()
    .filter(id => state.games.get(id)?.status() == :scheduled)
}

fn delayed(slot: Slot, minutes: DelayMinutes) -> Slot {
  // Adding a Duration would stop at the last time that there is, and move the game by too little.
  starts_at = Moment.checked_from_micros(slot.starts_at.micros() + (1m * minutes).micros())
    else fail error.conflict("A game can't start that late.", code: "time_out_of_range")

  Slot { ..slot, starts_at }
}

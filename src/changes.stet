// Every change to a game goes through here, and is saved along with its record in the history.
part proofs/changes

import error
import server/http { Request, Response, SignedIn }
import server/saved_state { Tx }
import ./access
import ./card { Card }
import ./event { Event, Fixture }
import ./game { Game }
import ./roles { Actor, Role }
import ./state { database, organizer_level, Record, State }
import ./views

// Saves a new game, and its first event.
pub fn begin(edit state: State, tx: Tx, id: Str, fixture: Fixture) -> Game {
  access.check_organizer(tx)
  by = state.actor(tx.user_id, tx.role)
  game = Game(fixture)
  state.games.insert(id, game)
  state.history.insert((id, game.revision), Record { at: tx.now, by, event: :scheduled(fixture) })
  game
}

// Whether each of the game's events after this revision is one that can't make a correction stale.
spec fn is_card_left_alone(state: State, id: Str, revision: Int) -> Bool {
  every later: Int {
    if later > revision and state.history.row((id, later)) is some(record) {
      record.event is :end_entered(_)
        | :conceded
        | :withdrawn
        | :disputed(_)
        | :ruled(_)
        | :draw_shot_recorded(_)
        | :draw_shot_removed(_)
        | :moved(_)
    }
  }
}

// Applies an event as whoever the change is for, and saves it.
pub fn record(edit state: State, tx: Tx, id: Str, event: Event) -> Game {
  // The event that's recorded is the one that was sent, so by `State.rules` it's what was done.
  claim if succeeds {
    state.games.row(id) == result and state.history.row((id, result.revision))?.event == event
  }

  // It's accepted just when the game, as it was stored, should take it from this person.
  spec role = if tx.role == organizer_level {
    Role.organizer
  } else {
    (old state).people.row(tx.user_id)?.role
  }

  claim succeeds
    == (role is some(by)
      and (old state).games.row(id) is some(was)
      and was.should_accept(
        by,
        event,
        is_stale: event is :corrected(correction) and (old state).is_stale(id, correction.revision),
      ))

  // An umpire who has seen the card can correct it, whatever else has been done since.
  claim if role == :umpire
      and event is :corrected(correction)
      and (old state).games.row(id) is some(was)
      and not was.is_canceled
      and Card { ..was.card, ends: correction.ends }.stops_when_decided()
      and 1 <= correction.revision <= was.revision
      and is_card_left_alone(old state, id, correction.revision) {
    succeeds
  }

  by = state.actor(tx.user_id, tx.role)
  var game = error.found(state.games.get(id))
  is_stale = event is :corrected(sent) and state.is_stale(id, sent.revision)
  game.apply(by.role, event, is_stale) catch refusal { fail refusal.error() }
  state.games.put(id, game)
  state.history.insert((id, game.revision), Record { at: tx.now, by, event })
  game
}

// Handles a request that's just one event, and responds with the game as it then is.
pub fn submit(caller: SignedIn<Text>, request: Request, id: Str, event: Event) -> Response {
  database.write(request, caller, (state, tx) => {
    game = record(edit state, tx, id, event)
    http.json_of(200, views.of_game(state, id, game))
  })
}

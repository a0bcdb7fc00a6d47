// The routes for the schedule: which teams play, where and when.
import error
import format
import json { Json }
import server/http { Created, Reply, Request, Response, SignedIn }
import server/verbs { Verbs }
import ./access { Organizer }
import ./bookings
import ./changes
import ./event { Fixture }
import ./game { Game }
import ./paging { Page, Wanted }
import ./pools
import ./slot { Minutes, Sheet, Slot }
import ./state { database }
import ./views { GameView }

pub fn add_routes(edit router: http.Router<Text>) {
  router.read("GET /games", list_games)
  router.read("GET /games/:id", show_game)
  router.write("POST /games", add_game)
  router.write("PUT /games/:id/slot", move_game)
  router.write("POST /games/:id/cancel", cancel_game)
}

data Search is http.Query { team: Text?, pool: Text?, disputed: Bool?, paging: format.Flat<Wanted> }

fn Search.matches(self, game: Game) -> Bool {
  if @team is some(team) and team != game.home and team != game.away { return false }
  if @pool is not none and @pool != game.pool { return false }
  @disputed is none or @disputed == (game.open_disputes.size > 0)
}

fn list_games(_: SignedIn<Text>, request: Request, search: Search) -> Page<GameView> {
  wanted = search.paging.value
  database.read(request, state => {
    page = state.games.all_by(it => it.starts_at).page(wanted.from, wanted.limit, (id, game) => {
      if search.matches(game) { views.of_game(state, id, game) } else { none }
    })

    Page { items: page.items, next: page.next }
  })
}

fn show_game(_: SignedIn<Text>, request: Request, id: Str) -> GameView {
  database.read(request, state => views.of_game(state, id, error.found(state.games.get(id))))
}

fn add_game(organizer: Organizer, request: Request, fixture: Fixture) -> Response {
  database.write(request, organizer.caller, (state, tx) => {
    _ = error.check_field("home", state.teams.get(fixture.home), "must be a team's id")
    _ = error.check_field("away", state.teams.get(fixture.away), "must be a team's id")
    if fixture.pool is some(pool) { pools.check_takes(state, pool, fixture) }
    id = tx.new_id()
    game = changes.begin(edit state, tx, id, fixture)
    bookings.check_is_free(state, id, game)
    Created(views.of_game(state, id, game)).respond()
  })
}

// Without `minutes`, the game keeps its length.
data Move { sheet: Sheet, starts_at: Moment, minutes: Minutes? }
Move is Json { null_is_none = false }

fn move_game(organizer: Organizer, request: Request, id: Str, move: Move) -> Response {
  database.write(request, organizer.caller, (state, tx) => {
    minutes = move.minutes else error.found(state.games.get(id)).slot.minutes
    slot = Slot { sheet: move.sheet, starts_at: move.starts_at, minutes }
    game = changes.record(edit state, tx, id, :moved(slot))
    bookings.check_is_free(state, id, game)
    http.json_of(200, views.of_game(state, id, game))
  })
}

fn cancel_game(organizer: Organizer, request: Request, id: Str) -> Response {
  changes.submit(organizer.caller, request, id, :canceled)
}

// The routes for pools, in each of which every two teams have one game.
import error
import format
import json { Json }
import server/http { Created, Reply, Request, Response, SignedIn }
import server/verbs { Verbs }
import ./access { Organizer }
import ./draw { Plan }
import ./event { Fixture }
import ./history
import ./paging { Page, Wanted }
import ./schedule
import ./state { database, Name, Pool, State }

pub fn add_routes(edit router: http.Router<Text>) {
  router.read("GET /pools", list_pools)
  router.read("GET /pools/:id", show_pool)
  router.write("POST /pools", add_pool)
  router.write("POST /pools/:id/cancel", cancel_pool)
}

data PoolView is Json { id: Text, name: Text, teams: List<Text>, canceled: Bool }

fn view(id: Str, pool: Pool) -> PoolView {
  PoolView { id, name: pool.name, teams: pool.teams, canceled: pool.is_canceled }
}

fn list_pools(_: SignedIn<Text>, request: Request, wanted: Wanted) -> Page<PoolView> {
  database.read(request, state => {
    page = state.pools.all().page(wanted.from, wanted.limit, (id, pool) => view(id, pool))
    Page { items: page.items, next: page.next }
  })
}

fn show_pool(_: SignedIn<Text>, request: Request, id: Str) -> PoolView {
  database.read(request, state => view(id, error.found(state.pools.get(id))))
}

data NewPool is Json { name: Name, plan: format.Flat<Plan> }

// The pool and all its games are one change, so they're saved together or not at all.
fn add_pool(organizer: Organizer, request: Request, new: NewPool) -> Response {
  plan = new.plan.value
  database.write(request, organizer.caller, (state, tx) => {
    access.check_organizer(tx)
    for team in plan.teams {
      _ = error.check_field("teams", state.teams.get(team), "must be teams' ids")
    }

    (id, pool) = (tx.new_id(), Pool { name: new.name, teams: plan.teams })
    if state.pools.has_conflict(id, pool) {
      fail error.conflict("Another pool has that name.", code: "name_taken")
    }

    fixtures = draw.fixtures(plan, booked(state))
      else fail error.conflict("One of the games finds no time.", code: "draw_does_not_fit")

    state.pools.insert(id, pool)
    for fixture in fixtures {
      game_id = tx.new_id()
      _ = history.begin(edit state, tx, game_id, Fixture { ..fixture, pool: id })
    }

    Created(view(id, pool)).respond()
  })
}

fn booked(state: State) -> List<Fixture> {
  var fixtures = List<Fixture>()
  for row in state.games.all() {
    game = row.value()
    if not game.is_canceled { fixtures.push(game.fixture()) }
  }

  fixtures
}

// This is one change too, so if any of the games refuses, none is canceled.
fn cancel_pool(organizer: Organizer, request: Request, id: Str) -> Response {
  database.write(request, organizer.caller, (state, tx) => {
    access.check_organizer(tx)
    var pool = error.found(state.pools.get(id))
    schedule.check_is_open(pool)
    for game_id in state.games.all_with_key(it => it.pool, id).keys() {
      if state.games.get(game_id)?.is_canceled == false {
        _ = history.record(edit state, tx, game_id, :canceled)
      }
    }

    pool.is_canceled = true
    state.pools.put(id, pool)
    http.json_of(200, view(id, pool))
  })
}

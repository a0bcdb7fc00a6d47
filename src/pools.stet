// The routes for pools, in each of which every two teams have one game.
part proofs/pools

import error
import format
import json { Json }
import server/http { Created, Reply, Request, Response, SignedIn }
import server/saved_state { Tx }
import server/verbs { Verbs }
import ./access { Organizer }
import ./changes
import ./draw { Plan }
import ./event { Event, Fixture }
import ./game { Game }
import ./paging { Page, Wanted }
import ./state { database, Name, organizer_level, pairing_key, Pool, State }

pub fn add_routes(edit router: http.Router<Text>) {
  router.read("GET /pools", list_pools)
  router.read("GET /pools/:id", show_pool)
  router.write("POST /pools", add_pool)
  router.write("POST /pools/:id/cancel", cancel_pool)
}

data PoolView is Json { id: Text, name: Text, teams: List<Text>, canceled: Bool }

fn view(id: Str, pool: Pool) -> PoolView {
  PoolView { id, name: pool.name, teams: pool.teams, canceled: pool.is_canceled }
}

fn list_pools(_: SignedIn<Text>, request: Request, wanted: Wanted) -> Page<PoolView> {
  database.read(request, state => {
    page = state.pools.all().page(wanted.from, wanted.limit, (id, pool) => view(id, pool))
    Page { items: page.items, next: page.next }
  })
}

fn show_pool(_: SignedIn<Text>, request: Request, id: Str) -> PoolView {
  database.read(request, state => view(id, error.found(state.pools.get(id))))
}

data NewPool is Json { name: Name, plan: format.Flat<Plan> }

// The pool and all its games are one change, so they're saved together or not at all.
fn add_pool(organizer: Organizer, request: Request, new: NewPool) -> Response {
  plan = new.plan.value
  database.write(request, organizer.caller, (state, tx) => {
    access.check_organizer(tx)
    for done, team in plan.teams {
      invariant every earlier in plan.teams[..done] { state.teams.row(earlier) is not none }

      _ = error.check_field("teams", state.teams.get(team), "must be teams' ids")
    }

    (id, pool) = (tx.new_id(), Pool { name: new.name, teams: plan.teams })
    if state.pools.has_conflict(id, pool) {
      fail error.conflict("Another pool has that name.", code: "name_taken")
    }

    fixtures = draw.fixtures(plan, booked(state))
      else fail error.conflict("One of the games finds no time.", code: "draw_does_not_fit")

    state.pools.insert(id, pool)
    save_games(edit state, edit tx, id, fixtures)
    Created(view(id, pool)).respond()
  })
}

fn booked(state: State) -> List<Fixture> {
  claim result == state.games.entries()
    .filter(((_, game)) => not game.is_canceled)
    .map(((_, game)) => game.fixture())

  var fixtures = List<Fixture>()
  for id in state.game_ids() {
    game = state.games.get(id) else panic("the id was just listed")
    if not game.is_canceled { fixtures.push(game.fixture()) }
  }

  fixtures
}

fn save_games(edit state: State, edit tx: Tx, pool: Text, fixtures: [Fixture]) {
  claim if succeeds { has_added(old state, state, tx, pool, fixtures) }

  for fixture in fixtures {
    invariant has_added(old state, state, tx, pool, fixtures)

    id = tx.new_id()
    _ = changes.begin(edit state, tx, id, Fixture { ..fixture, pool })
  }
}

// This is one change too, so if any of the games refuses, none is canceled.
fn cancel_pool(organizer: Organizer, request: Request, id: Str) -> Response {
  database.write(request, organizer.caller, (state, tx) => {
    access.check_organizer(tx)
    var pool = error.found(state.pools.get(id))
    check_is_open(pool)
    cancel_games(edit state, tx, state.games.all_with_key(it => it.pool, id).keys())
    pool.is_canceled = true
    state.pools.put(id, pool)
    http.json_of(200, view(id, pool))
  })
}

fn cancel_games(edit state: State, tx: Tx, ids: [Text]) {
  require tx.role == organizer_level
  claim if succeeds { has_canceled(old state, state, tx) }

  for id in ids {
    invariant has_canceled(old state, state, tx)

    if state.games.get(id)?.is_canceled == false {
      _ = changes.record(edit state, tx, id, :canceled)
    }
  }
}

// Fails unless this game may be added to the pool, in place of a canceled one.
pub fn check_takes(state: State, id: Str, fixture: Fixture) {
  pool = error.check_field("pool", state.pools.get(id), "must be a pool's id")
  _ = error.check_field("home", pool.teams.find(fixture.home), "must be in the pool")
  _ = error.check_field("away", pool.teams.find(fixture.away), "must be in the pool")
  check_is_open(pool)
  if state.games.count_by(it => it.pairing, pairing_key(id, fixture.home, fixture.away)) > 0 {
    fail error.conflict("The teams already have a game in that pool.", code: "already_paired")
  }
}

fn check_is_open(pool: Pool) {
  if pool.is_canceled {
    fail error.conflict("The pool has been canceled.", code: "pool_canceled")
  }
}

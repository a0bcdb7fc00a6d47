// These tests try every route of the real server at once. The tests of each subject are in scenes/.
import server/access_test { Customer }
import server/request_search
import server/scenarios
import ./scenes/helpers {
  add_person, add_team, at_hours, at_time, book, DelayRequest, game_path, listed_games, Match,
  organizer, PoolRequest, slot_at, with_server,
}

// The tools below start from these requests, so they have each kind of event.
fn set_up_club(name: Str) -> Customer {
  (home, away, idle) = (add_team("{name} 1"), add_team("{name} 2"), add_team("{name} 3"))
  game = Match {
    path: game_path(book(home, away, slot_at(name, "09:00"), ends: 2)),
    home_skip: add_person("/teams/{home}/skip", "{name} home"),
    away_skip: add_person("/teams/{away}/skip", "{name} away"),
    umpire: add_person("/umpires", "{name} umpire"),
  }

  bystander = add_person("/teams/{idle}/skip", "{name} idle")
  expect organizer().delete("/teams/{add_team("{name} 4")}").status() == 204
  expect organizer()
      .post("/games/{book(home, away, slot_at(name, "12:00"), ends: 2).text_at("id")}/cancel", "")
      .status()
    == 200
  expect game.move(slot_at(name, "10:00")).status() == 200
  expect game.measure(game.umpire, "home", "12.5").status() == 200
  expect game.umpire.delete("{game.path}/draw-shots/home").status() == 200
  game.measure_both("12.5", "20")  // So that either can be removed again.
  expect game.rule_on(game.umpire, game.dispute(game.home_skip).int_at("revision")).status() == 200
  expect game.correct([(1, 0), (0, 1)]).status() == 200

  // Each of these can be done only once, so each has a game of its own.
  [conceded, withdrawn, agreed] = ["14:00", "16:00", "18:00"].map(time => {
    Match { ..game, path: game_path(book(home, away, slot_at(name, time), ends: 2)) }
  }) else panic("there are three")

  expect game.home_skip.post("{conceded.path}/concession", "").status() == 200
  expect game.away_skip.post("{conceded.path}/concession/confirm", "").status() == 200
  expect withdrawn.enter(game.home_skip, 1, 1, 0).status() == 200
  expect game.home_skip.delete("{withdrawn.path}/waiting").status() == 200
  expect withdrawn.enter(game.home_skip, 1, 1, 0).status() == 200
  expect agreed.agree(1, 1, 0).status() == 200

  pool = PoolRequest {
    name,
    teams: [home, away],
    sheets: [name, "{name} 2"],
    times: at_hours([20, 22]),
    minutes: 60,
    scheduled_ends: 2,
    rest_minutes: 0,
  }

  pool_id = pool.send().text_at("id")
  (drawn, _) = listed_games("pool={pool_id}")[0]
  expect organizer().post("/games/{drawn}/cancel", "").status() == 200
  expect book(away, home, slot_at(name, "22:00"), pool: pool_id).status() == 201
  spare = PoolRequest { ..pool, name: "{name} spare", times: at_hours([6]) }.send()
  expect organizer().post("/pools/{spare.text_at("id")}/cancel", "").status() == 200
  expect DelayRequest { from: at_time("22:00"), minutes: 5 }.send().status() == 200

  by_organizers = "POST PUT DELETE /teams/* /umpires /people/* /pools/* /delays /games /games/:id/slot /games/:id/cancel"
  by_umpires =
    "POST PUT DELETE /games/:id/card /games/:id/draw-shots/* /games/:id/disputes/:number/ruling"
  by_skips = "POST PUT DELETE /games/:id/ends/* /games/:id/concession/* /games/:id/waiting /games/:id/disputes"
  Customer {
    people: [organizer(), game.umpire, game.home_skip, game.away_skip, bystander],
    refused: [
      (bystander, "POST PUT DELETE /*"),
      (game.home_skip, by_organizers),
      (game.home_skip, by_umpires),
      (game.umpire, by_organizers),
      (game.umpire, by_skips),
      (organizer(), by_umpires),
      (organizer(), by_skips),
    ],
  }
}

// Everyone who's signed in shares the one bonspiel, so this is about roles and strangers.
test "each route refuses the roles that it isn't for" with scenarios {
  set_time_limit(5m)
  access_test.run(with_server, set_up_club, [:shared("/*")])
}

test "no sequence of requests breaks a rule, panics or gets a 500" (seed: request_search.Seed)
    with scenarios {
  set_time_limit(5m)
  request_search.run(with_server, seed, set_up_club)
}

// The limits and the defaults.
import json
import server/scenarios
import ./helpers {
  add_team, at_hours, book, is_conflict, listed_lines, named, organizer, pool_count, PoolRequest,
  set_up_match, slot_at, with_server,
}

test "names, sheets and reasons are accepted up to their limits, which are in characters"
    with scenarios {
  with_server(() => {
    game = set_up_match()
    for (over, status) in [(1, 400), (0, 200)] {
      name = named("é".repeat(100 + over))
      expect organizer().put("/teams/{game.show().text_at("home.team")}", name).status() == status
      slot = slot_at("é".repeat(40 + over), "09:00")
      expect game.move(slot).status() == status
      reason = json.object().put("reason", "é".repeat(1_000 + over)).finish()
      expect game.home_skip.post("{game.path}/disputes", reason).status() == status
    }

    expect game.away_skip.post("{game.path}/disputes", `{"reason":" "}`).status() == 400
    expect game.measure(game.umpire, "home", "5000").status() == 200
  })
}

test "a game has 1 to 20 ends and up to 24 hours, or else 8 ends and 2 hours" with scenarios {
  with_server(() => {
    (ayr, bern) = (add_team("Ayr"), add_team("Bern"))
    usual = book(ayr, bern, slot_at("A", "09:00"))
    expect usual.int_at("scheduled_ends") == 8 and usual.int_at("slot.minutes") == 120
    expect organizer().post("/games/{usual.text_at("id")}/cancel", "").status() == 200

    for (ends, minutes, status) in [
      (0, 1, 400),
      (21, 1, 400),
      (1, 0, 400),
      (1, 1_441, 400),
      (20, 1_440, 201),
    ] {
      expect book(ayr, bern, slot_at("A", "09:00", minutes: minutes), ends).status() == status
    }
  })
}

test "a card has at most 100 ends" with scenarios {
  with_server(() => {
    game = set_up_match()
    expect game.correct(List.filled(101, (0, 0))).status() == 400
    expect game.correct(List.filled(99, (0, 0))).status() == 200
    expect game.agree(100, 0, 0).status() == 200
    expect is_conflict(game.enter(game.home_skip, 101, 1, 0), "too_many_ends")
  })
}

test "a skip who floods a game stops only their own team" with scenarios {
  with_server(() => {
    game = set_up_match()
    for _ in 0..500 {
      expect game.enter(game.home_skip, 1, 1, 0).status() == 200
      expect game.home_skip.delete("{game.path}/waiting").status() == 200
    }

    refused = game.enter(game.home_skip, 1, 1, 0)
    expect refused.status() == 409 and refused.contains("too often")
    expect game.enter(game.away_skip, 1, 1, 0).status() == 200
    expect game.correct([(1, 0), (1, 0)]).text_at("winner") == "home"
  })
}

// A pool of the first `size` teams, on 26 sheets and 500 hours that no other number's pool has.
fn large_pool(teams: [Text], number: Int, size: Int) -> PoolRequest {
  PoolRequest {
    name: "{number}",
    teams: teams[..size],
    sheets: List.filled_by(26, sheet => "{sheet}"),
    times: List.filled_by(500, hour => "{Moment.epoch() + 1h * (1_000 * number + hour)}"),
  }
}

test "a pool has up to 24 teams, 26 sheets and 500 times, and no other fields" with scenarios {
  with_server(() => {
    teams = List.filled_by(25, number => add_team("{number}"))
    most = PoolRequest {
      ..large_pool(teams, 0, 24),
      scheduled_ends: 20,
      minutes: 60,
      rest_minutes: 1_440,
    }

    for request in [
      PoolRequest { ..most, teams },
      PoolRequest { ..most, sheets: most.sheets + ["26"] },
      PoolRequest { ..most, times: most.times + at_hours([9]) },
    ] {
      expect request.send().status() == 400
    }

    misspelled = json.encode(most).replace("rest_minutes", "rest")
    expect organizer().post("/pools", misspelled).status() == 400
    expect is_conflict(most.send(), "draw_does_not_fit")
    expect PoolRequest { ..most, rest_minutes: 1_200 }.send().status() == 201
    first = organizer().get("/games?limit=200")
    expect first.int_at("items.0.scheduled_ends") == 20
      and first.int_at("items.0.slot.minutes") == 60
    expect listed_lines("from={first.text_at("next")}").size == 76
  })
}

test "a pool that would pass the limit on games stores nothing" with scenarios {
  set_time_limit(2m)
  with_server(() => {
    teams = List.filled_by(24, number => add_team("{number}"))
    sizes = List.filled(36, 24) + [11, 3, 2]
    expect sizes.sum(size => size * (size - 1) / 2) == 9_995
    for number, size in sizes {
      expect large_pool(teams, number, size).send().status() == 201
    }

    refused = large_pool(teams, 40, 4).send()
    expect refused.status() == 409 and refused.contains("too many games")
    expect pool_count() == sizes.size and scenarios.stored_rows("games").size == 9_995
    expect large_pool(teams, 40, 3).send().status() == 201
  })
}

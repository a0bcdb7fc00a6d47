// Drawing, playing and canceling pools.
import json
import tasks
import server/scenarios { anonymous, kill, start }
import ./helpers {
  at_hours, book, credits, game_path, is_conflict, listed_games, listed_lines, organizer,
  pool_count, PoolRequest, red_draw, set_up_desk, set_up_red, slot_at, statuses_of_games,
  table_of_draw_shots, table_of_standings, with_key, with_server,
}

test "a pool of four is drawn as six ordinary games" with scenarios {
  with_server(() => {
    request = set_up_desk().red()
    made = request.send()
    red = made.text_at("id")
    expect made.status() == 201
    expect made.body
      == json.object()
        .put("id", red)
        .put("name", "Red")
        .put("teams", request.teams)
        .put("canceled", false)
        .finish()

    expect listed_lines() == red_draw
    expect table_of_standings("/pools/{red}/standings")
      == ["1 Ayr 0-0", "1 Bern 0-0", "1 Cork 0-0", "1 Oslo 0-0"]
    for (id, _) in listed_games() {
      (game, records) = (organizer().get("/games/{id}"), organizer().get("/games/{id}/history"))
      expect game.int_at("scheduled_ends") == 8 and game.int_at("slot.minutes") == 120
      expect game.text_at("pool") == red and game.int_at("revision") == 1
      expect records.int_at("items.size") == 1 and records.text_at("items.0.by.name") == "olga"
      expect records.text_at("items.0.event.pool") == red
    }
  })
}

test "a team rests between its games for as long as the organizer asks" with scenarios {
  (rest_minutes, times) = each((some(120), ["09", "13", "17"]), (none, ["09", "11", "13"]))
  with_server(() => {
    request = set_up_desk().pool("Blue", ["Ayr", "Bern", "Cork"], [9, 11, 13, 15, 17])
    expect is_conflict(PoolRequest { ..request, rest_minutes: 121 }.send(), "draw_does_not_fit")
    expect PoolRequest { ..request, rest_minutes }.send().status() == 201
    expect listed_lines()
      == ["{times[0]}:00 A Bern v Cork", "{times[1]}:00 B Cork v Ayr", "{times[2]}:00 A Ayr v Bern"]
  })
}

test "a pool is drawn around the games that are there, or not at all" with scenarios {
  with_server(() => {
    desk = set_up_desk()
    friendly = book(desk.id("Ayr"), desk.id("Perth"), slot_at(" a", "10:00"))
    expect is_conflict(desk.red().send(), "draw_does_not_fit")
    expect listed_lines().size == 1 and pool_count() == 0

    expect PoolRequest { ..desk.red(), times: at_hours([15, 9, 12, 18]) }.send().status() == 201
    expect listed_lines() == [
      "09:00 B Bern v Cork",
      "10:00  a Ayr v Perth",
      "12:00 A Ayr v Oslo",
      "15:00 A Cork v Ayr",
      "15:00 B Oslo v Bern",
      "18:00 A Ayr v Bern",
      "18:00 B Cork v Oslo",
    ]

    expect organizer().get("/games/{friendly.text_at("id")}").body == friendly.body
    expect friendly.int_at("revision") == 1 and friendly.json_at("pool") == "null"
  })
}

test "anyone who's signed in reads the pools, in pages, but only an organizer draws or cancels one"
    with scenarios {
  with_server(() => {
    desk = set_up_desk()
    (red, blue) = (desk.red().send(), desk.pool("Blue", ["Perth", "Ayr"], [18]).send())
    for person in [desk.skips["Ayr"], desk.umpire] {
      expect desk.pool("Green", ["Ayr", "Bern"], [21]).send(person).status() == 403
      expect person.post("/pools/{red.text_at("id")}/cancel", "").status() == 403
      first = person.get("/pools?limit=1")
      expect first.int_at("items.size") == 1 and first.json_at("items.0") == red.body
      expect person.get("/pools?from={first.text_at("next")}").json_at("items") == "[{blue.body}]"
      expect person.get("/pools/{blue.text_at("id")}").body == blue.body
      expect person.get("/pools/{blue.text_at("id")}/standings").int_at("items.size") == 2
      expect person.get("/pools/nowhere").status() == 404
      expect person.get("/pools/nowhere/standings").status() == 404
    }

    expect anonymous().get("/pools").status() == 401
    expect is_conflict(organizer().delete("/teams/{desk.id("Perth")}"), "has_games")
  })
}

test "a pool needs a name of its own, and teams, sheets and times without repeats" with scenarios {
  with_server(() => {
    desk = set_up_desk()
    expect desk.red().send().status() == 201
    free = desk.pool("Blue", ["Ayr", "Bern"], [18])
    expect is_conflict(PoolRequest { ..free, name: " red " }.send(), "name_taken")

    for (field, request) in [
      ("name", PoolRequest { ..free, name: " " }),
      ("name", PoolRequest { ..free, name: "é".repeat(101) }),
      ("teams", desk.pool("Blue", ["Ayr"], [18])),
      ("teams", desk.pool("Red", ["Ayr", "Zug"], [9])),
      ("teams", desk.pool("Blue", ["Ayr", "Bern", "Ayr"], [18])),
      ("sheets", PoolRequest { ..free, sheets: [] }),
      ("sheets", PoolRequest { ..free, sheets: ["A", " a"] }),
      ("sheets[1]", PoolRequest { ..free, sheets: ["A", " "] }),
      ("times", PoolRequest { ..free, times: [] }),
      (
        "times",
        PoolRequest { ..free, times: ["2027-03-06T09:00:00Z", "2027-03-06T10:00:00+01:00"] },
      ),
      ("minutes", PoolRequest { ..free, minutes: 0 }),
      ("minutes", PoolRequest { ..free, minutes: 1_441 }),
      ("scheduled_ends", PoolRequest { ..free, scheduled_ends: 0 }),
      ("scheduled_ends", PoolRequest { ..free, scheduled_ends: 21 }),
      ("rest_minutes", PoolRequest { ..free, rest_minutes: -1 }),
      ("rest_minutes", PoolRequest { ..free, rest_minutes: 1_441 }),
    ] {
      reply = request.send()
      expect reply.status() == 400 and reply.text_at("field") == field
    }

    expect listed_lines() == red_draw and pool_count() == 1
  })
}

// ## A pool's games and its table

test "a game is added to a pool only in place of a canceled one" with scenarios {
  with_server(() => {
    desk = set_up_desk()
    (ayr, oslo, perth) = (desk.id("Ayr"), desk.id("Oslo"), desk.id("Perth"))
    red = desk.red().send().text_at("id")
    for time in ["18:00", "09:00"] {
      expect is_conflict(book(oslo, ayr, slot_at("A", time), pool: red), "already_paired")
      expect is_conflict(book(ayr, oslo, slot_at("A", time), pool: red), "already_paired")
    }

    expect desk.game("Ayr v Oslo").cancel().text_at("pool") == red
    expect is_conflict(book(oslo, ayr, slot_at("A", "12:00"), pool: red), "sheet_busy")
    replay = book(oslo, ayr, slot_at("A", "18:00"), pool: red)
    expect replay.status() == 201 and replay.text_at("pool") == red
    expect organizer().get("{desk.game("Oslo v Ayr").path}/history").text_at("items.0.event.pool")
      == red
    expect is_conflict(book(oslo, ayr, slot_at("A", "18:00"), pool: red), "already_paired")

    for (field, reply) in [
      ("away", book(ayr, perth, slot_at("A", "21:00"), pool: red)),
      ("home", book(perth, ayr, slot_at("A", "21:00"), pool: red)),
      ("pool", book(ayr, oslo, slot_at("A", "21:00"), pool: "nowhere")),
      ("pool", book(ayr, oslo, slot_at("A", "21:00"), pool: "")),
      ("pool", book(ayr, oslo, slot_at("A", "21:00"), pool: "x".repeat(40_000))),
    ] {
      expect reply.status() == 400 and reply.text_at("field") == field
    }

    expect listed_lines("pool={red}").size == 7 and listed_lines("pool={red}&team={ayr}").size == 4
    desk.game("Oslo v Ayr").award("home")
    expect table_of_standings("/pools/{red}/standings")
      == ["1 Oslo 1-0", "2 Bern 0-0", "2 Cork 0-0", "4 Ayr 0-1"]
  })
}

test "games are listed for one pool, along with the other filters" with scenarios {
  with_server(() => {
    (desk, red) = set_up_red()
    blue = desk.pool("Blue", ["Oslo", "Ayr"], [18]).send().text_at("id")
    expect book(desk.id("Ayr"), desk.id("Oslo"), slot_at("A", "21:00")).status() == 201
    ann = desk.skips["Ayr"]
    for teams in ["Ayr v Bern", "Oslo v Ayr"] {
      expect desk.game(teams).dispute(ann).status() == 200
    }

    expect listed_lines("pool={red}") == red_draw
    expect listed_lines("pool={blue}") == ["18:00 A Oslo v Ayr"]
    expect listed_lines("pool={red}&disputed=true") == ["15:00 A Ayr v Bern"]
    expect listed_lines("pool=nowhere") == []
    next = ann.get("/games?pool={red}&limit=4").text_at("next")
    expect listed_lines("pool={red}&from={next}") == red_draw[4..]
  })
}

test "a pool's game keeps its pool when it's moved, and needs no rest then" with scenarios {
  with_server(() => {
    desk = set_up_desk()
    request = desk.pool("Blue", ["Ayr", "Bern", "Cork"], [9, 13, 17])
    blue = PoolRequest { ..request, rest_minutes: 120 }.send().text_at("id")
    game = desk.game("Cork v Ayr")
    expect is_conflict(game.move(slot_at("B", "10:59")), "team_busy")
    expect game.move(slot_at("B", "11:00")).text_at("pool") == blue
  })
}

test "a pool's table follows its own games and their corrections, and not the final"
    with scenarios {
  with_server(() => {
    (desk, id) = set_up_red()
    (red, umpire) = ("/pools/{id}/standings", desk.umpire)
    expect desk.game("Ayr v Oslo").correct([], `"away"`).status() == 200
    for (teams, winner, home_cm, away_cm) in [
      ("Ayr v Bern", "home", "40", "150"),
      ("Bern v Cork", "home", "150", "100"),
      ("Cork v Ayr", "home", "100", "40"),
      ("Oslo v Bern", "away", "80", "150"),
      ("Cork v Oslo", "home", "100", "80"),
    ] {
      desk.game(teams).award(winner)
      desk.game(teams).measure_both(home_cm, away_cm)
    }

    expect table_of_draw_shots(red)
      == ["Ayr 120.0 0", "Cork 300.0 0", "Bern 450.0 0", "Oslo 160.0 1"]
    expect credits(red) == [1, 0, 0, 0]

    before = umpire.get(red).body
    booked = book(desk.id("Ayr"), desk.id("Cork"), slot_at("A", "19:00"), ends: 2)
    final = desk.game_at(game_path(booked))
    expect final.correct([(0, 1), (0, 0)]).text_at("winner") == "away"
    final.measure_both("190", "10")
    expect umpire.get(red).body == before
    expect table_of_standings()[..3] == ["1 Cork 3-1", "2 Ayr 2-2", "3 Bern 2-1"]
    expect table_of_draw_shots()[..3] == ["Cork 310.0 0", "Ayr 360.0 0", "Bern 450.0 0"]

    desk.game("Cork v Ayr").award("away")
    expect table_of_standings(red) == ["1 Ayr 3-0", "2 Bern 2-1", "3 Cork 1-2", "4 Oslo 0-3"]
    corrected = umpire.get(red).body
    kill()
    start([])
    expect umpire.get(red).body == corrected
  })
}

// ## Canceling a pool

test "a pool is canceled with all its games or not at all, and can then be drawn again"
    with scenarios {
  with_server(() => {
    (desk, red) = set_up_red()
    ann = desk.skips["Ayr"]
    expect desk.game("Bern v Cork").cancel().status() == 200
    expect desk.game("Ayr v Bern").enter(ann, 1, 1, 0).status() == 200
    before = ann.get("/games").body
    expect is_conflict(organizer().post("/pools/{red}/cancel", ""), "game_started")
    expect ann.get("/games").body == before
      and ann.get("/pools/{red}").json_at("canceled") == "false"

    expect ann.delete("{desk.game("Ayr v Bern").path}/waiting").status() == 200
    canceled = organizer().post("/pools/{red}/cancel", "")
    expect canceled.status() == 200 and canceled.json_at("canceled") == "true"
    expect listed_lines("pool={red}") == red_draw
    for (id, _) in listed_games() {
      expect ann.get("/games/{id}").text_at("status") == "canceled"
      expect ann.get("/games/{id}/history").body.count(`"type":"canceled"`) == 1
    }

    expect ann.get("/pools/{red}").body == canceled.body
    expect table_of_standings("/pools/{red}/standings").size == 4
    expect is_conflict(organizer().post("/pools/{red}/cancel", ""), "pool_canceled")
    expect is_conflict(
      book(desk.id("Ayr"), desk.id("Bern"), slot_at("A", "18:00"), pool: red),
      "pool_canceled",
    )
    expect organizer().post("/pools/nowhere/cancel", "").status() == 404

    again = desk.red().send()
    expect again.status() == 201 and again.text_at("id") != red
    expect listed_lines("pool={again.text_at("id")}") == red_draw and pool_count() == 2
  })
}

test "a pool is refused for its name before its times, and a game for its teams before its pool"
    with scenarios {
  with_server(() => {
    (desk, red) = set_up_red()
    blue = PoolRequest { ..desk.pool("Blue", ["Ayr", "Bern"], [9]), sheets: ["A"] }
    expect is_conflict(PoolRequest { ..blue, name: " red " }.send(), "name_taken")
    expect is_conflict(blue.send(), "draw_does_not_fit")

    expect organizer().post("/pools/{red}/cancel", "").status() == 200
    (ayr, slot) = (desk.id("Ayr"), slot_at("A", "18:00"))
    outsider = book(ayr, desk.id("Perth"), slot, pool: red)
    expect outsider.status() == 400 and outsider.text_at("field") == "away"
    expect is_conflict(book(ayr, desk.id("Bern"), slot, pool: red), "pool_canceled")
    expect is_conflict(organizer().delete("/teams/{desk.id("Oslo")}"), "has_games")
  })
}

test "canceling a game or a pool ignores any body" with scenarios {
  with_server(() => {
    (desk, red) = set_up_red()
    game = desk.game("Ayr v Bern")
    expect organizer().post("{game.path}/cancel", `{"reason":"No ice."}`).status() == 200
    expect organizer().get("{game.path}/history").json_at("items.1.event") == `{"type":"canceled"}`

    just_one = json.object().put("games", [desk.game("Ayr v Oslo").show().text_at("id")]).finish()
    expect organizer().post("/pools/{red}/cancel", just_one).status() == 200
    expect statuses_of_games() == List.filled(6, Text("canceled"))
  })
}

test "canceling a pool waits for a ruling, takes a replacement too, and leaves other games alone"
    with scenarios {
  with_server(() => {
    desk = set_up_desk()
    (ayr, bern) = (desk.id("Ayr"), desk.id("Bern"))
    blue = desk.pool("Blue", ["Ayr", "Bern"], [9]).send().text_at("id")
    expect desk.pool("Green", ["Ayr", "Bern"], [11]).send().status() == 201
    expect book(ayr, bern, slot_at("A", "13:00")).status() == 201
    expect desk.game("Ayr v Bern").cancel().status() == 200
    replay = desk.game_at(game_path(book(bern, ayr, slot_at("A", "15:00"), pool: blue)))

    expect replay.dispute(replay.away_skip).status() == 200
    expect is_conflict(organizer().post("/pools/{blue}/cancel", ""), "dispute_open")
    expect replay.rule_on(replay.umpire, 2).status() == 200
    expect organizer().post("/pools/{blue}/cancel", "").status() == 200
    expect statuses_of_games() == ["canceled", "scheduled", "scheduled", "canceled"]
  })
}

test "if several of a pool's games can't be canceled, the first that was made gives the refusal"
    with scenarios {
  with_server(() => {
    (desk, red) = set_up_red()
    ann = desk.skips["Ayr"]
    expect desk.game("Ayr v Bern").enter(ann, 1, 1, 0).status() == 200
    expect desk.game("Ayr v Oslo").dispute(ann).status() == 200
    expect desk.game("Ayr v Oslo").move(slot_at("A", "21:00")).status() == 200
    expect is_conflict(organizer().post("/pools/{red}/cancel", ""), "dispute_open")
  })
}

// ## Races and failures

test "whatever fails, a pool is drawn whole or not at all, and a retry doesn't draw it twice"
    with scenarios {
  with_server(() => {
    (request, olga) = (set_up_desk().red(), with_key(organizer(), "draw"))
    reply = simulate(() => request.send(olga))
    scenarios.power_loss()
    start([])

    is_drawn = pool_count() == 1
    if reply.end is :status(201) { expect is_drawn }
    expect listed_lines() == if is_drawn { red_draw } else { [] }
    expect scenarios.stored_rows("history").size == listed_lines().size

    again = request.send(olga)
    expect again.status() == 201 and pool_count() == 1
    expect listed_lines() == red_draw and listed_lines("pool={again.text_at("id")}") == red_draw
  })
}

test "whatever fails, a pool is canceled whole or not at all" with scenarios {
  with_server(() => {
    red = "/pools/{set_up_desk().red().send().text_at("id")}"
    reply = simulate(() => organizer().post("{red}/cancel", ""))
    scenarios.power_loss()
    start([])

    is_canceled = organizer().get(red).json_at("canceled") == "true"
    if reply.end is :status(200) { expect is_canceled }
    expect statuses_of_games()
      == List.filled(6, Text(if is_canceled { "canceled" } else { "scheduled" }))
    expect scenarios.stored_rows("history").size == if is_canceled { 12 } else { 6 }
  })
}

test "of two pools and a game that want a sheet at once, only one gets it" with scenarios {
  with_server(() => {
    desk = set_up_desk()
    requests = [desk.red(), PoolRequest { ..desk.red(), name: "Blue" }]
    statuses = simulate(only: [], () => tasks.map_index(3, i => {
      if i < 2 { return requests[i].send().status() }
      book(desk.id("Perth"), desk.id("Ayr"), slot_at("B", "15:00")).status()
    }))

    expect statuses.sorted() == [201, 409, 409]
    expect listed_lines() == if statuses[2] == 201 { ["15:00 B Perth v Ayr"] } else { red_draw }
  })
}

test "of two games that replace a pool's canceled one at once, only one is added" with scenarios {
  with_server(() => {
    desk = set_up_desk()
    (red, teams) = (desk.red().send().text_at("id"), [desk.id("Ayr"), desk.id("Oslo")])
    expect desk.game("Ayr v Oslo").cancel().status() == 200
    replies = simulate(only: [], () => tasks.map_index(2, i => {
      book(teams[i], teams[1 - i], slot_at("A", ["18:00", "21:00"][i]), pool: red)
    }))

    expect replies.count(reply => is_conflict(reply, "already_paired")) == 1
    expect listed_lines("pool={red}").size == 7
  })
}

test "a pool that's canceled as a skip enters an end and a game is added is left with neither"
    with scenarios {
  with_server(() => {
    (desk, red) = set_up_red()
    ann = desk.skips["Ayr"]
    expect desk.game("Ayr v Oslo").cancel().status() == 200
    game = desk.game("Ayr v Bern")
    statuses = simulate(only: [], () => tasks.map_index(3, i => match i {
      0 => organizer().post("/pools/{red}/cancel", "").status()
      1 => game.enter(ann, 1, 1, 0).status()
      else => book(desk.id("Oslo"), desk.id("Ayr"), slot_at("A", "18:00"), pool: red).status()
    }))

    if statuses[0] == 200 {
      expect statuses[1] == 409 and statuses_of_games().all(status => status == "canceled")
    } else {
      expect statuses == [409, 200, 201]
      expect statuses_of_games().count(status => status == "canceled") == 1
    }
  })
}

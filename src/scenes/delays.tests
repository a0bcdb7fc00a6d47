// Pushing games back when play runs late.
import json
import tasks
import server/scenarios { anonymous, kill, start }
import ./helpers {
  at_hours, at_time, book, card_json, DelayRequest, Desk, has_moved, is_conflict, listed_games,
  listed_lines, organizer, PoolRequest, revisions, set_up_desk, set_up_match, set_up_red, slot_at,
  table_of_standings, with_key, with_server,
}

// The pool Red, and a final on the next morning.
fn set_up_day() -> (Desk, Text) {
  (desk, red) = set_up_red()
  expect book(desk.id("Ayr"), desk.id("Cork"), slot_at("A", "09:00", day: 6)).status() == 201
  (desk, red)
}

fn noon_delay() -> DelayRequest { DelayRequest { from: at_time("12:00"), minutes: 45 } }

// Each of these has every game, in the order that they're listed.
fn start_times() -> Text { listed_lines().map(line => Text(line[..5])).join(" ") }

fn games_and_histories() -> List<Text> {
  listed_games().map(((id, _)) => {
    organizer().get("/games/{id}").body + organizer().get("/games/{id}/history").body
  })
}

test "a delay moves each later game as the organizer would have, and outlasts a restart"
    with scenarios {
  with_server(() => {
    (_, red) = set_up_day()
    expect has_moved(noon_delay().send(), 4)
    expect listed_lines() == [
      "09:00 A Ayr v Oslo",
      "09:00 B Bern v Cork",
      "12:45 A Cork v Ayr",
      "12:45 B Oslo v Bern",
      "15:45 A Ayr v Bern",
      "15:45 B Cork v Oslo",
      "09:00 A Ayr v Cork",
    ]

    expect revisions() == [1, 1, 2, 2, 2, 2, 1]
    for (id, _) in listed_games()[2..6] {
      (game, records) = (organizer().get("/games/{id}"), organizer().get("/games/{id}/history"))
      expect game.int_at("slot.minutes") == 120 and game.text_at("pool") == red
      expect records.int_at("items.size") == 2 and records.text_at("items.1.event.type") == "moved"
      expect records.json_at("items.1.by") == organizer().get("/me").body
      for field in ["sheet", "starts_at", "minutes"] {
        expect records.json_at("items.1.event.{field}") == game.json_at("slot.{field}")
      }
    }

    saved = games_and_histories()
    kill()
    start([])
    expect games_and_histories() == saved
  })
}

test "a delay that spans two days moves each pool's games within their own day" with scenarios {
  with_server(() => {
    (desk, _) = set_up_red()
    blue = desk.pool("Blue", ["Ayr", "Bern", "Cork"], [])
    expect PoolRequest { ..blue, sheets: ["A"], times: at_hours([9, 12, 15], day: 6) }.send()
        .status()
      == 201
    delay = DelayRequest { from: at_time("09:00"), until: at_time("00:00", day: 7), minutes: 20 }
    expect has_moved(delay.send(), 9)
    expect start_times() == "09:20 09:20 12:20 12:20 15:20 15:20 09:20 12:20 15:20"
    expect revisions() == List.filled(9, 2)
    listed = organizer().get("/games")
    for at in 0..9 {
      date = if at < 6 { "2027-03-05" } else { "2027-03-06" }
      expect listed.text_at("items.{at}.slot.starts_at").starts_with(date)
    }
  })
}

test "a delayed game may take the slot that another leaves, even past `until`" with scenarios {
  with_server(() => {
    _ = set_up_day()
    delay = DelayRequest { from: at_time("09:00"), until: at_time("15:01"), minutes: 180 }
    expect has_moved(delay.send(), 6)
    expect start_times() == "12:00 12:00 15:00 15:00 18:00 18:00 09:00"
    expect revisions() == [2, 2, 2, 2, 2, 2, 1]
  })
}

test "a delay takes a game in no pool too, but not one that starts at `until`" with scenarios {
  (until, moved, final_time) = each(("09:00", 2, "09:00"), ("09:01", 3, "09:30"))
  with_server(() => {
    (desk, _) = set_up_day()
    delay = DelayRequest { from: at_time("12:01"), until: at_time(until, day: 6), minutes: 30 }
    expect has_moved(delay.send(), moved)
    expect start_times() == "09:00 09:00 12:00 12:00 15:30 15:30 {final_time}"
    expect desk.game("Ayr v Cork").show().text_at("slot.starts_at") == at_time(final_time, day: 6)
  })
}

test "a delay takes a forfeit, leaves games in progress or canceled, and changes no table"
    with scenarios {
  with_server(() => {
    (desk, red) = set_up_day()
    (ann, una) = (desk.skips["Ayr"], desk.umpire)
    expect desk.game("Ayr v Oslo").enter(ann, 1, 1, 0).status() == 200
    forfeit = desk.game("Bern v Cork").correct([], `"away"`).body
    expect desk.game("Cork v Ayr").measure(una, "home", "42.5").status() == 200
    expect desk.game("Oslo v Bern").cancel().status() == 200

    var paths: List<Text> = ["/standings", "/pools/{red}/standings"]
    paths += ["Ayr v Oslo", "Oslo v Bern", "Ayr v Cork"].map(teams => desk.game(teams).path)
    shown = paths.map(path => una.get(path).body)

    expect has_moved(DelayRequest { from: at_time("09:00"), minutes: 30 }.send(), 4)
    expect desk.game("Bern v Cork").show().body
      == forfeit.replace("T09:00", "T09:30").replace(`"revision":2`, `"revision":3`)
    expect listed_lines()[3..6]
      == ["12:30 A Cork v Ayr", "15:30 A Ayr v Bern", "15:30 B Cork v Oslo"]
    expect desk.game("Cork v Ayr").show().json_at("home.draw_shot_cm") == "42.5"
    expect paths.map(path => una.get(path).body) == shown
  })
}

fn morning_delay() -> DelayRequest { DelayRequest { from: at_time("09:00"), minutes: 90 } }

test "a forfeit is delayed with the other games, and keeps its result and its slot" with scenarios {
  (is_by_skips, revision) = each((false, 3), (true, 4))
  with_server(() => {
    (desk, red) = set_up_red()
    (una, game) = (desk.umpire, desk.game("Cork v Oslo"))
    if is_by_skips {
      expect game.away_skip.post("{game.path}/concession", "").status() == 200
      expect game.home_skip.post("{game.path}/concession/confirm", "").status() == 200
    } else {
      expect game.correct([], `"away"`).status() == 200
    }

    paths: List<Text> = ["/standings", "/pools/{red}/standings"]
    tables = paths.map(path => una.get(path).body)
    expect has_moved(morning_delay().send(), 6)
    expect start_times() == "10:30 10:30 13:30 13:30 16:30 16:30"
    expect paths.map(path => una.get(path).body) == tables

    (shown, records) = (game.show(), una.get("{game.path}/history"))
    expect shown.int_at("revision") == revision
    expect shown.text_at("status") == "final" and shown.text_at("winner") == "home"
    expect records.text_at("items.{revision - 1}.event.type") == "moved"
    expect records.json_at("items.{revision - 1}.by") == organizer().get("/me").body
    expect is_conflict(book(desk.id("Perth"), desk.id("Ayr"), slot_at("B", "18:29")), "sheet_busy")
  })
}

test "a forfeit that's reopened after a delay is scheduled in its new slot" with scenarios {
  with_server(() => {
    (desk, red) = set_up_red()
    game = desk.game("Cork v Oslo")
    expect game.correct([], `"away"`).int_at("revision") == 2
    expect has_moved(morning_delay().send(), 6)

    reopened = game.umpire.put("{game.path}/card", card_json(2, []))
    expect reopened.status() == 200
    expect reopened.text_at("status") == "scheduled" and reopened.int_at("revision") == 4
    expect reopened.json_at("slot") == slot_at("B", "16:30", minutes: 120)
    level: List<Text> = ["1 Ayr 0-0", "1 Bern 0-0", "1 Cork 0-0", "1 Oslo 0-0"]
    expect table_of_standings("/pools/{red}/standings") == level
    expect table_of_standings() == level + ["1 Perth 0-0"]
  })
}

test "a game that was conceded after an end, or whose concession is waiting, isn't delayed"
    with scenarios {
  is_waiting = each(false, true)
  with_server(() => {
    (desk, _) = set_up_red()
    game = desk.game("Cork v Oslo")
    if is_waiting {
      expect game.away_skip.post("{game.path}/concession", "").status() == 200
    } else {
      expect game.correct([(1, 0)], `"away"`).status() == 200
    }

    saved = games_and_histories()
    expect is_conflict(morning_delay().send(), "sheet_busy")
    expect games_and_histories() == saved
  })
}

test "a delay leaves a forfeit that starts at `until`" with scenarios {
  with_server(() => {
    (desk, _) = set_up_red()
    game = desk.game("Cork v Oslo")
    forfeited = game.correct([], `"away"`)
    delay = DelayRequest { from: at_time("09:00"), until: at_time("15:00"), minutes: 30 }
    expect has_moved(delay.send(), 4)
    expect game.show().body == forfeited.body and forfeited.int_at("revision") == 2
  })
}

test "a delay takes a game that's overdue and disputed, and the dispute stays open" with scenarios {
  with_server(() => {
    (desk, _) = set_up_day()
    game = desk.game("Cork v Ayr")
    disputes = game.dispute(game.away_skip).json_at("open_disputes")
    scenarios.wait(24h * 5)
    expect has_moved(noon_delay().send(), 4)
    expect game.show().json_at("open_disputes") == disputes
    expect listed_lines("disputed=true") == ["12:45 A Cork v Ayr"]
  })
}

test "a delay doesn't make a correction stale" with scenarios {
  with_server(() => {
    (desk, _) = set_up_day()
    game = desk.game("Cork v Ayr")
    expect game.show().int_at("revision") == 1
    expect has_moved(noon_delay().send(), 4)
    corrected = game.umpire.put("{game.path}/card", card_json(1, [(1, 0)]))
    expect corrected.status() == 200 and corrected.int_at("revision") == 3
    expect corrected.text_at("slot.starts_at") == at_time("12:45")
  })
}

test "a delay that's sent again moves the games again, unless it has the same key" with scenarios {
  with_server(() => {
    _ = set_up_day()
    for _ in 0..2 {
      expect has_moved(noon_delay().send(with_key(organizer(), "late")), 4)
    }

    expect start_times() == "09:00 09:00 12:45 12:45 15:45 15:45 09:00"
    expect has_moved(noon_delay().send(), 4)
    expect start_times() == "09:00 09:00 13:30 13:30 16:30 16:30 09:00"
    expect revisions() == [1, 1, 3, 3, 3, 3, 1]
  })
}

test "a delay that takes no game, is malformed or isn't an organizer's changes nothing"
    with scenarios {
  with_server(() => {
    (desk, _) = set_up_day()
    delay = noon_delay()
    saved = games_and_histories()
    expect has_moved(DelayRequest { from: at_time("16:00"), minutes: 1_440 }.send(), 0)

    for minutes in [0, -30, 1_441] {
      expect DelayRequest { ..delay, minutes }.send().status() == 400
    }

    for until in [delay.from, at_time("11:59"), "tonight"] {
      expect DelayRequest { ..delay, until }.send().status() == 400
    }

    for body in [
      json.object().put("from", delay.from).put("minutes", 45).finish(),
      json.object().put("until", delay.until).put("minutes", 45).finish(),
      json.object().put("from", delay.from).put("until", delay.until).finish(),
      json.encode(delay).replace("45", "4.5"),
    ] {
      expect organizer().post("/delays", body).status() == 400
    }

    expect delay.send(desk.umpire).status() == 403
    expect delay.send(desk.skips["Ayr"]).status() == 403
    expect delay.send(anonymous()).status() == 401
    expect games_and_histories() == saved
  })
}

test "a delay that would double-book a sheet or a team moves nothing" with scenarios {
  (sheet, code) = each((" a", "sheet_busy"), ("C", "team_busy"))
  with_server(() => {
    (desk, _) = set_up_day()
    expect desk.game("Ayr v Cork").move(slot_at(sheet, "09:00", day: 6)).status() == 200
    saved = games_and_histories()

    // After 16 hours, the last games end just as the final starts.
    expect is_conflict(DelayRequest { ..noon_delay(), minutes: 16 * 60 + 1 }.send(), code)
    expect games_and_histories() == saved
    expect has_moved(DelayRequest { ..noon_delay(), minutes: 16 * 60 }.send(), 4)
  })
}

test "a delay can't put a game on one that's in progress or played, but can on a canceled one"
    with scenarios {
  with_server(() => {
    game = set_up_match()
    (ayr, bern) = (game.show().text_at("home.team"), game.show().text_at("away.team"))
    expect book(ayr, bern, slot_at("A", "07:00")).status() == 201
    delay = DelayRequest { from: at_time("07:00"), minutes: 1 }

    expect game.enter(game.home_skip, 1, 1, 0).text_at("status") == "in_progress"
    expect is_conflict(delay.send(), "sheet_busy")
    expect game.correct([(0, 0)], `"home"`).text_at("status") == "final"
    expect is_conflict(delay.send(), "sheet_busy")
    expect game.correct([]).text_at("status") == "scheduled"
    expect game.cancel().status() == 200
    expect has_moved(delay.send(), 1)
  })
}

test "a delay that would double-book both a team and a sheet is refused for the sheet"
    with scenarios {
  with_server(() => {
    desk = set_up_desk()
    [ayr, bern, cork, oslo] = ["Ayr", "Bern", "Cork", "Oslo"].map(name => desk.id(name)) else never
    all_day = slot_at("A", "12:00", minutes: 1_440)
    id = book(ayr, bern, slot_at("A", "12:00")).text_at("id")
    expect organizer().put("/games/{id}/slot", all_day).status() == 200
    expect book(cork, bern, slot_at("B", "05:00")).status() == 201
    expect book(cork, oslo, slot_at("A", "07:00")).status() == 201

    // Both would be inside the long game, and the first would start just as it does.
    delay = DelayRequest { from: at_time("05:00"), until: at_time("12:00"), minutes: 7 * 60 }
    expect is_conflict(delay.send(), "sheet_busy")
    expect is_conflict(DelayRequest { ..delay, until: at_time("07:00") }.send(), "team_busy")
    expect start_times() == "05:00 07:00 12:00"
  })
}

test "a delay that would pass the last time that a slot can have moves nothing" with scenarios {
  with_server(() => {
    last = Moment.epoch() + 1us * (1 << 59)
    times = [7, 4, 1].map(hours => "{last - 1h * hours}")
    desk = set_up_desk()
    expect PoolRequest { ..desk.red(), times }.send().status() == 201
    saved = games_and_histories()

    delay = DelayRequest { from: times[0], until: "{last}", minutes: 61 }
    expect is_conflict(delay.send(), "time_out_of_range")
    expect games_and_histories() == saved
    expect has_moved(DelayRequest { ..delay, minutes: 60 }.send(), 6)
    expect desk.game("Ayr v Bern").show().text_at("slot.starts_at") == "{last}"
  })
}

// ## Races and failures

test "whatever fails, a delay moves all its games or none, and a retry doesn't move them twice"
    with scenarios {
  (on_time, late) =
    ("09:00 09:00 12:00 12:00 15:00 15:00 09:00", "09:00 09:00 12:45 12:45 15:45 15:45 09:00")
  with_server(() => {
    _ = set_up_day()
    olga = with_key(organizer(), "late")
    reply = simulate(() => noon_delay().send(olga))
    scenarios.power_loss()
    start([])

    is_delayed = start_times() == late
    if reply.end is :status(200) { expect is_delayed }
    if not is_delayed { expect start_times() == on_time }
    expect scenarios.stored_rows("history").size == if is_delayed { 11 } else { 7 }

    expect has_moved(noon_delay().send(olga), 4)
    expect start_times() == late and revisions() == [1, 1, 2, 2, 2, 2, 1]
  })
}

test "two delays at once add up" with scenarios {
  with_server(() => {
    _ = set_up_day()
    replies = simulate(only: [], () => tasks.map_index(2, _ => noon_delay().send()))
    expect replies.all(reply => has_moved(reply, 4))
    expect start_times() == "09:00 09:00 13:30 13:30 16:30 16:30 09:00"
  })
}

test "a game that's added during a delay is delayed too, or finds its sheet taken" with scenarios {
  with_server(() => {
    (desk, _) = set_up_day()
    statuses = simulate(only: [], () => tasks.map_index(2, i => {
      if i == 0 { return noon_delay().send().status() }
      book(desk.id("Perth"), desk.id("Ayr"), slot_at("A", "17:00")).status()
    }))

    // If the game came first, the delay takes it too.
    is_added = statuses[1] == 201
    expect statuses == [200, if is_added { 201 } else { 409 }]
    expect start_times()
      == "09:00 09:00 12:45 12:45 15:45 15:45 " + if is_added { "17:45 09:00" } else { "09:00" }
  })
}

test "a game that starts during a delay is moved only if it hadn't started yet" with scenarios {
  with_server(() => {
    (desk, _) = set_up_day()
    game = desk.game("Cork v Ayr")
    replies = simulate(only: [], () => tasks.map_index(2, i => {
      if i == 0 { noon_delay().send() } else { game.enter(game.away_skip, 1, 1, 0) }
    }))

    is_moved = game.umpire.get("{game.path}/history").text_at("items.1.event.type") == "moved"
    expect has_moved(replies[0], if is_moved { 4 } else { 3 })
    expect game.show().body == replies[1].body
    expect replies[1].text_at("slot.starts_at") == at_time(if is_moved { "12:45" } else { "12:00" })
  })
}

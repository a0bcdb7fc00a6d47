// Adding, listing, moving and canceling single games.
import json
import tasks
import server/scenarios
import ./helpers {
  add_person, add_team, at_time, book, DelayRequest, game_path, has_moved, is_conflict, organizer,
  set_up_match, set_up_red, slot_at, with_server,
}

test "only an organizer schedules a game, and only between two teams that exist" with scenarios {
  with_server(() => {
    (ayr, bern) = (add_team("Ayr"), add_team("Bern"))
    for person in [add_person("/teams/{ayr}/skip", "Ann"), add_person("/umpires", "Una")] {
      expect book(ayr, bern, slot_at("A", "09:00"), by: person).status() == 403
    }

    expect book(ayr, ayr, slot_at("A", "09:00")).contains("a team can't play itself")
    expect book(ayr, "nowhere", slot_at("A", "09:00")).text_at("field") == "away"
    expect book("nowhere", ayr, slot_at("A", "09:00")).text_at("field") == "home"
    id = book(ayr, bern, slot_at("A", "09:00")).text_at("id")
    expect organizer().get("/games/{id}").text_at("away.name") == "Bern"
    expect is_conflict(organizer().delete("/teams/{bern}"), "has_games")
  })
}

test "neither a sheet nor a team is booked twice at once" with scenarios {
  with_server(() => {
    (ayr, bern, cork, oslo) =
      (add_team("Ayr"), add_team("Bern"), add_team("Cork"), add_team("Oslo"))
    expect book(ayr, bern, slot_at("A", "09:00")).status() == 201
    for time in ["07:01", "09:00", "10:59"] {
      expect is_conflict(book(cork, oslo, slot_at("a", time)), "sheet_busy")
      expect is_conflict(book(cork, ayr, slot_at("B", time)), "team_busy")
      expect is_conflict(book(bern, oslo, slot_at("B", time)), "team_busy")
    }

    expect book(cork, oslo, slot_at("B", "09:00")).status() == 201
    expect book(ayr, cork, slot_at("A", "11:00")).status() == 201
    expect book(ayr, oslo, slot_at("A", "07:00")).status() == 201
  })
}

test "a game that takes a whole day holds its sheet and its teams to the last minute"
    with scenarios {
  with_server(() => {
    (ayr, bern, cork, oslo) =
      (add_team("Ayr"), add_team("Bern"), add_team("Cork"), add_team("Oslo"))
    all_day = `{"sheet":"A","starts_at":"2027-03-04T10:00:00+01:00","minutes":1440}`
    id = book(ayr, bern, slot_at("A", "09:00")).text_at("id")
    expect organizer().put("/games/{id}/slot", all_day).status() == 200
    expect is_conflict(book(cork, oslo, slot_at("A", "08:59")), "sheet_busy")
    expect is_conflict(book(cork, bern, slot_at("B", "08:59")), "team_busy")
    expect book(cork, bern, slot_at("A", "09:00")).status() == 201
  })
}

test "a sheet isn't booked twice at the first or the last time that a slot can have"
    with scenarios {
  starts_at = each("-016298-09-08T13:14:56.576512Z", "+020237-04-25T10:45:03.423488Z")
  with_server(() => {
    (ayr, bern) = (add_team("Ayr"), add_team("Bern"))
    slot = json.object().put("sheet", "A").put("starts_at", starts_at).finish()
    expect book(ayr, bern, slot).status() == 201
    expect is_conflict(book(ayr, bern, slot), "sheet_busy")
  })
}

test "games are listed by time, in pages, for everyone or for one team" with scenarios {
  with_server(() => {
    (ayr, bern, cork) = (add_team("Ayr"), add_team("Bern"), add_team("Cork"))
    late = book(ayr, bern, slot_at("A", "15:00")).text_at("id")
    early = book(cork, ayr, slot_at("A", "09:00")).text_at("id")
    first = organizer().get("/games?limit=1")
    expect first.text_at("items.0.id") == early
    expect organizer().get("/games?from={first.text_at("next")}").text_at("items.0.id") == late
    expect organizer().get("/games?team={ayr}").int_at("items.size") == 2
    expect organizer().get("/games?team={bern}").int_at("items.size") == 1
  })
}

test "a page has 1 to 200 games, and a query is refused for its first bad field" with scenarios {
  with_server(() => {
    for (query, field, message) in [
      ("limit=0", "limit", "limit: it must be 1 to 200"),
      ("limit=201", "limit", "limit: it must be 1 to 200"),
      ("limit=", "limit", "limit: it has to be an integer"),
      ("limit=1&limit=2", "limit", "limit: it was sent more than once"),
      ("limit=0&disputed=x", "disputed", "disputed: it has to be true or false"),
    ] {
      reply = organizer().get("/games?{query}")
      expect reply.status() == 400 and reply.text_at("field") == field
      expect reply.text_at("message") == message
    }
  })
}

test "a page repeats the games that have moved past the one before it" with scenarios {
  with_server(() => {
    _ = set_up_red()
    next = organizer().get("/games?limit=2").text_at("next")
    expect has_moved(DelayRequest { from: at_time("09:00"), minutes: 45 }.send(), 6)
    rest = organizer().get("/games?from={next}")
    expect rest.int_at("items.size") == 6 and rest.json_at("next") == "null"
  })
}

test "a game is moved only to a free slot, and canceling it frees its slot" with scenarios {
  with_server(() => {
    (ayr, bern, cork) = (add_team("Ayr"), add_team("Bern"), add_team("Cork"))
    first = game_path(book(ayr, bern, slot_at("A", "09:00")))
    second = game_path(book(ayr, cork, slot_at("B", "12:00")))
    expect organizer().put("{second}/slot", slot_at("B", "11:00")).status() == 200
    expect is_conflict(organizer().put("{second}/slot", slot_at("B", "10:00")), "team_busy")
    expect organizer().post("{first}/cancel", "").text_at("status") == "canceled"
    expect organizer().put("{second}/slot", slot_at("A", "10:00")).text_at("slot.sheet") == "A"
    expect is_conflict(organizer().put("{first}/slot", slot_at("C", "18:00")), "game_canceled")
  })
}

test "a game that's moved without `minutes` keeps its length, and holds its sheet for all of it"
    with scenarios {
  with_server(() => {
    (desk, _) = set_up_red()
    id = book(desk.id("Ayr"), desk.id("Bern"), slot_at("A", "10:00", day: 6, minutes: 150))
      .text_at("id")
    path = "/games/{id}/slot"
    expect organizer().put(path, slot_at("B", "10:00", day: 6)).int_at("slot.minutes") == 150
    expect organizer().get("/games/{id}/history").int_at("items.1.event.minutes") == 150

    expect is_conflict(
      book(desk.id("Cork"), desk.id("Oslo"), slot_at("B", "12:00", day: 6)),
      "sheet_busy",
    )
    expect book(desk.id("Cork"), desk.id("Oslo"), slot_at("B", "12:30", day: 6))
        .int_at("slot.minutes")
      == 120

    later = slot_at("B", "10:15", day: 6)
    shorter = slot_at("B", "10:15", day: 6, minutes: 120)
    expect is_conflict(organizer().put(path, later), "sheet_busy")
    for minutes in ["null", "0", "1441"] {
      refused = organizer().put(path, shorter.replace("120", minutes))
      expect refused.status() == 400 and refused.text_at("field") == "minutes"
    }

    expect organizer().put(path, shorter).int_at("slot.minutes") == 120
    expect organizer().put("/games/nowhere/slot", later).status() == 404
  })
}

// ## Races

test "of two organizers who book a sheet at once, only one gets it" with scenarios {
  with_server(() => {
    teams = ["Ayr", "Bern", "Cork", "Oslo"].map(name => add_team(name))
    statuses = simulate(only: [], () => tasks.map_index(2, i => {
      book(teams[2 * i], teams[2 * i + 1], slot_at("A", "09:00")).status()
    }))

    expect statuses.has(201) and statuses.has(409)
  })
}

test "a move without `minutes` never undoes a length that's given at the same time" with scenarios {
  with_server(() => {
    game = set_up_match()
    slots = [slot_at("A", "10:00", minutes: 150), slot_at("B", "10:00")]
    statuses = simulate(only: [], () => tasks.map_index(2, i => { game.move(slots[i]).status() }))

    expect statuses == [200, 200] and game.show().int_at("slot.minutes") == 150
  })
}

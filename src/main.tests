// These tests run the real server on a simulated network, disk and clock.
import json
import server/scenarios { Reply, TestClient, anonymous, as_user, kill, start }

const organizer_token = "olga-0123456789abcdef"

fn with_server(scene: fn()) {
  scenarios.run(main, settings: ["ORGANIZER_TOKENS=olga:{organizer_token}"], scene)
}

fn organizer() -> TestClient {
  as_user("olga").with_header("authorization", "Bearer {organizer_token}")
}

fn named(name: Str) -> Text { json.object().put("name", name).finish() }

fn is_conflict(reply: Reply, code: Str) -> Bool {
  reply.status() == 409 and reply.text_at("error") == code
}

// ## Teams

test "only an organizer enters a team" with scenarios {
  with_server(() => {
    stranger = anonymous().with_header("authorization", "Bearer [REDACTED]")
    expect anonymous().post("/teams", named("Ayr")).status() == 401
    expect stranger.post("/teams", named("Ayr")).status() == 401
    expect organizer().post("/teams", named("Ayr")).status() == 201
  })
}

test "a team needs a name of its own, even after a crash" with scenarios {
  with_server(() => {
    expect organizer().post("/teams", named(" ")).status() == 400
    expect organizer().post("/teams", named("Ayr")).text_at("name") == "Ayr"
    kill()
    start([])
    expect is_conflict(organizer().post("/teams", named("ayr ")), "name_taken")
  })
}

fn add_team(name: Str) -> Text { organizer().post("/teams", named(name)).text_at("id") }

test "teams are listed by name, and can be renamed" with scenarios {
  with_server(() => {
    (zug, bern) = (add_team("Zug"), add_team("Bern"))
    expect is_conflict(organizer().put("/teams/{zug}", named("BERN")), "name_taken")
    expect organizer().put("/teams/{zug}", named("ayr")).status() == 200
    expect organizer().put("/teams/nowhere", named("Oslo")).status() == 404
    teams = organizer().get("/teams")
    expect teams.text_at("items.0.id") == zug and teams.text_at("items.1.id") == bern
  })
}

test "removing a team revokes its skip's token" with scenarios {
  with_server(() => {
    ayr = add_team("Ayr")
    ann = add_person("/teams/{ayr}/skip", "Ann")
    expect ann.delete("/teams/{ayr}").status() == 403
    expect organizer().delete("/teams/{ayr}").status() == 204
    expect ann.get("/teams").status() == 401
    expect organizer().get("/teams").int_at("items.size") == 0
  })
}

// ## People

fn add_person(path: Str, name: Str) -> TestClient {
  as_user(name).with_login(organizer().post(path, named(name)), token_at: "token")
}

fn id_of(person: TestClient) -> Text { person.get("/me").text_at("id") }

test "a token signs in the person that it was issued for" with scenarios {
  with_server(() => {
    ayr = add_team("Ayr")
    (ann, una) = (add_person("/teams/{ayr}/skip", "Ann"), add_person("/umpires", "Una"))
    expect ann.get("/me").text_at("role") == "skip" and ann.get("/me").text_at("team") == ayr
    expect una.get("/me").text_at("role") == "umpire"
    expect organizer().get("/me").text_at("role") == "organizer"
    expect organizer().get("/people").int_at("items.size") == 2
    expect not organizer().get("/people").contains("token")
    expect organizer().post("/teams/nowhere/skip", named("Bo")).status() == 404
  })
}

test "a team gets a new skip only once the old one's token is revoked" with scenarios {
  with_server(() => {
    path = "/teams/{add_team("Ayr")}/skip"
    ann = add_person(path, "Ann")
    expect is_conflict(organizer().post(path, named("Bo")), "has_skip")
    expect organizer().delete("/people/{id_of(ann)}").status() == 204
    expect ann.get("/me").status() == 401
    expect add_person(path, "Bo").get("/me").text_at("name") == "Bo"
  })
}

test "umpires and skips can't hand out or revoke tokens, even under an organizer's name"
    with scenarios {
  with_server(() => {
    (ayr, bern) = (add_team("Ayr"), add_team("Bern"))
    people = [add_person("/teams/{ayr}/skip", "Ann"), add_person("/umpires", "olga")]
    for person in people {
      expect person.post("/umpires", named("Eve")).status() == 403
      expect person.post("/teams/{bern}/skip", named("Eve")).status() == 403
      expect person.delete("/people/{id_of(people[0])}").status() == 403
      expect person.get("/people").status() == 403
    }
  })
}

// ## The draw

fn slot_json(sheet: Str, time: Str) -> Text {
  json.object().put("sheet", sheet).put("starts_at", "2027-03-05T{time}:00Z").finish()
}

// A game of two ends, which takes two hours.
fn game_json(home: Str, away: Str, sheet: Str, time: Str) -> Text {
  "\{\"home\":\"{home}\",\"away\":\"{away}\",\"scheduled_ends\":2,\"slot\":{slot_json(sheet, time)}}"
}

fn book(home: Str, away: Str, sheet: Str, time: Str) -> Reply {
  organizer().post("/games", game_json(home, away, sheet, time))
}

test "only an organizer schedules a game, and only between two teams that exist" with scenarios {
  with_server(() => {
    (ayr, bern) = (add_team("Ayr"), add_team("Bern"))
    for person in [add_person("/teams/{ayr}/skip", "Ann"), add_person("/umpires", "Una")] {
      expect person.post("/games", game_json(ayr, bern, "A", "09:00")).status() == 403
    }

    expect book(ayr, ayr, "A", "09:00").contains("a team can't play itself")
    expect book(ayr, "nowhere", "A", "09:00").text_at("field") == "away"
    expect book("nowhere", ayr, "A", "09:00").text_at("field") == "home"
    id = book(ayr, bern, "A", "09:00").text_at("id")
    expect organizer().get("/games/{id}").text_at("away.name") == "Bern"
    expect is_conflict(organizer().delete("/teams/{bern}"), "has_games")
  })
}

test "neither a sheet nor a team is booked twice at once" with scenarios {
  with_server(() => {
    (ayr, bern, cork, oslo) =
      (add_team("Ayr"), add_team("Bern"), add_team("Cork"), add_team("Oslo"))
    expect book(ayr, bern, "A", "09:00").status() == 201
    for time in ["07:01", "09:00", "10:59"] {
      expect is_conflict(book(cork, oslo, "a", time), "sheet_busy")
      expect is_conflict(book(cork, ayr, "B", time), "team_busy")
      expect is_conflict(book(bern, oslo, "B", time), "team_busy")
    }

    expect book(cork, oslo, "B", "09:00").status() == 201
    expect book(ayr, cork, "A", "11:00").status() == 201
    expect book(ayr, oslo, "A", "07:00").status() == 201
  })
}

test "games are listed by time, in pages, for everyone or for one team" with scenarios {
  with_server(() => {
    (ayr, bern, cork) = (add_team("Ayr"), add_team("Bern"), add_team("Cork"))
    late = book(ayr, bern, "A", "15:00").text_at("id")
    early = book(cork, ayr, "A", "09:00").text_at("id")
    first = organizer().get("/games?limit=1")
    expect first.text_at("items.0.id") == early
    expect organizer().get("/games?from={first.text_at("next")}").text_at("items.0.id") == late
    expect organizer().get("/games?team={ayr}").int_at("items.size") == 2
    expect organizer().get("/games?team={bern}").int_at("items.size") == 1
  })
}

test "a game is moved only to a free slot, and canceling it frees its slot" with scenarios {
  with_server(() => {
    (ayr, bern, cork) = (add_team("Ayr"), add_team("Bern"), add_team("Cork"))
    first = "/games/{book(ayr, bern, "A", "09:00").text_at("id")}"
    second = "/games/{book(ayr, cork, "B", "12:00").text_at("id")}"
    expect organizer().put("{second}/slot", slot_json("B", "11:00")).status() == 200
    expect is_conflict(organizer().put("{second}/slot", slot_json("B", "10:00")), "team_busy")
    expect organizer().post("{first}/cancel", "").text_at("status") == "canceled"
    expect organizer().put("{second}/slot", slot_json("A", "10:00")).text_at("slot.sheet") == "A"
    expect is_conflict(organizer().put("{first}/slot", slot_json("C", "18:00")), "game_canceled")
  })
}

test "a game's history has each change that was made, and none that was refused" with scenarios {
  with_server(() => {
    (ayr, bern) = (add_team("Ayr"), add_team("Bern"))
    game = "/games/{book(ayr, bern, "A", "09:00").text_at("id")}"
    expect organizer().put("{game}/slot", slot_json("B", "09:00")).int_at("revision") == 2
    expect add_person("/umpires", "Una").post("{game}/cancel", "").status() == 403
    records = organizer().get("{game}/history")
    expect records.int_at("items.size") == 2
    expect records.text_at("items.0.event.slot.sheet") == "A"
    expect records.text_at("items.1.event.type") == "moved"
    expect records.text_at("items.1.by.name") == "olga"
    expect organizer().get("/games/nowhere/history").status() == 404
  })
}

// Entering, renaming and removing teams.
import server/scenarios { anonymous, kill, start }
import ./helpers { add_person, add_team, is_conflict, named, organizer, with_server }

test "only an organizer enters a team" with scenarios {
  with_server(() => {
    stranger = anonymous().with_header("authorization", "Bearer [REDACTED]")
    expect anonymous().post("/teams", named("Ayr")).status() == 401
    expect stranger.post("/teams", named("Ayr")).status() == 401
    expect organizer().post("/teams", named("Ayr")).status() == 201
  })
}

test "a team needs a name of its own, even after a crash" with scenarios {
  with_server(() => {
    expect organizer().post("/teams", named(" ")).status() == 400
    expect organizer().post("/teams", named("Ayr")).text_at("name") == "Ayr"
    kill()
    start([])
    expect is_conflict(organizer().post("/teams", named("ayr ")), "name_taken")
  })
}

test "teams are listed by name, and can be renamed" with scenarios {
  with_server(() => {
    (zug, bern) = (add_team("Zug"), add_team("Bern"))
    expect is_conflict(organizer().put("/teams/{zug}", named("BERN")), "name_taken")
    expect organizer().put("/teams/{zug}", named("ayr")).status() == 200
    expect organizer().put("/teams/nowhere", named("Oslo")).status() == 404
    teams = organizer().get("/teams")
    expect teams.text_at("items.0.id") == zug and teams.text_at("items.1.id") == bern
  })
}

test "removing a team revokes its skip's token" with scenarios {
  with_server(() => {
    ayr = add_team("Ayr")
    ann = add_person("/teams/{ayr}/skip", "Ann")
    expect ann.delete("/teams/{ayr}").status() == 403
    expect organizer().delete("/teams/{ayr}").status() == 204
    expect ann.get("/teams").status() == 401
    expect organizer().get("/teams").int_at("items.size") == 0
  })
}

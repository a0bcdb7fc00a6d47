// These tests run the real server on a simulated network, disk and clock.
import json
import server/scenarios { Reply, TestClient, anonymous, as_user, kill, start }

const organizer_token = "olga-0123456789abcdef"

fn with_server(scene: fn()) {
  scenarios.run(main, settings: ["ORGANIZER_TOKENS=olga:{organizer_token}"], scene)
}

fn organizer() -> TestClient {
  as_user("olga").with_header("authorization", "Bearer {organizer_token}")
}

fn named(name: Str) -> Text { json.object().put("name", name).finish() }

fn is_conflict(reply: Reply, code: Str) -> Bool {
  reply.status() == 409 and reply.text_at("error") == code
}

// ## Teams

test "only an organizer enters a team" with scenarios {
  with_server(() => {
    stranger = anonymous().with_header("authorization", "Bearer [REDACTED]")
    expect anonymous().post("/teams", named("Ayr")).status() == 401
    expect stranger.post("/teams", named("Ayr")).status() == 401
    expect organizer().post("/teams", named("Ayr")).status() == 201
  })
}

test "a team needs a name of its own, even after a crash" with scenarios {
  with_server(() => {
    expect organizer().post("/teams", named(" ")).status() == 400
    expect organizer().post("/teams", named("Ayr")).text_at("name") == "Ayr"
    kill()
    start([])
    expect is_conflict(organizer().post("/teams", named("ayr ")), "name_taken")
  })
}

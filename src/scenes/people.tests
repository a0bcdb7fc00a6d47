// Signing in, and the tokens that an organizer hands out and revokes.
import codec
import json
import sha256
import tasks
import server/scenarios { Reply, anonymous, as_user, kill, start }
import ./helpers {
  add_person, add_team, card_json, id_of, is_conflict, named, organizer, organizer_token,
  set_up_match, set_up_red, slot_at, with_key, with_server,
}

test "a token signs in the person that it was issued for" with scenarios {
  with_server(() => {
    ayr = add_team("Ayr")
    (ann, una) = (add_person("/teams/{ayr}/skip", "Ann"), add_person("/umpires", "Una"))
    expect ann.get("/me").text_at("role") == "skip" and ann.get("/me").text_at("team") == ayr
    expect una.get("/me").text_at("role") == "umpire"
    expect organizer().get("/me").text_at("role") == "organizer"
    expect organizer().get("/people").int_at("items.size") == 2
    expect not organizer().get("/people").contains("token")
    expect organizer().post("/teams/nowhere/skip", named("Bo")).status() == 404
  })
}

test "a team gets a new skip only once the old one's token is revoked" with scenarios {
  with_server(() => {
    path = "/teams/{add_team("Ayr")}/skip"
    ann = add_person(path, "Ann")
    expect is_conflict(organizer().post(path, named("Bo")), "has_skip")
    expect organizer().delete("/people/{id_of(ann)}").status() == 204
    expect ann.get("/me").status() == 401
    expect add_person(path, "Bo").get("/me").text_at("name") == "Bo"
  })
}

test "a team's new skip takes over its waiting entry and its open dispute" with scenarios {
  with_server(() => {
    (desk, _) = set_up_red()
    (game, ann) = (desk.game("Ayr v Oslo"), desk.skips["Ayr"])
    expect game.enter(ann, 1, 2, 0).status() == 200 and game.dispute(ann).status() == 200
    expect organizer().delete("/people/{id_of(ann)}").status() == 204
    al = add_person("/teams/{desk.id("Ayr")}/skip", "Al")
    expect is_conflict(game.dispute(al), "dispute_open")

    withdrawn = al.delete("{game.path}/waiting")
    expect withdrawn.status() == 200 and withdrawn.text_at("status") == "scheduled"
    expect withdrawn.int_at("revision") == 4 and withdrawn.int_at("open_disputes.size") == 1
    records = al.get("{game.path}/history")
    names =
      List.filled_by(records.int_at("items.size"), at => records.text_at("items.{at}.by.name"))
    expect names == ["olga", "Ann", "Ann", "Al"]
  })
}

test "umpires and skips can't hand out or revoke tokens, even under an organizer's name"
    with scenarios {
  with_server(() => {
    (ayr, bern) = (add_team("Ayr"), add_team("Bern"))
    people = [add_person("/teams/{ayr}/skip", "Ann"), add_person("/umpires", "olga")]
    for person in people {
      expect person.post("/umpires", named("Eve")).status() == 403
      expect person.post("/teams/{bern}/skip", named("Eve")).status() == 403
      expect person.delete("/people/{id_of(people[0])}").status() == 403
      expect person.get("/people").status() == 403
    }
  })
}

test "reading the schedule or the standings needs a token" with scenarios {
  with_server(() => {
    for path in ["/games", set_up_match().path, "/standings"] {
      expect anonymous().get(path).status() == 401
    }
  })
}

// ## Keeping tokens secret

test "a token is shown once, and no other reply, log line or file gives it away" with scenarios {
  with_server(() => {
    since = scenarios.checkpoint()
    game = set_up_match()
    issuer = with_key(organizer(), "issue")
    issued = issuer.post("/umpires", named("Uma"))
    token = issued.text_at("token")
    hash = codec.hex(sha256.sha256(token))
    uma = as_user("uma").with_login(issued, token_at: "token")
    expect scenarios.stored_rows("people").any(row => row.value.contains(hash))

    var replies: List<Reply> = [
      game.measure(uma, "home", "1"),
      issuer.post("/umpires", named("Uma")),
    ]
    for caller in [organizer(), uma, game.home_skip, anonymous()] {
      for (method, pattern) in scenarios.served_routes().filter(((method, _)) => method == "GET") {
        replies.push(caller.call(method, pattern.replace("/games/:id", game.path), ""))
      }

      replies.push(caller.post("/umpires", named("Uma")))
      replies.push(caller.post("{game.path}/concession/confirm", ""))
    }

    replies.push(organizer().delete("/people/{issued.text_at("id")}"))
    replies.push(uma.get("/me"))
    for secret in [token, hash, organizer_token] {
      expect not replies.any(reply => reply.contains(secret))
      expect not since.was_logged(secret)
    }

    for secret in [token, organizer_token] { expect scenarios.count_files_containing(secret) == 0 }
  })
}

test "a retry shows no token and adds nobody, even after a crash" with scenarios {
  with_server(() => {
    _ = set_up_red()
    issuer = with_key(organizer(), "issue")
    issued = issuer.post("/umpires", named("Uma"))
    expect issued.status() == 201
    for is_restarted in [false, true] {
      if is_restarted {
        kill()
        start([])
      }

      retried = issuer.post("/umpires", named("Uma"))
      expect is_conflict(retried, "already_done") and not retried.contains(issued.text_at("token"))
      expect not retried.body.contains(`"token"`)
    }

    expect organizer().get("/people").body.count(`"name":"Uma"`) == 1
    expect as_user("uma").with_login(issued, token_at: "token").get("/me").text_at("name") == "Uma"
  })
}

test "a token that's sent in place of its holder's id isn't logged" with scenarios {
  with_server(() => {
    since = scenarios.checkpoint()
    token = organizer().post("/umpires", named("Una")).text_at("token")
    expect organizer().delete("/people/{token}").status() == 404
    expect not since.was_logged(token)
  })
}

test "nothing that a caller writes in a path, a query, a header or a body is logged"
    with scenarios {
  words = "0123456789abcdef0123456789abcdef"  // They could be a token, and they look like an id.
  with_server(() => {
    since = scenarios.checkpoint()
    game = set_up_match()
    (id, team) = (game.show().text_at("id"), add_team(words))
    slot = slot_at(words, "09:00")
    reason = json.object().put("reason", words).finish()
    decision = json.object().put("decision", words).finish()
    expect add_person("/teams/{team}/skip", words).get("/me").status() == 200
    expect game.move(slot).status() == 200
    number = game.home_skip.post("{game.path}/disputes", reason).int_at("revision")
    expect game.umpire.post("{game.path}/disputes/{number}/ruling", decision).status() == 200

    for caller in [organizer(), game.umpire, game.home_skip, anonymous()] {
      for (method, pattern) in scenarios.served_routes() {
        for given_id in [words, id] {
          parts = pattern.split('/').map(part => {
            if part == ":id" { given_id } else if part.starts_with(":") { words } else { part }
          })

          body = if method == "GET" { "" } else { json.object().put(words, words).finish() }
          _ = with_key(caller, words).call(method, "{parts.join("/")}?from={words}", body)
        }
      }
    }

    expect since.places_reached(words) == []
  })
}

// ## Revoking a token

test "the log says who and which team were removed, to be done again after a restore"
    with scenarios {
  with_server(() => {
    (team, umpire) = (add_team("Ayr"), id_of(add_person("/umpires", "Una")))
    since = scenarios.checkpoint()
    expect organizer().delete("/people/{umpire}").status() == 204 and since.was_logged(umpire)
    expect organizer().delete("/teams/{team}").status() == 204 and since.was_logged(team)
  })
}

test "an umpire whose token is revoked during their request can't change the card" with scenarios {
  with_server(() => {
    game = set_up_match()
    (id, slow) = (id_of(game.umpire), game.umpire.with_slow_body(2s))
    statuses = tasks.map_index(2, i => {
      if i == 0 {
        return slow.put("{game.path}/card", card_json(1, [(1, 0), (1, 0)])).status()
      }

      scenarios.wait(1s)
      organizer().delete("/people/{id}").status()
    })

    expect statuses == [401, 204]
    expect game.home_skip.get(game.path).int_at("revision") == 1
  })
}

test "a revoked token stays revoked after a power loss, and the others still work" with scenarios {
  with_server(() => {
    game = set_up_match()
    expect organizer().delete("/people/{id_of(game.home_skip)}").status() == 204
    scenarios.power_loss()
    start([])
    expect game.enter(game.home_skip, 1, 1, 0).status() == 401
    expect game.enter(game.away_skip, 1, 1, 0).status() == 200
  })
}

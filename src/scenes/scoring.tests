// How the two skips keep the score.
import json
import tasks
import server/scenarios
import ./helpers {
  add_person, add_team, id_of, is_conflict, organizer, set_up_match, table_of_standings, with_key,
  with_server,
}

test "an end counts only once the opposing skip confirms it" with scenarios {
  with_server(() => {
    game = set_up_match()
    entered = game.enter(game.away_skip, 1, 0, 3)
    expect entered.int_at("away.score") == 0 and entered.int_at("waiting.score.away") == 3
    expect is_conflict(game.confirm(game.away_skip, 1, 0, 3), "own_entry")
    expect is_conflict(game.enter(game.home_skip, 1, 1, 0), "entry_waiting")
    confirmed = game.confirm(game.home_skip, 1, 0, 3)
    expect confirmed.int_at("away.score") == 3 and confirmed.json_at("waiting") == "null"
  })
}

test "only the game's two skips keep its score" with scenarios {
  with_server(() => {
    game = set_up_match()
    others = [organizer(), game.umpire, add_person("/teams/{add_team("Cork")}/skip", "Cy")]
    for other in others { expect game.enter(other, 1, 1, 0).status() == 403 }
    expect game.enter(game.home_skip, 1, 1, 0).status() == 200
    for other in others {
      expect game.confirm(other, 1, 1, 0).status() == 403
      expect other.delete("{game.path}/waiting").status() == 403
    }
  })
}

test "an end may be blank, but not scored by both teams or out of order" with scenarios {
  with_server(() => {
    game = set_up_match()
    expect game.enter(game.home_skip, 1, 1, 1).contains("both teams can't score in the same end")
    for number in [-1, 0, 2] {
      expect is_conflict(game.enter(game.home_skip, number, 1, 0), "not_next_end")
    }

    expect game.agree(1, 0, 0).int_at("ends.size") == 1
  })
}

test "a skip can't be made to confirm a score that was swapped after they saw it" with scenarios {
  with_server(() => {
    game = set_up_match()
    expect game.enter(game.home_skip, 1, 1, 0).status() == 200
    expect is_conflict(game.away_skip.delete("{game.path}/waiting"), "not_own_entry")
    expect game.home_skip.delete("{game.path}/waiting").status() == 200
    expect is_conflict(game.confirm(game.away_skip, 1, 1, 0), "nothing_waiting")
    expect game.enter(game.home_skip, 1, 6, 0).status() == 200
    expect is_conflict(game.confirm(game.away_skip, 1, 1, 0), "entry_differs")
  })
}

test "a team's new skip can't confirm what its old skip entered" with scenarios {
  with_server(() => {
    game = set_up_match()
    ayr = game.enter(game.home_skip, 1, 8, 0).text_at("home.team")
    expect organizer().delete("/people/{id_of(game.home_skip)}").status() == 204
    expect is_conflict(game.confirm(add_person("/teams/{ayr}/skip", "Al"), 1, 8, 0), "own_entry")
  })
}

test "neither the skips nor an organizer can undo what was agreed" with scenarios {
  with_server(() => {
    game = set_up_match()
    expect game.agree(1, 1, 0).text_at("status") == "in_progress"
    expect is_conflict(game.enter(game.home_skip, 1, 2, 0), "end_agreed")
    expect game.agree(2, 0, 1).text_at("status") == "in_progress"
    expect game.agree(3, 0, 2).text_at("winner") == "away"
    for number in [3, 4] {
      expect is_conflict(game.enter(game.home_skip, number, 5, 0), "game_over")
    }

    expect is_conflict(game.cancel(), "game_started")
  })
}

// ## Concessions

test "a concession ends the game once the opposing skip confirms it" with scenarios {
  with_server(() => {
    game = set_up_match()
    (concede, confirm) = ("{game.path}/concession", "{game.path}/concession/confirm")
    expect game.agree(1, 4, 0).status() == 200
    expect game.home_skip.post(concede, "").text_at("waiting.type") == "concession"
    expect game.show().text_at("status") == "in_progress"
    expect is_conflict(game.home_skip.post(confirm, ""), "own_entry")
    expect is_conflict(game.confirm(game.away_skip, 2, 0, 0), "entry_differs")
    expect game.away_skip.post(confirm, "").text_at("winner") == "away"
    expect is_conflict(game.away_skip.post(concede, ""), "game_over")
  })
}

test "a concession or its confirmation that names a team is refused" with scenarios {
  with_server(() => {
    game = set_up_match()
    (concede, confirm) = ("{game.path}/concession", "{game.path}/concession/confirm")
    for body in [`{"conceded_by":"away"}`, `{"conceded_by":"home"}`] {
      expect game.home_skip.post(concede, body).status() == 400
    }

    expect game.show().text_at("status") == "scheduled" and game.show().int_at("revision") == 1
    expect game.home_skip.post(concede, "").status() == 200
    for body in [`{"conceded_by":"away"}`, "we give up"] {
      expect game.away_skip.post(confirm, body).status() == 400
    }

    waiting = game.show()
    expect waiting.text_at("waiting.type") == "concession" and waiting.int_at("revision") == 2
    expect game.away_skip.post(confirm, `{}`).text_at("winner") == "away"
  })
}

const empty_bodies: List<Text> = ["", `{}`, " \{\n\t}\r\n"]

test "a concession is made or confirmed just when its body says nothing" (
  words: Text,
  sample: json.Sample,
) with scenarios {
  empty = each(empty_bodies)
  value = json.encode(sample.tree())
  var bodies: List<Text> = [" ", "null", "[]", `""`, `{`, `{}{}`, "conceded_by=away"]
  bodies += [words, value, `{}` + value, "\{{json.quote(words)}:{value}}"]
  bodies.retain(body => body != "" and body.words().list().join("") != `{}`)

  with_server(() => {
    game = set_up_match()
    for (skip, route) in [(game.home_skip, "concession"), (game.away_skip, "concession/confirm")] {
      before = game.show().body
      for body in bodies {
        for body_type in [scenarios.BodyType.json, :form, :text] {
          expect skip.post("{game.path}/{route}", body, body_type).status() == 400
        }
      }

      expect game.show().body == before
      expect skip.post("{game.path}/{route}", empty).status() == 200
    }

    expect game.show().text_at("conceded_by") == "home"
  })
}

test "confirming a concession doesn't confirm an end" with scenarios {
  with_server(() => {
    game = set_up_match()
    expect game.enter(game.home_skip, 1, 8, 0).status() == 200
    expect is_conflict(game.away_skip.post("{game.path}/concession/confirm", ""), "entry_differs")
  })
}

// ## Races and failures

test "when a confirmation races with a withdrawal, only one succeeds" with scenarios {
  with_server(() => {
    game = set_up_match()
    expect game.enter(game.home_skip, 1, 2, 0).status() == 200
    statuses = simulate(only: [], () => tasks.map_index(2, i => {
      if i == 0 { return game.confirm(game.away_skip, 1, 2, 0).status() }
      game.home_skip.delete("{game.path}/waiting").status()
    }))

    expect statuses.has(200) and statuses.has(409)
    expect game.show().int_at("home.score") == if statuses[0] == 200 { 2 } else { 0 }
  })
}

test "when both skips enter the same score at once, it still has to be confirmed" with scenarios {
  with_server(() => {
    game = set_up_match()
    skips = [game.home_skip, game.away_skip]
    statuses =
      simulate(only: [], () => tasks.map_index(2, i => game.enter(skips[i], 1, 2, 0).status()))
    expect statuses.has(200) and statuses.has(409)
    expect game.show().text_at("waiting.by") == if statuses[0] == 200 { "home" } else { "away" }
    expect game.show().int_at("ends.size") == 0
  })
}

// This runs many times, with a crash, a power loss or a disk fault at each write in turn.
test "whatever fails, an acknowledged result is kept, and a retry doesn't repeat it"
    with scenarios {
  with_server(() => {
    game = set_up_match()
    expect game.agree(1, 0, 0).status() == 200
      and game.enter(game.home_skip, 2, 1, 0).status() == 200
    (bo, umpire) = (with_key(game.away_skip, "confirm"), with_key(game.umpire, "measure"))
    replies = simulate(() => tasks.map_index(2, i => {
      if i == 0 { game.confirm(bo, 2, 1, 0) } else { game.measure(umpire, "home", "1.5") }
    }))

    saved = game.show()
    if replies[0].end is :status(200) { expect table_of_standings()[0] == "1 Ayr 1-0" }
    if replies[1].end is :status(200) { expect saved.json_at("home.draw_shot_cm") == "1.5" }
    expect game.home_skip.get("{game.path}/history").int_at("items.size")
      == saved.int_at("revision")

    expect game.confirm(bo, 2, 1, 0).status() == 200
    expect game.measure(umpire, "home", "1.5").status() == 200
    expect game.show().int_at("revision") == 6 and game.show().int_at("ends.size") == 2
  })
}

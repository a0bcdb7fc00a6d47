// An umpire's corrections to a card.
import tasks
import server/scenarios { Reply, kill, start }
import ./helpers {
  add_person, book, card_json, game_path, id_of, is_conflict, Match, organizer, score_json,
  set_up_match, slot_at, table_of_standings, with_server,
}

test "only an umpire changes an agreed result, and the history keeps both" with scenarios {
  with_server(() => {
    game = set_up_match()
    expect game.agree(1, 2, 0).status() == 200 and game.agree(2, 0, 1).text_at("winner") == "home"
    for other in [organizer(), game.home_skip, game.away_skip] {
      expect other.put("{game.path}/card", card_json(5, [(2, 0), (0, 3)])).status() == 403
    }

    expect game.correct([(2, 0), (0, 3)]).text_at("winner") == "away"
    expect organizer().delete("/people/{id_of(game.umpire)}").status() == 204
    records = game.away_skip.get("{game.path}/history")
    expect records.json_at("items.4.event.score") == score_json(0, 1)
    expect records.json_at("items.5.event.ends.1") == score_json(0, 3)
    expect records.text_at("items.5.event.reason") == "measured"
    expect records.text_at("items.5.by.name") == "Una"
  })
}

test "an umpire's card has to be one that could have been played" with scenarios {
  with_server(() => {
    game = set_up_match()
    expect game.correct([(1, 1)]).status() == 400
    expect is_conflict(game.correct([(1, 0), (1, 0), (0, 3)]), "end_after_result")
    without_concession = `{"revision":1,"ends":[],"reason":"measured"}`
    expect game.umpire.put("{game.path}/card", without_concession).text_at("field") == "conceded_by"
  })
}

test "a correction that levels a game opens it for an extra end" with scenarios {
  with_server(() => {
    game = set_up_match()
    expect game.correct([(2, 0), (0, 1)]).text_at("status") == "final"
    expect game.correct([(1, 0), (0, 1)]).text_at("status") == "in_progress"
    expect game.agree(3, 0, 1).text_at("winner") == "away"
  })
}

test "an umpire can record a forfeit, which drops a waiting entry" with scenarios {
  with_server(() => {
    game = set_up_match()
    expect game.enter(game.home_skip, 1, 1, 0).status() == 200
    forfeited = game.correct([], conceded_by: `"away"`)
    expect forfeited.text_at("winner") == "home" and forfeited.json_at("waiting") == "null"
  })
}

// ## Stale corrections

// A game of eight ends, whose first end was agreed as 2-0 at revision 3.
fn set_up_second_end() -> Match {
  short = set_up_match()
  (ayr, bern) = (short.show().text_at("home.team"), short.show().text_at("away.team"))
  game = Match { ..short, path: game_path(book(ayr, bern, slot_at("A", "09:00", day: 6))) }
  expect game.agree(1, 2, 0).int_at("revision") == 3
  game
}

// Gives the first end to the away team, as an umpire who read the game at this revision.
fn Match.reverse_first_end(self, revision: Int) -> Reply {
  @umpire.put("{@path}/card", card_json(revision, [(0, 2)]))
}

test "a skip can't hold off a correction by entering, withdrawing and disputing" with scenarios {
  with_server(() => {
    game = set_up_second_end()
    expect game.enter(game.home_skip, 2, 1, 0).status() == 200
    expect game.home_skip.delete("{game.path}/waiting").status() == 200
    expect game.dispute(game.home_skip).status() == 200
    expect game.enter(game.home_skip, 2, 1, 0).status() == 200
    expect game.measure(game.umpire, "home", "12.5").int_at("revision") == 8

    corrected = game.reverse_first_end(3)
    expect corrected.status() == 200
    expect corrected.int_at("revision") == 9 and corrected.json_at("waiting") == "null"
    expect corrected.json_at("ends") == "[{score_json(0, 2)}]"
    expect corrected.json_at("home.draw_shot_cm") == "12.5"
    expect corrected.int_at("open_disputes.size") == 1

    records = game.home_skip.get("{game.path}/history")
    expect records.int_at("items.size") == 9
    expect records.text_at("items.6.event.type") == "end_entered"
    expect records.text_at("items.8.event.type") == "corrected"
    expect records.int_at("items.8.event.revision") == 3

    // A correction makes earlier revisions stale, even if it leaves the card the same.
    for revision in [3, 8, 0, 10, Int.min_value(), Int.max_value()] {
      expect is_conflict(game.reverse_first_end(revision), "stale_revision")
    }

    expect game.reverse_first_end(9).status() == 200
    expect is_conflict(game.reverse_first_end(9), "stale_revision")
    expect game.enter(game.home_skip, 2, 1, 0).status() == 200
  })
}

test "a stored game's confirmed end makes a correction stale, and a withdrawn one doesn't"
    with scenarios {
  with_server(() => {
    game = set_up_second_end()
    expect game.enter(game.home_skip, 2, 1, 0).status() == 200
    expect game.home_skip.delete("{game.path}/waiting").int_at("revision") == 5
    kill()
    start([])
    expect is_conflict(game.reverse_first_end(2), "stale_revision")
    expect game.reverse_first_end(3).status() == 200
  })
}

test "a concession makes a correction stale once it's confirmed, but a move or a ruling never does"
    with scenarios {
  is_confirmed = each(false, true)
  with_server(() => {
    game = set_up_second_end()
    expect game.away_skip.post("{game.path}/concession", "").status() == 200
    if is_confirmed {
      expect game.home_skip.post("{game.path}/concession/confirm", "").status() == 200
    }

    expect game.move(slot_at("B", "15:00")).status() == 200
    expect game.rule_on(game.umpire, game.dispute(game.away_skip).int_at("revision")).status()
      == 200
    reply = game.reverse_first_end(3)
    expect if is_confirmed { is_conflict(reply, "stale_revision") } else { reply.status() == 200 }
  })
}

// ## Races and failures

test "a correction and a confirmation at the same time never overwrite each other" with scenarios {
  with_server(() => {
    game = set_up_match()
    expect game.enter(game.home_skip, 1, 2, 0).int_at("revision") == 2
    statuses = simulate(only: [], () => tasks.map_index(2, i => {
      if i == 0 { return game.confirm(game.away_skip, 1, 2, 0).status() }
      game.umpire.put("{game.path}/card", card_json(2, [(3, 0)])).status()
    }))

    expect statuses.has(200) and statuses.has(409)
    expect game.show().int_at("home.score") == if statuses[0] == 200 { 2 } else { 3 }
  })
}

test "a correction gets through while both skips are entering and withdrawing" with scenarios {
  with_server(() => {
    game = set_up_second_end()
    statuses = simulate(only: [], () => tasks.map_index(3, i => {
      if i == 2 { return game.reverse_first_end(3).status() }
      skip = [game.home_skip, game.away_skip][i]
      _ = game.enter(skip, 2, 1, 0)
      skip.delete("{game.path}/waiting").status()
    }))

    expect statuses[2] == 200 and game.show().json_at("ends") == "[{score_json(0, 2)}]"
  })
}

test "of two umpires who correct a game at once, the standings follow the one who got through"
    with scenarios {
  with_server(() => {
    game = set_up_match()
    umpires = [game.umpire, add_person("/umpires", "Uma")]
    statuses = simulate(only: [], () => tasks.map_index(2, i => {
      umpires[i].put("{game.path}/card", card_json(1, [(1 - i, i), (0, 0)])).status()
    }))

    expect statuses.has(200) and statuses.has(409)
    expect table_of_standings()[0] == if statuses[0] == 200 { "1 Ayr 1-0" } else { "1 Bern 1-0" }
  })
}

test "whatever fails, an acknowledged correction is in the card, the history and the standings"
    with scenarios {
  with_server(() => {
    game = set_up_match()
    expect game.agree(1, 1, 0).status() == 200 and game.agree(2, 0, 0).status() == 200
    reply = simulate(() => game.umpire.put("{game.path}/card", card_json(5, [(0, 1), (0, 0)])))
    scenarios.power_loss()
    start([])

    is_corrected = game.show().text_at("winner") == "away"
    if reply.end is :status(200) { expect is_corrected }
    expect game.home_skip.get("{game.path}/history").int_at("items.size") == 5 + Int(is_corrected)
    expect table_of_standings()[0] == if is_corrected { "1 Bern 1-0" } else { "1 Ayr 1-0" }
  })
}

// Recording and removing draw shots.
import tasks
import server/scenarios { kill, start }
import ./helpers {
  add_person, card_json, credits, Desk, is_conflict, Match, organizer, set_up_match, set_up_red,
  table_of_draw_shots, table_of_standings, with_server,
}

test "only an umpire records a draw shot, and may measure it again" with scenarios {
  with_server(() => {
    game = set_up_match()
    for other in [organizer(), game.home_skip, game.away_skip] {
      expect game.measure(other, "home", "0").status() == 403
    }

    for cm in ["-0.1", "1.25", "5000.1"] {
      expect game.measure(game.umpire, "home", cm).status() == 400
    }

    expect game.measure(game.umpire, "left", "1").status() == 404
    expect game.measure(game.umpire, "home", "199.6").json_at("away.draw_shot_cm") == "null"
    expect game.measure(game.umpire, "away", "0").status() == 200
    measured = game.measure(game.umpire, "home", "19.6")
    expect measured.json_at("home.draw_shot_cm") == "19.6"
    expect measured.json_at("away.draw_shot_cm") == "0.0"
  })
}

// ## Removing a draw shot

// In Red, Ayr and Bern win twice each. Ayr would be first by its credit for Cork's forfeit, but the
// umpire records 150 cm for it there. Returns that game.
fn record_mistaken_shot(desk: Desk) -> Match {
  for (teams, side, cm) in [
    ("Ayr v Oslo", "home", "20"),
    ("Bern v Cork", "home", "30"),
    ("Oslo v Bern", "away", "30"),
  ] {
    desk.game(teams).award(side)
    expect desk.game(teams).measure(desk.umpire, side, cm).status() == 200
  }

  forfeit = desk.game("Cork v Ayr")
  expect forfeit.correct([], `"home"`).status() == 200
  expect forfeit.measure(desk.umpire, "away", "150").status() == 200
  expect table_of_draw_shots()[..2] == ["Bern 60.0 0", "Ayr 170.0 0"]
  forfeit
}

test "removing a mistaken draw shot gives back a forfeit's credit, and the history keeps both"
    with scenarios {
  with_server(() => {
    (desk, red) = set_up_red()
    una = desk.umpire
    forfeit = record_mistaken_shot(desk)
    removed = una.delete("{forfeit.path}/draw-shots/away")
    expect removed.status() == 200
    expect removed.int_at("revision") == 4 and removed.text_at("status") == "final"
    expect removed.json_at("away.draw_shot_cm") == "null"

    for is_restarted in [false, true] {
      if is_restarted {
        kill()
        start([])
      }

      expect forfeit.show().body == removed.body
      for path in ["/standings", "/pools/{red}/standings"] {
        expect table_of_standings(path)[..2] == ["1 Ayr 2-0", "2 Bern 2-0"]
        expect table_of_draw_shots(path)[0] == "Ayr 40.0 0" and credits(path)[0] == 1
      }

      records = una.get("{forfeit.path}/history")
      expect records.json_at("items.2.event.cm") == "150.0"
      expect records.json_at("items.3.event") == `{"type":"draw_shot_removed","side":"away"}`
      expect records.json_at("items.3.by") == una.get("/me").body
    }
  })
}

test "an umpire removes just one distance that's there, which makes no correction stale"
    with scenarios {
  with_server(() => {
    (desk, _) = set_up_red()
    (ann, una) = (desk.skips["Ayr"], desk.umpire)
    forfeit = record_mistaken_shot(desk)
    expect una.delete("{forfeit.path}/draw-shots/away").status() == 200
    expect is_conflict(una.delete("{forfeit.path}/draw-shots/away"), "no_draw_shot")
    for other in [organizer(), ann] {
      expect other.delete("{forfeit.path}/draw-shots/away").status() == 403
    }

    expect una.delete("{forfeit.path}/draw-shots/left").status() == 404
    expect forfeit.show().int_at("revision") == 4

    played = desk.game("Ayr v Oslo")
    revision = played.measure(una, "away", "80").int_at("revision")
    expect una.delete("{played.path}/draw-shots/home").json_at("away.draw_shot_cm") == "80.0"
    expect table_of_draw_shots()[1] == "Ayr 0.0 2" and credits()[1] == 0
    expect una.put("{played.path}/card", card_json(revision, List.filled(8, (2, 0)))).status()
      == 200

    canceled = desk.game("Ayr v Bern")
    expect canceled.measure(una, "home", "50").status() == 200
    expect canceled.cancel().status() == 200
    for side in ["home", "away"] {
      expect is_conflict(una.delete("{canceled.path}/draw-shots/{side}"), "game_canceled")
      expect ann.delete("{canceled.path}/draw-shots/{side}").status() == 403
    }
  })
}

test "of two umpires who remove a draw shot at once, only one is recorded" with scenarios {
  with_server(() => {
    game = set_up_match()
    game.measure_both("30.5", "20")
    umpires = [game.umpire, add_person("/umpires", "Uma")]
    replies = simulate(only: [], () => tasks.map_index(2, i => {
      umpires[i].delete("{game.path}/draw-shots/home")
    }))

    expect replies.count(reply => is_conflict(reply, "no_draw_shot")) == 1
    expect game.show().int_at("revision") == 4
    expect game.show().json_at("home.draw_shot_cm") == "null"
  })
}

// The table of the whole bonspiel. A pool's table is tested with the pools.
import server/scenarios
import ./helpers {
  add_person, add_team, credits, Match, named, organizer, set_up_match, table_of_draw_shots,
  table_of_standings, with_server,
}

test "the standings count a game once it's agreed, and follow each correction" with scenarios {
  with_server(() => {
    expect table_of_standings() == []
    game = set_up_match()
    expect game.measure(game.umpire, "home", "50").status() == 200
    expect game.agree(1, 2, 0).status() == 200
      and game.enter(game.home_skip, 2, 0, 1).status() == 200
    expect table_of_standings() == ["1 Ayr 0-0", "1 Bern 0-0"]
    expect game.confirm(game.away_skip, 2, 0, 1).status() == 200
    expect table_of_standings() == ["1 Ayr 1-0", "2 Bern 0-1"]
    expect game.correct([(2, 0), (0, 3)]).status() == 200
    expect table_of_standings() == ["1 Bern 1-0", "2 Ayr 0-1"]
    expect game.correct([(2, 0), (0, 2)]).status() == 200
    expect table_of_standings() == ["1 Ayr 0-0", "1 Bern 0-0"]
  })
}

test "draw shots rank a circle of wins, until a correction breaks the circle" with scenarios {
  with_server(() => {
    first = set_up_match()
    (ayr, bern) = (first.show().text_at("home.team"), first.show().text_at("away.team"))
    cork = add_team("Cork")
    second = first.another(11, bern, cork)
    third = first.another(13, cork, ayr)
    for (game, home, away) in [
      (first, "30.5", "20"),
      (second, "20.1", "10"),
      (third, "30", "9.7"),
    ] {
      expect game.correct([(1, 0), (0, 0)]).text_at("winner") == "home"
      expect game.measure(game.umpire, "home", home).status() == 200
      expect game.measure(game.umpire, "away", away).status() == 200
    }

    expect table_of_standings() == ["1 Cork 1-1", "2 Bern 1-1", "3 Ayr 1-1"]
    expect first.away_skip.get("/standings").json_at("items.2.draw_shot_total_cm") == "40.2"
    expect third.measure(third.umpire, "away", "9.5").status() == 200
    expect table_of_standings() == ["1 Ayr 1-1", "1 Cork 1-1", "3 Bern 1-1"]
    expect first.correct([], conceded_by: `"home"`).status() == 200
    expect table_of_standings() == ["1 Bern 2-0", "2 Cork 1-1", "3 Ayr 0-2"]
  })
}

test "a team that won the only game between two level teams is ahead on worse draw shots"
    with scenarios {
  with_server(() => {
    first = set_up_match()
    (ayr, cork) = (first.show().text_at("home.team"), add_team("Cork"))
    second = first.another(11, ayr, cork)
    expect first.correct([(0, 1), (0, 0)]).status() == 200
    expect second.correct([(1, 0), (0, 0)]).status() == 200
    expect first.measure(first.umpire, "away", "199.6").status() == 200
    for game in [first, second] {
      expect game.measure(game.umpire, "home", "0").status() == 200
    }

    expect table_of_standings() == ["1 Bern 1-0", "2 Ayr 1-1", "3 Cork 0-1"]
    expect first.away_skip.get("/standings").int_at("items.2.missing_draw_shots") == 1
  })
}

test "teams that share a rank are listed by name, whatever its case" with scenarios {
  with_server(() => {
    ids = ["Zug", "bern", "Cork", "ayr"].map(name => add_team(name))
    expect table_of_standings() == ["1 ayr 0-0", "1 bern 0-0", "1 Cork 0-0", "1 Zug 0-0"]
    expect organizer().put("/teams/{ids[0]}", named("Basel")).status() == 200
    expect table_of_standings() == ["1 ayr 0-0", "1 Basel 0-0", "1 bern 0-0", "1 Cork 0-0"]
  })
}

test "a team that's renamed keeps its results" with scenarios {
  with_server(() => {
    bern = set_up_match().correct([(0, 1), (0, 0)]).text_at("away.team")
    expect organizer().put("/teams/{bern}", named("Zug")).status() == 200
    expect table_of_standings() == ["1 Zug 1-0", "2 Ayr 0-1"]
  })
}

test "the losing skip can't take an agreed result out of the standings by disputing it"
    with scenarios {
  with_server(() => {
    game = set_up_match()
    game.measure_both("30.5", "20")
    expect game.agree(1, 0, 1).status() == 200 and game.agree(2, 0, 1).status() == 200
    agreed = organizer().get("/standings").body
    expect table_of_standings() == ["1 Bern 1-0", "2 Ayr 0-1"]

    number = game.dispute(game.home_skip).int_at("revision")
    expect organizer().get("/standings").body == agreed
    expect game.rule_on(game.umpire, number).status() == 200
    expect organizer().get("/standings").body == agreed
  })
}

test "a conceded game's draw shots count, and so does one that's missing" with scenarios {
  with_server(() => {
    game = set_up_match()
    expect game.measure(game.umpire, "home", "30.5").status() == 200
    expect game.home_skip.post("{game.path}/concession", "").status() == 200
    expect table_of_draw_shots() == ["Ayr 0.0 0", "Bern 0.0 0"]
    expect game.away_skip.post("{game.path}/concession/confirm", "").status() == 200
    expect table_of_draw_shots() == ["Bern 0.0 1", "Ayr 30.5 0"]
    expect game.measure(game.umpire, "away", "20").status() == 200
    expect table_of_draw_shots() == ["Bern 20.0 0", "Ayr 30.5 0"]
  })
}

test "a game that's opened again keeps its draw shots, which count once it's finished again"
    with scenarios {
  with_server(() => {
    game = set_up_match()
    game.measure_both("30.5", "20")
    expect game.agree(1, 2, 0).status() == 200 and game.agree(2, 0, 1).status() == 200
    reopened = game.correct([(1, 0), (0, 1)])
    expect reopened.json_at("home.draw_shot_cm") == "30.5"
    expect reopened.json_at("away.draw_shot_cm") == "20.0"
    expect table_of_draw_shots() == ["Ayr 0.0 0", "Bern 0.0 0"]
    expect game.agree(3, 1, 0).status() == 200
    expect table_of_draw_shots() == ["Ayr 30.5 0", "Bern 20.0 0"]
  })
}

// ## Credits for forfeits

// Schedules a game at this hour, and has the home team win it with these draw shots.
fn home_win(like: Match, hour: Int, home: (Str, Str), away: (Str, Str)) -> Match {
  game = like.another(hour, home.0, away.0)
  expect game.correct([(1, 0), (0, 0)]).text_at("winner") == "home"
  game.measure_both(home.1, away.1)
  game
}

// Ayr, Bern and Cork beat one another in a circle, and they all beat Oslo, which forfeits to Ayr.
data Circle { cork_ayr: Match, forfeit: Match }

fn set_up_circle() -> Circle {
  ayr_bern = set_up_match()
  (ayr, bern) = (ayr_bern.show().text_at("home.team"), ayr_bern.show().text_at("away.team"))
  (cork, oslo) = (add_team("Cork"), add_team("Oslo"))
  expect ayr_bern.correct([(1, 0), (0, 0)]).text_at("winner") == "home"
  ayr_bern.measure_both("40", "150")
  _ = home_win(ayr_bern, 11, (bern, "150"), (cork, "100"))
  cork_ayr = home_win(ayr_bern, 13, (cork, "100"), (ayr, "60.1"))
  _ = home_win(ayr_bern, 15, (bern, "150"), (oslo, "80"))
  _ = home_win(ayr_bern, 17, (cork, "100"), (oslo, "80"))
  forfeit = ayr_bern.another(19, ayr, oslo)
  expect forfeit.correct([], conceded_by: `"away"`).text_at("winner") == "home"
  Circle { cork_ayr, forfeit }
}

test "a team that drew best ranks first, though an opponent didn't turn up" with scenarios {
  with_server(() => {
    forfeit = set_up_circle().forfeit
    expect table_of_standings() == ["1 Ayr 2-1", "2 Cork 2-1", "3 Bern 2-1", "4 Oslo 0-3"]
    expect table_of_draw_shots() == ["Ayr 150.2 0", "Cork 300.0 0", "Bern 450.0 0", "Oslo 160.0 1"]
    expect credits() == [1, 0, 0, 0]
    expect forfeit.show().json_at("home.draw_shot_cm") == "null"
    expect forfeit.show().json_at("away.draw_shot_cm") == "null"
    expect forfeit.umpire.get("{forfeit.path}/history").int_at("items.size") == 2
  })
}

test "a credit follows the distances in finished games, as they are now" with scenarios {
  with_server(() => {
    circle = set_up_circle()
    umpire = circle.forfeit.umpire
    expect circle.cork_ayr.measure(umpire, "away", "200").status() == 200
    expect table_of_draw_shots() == ["Cork 300.0 0", "Ayr 360.0 0", "Bern 450.0 0", "Oslo 160.0 1"]
    expect credits() == [0, 1, 0, 0]

    before = umpire.get("/standings").body
    shown = circle.forfeit.show()
    unfinished = circle.forfeit.another(21, shown.text_at("home.team"), shown.text_at("away.team"))
    expect unfinished.measure(umpire, "home", "10").status() == 200
    expect umpire.get("/standings").body == before
  })
}

test "a distance that's recorded for a forfeit counts in place of a credit" with scenarios {
  with_server(() => {
    forfeit = set_up_circle().forfeit
    expect forfeit.measure(forfeit.umpire, "home", "250").status() == 200
    expect table_of_draw_shots() == ["Cork 300.0 0", "Ayr 350.1 0", "Bern 450.0 0", "Oslo 160.0 1"]
    expect credits() == [0, 0, 0, 0]
  })
}

test "nobody is credited for a game that was conceded after an end, even a blank one"
    with scenarios {
  with_server(() => {
    expect set_up_circle().forfeit.correct([(0, 0)], conceded_by: `"away"`).status() == 200
    expect table_of_draw_shots() == ["Cork 300.0 0", "Bern 450.0 0", "Ayr 100.1 1", "Oslo 160.0 1"]
    expect credits() == [0, 0, 0, 0]
  })
}

test "forfeits that the skips agreed on are credited once their winner has a distance"
    with scenarios {
  with_server(() => {
    first = set_up_match()
    (ayr, cork) = (first.show().text_at("home.team"), add_team("Cork"))
    second = Match {
      ..first.another(11, ayr, cork),
      away_skip: add_person("/teams/{cork}/skip", "Cy"),
    }

    for game in [first, second] {
      expect game.away_skip.post("{game.path}/concession", "").status() == 200
      expect game.home_skip.post("{game.path}/concession/confirm", "").status() == 200
    }

    expect table_of_draw_shots()[0] == "Ayr 0.0 2" and credits() == [0, 0, 0]
    _ = home_win(first, 13, (add_team("Oslo"), "5"), (ayr, "33.3"))
    expect table_of_draw_shots()[0] == "Ayr 99.9 0" and credits() == [2, 0, 0, 0]
  })
}

test "the mean is rounded before it's credited for each forfeit" with scenarios {
  with_server(() => {
    forfeit = set_up_circle().forfeit
    again = forfeit.another(21, add_team("Zug"), forfeit.show().text_at("home.team"))
    expect again.correct([], conceded_by: `"home"`).status() == 200
    expect table_of_draw_shots()[0] == "Ayr 200.3 0" and credits() == [2, 0, 0, 0, 0]
  })
}

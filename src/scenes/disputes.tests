// Raising a dispute, and ruling on it.
import server/scenarios
import ./helpers { add_person, add_team, is_conflict, organizer, set_up_match, with_server }

test "a disputed result stands, and is listed until an umpire rules on it" with scenarios {
  with_server(() => {
    game = set_up_match()
    expect game.agree(1, 1, 0).status() == 200 and game.agree(2, 1, 0).status() == 200
    expect game.umpire.get("/games?disputed=true").int_at("items.size") == 0
    disputed = game.dispute(game.away_skip)
    expect disputed.text_at("winner") == "home" and disputed.text_at("open_disputes.0.by") == "away"
    expect game.umpire.get("/games?disputed=true").int_at("items.size") == 1
    expect game.umpire.get("/games?disputed=false").int_at("items.size") == 0

    number = disputed.int_at("open_disputes.0.number")
    for other in [organizer(), game.home_skip, game.away_skip] {
      expect game.rule_on(other, number).status() == 403
    }

    expect game.rule_on(game.umpire, number).text_at("winner") == "home"
    expect game.umpire.get("/games?disputed=true").int_at("items.size") == 0
    expect game.away_skip.get("{game.path}/history").text_at("items.6.event.decision")
      == "It was not."
  })
}

test "each team has one open dispute at a time, which only its own ruling closes" with scenarios {
  with_server(() => {
    game = set_up_match()
    expect game.dispute(add_person("/teams/{add_team("Cork")}/skip", "Cy")).status() == 403
    first = game.dispute(game.home_skip).int_at("revision")
    expect is_conflict(game.dispute(game.home_skip), "dispute_open")
    expect is_conflict(game.cancel(), "dispute_open")
    expect game.dispute(game.away_skip).int_at("open_disputes.size") == 2
    expect game.correct([(1, 0)]).int_at("open_disputes.size") == 2
    expect game.rule_on(game.umpire, first).text_at("open_disputes.0.by") == "away"
    expect game.dispute(game.home_skip).status() == 200
    expect is_conflict(game.rule_on(game.umpire, first), "dispute_not_open")
  })
}

// The server against a plain model of one game.
import json
import server/scenarios { TestClient, kill, start }
import ./helpers {
  card_json, is_conflict, Match, organizer, score_json, set_up_match, table_of_standings,
  with_server,
}

// Ann is the skip of the home team, and Bo of the away team.
pub type Who = ann | bo | umpire | organizer

pub type Outcome = blank | home_scores | away_scores

pub type Outcomes = List<Outcome> where it.size <= 4

pub type Skip = ann | bo

// There are few, so that teams often have the same total.
pub table Shot | cm: Str | mm: Size {
  on_the_pin   | "0.0"   | 0
  close        | "0.5"   | 5
  far          | "1.0"   | 10
}

// How many revisions ago the umpire read the game. At -1, they name one that doesn't exist yet.
pub type Lag = Int where -1 <= it <= 6

pub type Step =
  | enter(Who, Outcome)
  | confirm(Who, Outcome)
  | play(Outcome)  // Ann enters an end, and Bo confirms it.
  | concede(Who)
  | confirm_concession(Who)
  | withdraw(Who)
  | correct(Who, Outcomes)
  | forfeit(Skip, Outcomes)  // The umpire's card says that this team conceded.
  | correct_late(Lag, Outcomes)
  | measure(Who, Skip, Shot)
  | remove_shot(Who, Skip)
  | mismeasure(Skip, Shot)  // The umpire records a distance, and takes it back.
  | dispute(Who)
  | rule_on(Who, Skip)
  | cancel(Who)
  | crash

type Steps = List<Step> where it.size <= 32

pub data Model {
  ends: List<Outcome> = [],
  conceder: Who? = none,
  waiting: (Who, Outcome?)? = none,  // An entry with no outcome is a concession.
  shots: [Shot?; 2] = [none, none],
  disputes: List<(Who, Int)> = [],  // Each has its number.
  is_canceled: Bool = false,
  history: List<(Who, Text)> = [(:organizer, "scheduled")],
}

pub fn Skip.who(self) -> Who {
  if self is :ann { :ann } else { :bo }
}

fn Who.side(self) -> Str {
  if self is :ann { "home" } else { "away" }
}

fn Outcome.points(self) -> (Int, Int) {
  match self {
    :blank => (0, 0)
    :home_scores => (1, 0)
    :away_scores => (0, 1)
  }
}

pub fn Model.winner(self) -> Who? {
  if @conceder is some(who) {
    return if who is :ann { :bo } else { :ann }
  }

  (home, away) = (@ends.count(end => end is :home_scores), @ends.count(end => end is :away_scores))
  if @ends.size < 2 or home == away { return none }
  if home > away { :ann } else { :bo }
}

fn Model.status(self) -> Str {
  if @is_canceled { return "canceled" }
  if @winner() is not none { return "final" }
  if @ends.size > 0 or @waiting is not none { "in_progress" } else { "scheduled" }
}

fn Model.record(edit self, who: Who, event: Str) -> Int {
  @history.push((who, event))
  200
}

// Each of these returns the status that the server should send.
fn Model.offer(edit self, who: Who, outcome: Outcome?) -> Int {
  if who is :umpire | :organizer { return 403 }
  if @is_canceled or @winner() is not none or @waiting is not none { return 409 }
  @waiting = (who, outcome)
  @record(who, if outcome is none { "conceded" } else { "end_entered" })
}

fn Model.accept(edit self, who: Who, outcome: Outcome?) -> Int {
  if who is :umpire | :organizer { return 403 }
  (by, offered) = @waiting else return 409
  if by == who or offered != outcome { return 409 }
  if outcome is some(end) { @ends.push(end) } else { @conceder = by }
  @waiting = none
  @record(who, if outcome is none { "concession_confirmed" } else { "end_confirmed" })
}

fn Model.withdraw(edit self, who: Who) -> Int {
  if who is :umpire | :organizer { return 403 }
  if @waiting?.0 != who { return 409 }
  @waiting = none
  @record(who, "withdrawn")
}

fn Model.correct(edit self, who: Who, ends: [Outcome], conceder: Who? = none) -> Int {
  if who is not :umpire { return 403 }
  if @is_canceled { return 409 }
  var replayed = Model {}
  for end in ends {
    if replayed.winner() is not none { return 409 }
    replayed.ends.push(end)
  }

  self = Model { ..self, ends: replayed.ends, conceder, waiting: none }
  @record(who, "corrected")
}

// The error that an umpire who names this revision gets, whatever their card is.
fn Model.refusal_at(self, revision: Int) -> Text? {
  if @is_canceled { return "game_canceled" }
  if revision < 1 or revision > @history.size { return "stale_revision" }
  for (_, event) in @history[revision..] {
    if event is "end_confirmed" | "concession_confirmed" | "corrected" { return "stale_revision" }
  }

  none
}

fn Model.measure(edit self, who: Who, team: Skip, shot: Shot) -> Int {
  if who is not :umpire { return 403 }
  if @is_canceled { return 409 }
  @shots[Int(team)] = shot
  @record(who, "draw_shot_recorded")
}

fn Model.remove_shot(edit self, who: Who, team: Skip) -> Int {
  if who is not :umpire { return 403 }
  if @is_canceled or @shots[Int(team)] is none { return 409 }
  @shots[Int(team)] = none
  @record(who, "draw_shot_removed")
}

fn Model.dispute_of(self, who: Who) -> Int? { @disputes.first_where(((by, _)) => by == who)?.1 }

fn Model.dispute(edit self, who: Who) -> Int {
  if who is :umpire | :organizer { return 403 }
  if @is_canceled or @dispute_of(who) is not none { return 409 }
  @disputes.push((who, @history.size + 1))
  @record(who, "disputed")
}

fn Model.rule_on(edit self, who: Who, team: Skip) -> Int {
  if who is not :umpire { return 403 }
  if @dispute_of(team.who()) is none { return 409 }
  @disputes.retain(((by, _)) => by != team.who())
  @record(who, "ruled")
}

fn Model.cancel(edit self, who: Who) -> Int {
  if who is not :organizer { return 403 }
  has_begun = @ends.size > 0 or @conceder is not none or @waiting is not none
  if @is_canceled or has_begun or @disputes.size > 0 { return 409 }
  @is_canceled = true
  @record(who, "canceled")
}

fn Match.client(self, who: Who) -> TestClient {
  [@home_skip, @away_skip, @umpire, organizer()][Int(who)]
}

pub fn take_step(game: Match, edit model: Model, step: Step) {
  next = model.ends.size + 1
  match step {
    :enter(who, end) => {
      (home, away) = end.points()
      expect game.enter(game.client(who), next, home, away).status() == model.offer(who, end)
    }
    :confirm(who, end) => {
      (home, away) = end.points()
      expect game.confirm(game.client(who), next, home, away).status() == model.accept(who, end)
    }
    :play(end) => {
      take_step(game, edit model, :enter(:ann, end))
      take_step(game, edit model, :confirm(:bo, end))
    }
    :concede(who) => {
      reply = game.client(who).post("{game.path}/concession", "")
      expect reply.status() == model.offer(who, none)
    }
    :confirm_concession(who) => {
      reply = game.client(who).post("{game.path}/concession/confirm", "")
      expect reply.status() == model.accept(who, none)
    }
    :withdraw(who) => {
      expect game.client(who).delete("{game.path}/waiting").status() == model.withdraw(who)
    }
    :correct(who, ends) => {
      card = card_json(game.show().int_at("revision"), ends.map(end => end.points()))
      expect game.client(who).put("{game.path}/card", card).status() == model.correct(who, ends)
    }
    :forfeit(team, ends) => {
      reply = game.correct(ends.map(end => end.points()), json.quote(team.who().side()))
      expect reply.status() == model.correct(:umpire, ends, team.who())
    }
    :correct_late(lag, ends) => {
      revision = model.history.size - lag
      reply =
        game.umpire.put("{game.path}/card", card_json(revision, ends.map(end => end.points())))
      if model.refusal_at(revision) is some(code) {
        expect is_conflict(reply, code)
      } else {
        expect reply.status() == model.correct(:umpire, ends)
      }
    }
    :measure(who, team, shot) => {
      reply = game.measure(game.client(who), team.who().side(), shot.cm)
      expect reply.status() == model.measure(who, team, shot)
    }
    :remove_shot(who, team) => {
      reply = game.client(who).delete("{game.path}/draw-shots/{team.who().side()}")
      expect reply.status() == model.remove_shot(who, team)
    }
    :mismeasure(team, shot) => {
      take_step(game, edit model, :measure(:umpire, team, shot))
      take_step(game, edit model, :remove_shot(:umpire, team))
    }
    :dispute(who) => expect game.dispute(game.client(who)).status() == model.dispute(who)
    :rule_on(who, team) => {
      number = model.dispute_of(team.who()) else 1  // No dispute is number 1.
      expect game.rule_on(game.client(who), number).status() == model.rule_on(who, team)
    }
    :cancel(who) => {
      expect game.client(who).post("{game.path}/cancel", "").status() == model.cancel(who)
    }
    :crash => {
      kill()
      start([])
    }
  }
}

fn side_json(who: Who?) -> Text { who.map(skip => json.quote(skip.side())) else "null" }

pub fn expect_game_as_model(game: Match, model: Model) {
  shown = game.show()
  scores = model.ends.map(end => score_json(end.points().0, end.points().1))
  expect shown.json_at("ends") == "[{scores.join(",")}]"
  expect shown.int_at("home.score") == model.ends.count(end => end is :home_scores)
  expect shown.int_at("away.score") == model.ends.count(end => end is :away_scores)
  expect shown.json_at("conceded_by") == side_json(model.conceder)
  expect shown.json_at("winner") == side_json(model.winner())
  expect shown.json_at("home.draw_shot_cm") == (model.shots[0]?.cm else "null")
  expect shown.json_at("away.draw_shot_cm") == (model.shots[1]?.cm else "null")
  expect shown.int_at("revision") == model.history.size
  expect shown.text_at("status") == model.status()

  if model.waiting is some((by, outcome)) {
    expect shown.text_at("waiting.by") == by.side()
    expect shown.text_at("waiting.type") == if outcome is none { "concession" } else { "end" }
    if outcome is some(end) {
      expect shown.int_at("waiting.number") == model.ends.size + 1
      expect shown.json_at("waiting.score") == score_json(end.points().0, end.points().1)
    }
  } else {
    expect shown.json_at("waiting") == "null"
  }

  expect shown.int_at("open_disputes.size") == model.disputes.size
  for at, (by, number) in model.disputes {
    expect shown.text_at("open_disputes.{at}.by") == by.side()
    expect shown.int_at("open_disputes.{at}.number") == number
  }
}

pub fn expect_history_as_model(game: Match, model: Model) {
  records = game.home_skip.get("{game.path}/history?limit=200")
  people = Who.all.map(who => game.client(who).get("/me").body)
  expect records.int_at("items.size") == model.history.size
  for at, (who, event) in model.history {
    expect records.int_at("items.{at}.revision") == at + 1
    expect records.json_at("items.{at}.by") == people[Int(who)]
    expect records.text_at("items.{at}.event.type") == event
  }
}

// Tries every revision with a card that can't have been played, so that the game stays as it is.
pub fn expect_staleness_as_model(game: Match, model: Model) {
  for revision in 0..=model.history.size + 1 {
    reply = game.umpire.put("{game.path}/card", card_json(revision, [(1, 0), (1, 0), (1, 0)]))
    expect is_conflict(reply, model.refusal_at(revision) else "end_after_result")
  }
}

test "a game, its history and the standings agree with the model after every step" (steps: Steps)
    with scenarios {
  with_server(() => {
    game = set_up_match()
    var model = Model {}
    for step in steps {
      take_step(game, edit model, step)
      expect_game_as_model(game, model)
      expect table_of_standings()[0] == match model.winner() {
        none => "1 Ayr 0-0"
        some(:ann) => "1 Ayr 1-0"
        some(_) => "1 Bern 1-0"
      }
    }

    expect_history_as_model(game, model)
    expect_staleness_as_model(game, model)
  })
}

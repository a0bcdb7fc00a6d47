// These tests run the real server on a simulated network, disk and clock.
import json
import tasks
import server/access_test { Customer }
import server/request_search
import server/scenarios { Reply, TestClient, anonymous, as_user, kill, start }
import ./ranking { DrawShots, Win }
import ./ranking_model { model_place }
import ./scenes/helpers {
  add_person, add_team, at_hours, at_time, book, card_json, DelayRequest, game_path, GameNumber,
  Gap, is_conflict, listed_games, Match, organizer, PoolRequest, score_json, set_up_match, slot_at,
  table_of_standings, TeamNumber, team_names, with_server,
}

// ## Failures and generated requests

// The tools below start from these requests, so they have each kind of event.
fn set_up_club(name: Str) -> Customer {
  (home, away, idle) = (add_team("{name} 1"), add_team("{name} 2"), add_team("{name} 3"))
  game = Match {
    path: game_path(book(home, away, slot_at(name, "09:00"), ends: 2)),
    home_skip: add_person("/teams/{home}/skip", "{name} home"),
    away_skip: add_person("/teams/{away}/skip", "{name} away"),
    umpire: add_person("/umpires", "{name} umpire"),
  }

  bystander = add_person("/teams/{idle}/skip", "{name} idle")
  expect organizer().delete("/teams/{add_team("{name} 4")}").status() == 204
  expect organizer()
      .post("/games/{book(home, away, slot_at(name, "12:00"), ends: 2).text_at("id")}/cancel", "")
      .status()
    == 200
  expect game.move(slot_at(name, "10:00")).status() == 200
  expect game.measure(game.umpire, "home", "12.5").status() == 200
  expect game.umpire.delete("{game.path}/draw-shots/home").status() == 200
  game.measure_both("12.5", "20")  // So that either can be removed again.
  expect game.rule_on(game.umpire, game.dispute(game.home_skip).int_at("revision")).status() == 200
  expect game.correct([(1, 0), (0, 1)]).status() == 200

  // Each of these can be done only once, so each has a game of its own.
  [conceded, withdrawn, agreed] = ["14:00", "16:00", "18:00"].map(time => {
    Match { ..game, path: game_path(book(home, away, slot_at(name, time), ends: 2)) }
  }) else panic("there are three")

  expect game.home_skip.post("{conceded.path}/concession", "").status() == 200
  expect game.away_skip.post("{conceded.path}/concession/confirm", "").status() == 200
  expect withdrawn.enter(game.home_skip, 1, 1, 0).status() == 200
  expect game.home_skip.delete("{withdrawn.path}/waiting").status() == 200
  expect withdrawn.enter(game.home_skip, 1, 1, 0).status() == 200
  expect agreed.agree(1, 1, 0).status() == 200

  pool = PoolRequest {
    name,
    teams: [home, away],
    sheets: [name, "{name} 2"],
    times: at_hours([20, 22]),
    minutes: 60,
    scheduled_ends: 2,
    rest_minutes: 0,
  }

  pool_id = pool.send().text_at("id")
  (drawn, _) = listed_games("pool={pool_id}")[0]
  expect organizer().post("/games/{drawn}/cancel", "").status() == 200
  expect book(away, home, slot_at(name, "22:00"), pool: pool_id).status() == 201
  spare = PoolRequest { ..pool, name: "{name} spare", times: at_hours([6]) }.send()
  expect organizer().post("/pools/{spare.text_at("id")}/cancel", "").status() == 200
  expect DelayRequest { from: at_time("22:00"), minutes: 5 }.send().status() == 200

  by_organizers = "POST PUT DELETE /teams/* /umpires /people/* /pools/* /delays /games /games/:id/slot /games/:id/cancel"
  by_umpires =
    "POST PUT DELETE /games/:id/card /games/:id/draw-shots/* /games/:id/disputes/:number/ruling"
  by_skips = "POST PUT DELETE /games/:id/ends/* /games/:id/concession/* /games/:id/waiting /games/:id/disputes"
  Customer {
    people: [organizer(), game.umpire, game.home_skip, game.away_skip, bystander],
    refused: [
      (bystander, "POST PUT DELETE /*"),
      (game.home_skip, by_organizers),
      (game.home_skip, by_umpires),
      (game.umpire, by_organizers),
      (game.umpire, by_skips),
      (organizer(), by_umpires),
      (organizer(), by_skips),
    ],
  }
}

// Everyone who's signed in shares the one bonspiel, so this is about roles and strangers.
test "each route refuses the roles that it isn't for" with scenarios {
  set_time_limit(5m)
  access_test.run(with_server, set_up_club, [:shared("/*")])
}

test "no sequence of requests breaks a rule, panics or gets a 500" (seed: request_search.Seed)
    with scenarios {
  set_time_limit(5m)
  request_search.run(with_server, seed, set_up_club)
}

// ## The server against a plain model of one game

// Ann is the skip of the home team, and Bo of the away team.
type Who = ann | bo | umpire | organizer
type Outcome = blank | home_scores | away_scores
type Outcomes = List<Outcome> where it.size <= 4

type Skip = ann | bo

// There are few, so that teams often have the same total.
table Shot   | cm: Str | mm: Size {
  on_the_pin | "0.0"   | 0
  close      | "0.5"   | 5
  far        | "1.0"   | 10
}

// How many revisions ago the umpire read the game. At -1, they name one that doesn't exist yet.
type Lag = Int where -1 <= it <= 6

type Step =
  | enter(Who, Outcome)
  | confirm(Who, Outcome)
  | play(Outcome)  // Ann enters an end, and Bo confirms it.
  | concede(Who)
  | confirm_concession(Who)
  | withdraw(Who)
  | correct(Who, Outcomes)
  | forfeit(Skip, Outcomes)  // The umpire's card says that this team conceded.
  | correct_late(Lag, Outcomes)
  | measure(Who, Skip, Shot)
  | remove_shot(Who, Skip)
  | mismeasure(Skip, Shot)  // The umpire records a distance, and takes it back.
  | dispute(Who)
  | rule_on(Who, Skip)
  | cancel(Who)
  | crash

type Steps = List<Step> where it.size <= 32

type Model {
  ends: List<Outcome> = [],
  conceder: Who? = none,
  waiting: (Who, Outcome?)? = none,  // An entry with no outcome is a concession.
  shots: [Shot?; 2] = [none, none],
  disputes: List<(Who, Int)> = [],  // Each has its number.
  is_canceled: Bool = false,
  history: List<(Who, Text)> = [(:organizer, "scheduled")],
}

fn Skip.who(self) -> Who {
  if self is :ann { :ann } else { :bo }
}

fn Who.side(self) -> Str {
  if self is :ann { "home" } else { "away" }
}

fn Outcome.points(self) -> (Int, Int) {
  match self {
    :blank => (0, 0)
    :home_scores => (1, 0)
    :away_scores => (0, 1)
  }
}

fn Model.winner(self) -> Who? {
  if @conceder is some(who) {
    return if who is :ann { :bo } else { :ann }
  }

  (home, away) = (@ends.count(end => end is :home_scores), @ends.count(end => end is :away_scores))
  if @ends.size < 2 or home == away { return none }
  if home > away { :ann } else { :bo }
}

fn Model.status(self) -> Str {
  if @is_canceled { return "canceled" }
  if @winner() is not none { return "final" }
  if @ends.size > 0 or @waiting is not none { "in_progress" } else { "scheduled" }
}

fn Model.record(edit self, who: Who, event: Str) -> Int {
  @history.push((who, event))
  200
}

// Each of these returns the status that the server should send.
fn Model.offer(edit self, who: Who, outcome: Outcome?) -> Int {
  if who is :umpire | :organizer { return 403 }
  if @is_canceled or @winner() is not none or @waiting is not none { return 409 }
  @waiting = (who, outcome)
  @record(who, if outcome is none { "conceded" } else { "end_entered" })
}

fn Model.accept(edit self, who: Who, outcome: Outcome?) -> Int {
  if who is :umpire | :organizer { return 403 }
  (by, offered) = @waiting else return 409
  if by == who or offered != outcome { return 409 }
  if outcome is some(end) { @ends.push(end) } else { @conceder = by }
  @waiting = none
  @record(who, if outcome is none { "concession_confirmed" } else { "end_confirmed" })
}

fn Model.withdraw(edit self, who: Who) -> Int {
  if who is :umpire | :organizer { return 403 }
  if @waiting?.0 != who { return 409 }
  @waiting = none
  @record(who, "withdrawn")
}

fn Model.correct(edit self, who: Who, ends: [Outcome], conceder: Who? = none) -> Int {
  if who is not :umpire { return 403 }
  if @is_canceled { return 409 }
  var replayed = Model {}
  for end in ends {
    if replayed.winner() is not none { return 409 }
    replayed.ends.push(end)
  }

  self = Model { ..self, ends: replayed.ends, conceder, waiting: none }
  @record(who, "corrected")
}

// The error that an umpire who names this revision gets, whatever their card is.
fn Model.refusal_at(self, revision: Int) -> Text? {
  if @is_canceled { return "game_canceled" }
  if revision < 1 or revision > @history.size { return "stale_revision" }
  for (_, event) in @history[revision..] {
    if event is "end_confirmed" | "concession_confirmed" | "corrected" { return "stale_revision" }
  }

  none
}

fn Model.measure(edit self, who: Who, team: Skip, shot: Shot) -> Int {
  if who is not :umpire { return 403 }
  if @is_canceled { return 409 }
  @shots[Int(team)] = shot
  @record(who, "draw_shot_recorded")
}

fn Model.remove_shot(edit self, who: Who, team: Skip) -> Int {
  if who is not :umpire { return 403 }
  if @is_canceled or @shots[Int(team)] is none { return 409 }
  @shots[Int(team)] = none
  @record(who, "draw_shot_removed")
}

fn Model.dispute_of(self, who: Who) -> Int? { @disputes.first_where(((by, _)) => by == who)?.1 }

fn Model.dispute(edit self, who: Who) -> Int {
  if who is :umpire | :organizer { return 403 }
  if @is_canceled or @dispute_of(who) is not none { return 409 }
  @disputes.push((who, @history.size + 1))
  @record(who, "disputed")
}

fn Model.rule_on(edit self, who: Who, team: Skip) -> Int {
  if who is not :umpire { return 403 }
  if @dispute_of(team.who()) is none { return 409 }
  @disputes.retain(((by, _)) => by != team.who())
  @record(who, "ruled")
}

fn Model.cancel(edit self, who: Who) -> Int {
  if who is not :organizer { return 403 }
  has_begun = @ends.size > 0 or @conceder is not none or @waiting is not none
  if @is_canceled or has_begun or @disputes.size > 0 { return 409 }
  @is_canceled = true
  @record(who, "canceled")
}

fn Match.client(self, who: Who) -> TestClient {
  [@home_skip, @away_skip, @umpire, organizer()][Int(who)]
}

fn take_step(game: Match, edit model: Model, step: Step) {
  next = model.ends.size + 1
  match step {
    :enter(who, end) => {
      (home, away) = end.points()
      expect game.enter(game.client(who), next, home, away).status() == model.offer(who, end)
    }
    :confirm(who, end) => {
      (home, away) = end.points()
      expect game.confirm(game.client(who), next, home, away).status() == model.accept(who, end)
    }
    :play(end) => {
      take_step(game, edit model, :enter(:ann, end))
      take_step(game, edit model, :confirm(:bo, end))
    }
    :concede(who) => {
      reply = game.client(who).post("{game.path}/concession", "")
      expect reply.status() == model.offer(who, none)
    }
    :confirm_concession(who) => {
      reply = game.client(who).post("{game.path}/concession/confirm", "")
      expect reply.status() == model.accept(who, none)
    }
    :withdraw(who) => {
      expect game.client(who).delete("{game.path}/waiting").status() == model.withdraw(who)
    }
    :correct(who, ends) => {
      card = card_json(game.show().int_at("revision"), ends.map(end => end.points()))
      expect game.client(who).put("{game.path}/card", card).status() == model.correct(who, ends)
    }
    :forfeit(team, ends) => {
      reply = game.correct(ends.map(end => end.points()), json.quote(team.who().side()))
      expect reply.status() == model.correct(:umpire, ends, team.who())
    }
    :correct_late(lag, ends) => {
      revision = model.history.size - lag
      reply =
        game.umpire.put("{game.path}/card", card_json(revision, ends.map(end => end.points())))
      if model.refusal_at(revision) is some(code) {
        expect is_conflict(reply, code)
      } else {
        expect reply.status() == model.correct(:umpire, ends)
      }
    }
    :measure(who, team, shot) => {
      reply = game.measure(game.client(who), team.who().side(), shot.cm)
      expect reply.status() == model.measure(who, team, shot)
    }
    :remove_shot(who, team) => {
      reply = game.client(who).delete("{game.path}/draw-shots/{team.who().side()}")
      expect reply.status() == model.remove_shot(who, team)
    }
    :mismeasure(team, shot) => {
      take_step(game, edit model, :measure(:umpire, team, shot))
      take_step(game, edit model, :remove_shot(:umpire, team))
    }
    :dispute(who) => expect game.dispute(game.client(who)).status() == model.dispute(who)
    :rule_on(who, team) => {
      number = model.dispute_of(team.who()) else 1  // No dispute is number 1.
      expect game.rule_on(game.client(who), number).status() == model.rule_on(who, team)
    }
    :cancel(who) => {
      expect game.client(who).post("{game.path}/cancel", "").status() == model.cancel(who)
    }
    :crash => {
      kill()
      start([])
    }
  }
}

fn side_json(who: Who?) -> Text { who.map(skip => json.quote(skip.side())) else "null" }

fn expect_game_as_model(game: Match, model: Model) {
  shown = game.show()
  scores = model.ends.map(end => score_json(end.points().0, end.points().1))
  expect shown.json_at("ends") == "[{scores.join(",")}]"
  expect shown.int_at("home.score") == model.ends.count(end => end is :home_scores)
  expect shown.int_at("away.score") == model.ends.count(end => end is :away_scores)
  expect shown.json_at("conceded_by") == side_json(model.conceder)
  expect shown.json_at("winner") == side_json(model.winner())
  expect shown.json_at("home.draw_shot_cm") == (model.shots[0]?.cm else "null")
  expect shown.json_at("away.draw_shot_cm") == (model.shots[1]?.cm else "null")
  expect shown.int_at("revision") == model.history.size
  expect shown.text_at("status") == model.status()

  if model.waiting is some((by, outcome)) {
    expect shown.text_at("waiting.by") == by.side()
    expect shown.text_at("waiting.type") == if outcome is none { "concession" } else { "end" }
    if outcome is some(end) {
      expect shown.int_at("waiting.number") == model.ends.size + 1
      expect shown.json_at("waiting.score") == score_json(end.points().0, end.points().1)
    }
  } else {
    expect shown.json_at("waiting") == "null"
  }

  expect shown.int_at("open_disputes.size") == model.disputes.size
  for at, (by, number) in model.disputes {
    expect shown.text_at("open_disputes.{at}.by") == by.side()
    expect shown.int_at("open_disputes.{at}.number") == number
  }
}

fn expect_history_as_model(game: Match, model: Model) {
  records = game.home_skip.get("{game.path}/history?limit=200")
  people = Who.all.map(who => game.client(who).get("/me").body)
  expect records.int_at("items.size") == model.history.size
  for at, (who, event) in model.history {
    expect records.int_at("items.{at}.revision") == at + 1
    expect records.json_at("items.{at}.by") == people[Int(who)]
    expect records.text_at("items.{at}.event.type") == event
  }
}

// Tries every revision with a card that can't have been played, so that the game stays as it is.
fn expect_staleness_as_model(game: Match, model: Model) {
  for revision in 0..=model.history.size + 1 {
    reply = game.umpire.put("{game.path}/card", card_json(revision, [(1, 0), (1, 0), (1, 0)]))
    expect is_conflict(reply, model.refusal_at(revision) else "end_after_result")
  }
}

test "a game, its history and the standings agree with the model after every step" (steps: Steps)
    with scenarios {
  with_server(() => {
    game = set_up_match()
    var model = Model {}
    for step in steps {
      take_step(game, edit model, step)
      expect_game_as_model(game, model)
      expect table_of_standings()[0] == match model.winner() {
        none => "1 Ayr 0-0"
        some(:ann) => "1 Ayr 1-0"
        some(_) => "1 Bern 1-0"
      }
    }

    expect_history_as_model(game, model)
    expect_staleness_as_model(game, model)
  })
}

// ## The server against a plain model of a whole bonspiel

// How a game goes before the steps begin, since few steps would otherwise meet a result or a tie.
type Opening = unplayed | won_by(Skip) | conceded_by(Skip) | forfeited_by(Skip)

// The away team is `gap` places on from the home team in `team_names`.
data Pairing { home: TeamNumber, gap: Gap, opening: Opening, shots: [Shot?; 2] }

type BonspielSteps = List<(GameNumber, Step)> where it.size <= 24

// `teams` has the home team and then the away team.
data ModelGame { teams: [TeamNumber; 2], served: Match, model: Model = Model {} }

fn Pairing.steps(self) -> List<Step> {
  measured = Skip.all.filter_map(team => {
    @shots[Int(team)].map(shot => Step.measure(:umpire, team, shot))
  })

  played: List<Step> = match @opening {
    :unplayed => []
    :won_by(:ann) => [:play(:home_scores), :play(:blank)]
    :won_by(:bo) => [:play(:home_scores), :play(:away_scores), :play(:away_scores)]
    :conceded_by(:ann) => [:concede(:ann), :confirm_concession(:bo)]
    :conceded_by(:bo) => [:play(:away_scores), :concede(:bo), :confirm_concession(:ann)]
    :forfeited_by(team) => [:forfeit(team, [])]
  }

  measured + played
}

// Tries each whole number, from the highest down so that a half is rounded up.
fn nearest_to_mean(mms: [Size]) -> Size? {
  highest = try mms.max()
  List
    .filled_by(highest + 1, down => Size(highest - down))
    .min_by(mm => { (mm * mms.size - mms.sum()).abs() })
}

// Returns the team's draw shots, and how many of them are credits.
fn model_shots(team: Int, games: [ModelGame]) -> (DrawShots, Int) {
  var recorded = List<Size>(), unrecorded = List<(Model, Who)>()
  for game in games.filter(game => game.model.winner() is not none) {
    side = game.teams.find(team) else continue
    if game.model.shots[side] is some(shot) {
      recorded.push(shot.mm)
    } else {
      unrecorded.push((game.model, Skip.all[side].who()))
    }
  }

  var shots = DrawShots { total_mm: recorded.sum() }, credits = 0
  for (model, who) in unrecorded {
    is_forfeit = model.conceder is not none and model.ends == []
    if is_forfeit and model.winner() == who and nearest_to_mean(recorded) is some(mean) {
      shots.total_mm += mean
      credits += 1
    } else {
      shots.missing += 1
    }
  }

  (shots, credits)
}

fn model_standings(team_ids: [Text], games: [ModelGame]) -> Text {
  var results = List<Win>()
  for game in games {
    [home, away] = game.teams
    won = game.model.winner() else continue
    (winner, loser) = if won is :ann { (home, away) } else { (away, home) }
    results.push(Win { winner, loser })
  }

  shots = List.filled_by(team_ids.size, team => model_shots(team, games).0)
  rows = List.filled_by(team_ids.size, team => ModelRow {
    rank: model_place(team, results, shots) + 1,
    team: team_ids[team],
    name: team_names[team],
    wins: results.count(game => game.winner == team),
    losses: results.count(game => game.loser == team),
    draw_shot_total_cm: Tenths.units(shots[team].total_mm),
    missing_draw_shots: shots[team].missing,
    credited_draw_shots: model_shots(team, games).1,
  })

  json.object().put("items", rows.sorted_by(row => (row.rank, row.name[..]))).finish()
}

type Tenths = Decimal(1)

data ModelRow is json.Json {
  rank: Int,
  team: Text,
  name: Text,
  wins: Int,
  losses: Int,
  draw_shot_total_cm: Tenths,
  missing_draw_shots: Int,
  credited_draw_shots: Int,
}

test "every row of a bonspiel's standings agrees with the model after every step" (
  pairings: [Pairing; 8],
  steps: BonspielSteps,
) with scenarios {
  set_time_limit(5m)
  with_server(() => {
    team_ids = team_names.map(name => add_team(name))
    skips = team_ids.map(id => add_person("/teams/{id}/skip", "Skip {id}"))
    umpire = add_person("/umpires", "Una")

    var games = List<ModelGame>()
    for number, pairing in pairings {
      (home, away) = (pairing.home, (pairing.home + pairing.gap) % team_ids.size)
      id = book(
        team_ids[home],
        team_ids[away],
        slot_at("A", "{(2 * number).zero_pad(2)}:00"),
        ends: 2,
      ).text_at("id")
      served = Match { path: "/games/{id}", home_skip: skips[home], away_skip: skips[away], umpire }
      var game = ModelGame { teams: [home, away], served }
      for step in pairing.steps() { take_step(served, edit game.model, step) }
      games.push(game)
      expect umpire.get("/standings").body == model_standings(team_ids, games)
    }

    for (number, step) in steps {
      take_step(games[number].served, edit games[number].model, step)
      expect umpire.get("/standings").body == model_standings(team_ids, games)
    }

    for game in games {
      expect_game_as_model(game.served, game.model)
      expect_history_as_model(game.served, game.model)
      expect_staleness_as_model(game.served, game.model)
    }
  })
}

// A pool of the first `size` teams, or the whole bonspiel, and the positions of its games.
data ModelTable { path: Text, size: Int, games: List<Int> }

type PoolGameNumber = Int where 0 <= it < 10
type PoolSteps = List<(PoolGameNumber, Step)> where it.size <= 16

test "the tables of two pools that share teams agree with the model after every step" (
  pairings: [Pairing; 10],
  steps: PoolSteps,
) with scenarios {
  set_time_limit(5m)
  with_server(() => {
    team_ids = team_names.map(name => add_team(name))
    skips = team_ids.map(id => add_person("/teams/{id}/skip", "Skip {id}"))
    umpire = add_person("/umpires", "Una")

    var ids = List<Text>(), tables = List<ModelTable>()
    for size in [4, 3] {
      times = at_hours([0, 2, 4, 6, 8, 10])
      request = PoolRequest {
        name: "{size}",
        teams: team_ids[..size].reversed(),
        times,
        scheduled_ends: 2,
      }

      pool = request.send().text_at("id")
      drawn = listed_games("pool={pool}").map(((id, _)) => id)
      games = List.filled_by(drawn.size, at => ids.size + at)
      tables.push(ModelTable { path: "/pools/{pool}/standings", size, games })
      ids += drawn
    }

    ids.push(
      book(team_ids[0], team_ids[pairings[9].gap], slot_at("A", "20:00"), ends: 2).text_at("id")
    )
    tables.push(ModelTable {
      path: "/standings",
      size: 5,
      games: List.filled_by(10, at => Int(at)),
    })

    var games = ids.map(id => {
      shown = umpire.get("/games/{id}")
      home = team_ids.find(shown.text_at("home.team")) else never
      away = team_ids.find(shown.text_at("away.team")) else never
      served = Match { path: "/games/{id}", home_skip: skips[home], away_skip: skips[away], umpire }
      ModelGame { teams: [home, away], served }
    })

    for number, pairing in pairings {
      for step in pairing.steps() {
        take_step(games[number].served, edit games[number].model, step)
      }
    }

    expect_tables_as_model(tables, team_ids, games)
    for (number, step) in steps {
      take_step(games[number].served, edit games[number].model, step)
      expect_tables_as_model(tables, team_ids, games)
    }

    for game in games { expect_history_as_model(game.served, game.model) }
  })
}

fn expect_tables_as_model(tables: [ModelTable], team_ids: [Text], games: [ModelGame]) {
  for table in tables {
    expect organizer().get(table.path).body
      == model_standings(team_ids[..table.size], table.games.map(at => games[at]))
  }
}

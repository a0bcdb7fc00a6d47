// What the scenes share. A scene runs the real server on a simulated network, disk and clock, and
// each other file in this folder has the scenes of one subject.
import json
import server/scenarios { Reply, TestClient, as_user }
import ../main

// ## The server

pub const organizer_token = "olga-0123456789abcdef"

pub fn with_server(scene: fn()) {
  scenarios.run(main.main, settings: ["ORGANIZER_TOKENS=olga:{organizer_token}"], scene)
}

pub fn organizer() -> TestClient {
  as_user("olga").with_header("authorization", "Bearer {organizer_token}")
}

pub fn with_key(client: TestClient, key: Str) -> TestClient {
  client.with_header("idempotency-key", key)
}

pub fn named(name: Str) -> Text { json.object().put("name", name).finish() }

pub fn is_conflict(reply: Reply, code: Str) -> Bool {
  reply.status() == 409 and reply.text_at("error") == code
}

// ## Teams and people

pub fn add_team(name: Str) -> Text { organizer().post("/teams", named(name)).text_at("id") }

pub fn add_person(path: Str, name: Str) -> TestClient {
  as_user(name).with_login(organizer().post(path, named(name)), token_at: "token")
}

pub fn id_of(person: TestClient) -> Text { person.get("/me").text_at("id") }

// ## Scheduling a game

// A time such as "09:00" on a day of March 2027, as the server shows it.
pub fn at_time(time: Str, day: Int = 5) -> Text { "2027-03-{day.zero_pad(2)}T{time}:00.000Z" }

pub fn at_hours(hours: [Int], day: Int = 5) -> List<Text> {
  hours.map(hour => at_time("{hour.zero_pad(2)}:00", day))
}

pub fn slot_at(sheet: Str, time: Str, day: Int = 5, minutes: Int? = none) -> Text {
  slot = json.object().put("sheet", sheet).put("starts_at", at_time(time, day))
  if minutes is some(length) { slot.put("minutes", length).finish() } else { slot.finish() }
}

// Asks for a game between the teams that have these ids. Without `ends`, it gets the usual eight.
pub fn book(
  home: Str,
  away: Str,
  slot: Str,
  ends: Int? = none,
  pool: Str? = none,
  by: TestClient = organizer(),
) -> Reply {
  var fixture = json.object().put("home", home).put("away", away).raw("slot", slot)
  if ends is some(count) { fixture = fixture.put("scheduled_ends", count) }
  if pool is some(id) { fixture = fixture.put("pool", id) }
  by.post("/games", fixture.finish())
}

pub fn game_path(booked: Reply) -> Text { "/games/{booked.text_at("id")}" }

// ## Playing a game

// A game, in a pool or not, and the people who act on it.
pub data Match { path: Text, home_skip: TestClient, away_skip: TestClient, umpire: TestClient }

// Ayr, whose skip is Ann, is at home to Bo's Bern in a game of two ends.
pub fn set_up_match() -> Match {
  (ayr, bern) = (add_team("Ayr"), add_team("Bern"))
  Match {
    path: game_path(book(ayr, bern, slot_at("A", "09:00"), ends: 2)),
    home_skip: add_person("/teams/{ayr}/skip", "Ann"),
    away_skip: add_person("/teams/{bern}/skip", "Bo"),
    umpire: add_person("/umpires", "Una"),
  }
}

// Another game of two ends, with the same umpire.
pub fn Match.another(self, hour: Int, home: Str, away: Str) -> Match {
  Match { ..self, path: game_path(book(home, away, slot_at("A", "{hour}:00"), ends: 2)) }
}

pub fn score_json(home: Int, away: Int) -> Text {
  json.object().put("home", home).put("away", away).finish()
}

// `ends` has the home and away points of each end, and `conceded_by` is JSON.
pub fn card_json(revision: Int, ends: [(Int, Int)], conceded_by: Str = "null") -> Text {
  scores = ends.map(((home, away)) => score_json(home, away)).join(",")
  `{"reason":"measured","revision":`
    + "{revision}"
    + `,"ends":[`
    + scores
    + `],"conceded_by":`
    + conceded_by
    + "}"
}

pub fn Match.show(self) -> Reply { @umpire.get(@path) }

pub fn Match.enter(self, by: TestClient, number: Int, home: Int, away: Int) -> Reply {
  by.put("{@path}/ends/{number}", score_json(home, away))
}

pub fn Match.confirm(self, by: TestClient, number: Int, home: Int, away: Int) -> Reply {
  by.post("{@path}/ends/{number}/confirm", score_json(home, away))
}

pub fn Match.agree(self, number: Int, home: Int, away: Int) -> Reply {
  expect @enter(@home_skip, number, home, away).status() == 200
  @confirm(@away_skip, number, home, away)
}

pub fn Match.correct(self, ends: [(Int, Int)], conceded_by: Str = "null") -> Reply {
  @umpire.put("{@path}/card", card_json(@show().int_at("revision"), ends, conceded_by))
}

pub fn Match.dispute(self, by: TestClient) -> Reply {
  by.post("{@path}/disputes", `{"reason":"That stone was burned."}`)
}

pub fn Match.rule_on(self, by: TestClient, number: Int) -> Reply {
  by.post("{@path}/disputes/{number}/ruling", `{"decision":"It was not."}`)
}

pub fn Match.measure(self, by: TestClient, side: Str, cm: Str) -> Reply {
  by.put("{@path}/draw-shots/{side}", `{"cm":` + cm + "}")
}

pub fn Match.measure_both(self, home: Str, away: Str) {
  expect @measure(@umpire, "home", home).status() == 200
  expect @measure(@umpire, "away", away).status() == 200
}

// Has the umpire record eight ends, which this side wins.
pub fn Match.award(self, side: Str) {
  ends = List.filled(8, if side == "home" { (1, 0) } else { (0, 1) })
  expect @correct(ends).text_at("winner") == side
}

pub fn Match.move(self, slot: Str) -> Reply { organizer().put("{@path}/slot", slot) }
pub fn Match.cancel(self) -> Reply { organizer().post("{@path}/cancel", "") }

// ## Pools and delays

// Five teams and an umpire. The teams' ids and their skips are kept by the team's name.
pub data Desk { ids: Map<Text, Text>, skips: Map<Text, TestClient>, umpire: TestClient }

pub fn set_up_desk() -> Desk {
  var desk = Desk { ids: Map(), skips: Map(), umpire: add_person("/umpires", "Una") }
  for (team, skip) in [
    ("Ayr", "Ann"),
    ("Bern", "Bo"),
    ("Cork", "Cy"),
    ("Oslo", "Oda"),
    ("Perth", "Pia"),
  ] {
    desk.ids[team] = add_team(team)
    desk.skips[team] = add_person("/teams/{desk.id(team)}/skip", skip)
  }

  desk
}

pub fn Desk.id(self, name: Str) -> Text { @ids.get(name) else "nowhere" }

// The first game that's listed with these teams, as in "Ayr v Oslo".
pub fn Desk.game(self, teams: Str) -> Match {
  (id, _) =
    listed_games().first_where(((_, line)) => line.ends_with(teams)) else panic("no such game")
  @game_at("/games/{id}")
}

pub fn Desk.game_at(self, path: Str) -> Match {
  shown = @umpire.get(path)
  Match {
    path,
    home_skip: @skips[shown.text_at("home.name")],
    away_skip: @skips[shown.text_at("away.name")],
    umpire: @umpire,
  }
}

pub data PoolRequest is json.Json {
  name: Text,
  teams: List<Text>,
  sheets: List<Text> = ["A", "B"],
  times: List<Text>,
  minutes: Int? = none,
  scheduled_ends: Int? = none,
  rest_minutes: Int? = none,
}

pub fn PoolRequest.send(self, by: TestClient = organizer()) -> Reply {
  by.post("/pools", json.encode(self))
}

pub fn Desk.pool(self, name: Str, teams: [Str], hours: [Int]) -> PoolRequest {
  PoolRequest { name, teams: teams.map(team => @id(team)), times: at_hours(hours) }
}

pub fn Desk.red(self) -> PoolRequest { @pool("Red", ["Ayr", "Bern", "Cork", "Oslo"], [15, 9, 12]) }

pub const red_draw: List<Text> = [
  "09:00 A Ayr v Oslo",
  "09:00 B Bern v Cork",
  "12:00 A Cork v Ayr",
  "12:00 B Oslo v Bern",
  "15:00 A Ayr v Bern",
  "15:00 B Cork v Oslo",
]

// Returns the desk and the id of the pool Red.
pub fn set_up_red() -> (Desk, Text) {
  desk = set_up_desk()
  (desk, desk.red().send().text_at("id"))
}

pub data DelayRequest is json.Json {
  from: Text,
  until: Text = at_time("00:00", day: 6),
  minutes: Int,
}

pub fn DelayRequest.send(self, by: TestClient = organizer()) -> Reply {
  by.post("/delays", json.encode(self))
}

pub fn has_moved(reply: Reply, count: Int) -> Bool {
  reply.status() == 200 and reply.body == json.object().put("moved", count).finish()
}

// ## Reading the schedule and the tables

// The id of each game that's listed, with its time, its sheet and its teams.
pub fn listed_games(query: Str = "") -> List<(Text, Text)> {
  reply = organizer().get("/games?limit=200&{query}")
  List.filled_by(reply.int_at("items.size"), at => {
    [id, time, sheet, home, away] = [
      "id", "slot.starts_at", "slot.sheet", "home.name", "away.name",
    ].map(field => reply.text_at("items.{at}.{field}")) else never

    (id, "{time[11..16]} {sheet} {home} v {away}")
  })
}

pub fn listed_lines(query: Str = "") -> List<Text> { listed_games(query).map(((_, line)) => line) }

pub fn statuses_of_games() -> List<Text> {
  reply = organizer().get("/games")
  List.filled_by(reply.int_at("items.size"), at => reply.text_at("items.{at}.status"))
}

pub fn revisions() -> List<Int> {
  reply = organizer().get("/games")
  List.filled_by(reply.int_at("items.size"), at => reply.int_at("items.{at}.revision"))
}

pub fn pool_count() -> Int { organizer().get("/pools").int_at("items.size") }

// Each row's rank, name, wins and losses.
pub fn table_of_standings(path: Str = "/standings") -> List<Text> {
  reply = organizer().get(path)
  List.filled_by(reply.int_at("items.size"), at => {
    (wins, losses) = (reply.int_at("items.{at}.wins"), reply.int_at("items.{at}.losses"))
    "{reply.int_at("items.{at}.rank")} {reply.text_at("items.{at}.name")} {wins}-{losses}"
  })
}

// Each row's name, draw-shot total and number of missing draw shots.
pub fn table_of_draw_shots(path: Str = "/standings") -> List<Text> {
  reply = organizer().get(path)
  List.filled_by(reply.int_at("items.size"), at => {
    total = reply.json_at("items.{at}.draw_shot_total_cm")
    "{reply.text_at("items.{at}.name")} {total} {reply.int_at("items.{at}.missing_draw_shots")}"
  })
}

// Each row's number of credited draw shots.
pub fn credits(path: Str = "/standings") -> List<Int> {
  reply = organizer().get(path)
  List.filled_by(reply.int_at("items.size"), at => reply.int_at("items.{at}.credited_draw_shots"))
}

// ## What the models of several games generate

// These aren't in order, so that the order of the teams' ids isn't that of their names.
pub const team_names: List<Text> = ["Oslo", "Ayr", "Zug", "Cork", "Bern"]

pub type TeamNumber = Int where 0 <= it < 5

// The away team is this many places on from the home team in `team_names`.
pub type Gap = Int where 1 <= it < 5

pub type GameNumber = Int where 0 <= it < 8

// The server's schedule against a plain list of bookings.
import json
import server/scenarios { Reply }
import ../draw_model { model_draw, Placed, Wish }
import ./helpers {
  add_person, add_team, book, card_json, DelayRequest, GameNumber, Gap, has_moved, is_conflict,
  organizer, PoolRequest, TeamNumber, team_names, with_server,
}

// A slot is in whole hours, so that games often meet end to end. The long ones take a whole day.
data Hours { sheet: ModelSheet, start: StartHour, length: Length }

type StartHour = Int where 0 <= it <= 5

table ModelSheet | spelling: Str | number: Int {
  a              | "A"           | 1
  a_respelled    | " a"          | 1
  b              | "B"           | 2
}

table Length      | hours_early: Int | hours: Int {
  short           | 0                | 1
  usual           | 0                | 2
  since_yesterday | 23               | 24
}

// Arithmetic on times is clamped at the first and the last one, so slots are booked there too.
type Era = first | modern | last

// The time of hour 0, which leaves just room for a slot to start at hour -23 or at hour 5.
fn Era.origin(self) -> Moment {
  match self {
    :first => Moment.epoch() - 1us * (1 << 59) + 23h
    :modern => Moment.epoch()
    :last => Moment.epoch() + 1us * (1 << 59) - 5h
  }
}

type ScheduleStep =
  | add(TeamNumber, Gap, Hours)
  | move(GameNumber, ModelSheet, StartHour, Length?)
  | cancel(GameNumber)
  | draw_pool(TeamNumber, PoolSize, RestHours)
  | correct(GameNumber, ModelCard)
  | delay(ModelDelay)

table ModelCard | ends: Size | conceded_by: Str | is_delayed: Bool {
  blank         | 0          | "null"           | true
  forfeited     | 0          | `"away"`         | true
  begun         | 1          | "null"           | false
  conceded      | 1          | `"away"`         | false
  played        | 8          | "null"           | false
}

type PoolSize = Int where 2 <= it <= 4

type RestHours = Int where 0 <= it <= 1

type ScheduleSteps = List<ScheduleStep> where it.size <= 24

// It takes the games that start in the `span` before hour `until`.
data ModelDelay { until: StartHour, span: Span, by: Length }

table Span | hours: Int {
  hour     | 1
  morning  | 3
  day      | 23
}

// `hours` is where it was last put by hand, and `hours_late` is how far it's been delayed since.
data Booking {
  id: Text,
  teams: [TeamNumber; 2],
  hours: Hours,
  hours_late: Int = 0,
  card: ModelCard = :blank,
}

fn Booking.taken(self) -> List<Int> { @hours.taken().map(hour => hour + @hours_late) }

fn Hours.taken(self) -> List<Int> {
  List.filled_by(@length.hours, hour => @start - @length.hours_early + hour)
}

fn Hours.slot(self, era: Era, has_minutes: Bool = true) -> Text {
  slot =
    json.object().put("sheet", @sheet.spelling).put("starts_at", era.origin() + 1h * @taken()[0])
  if has_minutes { slot.put("minutes", 60 * @length.hours).finish() } else { slot.finish() }
}

fn Booking.refusal(self, booked: [Booking]) -> Text? {
  at_once =
    booked.filter(other => other.id != @id and other.taken().any(hour => @taken().has(hour)))
  if at_once.any(other => other.hours.sheet.number == @hours.sheet.number) { return "sheet_busy" }
  if at_once.any(other => other.teams.any(team => @teams.has(team))) { return "team_busy" }
  none
}

// Expects the reply that this booking should get, and returns whether it was made.
fn expect_booking(reply: Reply, wanted: Booking, booked: [Booking]) -> Bool {
  if wanted.refusal(booked) is some(code) {
    expect is_conflict(reply, code)
    return false
  }

  expect reply.status() == if wanted.id == "" { 201 } else { 200 }
  true
}

// Sends a delay, expects the model's reply, and returns the bookings as they then are.
fn expect_delay(delay: ModelDelay, era: Era, booked: List<Booking>) -> List<Booking> {
  from = delay.until - delay.span.hours
  reply = DelayRequest {
    from: "{era.origin() + 1h * from}",
    until: "{era.origin() + 1h * delay.until}",
    minutes: 60 * delay.by.hours,
  }.send()

  var delayed = copy booked, moved = List<Booking>()
  for edit game in delayed {
    if not (game.card.is_delayed and from <= game.taken()[0] < delay.until) { continue }
    game.hours_late += delay.by.hours
    moved.push(game)
  }

  var refusals = moved.filter_map(game => game.refusal(delayed))
  if era is :last and moved.any(game => game.taken()[0] > 5) { refusals.push("time_out_of_range") }
  for code in ["time_out_of_range", "sheet_busy", "team_busy"] {
    if not refusals.has(code) { continue }
    expect is_conflict(reply, code)
    return booked
  }

  expect has_moved(reply, moved.size)
  delayed
}

fn expect_slots_as_model(era: Era, booked: [Booking]) {
  for game in booked {
    shown = organizer().get("/games/{game.id}")
    expect shown.text_at("slot.sheet") == game.hours.sheet.spelling
    expect shown.text_at("slot.starts_at") == "{era.origin() + 1h * game.taken()[0]}"
    expect shown.int_at("slot.minutes") == 60 * game.hours.length.hours
  }
}

// Draws a pool of one-hour games, expects the model's draw, and returns its bookings.
fn expect_pool(
  name: Str,
  wish: Wish,
  team_ids: [Text],
  era: Era,
  booked: [Booking],
) -> List<Booking> {
  reply = PoolRequest {
    name,
    teams: wish.teams.map(team => team_ids[team]),
    times: wish.starts.map(hour => "{era.origin() + 1h * hour}"),
    minutes: 60,
    rest_minutes: 60 * wish.rest,
  }.send()

  others = booked.map(other => Placed {
    home: other.teams[0],
    away: other.teams[1],
    sheet: other.hours.sheet.number,
    start: other.taken()[0],
    hours: other.hours.length.hours,
  })

  drawn = model_draw(wish, others) else {
    expect is_conflict(reply, "draw_does_not_fit")
    return []
  }

  listed = organizer().get("/games?pool={reply.text_at("id")}")
  expect listed.int_at("items.size") == drawn.size
  var made = List<Booking>()
  for at, game in drawn.sorted_by(game => game.start) {
    sheet: ModelSheet = if game.sheet == 1 { :a } else { :b }
    expect listed.text_at("items.{at}.home.team") == team_ids[game.home]
    expect listed.text_at("items.{at}.away.team") == team_ids[game.away]
    expect listed.text_at("items.{at}.slot.sheet") == sheet.spelling
    expect listed.text_at("items.{at}.slot.starts_at") == "{era.origin() + 1h * game.start}"
    hours = Hours { sheet, start: game.start, length: :short }
    made.push(Booking { id: listed.text_at("items.{at}.id"), teams: [game.home, game.away], hours })
  }

  made
}

// It begins with some games and their cards, since few steps would otherwise meet one.
test "a slot is refused just when its sheet or one of its teams is taken" (
  games: [(TeamNumber, Gap, Hours, ModelCard); 4],
  later_steps: ScheduleSteps,
) with scenarios {
  era = each(Era.all)
  var steps = List<ScheduleStep>()
  for number, (home, gap, hours, card) in games {
    steps += [:add(home, gap, hours), :correct(number, card)]
  }

  steps += later_steps
  with_server(() => {
    team_ids = team_names.map(name => add_team(name))
    una = add_person("/umpires", "Una")
    var booked = List<Booking>()
    for step_number, step in steps {
      match step {
        :draw_pool(first, size, rest) => {
          teams = List.filled_by(size, at => (first + at) % team_ids.size)
          wish = Wish { teams, sheets: [1, 2], starts: [5, 0, 1, 2, 3, 4], hours: 1, rest }
          booked += expect_pool("{step_number}", wish, team_ids, era, booked)
        }
        :add(home, gap, hours) => {
          away = (home + gap) % team_ids.size
          reply = book(team_ids[home], team_ids[away], hours.slot(era))
          wanted = Booking { id: "", teams: [home, away], hours }
          if expect_booking(reply, wanted, booked) {
            booked.push(Booking { ..wanted, id: reply.text_at("id") })
          }
        }
        :move(number, sheet, hour, length) => if booked.size > 0 {
          at = number % booked.size
          hours = Hours { sheet, start: hour, length: length else booked[at].hours.length }
          wanted = Booking { ..booked[at], hours, hours_late: 0 }
          slot = hours.slot(era, has_minutes: length is not none)
          reply = organizer().put("/games/{wanted.id}/slot", slot)
          if expect_booking(reply, wanted, booked) { booked[at] = wanted }
        }
        :cancel(number) => if booked.size > 0 {
          at = number % booked.size
          reply = organizer().post("/games/{booked[at].id}/cancel", "")
          if booked[at].card is not :blank {
            expect is_conflict(reply, "game_started")
          } else {
            expect reply.status() == 200
            _ = booked.remove(at)
          }
        }
        :correct(number, card) => if booked.size > 0 {
          at = number % booked.size
          path = "/games/{booked[at].id}"
          ends = List.filled(card.ends, (1, 0))
          body = card_json(una.get(path).int_at("revision"), ends, card.conceded_by)
          expect una.put("{path}/card", body).status() == 200
          booked[at].card = card
        }
        :delay(delay) => booked = expect_delay(delay, era, booked)
      }

      expect_slots_as_model(era, booked)
    }
  })
}

// Gives each of a pool's games a time and a sheet. It takes them in order and never goes back, so
// it may give up on a pool that another arrangement would fit.
import json { Json }
import unicode
import ./card { ScheduledEnds, usual_ends }
import ./event { Fixture }
import ./round_robin
import ./slot { Minutes, Sheet, Slot, usual_minutes }

pub type TeamIds = List<Text>
  where 2 <= it.size <= 24 and Set.of(it).size == it.size, "must have 2 to 24 different teams"

pub type Sheets = List<Sheet>
  where 1 <= it.size <= 26 and Set.of(it.map(sheet => unicode.name_key(sheet))).size == it.size,
    "must have 1 to 26 different sheets"

pub type Times = List<Moment>
  where 1 <= it.size <= 500 and Set.of(it).size == it.size, "must have 1 to 500 different times"

pub type RestMinutes = Int where 0 <= it <= 1_440

// What an organizer asks for. The times may be in any order.
pub data Plan {
  teams: TeamIds,
  sheets: Sheets,
  times: Times,
  minutes: Minutes = usual_minutes,
  scheduled_ends: ScheduledEnds = usual_ends,
  rest_minutes: RestMinutes = 0,
}

pub Plan is Json

// Returns the games in the order of their pairings, or none if one of them finds no time. `booked`
// has the games that they have to keep clear of.
pub fn fixtures(plan: Plan, booked: [Fixture]) -> List<Fixture>? {
  var openings = Openings(plan), drawn = List<Fixture>()
  for game in booked { openings.book(plan, game) }

  for pairing in round_robin.pairings(plan.teams.size) {
    (home, away) = (plan.teams[pairing.home], plan.teams[pairing.away])
    time = try openings.earliest(pairing)
    sheet = openings.free_sheets(plan, time)
        .min_by(sheet => games_on(drawn, sheet, home) + games_on(drawn, sheet, away))
      else panic("a sheet is free at that time")

    slot = Slot { sheet, starts_at: openings.times[time], minutes: plan.minutes }
    game = Fixture { home, away, slot, scheduled_ends: plan.scheduled_ends }
    openings.book(plan, game)
    drawn.push(game)
  }

  drawn
}

fn games_on(games: [Fixture], sheet: Str, team: Str) -> Int {
  games.count(game => game.slot.sheet == sheet and (game.home == team or game.away == team))
}

// ## What's still free
// Here a time is its position among the plan's times, from the earliest to the latest.

// Whether a sheet or a team could still be given a game at each time. `key` is the sheet's key or
// the team's id.
data Diary { key: Text, is_free: List<Bool> }

// The diaries are in the order of the plan's sheets and teams.
data Openings { times: List<Moment>, sheets: List<Diary>, teams: List<Diary> }

fn Openings.new(plan: Plan) -> Openings {
  is_free = List.filled(plan.times.size, true)
  Openings {
    times: plan.times.sorted(),
    sheets: plan.sheets.map(sheet => Diary { key: unicode.name_key(sheet), is_free }),
    teams: plan.teams.map(id => Diary { key: id, is_free }),
  }
}

// Takes away the times that this game rules out.
fn Openings.book(edit self, plan: Plan, game: Fixture) {
  sheet_key = game.slot.sheet_key()
  for edit sheet in @sheets {
    if sheet.key == sheet_key { sheet.block(@times, plan.minutes, game.slot, 0) }
  }

  for edit team in @teams {
    if team.key == game.home or team.key == game.away {
      team.block(@times, plan.minutes, game.slot, plan.rest_minutes)
    }
  }
}

// Takes away each time at which a game of these minutes would be less than `gap` minutes from the
// slot. It searches, since there may be 10,000 games to keep clear of.
fn Diary.block(edit self, times: [Moment], minutes: Minutes, slot: Slot, gap: RestMinutes) {
  // A time plus a length can be clamped, but the difference between two times is exact.
  first = times.partition_point(time => slot.starts_at - time >= 1m * (minutes + gap))
  end = times.partition_point(time => time - slot.starts_at < 1m * (slot.minutes + gap))
  for time in first..end { @is_free[time] = false }
}

fn Openings.earliest(self, pairing: round_robin.Pairing) -> Size? {
  (home, away) = (@teams[pairing.home], @teams[pairing.away])
  for time in 0..@times.size {
    if home.is_free[time] and away.is_free[time] and @sheets.any(sheet => sheet.is_free[time]) {
      return time
    }
  }

  none
}

fn Openings.free_sheets(self, plan: Plan, time: Size) -> List<Sheet> {
  var free = List<Sheet>()
  for at, sheet in @sheets {
    if sheet.is_free[time] { free.push(plan.sheets[at]) }
  }

  free
}

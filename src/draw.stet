// Gives each of a pool's games a time and a sheet. It takes them in order and never goes back, so
// it may give up on a pool that another arrangement would fit.
import json { Json }
import ./bookings
import ./card { ScheduledEnds, usual_ends }
import ./event { Fixture }
import ./round_robin { Pairing }
import ./slot { key_of_sheet, Minutes, Sheet, Slot, usual_minutes }
import ./state { TeamIds }

pub type Sheets = List<Sheet>
  where 1 <= it.size <= 26 and Set.of(it.map(sheet => key_of_sheet(sheet))).size == it.size,
    "must have 1 to 26 different sheets"

pub type Times = List<Moment>
  where 1 <= it.size <= 500 and Set.of(it).size == it.size, "must have 1 to 500 different times"

pub type RestMinutes = Int where 0 <= it <= 1_440

// What an organizer asks for. The times may be in any order.
pub data Plan {
  teams: TeamIds,
  sheets: Sheets,
  times: Times,
  minutes: Minutes = usual_minutes,
  scheduled_ends: ScheduledEnds = usual_ends,
  rest_minutes: RestMinutes = 0,
}

pub Plan is Json

// ## When a game can be played, as the claims state it

// Whether a game of these minutes at this time is at least `gap` minutes before or after the slot.
// It's in plain numbers, which are never clamped.
spec fn is_clear(time: Moment, minutes: Int, slot: Slot, gap: Int) -> Bool {
  time.micros() + (minutes + gap) * 60_000_000 <= slot.starts_at.micros()
    or slot.starts_at.micros() + (slot.minutes + gap) * 60_000_000 <= time.micros()
}

spec fn Plan.is_free(self, sheet: Sheet, time: Moment, games: [Fixture]) -> Bool {
  every game in games {
    game.slot.sheet_key() != key_of_sheet(sheet) or is_clear(time, @minutes, game.slot, 0)
  }
}

spec fn Plan.is_rested(self, team: Text, time: Moment, games: [Fixture]) -> Bool {
  every game in games {
    (game.home != team and game.away != team) or is_clear(time, @minutes, game.slot, @rest_minutes)
  }
}

// Whether this game could be played on that sheet at that time instead.
spec fn Plan.allows(self, game: Fixture, sheet: Sheet, time: Moment, others: [Fixture]) -> Bool {
  @is_free(sheet, time, others)
    and @is_rested(game.home, time, others)
    and @is_rested(game.away, time, others)
}

// Whether the game is one that the plan asks for, at the earliest time that the others leave it.
spec fn Plan.is_placed(self, game: Fixture, others: [Fixture]) -> Bool {
  @teams.has(game.home)
    and @teams.has(game.away)
    and @sheets.has(game.slot.sheet)
    and @times.has(game.slot.starts_at)
    and game.slot.minutes == @minutes
    and game.scheduled_ends == @scheduled_ends
    and @allows(game, game.slot.sheet, game.slot.starts_at, others)
    and every time in @times {
      every sheet in @sheets {
        time >= game.slot.starts_at or not @allows(game, sheet, time, others)
      }
    }
}

// ## The draw

// Returns the games in the order of their pairings, or none if one of them finds no time. `booked`
// has the games that they have to keep clear of.
pub fn fixtures(plan: Plan, booked: [Fixture]) -> List<Fixture>? {
  claim if result is some(games) {
    every at, game in games { plan.is_placed(game, booked + games[..at]) }
  }

  // Nobody arrives to find their sheet taken, or their opponent playing someone else.
  claim if result is some(games) {
    every at, game in games {
      every other in booked + games[..at] { not bookings.is_double_booking(game, other) }
    }
  }

  var openings = Openings(plan), drawn = List<Fixture>()
  for done, game in booked {
    invariant openings.is_of(plan) and openings.games == booked[..done]

    openings.book(plan, game)
  }

  for pairing in round_robin.pairings(plan.teams.size) {
    invariant openings.is_of(plan) and openings.games == booked + drawn
    invariant every at, game in drawn { plan.is_placed(game, booked + drawn[..at]) }

    game = try openings.place(plan, pairing, drawn)
    openings.book(plan, game)
    drawn.push(game)
  }

  drawn
}

fn Openings.place(self, plan: Plan, pairing: Pairing, drawn: [Fixture]) -> Fixture? {
  proved require @is_of(plan)
  claim if result is some(game) { plan.is_placed(game, @games) }

  (home, away) = (plan.teams[pairing.home], plan.teams[pairing.away])
  time = try @earliest(pairing)
  sheet = @free_sheets(time)
      .min_by(at => games_on(drawn, plan.sheets[at], home) + games_on(drawn, plan.sheets[at], away))
    else panic("a sheet is free at that time")

  prove every other in plan.times {
    other >= @times[time] or any earlier in 0..time { @times[earlier] == other }
  }

  prove every earlier in 0..time {
    every listed in plan.sheets {
      not (plan.is_free(listed, @times[earlier], @games)
        and plan.is_rested(home, @times[earlier], @games)
        and plan.is_rested(away, @times[earlier], @games))
    }
  }

  slot = Slot { sheet: plan.sheets[sheet], starts_at: @times[time], minutes: plan.minutes }
  Fixture { home, away, slot, scheduled_ends: plan.scheduled_ends }
}

fn games_on(games: [Fixture], sheet: Str, team: Str) -> Int {
  games.count(game => game.slot.sheet == sheet and (game.home == team or game.away == team))
}

// ## What's still free
// Here a sheet or a team is its position in the plan, and a time is its position once they're
// sorted.

// Whether a sheet or a team could still be given a game at each time. `key` is the sheet's key or
// the team's id.
data Diary { key: Text, is_free: List<Bool> }

data Openings {
  times: List<Moment>,
  sheets: List<Diary>,
  teams: List<Diary>,
  games: ProofOnly<List<Fixture>> = proof_only([]),
}

// Whether these are just the openings that the games booked so far leave.
spec fn Openings.is_of(self, plan: Plan) -> Bool {
  @times == plan.times.sorted()
    and @sheets.size == plan.sheets.size
    and @teams.size == plan.teams.size
    and (every at, diary in @sheets { diary.is_of_sheet(plan, plan.sheets[at], @times, @games) })
    and every at, diary in @teams { diary.is_of_team(plan, plan.teams[at], @times, @games) }
}

spec fn Diary.is_of_sheet(
  self,
  plan: Plan,
  sheet: Sheet,
  times: [Moment],
  games: [Fixture],
) -> Bool {
  @key == key_of_sheet(sheet)
    and @is_free.size == times.size
    and every at, time in times { @is_free[at] == plan.is_free(sheet, time, games) }
}

spec fn Diary.is_of_team(self, plan: Plan, team: Text, times: [Moment], games: [Fixture]) -> Bool {
  @key == team
    and @is_free.size == times.size
    and every at, time in times { @is_free[at] == plan.is_rested(team, time, games) }
}

fn Openings.new(plan: Plan) -> Openings {
  claim result.is_of(plan) and result.games == []

  is_free = List.filled(plan.times.size, true)
  Openings {
    times: plan.times.sorted(),
    sheets: plan.sheets.map(sheet => Diary { key: key_of_sheet(sheet), is_free }),
    teams: plan.teams.map(id => Diary { key: id, is_free }),
  }
}

// Takes away the times that this game rules out.
fn Openings.book(edit self, plan: Plan, game: Fixture) {
  proved require @is_of(plan)
  claim @is_of(plan) and @games == old @games + [game]

  spec games = @games + [game]
  sheet_key = game.slot.sheet_key()
  for done, edit sheet in @sheets {
    invariant every at in 0..done {
      @sheets[at].is_of_sheet(plan, plan.sheets[at], @times, games)
    }

    invariant every at in done..@sheets.size {
      @sheets[at].is_of_sheet(plan, plan.sheets[at], @times, @games)
    }

    if sheet.key == sheet_key { sheet.block(@times, plan.minutes, game.slot, 0) }
  }

  for done, edit team in @teams {
    invariant every at in 0..done { @teams[at].is_of_team(plan, plan.teams[at], @times, games) }
    invariant every at in done..@teams.size {
      @teams[at].is_of_team(plan, plan.teams[at], @times, @games)
    }

    if team.key == game.home or team.key == game.away {
      team.block(@times, plan.minutes, game.slot, plan.rest_minutes)
    }
  }

  @games = proof_only(games)
}

// Takes away each time at which a game of these minutes would be less than `gap` minutes from the
// slot. It searches, since there may be 10,000 games to keep clear of.
fn Diary.block(edit self, times: [Moment], minutes: Minutes, slot: Slot, gap: RestMinutes) {
  claim @key == old @key and @is_free.size == old @is_free.size
  claim if times.is_sorted() and @is_free.size == times.size {
    every at, time in times {
      @is_free[at] == ((old @is_free)[at] and is_clear(time, minutes, slot, gap))
    }
  }

  // A time plus a length can be clamped, but the difference between two times is exact.
  first = times.partition_point(time => slot.starts_at - time >= 1m * (minutes + gap))
  end = times.partition_point(time => time - slot.starts_at < 1m * (slot.minutes + gap))
  for time in first..end { @is_free[time] = false }
}

fn Openings.has_room(self, pairing: Pairing, time: Int) -> Bool {
  @teams[pairing.home].is_free[time]
    and @teams[pairing.away].is_free[time]
    and @sheets.any(sheet => sheet.is_free[time])
}

fn Openings.earliest(self, pairing: Pairing) -> Int? {
  claim if result is some(time) {
    0 <= time < @times.size
      and @has_room(pairing, time)
      and every earlier in 0..time { not @has_room(pairing, earlier) }
  }

  for time in 0..@times.size {
    if @has_room(pairing, time) { return time }
  }

  none
}

fn Openings.free_sheets(self, time: Int) -> List<Int> {
  List.filled_by(@sheets.size, at => Int(at)).filter(at => @sheets[at].is_free[time])
}

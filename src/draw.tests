import ./draw_model { model_draw, Placed, Wish }

type Team = Int where 0 <= it < 7
type SheetNumber = Int where 0 <= it < 4
type Hour = Int where 0 <= it <= 30
type Hours = Int where 1 <= it <= 3
type RestHours = Int where 0 <= it <= 2

// The away team is `gap` places on from the home team.
data Other { home: Team, gap: Gap, sheet: SheetNumber, start: Hour, hours: Hours }
type Gap = Int where 1 <= it < 7
type Others = List<Other> where it.size <= 8

// Arithmetic on times is clamped at the first and the last one, so pools are drawn there too.
const origins: List<Moment> = [
  Moment.epoch() - 1us * (1 << 59),
  Moment.epoch(),
  Moment.epoch() + 1us * (1 << 59) - 30h,
]

fn without_repeats(numbers: [Int]) -> List<Int> { Set.of(numbers).keys() }

fn fixture_of(game: Placed, origin: Moment, spelling: Str) -> Fixture {
  slot = Slot {
    sheet: "{spelling} {game.sheet}",
    starts_at: origin + 1h * game.start,
    minutes: 60 * game.hours,
  }

  Fixture { home: "{game.home}", away: "{game.away}", slot, scheduled_ends: 6 }
}

test "a draw is the plain model's, around any other games" (
  teams: [Team; 5],
  sheets: [SheetNumber; 4],
  starts: [Hour; 24],
  hours: Hours,
  rest: RestHours,
  others: Others,
) {
  origin = each(origins)
  wish = Wish {
    teams: without_repeats(teams.map(team => Int(team)) + [0, 1]),
    sheets: without_repeats(sheets.map(sheet => Int(sheet))),
    starts: without_repeats(starts.map(start => Int(start))),
    hours,
    rest,
  }

  plan = Plan {
    teams: wish.teams.map(team => "{team}"),
    sheets: wish.sheets.map(sheet => "Sheet {sheet}"),
    times: wish.starts.map(start => origin + 1h * start),
    minutes: 60 * hours,
    scheduled_ends: 6,
    rest_minutes: 60 * rest,
  }

  booked = others.map(other => Placed {
    home: other.home,
    away: (other.home + other.gap) % 7,
    sheet: other.sheet,
    start: other.start,
    hours: other.hours,
  })

  expect fixtures(plan, booked.map(game => fixture_of(game, origin, " SHEET")))
    == model_draw(wish, booked).map(games => games.map(game => fixture_of(game, origin, "Sheet")))
}

test "a whole day's rest is kept on both sides of a whole day's game, to the microsecond" {
  slot = Slot { sheet: "B", starts_at: Moment.epoch(), minutes: 1_440 }
  booked = [Fixture { home: "cork", away: "bern", slot }]
  for (offset, fits) in [(-26h, true), (-26h + 1us, false), (48h - 1us, false), (48h, true)] {
    times: Times = [Moment.epoch() + offset]
    plan = Plan { teams: ["ayr", "bern"], sheets: ["A"], times, rest_minutes: 1_440 }
    expect (fixtures(plan, booked) is not none) == fits
  }
}

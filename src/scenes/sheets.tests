// Which names are spellings of one sheet.
import unicode
import server/scenarios { kill, start }
import ./helpers {
  add_team, at_hours, at_time, book, DelayRequest, game_path, has_moved, is_conflict, listed_games,
  listed_lines, Match, named, organizer, organizer_token, PoolRequest, set_up_desk, set_up_red,
  slot_at, with_server,
}
import ./old_release { either_release }

test "a sheet isn't booked again under other spaces or invisible characters" with scenarios {
  with_server(() => {
    (desk, _) = set_up_red()
    expect book(desk.id("Ayr"), desk.id("Bern"), slot_at("Sheet A", "09:00", day: 7)).status()
      == 201
    for sheet in ["Sheet  A", "Sheet\u{a0}A", "sheet\tA", "Sheet A\u{200b}", "Sheet \u{200b} A"] {
      expect is_conflict(
        book(desk.id("Cork"), desk.id("Oslo"), slot_at(sheet, "09:00", day: 7)),
        "sheet_busy",
      )
    }

    times = at_hours([9, 12], day: 7)
    blue = PoolRequest { ..desk.pool("Blue", ["Cork", "Oslo"], []), sheets: ["Sheet  A"], times }
    expect PoolRequest { ..blue, sheets: ["Sheet A", "Sheet  A"] }.send().status() == 400
    (id, line) = listed_games("pool={blue.send().text_at("id")}")[0]
    expect line == "12:00 Sheet  A Cork v Oslo"

    path = "/games/{id}/slot"
    expect is_conflict(organizer().put(path, slot_at("Sheet  A", "09:00", day: 7)), "sheet_busy")
    expect organizer().put(path, slot_at("SheetA", "09:00", day: 7)).status() == 200
  })
}

const spaces = " \t\n\u{85}\u{a0}\u{2003}\u{202f}\u{3000}"

const invisibles = "\u{ad}\u{34f}\u{200b}\u{202e}\u{3164}\u{fe0f}\u{feff}\u{e0041}"

// A position in one of those, or in a name.
type Choice = Int where 0 <= it < 8

// What may happen to a sheet's name without making it another sheet's.
type Respelling =
  | capitals
  | loose_accents
  | space_around(Choice)
  | other_space(Choice)
  | more_space(Choice)
  | invisible(Choice, Choice)

fn Respelling.apply(self, name: Str) -> Text {
  match self {
    :capitals => unicode.upper(name)
    :loose_accents => unicode.nfd(name)
    :space_around(kind) => "{spaces.char_list()[kind]}{name} "
    :other_space(kind) => name.replace(" ", "{spaces.char_list()[kind]}")
    :more_space(kind) => name.replace(" ", " {spaces.char_list()[kind]}")
    :invisible(kind, at) => {
      var chars = name.char_list()
      chars.insert(at % (chars.size + 1), invisibles.char_list()[kind])
      chars.map(char => "{char}").join("")
    }
  }
}

test "every request knows a sheet however it's respelled, and tells it from a look-alike" (
  changes: [Respelling; 4],
  other_changes: [Respelling; 4],
) with scenarios {
  // The last two have a Cyrillic and a fullwidth letter.
  other_name = each("é a", "éa", "e a", "é \u{430}", "é \u{ff41}")
  is_same = other_name == "é a"
  var sheet = "é a", other = Text(other_name)
  for change in changes { sheet = change.apply(sheet) }
  for change in other_changes { other = change.apply(other) }

  with_server(() => {
    desk = set_up_desk()
    expect book(desk.id("Ayr"), desk.id("Bern"), slot_at(sheet, "09:00")).text_at("slot.sheet")
      == sheet

    pool = PoolRequest { ..desk.pool("Red", ["Cork", "Oslo"], [9, 12]), sheets: [other] }
    pool_id = pool.send().text_at("id")
    time = if is_same { "12:00" } else { "09:00" }
    expect listed_lines("pool={pool_id}") == ["{time} {other} Cork v Oslo"]
    expect organizer().post("/pools/{pool_id}/cancel", "").status() == 200

    on_both = PoolRequest { ..pool, sheets: [sheet, other], times: at_hours([20]) }
    expect on_both.send().status() == if is_same { 400 } else { 201 }

    id = book(desk.id("Cork"), desk.id("Oslo"), slot_at(other, "07:00")).text_at("id")
    for reply in [
      DelayRequest { from: at_time("07:00"), until: at_time("08:00"), minutes: 30 }.send(),
      organizer().put("/games/{id}/slot", slot_at(other, "08:00")),
      book(desk.id("Cork"), desk.id("Oslo"), slot_at(other, "10:00")),
    ] {
      expect if is_same { is_conflict(reply, "sheet_busy") } else { reply.status() is 200 | 201 }
    }
  })
}

test "teams' and pools' names may still differ by just a space or an invisible character"
    with scenarios {
  with_server(() => {
    desk = set_up_desk()
    for name in ["Red A", "Red  A", "Red\u{a0}A", "Red A\u{200b}"] {
      expect organizer().post("/teams", named(name)).status() == 201
      expect desk.pool(name, ["Ayr", "Bern"], [9, 11, 13, 15]).send().status() == 201
    }
  })
}

// ## A double booking that an earlier release stored

// Runs the scene on Red and two games that an earlier release put on one sheet at once. It's given
// those two.
fn with_old_double_booking(scene: fn(Match, Match)) {
  scenarios.run(either_release, settings: ["ORGANIZER_TOKENS=olga:{organizer_token}"], () => {
    (desk, _) = set_up_red()
    kill()
    start(["RELEASE=old"])
    first = book(desk.id("Ayr"), desk.id("Bern"), slot_at("Sheet  A", "09:00", day: 7))
    second = book(desk.id("Cork"), desk.id("Oslo"), slot_at("Sheet\u{a0}A", "09:00", day: 7))
    kill()
    start(["RELEASE=new"])
    scene(desk.game_at(game_path(first)), desk.game_at(game_path(second)))
  })
}

test "a stored double booking opens and can be scored, and stops delays until it's mended"
    with scenarios {
  is_canceled = each(false, true)
  with_old_double_booking((first, second) => {
    for (game, sheet) in [(first, "Sheet  A"), (second, "Sheet\u{a0}A")] {
      expect game.show().text_at("slot.sheet") == sheet
      expect game.show().text_at("slot.starts_at") == at_time("09:00", day: 7)
    }

    (zug, graz) = (add_team("Zug"), add_team("Graz"))
    expect is_conflict(book(zug, graz, slot_at("Sheet A", "09:00", day: 7)), "sheet_busy")
    delay = DelayRequest { from: at_time("09:00"), minutes: 45 }
    expect is_conflict(delay.send(), "sheet_busy")
    expect first.enter(first.home_skip, 1, 1, 0).status() == 200

    mended = if is_canceled {
      second.cancel()
    } else {
      second.move(slot_at("Sheet B", "09:00", day: 7))
    }

    expect mended.status() == 200 and has_moved(delay.send(), 6)
  })
}

test "a move or a delay of a double-booked game is accepted only if it parts the two"
    with scenarios {
  with_old_double_booking((first, second) => {
    too_little = slot_at("Sheet\u{a0}A", "10:59", day: 7)
    expect is_conflict(second.move(too_little), "sheet_busy")

    expect first.enter(first.home_skip, 1, 1, 0).status() == 200
    (from, until) = (at_time("09:00", day: 7), at_time("10:00", day: 7))
    expect is_conflict(DelayRequest { from, until, minutes: 119 }.send(), "sheet_busy")
    expect has_moved(DelayRequest { from, until, minutes: 120 }.send(), 1)
  })
}

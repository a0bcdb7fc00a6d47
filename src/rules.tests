// These tests break each rule in `State.rules` on purpose. The routes never do, so nothing else
// would notice if a rule were weakened or removed.
import json
import ./card { End }
import ./event { Complaint, Correction, DrawShot, Fixture, NumberedEnd, RemovedShot, Ruling }
import ./slot { Slot }

const everyone: List<Text> = ["olga", "umpire", "ann", "bo", "cy"]
const steal = End { home: 2, away: 0 }
const last_rule = "history says just what happened"
const rules_source: [u8] = embed "rules.stet"

// Ann's team is at home to Bo's, and she has entered the first of two ends. Cy's isn't playing.
fn bonspiel() -> State {
  var state = State {}
  state.people.put("umpire", Person { name: "Una", role: :umpire, token_hash: "umpire" })
  for (skip, team) in [("ann", "ayr"), ("bo", "bern"), ("cy", "cork")] {
    state.teams.put(team, Team { name: "Team {team}" })
    state.people.put(skip, Person { name: "Skip", role: :skip(team), token_hash: skip })
  }

  state.games.put("g", Game { ..new_game(), waiting: Entry { by: :home, offer: :end(steal) } })
  state.history.put(("g", 1), record_by("olga"))
  state
}

fn fixture() -> Fixture {
  slot = Slot { sheet: "A", starts_at: Moment.epoch() }
  Fixture { home: "ayr", away: "bern", slot, scheduled_ends: 2 }
}

fn new_game() -> Game { Game(fixture()) }

fn record_by(id: Str) -> Record {
  Record { at: Moment.epoch(), by: Actor { id, name: id, role: :umpire }, event: :withdrawn }
}

fn level_of(id: Str) -> Int {
  if id == "olga" { organizer_level } else { 0 }
}

// Returns the first rule that this person's edit breaks.
fn broken_rule(before: State, id: Str, make_edit: fn(edit State, Str)) -> Text? {
  var after = copy before, tx = saved_state.fake_tx(id, Moment.epoch(), level_of(id))
  make_edit(edit after, id)
  saved_state.run_rules(before, after, edit tx)
  tx.broken_rule.map(broken => "{broken.text()}")
}

// Returns those whom the rules let make this edit. That leaves out the last rule, which has tests
// of its own below, since it would hide the loss of any of the others.
fn who_may(before: State, make_edit: fn(edit State, Str)) -> List<Text> {
  everyone.filter(id => {
    rule = broken_rule(before, id, make_edit)
    rule is none or rule == last_rule
  })
}

// A change reports only the first rule that it breaks, so `who_may` would miss one that came later.
// This reads the source, since nothing else shows a test the order of the rules.
test "no rule is checked after the one that `who_may` leaves out" {
  source = rules_source.utf8_lossy()
  rest = source.cut_text(json.quote(last_rule)).1 else panic("the rule has moved")
  expect not rest.contains(".keeps_rule(") and not rest.contains(".guard_rule(")
}

// The same, for an edit to the game that's properly recorded.
fn who_may_edit_game(make_edit: fn(edit Game), before: State = bonspiel()) -> List<Text> {
  who_may(before, (state, id) => {
    var game = state.games.get("g") else new_game()
    make_edit(edit game)
    game.revision += 1
    state.games.put("g", game)
    state.history.put(("g", game.revision), record_by(id))
  })
}

fn confirm(edit game: Game, score: End) {
  game.waiting = none
  game.card.ends.push(score)
}

test "only an organizer changes the teams, the people and the schedule" {
  expect who_may(bonspiel(), (state, _) => state.teams.put("ayr", Team { name: "A" })) == ["olga"]
  expect who_may(bonspiel(), (state, _) => state.people.remove("bo")) == ["olga"]
  expect who_may(bonspiel(), (state, id) => draw_red(edit state, id)) == ["olga"]
  expect who_may_edit_game(game => game.slot.sheet = "B") == ["olga"]
  expect who_may_edit_game(game => game.is_canceled = true) == ["olga"]
}

test "nobody removes a game or one of its teams" {
  expect who_may(bonspiel(), (state, _) => state.games.remove("g")) == []
  expect who_may(bonspiel(), (state, _) => state.teams.remove("bern")) == []

  var empty = bonspiel()
  empty.games.remove("g")
  expect who_may_edit_game(game => game.away = "nowhere", empty) == []
}

test "a skip puts on the card only what the opposing skip entered" {
  expect who_may_edit_game(game => confirm(edit game, steal)) == ["umpire", "bo"]
  expect who_may_edit_game(game => confirm(edit game, End { home: 1, away: 0 })) == ["umpire"]
  expect who_may_edit_game(game => game.card.ends.push(steal)) == ["umpire"]
  expect who_may_edit_game(game => game.card.conceded_by = :home) == ["umpire"]
}

test "only an umpire changes a finished game, even if an entry is waiting" {
  var finished = bonspiel()
  _ = finished.games.update("g", game => game.card.ends = [steal, steal])
  expect who_may_edit_game(game => confirm(edit game, steal), finished) == ["umpire"]
  expect who_may_edit_game(game => game.card.ends.clear(), finished) == ["umpire"]
}

test "nobody gives a game to another team, or cancels one that has a score" {
  expect who_may_edit_game(game => game.home = "cork") == []
  expect who_may_edit_game(game => game.away = "cork") == []

  var started = bonspiel()
  _ = started.games.update("g", game => game.card.ends = [steal])
  expect who_may_edit_game(game => game.is_canceled = true, started) == []
}

test "a new game has no score" {
  var empty = bonspiel()
  empty.games.remove("g")
  expect who_may_edit_game(_ => {}, empty) == ["olga"]
  expect who_may_edit_game(game => game.card = Card { scheduled_ends: 1, ends: [steal] }, empty)
    == []
}

test "only a team's own skip makes its entries" {
  expect who_may_edit_game(game => game.waiting = Entry { by: :away, offer: :concession }) == ["bo"]
}

test "only an umpire records or removes a draw shot" {
  expect who_may_edit_game(game => game.home_draw_shot = 0) == ["umpire"]
  expect who_may_edit_game(game => game.away_draw_shot = 0) == ["umpire"]

  var measured = bonspiel()
  measured.games.put("g", Game { ..new_game(), home_draw_shot: 1, away_draw_shot: 2 })
  expect who_may_edit_game(game => game.home_draw_shot = none, measured) == ["umpire"]
  expect who_may_edit_game(game => game.away_draw_shot = none, measured) == ["umpire"]
}

test "each change to a game is recorded under its maker's name, for good" {
  expect who_may(bonspiel(), (state, _) => {
    _ = state.games.update("g", game => game.revision = 2)
  }) == []

  expect who_may(bonspiel(), (state, _) => state.history.remove(("g", 1))) == []

  as_bo = who_may(bonspiel(), (state, _) => {
    _ = state.games.update("g", game => game.revision = 2)
    state.history.put(("g", 2), record_by("bo"))
  })

  expect as_bo == ["bo"]
}

test "there are at most 512 teams and 10,000 games" {
  expect who_may(bonspiel(), (state, _) => add_teams(edit state, 509)) == ["olga"]
  expect who_may(bonspiel(), (state, _) => add_teams(edit state, 510)) == []

  var busy = bonspiel()
  busy.games.remove("g")
  for number in 0..9_999 { busy.games.put("{number}", new_game()) }
  expect who_may_edit_game(_ => {}, busy) == ["olga"]
  busy.games.put("last", new_game())
  expect who_may_edit_game(_ => {}, busy) == []
}

fn add_teams(edit state: State, count: Int) {
  for number in 0..count { state.teams.put("{number}", Team { name: "{number}" }) }
}

// ## Pools

fn red() -> Pool { Pool { name: "Red", teams: ["ayr", "bern"] } }
fn red_game() -> Game { Game { ..new_game(), pool: "red" } }

fn save_game(edit state: State, by: Str, id: Str, game: Game) {
  state.games.put(id, game)
  state.history.put((id, game.revision), record_by(by))
}

fn draw_red(edit state: State, by: Str) {
  state.pools.put("red", red())
  save_game(edit state, by, "r", red_game())
}

// Red has been drawn, and its one game has been canceled.
fn with_red(pool: Pool = red()) -> State {
  var state = bonspiel()
  state.pools.put("red", pool)
  state.games.put("r", Game { ..red_game(), is_canceled: true })
  state
}

fn cancel_red(edit state: State) { state.pools.put("red", Pool { ..red(), is_canceled: true }) }

test "a pool is canceled by an organizer, for good, and changes in no other way" {
  expect who_may(with_red(), (state, _) => cancel_red(edit state)) == ["olga"]
  expect who_may(with_red(), (state, _) => state.pools.remove("red")) == []
  for pool in [Pool { ..red(), name: "Blue" }, Pool { ..red(), teams: ["ayr", "cork"] }] {
    expect who_may(with_red(), (state, _) => state.pools.put("red", Pool {
      ..pool,
      is_canceled: true,
    })) == []
  }

  expect who_may(with_red(Pool { ..red(), is_canceled: true }), (state, id) => {
    state.pools.put("red", red())
    save_game(edit state, id, "new", red_game())
  }) == []
}

test "a game keeps its pool, and joins only an uncanceled one that has its teams" {
  expect who_may_edit_game(game => game.pool = "red", with_red()) == []
  expect who_may_add(red_game(), with_red()) == ["olga"]
  expect who_may_add(red_game(), bonspiel()) == []
  expect who_may_add(red_game(), with_red(Pool { ..red(), is_canceled: true })) == []
  expect who_may_add(Game { ..red_game(), home: "cork" }, with_red()) == []
  expect who_may_add(Game { ..red_game(), away: "cork" }, with_red()) == []
}

fn who_may_add(game: Game, before: State) -> List<Text> {
  who_may(before, (state, id) => save_game(edit state, id, "new", game))
}

test "the store refuses two teams a second uncanceled game in a pool" {
  var state = with_red()
  expect not state.games.has_conflict("new", red_game())
  state.games.put("r", red_game())
  expect state.games.has_conflict("new", red_game())
  expect state.games.has_conflict("new", Game { ..red_game(), home: "bern", away: "ayr" })
  expect not state.games.has_conflict("new", Game { ..red_game(), pool: "blue" })
}

test "a pool is drawn or canceled with all its games, and drawing it changes no other" {
  expect who_may(bonspiel(), (state, _) => state.pools.put("red", red())) == []
  expect who_may(bonspiel(), (state, id) => {
    draw_red(edit state, id)
    state.pools.put("red", Pool { ..red(), teams: ["ayr", "bern", "cork"] })
  }) == []

  expect who_may(bonspiel(), (state, id) => {
    draw_red(edit state, id)
    save_game(edit state, id, "g", Game { ..new_game(), revision: 2 })
  }) == []

  var drawn = bonspiel()
  draw_red(edit drawn, "olga")
  expect who_may(drawn, (state, _) => cancel_red(edit state)) == []
}

// ## History says just what happened

// An event, the game before and after it, and who may make it happen.
data Story { event: Event, was: Game?, now: Game, by: Text }

fn stories() -> List<Story> {
  disputes = [Dispute { number: 0, by: :home, reason: "Burned." }]
  quiet = Game { ..new_game(), home_draw_shot: 1, away_draw_shot: 2, open_disputes: disputes }
  entered = Game { ..quiet, waiting: Entry { by: :home, offer: :end(steal) } }
  conceded = Game { ..quiet, waiting: Entry { by: :away, offer: :concession } }
  scored = Game { ..quiet, card: Card { ..quiet.card, ends: [steal] } }
  won = Game { ..quiet, card: Card { ..quiet.card, conceded_by: :away } }
  moved = Game { ..quiet, slot: Slot { ..quiet.slot, sheet: "B" } }
  second = Dispute { number: 2, by: :away, reason: "Swept." }
  disputed = Game { ..won, open_disputes: disputes + [second] }
  end = NumberedEnd { number: 1, score: steal }
  correction = Correction { revision: 1, ends: [steal], conceded_by: none, reason: "Measured." }

  changes: List<(Event, Game, Game, Text)> = [
    (:moved(moved.slot), quiet, moved, "olga"),
    (:canceled, new_game(), Game { ..new_game(), is_canceled: true }, "olga"),
    (:end_entered(end), quiet, entered, "ann"),
    (:end_confirmed(end), entered, scored, "bo"),
    (:conceded, quiet, conceded, "bo"),
    (:concession_confirmed, conceded, won, "ann"),
    (:withdrawn, entered, quiet, "ann"),
    (:corrected(correction), won, scored, "umpire"),
    (:disputed(Complaint { reason: "Swept." }), won, disputed, "bo"),
    (:ruled(Ruling { dispute: 2, decision: "No." }), disputed, won, "umpire"),
    (
      :draw_shot_recorded(DrawShot { side: :home, cm: 3 }),
      won,
      Game { ..won, home_draw_shot: 3 },
      "umpire",
    ),
    (
      :draw_shot_recorded(DrawShot { side: :away, cm: 3 }),
      won,
      Game { ..won, away_draw_shot: 3 },
      "umpire",
    ),
    (
      :draw_shot_removed(RemovedShot { side: :home }),
      won,
      Game { ..won, home_draw_shot: none },
      "umpire",
    ),
    (
      :draw_shot_removed(RemovedShot { side: :away }),
      won,
      Game { ..won, away_draw_shot: none },
      "umpire",
    ),
  ]

  [Story { event: :scheduled(fixture()), was: none, now: new_game(), by: "olga" }]
    + changes.map(((event, was, now, by)) => Story {
      event,
      was,
      now: Game { ..now, revision: 2 },
      by,
    })
}

// Returns those whom all the rules let save this story, once `forge` has edited its record.
fn who_may_tell(story: Story, forge: fn(edit Record)) -> List<Text> {
  var before = bonspiel()
  before.history.clear()
  if story.was is some(game) { before.games.put("g", game) } else { before.games.remove("g") }
  everyone.filter(id => {
    var record = Record {
      at: Moment.epoch(),
      by: before.actor(id, level_of(id)),
      event: story.event,
    }

    forge(edit record)
    rule = broken_rule(before, id, (state, _) => {
      state.games.put("g", story.now)
      state.history.put(("g", story.now.revision), record)
    })

    rule is none
  })
}

test "a true record is accepted, from just the person who may make its change" {
  for story in stories() {
    expect who_may_tell(story, _ => {}) == [story.by]
  }
}

test "a record can't have another event, time, name or role" {
  for story in stories() {
    for other in stories().filter(other => other.event != story.event) {
      // An umpire could also have corrected the card to what a skip confirmed.
      is_also_true = story.event is :end_confirmed(_) and other.event is :corrected(_)
      expect who_may_tell(story, record => record.event = other.event)
        == if is_also_true { ["umpire"] } else { [] }
    }

    expect who_may_tell(story, record => record.at += 1ms) == []
    expect who_may_tell(story, record => record.by.name = "Eve") == []
    expect who_may_tell(story, record => record.by.role = :skip("nowhere")) == []
  }
}

// To flip a field is to clear it if it's set, and otherwise to set it.
type SideEffect =
  | moves
  | scores
  | shortens
  | flips_waiting
  | flips_home_shot
  | flips_away_shot
  | flips_dispute
  | flips_canceled
  | skips_a_revision

fn SideEffect.apply(self, edit game: Game) {
  match self {
    :moves => game.slot.minutes = 1
    :scores => game.card.ends.push(End { home: 0, away: 0 })
    :shortens => game.card.scheduled_ends = 1
    :flips_waiting => game.waiting = if game.waiting is none {
      Entry { by: :home, offer: :concession }
    } else {
      none
    }
    :flips_home_shot => game.home_draw_shot = if game.home_draw_shot is none { 0 } else { none }
    :flips_away_shot => game.away_draw_shot = if game.away_draw_shot is none { 0 } else { none }
    :flips_dispute => if game.open_disputes.pop() is none {
      game.open_disputes.push(Dispute { number: 0, by: :home, reason: "Burned." })
    }
    :flips_canceled => game.is_canceled = not game.is_canceled
    :skips_a_revision => game.revision += 1
  }
}

test "an event changes nothing but what its record says" {
  effect = each(SideEffect.all)
  for story in stories() {
    var now = story.now
    effect.apply(edit now)
    expect who_may_tell(Story { ..story, now }, _ => {}) == []
  }
}

test "no record is added without a change to its game" {
  for key in [("g", 0), ("g", 2), ("nowhere", 1)] {
    rule = broken_rule(bonspiel(), "umpire", (state, id) => state.history.put(key, record_by(id)))
    expect rule == last_rule
  }
}

test "no correction is saved over a card that came after the revision it names" {
  for story in stories() {
    var before = bonspiel()
    before.games.put("g", Game { ..story.now, revision: 2 })
    before.history.put(("g", 2), Record { ..record_by(story.by), event: story.event })
    writes_card = story.event is :end_confirmed(_) | :concession_confirmed | :corrected(_)
    for revision in [1, 2] {
      rule = broken_rule(before, "umpire", (state, id) => {
        card = story.now.card
        correction = Correction {
          revision,
          ends: card.ends,
          conceded_by: card.conceded_by,
          reason: "Same.",
        }

        by = state.actor(id, 0)
        state.games.put("g", Game { ..story.now, waiting: none, revision: 3 })
        state.history.put(("g", 3), Record { ..record_by(id), by, event: :corrected(correction) })
      })

      if writes_card and revision == 1 {
        expect rule == "a correction replaces no card that came after the revision it names"
      } else {
        expect rule is none
      }
    }
  }
}

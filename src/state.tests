// These tests break each rule in `State.rules` on purpose. The routes never do, so nothing else
// would notice if a rule were weakened or removed.
import ./card { Card, End }
import ./event { Fixture }
import ./game { Entry }
import ./slot { Slot }

const everyone: List<Text> = ["olga", "umpire", "ann", "bo", "cy"]
const steal = End { home: 2, away: 0 }

// Ann's team is at home to Bo's, and she has entered the first of two ends. Cy's isn't playing.
fn bonspiel() -> State {
  var state = State {}
  state.people.put("umpire", Person { name: "Una", role: :umpire, token_hash: "umpire" })
  for (skip, team) in [("ann", "ayr"), ("bo", "bern"), ("cy", "cork")] {
    state.teams.put(team, Team { name: "Team {team}" })
    state.people.put(skip, Person { name: "Skip", role: :skip(team), token_hash: skip })
  }

  state.games.put("g", Game { ..new_game(), waiting: Entry { by: :home, offer: :end(steal) } })
  state.history.put(("g", 1), record_by("olga"))
  state
}

fn new_game() -> Game {
  slot = Slot { sheet: "A", starts_at: Moment.epoch() }
  Game(Fixture { home: "ayr", away: "bern", slot, scheduled_ends: 2 })
}

fn record_by(id: Str) -> Record {
  Record { at: Moment.epoch(), by: Actor { id, name: id, role: :umpire }, event: :withdrawn }
}

// Returns those whom the rules let make this edit.
fn who_may(before: State, make_edit: fn(edit State, Str)) -> List<Text> {
  everyone.filter(id => {
    level = if id == "olga" { organizer_level } else { 0 }
    var after = copy before, tx = saved_state.fake_tx(id, Moment.epoch(), level)
    make_edit(edit after, id)
    saved_state.run_rules(before, after, edit tx)
    tx.broken_rule is none
  })
}

// The same, for an edit to the game that's properly recorded.
fn who_may_edit_game(make_edit: fn(edit Game), before: State = bonspiel()) -> List<Text> {
  who_may(before, (state, id) => {
    var game = state.games.get("g") else new_game()
    make_edit(edit game)
    game.revision += 1
    state.games.put("g", game)
    state.history.put(("g", game.revision), record_by(id))
  })
}

fn confirm(edit game: Game, score: End) {
  game.waiting = none
  game.card.ends.push(score)
}

test "only an organizer changes the teams, the people and the draw" {
  expect who_may(bonspiel(), (state, _) => state.teams.put("ayr", Team { name: "A" })) == ["olga"]
  expect who_may(bonspiel(), (state, _) => state.people.remove("bo")) == ["olga"]
  expect who_may_edit_game(game => game.slot.sheet = "B") == ["olga"]
  expect who_may_edit_game(game => game.is_canceled = true) == ["olga"]
}

test "nobody removes a game or one of its teams" {
  expect who_may(bonspiel(), (state, _) => state.games.remove("g")) == []
  expect who_may(bonspiel(), (state, _) => state.teams.remove("bern")) == []

  var empty = bonspiel()
  empty.games.remove("g")
  expect who_may_edit_game(game => game.away = "nowhere", empty) == []
}

test "a skip puts on the card only what the opposing skip entered" {
  expect who_may_edit_game(game => confirm(edit game, steal)) == ["umpire", "bo"]
  expect who_may_edit_game(game => confirm(edit game, End { home: 1, away: 0 })) == ["umpire"]
  expect who_may_edit_game(game => game.card.ends.push(steal)) == ["umpire"]
  expect who_may_edit_game(game => game.card.conceded_by = :home) == ["umpire"]
}

test "only an umpire changes a finished game, even if an entry is waiting" {
  var finished = bonspiel()
  _ = finished.games.update("g", game => game.card.ends = [steal, steal])
  expect who_may_edit_game(game => confirm(edit game, steal), finished) == ["umpire"]
  expect who_may_edit_game(game => game.card.ends.clear(), finished) == ["umpire"]
}

test "nobody gives a game to another team, or cancels one that has a score" {
  expect who_may_edit_game(game => game.home = "cork") == []
  expect who_may_edit_game(game => game.away = "cork") == []

  var started = bonspiel()
  _ = started.games.update("g", game => game.card.ends = [steal])
  expect who_may_edit_game(game => game.is_canceled = true, started) == []
}

test "a new game has no score" {
  var empty = bonspiel()
  empty.games.remove("g")
  expect who_may_edit_game(_ => {}, empty) == ["olga"]
  expect who_may_edit_game(game => game.card = Card { scheduled_ends: 1, ends: [steal] }, empty)
    == []
}

test "only a team's own skip makes its entries" {
  expect who_may_edit_game(game => game.waiting = Entry { by: :away, offer: :concession }) == ["bo"]
}

test "only an umpire records a draw shot" {
  expect who_may_edit_game(game => game.home_draw_shot = 0) == ["umpire"]
  expect who_may_edit_game(game => game.away_draw_shot = 0) == ["umpire"]
}

test "each change to a game is recorded under its maker's name, for good" {
  expect who_may(bonspiel(), (state, _) => {
    _ = state.games.update("g", game => game.revision = 2)
  }) == []

  expect who_may(bonspiel(), (state, _) => state.history.remove(("g", 1))) == []

  as_bo = who_may(bonspiel(), (state, _) => {
    _ = state.games.update("g", game => game.revision = 2)
    state.history.put(("g", 2), record_by("bo"))
  })

  expect as_bo == ["bo"]
}

test "there are at most 512 teams and 10,000 games" {
  expect who_may(bonspiel(), (state, _) => add_teams(edit state, 509)) == ["olga"]
  expect who_may(bonspiel(), (state, _) => add_teams(edit state, 510)) == []

  var busy = bonspiel()
  busy.games.remove("g")
  for number in 0..9_999 { busy.games.put("{number}", new_game()) }
  expect who_may_edit_game(_ => {}, busy) == ["olga"]
  busy.games.put("last", new_game())
  expect who_may_edit_game(_ => {}, busy) == []
}

fn add_teams(edit state: State, count: Int) {
  for number in 0..count { state.teams.put("{number}", Team { name: "{number}" }) }
}

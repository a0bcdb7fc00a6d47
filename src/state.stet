// The stored data. The rules that every change to it has to follow are in rules.stet.
part rules

import error
import unicode
import server/saved_state { Tx }
import server/store
import ./card { Card, Side }
import ./event { Event }
import ./game { Dispute, Entry, Game }
import ./roles { Actor, Role }

// The role number that sign-in gives an organizer. Everyone else has 0.
pub const organizer_level = 1

pub const max_teams = 512
pub const max_games = 10_000
pub const max_events_per_skip = 1_000  // in one game

pub type Name = Text
  where not unicode.trim(it).is_empty() and it.char_count() <= 100, "must have 1 to 100 characters"

pub data Team { name: Name }
pub data TeamIndexes { name: store.Index<Text> }

pub TeamIndexes is store.Indexes<Text, Team> {
  fn add_keys(edit self, _id: Text, team: Team) { @name.add_unique(unicode.name_key(team.name)) }
}

// An umpire or a skip. Organizers aren't stored, since their tokens come from a setting.
pub data Person { name: Name, role: Role, token_hash: Text } where role is not :organizer
pub data PersonIndexes { token_hash: store.Index<Text>, team: store.Index<Text> }

pub PersonIndexes is store.Indexes<Text, Person> {
  fn add_keys(edit self, _id: Text, person: Person) {
    @token_hash.add_unique(person.token_hash)
    if person.role is :skip(team) { @team.add_unique(team) }  // A team has one skip at a time.
  }
}

pub type TeamIds = List<Text>
  where 2 <= it.size <= 24 and Set.of(it).size == it.size, "must have 2 to 24 different teams"

pub data Pool { name: Name, teams: TeamIds, is_canceled: Bool = false }
pub data PoolIndexes { name: store.Index<Text> }

pub PoolIndexes is store.Indexes<Text, Pool> {
  fn add_keys(edit self, _id: Text, pool: Pool) {
    if not pool.is_canceled { @name.add_unique(unicode.name_key(pool.name)) }
  }
}

pub data GameIndexes {
  starts_at: store.Index<Moment>,
  team: store.Index<Text>,
  pool: store.Index<Text>,
  sheet_booking: store.Index<(Text, Moment)>,
  team_booking: store.Index<(Text, Moment)>,
  pairing: store.Index<(Text, Text, Text)>,
}

pub GameIndexes is store.Indexes<Text, Game> {
  fn add_keys(edit self, _id: Text, game: Game) {
    @starts_at.add(game.slot.starts_at)
    @team.add(game.home)
    @team.add(game.away)
    if game.pool is some(pool) { @pool.add(pool) }
    if game.is_canceled { return }
    @sheet_booking.add((game.slot.sheet_key(), game.slot.starts_at))
    @team_booking.add((game.home, game.slot.starts_at))
    @team_booking.add((game.away, game.slot.starts_at))

    // Two teams have one uncanceled game in a pool at most, whichever of them is at home.
    if game.pool is some(pool) { @pairing.add_unique(pairing_key(pool, game.home, game.away)) }
  }
}

pub fn pairing_key(pool: Str, one: Str, other: Str) -> (Text, Text, Text) {
  if one < other { (pool, one, other) } else { (pool, other, one) }
}

// This has its own copy of who made the event, so that it outlasts their token.
pub data Record { at: Moment, by: Actor, event: Event }
pub data RecordIndexes { game_and_team: store.Index<(Text, Text)> }

pub RecordIndexes is store.Indexes<(Text, Int), Record> {
  fn add_keys(edit self, key: (Text, Int), record: Record) {
    if record.by.role is :skip(team) { @game_and_team.add((key.0, team)) }
  }
}

pub type State {
  pub teams: store.Table<Text, Team, store.InMemory, TeamIndexes> = store.Table(),
  pub people: store.Table<Text, Person, store.InMemory, PersonIndexes> = store.Table(),
  pub games: store.Table<Text, Game, store.InMemory, GameIndexes> = store.Table(),
  // By game and revision.
  pub history: store.Table<(Text, Int), Record, store.InMemory, RecordIndexes> = store.Table(),
  pub pools: store.Table<Text, Pool, store.InMemory, PoolIndexes> = store.Table(),
}

pub State is store.Tables

pub const database = saved_state.Database<State>.new()

// Returns who has signed in with this id and role number, and fails if they've since been removed.
pub fn State.actor(self, id: Str, level: Int) -> Actor {
  if level == organizer_level { return Actor { id, name: id, role: :organizer } }
  person = @people.get(id) else fail error.new(401, code: "token_revoked")
  Actor { id, name: person.name, role: person.role }
}

// A loop over all the games goes by these ids and fetches each game, because a proof knows the
// order of the ids, but not that of a loop over the rows.
pub inline fn State.game_ids(self) -> List<Text> { @games.all().keys() }

// Whether a correction that names this revision of a game is stale, which it is once an end or a
// concession has been confirmed, or another correction made, after that revision.
pub fn State.is_stale(self, id: Str, revision: Int) -> Bool {
  claim result == any later: Int {
    later > revision
      and @history.row((id, later)) is some(record)
      and record.event is :end_confirmed(_) | :concession_confirmed | :corrected(_)
  }

  for row in @history.all().under(id).after((id, revision)) {
    if row.value().event.writes_card() {
      prove @history.row((id, row.key().1)) is some(record) and record.event.writes_card()
      return true
    }
  }

  false
}

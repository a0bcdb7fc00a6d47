// The stored data, and the rules that every change to it has to follow.
import error
import unicode
import server/saved_state { Tx }
import server/store
import ./card { Card, Side }
import ./draw { TeamIds }
import ./event { Event }
import ./game { Dispute, Entry, Game }
import ./roles { Actor, Role }

// The role number that sign-in gives an organizer. Everyone else has 0.
pub const organizer_level = 1

pub const max_teams = 512
pub const max_games = 10_000
pub const max_events_per_skip = 1_000  // in one game

pub type Name = Text
  where not unicode.trim(it).is_empty() and it.char_count() <= 100, "must have 1 to 100 characters"

pub data Team { name: Name }
pub data TeamIndexes { name: store.Index<Text> }

pub TeamIndexes is store.Indexes<Text, Team> {
  fn add_keys(edit self, _id: Text, team: Team) { @name.add_unique(unicode.name_key(team.name)) }
}

// An umpire or a skip. Organizers aren't stored, since their tokens come from a setting.
pub data Person { name: Name, role: Role, token_hash: Text } where role is not :organizer
pub data PersonIndexes { token_hash: store.Index<Text>, team: store.Index<Text> }

pub PersonIndexes is store.Indexes<Text, Person> {
  fn add_keys(edit self, _id: Text, person: Person) {
    @token_hash.add_unique(person.token_hash)
    if person.role is :skip(team) { @team.add_unique(team) }  // A team has one skip at a time.
  }
}

pub data Pool { name: Name, teams: TeamIds, is_canceled: Bool = false }
pub data PoolIndexes { name: store.Index<Text> }

pub PoolIndexes is store.Indexes<Text, Pool> {
  fn add_keys(edit self, _id: Text, pool: Pool) {
    if not pool.is_canceled { @name.add_unique(unicode.name_key(pool.name)) }
  }
}

pub data GameIndexes {
  starts_at: store.Index<Moment>,
  team: store.Index<Text>,
  pool: store.Index<Text>,
  sheet_booking: store.Index<(Text, Moment)>,
  team_booking: store.Index<(Text, Moment)>,
  pairing: store.Index<(Text, Text, Text)>,
}

pub GameIndexes is store.Indexes<Text, Game> {
  fn add_keys(edit self, _id: Text, game: Game) {
    @starts_at.add(game.slot.starts_at)
    @team.add(game.home)
    @team.add(game.away)
    if game.pool is some(pool) { @pool.add(pool) }
    if game.is_canceled { return }
    @sheet_booking.add((game.slot.sheet_key(), game.slot.starts_at))
    @team_booking.add((game.home, game.slot.starts_at))
    @team_booking.add((game.away, game.slot.starts_at))

    // Two teams have one uncanceled game in a pool at most, whichever of them is at home.
    if game.pool is some(pool) { @pairing.add_unique(pairing_key(pool, game.home, game.away)) }
  }
}

pub fn pairing_key(pool: Str, one: Str, other: Str) -> (Text, Text, Text) {
  if one < other { (pool, one, other) } else { (pool, other, one) }
}

// This has its own copy of who made the event, so that it outlasts their token.
pub data Record { at: Moment, by: Actor, event: Event }
pub data RecordIndexes { game_and_team: store.Index<(Text, Text)> }

pub RecordIndexes is store.Indexes<(Text, Int), Record> {
  fn add_keys(edit self, key: (Text, Int), record: Record) {
    if record.by.role is :skip(team) { @game_and_team.add((key.0, team)) }
  }
}

pub type State {
  pub teams: store.Table<Text, Team, store.InMemory, TeamIndexes> = store.Table(),
  pub people: store.Table<Text, Person, store.InMemory, PersonIndexes> = store.Table(),
  pub games: store.Table<Text, Game, store.InMemory, GameIndexes> = store.Table(),
  // By game and revision.
  pub history: store.Table<(Text, Int), Record, store.InMemory, RecordIndexes> = store.Table(),
  pub pools: store.Table<Text, Pool, store.InMemory, PoolIndexes> = store.Table(),
}

pub State is store.Tables

pub const database = saved_state.Database<State>.new()

// Returns who has signed in with this id and role number, and fails if they've since been removed.
pub fn State.actor(self, id: Str, level: Int) -> Actor {
  if level == organizer_level { return Actor { id, name: id, role: :organizer } }
  person = @people.get(id) else fail error.new(401, code: "token_revoked")
  Actor { id, name: person.name, role: person.role }
}

// Whether an end or a concession was confirmed, or a correction made, after this revision of a
// game.
pub fn State.has_card_after(self, id: Str, revision: Int) -> Bool {
  claim result == any later: Int {
    later > revision
      and @history.row((id, later)) is some(record)
      and record.event is :end_confirmed(_) | :concession_confirmed | :corrected(_)
  }

  for row in @history.all().under(id).after((id, revision)) {
    if row.value().event.writes_card() {
      prove @history.row((id, row.key().1)) is some(record) and record.event.writes_card()
      return true
    }
  }

  false
}

pub State is saved_state.Stored {
  // A token may be revoked while a request that used it is still running.
  fn check_caller(self, user: saved_state.AppUser, _now: Moment) { _ = @actor(user.id, user.role) }

  // This runs after every change, whichever route made it. If a rule is broken, nothing is saved.
  fn rules(before: State, after: State, edit tx: Tx) {
    // A new table won't compile until it's listed here.
    State { teams, people, games, history, pools } = after

    is_organizer = tx.role == organizer_level
    organizer_keeps_lists = teams.all_changes(before.teams, (_, _, _) => is_organizer)
      and people.all_changes(before.people, (_, _, _) => is_organizer)
      and pools.all_changes(before.pools, (_, _, _) => is_organizer)
    kept_organizer_keeps_lists = tx.keeps_rule(
      "only an organizer changes the teams, the people and the pools",
      organizer_keeps_lists,
    )
    proved require kept_organizer_keeps_lists

    organizer_keeps_draw = games.all_changes(before.games, (_, was, now) => {
      now is some(game)
        and (is_organizer or (was is some(earlier) and has_same_draw(earlier, game)))
    })

    kept_organizer_keeps_draw = tx.keeps_rule(
      "only an organizer changes the draw, and no game is removed",
      organizer_keeps_draw,
    )
    proved require kept_organizer_keeps_draw

    // Otherwise an organizer could change a result without touching its card.
    results_stay_put = games.all_changes(before.games, (_, was, now) => {
      (some(earlier), some(game)) = (was, now) else return true
      has_score = not game.card.ends.is_empty() or game.card.conceded_by is not none
      game.home == earlier.home
        and game.away == earlier.away
        and not (game.is_canceled and has_score)
    })

    kept_results_stay_put =
      tx.keeps_rule("a game keeps its teams, and isn't canceled with a score", results_stay_put)
    proved require kept_results_stay_put

    role = if is_organizer { Role.organizer } else { before.people.get(tx.user_id)?.role }
    cards_are_agreed = games.all_changes(before.games, (_, was, now) => match (was, now) {
      (some(earlier), some(game)) =>
        game.card == earlier.card or role == :umpire or is_confirmation(role, earlier, game)
      (none, some(game)) => game.card.ends.is_empty() and game.card.conceded_by is none
      (_, none) => true
    })

    kept_cards_are_agreed = tx.keeps_rule(
      "a card changes only by an umpire, or by a skip confirming the other's entry",
      cards_are_agreed,
    )
    proved require kept_cards_are_agreed

    entries_are_own = games.all_changes(before.games, (_, was, now) => {
      game = now else return true
      entry = game.waiting else return true
      was?.waiting == entry or is_skip_of(role, game, entry.by)
    })

    kept_entries_are_own =
      tx.keeps_rule("only a team's own skip makes its entries", entries_are_own)
    proved require kept_entries_are_own

    umpire_measures = games.all_changes(before.games, (_, was, now) => {
      role == :umpire
        or (now?.home_draw_shot == was?.home_draw_shot
          and now?.away_draw_shot == was?.away_draw_shot)
    })

    kept_umpire_measures =
      tx.keeps_rule("only an umpire records or removes a draw shot", umpire_measures)
    proved require kept_umpire_measures

    is_recorded = games.all_changes(before.games, (id, was, now) => {
      revision = now?.revision else 0
      revision > (was?.revision else 0)
        and not before.history.has((id, revision))
        and history.get((id, revision))?.by.id == tx.user_id
    })

    kept_is_recorded =
      tx.keeps_rule("each change to a game is recorded, with who made it", is_recorded)
    proved require kept_is_recorded

    history_is_fixed = history.all_old_rows(before.history, _ => false)
    kept_history_is_fixed = tx.keeps_rule("history is never rewritten", history_is_fixed)
    proved require kept_history_is_fixed

    teams_exist = games.all_new_values(before.games, game => game.home, id => teams.has(id))
      and games.all_new_values(before.games, game => game.away, id => teams.has(id))
      and teams.all_changes(before.teams, (id, _, _) => {
        teams.has(id) or games.count_by(it => it.team, id) == 0
      })

    kept_teams_exist = tx.keeps_rule("a game's teams exist", teams_exist)
    proved require kept_teams_exist

    pools_stay_put = pools.all_changes(before.pools, (_, was, now) => {
      earlier = was else return true
      now == Pool { ..earlier, is_canceled: true }
    })

    kept_pools_stay_put = tx.keeps_rule("a pool changes only by being canceled", pools_stay_put)
    proved require kept_pools_stay_put

    games_suit_pools = games.all_changes(before.games, (_, was, now) => {
      game = now else return true
      if was is some(earlier) { return game.pool == earlier.pool }
      pool = pools.get(game.pool else return true) else return false
      not pool.is_canceled and pool.teams.has(game.home) and pool.teams.has(game.away)
    })

    kept_games_suit_pools = tx.keeps_rule(
      "a game keeps its pool, and joins only an uncanceled one that has its teams",
      games_suit_pools,
    )
    proved require kept_games_suit_pools

    draws_change_no_game = pools.all_changes(before.pools, (_, was, _) => was is not none)
      or games.all_old_rows(before.games, _ => false)
    kept_draws_change_no_game =
      tx.keeps_rule("drawing a pool changes no existing game", draws_change_no_game)
    proved require kept_draws_change_no_game

    // A pool's uncanceled games are each between another two of its teams, so counting is enough.
    pools_are_whole = pools.all_changes(before.pools, (id, _, now) => {
      pool = now else return true
      pairs = pool.teams.size * (pool.teams.size - 1) / 2
      games.all_by(it => it.pairing).under(id).count() == if pool.is_canceled { 0 } else { pairs }
    })

    tx.guard_rule("a pool is drawn or canceled with all its games", pools_are_whole)

    tx.guard_rule("the teams fit", teams.size() <= max_teams, message: "There are too many teams.")
    tx.guard_rule("the games fit", games.size() <= max_games, message: "There are too many games.")

    // Each team has its own quota, so that a skip can't lock out an opponent or an umpire.
    events_fit = history.all_changes(before.history, ((game, _), _, record) => {
      team = record?.by.role.team() else return true
      history.count_by(it => it.game_and_team, (game, team)) <= max_events_per_skip
    })

    tx.guard_rule(
      "a skip's events fit",
      events_fit,
      message: "You've changed this game too often. Ask an umpire.",
    )

    corrections_are_fresh = history.all_changes(before.history, ((id, _), _, record) => {
      some(:corrected(correction)) = record?.event else return true
      not before.has_card_after(id, correction.revision)
    })

    kept_corrections_are_fresh = tx.keeps_rule(
      "a correction replaces no card that came after the revision it names",
      corrections_are_fresh,
    )
    proved require kept_corrections_are_fresh

    // This also says what each event leaves alone, such as the draw shots in a correction. It comes
    // last, since most changes that break another rule break it too, and the log names the first.
    name = if is_organizer { tx.user_id } else { before.people.get(tx.user_id)?.name }
    records_are_true = games.all_changes(before.games, (id, was, now) => {
      game = now else return true
      record = history.get((id, game.revision)) else return false
      record.at == tx.now
        and record.by.name == name
        and record.by.role == role
        and if was is some(earlier) {
          is_change(record, earlier, game)
        } else {
          is_start(record, game)
        }
    })

    none_is_made_up = history.all_changes(before.history, ((id, revision), _, _) => {
      games.get(id)?.revision == revision and before.games.get(id)?.revision != revision
    })

    kept_history_is_true =
      tx.keeps_rule("history says just what happened", records_are_true and none_is_made_up)
    proved require kept_history_is_true
  }
}

// ## The rules' helpers
// These don't call `Game.apply` or its helpers, since a slip there would then be in the rules too.

fn has_same_draw(was: Game, now: Game) -> Bool {
  now.slot == was.slot and now.is_canceled == was.is_canceled
}

fn is_skip_of(role: Role?, game: Game, side: Side) -> Bool {
  role is some(:skip(team)) and team == if side is :home { game.home } else { game.away }
}

// Whether the opposing skip has put exactly the waiting entry on the card of an unfinished game.
fn is_confirmation(role: Role?, was: Game, now: Game) -> Bool {
  entry = was.waiting else return false
  is_added = match entry.offer {
    :end(score) => now.card.ends == was.card.ends + [score] and now.card.conceded_by is none
    :concession => now.card.ends == was.card.ends and now.card.conceded_by == entry.by
  }

  is_added
    and now.card.scheduled_ends == was.card.scheduled_ends
    and now.waiting is none
    and was.card.winner() is none
    and is_skip_of(role, was, entry.by.other())
}

// Whether a new game is just what its first record says.
fn is_start(record: Record, game: Game) -> Bool {
  :scheduled(fixture) = record.event else return false
  card = Card { scheduled_ends: fixture.scheduled_ends }
  game
    == Game { home: fixture.home, away: fixture.away, slot: fixture.slot, card, pool: fixture.pool }
}

// Whether a game has changed as the record says, by someone who may do that, and in no other way.
fn is_change(record: Record, was: Game, now: Game) -> Bool {
  role = record.by.role
  same = Game { ..was, revision: was.revision + 1 }
  match record.event {
    :scheduled(_) => false
    :moved(slot) => role is :organizer and now == Game { ..same, slot }
    :canceled => role is :organizer and now == Game { ..same, is_canceled: true }
    :end_entered(end) => {
      by = side_of_skip(role, was) else return false
      end.number == was.card.ends.size + 1
        and now == Game { ..same, waiting: Entry { by, offer: :end(end.score) } }
    }
    :end_confirmed(end) => {
      is_confirmation(role, was, now)
        and was.waiting?.offer == :end(end.score)
        and end.number == now.card.ends.size
        and now == Game { ..same, card: now.card, waiting: none }
    }
    :conceded => {
      by = side_of_skip(role, was) else return false
      now == Game { ..same, waiting: Entry { by, offer: :concession } }
    }
    :concession_confirmed => {
      is_confirmation(role, was, now)
        and was.waiting?.offer == :concession
        and now == Game { ..same, card: now.card, waiting: none }
    }
    :withdrawn => {
      by = side_of_skip(role, was) else return false
      was.waiting?.by == by and now == Game { ..same, waiting: none }
    }
    :corrected(correction) => {
      card = Card { ..was.card, ends: correction.ends, conceded_by: correction.conceded_by }
      role is :umpire and now == Game { ..same, card, waiting: none }
    }
    :disputed(complaint) => {
      by = side_of_skip(role, was) else return false
      dispute = Dispute { number: now.revision, by, reason: complaint.reason }
      now == Game { ..same, open_disputes: was.open_disputes + [dispute] }
    }
    :ruled(ruling) => {
      at = was.open_disputes.find_where(it => it.number == ruling.dispute) else return false
      open_disputes = was.open_disputes[..at] + was.open_disputes[at + 1..]
      role is :umpire and now == Game { ..same, open_disputes }
    }
    :draw_shot_recorded(shot) => {
      role is :umpire
        and now == match shot.side {
          :home => Game { ..same, home_draw_shot: shot.cm }
          :away => Game { ..same, away_draw_shot: shot.cm }
        }
    }
    :draw_shot_removed(shot) => {
      role is :umpire
        and now == match shot.side {
          :home => Game { ..same, home_draw_shot: none }
          :away => Game { ..same, away_draw_shot: none }
        }
    }
  }
}

fn side_of_skip(role: Role, game: Game) -> Side? {
  if is_skip_of(role, game, :home) { return :home }
  if is_skip_of(role, game, :away) { :away } else { none }
}

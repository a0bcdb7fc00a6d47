// The rules that every change to the stored data has to follow. `State.rules` lists them, and each
// has a function below, where a number such as "rule 3" is one in NOTES.md. All are checked at each
// save, and those with a `proved require` are also proved for every route.
//
// The other rules in NOTES.md are kept elsewhere: rule 1 by the type `End` in card.stet, rule 5 in
// standings.stet, rule 6 in ranking.stet, rule 9 by the server's settings in main.stet, rule 10 in
// bookings.stet, rule 11 by `move_game` in schedule.stet, and rule 14 in delays.stet.
part of state

pub State is saved_state.Stored {
  // A token may be revoked while a request that used it is still running.
  fn check_caller(self, user: saved_state.AppUser, _now: Moment) { _ = @actor(user.id, user.role) }

  // This runs after every change, whichever route made it. If a rule is broken, nothing is saved,
  // and the log names the first such rule.
  fn rules(before: State, after: State, edit tx: Tx) {
    // A new table won't compile until it's listed here.
    State { teams, people: _, games, history: _, pools: _ } = after
    is_organizer = tx.role == organizer_level
    role = if is_organizer { Role.organizer } else { before.people.get(tx.user_id)?.role }

    // Access
    kept_lists = tx.keeps_rule(
      "only an organizer changes the teams, the people and the pools",
      organizer_keeps_lists(before, after, is_organizer),
    )
    proved require kept_lists

    kept_schedule = tx.keeps_rule(
      "only an organizer changes the schedule, and no game is removed",
      organizer_keeps_schedule(before, after, is_organizer),
    )
    proved require kept_schedule

    kept_shots = tx.keeps_rule(
      "only an umpire records or removes a draw shot",
      umpire_measures(before, after, role),
    )
    proved require kept_shots

    // Games and their cards
    kept_teams = tx.keeps_rule("a game's teams exist", teams_exist(before, after))
    proved require kept_teams

    kept_results = tx.keeps_rule(
      "a game keeps its teams, and isn't canceled with a score",
      results_stay_put(before, after),
    )
    proved require kept_results

    kept_entries = tx.keeps_rule(
      "only a team's own skip makes its entries",
      entries_are_own(before, after, role),
    )
    proved require kept_entries

    kept_cards = tx.keeps_rule(
      "a card changes only by an umpire, or by a skip confirming the other's entry",
      cards_are_agreed(before, after, role),
    )
    proved require kept_cards

    kept_corrections = tx.keeps_rule(
      "a correction replaces no card that came after the revision it names",
      corrections_are_fresh(before, after),
    )
    proved require kept_corrections

    // Pools
    kept_pools =
      tx.keeps_rule("a pool changes only by being canceled", pools_stay_put(before, after))
    proved require kept_pools

    kept_pool_games = tx.keeps_rule(
      "a game keeps its pool, and joins only an uncanceled one that has its teams",
      games_suit_pools(before, after),
    )
    proved require kept_pool_games

    kept_other_games =
      tx.keeps_rule("drawing a pool changes no existing game", draws_change_no_game(before, after))
    proved require kept_other_games

    tx.guard_rule("a pool is drawn or canceled with all its games", pools_are_whole(before, after))

    // Limits, which an honest request can break, so each has a message for its 409
    tx.guard_rule("the teams fit", teams.size() <= max_teams, message: "There are too many teams.")
    tx.guard_rule("the games fit", games.size() <= max_games, message: "There are too many games.")
    tx.guard_rule(
      "a skip's events fit",
      events_fit(before, after),
      message: "You've changed this game too often. Ask an umpire.",
    )

    // History
    kept_records = tx.keeps_rule(
      "each change to a game is recorded, with who made it",
      changes_are_recorded(before, after, tx),
    )
    proved require kept_records

    kept_history = tx.keeps_rule("history is never rewritten", history_is_fixed(before, after))
    proved require kept_history

    // This stays last, since most changes that break another rule break it too. A test checks that.
    kept_truth =
      tx.keeps_rule("history says just what happened", history_is_true(before, after, role, tx))
    proved require kept_truth
  }
}

// ## Access

// Rule 7.
fn organizer_keeps_lists(before: State, after: State, is_organizer: Bool) -> Bool {
  after.teams.all_changes(before.teams, (_, _, _) => is_organizer)
    and after.people.all_changes(before.people, (_, _, _) => is_organizer)
    and after.pools.all_changes(before.pools, (_, _, _) => is_organizer)
}

// Rules 7 and 8.
fn organizer_keeps_schedule(before: State, after: State, is_organizer: Bool) -> Bool {
  after.games.all_changes(before.games, (_, was, now) => {
    now is some(game)
      and (is_organizer or (was is some(earlier) and has_same_schedule(earlier, game)))
  })
}

// Rule 7.
fn umpire_measures(before: State, after: State, role: Role?) -> Bool {
  after.games.all_changes(before.games, (_, was, now) => {
    role == :umpire
      or (now?.home_draw_shot == was?.home_draw_shot and now?.away_draw_shot == was?.away_draw_shot)
  })
}

// ## Games and their cards

// Showing a game or a table relies on this.
fn teams_exist(before: State, after: State) -> Bool {
  after.games.all_new_values(before.games, game => game.home, id => after.teams.has(id))
    and after.games.all_new_values(before.games, game => game.away, id => after.teams.has(id))
    and after.teams.all_changes(before.teams, (id, _, _) => {
      after.teams.has(id) or after.games.count_by(it => it.team, id) == 0
    })
}

// Rule 3. Without this, an organizer could change a result without touching its card.
fn results_stay_put(before: State, after: State) -> Bool {
  after.games.all_changes(before.games, (_, was, now) => {
    (some(earlier), some(game)) = (was, now) else return true
    has_score = not game.card.ends.is_empty() or game.card.conceded_by is not none
    game.home == earlier.home and game.away == earlier.away and not (game.is_canceled and has_score)
  })
}

// Rule 2.
fn entries_are_own(before: State, after: State, role: Role?) -> Bool {
  after.games.all_changes(before.games, (_, was, now) => {
    game = now else return true
    entry = game.waiting else return true
    was?.waiting == entry or is_skip_of(role, game, entry.by)
  })
}

// Rules 2 and 3.
fn cards_are_agreed(before: State, after: State, role: Role?) -> Bool {
  after.games.all_changes(before.games, (_, was, now) => match (was, now) {
    (some(earlier), some(game)) =>
      game.card == earlier.card or role == :umpire or is_confirmation(role, earlier, game)
    (none, some(game)) => game.card.ends.is_empty() and game.card.conceded_by is none
    (_, none) => true
  })
}

// Rule 4.
fn corrections_are_fresh(before: State, after: State) -> Bool {
  after.history.all_changes(before.history, ((id, _), _, record) => {
    some(:corrected(correction)) = record?.event else return true
    not before.is_stale(id, correction.revision)
  })
}

// ## Pools

// A pool's games are checked against its teams only as they're added, so those can't change.
fn pools_stay_put(before: State, after: State) -> Bool {
  after.pools.all_changes(before.pools, (_, was, now) => {
    earlier = was else return true
    now == Pool { ..earlier, is_canceled: true }
  })
}

// Rule 12. The rest of that rule is kept by the unique index `pairing`.
fn games_suit_pools(before: State, after: State) -> Bool {
  after.games.all_changes(before.games, (_, was, now) => {
    game = now else return true
    if was is some(earlier) { return game.pool == earlier.pool }
    pool = after.pools.get(game.pool else return true) else return false
    not pool.is_canceled and pool.teams.has(game.home) and pool.teams.has(game.away)
  })
}

// Rule 13.
fn draws_change_no_game(before: State, after: State) -> Bool {
  after.pools.all_changes(before.pools, (_, was, _) => was is not none)
    or after.games.all_old_rows(before.games, _ => false)
}

// Rule 13. A pool's uncanceled games are each between another two of its teams, so counting is
// enough.
fn pools_are_whole(before: State, after: State) -> Bool {
  after.pools.all_changes(before.pools, (id, _, now) => {
    pool = now else return true
    pairs = pool.teams.size * (pool.teams.size - 1) / 2
    uncanceled = after.games.all_by(it => it.pairing).under(id).count()
    uncanceled == if pool.is_canceled { 0 } else { pairs }
  })
}

// ## Limits

// Each team has its own quota, so that a skip can't lock out an opponent or an umpire.
fn events_fit(before: State, after: State) -> Bool {
  after.history.all_changes(before.history, ((game, _), _, record) => {
    team = record?.by.role.team() else return true
    after.history.count_by(it => it.game_and_team, (game, team)) <= max_events_per_skip
  })
}

// ## History

// Rule 8.
fn changes_are_recorded(before: State, after: State, tx: Tx) -> Bool {
  after.games.all_changes(before.games, (id, was, now) => {
    revision = now?.revision else 0
    revision > (was?.revision else 0)
      and not before.history.has((id, revision))
      and after.history.get((id, revision))?.by.id == tx.user_id
  })
}

// Rule 8.
fn history_is_fixed(before: State, after: State) -> Bool {
  after.history.all_old_rows(before.history, _ => false)
}

// Rule 8. This also says what each event leaves alone, such as the draw shots in a correction.
fn history_is_true(before: State, after: State, role: Role?, tx: Tx) -> Bool {
  name = if tx.role == organizer_level { tx.user_id } else { before.people.get(tx.user_id)?.name }
  records_are_true = after.games.all_changes(before.games, (id, was, now) => {
    game = now else return true
    record = after.history.get((id, game.revision)) else return false
    record.at == tx.now
      and record.by.name == name
      and record.by.role == role
      and if was is some(earlier) {
        is_change(record, earlier, game)
      } else {
        is_start(record, game)
      }
  })

  none_is_made_up = after.history.all_changes(before.history, ((id, revision), _, _) => {
    after.games.get(id)?.revision == revision and before.games.get(id)?.revision != revision
  })

  records_are_true and none_is_made_up
}

// ## The rules' helpers
// These don't call `Game.apply` or its helpers, since a slip there would then be in the rules too.

fn has_same_schedule(was: Game, now: Game) -> Bool {
  now.slot == was.slot and now.is_canceled == was.is_canceled
}

fn is_skip_of(role: Role?, game: Game, side: Side) -> Bool {
  role is some(:skip(team)) and team == if side is :home { game.home } else { game.away }
}

// Whether the opposing skip has put exactly the waiting entry on the card of an unfinished game.
fn is_confirmation(role: Role?, was: Game, now: Game) -> Bool {
  entry = was.waiting else return false
  is_added = match entry.offer {
    :end(score) => now.card.ends == was.card.ends + [score] and now.card.conceded_by is none
    :concession => now.card.ends == was.card.ends and now.card.conceded_by == entry.by
  }

  is_added
    and now.card.scheduled_ends == was.card.scheduled_ends
    and now.waiting is none
    and was.card.winner() is none
    and is_skip_of(role, was, entry.by.other())
}

// Whether a new game is just what its first record says.
fn is_start(record: Record, game: Game) -> Bool {
  :scheduled(fixture) = record.event else return false
  card = Card { scheduled_ends: fixture.scheduled_ends }
  game
    == Game { home: fixture.home, away: fixture.away, slot: fixture.slot, card, pool: fixture.pool }
}

// Whether a game has changed as the record says, by someone who may do that, and in no other way.
fn is_change(record: Record, was: Game, now: Game) -> Bool {
  role = record.by.role
  same = Game { ..was, revision: was.revision + 1 }
  match record.event {
    :scheduled(_) => false
    :moved(slot) => role is :organizer and now == Game { ..same, slot }
    :canceled => role is :organizer and now == Game { ..same, is_canceled: true }
    :end_entered(end) => {
      by = side_of_skip(role, was) else return false
      end.number == was.card.ends.size + 1
        and now == Game { ..same, waiting: Entry { by, offer: :end(end.score) } }
    }
    :end_confirmed(end) => {
      is_confirmation(role, was, now)
        and was.waiting?.offer == :end(end.score)
        and end.number == now.card.ends.size
        and now == Game { ..same, card: now.card, waiting: none }
    }
    :conceded => {
      by = side_of_skip(role, was) else return false
      now == Game { ..same, waiting: Entry { by, offer: :concession } }
    }
    :concession_confirmed => {
      is_confirmation(role, was, now)
        and was.waiting?.offer == :concession
        and now == Game { ..same, card: now.card, waiting: none }
    }
    :withdrawn => {
      by = side_of_skip(role, was) else return false
      was.waiting?.by == by and now == Game { ..same, waiting: none }
    }
    :corrected(correction) => {
      card = Card { ..was.card, ends: correction.ends, conceded_by: correction.conceded_by }
      role is :umpire and now == Game { ..same, card, waiting: none }
    }
    :disputed(complaint) => {
      by = side_of_skip(role, was) else return false
      dispute = Dispute { number: now.revision, by, reason: complaint.reason }
      now == Game { ..same, open_disputes: was.open_disputes + [dispute] }
    }
    :ruled(ruling) => {
      at = was.open_disputes.find_where(it => it.number == ruling.dispute) else return false
      open_disputes = was.open_disputes[..at] + was.open_disputes[at + 1..]
      role is :umpire and now == Game { ..same, open_disputes }
    }
    :draw_shot_recorded(shot) => {
      role is :umpire
        and now == match shot.side {
          :home => Game { ..same, home_draw_shot: shot.cm }
          :away => Game { ..same, away_draw_shot: shot.cm }
        }
    }
    :draw_shot_removed(shot) => {
      role is :umpire
        and now == match shot.side {
          :home => Game { ..same, home_draw_shot: none }
          :away => Game { ..same, away_draw_shot: none }
        }
    }
  }
}

fn side_of_skip(role: Role, game: Game) -> Side? {
  if is_skip_of(role, game, :home) { return :home }
  if is_skip_of(role, game, :away) { :away } else { none }
}

// What drawing and canceling a pool do to the games and their history, which is how the proofs of
// `State.rules` follow those loops.
part of pools

// Whether the only changes are new games of the pool, each from one of the fixtures.
spec fn has_added(before: State, now: State, tx: Tx, pool: Text, fixtures: [Fixture]) -> Bool {
  has_only_new_records(before, now) and every id: Text {
    identical(now.games.row(id), before.games.row(id))
      or (before.games.row(id) is none
        and now.games.row(id) is some(game)
        and game == Game(game.fixture())
        and game.pool == pool
        and fixtures.any(fixture => game.fixture() == Fixture { ..fixture, pool })
        and is_recorded(before, now, tx, (id, 1), :scheduled(game.fixture())))
  }
}

// Whether the only changes are that games with no score have been canceled.
spec fn has_canceled(before: State, now: State, tx: Tx) -> Bool {
  has_only_new_records(before, now) and every id: Text {
    identical(now.games.row(id), before.games.row(id))
      or (before.games.row(id) is some(was)
        and now.games.row(id) is some(game)
        and game.revision == was.revision + 1
        and game == Game { ..was, revision: game.revision, is_canceled: true }
        and was.card.ends.is_empty()
        and was.card.conceded_by is none
        and is_recorded(before, now, tx, (id, game.revision), :canceled))
  }
}

// Whether this change has added a record of this event, as an organizer's.
spec fn is_recorded(before: State, now: State, tx: Tx, key: (Text, Int), event: Event) -> Bool {
  before.history.row(key) is none
    and now.history.row(key) is some(record)
    and record.at == tx.now
    and record.by == Actor { id: tx.user_id, name: tx.user_id, role: :organizer }
    and record.event == event
}

// Whether the history is as it was, but for the latest record of each game that has changed.
spec fn has_only_new_records(before: State, now: State) -> Bool {
  every key: (Text, Int) {
    identical(now.history.row(key), before.history.row(key))
      or (before.history.row(key) is none
        and now.games.row(key.0)?.revision == key.1
        and before.games.row(key.0)?.revision != key.1)
  }
}

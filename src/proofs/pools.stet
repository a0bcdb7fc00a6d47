// What drawing and canceling a pool do to the games and their history, which is how the proofs of
// `State.rules` follow those loops.
part of pools

// Whether the only changes are new games of the pool, each from one of the fixtures.
spec fn has_added(before: State, now: State, tx: Tx, pool: Text, fixtures: [Fixture]) -> Bool {
  changes.has_only_new_records(before, now) and every id: Text {
    identical(now.games.row(id), before.games.row(id))
      or (before.games.row(id) is none
        and now.games.row(id) is some(game)
        and game == Game(game.fixture())
        and game.pool == pool
        and fixtures.any(fixture => game.fixture() == Fixture { ..fixture, pool })
        and changes.is_recorded(before, now, tx, (id, 1), :scheduled(game.fixture())))
  }
}

// Whether the only changes are that games with no score have been canceled.
spec fn has_canceled(before: State, now: State, tx: Tx) -> Bool {
  changes.has_only_new_records(before, now) and every id: Text {
    identical(now.games.row(id), before.games.row(id))
      or (before.games.row(id) is some(was)
        and now.games.row(id) is some(game)
        and game.revision == was.revision + 1
        and game == Game { ..was, revision: game.revision, is_canceled: true }
        and was.card.ends.is_empty()
        and was.card.conceded_by is none
        and changes.is_recorded(before, now, tx, (id, game.revision), :canceled))
  }
}

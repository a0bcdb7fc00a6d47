// What a delay does to the games and their history, as the claims state it.
part of delays

// Whether the game is a forfeit or hasn't been started, and starts between the delay's times.
spec fn Delay.takes(self, game: Game) -> Bool {
  not game.is_canceled
    and game.card.ends.is_empty()
    and (game.card.conceded_by is not none or game.waiting is none)
    and @from <= game.slot.starts_at < @until
}

// Whether the game has been moved and has a record of that, if the delay takes it, and is otherwise
// as it was. It's in plain numbers, which are never clamped.
spec fn Delay.is_done_to(self, id: Text, before: State, now: State, tx: Tx) -> Bool {
  if before.games.row(id) is some(was) and @takes(was) {
    now.games.row(id) is some(game)
      and game.slot.starts_at.micros() == was.slot.starts_at.micros() + @minutes * 60_000_000
      and game.slot == Slot { ..was.slot, starts_at: game.slot.starts_at }
      and game.revision == was.revision + 1
      and game == Game { ..was, slot: game.slot, revision: game.revision }
      and changes.is_recorded(before, now, tx, (id, game.revision), :moved(game.slot))
  } else {
    identical(now.games.row(id), before.games.row(id))
  }
}

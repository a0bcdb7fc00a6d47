// What a change to many games does to their history, as the proofs of pools and delays state it.
part of changes

// Whether this change has added a record of this event, as an organizer's.
pub spec fn is_recorded(before: State, now: State, tx: Tx, key: (Text, Int), event: Event) -> Bool {
  before.history.row(key) is none
    and now.history.row(key) is some(record)
    and record.at == tx.now
    and record.by == Actor { id: tx.user_id, name: tx.user_id, role: :organizer }
    and record.event == event
}

// Whether the history is as it was, but for the latest record of each game that has changed.
pub spec fn has_only_new_records(before: State, now: State) -> Bool {
  every key: (Text, Int) {
    identical(now.history.row(key), before.history.row(key))
      or (before.history.row(key) is none
        and now.games.row(key.0)?.revision == key.1
        and before.games.row(key.0)?.revision != key.1)
  }
}

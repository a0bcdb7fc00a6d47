// Why the loop in `places_by_games`, which splits all the tied groups at once, gives the order of
// `lead_by_games`, which follows two teams down through ever smaller groups.
part of ranking

proof fn margins_agree(results: [Win], by_wins: [Int], team: Int) {
  require are_between(results, by_wins.size), 0 <= team < by_wins.size
  require every other in 0..by_wins.size {
    (by_wins[other] == by_wins[team]) == (games_won(results, other) == games_won(results, team))
  }

  claim margin(results, by_wins, team) == margin_on_wins(results, team)
}

// The teams that share this one's place.
spec fn group_of(so_far: [Int], team: Int) -> [Int] {
  range_list(0, so_far.size).filter(other => so_far.get(other) == so_far.get(team))
}

// What `lead_by_games` would be, if it went on from these places.
spec fn lead_from(results: [Win], so_far: [Int], a: Int, b: Int) -> Int {
  gap = (so_far.get(b) else 0) - (so_far.get(a) else 0)
  if gap != 0 { gap } else { head_to_head(results, group_of(so_far, a), a, b) }
}

// Whether going on from these places would put every two teams in the right order.
spec fn is_on_course(results: [Win], so_far: [Int]) -> Bool {
  every a in 0..so_far.size {
    every b in 0..so_far.size {
      lead_from(results, so_far, a, b).sign() == lead_by_games(results, so_far.size, a, b).sign()
    }
  }
}

// Whether `next` is `so_far` with each group of tied teams split by its games among itself.
spec fn is_split(results: [Win], so_far: [Int], next: [Int]) -> Bool {
  next.size == so_far.size and every a in 0..so_far.size {
    every b in 0..so_far.size {
      (next[a] < next[b])
        == (so_far[a] < so_far[b]
          or (so_far[a] == so_far[b] and margin(results, so_far, a) > margin(results, so_far, b)))
    }
  }
}

proof fn wins_are_on_course(results: [Win], by_wins: [Int]) {
  require every a in 0..by_wins.size {
    every b in 0..by_wins.size {
      (by_wins[a] < by_wins[b]) == (games_won(results, a) > games_won(results, b))
    }
  }

  claim is_on_course(results, by_wins)
}

proof fn record_is_margin(results: [Win], so_far: [Int], a: Int, team: Int) {
  require 0 <= a < so_far.size, 0 <= team < so_far.size, so_far[team] == so_far[a]
  claim record_in(results, group_of(so_far, a), team) == margin(results, so_far, team)

  prove every other: Size {
    group_of(so_far, a).has(other) == (so_far.get(other) == so_far.get(team))
  }
}

proof fn group_splits(results: [Win], so_far: [Int], next: [Int], a: Int) {
  require is_split(results, so_far, next), 0 <= a < so_far.size

  spec group = group_of(so_far, a)
  claim group_of(next, a)
    == group.filter(team => record_in(results, group, team) == record_in(results, group, a))

  prove every team in 0..so_far.size {
    if so_far[team] == so_far[a] {
      record_in(results, group, team) == margin(results, so_far, team)
    }
  } by {
    record_is_margin(results, so_far, a, team)
  }

  filter_twice(
    range_list(0, so_far.size),
    team => so_far.get(team) == so_far.get(a),
    team => record_in(results, group, team) == record_in(results, group, a),
    team => next.get(team) == next.get(a),
  )
}

proof fn filter_twice(
  teams: [Int],
  first: fn(Int) -> Bool,
  second: fn(Int) -> Bool,
  both: fn(Int) -> Bool,
) {
  require every team in teams { both(team) == (first(team) and second(team)) }
  claim teams.filter(first).filter(second) == teams.filter(both)
}

proof fn lead_is_kept(results: [Win], so_far: [Int], next: [Int], a: Int, b: Int) {
  require is_split(results, so_far, next), 0 <= a < so_far.size, 0 <= b < so_far.size
  claim lead_from(results, next, a, b).sign() == lead_from(results, so_far, a, b).sign()

  if so_far[a] == so_far[b] {
    record_is_margin(results, so_far, a, a)
    group_splits(results, so_far, next, a)
  }
}

proof fn stays_on_course(results: [Win], so_far: [Int], next: [Int]) {
  require is_split(results, so_far, next), is_on_course(results, so_far)
  claim is_on_course(results, next)

  prove every a in 0..so_far.size {
    every b in 0..so_far.size {
      lead_from(results, next, a, b).sign() == lead_from(results, so_far, a, b).sign()
    }
  } by {
    lead_is_kept(results, so_far, next, a, b)
  }
}

// Once no group splits, there is nothing more to compare.
proof fn has_arrived(results: [Win], so_far: [Int]) {
  require is_split(results, so_far, so_far)
  claim every a in 0..so_far.size {
    every b in 0..so_far.size {
      if so_far[a] == so_far[b] { head_to_head(results, group_of(so_far, a), a, b) == 0 }
    }
  } by {
    group_splits(results, so_far, so_far, a)
  }
}

proof fn split_moves_down(results: [Win], so_far: [Int], next: [Int]) {
  require is_split(results, so_far, next), are_places(so_far), are_places(next), next != so_far
  claim 0 <= next.sum(place => next.size - place) < so_far.sum(place => so_far.size - place)

  prove every team in 0..so_far.size { so_far[team] <= next[team] }
}

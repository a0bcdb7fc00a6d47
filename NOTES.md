# Notes

## Rules that must always hold
1. Both teams never score in the same end.
2. No score counts on one skip's word. The opposing skip confirms exactly what was entered, or an
   umpire rules on it.
3. Once both skips have agreed to an end or a result, only an umpire can change it.
4. A correction never replaces a confirmed end, a confirmed concession or another correction that came
   after the revision it names, and nothing that a skip enters, withdraws or disputes makes it stale.
5. Every table, with its credits for forfeits, is worked out from the results and the draw shots as they
   are now, so it follows each correction and each removed distance. A pool's table depends on its own
   games alone.
6. More wins rank higher. Teams level on wins are ranked by their games against each other, and draw
   shots, credited or not, decide only between teams that those games leave tied.
7. Only an organizer schedules or delays games, draws or cancels pools and hands out tokens, and only an
   umpire records or removes draw shots.
8. Every change to a game is in its history, with who made it, and nothing that was acknowledged is
   lost or rewritten.
9. No token, and nothing else that a caller writes, reaches the log.
10. No request books a sheet or a team for two games whose times overlap.
11. A game's length changes only when a move gives a new one.
12. Two teams never have more than one uncanceled game in a pool, and a game's pool never changes.
13. A pool is drawn or canceled whole or not at all, even through a crash, and drawing it changes no
    existing game.
14. A delay moves all the games that it takes or none of them, even through a crash. Each starts exactly
    its minutes later, and is recorded as if it had been moved alone. No other game changes, and nor does
    any score, result, draw shot, dispute or table.

## Other rules

### Teams and people
- Teams' names are unique, and so are those of uncanceled pools, without regard to case or surrounding
  spaces. Inner spaces and invisible characters count in them.
- A team may be renamed at any time, even once it has results, and no history shows that. A team that
  has a game, even a canceled one, can't be removed.
- Any umpire may act on any game. A team has one skip at a time, and its waiting entry and its dispute
  stay the team's when that skip is replaced.
- The log has the id of each person and team that was removed, since restoring a backup brings them
  back, tokens and all.

### The schedule
- There are no playoff brackets. Two teams may meet any number of times outside a pool.
- A slot's time doesn't limit when scores can be entered. It's shown in UTC, with a sign and a six-digit
  year if it's outside the years 0 to 9999.
- Sheets whose names have nothing visible are all one sheet.
- A move replaces whatever slot the game has, even one from a move or a delay that its sender hadn't seen.
- A game can be canceled only while it has no score, waiting entry or open dispute, and is then
  closed for good.
- `GET /games` lists nothing for a `team` or a `pool` whose id is unknown.
- A delay takes a game even if it has a draw shot or an open dispute, or its start has already passed.
- A delay is judged by where all the games end up, so a game may take the slot that another leaves. It's
  refused for bad input, then for pushing a game past the last time that a slot can have, then for
  double-booking any sheet, and last for double-booking a team.

### Pools
- A team may be in several pools. Pools are listed in the order they were drawn, including canceled ones.
- Rest matters only while a pool is drawn. A game that's added or moved later needs none.
- A new pool is refused for bad input, then for its name, then for not fitting, and last for the limit
  on games. A game for a pool is refused for bad input, then because the pool is canceled, then because
  its teams are already paired, and last for a double booking.
- If several of a pool's games can't be canceled, the refusal is that of the one that was made first.

### Scores
- Ends are entered in order, and one entry waits at a time. A skip who disagrees with it leaves it
  unconfirmed, and either its maker withdraws it or an umpire corrects the card.
- Teams that are level after the scheduled ends play extra ends, so no game is tied. Confirming the
  deciding end, or a concession, is what makes a result agreed.
- Either skip may raise a dispute at any time, even after the result, with one open for each team in
  a game. It stops no play.
- A correction needs no confirmation, and drops any waiting entry, even one that the umpire hadn't
  seen. That entry stays in the history, and the skip can enter it again. A correction that leaves no
  winner opens the game again. One that has an extra end after the game was decided is refused.
- Each team has one draw shot in a game, in centimeters to one decimal place. Recording it again
  replaces it. It counts once the game is finished, even by a concession. Removing it is refused for the
  caller's role, then because the game is canceled, and last because that side has no distance.

### Limits
- A bonspiel has up to 512 teams and 10,000 games, including canceled ones.
- A game has up to 20 scheduled ends and 100 in all, 8 points in an end, 5,000 cm for a draw shot and
  24 hours for its slot. A team's skips may make up to 1,000 changes to it.
- A name has up to 100 characters, a sheet 40, and a reason or a decision 1,000.
- A pool may be drawn with up to 24 hours of rest.

# Notes

## Open questions about the spec
- **Should the other routes that take no body refuse one, as a concession does?** For now, canceling a
  game or a pool and each `DELETE` ignore it, since their paths say all that they do. So
  `POST /pools/:id/cancel` with `{"games":[…]}` cancels the whole pool.

## Rules that must always hold
1. Both teams never score in the same end.
2. No score counts on one skip's word. The opposing skip confirms exactly what was entered, or an
   umpire rules on it.
3. Once both skips have agreed to an end or a result, only an umpire can change it.
4. The standings show the results as they are now, with every correction. A forfeit's credit is always
   worked out from the results and distances as they are now. After a draw shot is removed, every table
   is as if that side had never had a distance in that game, and the history keeps both records.
5. More wins rank higher. Teams level on wins are ranked by their games against each other, and draw
   shots decide only between teams that those games leave tied. So a credit never overturns either.
6. Only an organizer schedules or delays games, draws or cancels pools and hands out tokens, and only an
   umpire records or removes draw shots.
7. Every change to a game is in its history, with who made it, and nothing that was acknowledged is
   lost or rewritten.
8. No token, and nothing else that a caller writes, reaches the log.
9. A correction never replaces a confirmed end, a confirmed concession or another correction that came
   after the revision it names.
10. Nothing that a skip enters, withdraws or disputes makes an umpire's correction stale.
11. Two teams never have more than one uncanceled game in a pool, and a game's pool never changes.
12. A pool's table depends on its own games alone.
13. A pool is drawn or canceled whole or not at all, even through a crash.
14. No request double-books a sheet or a team, and drawing a pool changes no existing game.
15. A delay moves all the games that it takes or none of them, even through a crash, and changes no other
    game. Each starts exactly its minutes later, and is recorded as if it had been moved alone.
16. A delay changes no score, result, draw shot, dispute or table.
17. A game's length changes only when a move gives a new one.

## Other rules
- One server is one bonspiel, with a table of all its games and one for each pool, and no playoff
  brackets. A team may be in several pools.
- A pool's name follows the rules for a team's, and is unique among uncanceled pools. Its name and its
  teams never change. Pools are listed in the order they were drawn, including canceled ones.
- Rest matters only while a pool is drawn. A game that's added or moved later needs none.
- A new pool is refused for bad input, then for its name, then for not fitting, and last for the limit
  on games. A game for a pool is refused for bad input, then because the pool is canceled, then because
  its teams are already paired, and last for a double booking.
- If several of a pool's games can't be canceled, the refusal is that of the one that was made first.
- `GET /games?pool=` with an unknown id lists nothing, as `?team=` does.
- Organizers are trusted: they issue every token, so they could pose as an umpire or a skip. The
  history shows which token's holder made each change to a game. They may rename a team at any time,
  even one that has results, and no history shows that.
- Any umpire may act on any game. A team has one skip at a time. To replace a skip or a lost token,
  remove the person and add them again. A team's waiting entry and dispute stay the team's.
- The log has the id of each person and team that was removed, since restoring a backup brings them
  back, tokens and all.
- Team names are unique without regard to case or surrounding spaces. Inner spaces and invisible
  characters count in them, though not in a sheet's name. Sheets with nothing visible are all one sheet.
- Neither a sheet nor a team is booked for two games whose times overlap. Teams may meet more than
  once, though not in the same pool. A slot's time doesn't limit when scores can be entered. It's shown
  in UTC, with a sign and a six-digit year if it's outside the years 0 to 9999.
- A move names no revision, and the later one wins, even over a delay that its sender hadn't seen.
- A delay is judged by where all the games end up, so a game may take the slot that another leaves. It's
  refused for bad input, then for pushing a game past the last time that a slot can have, then for
  double-booking any sheet, and last for double-booking a team.
- A delay takes a `scheduled` game or a forfeit even if it has a draw shot or an open dispute, or its
  start has already passed. A game with a waiting entry is in progress, so a delay leaves it.
- A game can be canceled only while it has no score, waiting entry or open dispute, and is then
  closed for good. A team that has a game, even a canceled one, can't be removed.
- Ends are entered in order, and one entry waits at a time. A skip who disagrees with it leaves it
  unconfirmed, and either its maker withdraws it or an umpire corrects the card.
- Teams that are level after the scheduled ends play extra ends, so there are no draws. Confirming
  the deciding end, or a concession, is what makes a result agreed.
- Either skip may raise a dispute at any time, even after the result, with one open for each team in
  a game. It changes no score and stops no play. Only a ruling closes it, and a correction doesn't.
- A correction needs no confirmation, and drops any waiting entry, even one that the umpire hadn't
  seen. That entry stays in the history, and the skip can enter it again. A correction records a
  forfeit as a concession. One that leaves no winner opens the game again, and takes it out of the
  standings. It's refused if it has an extra end after the game was decided.
- Each team has one draw shot in a game, in centimeters to one decimal place. Recording it again
  replaces it. It counts once the game is finished, even by a concession. Removing it is refused for the
  caller's role, then because the game is canceled, and last because that side has no distance.
- Each page shows the games as they are when it's read, with no warning of changes since the last.
- After a crash, the server starts on a torn data file with what it can read, and logs that it was torn.
  After a clean stop, it refuses such a file.
- The limits are 512 teams, 10,000 games including canceled ones, 20 scheduled ends and 100 in all, 8
  points in an end, 5,000 cm for a draw shot, 24 hours for a slot, and 1,000 changes to one game by a
  team's skips. A name has up to 100 characters, a sheet 40 and a reason or a decision 1,000. A pool
  has 2 to 24 teams, and is drawn on 1 to 26 sheets and 1 to 500 times, with up to 24 hours of rest.

# Reviews

## 6 January 2027, at 744314d

**No bug was found.**

### What was tried, on the built server
- **The rules.** About 15,000 random writes in 40 bonspiels, with kills and restarts, against a separate
  model. They mixed pools, delays, moves, cancellations, scores, concessions, disputes, corrections and
  draw shots. The model agreed on which were refused, and on the games and the tables.
- **Odd input.** Names that differ by case, accents or spaces; impossible, offset and far-off times;
  distances, end numbers and revisions at their edges; repeated, null and unknown fields; and another
  list's cursor. Text planted in headers, methods and bodies didn't reach the log.
- **Strangers, repeats and races.** No token, a revoked one, the wrong role and another game's skip. One
  `Idempotency-Key` across callers, routes and a restart. 32 delays at once, with one key and with none,
  and 16 corrections at once.
- **Stored data.** 25 kills during or just after a delay of 2,208 games: all or none had moved, and a
  retry moved them once. Also data from before pools, a second server on the same folder, a linked
  folder, one replaced in use, and each file cut short or removed.
- **Size.** With 512 teams and over 8,000 games, each with two full-length disputes, a delay took 1.7 s
  and a pool of 24 took 0.2 s. The standings took under 0.1 s with 100 ends in each game, or with 511 teams
  tied in a chain. Eight delays of 9,999 games, among other reads and writes, all succeeded.

### For the owner to decide
Each of these was seen, and could be what you want.

1. **Should a game that was forfeited ahead of time block a delay?** In the ticket's pool Red, an umpire
   records that Oslo forfeits to Cork at 15:00. A delay of 90 minutes from 09:00 then gets 409
   `sheet_busy`, though nobody will be on that sheet. The reply names no game, a later `until` doesn't
   help, and the forfeit can't be canceled. The organizer has to find it and move it. This is the open
   question in NOTES.md.
2. **Should one skip's unconfirmed entry keep a game out of a delay?** In Red, Ayr's skip enters an end in
   the 15:00 game by mistake. A delay of 45 minutes from 09:00 gets `moved` 5, and leaves that game at
   15:00 while the one beside it goes to 15:45. One of 90 minutes gets 409 `sheet_busy`, so a skip can
   hold up everyone's delay until that game is moved or corrected. The ticket does say to go by status.
3. **Should `GET /games` warn that the draw changed between pages?** Read two of Red's games, delay all
   six by 45 minutes and ask for the rest: all six come back. A game that's moved to before the cursor
   is on no page.
4. **Should the server start on a data file that has lost its end?** After a kill, `state.0` was cut in
   half, as a bad copy might be. The server started without the later changes, and only a line in its log
   said that the file was torn. After a clean stop it refuses such a file. That's how the store starts,
   so the defense is a backup, which README.md doesn't mention.

### What's called proved
Four slips were made together in a scratch copy, and `stet prove` still passed: a draw ignored other
pools' games, a pool's table counted the whole bonspiel, every delay was one minute, and `POST /games`
allowed a double booking. None is in the program. README.md now says that these jobs are only tested.

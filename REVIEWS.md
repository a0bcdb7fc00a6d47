# Reviews

## 6 January 2027, at 744314d

**No bug was found.**

### What was tried, on the built server
- **The rules.** About 15,000 random writes in 40 bonspiels, with kills and restarts, against a separate
  model. They mixed pools, delays, moves, cancellations, scores, concessions, disputes, corrections and
  draw shots. The model agreed on which were refused, and on the games and the tables.
- **Odd input.** Names that differ by case, accents or spaces; impossible, offset and far-off times;
  distances, end numbers and revisions at their edges; repeated, null and unknown fields; and another
  list's cursor. Text planted in headers, methods and bodies didn't reach the log.
- **Strangers, repeats and races.** No token, a revoked one, the wrong role and another game's skip. One
  `Idempotency-Key` across callers, routes and a restart. 32 delays at once, with one key and with none,
  and 16 corrections at once.
- **Stored data.** 25 kills during or just after a delay of 2,208 games: all or none had moved, and a
  retry moved them once. Also data from before pools, a second server on the same folder, a linked
  folder, one replaced in use, and each file cut short or removed.
- **Size.** With 512 teams and over 8,000 games, each with two full-length disputes, a delay took 1.7 s
  and a pool of 24 took 0.2 s. The standings took under 0.1 s with 100 ends in each game, or with 511 teams
  tied in a chain. Eight delays of 9,999 games, among other reads and writes, all succeeded.

### For the owner to decide
These are now closed. The first was fixed, and the owner left the others as they are.

1. **Should a game that was forfeited ahead of time block a delay?** In the ticket's pool Red, an umpire
   records that Oslo forfeits to Cork at 15:00. A delay of 90 minutes from 09:00 then gets 409
   `sheet_busy`, though nobody will be on that sheet. The reply names no game, a later `until` doesn't
   help, and the forfeit can't be canceled. The organizer has to find it and move it. This is the open
   question in NOTES.md.
2. **Should one skip's unconfirmed entry keep a game out of a delay?** In Red, Ayr's skip enters an end in
   the 15:00 game by mistake. A delay of 45 minutes from 09:00 gets `moved` 5, and leaves that game at
   15:00 while the one beside it goes to 15:45. One of 90 minutes gets 409 `sheet_busy`, so a skip can
   hold up everyone's delay until that game is moved or corrected. The ticket does say to go by status.
3. **Should `GET /games` warn that the draw changed between pages?** Read two of Red's games, delay all
   six by 45 minutes and ask for the rest: all six come back. A game that's moved to before the cursor
   is on no page.
4. **Should the server start on a data file that has lost its end?** After a kill, `state.0` was cut in
   half, as a bad copy might be. The server started without the later changes, and only a line in its log
   said that the file was torn. After a clean stop it refuses such a file. That's how the store starts,
   so the defense is a backup, which README.md doesn't mention.

### What's called proved
Four slips were made together in a scratch copy, and `stet prove` still passed: a draw ignored other
pools' games, a pool's table counted the whole bonspiel, every delay was one minute, and `POST /games`
allowed a double booking. None is in the program. README.md now says that these jobs are only tested.

## 6 January 2027, at 5f26b20

**No bug was found.** This review looked where the one above didn't, and left out what's called proved.

### What was tried, on the built server
- **Everyone at once, with stops.** 24 callers scored, corrected, disputed, moved and delayed one pool's
  games through six SIGTERMs and six kills. Each of 7,194 acknowledged games matched its history,
  replayed separately. Nothing was double-booked, and no correction replaced a newer card.
- **Running out of room.** When the data file couldn't grow, delays got 507 and moved nothing, and their
  retries moved the games once. With 256 MB of memory, a skip who used up their 1,000 changes in 23
  games, with idempotency keys, stopped nobody else.
- **Other releases.** The first release's data and a stored reply survived an upgrade after a kill. That
  release started again on the newer data until it had a pool, and then refused it and lost nothing.
- **Long use.** 40 delays of 9,936 games, with the longest names and nearly all with two 4 KB disputes,
  took about 2 s each. After a kill, the server was back in 6 s with the same games.
- **Tight draws.** Pools of 3 to 12 teams, on each number of sheets that they could fill, fitted into the
  fewest times possible, with no rest and no other games.
- **Requests and settings.** Pages of 1 to 200 across tied and far-off times; those times sent back as
  they're shown; odd queries, encodings, idempotency keys and `ORGANIZER_TOKENS`; a token revoked halfway
  through a body; and README.md's example.

### For the owner to decide
These are now closed. The first four were fixed, except that a move still names no revision. A retry still
shows no token, and README.md says so.

1. **Should an umpire be able to remove a draw shot?** Ayr has one shot of 20 cm and a forfeit win, so its
   total is 40 cm, and it's ahead of Bern's 60. An umpire records 150 cm for Ayr in the forfeit, meaning
   another game. Ayr drops to second with 170 cm. `{"cm":null}` gets 400, `DELETE` gets 405, and
   correcting the card keeps the distance. So the credit is gone for good, and the umpire can only put in
   a distance that nobody measured.
2. **Should a move keep the game's length, and notice a delay?** A 150-minute game that's moved with just
   `{sheet, starts_at}` becomes 120 minutes, as README.md says, and another game can then be booked on its
   last half hour. A move also names no revision. If one organizer delays a game from 10:00 to 10:45, and
   another who hasn't seen that changes its sheet, it's back at 10:00 with a 200.
3. **Should a concession with a body be refused?** The home skip sends `{"conceded_by":"away"}` to
   `POST /games/:id/concession`, meaning that the visitors gave up, and the away skip confirms with the
   same body. Both bodies are ignored, and the home team loses. The first reply does show `"by":"home"`,
   and an umpire can correct it.
4. **Should sheets that look alike be one sheet?** `Sheet A` can be booked again for the same time with two
   spaces in its name, a no-break space, or a zero-width space after it, as pasted text may have. NOTES.md
   promises only to ignore case and surrounding spaces.
5. **Should README.md say that a token can't be had by retrying?** It says that an `Idempotency-Key` makes
   a retry safe. A retry of `POST /teams/:id/skip` or `POST /umpires` gets 409 `already_done`, with no
   token or id. If the first reply was lost, the organizer has to find that person in `GET /people`,
   remove them and add them again.

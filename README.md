# Bonspiel draw desk

An HTTP service for one curling tournament. An organizer enters the teams and schedules their games,
one at a time or a pool at a time. One skip enters each end for the other to confirm, and umpires record
draw shots, rule on disputes and correct results. The standings are worked out from the games as they
are now.

## Running it

    stet build
    ORGANIZER_TOKENS=olga:change-this-long-secret tmp/main

`ORGANIZER_TOKENS` is a list of `name:token` pairs, with commas between them. The server listens on
`HOST` (127.0.0.1) and `PORT` (8080), and keeps its data in the folder `DATA` (data). If it's called
by a domain name, list that in `HOSTS`.

**Keep a backup of the data folder.** After a crash, the server starts on a data file that was cut short,
without what was lost, and only its log says that the file was torn. After a clean stop, it refuses such a
file.

This plays a game of one end, and has an umpire reverse it:

```sh
call() { curl -s -H "Authorization: Bearer $1" -X "$2" "127.0.0.1:8080$3" ${4:+--json "$4"}; echo; }
field() { python3 -c "import json, sys; print(json.load(sys.stdin)['$1'])"; }

olga=change-this-long-secret
ayr=$(call $olga POST /teams '{"name":"Ayr"}' | field id)
bern=$(call $olga POST /teams '{"name":"Bern"}' | field id)
ann=$(call $olga POST /teams/$ayr/skip '{"name":"Ann"}' | field token)
bo=$(call $olga POST /teams/$bern/skip '{"name":"Bo"}' | field token)
una=$(call $olga POST /umpires '{"name":"Una"}' | field token)
game=/games/$(call $olga POST /games '{"home":"'$ayr'","away":"'$bern'","scheduled_ends":1,
  "slot":{"sheet":"A","starts_at":"2027-03-05T09:00:00Z"}}' | field id)

call $una PUT $game/draw-shots/home '{"cm":42.5}'
call $ann PUT $game/ends/1 '{"home":2,"away":0}'
call $bo POST $game/ends/1/confirm '{"home":2,"away":0}'
call $una PUT $game/card '{"revision":4,"ends":[{"home":0,"away":2}],"conceded_by":null,
  "reason":"Entered under the wrong team."}'
call $bo GET /standings
```

## Routes

| Who | Route | Body, or what it shows |
|-|-|-|
| Anyone signed in | `GET /me`, `/teams`, `/games/:id`, `/standings` | |
| | `GET /games` | By time. `?team=ID`, `?pool=ID` and `?disputed=true` narrow it |
| | `GET /pools`, `/pools/:id`, `/pools/:id/standings` | A pool is `{id, name, teams, canceled}` |
| | `GET /games/:id/history` | Each change, with who made it and when |
| Organizer | `POST /teams`, `PUT /teams/:id` | `{name}` |
| | `DELETE /teams/:id` | |
| | `POST /umpires`, `POST /teams/:id/skip` | `{name}`. The reply has their `token`, which is shown only once |
| | `GET /people`, `DELETE /people/:id` | Lists the umpires and skips, or revokes one's token |
| | `POST /games` | `{home, away, slot: {sheet, starts_at, minutes}, scheduled_ends, pool}`, with 120 minutes, 8 ends and no pool unless it says |
| | `PUT /games/:id/slot` | `{sheet, starts_at, minutes}` moves the game. Without `minutes`, it keeps its length |
| | `POST /games/:id/cancel` | |
| | `POST /pools` | `{name, teams, sheets, times, minutes, scheduled_ends, rest_minutes}` draws a pool |
| | `POST /pools/:id/cancel` | Cancels the pool and all its games |
| | `POST /delays` | `{from, until, minutes}` pushes games back. The reply is `{moved}` |
| The game's skips | `PUT /games/:id/ends/:number` | `{home, away}`, the points in that end |
| | `POST /games/:id/ends/:number/confirm` | The same points, from the opposing skip |
| | `POST /games/:id/concession` | Concedes for their own team. It takes no body or `{}`, and any other gets 400 |
| | `POST /games/:id/concession/confirm` | From the opposing skip, with the same rule for its body |
| | `DELETE /games/:id/waiting` | Withdraws their own unconfirmed entry |
| | `POST /games/:id/disputes` | `{reason}` |
| Umpire | `PUT /games/:id/card` | `{revision, ends, conceded_by, reason}` replaces the whole card. `revision` is the one that the umpire read, and `conceded_by` is `"home"`, `"away"` or `null` |
| | `POST /games/:id/disputes/:number/ruling` | `{decision}` closes the dispute |
| | `PUT /games/:id/draw-shots/:side` | `{cm}`, for `home` or `away` |
| | `DELETE /games/:id/draw-shots/:side` | Removes that distance, or gets 409 `no_draw_shot` if there's none |

A change to a game replies with the game. A refusal is `{error, message}`. Only `GET /healthz` needs no
token.

Canceling a game or a pool, and each `DELETE`, ignores any body. So canceling a pool cancels all its games,
even if the body lists just some of them.

Games, pools, history and people come in pages. Pass `limit` (up to 200), and the last page's `next` as
`from`. Each page shows the games as they are when it's read, so pages may repeat or miss a game that moves
between them.

To retry a write safely, send an `Idempotency-Key` header. A retry never shows a token again, and gets 409
`already_done`. If the reply with a new token is lost, find that person in `GET /people`, remove them and
add them again.

A correction gets 409 `stale_revision` if the game has never had the revision that it names, or if an
end or a concession was confirmed or another correction was made after it, even one that left the card
the same. Nothing else makes it stale. Its record in the history shows the revision that was sent.

## Sheets

A sheet is shown as it was typed. To compare two, the server leaves out invisible characters (Unicode's
default ignorable ones), counts each run of whitespace as one space, and ignores case and surrounding
spaces. **Other look-alikes are different sheets, and can be booked for the same time.** So `Sheet A` isn't
`SheetA`, nor the same name with a Cyrillic or a fullwidth A.

Data from an earlier release may have two games on one sheet at once, under two spellings. Both can be
scored, moved apart or canceled as usual. Any delay that leaves them overlapping gets 409 `sheet_busy`, even
one for another day.

## Pools

`POST /pools` takes 2 to 24 team ids, 1 to 26 sheets and 1 to 500 start times, with no repeats. Unless
it says otherwise, games have 120 minutes and 8 ends, and `rest_minutes` is 0. Every two teams get one
game:

- **Pairings.** The teams are listed as given, with a bye at the end if their number is odd. In each
  round the first plays the last, the second plays the second last, and so on. Between rounds, the last
  entry moves to second place.
- **Home.** The earlier team in `teams` is home if their positions differ by an odd number, and
  otherwise the later is.
- **Time.** In that order, each game gets the earliest time at which a listed sheet is free and both
  teams are rested. That's at least `rest_minutes` from each of their other uncanceled games, earlier
  or later, in any pool or none.
- **Sheet.** It gets the free sheet on which its two teams together have had the fewest games so far in
  this pool, or the first listed of those.

If some game finds no time, the reply is 409 `draw_does_not_fit` and nothing is stored, **even if
another arrangement would fit.** Send it again with more times or sheets, or less rest.

A pool's games are ordinary ones, and show its id as their `pool`, which is null on other games. To
replace a canceled one, pass `pool` to `POST /games`. Both teams have to be in the pool, and it gets
409 `already_paired` if they have an uncanceled game there.

Canceling a pool cancels each of its uncanceled games and frees its name. If one of them can't be
canceled, the reply is that game's refusal, and nothing changes. A canceled pool can still be read,
but adding a game or canceling it again gets 409 `pool_canceled`.

## Delays

`POST /delays` takes each game, in any pool or none, that's `scheduled` or a forfeit, and starts at or
after `from` and before `until`. A forfeit is a game that was conceded with no end on its card. It keeps
its result, and still holds its slot, since an umpire may reopen it.

All three fields are required, `until` has to be later than `from`, and `minutes` is 1 to 1,440. Each game
starts exactly that much later, even past `until`, with the same sheet and length, and its history shows
an ordinary move. `moved` counts them, and may be 0. Sending it again as a new request delays them again,
and only moving them back undoes it.

**A delay never double-books.** If a game would land on one that stays, because that one has an end or a
waiting entry or starts at or after `until`, the reply is 409 `sheet_busy` or `team_busy` and nothing moves.
Send it again with a later `until`, or move the other game first. It's 409 `time_out_of_range` if a game
would pass the last time that a slot can have, in the year 20237.

## Standings

`GET /standings` counts every game. A pool's table has the same form and rules, with only the pool's
teams and games, even for the mean behind a credit.

Only finished games count. Teams are ranked by:

1. Wins.
2. Wins less losses in the games among the teams that are level, so a game that was never played is
   worth more than a loss and less than a win. Teams that are still tied are compared again on just
   their own games, for as long as that separates any.
3. Fewer missing draw shots, and then the lower draw-shot total. That's a sum, even between teams that
   have played different numbers of games.

Teams that none of these separates share a rank, and are listed by name.

A finished game in which a team has no recorded distance is a missing draw shot, unless it's credited.
A forfeit is a game that was conceded with no end on its card, by the skips or in a correction. If its
winner has no distance for it, they're credited with the mean of their recorded distances in finished
games, to the nearest 0.1 cm with halves rounded up. Each such forfeit gets that same rounded mean, and
a team with no such distance gets no credit. A credit is part of a row's `draw_shot_total_cm`, and is
counted in `credited_draw_shots` and not in `missing_draw_shots`. It isn't in the game or its history.

## How sure each rule is

The proofs trust the store, and that sign-in names the right person. The first list below holds whatever
a route does. The other proofs are of the code that the routes call. **That a route hands that code the
right things, and saves or shows its answer, is only tested.** For example, tests alone check that a draw
is given all the booked games, that a delay is the one that was asked for, and that a pool's route asks
for that pool's table.

**Proved for every route, and also checked at every save** (src/rules.stet). No route may skip these
proofs.
- A card changes only by an umpire, or by a skip adding exactly what the opposing team's skip entered
  to an unfinished game. A game keeps its teams, and isn't canceled with a score. So only an umpire
  can change an agreed end or result. An organizer is trusted, though: they can rename a team, or issue
  themselves an umpire's or a skip's token.
- Only an organizer changes the teams, the people, the pools or the schedule, and only an umpire records
  or removes a draw shot. No game is removed, and nor is a team that has one.
- Each change to a game adds one record, with its time and its maker's id, name and role. No record
  is edited or removed, or added without a change.
- A game changes just as its record says, and in no other way. So a correction leaves the draw shots
  and disputes alone, a dispute changes no score, and only an umpire's ruling closes one. Removing a draw
  shot takes away just that side's distance.
- No correction is saved if an end or a concession was confirmed, or another correction was made,
  after the revision in its record.
- A pool keeps its name and its teams, and is never removed or uncanceled. A game keeps its pool, and
  a new one joins only an uncanceled pool that has both its teams. Drawing a pool changes no existing
  game.

**Proved of a game** (src/card.stet, src/game.stet and src/changes.stet):
- A conceded game is won by the other team. Any other has a winner just when the scheduled ends have
  been played and one team has more points. A card never gets an end after the game was decided.
- A game accepts an event, such as an entry, a confirmation, a correction or a dispute, exactly when the
  rules allow it from that person. The server may still refuse one for a limit or a double booking.
- So no entry, withdrawal, dispute, ruling, or change of draw shot or slot gets an umpire's correction
  refused, and a confirmation or a correction after the revision that it names always does.
- An accepted event is recorded unchanged. A confirmed end has the number and the score that the skip
  confirmed, and a corrected card is the one that the umpire gave.

**Proved of two slots** (src/slot.stet): they overlap just when there's a time at which both are in
use, however far in the past or the future.

**Proved of a pool's draw** (src/draw.stet and src/pools.stet), whenever one is made:
- Each game has the requested length and ends, and teams, a sheet and a time from the request. Its time
  is the earliest at which a listed sheet is free and both teams are rested, going by the booked games
  that the draw was given and those drawn before it.
- No drawn game needs a sheet or a team at the same time as any of those.

**Proved of a delay** (src/delays.stet and src/bookings.stet), whenever one is accepted:
- Each `scheduled` game and each forfeit between its times starts exactly its minutes later, at the next
  revision, with one record of a move by the organizer. Nothing else about that game changes, and no other
  game does. So no score, result, draw shot or dispute changes, nor anything that a table counts.
- Afterward, no two uncanceled games need a sheet or a team at once. The check for that refuses only if
  two would.

**Proved of the standings' rows** (src/standings.stet and src/ranking.stet), whenever they're
produced. In a table that's worked out for a pool, the teams and games below are just the pool's.
- Each team has one row. Its wins, losses, draw-shot total, and missing and credited draw shots are
  those of all its finished games as they're stored now, whether played out, conceded, corrected or
  disputed.
- A forfeit is credited just as Standings says, rounding included. So a team that has a distance in
  some finished game is missing no draw shot for a forfeit that it won.
- The ranks follow all three steps under Standings, including comparing a smaller tied group again.
  A rank is one more than the number of teams ahead, and the rows are in order of rank.
- A team with more wins is always ahead, and among teams level on wins, so is one with a better record
  against the others, whatever the draw shots and credits. Breaking ties never goes on forever.

**Checked at run time:** both teams never score in one end, which the type of an end refuses wherever
one is read or made; and the limits in NOTES.md. Every save also checks that two teams have at most one
uncanceled game in a pool, that a new pool has a game for every two teams, and that a canceled pool has
no uncanceled game.

**Only tested:**
- The routes' own work, as above. The server is compared with plain models of one game, and of a
  bonspiel of five teams and eight games, in which every row is checked after every step. So are the
  tables of two pools that share teams.
- That adding or moving a single game never double-books a sheet or a team, and that a move without
  `minutes` keeps the game's length. Bookings are compared with a plain list of slots.
- Which names are one sheet, which the proofs of draws and delays take as given. Each request that compares
  sheets is tried with generated spellings, and a stored double booking is opened and mended.
- That a concession or its confirmation is refused if it has any body but `{}`.
- A pool's pairings, who is at home, which free sheet a game gets, and that a pool gets
  `draw_does_not_fit` only if some game finds no time. Draws are compared with a plain model.
- A delay's `moved`, which refusal it gets, and that it's refused only as Delays says. Delays are compared
  with a plain list of slots.
- That teams who share a rank are listed by name.
- Signing in and revoking, even during a request, that a token is shown only once, and that nothing a
  caller writes is logged.
- What survives races, crashes and disk faults, including that a pool or a delay is saved whole or not
  at all.
- That the standings are produced at the largest size. test/run.stet runs the built server with 512
  teams and 10,000 games, and test/pool.stet draws and cancels a pool of 24 teams among as many games.
  test/delay.stet delays 10,000 at once.

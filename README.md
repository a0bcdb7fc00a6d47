# Bonspiel draw desk

This is an HTTP service that runs one bonspiel, which is a curling tournament. An organizer enters the
teams and schedules their games, either one at a time or by drawing a pool, in which every two teams play
once. A game is played in rounds called ends. One team's captain, called its skip, enters the score of each
end, and the opposing skip confirms it. Umpires rule on disputes, correct results and record draw shots,
which measure how far a team's pregame stone stopped from the center and are used to break ties. The
standings are always worked out from the games as they are now.

## Running it

Build the server, and start it with a token for its organizer:

    stet build
    ORGANIZER_TOKENS=olga:change-this-long-secret tmp/main

`ORGANIZER_TOKENS` is a list of `name:token` pairs, with commas between them. The server listens on
`HOST` (127.0.0.1) and `PORT` (8080), and keeps its data in the folder `DATA` (data). If it's called
by a domain name, list that in `HOSTS`.

**Keep a backup of the data folder.** After a crash, the server starts on a data file that was cut short,
without what was lost, and only its log says that the file was torn. After a clean stop, it refuses such a
file.

## A first bonspiel

With a new server running, paste this into bash in another terminal. It needs curl 7.82 or later, and
Python 3.

```sh
call() { curl -s -H "Authorization: Bearer $1" -X "$2" "127.0.0.1:8080$3" ${4:+--json "$4"}; echo; }
pick() { python3 -c "import json, sys; reply = json.load(sys.stdin); print($1)"; }

# The organizer enters four teams, and gives tokens to two of their skips and an umpire.
olga=change-this-long-secret
ayr=$(call $olga POST /teams '{"name":"Ayr"}' | pick 'reply["id"]')
bern=$(call $olga POST /teams '{"name":"Bern"}' | pick 'reply["id"]')
cork=$(call $olga POST /teams '{"name":"Cork"}' | pick 'reply["id"]')
oslo=$(call $olga POST /teams '{"name":"Oslo"}' | pick 'reply["id"]')
ann=$(call $olga POST /teams/$ayr/skip '{"name":"Ann"}' | pick 'reply["token"]')
oda=$(call $olga POST /teams/$oslo/skip '{"name":"Oda"}' | pick 'reply["token"]')
una=$(call $olga POST /umpires '{"name":"Una"}' | pick 'reply["token"]')

# She draws the pool Red on two sheets of ice. Ayr's first game is at home to Oslo.
red=$(call $olga POST /pools '{"name":"Red","teams":["'$ayr'","'$bern'","'$cork'","'$oslo'"],
  "sheets":["A","B"],"times":["2027-03-05T09:00:00Z","2027-03-05T12:00:00Z","2027-03-05T15:00:00Z"]}' |
  pick 'reply["id"]')
game=/games/$(call $ann GET "/games?pool=$red&team=$ayr" | pick 'reply["items"][0]["id"]')

# The umpire measures both draw shots. Ann then enters each of the eight ends, and Oda confirms it.
call $una PUT $game/draw-shots/home '{"cm":42.5}' > /dev/null
call $una PUT $game/draw-shots/away '{"cm":61}' > /dev/null
end=0
for points in 2:0 0:1 0:0 1:0 0:2 1:0 0:1 1:0; do
  end=$((end + 1))
  score='{"home":'${points%:*}',"away":'${points#*:}'}'
  call $ann PUT $game/ends/$end "$score" > /dev/null
  call $oda POST $game/ends/$end/confirm "$score" > /dev/null
done
call $oda GET $game | pick '"Agreed:", reply["home"]["score"], "to", reply["away"]["score"]'

# The last end was really Oslo's. The umpire sends the whole card, with the revision that she read.
revision=$(call $una GET $game | pick 'reply["revision"]')
call $una PUT $game/card '{"revision":'$revision',"conceded_by":null,
  "reason":"The last end was entered under the wrong team.",
  "ends":[{"home":2,"away":0},{"home":0,"away":1},{"home":0,"away":0},{"home":1,"away":0},
    {"home":0,"away":2},{"home":1,"away":0},{"home":0,"away":1},{"home":0,"away":1}]}' |
  pick '"Corrected:", reply["home"]["score"], "to", reply["away"]["score"]'

# Anyone who has a token can read the pool's table.
call $oda GET /pools/$red/standings |
  pick '"\n".join("{rank} {name} {wins}-{losses}".format(**row) for row in reply["items"])'
```

It prints the score before and after the correction, and then each team's rank, wins and losses:

```text
Agreed: 5 to 4
Corrected: 4 to 5
1 Oslo 1-0
2 Bern 0-0
2 Cork 0-0
4 Ayr 0-1
```

## Routes

| Who | Route | What it does |
|-|-|-|
| Anyone signed in | `GET /me`, `/teams`, `/games/:id`, `/standings` | These show the caller, the teams, one game and the standings. |
| | `GET /games` | It lists the games by time. `?team=ID`, `?pool=ID` and `?disputed=true` narrow the list. |
| | `GET /pools`, `/pools/:id`, `/pools/:id/standings` | These show the pools, one pool and its table. A pool is `{id, name, teams, canceled}`. |
| | `GET /games/:id/history` | It lists each change to the game, with who made it and when. |
| Organizer | `POST /teams`, `PUT /teams/:id` | `{name}` enters or renames a team. |
| | `DELETE /teams/:id` | It removes a team and its skip. |
| | `POST /umpires`, `POST /teams/:id/skip` | `{name}` adds a person. The reply has their `token`, which is shown only once. |
| | `GET /people`, `DELETE /people/:id` | These list the umpires and skips, and remove one, which revokes their token. |
| | `POST /games` | `{home, away, slot: {sheet, starts_at, minutes}, scheduled_ends, pool}` adds a game. It has 120 minutes, 8 ends and no pool unless the body says otherwise. |
| | `PUT /games/:id/slot` | `{sheet, starts_at, minutes}` moves the game. Without `minutes`, it keeps its length. |
| | `POST /games/:id/cancel` | It cancels the game. |
| | `POST /pools` | `{name, teams, sheets, times, minutes, scheduled_ends, rest_minutes}` draws a pool. |
| | `POST /pools/:id/cancel` | It cancels the pool and all its games. |
| | `POST /delays` | `{from, until, minutes}` pushes games back. The reply is `{moved}`. |
| The game's skips | `PUT /games/:id/ends/:number` | `{home, away}` enters the points in that end. |
| | `POST /games/:id/ends/:number/confirm` | The opposing skip confirms the end by sending the same points. |
| | `POST /games/:id/concession` | A skip concedes for their own team. It takes no body or `{}`, and any other gets 400. |
| | `POST /games/:id/concession/confirm` | The opposing skip confirms the concession, with the same rule for the body. |
| | `DELETE /games/:id/waiting` | A skip withdraws their own team's unconfirmed entry. |
| | `POST /games/:id/disputes` | `{reason}` raises a dispute. |
| Umpire | `PUT /games/:id/card` | `{revision, ends, conceded_by, reason}` replaces the whole card. `revision` is the one that the umpire read, and `conceded_by` is `"home"`, `"away"` or `null`. |
| | `POST /games/:id/disputes/:number/ruling` | `{decision}` closes the dispute. |
| | `PUT /games/:id/draw-shots/:side` | `{cm}` records the distance for `home` or `away`. |
| | `DELETE /games/:id/draw-shots/:side` | It removes that distance, or gets 409 `no_draw_shot` if there's none. |

A change to a game replies with the game. A refusal is `{error, message}`. Only `GET /healthz` needs no
token.

Canceling a game or a pool, and each `DELETE`, ignores any body. So canceling a pool cancels all its games,
even if the body lists just some of them.

Games, pools, history and people come in pages. Pass `limit` (1 to 200), and the last page's `next` as
`from`. Each page shows the games as they are when it's read, so pages may repeat or miss a game that moves
between them.

To retry a write safely, send an `Idempotency-Key` header. A retry never shows a token again, and gets 409
`already_done`. If the reply with a new token is lost, find that person in `GET /people`, remove them and
add them again.

A correction gets 409 `stale_revision` if the game has never had the revision that it names, or if an
end or a concession was confirmed or another correction was made after it, even one that left the card
the same. Nothing else makes it stale. Its record in the history shows the revision that was sent.

## Sheets

A sheet is shown as it was typed. To compare two, the server leaves out invisible characters (Unicode's
default ignorable ones), counts each run of whitespace as one space, and ignores case and surrounding
spaces. **Other look-alikes are different sheets, and can be booked for the same time.** So `Sheet A` isn't
`SheetA`, nor the same name with a Cyrillic or a fullwidth A.

Data from an earlier release may have two games on one sheet at once, under two spellings. Both can be
scored, moved apart or canceled as usual. Any delay that leaves them overlapping gets 409 `sheet_busy`, even
one for another day.

## Pools

`POST /pools` takes 2 to 24 team ids, 1 to 26 sheets and 1 to 500 start times, with no repeats. Unless
it says otherwise, games have 120 minutes and 8 ends, and `rest_minutes` is 0. Every two teams get one
game:

- **Pairings.** The teams are listed as given, with a bye at the end if their number is odd. In each
  round the first plays the last, the second plays the second last, and so on. Between rounds, the last
  entry moves to second place.
- **Home.** The earlier team in `teams` is home if their positions differ by an odd number, and
  otherwise the later is.
- **Time.** In that order, each game gets the earliest time at which a listed sheet is free and both
  teams are rested. That's at least `rest_minutes` from each of their other uncanceled games, earlier
  or later, in any pool or none.
- **Sheet.** It gets the free sheet on which its two teams together have had the fewest games so far in
  this pool, or the first listed of those.

If some game finds no time, the reply is 409 `draw_does_not_fit` and nothing is stored, **even if
another arrangement would fit.** Send it again with more times or sheets, or less rest.

A pool's games are ordinary ones, and show its id as their `pool`, which is null on other games. To
replace a canceled one, pass `pool` to `POST /games`. Both teams have to be in the pool, and it gets
409 `already_paired` if they have an uncanceled game there.

Canceling a pool cancels each of its uncanceled games and frees its name. If one of them can't be
canceled, the reply is that game's refusal, and nothing changes. A canceled pool can still be read,
but adding a game or canceling it again gets 409 `pool_canceled`.

## Delays

`POST /delays` takes each game, in any pool or none, that's `scheduled` or a forfeit, and starts at or
after `from` and before `until`. A forfeit is a game that was conceded with no end on its card. It keeps
its result, and still holds its slot, since an umpire may reopen it.

All three fields are required, `until` has to be later than `from`, and `minutes` is 1 to 1,440. Each game
starts exactly that much later, even past `until`, with the same sheet and length, and its history shows
an ordinary move. `moved` counts them, and may be 0. Sending it again as a new request delays them again,
and only moving them back undoes it.

**A delay never double-books.** If a game would land on one that stays, because that one has an end or a
waiting entry or starts at or after `until`, the reply is 409 `sheet_busy` or `team_busy` and nothing moves.
Send it again with a later `until`, or move the other game first. It's 409 `time_out_of_range` if a game
would pass the last time that a slot can have, in the year 20237.

## Standings

`GET /standings` counts every game. A pool's table has the same form and rules, with only the pool's
teams and games, even for the mean behind a credit.

Only finished games count. Teams are ranked in three steps:

1. A team with more wins is ahead.
2. Teams that are level are compared by wins less losses in the games among them, so a game that was
   never played is worth more than a loss and less than a win. Teams that are still tied are compared
   again on just their own games, for as long as that separates any.
3. Of the teams that are left tied, one with fewer missing draw shots is ahead, and then one with a lower
   draw-shot total. That's a sum, even between teams that have played different numbers of games.

Teams that none of these separates share a rank, and are listed by name.

A finished game in which a team has no recorded distance is a missing draw shot, unless it's credited.
A forfeit is a game that was conceded with no end on its card, by the skips or in a correction. If its
winner has no distance for it, they're credited with the mean of their recorded distances in finished
games, to the nearest 0.1 cm with halves rounded up. Each such forfeit gets that same rounded mean, and
a team with no such distance gets no credit. A credit is part of a row's `draw_shot_total_cm`, and is
counted in `credited_draw_shots` and not in `missing_draw_shots`. It isn't in the game or its history.

## How sure each rule is

The proofs trust the store, and that sign-in names the right person. The first list below holds whatever
a route does. The other proofs are of the code that the routes call. **That a route hands that code the
right things, and saves or shows its answer, is only tested.** For example, tests alone check that a draw
is given all the booked games, that a delay is the one that was asked for, and that a pool's route asks
for that pool's table.

**Proved for every route, and also checked at every save** (src/rules.stet). No route may skip these
proofs.
- A card changes only by an umpire, or by a skip adding exactly what the opposing team's skip entered
  to an unfinished game. A game keeps its teams, and isn't canceled with a score. So only an umpire
  can change an agreed end or result. An organizer is trusted, though: they can rename a team, or issue
  themselves an umpire's or a skip's token.
- Only an organizer changes the teams, the people, the pools or the schedule, and only an umpire records
  or removes a draw shot. No game is removed, and nor is a team that has one.
- Each change to a game adds one record, with its time and its maker's id, name and role. No record
  is edited or removed, or added without a change.
- A game changes just as its record says, and in no other way. So a correction leaves the draw shots
  and disputes alone, a dispute changes no score, and only an umpire's ruling closes one. Removing a draw
  shot takes away just that side's distance.
- No correction is saved if an end or a concession was confirmed, or another correction was made,
  after the revision in its record.
- A pool keeps its name and its teams, and is never removed or uncanceled. A game keeps its pool, and
  a new one joins only an uncanceled pool that has both its teams. Drawing a pool changes no existing
  game.

**Proved of a game** (src/card.stet, src/game.stet and src/changes.stet):
- A conceded game is won by the other team. Any other has a winner just when the scheduled ends have
  been played and one team has more points. A card never gets an end after the game was decided.
- A game accepts an event, such as an entry, a confirmation, a correction or a dispute, exactly when the
  rules allow it from that person. The server may still refuse one for a limit or a double booking.
- So no entry, withdrawal, dispute, ruling, or change of draw shot or slot gets an umpire's correction
  refused, and a confirmation or a correction after the revision that it names always does.
- An accepted event is recorded unchanged. A confirmed end has the number and the score that the skip
  confirmed, and a corrected card is the one that the umpire gave.

**Proved of slots** (src/slot.stet):
- Two slots overlap just when there's a time at which both are in use, however far in the past or the
  future.

**Proved of a pool's draw** (src/draw.stet and src/pools.stet), whenever one is made:
- Each game has the requested length and ends, and teams, a sheet and a time from the request. Its time
  is the earliest at which a listed sheet is free and both teams are rested, going by the booked games
  that the draw was given and those drawn before it.
- No drawn game needs a sheet or a team at the same time as any of those.

**Proved of a delay** (src/delays.stet and src/bookings.stet), whenever one is accepted:
- Each `scheduled` game and each forfeit between its times starts exactly its minutes later, at the next
  revision, with one record of a move by the organizer. Nothing else about that game changes, and no other
  game does. So no score, result, draw shot or dispute changes, nor anything that a table counts.
- Afterward, no two uncanceled games need a sheet or a team at once. The check for that refuses only if
  two would.

**Proved of the standings' rows** (src/standings.stet and src/ranking.stet), whenever they're
produced. In a table that's worked out for a pool, the teams and games below are just the pool's.
- Each team has one row. Its wins, losses, draw-shot total, and missing and credited draw shots are
  those of all its finished games as they're stored now, whether played out, conceded, corrected or
  disputed.
- A forfeit is credited just as Standings says, rounding included. So a team that has a distance in
  some finished game is missing no draw shot for a forfeit that it won.
- The ranks follow all three steps under Standings, including comparing a smaller tied group again.
  A rank is one more than the number of teams ahead, and the rows are in order of rank.
- A team with more wins is always ahead, and among teams level on wins, so is one with a better record
  against the others, whatever the draw shots and credits. Breaking ties never goes on forever.

**Checked at run time, but not proved:**
- Both teams never score in one end. The type of an end refuses that wherever one is read or made.
- The limits in NOTES.md are checked as a request is read or saved.
- Every save checks that two teams have at most one uncanceled game in a pool, that a new pool has a game
  for every two teams, and that a canceled pool has no uncanceled game.

**Only tested:**
- The routes hand the proved code the right things, and save or show its answers. The server is compared
  with plain models of one game, and of a bonspiel of five teams and eight games, in which every row is
  checked after every step. So are the tables of two pools that share teams.
- Adding or moving a single game never double-books a sheet or a team, and a move without `minutes` keeps
  the game's length. Bookings are compared with a plain list of slots.
- Two names are one sheet just as Sheets says, which the proofs of draws and delays take as given. Each
  request that compares sheets is tried with generated spellings, and a stored double booking is opened
  and mended.
- A concession or its confirmation is refused if it has any body but `{}`.
- A pool's pairings, home teams and choice of free sheets are as Pools says, and a pool gets
  `draw_does_not_fit` only if some game finds no time. Draws are compared with a plain model.
- A delay counts `moved` correctly, and is refused only as Delays says. Delays are compared with a plain
  list of slots.
- Teams that share a rank are listed by name.
- A token signs in the right person, is shown only once, and stops working once it's revoked, even during
  a request. Nothing that a caller writes is logged.
- What was acknowledged survives races, crashes and disk faults, and a pool or a delay is saved whole or
  not at all.
- The server works at the largest size. test/run.stet reads the standings of 512 teams and 10,000 games
  from the built server, test/pool.stet draws and cancels a pool of 24 teams among as many games, and
  test/delay.stet delays 10,000 at once.

To run the proofs and the tests, use `stet prove --thorough` and then `stet test --thorough --scripts`.

# Bonspiel draw desk

An HTTP service for one curling tournament. An organizer enters the teams and schedules their games,
one skip enters each end for the other to confirm, and umpires record draw shots, rule on disputes
and correct results. The standings are worked out from the games as they are now.

## Running it

    stet build
    ORGANIZER_TOKENS=olga:change-this-long-secret tmp/main

`ORGANIZER_TOKENS` is a list of `name:token` pairs, with commas between them. The server listens on
`HOST` (127.0.0.1) and `PORT` (8080), and keeps its data in the folder `DATA` (data). If it's called
by a domain name, list that in `HOSTS`.

This plays a game of one end, and has an umpire reverse it:

```sh
call() { curl -s -H "Authorization: Bearer $1" -X "$2" "127.0.0.1:8080$3" ${4:+--json "$4"}; echo; }
field() { python3 -c "import json, sys; print(json.load(sys.stdin)['$1'])"; }

olga=change-this-long-secret
ayr=$(call $olga POST /teams '{"name":"Ayr"}' | field id)
bern=$(call $olga POST /teams '{"name":"Bern"}' | field id)
ann=$(call $olga POST /teams/$ayr/skip '{"name":"Ann"}' | field token)
bo=$(call $olga POST /teams/$bern/skip '{"name":"Bo"}' | field token)
una=$(call $olga POST /umpires '{"name":"Una"}' | field token)
game=/games/$(call $olga POST /games '{"home":"'$ayr'","away":"'$bern'","scheduled_ends":1,
  "slot":{"sheet":"A","starts_at":"2027-03-05T09:00:00Z"}}' | field id)

call $una PUT $game/draw-shots/home '{"cm":42.5}'
call $ann PUT $game/ends/1 '{"home":2,"away":0}'
call $bo POST $game/ends/1/confirm '{"home":2,"away":0}'
call $una PUT $game/card '{"revision":4,"ends":[{"home":0,"away":2}],"conceded_by":null,
  "reason":"Entered under the wrong team."}'
call $bo GET /standings
```

## Routes

| Who | Route | Body, or what it shows |
|-|-|-|
| Anyone signed in | `GET /me`, `/teams`, `/games/:id`, `/standings` | |
| | `GET /games` | By time. `?team=ID` and `?disputed=true` narrow it |
| | `GET /games/:id/history` | Each change, with who made it and when |
| Organizer | `POST /teams`, `PUT /teams/:id` | `{name}` |
| | `DELETE /teams/:id` | |
| | `POST /umpires`, `POST /teams/:id/skip` | `{name}`. The reply has their `token`, which is shown only once |
| | `GET /people`, `DELETE /people/:id` | Lists the umpires and skips, or revokes one's token |
| | `POST /games` | `{home, away, slot, scheduled_ends}`, with 8 ends unless it says |
| | `PUT /games/:id/slot` | A slot is `{sheet, starts_at, minutes}`, with 120 minutes unless it says |
| | `POST /games/:id/cancel` | |
| The game's skips | `PUT /games/:id/ends/:number` | `{home, away}`, the points in that end |
| | `POST /games/:id/ends/:number/confirm` | The same points, from the opposing skip |
| | `POST /games/:id/concession` | |
| | `POST /games/:id/concession/confirm` | From the opposing skip |
| | `DELETE /games/:id/waiting` | Withdraws their own unconfirmed entry |
| | `POST /games/:id/disputes` | `{reason}` |
| Umpire | `PUT /games/:id/card` | `{revision, ends, conceded_by, reason}` replaces the whole card. `revision` is the game's current one, and `conceded_by` is `"home"`, `"away"` or `null` |
| | `POST /games/:id/disputes/:number/ruling` | `{decision}` closes the dispute |
| | `PUT /games/:id/draw-shots/:side` | `{cm}`, for `home` or `away` |

A change to a game replies with the game. Games, history and people come in pages: pass `limit` (up
to 200), and the last page's `next` as `from`. A refusal is `{error, message}`. To retry a write
safely, send an `Idempotency-Key` header. `GET /healthz` needs no token.

## Standings

Only finished games count. Teams are ranked by:

1. Wins.
2. Wins less losses in the games among the teams that are level, so a game that was never played is
   worth more than a loss and less than a win. Teams that are still tied are compared again on just
   their own games, for as long as that separates any.
3. Fewer unrecorded draw shots, and then the lower draw-shot total.

Teams that none of these separates share a rank.

## How sure each rule is

**Proved for every route, and also checked at every save** (src/state.stet, trusting the store and
sign-in):
- A card changes only by an umpire, or by a skip adding exactly what the opposing team's skip entered
  to an unfinished game. A game keeps its teams, and isn't canceled with a score. So only an umpire
  can change an agreed end or result.
- Only an organizer changes the teams, the people or the draw, and only an umpire records a draw shot.
  No game is removed, and nor is a team that has one.
- Each change to a game adds a record with its maker's id, and no record is edited or removed.

**Proved of the functions that decide** (src/card.stet, src/game.stet and src/ranking.stet):
- A conceded game is won by the other team. Any other has a winner just when the scheduled ends have
  been played and one team has more points.
- The end that a skip confirms has the number and the score that they sent. An accepted correction
  leaves the card as the umpire sent it.
- More wins rank higher, and among teams level on wins, so does the better record against each other,
  whatever the draw shots. Draw shots order just the teams that this leaves tied, and those have equal
  records among themselves. The order that comes from comparing a smaller group again is only tested.

**Checked at run time:** both teams never score in one end, which the type of an end refuses wherever
one is read or made; and the limits in NOTES.md.

**Only tested:** that the standings gather the right results and draw shots, and so follow each
correction; what a history record says happened; signing in and revoking; double bookings; disputes;
refusing an end after the game was decided; and what survives races, crashes and disk faults. The
ranking and the scoring are each compared with a plain model, and test/run.stet runs the built server
with 512 teams and 10,000 games.

# Notes

## Open questions about the spec
- **Is the draw-shot total meant for teams that have played different numbers of games?** The spec
  says "total", so it's a plain sum, which favors the team that has played fewer. An average wouldn't.
- **What if an umpire never recorded a distance?** Counting it as 0 would reward the team. So where
  draw shots decide, a team with fewer missing distances goes ahead, and totals are compared after
  that.
- **May spectators read the draw and the standings?** The spec names only people who sign in, so
  every route but the health check needs a token.

## Rules that must always hold
1. Both teams never score in the same end.
2. No score counts on one skip's word. The opposing skip confirms exactly what was entered, or an
   umpire rules on it.
3. Once both skips have agreed to an end or a result, only an umpire can change it.
4. The standings show the results as they are now, with every correction.
5. More wins rank higher. Teams level on wins are ranked by their games against each other, and draw
   shots decide only between teams that those games leave tied.
6. Only an organizer schedules games and hands out tokens, and only an umpire records draw shots.
7. Every change to a game is in its history, with who made it, and nothing that was acknowledged is
   lost or rewritten.

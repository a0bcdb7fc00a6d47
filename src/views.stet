// Games as they're sent to clients.
import json { Json }
import ./card { End, Side }
import ./event { Distance }
import ./game { Dispute, Entry, Game, Status }
import ./slot { Slot }
import ./state { State }

data SideView { team: Text, name: Text, score: Int, draw_shot_cm: Distance? }
SideView is Json { writes_null = true }

type EntryView = end(WaitingEnd) | concession(WaitingConcession)
EntryView is Json { tag = :member("type") }

data WaitingEnd { by: Side, number: Int, score: End }
data WaitingConcession { by: Side }

pub data GameView {
  id: Text,
  revision: Int,
  status: Status,
  pool: Text?,
  slot: Slot,
  home: SideView,
  away: SideView,
  scheduled_ends: Int,
  ends: List<End>,
  waiting: EntryView?,
  conceded_by: Side?,
  winner: Side?,
  open_disputes: List<Dispute>,
}

pub GameView is Json { writes_null = true }

pub fn of_game(state: State, id: Str, game: Game) -> GameView {
  GameView {
    id,
    revision: game.revision,
    status: game.status(),
    pool: game.pool,
    slot: game.slot,
    home: of_side(state, game, :home),
    away: of_side(state, game, :away),
    scheduled_ends: game.card.scheduled_ends,
    ends: game.card.ends,
    waiting: game.waiting.map(entry => of_entry(game, entry)),
    conceded_by: game.card.conceded_by,
    winner: game.card.winner(),
    open_disputes: game.open_disputes,
  }
}

fn of_side(state: State, game: Game, side: Side) -> SideView {
  id = game.team(side)
  team = state.teams.get(id) else panic("a team that has games is never removed")
  SideView {
    team: id,
    name: team.name,
    score: game.card.score(side),
    draw_shot_cm: game.draw_shot(side),
  }
}

fn of_entry(game: Game, entry: Entry) -> EntryView {
  match entry.offer {
    :end(score) => :end(WaitingEnd { by: entry.by, number: game.card.ends.size + 1, score })
    :concession => :concession(WaitingConcession { by: entry.by })
  }
}

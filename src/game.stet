// One game, and what each person may do to it.
import ./card { Card, Side }
import ./slot { Slot }

// `home` and `away` are the teams' ids.
pub data Game { home: Text, away: Text, slot: Slot, card: Card } where home != away

pub fn Game.team(self, side: Side) -> Str {
  if side is :home { @home } else { @away }
}

// One game, and what each person may do to it.
import ./card { Card, Side }
import ./event { Event, Fixture }
import ./refusal { Refusal }
import ./roles { Role }
import ./slot { Slot }

// `home` and `away` are the teams' ids, and `revision` counts the game's events.
pub data Game {
  home: Text,
  away: Text,
  slot: Slot,
  card: Card,
  revision: Int = 1,
  is_canceled: Bool = false,
} where home != away

pub fn Game.new(fixture: Fixture) -> Game {
  card = Card { scheduled_ends: fixture.scheduled_ends }
  Game { home: fixture.home, away: fixture.away, slot: fixture.slot, card }
}

pub fn Game.team(self, side: Side) -> Str {
  if side is :home { @home } else { @away }
}

pub fn Game.is_on_during(self, slot: Slot) -> Bool { not @is_canceled and @slot.overlaps(slot) }

pub type Status = scheduled | in_progress | final | canceled

pub fn Game.status(self) -> Status {
  if @is_canceled { return :canceled }
  if @card.winner() is not none { return :final }
  if @card.ends.is_empty() { :scheduled } else { :in_progress }
}

fn Game.allows(self, role: Role, event: Event) -> Bool {
  match event {
    :scheduled(_) | :moved(_) | :canceled => role is :organizer
  }
}

pub fn Game.apply(edit self, role: Role, event: Event) {
  if not @allows(role, event) { fail Refusal.not_allowed }
  if @is_canceled { fail Refusal.game_canceled }

  match event {
    :scheduled(_) => fail Refusal.already_scheduled
    :moved(slot) => @slot = slot
    :canceled => @cancel()
  }

  @revision += 1
}

// Canceling mustn't be a way for an organizer to erase a score.
fn Game.cancel(edit self) {
  if @status() is not :scheduled { fail Refusal.game_started }
  @is_canceled = true
}

// The things that can happen to a game. An event is both what `Game.apply` is asked to do and what
// the history keeps, so the two can't disagree.
import json { Json }
import unicode
import ./card { End, Ends, ScheduledEnds, Side, usual_ends }
import ./slot { Slot }

pub type Event =
  | scheduled(Fixture)
  | moved(Slot)
  | canceled
  | end_entered(NumberedEnd)
  | end_confirmed(NumberedEnd)
  | conceded
  | concession_confirmed
  | withdrawn
  | corrected(Correction)
  | disputed(Complaint)
  | ruled(Ruling)
  | draw_shot_recorded(DrawShot)
  | draw_shot_removed(RemovedShot)

pub Event is Json { tag = :member("type") }

// A correction counts even if it leaves the card the same.
pub fn Event.writes_card(self) -> Bool {
  self is :end_confirmed(_) | :concession_confirmed | :corrected(_)
}

// `home`, `away` and `pool` are ids.
pub data Fixture {
  home: Text,
  away: Text,
  slot: Slot,
  scheduled_ends: ScheduledEnds = usual_ends,
  pool: Text? = none,
} where home != away, "a team can't play itself"

pub Fixture is Json

// The first end is number 1.
pub data NumberedEnd { number: Int, score: End }

pub type Reason = Text
  where not unicode.trim(it).is_empty() and it.char_count() <= 1_000,
    "must have 1 to 1,000 characters"

// This replaces the whole card. `revision` is the game's when the umpire read it, so that they
// can't overwrite a confirmation or a correction that they haven't seen.
pub data Correction { revision: Int, ends: Ends, conceded_by: Side?, reason: Reason }

pub data Complaint { reason: Reason }
pub Complaint is Json

// `dispute` is the number of the dispute that this closes.
pub data Ruling { dispute: Int, decision: Reason }

// Measured to a tenth of a centimeter. The limit is longer than a sheet.
pub type Centimeters = Decimal(1)
pub type Distance = Centimeters where 0 <= it <= 5_000

pub data DrawShot { side: Side, cm: Distance }
pub data RemovedShot { side: Side }

// One game, and what each person may do to it.
import ./card { Card, End, max_ends, Side }
import ./event { Correction, Distance, DrawShot, Event, Fixture, Reason }
import ./refusal { Refusal }
import ./roles { Role }
import ./slot { Slot }

pub type Offer = end(End) | concession

// What one skip has entered for the other to confirm. Until then, it isn't on the card.
pub data Entry { by: Side, offer: Offer }

// `number` is the revision at which it was raised. A dispute changes no score and stops no play.
pub data Dispute { number: Int, by: Side, reason: Reason }

// `home`, `away` and `pool` are ids, and `revision` counts the game's events.
pub data Game {
  home: Text,
  away: Text,
  slot: Slot,
  card: Card,
  waiting: Entry? = none,
  home_draw_shot: Distance? = none,
  away_draw_shot: Distance? = none,
  open_disputes: List<Dispute> = [],
  revision: Int = 1,
  is_canceled: Bool = false,
  pool: Text? = none,
} where home != away

pub fn Game.new(fixture: Fixture) -> Game {
  card = Card { scheduled_ends: fixture.scheduled_ends }
  Game { home: fixture.home, away: fixture.away, slot: fixture.slot, card, pool: fixture.pool }
}

pub fn Game.fixture(self) -> Fixture {
  // A draw keeps clear of where the game is now, even if it has been moved.
  claim result.home == @home and result.away == @away and result.slot == @slot

  Fixture {
    home: @home,
    away: @away,
    slot: @slot,
    scheduled_ends: @card.scheduled_ends,
    pool: @pool,
  }
}

pub fn Game.team(self, side: Side) -> Str {
  if side is :home { @home } else { @away }
}

pub fn Game.draw_shot(self, side: Side) -> Distance? {
  if side is :home { @home_draw_shot } else { @away_draw_shot }
}

// Returns none unless this is the skip of one of the two teams.
pub fn Game.side_of(self, role: Role) -> Side? {
  :skip(team) = role else return none
  if team == @home { :home } else if team == @away { :away } else { none }
}

pub type Status = scheduled | in_progress | final | canceled

pub fn Game.status(self) -> Status {
  if @is_canceled { return :canceled }
  if @card.winner() is not none { return :final }
  if @card.ends.is_empty() and @waiting is none { :scheduled } else { :in_progress }
}

fn Game.allows(self, role: Role, event: Event) -> Bool {
  match event {
    :scheduled(_) | :moved(_) | :canceled => role is :organizer
    :end_entered(_)
      | :end_confirmed(_)
      | :conceded
      | :concession_confirmed
      | :withdrawn
      | :disputed(_) => @side_of(role) is not none
    :corrected(_) | :ruled(_) | :draw_shot_recorded(_) | :draw_shot_removed(_) => role is :umpire
  }
}

// Whether the game should take this event from this person, as the claims state it.
pub spec fn Game.should_accept(self, role: Role, event: Event, is_stale: Bool) -> Bool {
  side: Side? = if role == :skip(@home) {
    :home
  } else if role == :skip(@away) {
    :away
  } else {
    none
  }

  is_open = side is not none and @card.winner() is none
  may_enter = is_open and @waiting is none
  to_confirm = if is_open and @waiting?.by != side { @waiting?.offer } else { none }
  is_untouched = @card.ends.is_empty() and @card.conceded_by is none and @waiting is none

  not @is_canceled and match event {
    :scheduled(_) => false
    :moved(_) => role is :organizer
    :canceled => role is :organizer and is_untouched and @open_disputes.is_empty()
    :end_entered(end) => may_enter and @card.ends.size + 1 == end.number and end.number <= 100
    :end_confirmed(end) =>
      to_confirm == :end(end.score) and @card.ends.size + 1 == end.number and end.number <= 100
    :conceded => may_enter
    :concession_confirmed => to_confirm == :concession
    :withdrawn => side is not none and @waiting?.by == side
    :corrected(correction) => role is :umpire
      and 1 <= correction.revision <= @revision
      and not is_stale
      and Card { ..@card, ends: correction.ends }.stops_when_decided()
    :disputed(_) => side is not none and @open_disputes.all(dispute => dispute.by != side)
    :ruled(ruling) =>
      role is :umpire and @open_disputes.any(dispute => dispute.number == ruling.dispute)
    :draw_shot_recorded(_) => role is :umpire
    :draw_shot_removed(shot) => role is :umpire
      and if shot.side is :home { @home_draw_shot is not none } else { @away_draw_shot is not none }
  }
}

// `State.rules` says what each event does to the game. `is_stale` says that the event is a
// correction, and that `State.is_stale` is true of the revision that it names.
pub fn Game.apply(edit self, role: Role, event: Event, is_stale: Bool) {
  // The rules would all be kept by a game that refused everything, so this says what it accepts.
  claim succeeds == (old self).should_accept(role, event, is_stale)

  // Nothing but measuring it again or removing it changes a draw shot.
  claim if event is not :draw_shot_recorded(_) | :draw_shot_removed(_) {
    @home_draw_shot == old @home_draw_shot and @away_draw_shot == old @away_draw_shot
  }

  // A card never gets an end after the game was decided.
  claim if (old @card).stops_when_decided() { @card.stops_when_decided() }

  // A result is out of everyone's reach but an umpire's, and so is each end before that.
  claim if role is not :umpire and (old @card).winner() is not none { @card == old @card }
  claim if role is not :umpire {
    @card.ends.size >= (old @card).ends.size
      and @card.ends[..(old @card).ends.size] == (old @card).ends
  }

  // A skip is never taken to confirm a score that they didn't send.
  claim if succeeds and event is :end_confirmed(end) {
    @card.ends == (old @card).ends + [end.score] and @card.ends.size == end.number
  }

  // A corrected card is the one that the umpire sent.
  claim if succeeds and event is :corrected(correction) {
    @card == Card { ..old @card, ends: correction.ends, conceded_by: correction.conceded_by }
  }

  if not @allows(role, event) { fail Refusal.not_allowed }
  if @is_canceled { fail Refusal.game_canceled }

  match event {
    :scheduled(_) => fail Refusal.already_scheduled
    :moved(slot) => @slot = slot
    :canceled => @cancel()
    :end_entered(end) => {
      @check_is_next_end(end.number)
      @enter(@skip_side(role), :end(end.score))
    }
    :end_confirmed(end) => {
      @check_is_next_end(end.number)
      @confirm(@skip_side(role), :end(end.score))
    }
    :conceded => @enter(@skip_side(role), :concession)
    :concession_confirmed => @confirm(@skip_side(role), :concession)
    :withdrawn => @withdraw(@skip_side(role))
    :corrected(correction) => @correct(correction, is_stale)
    :disputed(complaint) => @open_dispute(@skip_side(role), complaint.reason)
    :ruled(ruling) => @close_dispute(ruling.dispute)
    :draw_shot_recorded(shot) => @record_draw_shot(shot)
    :draw_shot_removed(shot) => @remove_draw_shot(shot.side)
  }

  @revision += 1
}

fn Game.skip_side(self, role: Role) -> Side { @side_of(role) else fail Refusal.not_allowed }

// Canceling mustn't be a way for an organizer to erase a score or a dispute.
fn Game.cancel(edit self) {
  if @status() is not :scheduled { fail Refusal.game_started }
  if not @open_disputes.is_empty() { fail Refusal.dispute_open }
  @is_canceled = true
}

fn Game.check_is_next_end(self, number: Int) {
  if @card.winner() is not none { fail Refusal.game_over }
  if 1 <= number <= @card.ends.size { fail Refusal.end_agreed }
  if number != @card.ends.size + 1 { fail Refusal.not_next_end }
  if number > max_ends { fail Refusal.too_many_ends }
}

fn Game.enter(edit self, side: Side, offer: Offer) {
  if @card.winner() is not none { fail Refusal.game_over }
  if @waiting is not none { fail Refusal.entry_waiting }
  @waiting = Entry { by: side, offer }
}

fn Game.confirm(edit self, side: Side, offer: Offer) {
  if @card.winner() is not none { fail Refusal.game_over }
  entry = @waiting else fail Refusal.nothing_waiting
  if entry.by == side { fail Refusal.own_entry }
  if entry.offer != offer { fail Refusal.entry_differs }
  @waiting = none
  match offer {
    :end(score) => @card.ends.push(score)
    :concession => @card.conceded_by = side.other()
  }
}

fn Game.withdraw(edit self, side: Side) {
  entry = @waiting else fail Refusal.nothing_waiting
  if entry.by != side { fail Refusal.not_own_entry }
  @waiting = none
}

// A waiting entry is dropped, even one that the umpire hasn't seen, since it was made for the card
// as it was.
fn Game.correct(edit self, correction: Correction, is_stale: Bool) {
  if is_stale or not (1 <= correction.revision <= @revision) { fail Refusal.stale_revision }
  card = Card { ..@card, ends: correction.ends, conceded_by: correction.conceded_by }
  if not card.stops_when_decided() { fail Refusal.end_after_result }
  @waiting = none
  @card = card
}

fn Game.open_dispute(edit self, side: Side, reason: Reason) {
  if @open_disputes.any(dispute => dispute.by == side) { fail Refusal.dispute_open }
  @open_disputes.push(Dispute { number: @revision + 1, by: side, reason })
}

fn Game.close_dispute(edit self, number: Int) {
  at = @open_disputes.find_where(dispute => dispute.number == number)
    else fail Refusal.dispute_not_open
  _ = @open_disputes.remove(at)
}

fn Game.record_draw_shot(edit self, shot: DrawShot) {
  if shot.side is :home { @home_draw_shot = shot.cm } else { @away_draw_shot = shot.cm }
}

fn Game.remove_draw_shot(edit self, side: Side) {
  if @draw_shot(side) is none { fail Refusal.no_draw_shot }
  if side is :home { @home_draw_shot = none } else { @away_draw_shot = none }
}

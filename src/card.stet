// A game's scorecard, and who has won by it.
import json { Json }

pub type Side = home | away
pub Side is Json

pub fn Side.other(self) -> Side {
  claim result != self

  if self is :home { :away } else { :home }
}

// A team throws eight stones in an end.
pub type Points = Int where 0 <= it <= 8

pub data End { home: Points, away: Points }
  where home == 0 or away == 0, "both teams can't score in the same end"

pub End is Json

pub const max_ends = 100
pub const usual_ends = 8

pub type ScheduledEnds = Int where 1 <= it <= 20
pub type Ends = List<End> where it.size <= max_ends

// What the skips have agreed on, or an umpire has ruled.
pub data Card { scheduled_ends: ScheduledEnds, ends: Ends = [], conceded_by: Side? = none }

spec fn points_of(ends: [End], side: Side) -> Int {
  if side is :home { ends.sum(end => end.home) } else { ends.sum(end => end.away) }
}

pub fn Card.score(self, side: Side) -> Int {
  claim result == points_of(@ends, side)

  @ends.sum(end => if side is :home { end.home } else { end.away })
}

// How far the home team is ahead.
fn lead(ends: [End]) -> Int {
  ends.sum(end => Int(end.home)) - ends.sum(end => Int(end.away))
}

// Returns none until the game is over. Teams that are level after the scheduled ends play extra
// ones, so there are no draws.
pub fn Card.winner(self) -> Side? {
  claim every side: Side {
    (result == side)
      == if @conceded_by is some(conceder) {
        conceder != side
      } else {
        @ends.size >= @scheduled_ends and points_of(@ends, side) > points_of(@ends, side.other())
      }
  }

  if @conceded_by is some(side) { return side.other() }
  if @ends.size < @scheduled_ends { return none }
  home_lead = lead(@ends)
  if home_lead > 0 { :home } else if home_lead < 0 { :away } else { none }
}

pub fn Card.is_forfeit(self) -> Bool { @conceded_by is not none and @ends.is_empty() }

// Whether every extra end was played with the teams level.
pub fn Card.stops_when_decided(self) -> Bool {
  claim result == every played in @scheduled_ends..@ends.size {
    points_of(@ends[..played], :home) == points_of(@ends[..played], :away)
  }

  every played in @scheduled_ends..@ends.size { lead(@ends[..played]) == 0 }
}

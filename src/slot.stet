// Where and when a game is played.
import json { Json }
import unicode

pub type Sheet = Text
  where not unicode.trim(it).is_empty() and it.char_count() <= 40, "must have 1 to 40 characters"

// Two names are of one sheet if they have the same key. Invisible characters go first, since one
// may be inside a run of spaces, or between a letter and its accent.
pub fn key_of_sheet(sheet: Str) -> Text {
  visible = unicode.split_where(sheet, unicode.is_default_ignorable).join("")
  unicode.name_key(unicode.words(visible).join(" "))
}

pub const max_minutes = 1_440
pub const usual_minutes = 120

pub type Minutes = Int where 1 <= it <= max_minutes

pub data Slot { sheet: Sheet, starts_at: Moment, minutes: Minutes = usual_minutes }
pub Slot is Json

pub fn Slot.sheet_key(self) -> Text { key_of_sheet(@sheet) }

pub fn Slot.ends_at(self) -> Moment { @starts_at + 1m * @minutes }

// Whether the slot is in use at this time. It's in plain numbers, which are never clamped.
spec fn Slot.is_taken_at(self, time: Moment) -> Bool {
  0 <= time.micros() - @starts_at.micros() < @minutes * 60_000_000
}

// A game may start at the moment that another ends.
pub fn Slot.overlaps(self, other: Slot) -> Bool {
  claim result == (@is_taken_at(other.starts_at) or other.is_taken_at(@starts_at))

  // Two games that would be on the ice at once are never taken to be apart.
  claim every time: Moment {
    if @is_taken_at(time) and other.is_taken_at(time) { result }
  }

  // A time plus a length can be clamped, but the gap between two times is exact.
  -1m * other.minutes < other.starts_at - @starts_at < 1m * @minutes
}

// The reasons why a game refuses an event. A case's name is the error code that the client gets.
import error

pub type Refusal =
  | not_allowed
  | already_scheduled
  | game_canceled
  | game_started
  | game_over
  | end_agreed
  | not_next_end
  | too_many_ends
  | entry_waiting
  | nothing_waiting
  | own_entry
  | not_own_entry
  | entry_differs
  | stale_revision
  | end_after_result
  | dispute_open
  | dispute_not_open
  | no_draw_shot

pub fn Refusal.error(self) -> error.Error {
  error.new(if self is :not_allowed { 403 } else { 409 }, @message(), code: "{self}")
}

fn Refusal.message(self) -> error.Sentence {
  match self {
    :not_allowed => "Your role doesn't allow that in this game."
    :already_scheduled => "The game has already been scheduled."
    :game_canceled => "The game has been canceled."
    :game_started => "The game has started."
    :game_over => "The game is over, and only an umpire can change its result."
    :end_agreed => "That end is settled, and only an umpire can change it."
    :not_next_end => "Ends are entered in order."
    :too_many_ends => "The card is full."
    :entry_waiting => "An entry is waiting to be confirmed or withdrawn."
    :nothing_waiting => "No entry is waiting."
    :own_entry => "The opposing skip has to confirm your entry."
    :not_own_entry => "Only the skip who made an entry can withdraw it."
    :entry_differs => "That isn't the entry that is waiting."
    :stale_revision => "The game isn't at that revision. Read it again."
    :end_after_result => "The card has an extra end after the game was decided."
    :dispute_open => "An umpire has to rule on the open dispute first."
    :dispute_not_open => "No open dispute has that number."
    :no_draw_shot => "That side has no draw shot in this game."
  }
}

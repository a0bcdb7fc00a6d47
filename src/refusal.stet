// The reasons why a game refuses an event. A case's name is the error code that the client gets.
import error

pub type Refusal = not_allowed | already_scheduled | game_canceled | game_started

pub fn Refusal.error(self) -> error.Error {
  error.new(if self is :not_allowed { 403 } else { 409 }, @message(), code: "{self}")
}

fn Refusal.message(self) -> error.Sentence {
  match self {
    :not_allowed => "Your role doesn't allow that in this game."
    :already_scheduled => "The game has already been scheduled."
    :game_canceled => "The game has been canceled."
    :game_started => "The game has started."
  }
}

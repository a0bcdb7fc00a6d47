// What the scripts share.
import exec
import json { Json }
import settings

pub const organizer_token: Literal = "olga-0123456789abcdef"

pub data Made { id: Text }
pub Made is Json

pub data Listed<T> { items: List<T> }
pub Listed<T: Json> is Json

// Starts the server, and waits until it says that it's ready.
pub fn start() -> exec.Child {
  program = settings.program("PROGRAM") else panic("PROGRAM isn't set")
  options = exec.Start {
    output: :pipe,
    error: :inherit,
    settings: [exec.EnvVar { name: "ORGANIZER_TOKENS", value: "olga:{organizer_token}" }],
    overrides: exec.any_environment(),
  }

  :started(server) = exec.start(program, options) else panic("the server didn't start")
  if Exec.stream(server, :output)?.next() is none { panic("the server didn't start") }
  server
}

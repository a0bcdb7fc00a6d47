// What the scripts share.
import exec
import json { Json }
import settings
import web

const organizer_token: Literal = "olga-0123456789abcdef"

pub data Made { id: Text }
pub Made is Json

pub data Listed<T> { items: List<T> }
pub Listed<T: Json> is Json

pub fn at_minute(minute: Int) -> Moment { Moment.epoch() + 1m * minute }

// Starts the server, and waits until it says that it's ready.
pub fn start() -> exec.Child {
  program = settings.program("PROGRAM") else panic("PROGRAM isn't set")
  options = exec.Start {
    output: :pipe,
    error: :inherit,
    settings: [exec.EnvVar { name: "ORGANIZER_TOKENS", value: "olga:{organizer_token}" }],
    overrides: exec.any_environment(),
  }

  :started(server) = exec.start(program, options) else panic("the server didn't start")
  if Exec.stream(server, :output)?.next() is none { panic("the server didn't start") }
  server
}

pub fn kill_and_restart(take server: exec.Child) -> exec.Child {
  _ = exec.stop(server, :kill, 0s)
  start()
}

pub fn stop(take server: exec.Child) {
  if exec.stop(server, :term, 10s) is not :exited(0) { panic("the server didn't stop cleanly") }
}

pub fn sign_in(token: Str) -> web.Client {
  url = settings.url("URL") else panic("URL isn't set")
  web.Client { site: web.site(url), auth: web.bearer_from_secret(token, url) }
}

pub fn sign_in_as_organizer() -> web.Client { sign_in(organizer_token) }

// Enters teams that are named by their numbers, and returns their ids.
pub fn add_teams(organizer: web.Client, count: Size) -> List<Text> {
  List.filled_by(count, number => {
    organizer.post_json<Made>("/teams", json.object().put("name", "{number}").finish()).id
  })
}

// Runs the built server with real sockets and files.
import exec
import json { Json }
import settings
import web

const organizer_token: Literal = "olga-0123456789abcdef"

data Made is Json { id: Text }

// Starts the server, and waits until it says that it's ready.
fn start() -> exec.Child {
  program = settings.program("PROGRAM") else panic("PROGRAM isn't set")
  options = exec.Start {
    output: :pipe,
    error: :inherit,
    settings: [exec.EnvVar { name: "ORGANIZER_TOKENS", value: "olga:{organizer_token}" }],
    overrides: exec.any_environment(),
  }

  :started(server) = exec.start(program, options) else panic("the server didn't start")
  if Exec.stream(server, :output)?.next() is none { panic("the server didn't start") }
  server
}

fn main() {
  url = settings.url("URL") else panic("URL isn't set")
  server = start()
  organizer = web.Client { site: web.site(url), auth: web.bearer_from_secret(organizer_token, url) }
  _ = organizer.post_json<Made>("/teams", `{"name":"Ayr"}`)
  if exec.stop(server, :term, 10s) is not :exited(0) { panic("the server didn't stop cleanly") }
}

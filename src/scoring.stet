// The routes by which the two skips keep the score.
import error
import json { Json }
import server/http { Request, Response, SignedIn }
import server/verbs { Verbs }
import ./card { End }
import ./changes
import ./event { NumberedEnd }

pub fn add_routes(edit router: http.Router<Text>) {
  router.write("PUT /games/:id/ends/:number", enter_end)
  router.write("POST /games/:id/ends/:number/confirm", confirm_end)
  router.write("POST /games/:id/concession", concede)
  router.write("POST /games/:id/concession/confirm", confirm_concession)
  router.write("DELETE /games/:id/waiting", withdraw)
}

fn enter_end(
  caller: SignedIn<Text>,
  request: Request,
  id: Str,
  number: Int,
  score: End,
) -> Response {
  changes.submit(caller, request, id, :end_entered(NumberedEnd { number, score }))
}

// The skip sends the score that they saw, since the entry may have been replaced meanwhile.
fn confirm_end(
  caller: SignedIn<Text>,
  request: Request,
  id: Str,
  number: Int,
  score: End,
) -> Response {
  changes.submit(caller, request, id, :end_confirmed(NumberedEnd { number, score }))
}

fn concede(caller: SignedIn<Text>, request: Request, id: Str, body: http.Body) -> Response {
  check_says_nothing(body)
  changes.submit(caller, request, id, :conceded)
}

fn confirm_concession(
  caller: SignedIn<Text>,
  request: Request,
  id: Str,
  body: http.Body,
) -> Response {
  check_says_nothing(body)
  changes.submit(caller, request, id, :concession_confirmed)
}

data EmptyObject is Json {}

// A skip concedes only for their own team, so a body that might name the other can't be ignored.
fn check_says_nothing(body: http.Body) {
  if body.bytes.is_empty() { return }
  _ = json.decode_strict<EmptyObject>(body.bytes) catch _ {
    fail error.bad_request("Send no body, or an empty object. A skip concedes for their own team.")
  }
}

fn withdraw(caller: SignedIn<Text>, request: Request, id: Str) -> Response {
  changes.submit(caller, request, id, :withdrawn)
}

// The routes by which a skip calls for an umpire, and the umpire answers.
import json { Json }
import server/http { Request, Response, SignedIn }
import server/verbs { Verbs }
import ./changes
import ./event { Complaint, Reason, Ruling }

pub fn add_routes(edit router: http.Router<Text>) {
  router.write("POST /games/:id/disputes", raise)
  router.write("POST /games/:id/disputes/:number/ruling", rule_on)
}

fn raise(caller: SignedIn<Text>, request: Request, id: Str, complaint: Complaint) -> Response {
  changes.submit(caller, request, id, :disputed(complaint))
}

data NewRuling is Json { decision: Reason }

fn rule_on(
  caller: SignedIn<Text>,
  request: Request,
  id: Str,
  number: Int,
  new: NewRuling,
) -> Response {
  changes.submit(caller, request, id, :ruled(Ruling { dispute: number, decision: new.decision }))
}

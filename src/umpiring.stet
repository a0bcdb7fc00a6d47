// The routes by which umpires correct games and record or remove draw shots.
import error
import json { Json }
import server/http { Request, Response, SignedIn }
import server/verbs { Verbs }
import ./card { Ends, Side }
import ./changes
import ./event { Correction, Distance, DrawShot, Reason, RemovedShot }

pub fn add_routes(edit router: http.Router<Text>) {
  router.write("PUT /games/:id/card", correct)
  router.write("PUT /games/:id/draw-shots/:side", record_draw_shot)
  router.write("DELETE /games/:id/draw-shots/:side", remove_draw_shot)
}

// `conceded_by` has to be sent, so that leaving it out can't undo a concession by accident.
data NewCard is Json { revision: Int, ends: Ends, conceded_by: Side??, reason: Reason }

fn correct(caller: SignedIn<Text>, request: Request, id: Str, new: NewCard) -> Response {
  conceded_by = error.check_field("conceded_by", new.conceded_by, "is needed, but may be null")
  correction = Correction {
    revision: new.revision,
    ends: new.ends,
    conceded_by,
    reason: new.reason,
  }

  changes.submit(caller, request, id, :corrected(correction))
}

data Measurement is Json { cm: Distance }

fn record_draw_shot(
  caller: SignedIn<Text>,
  request: Request,
  id: Str,
  side: Side,
  measured: Measurement,
) -> Response {
  changes.submit(caller, request, id, :draw_shot_recorded(DrawShot { side, cm: measured.cm }))
}

fn remove_draw_shot(caller: SignedIn<Text>, request: Request, id: Str, side: Side) -> Response {
  changes.submit(caller, request, id, :draw_shot_removed(RemovedShot { side }))
}

// Who is calling, and which routes they may use. Whoever is signed in may read everything about the
// teams and the games.
import codec
import error
import server/auth
import server/config
import server/http
import server/saved_state { Tx }
import server/verbs
import ./state { database, organizer_level, State }

// Organizers' tokens come from a setting, so that a new server has someone to set it up. They issue
// everyone else's.
pub fn sign_in(organizers: config.Tokens, request: http.SignInRequest) -> auth.SignIn<Text> {
  if auth.verify_token(request.bearer(), organizers) is some(proof) {
    return auth.by_proof(proof, organizer_level)
  }

  auth.by_hash(request.bearer(), hash => {
    (id, _) =
      database.state().people.find(it => it.token_hash, codec.hex(hash)) else return :unknown
    :found(id, 0)
  })
}

pub type Organizer = verbs.HasRole<Text, organizer_level>

// A handler's `Organizer` turns others away before their request is read. A change calls this too,
// since the store's rules go by the role in `tx`.
pub fn check_organizer(tx: Tx) {
  if tx.role != organizer_level { fail error.forbidden() }
}

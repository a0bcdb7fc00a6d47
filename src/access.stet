// Who is calling, and which routes they may use.
import server/auth
import server/config
import server/http
import server/verbs
import ./state { organizer_level }

// Organizers' tokens come from a setting, so that a new server has someone to set it up.
pub fn sign_in(organizers: config.Tokens, request: http.SignInRequest) -> auth.SignIn<Text> {
  auth.by_proof(auth.verify_token(request.bearer(), organizers), organizer_level)
}

pub type Organizer = verbs.HasRole<Text, organizer_level>

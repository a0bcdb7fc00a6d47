// The routes for the teams that are entered in the bonspiel.
import error
import json { Json }
import server/http { Created, Reply, Request, Response }
import server/verbs { Verbs }
import ./access { Organizer }
import ./state { database, Name, Team }

pub fn add_routes(edit router: http.Router<Text>) { router.write("POST /teams", add_team) }

data NewTeam is Json { name: Name }
data TeamView is Json { id: Text, name: Text }

fn add_team(organizer: Organizer, request: Request, new: NewTeam) -> Response {
  database.write(request, organizer.caller, (state, tx) => {
    (id, team) = (tx.new_id(), Team { name: new.name })
    if state.teams.has_conflict(id, team) {
      fail error.conflict("Another team has that name.", code: "name_taken")
    }

    state.teams.insert(id, team)
    Created(TeamView { id, name: new.name }).respond()
  })
}

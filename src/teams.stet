// The routes for the teams that are entered in the bonspiel.
import error
import json { Json }
import server/http { Created, Reply, Request, Response, SignedIn }
import server/verbs { Verbs }
import ./access { Organizer }
import ./state { database, Name, State, Team }

pub fn add_routes(edit router: http.Router<Text>) {
  router.read("GET /teams", list_teams)
  router.write("POST /teams", add_team)
  router.write("PUT /teams/:id", rename_team)
  router.write("DELETE /teams/:id", remove_team)
}

pub data TeamView { id: Text, name: Text }
pub TeamView is Json

data TeamList is Json { items: List<TeamView> }

fn list_teams(_: SignedIn<Text>, request: Request) -> TeamList {
  database.read(request, state => TeamList {
    items: state.teams
      .all_by(it => it.name)
      .to_list()
      .map(((id, team)) => TeamView { id, name: team.name }),
  })
}

data Named is Json { name: Name }

fn add_team(organizer: Organizer, request: Request, named: Named) -> Response {
  database.write(request, organizer.caller, (state, tx) => {
    access.check_organizer(tx)
    Created(save_team(edit state, tx.new_id(), named.name)).respond()
  })
}

fn rename_team(organizer: Organizer, request: Request, id: Str, named: Named) -> Response {
  database.write(request, organizer.caller, (state, tx) => {
    access.check_organizer(tx)
    if not state.teams.has(id) { fail error.not_found() }
    http.json_of(200, save_team(edit state, id, named.name))
  })
}

fn save_team(edit state: State, id: Str, name: Name) -> TeamView {
  team = Team { name }
  if state.teams.has_conflict(id, team) {
    fail error.conflict("Another team has that name.", code: "name_taken")
  }

  state.teams.put(id, team)
  TeamView { id, name }
}

// The team's skip goes with it.
fn remove_team(organizer: Organizer, request: Request, id: Str) -> Response {
  database.write(request, organizer.caller, (state, tx) => {
    access.check_organizer(tx)
    if not state.teams.has(id) { fail error.not_found() }
    if state.games.count_by(it => it.team, id) > 0 {
      fail error.conflict("The team has games.", code: "has_games")
    }

    if state.people.find(it => it.team, id) is some((skip, _)) { state.people.remove(skip) }
    state.teams.remove(id)
    tx.log_after_commit("removed team {id}")
    http.empty(204)
  })
}

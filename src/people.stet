// The routes by which an organizer gives umpires and skips their tokens, and takes them away.
import codec
import error
import json { Json }
import server/auth
import server/http { Created, Reply, Request, Response, SignedIn }
import server/verbs { Verbs }
import ./access { Organizer }
import ./paging { Page, Wanted }
import ./roles { Actor, Role }
import ./state { database, Name, Person, State }

pub fn add_routes(edit router: http.Router<Text>) {
  router.read("GET /me", show_caller)
  router.read("GET /people", list_people)
  router.write("POST /umpires", add_umpire)
  router.write("POST /teams/:id/skip", add_skip)
  router.write("DELETE /people/:id", remove_person)
}

pub data PersonView { id: Text, name: Text, role: Text, team: Text? }
pub PersonView is Json

pub fn view(actor: Actor) -> PersonView {
  PersonView { id: actor.id, name: actor.name, role: actor.role.name(), team: actor.role.team() }
}

fn show_caller(caller: SignedIn<Text>) -> PersonView {
  view(database.state().actor(caller.id, caller.role))
}

fn list_people(_: Organizer, request: Request, wanted: Wanted) -> Page<PersonView> {
  database.read(request, state => {
    page = state.people.all().page(wanted.from, wanted.limit, (id, person) => {
      view(Actor { id, name: person.name, role: person.role })
    })

    Page { items: page.items, next: page.next }
  })
}

data NewPerson is Json { name: Name }

fn add_umpire(organizer: Organizer, request: Request, new: NewPerson) -> Response {
  database.write(request, organizer.caller, (state, tx) => {
    access.check_organizer(tx)
    issue_token(edit state, tx.new_id(), new.name, :umpire)
  })
}

fn add_skip(organizer: Organizer, request: Request, id: Str, new: NewPerson) -> Response {
  database.write(request, organizer.caller, (state, tx) => {
    access.check_organizer(tx)
    if not state.teams.has(id) { fail error.not_found() }
    if state.people.count_by(it => it.team, id) > 0 {
      fail error.conflict("The team already has a skip.", code: "has_skip")
    }

    issue_token(edit state, tx.new_id(), new.name, :skip(id))
  })
}

// Only the token's hash is saved, so this response is the one place where it's shown.
fn issue_token(edit state: State, id: Str, name: Name, role: Role) -> Response {
  token = auth.new_token()
  state.people.insert(id, Person { name, role, token_hash: codec.hex(token.hash) })
  Created(view(Actor { id, name, role })).respond().with_token("token", token)
}

fn remove_person(organizer: Organizer, request: Request, id: Str) -> Response {
  database.write(request, organizer.caller, (state, tx) => {
    access.check_organizer(tx)
    if not state.people.has(id) { fail error.not_found() }
    state.people.remove(id)
    tx.log_after_commit("removed person {id}")  // Restoring a backup would bring their token back.
    http.empty(204)
  })
}

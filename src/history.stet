// The route that shows a game's history.
import error
import json { Json }
import server/http { Request, SignedIn }
import server/verbs { Verbs }
import ./event { Event }
import ./paging { Page, Wanted }
import ./people { PersonView }
import ./state { database }

pub fn add_routes(edit router: http.Router<Text>) {
  router.read("GET /games/:id/history", list_history)
}

data RecordView is Json { revision: Int, at: Moment, by: PersonView, event: Event }

fn list_history(_: SignedIn<Text>, request: Request, id: Str, wanted: Wanted) -> Page<RecordView> {
  database.read(request, state => {
    if not state.games.has(id) { fail error.not_found() }
    page = state.history.all().under(id).page(wanted.from, wanted.limit, ((_, revision), row) => {
      RecordView { revision, at: row.at, by: people.view(row.by), event: row.event }
    })

    Page { items: page.items, next: page.next }
  })
}

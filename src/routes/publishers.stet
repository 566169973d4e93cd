// The papers and agencies that the aggregator deals with.
import error
import json { Json }
import server/http { Created, Reply, Request, Response, SignedIn, Staff }
import server/verbs { Verbs }
import ./paging { Paging }
import ../access
import ../state { database, Kind, Name, Publisher, PublisherId }

pub fn add_routes(edit router: http.Router<Text>) {
  router.write("POST /publishers", add)
  router.read("GET /publishers", list)
  router.read("GET /publishers/:id", show)
}

data PublisherView { id: Text, name: Text, kind: Kind }
PublisherView is Json { writes_null = true }

fn view(id: Str, publisher: Publisher) -> PublisherView {
  PublisherView { id, name: publisher.name, kind: publisher.kind }
}

data NewPublisher is Json { id: PublisherId, name: Name, kind: Kind }

fn add(admin: Staff<Text>, request: Request, new: NewPublisher) -> Response {
  database.write(request, admin, (state, _) => {
    if state.publishers.has(new.id) { fail error.conflict("that id is in use", code: "taken") }
    publisher = Publisher { name: new.name, kind: new.kind }
    state.publishers.insert(new.id, publisher)
    Created(view(new.id, publisher)).respond()
  })
}

data PublisherList { publishers: List<PublisherView>, next: Text? }
PublisherList is Json { writes_null = true }

fn list(caller: SignedIn<Text>, request: Request, paging: Paging) -> PublisherList {
  database.read(request, state => {
    access.permit_read(state, caller, :use_newsroom)
    page = state.publishers.all().page(paging.from, paging.limit, (id, row) => view(id, row))
    PublisherList { publishers: page.items, next: page.next }
  })
}

fn show(caller: SignedIn<Text>, request: Request, id: Str) -> PublisherView {
  database.read(request, state => {
    access.permit_read(state, caller, :see_publisher(id))
    view(id, error.found(state.publishers.get(id)))
  })
}

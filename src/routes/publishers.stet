// The papers and agencies that the aggregator deals with, and their agreements.
import error
import json { Json }
import server/http { Created, Reply, Request, Response, SignedIn, Staff }
import server/verbs { Verbs }
import ./paging { Paging }
import ../access
import ../reviews
import ../state { database, Kind, Name, Publisher, PublisherId, State }
import ../terms { Terms }
import ../changes
import ../background

pub fn add_routes(edit router: http.Router<Text>) {
  router.write("POST /publishers", add)
  router.read("GET /publishers", list)
  router.read("GET /publishers/:id", show)
  router.write("DELETE /publishers/:id/agreement", withdraw)

  // allow(mass-assignment): a publisher is meant to set every one of its terms
  router.write("PUT /publishers/:id/agreement", grant)
}

data PublisherView { id: Text, name: Text, kind: Kind, agreement: Terms? }
PublisherView is Json { writes_null = true }

fn view(state: State, id: Str, publisher: Publisher) -> PublisherView {
  PublisherView {
    id,
    name: publisher.name,
    kind: publisher.kind,
    agreement: state.agreements.get(id),
  }
}

data NewPublisher is Json { id: PublisherId, name: Name, kind: Kind }

fn add(admin: Staff<Text>, request: Request, new: NewPublisher) -> Response {
  database.write(request, admin, (state, _) => {
    if state.publishers.has(new.id) { fail error.conflict("that id is in use", code: "taken") }
    publisher = Publisher { name: new.name, kind: new.kind }
    state.publishers.insert(new.id, publisher)
    Created(view(state, new.id, publisher)).respond()
  })
}

data PublisherList { publishers: List<PublisherView>, next: Text? }
PublisherList is Json { writes_null = true }

fn list(caller: SignedIn<Text>, request: Request, paging: Paging) -> PublisherList {
  database.read(request, state => {
    access.permit_read(state, caller, :use_newsroom)
    page = state.publishers.all().page(paging.from, paging.limit, (id, row) => view(state, id, row))
    PublisherList { publishers: page.items, next: page.next }
  })
}

fn show(caller: SignedIn<Text>, request: Request, id: Str) -> PublisherView {
  database.read(request, state => {
    access.permit_read(state, caller, :see_publisher(id))
    view(state, id, error.found(state.publishers.get(id)))
  })
}

fn grant(caller: SignedIn<Text>, request: Request, id: Str, terms: Terms) -> Response {
  set_agreement(caller, request, id, terms)
}

fn withdraw(caller: SignedIn<Text>, request: Request, id: Str) -> Response {
  set_agreement(caller, request, id, none)
}

fn set_agreement(caller: SignedIn<Text>, request: Request, id: Str, agreement: Terms?) -> Response {
  response = database.write(request, caller, (state, tx) => {
    access.permit_change(state, tx, :set_agreement(id))
    publisher = error.found(state.publishers.get(id))
    tx.allow_when_full()  // A publisher has to be able to withdraw even then.
    changes.set_agreement(edit state, id, agreement, tx.now)
    http.json_of(200, view(state, id, publisher))
  })

  // So that the replacements are usually there by the time of the response.
  background.wait_for_reviews(Clock.monotonic() + background.longest_wait)
  response
}

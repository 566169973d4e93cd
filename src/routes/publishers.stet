// The papers and agencies that the aggregator deals with.
import error
import json { Json }
import server/http { Created, Reply, Request, Response, Staff }
import server/verbs { Verbs }
import ../state { database, Kind, Name, Publisher, PublisherId }

pub fn add_routes(edit router: http.Router<Text>) { router.write("POST /publishers", add) }

data PublisherView { id: Text, name: Text, kind: Kind }
PublisherView is Json { writes_null = true }

fn view(id: Str, publisher: Publisher) -> PublisherView {
  PublisherView { id, name: publisher.name, kind: publisher.kind }
}

data NewPublisher is Json { id: PublisherId, name: Name, kind: Kind }

fn add(admin: Staff<Text>, request: Request, new: NewPublisher) -> Response {
  database.write(request, admin, (state, _) => {
    if state.publishers.has(new.id) { fail error.conflict("that id is in use", code: "taken") }
    publisher = Publisher { name: new.name, kind: new.kind }
    state.publishers.insert(new.id, publisher)
    Created(view(new.id, publisher)).respond()
  })
}

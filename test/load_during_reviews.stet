// Loads a copy into the built server just after a paper withdraws under 2,000 passes. Another
// paper's passes use up its allowance, and have to keep it.
import json { Json }
import tasks
import web
import ./built { Pass, add_publisher, ask, delete, issue_many, load, newest_once, with_server }

data Row is Json { id: Text }
data Credit is Json { publisher: Text }
data Entry { cause: Text }
data Outcome { id: Text, status: Text, history: List<Entry> }
data Page is Json { passes: List<Outcome>, next: Text? }

fn set_terms(api: web.Client, publisher: Str, article_words: Int, delay: Duration) {
  terms = json.object()
    .put("excerpt_words", 40)
    .put("article_words", article_words)
    .put("delay_seconds", delay.seconds())
    .put("display_seconds", 86_400)
  _ = api.request("/publishers/{publisher}/agreement", web.Request {
    method: "PUT",
    body: :json(terms.finish()),
  })
}

fn load_credited(api: web.Client, publisher: Str, text: Str, age: Duration) -> Text {
  body = json.object()
    .put("publisher", publisher)
    .put("title", "خبر")
    .put("url", "https://{publisher}.example/1")
    .put("published_at", "{Clock.now() - age}")
    .put("text", text)
    .put("credits", [Credit { publisher: "mena" }])
  api.post_json<Row>("/articles", body.finish()).id
}

fn main() { with_server(run) }

fn run(api: web.Client) {
  add_publisher(api, "mena", "agency")
  for id in ["nile", "delta", "wadi"] { add_publisher(api, id, "paper") }
  set_terms(api, "delta", 1_000, 0s)
  set_terms(api, "wadi", 1_000, 1h)
  report = List.filled_by(40, i => "خب{"ر".repeat(i + 1)}").join(" ")
  (nile, delta) = (load_credited(api, "nile", report, 10m), load_credited(api, "delta", report, 5m))
  deltas = List.filled_by(100, _ => api.post_json<Pass>("/passes", ask(delta, 10)).id)
  issue_many(api, 2_000, ask(nile, 10))

  _ = tasks.map_index(2, i => if i == 0 {
    delete(api, "/publishers/nile/agreement")
  } else {
    _ = tasks.sleep(10ms)
    _ = load(api, "wadi", report)
  })

  _ = newest_once(api, "ended")
  var from: Text? = ""
  while from is some(cursor) {
    page = api.get_json<Page>("/passes?limit=200&from={cursor}")
    for Outcome { id, status, history } in page.passes {
      outcome = "{status} after {history.map(entry => entry.cause).join(", ")}"
      expected = if deltas.has(id) {
        "live after requested"
      } else {
        "ended after requested, agreement_changed"
      }

      if outcome != expected { panic("a pass is {outcome}, and not {expected}") }
    }

    from = page.next
  }
}

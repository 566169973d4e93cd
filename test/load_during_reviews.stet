// Loads a copy into the built server just after a paper withdraws under 2,000 passes. Another
// paper's passes use up its allowance, and have to keep it.
import tasks
import web
import ./built {
  Page, Pass, Terms, add_publisher, ask, ask_many, load, newest_once, with_server, withdraw,
}

fn main() { with_server(run) }

fn run(api: web.Client) {
  add_publisher(api, "mena", "agency")
  add_publisher(api, "nile", "paper")
  limited = Terms { excerpt_words: 40, article_words: 1_000, display_seconds: 86_400 }
  add_publisher(api, "delta", "paper", limited)
  add_publisher(api, "wadi", "paper", Terms { ..limited, delay_seconds: 3_600 })
  report = List.filled_by(40, i => "خب{"ر".repeat(i + 1)}").join(" ")
  nile = load(api, "nile", report, 10m, credits: ["mena"])
  delta = load(api, "delta", report, 5m, credits: ["mena"])
  deltas = List.filled_by(100, _ => ask(api, delta, 10).id)
  ask_many(api, 2_000, nile, 10)

  _ = tasks.map_index(2, i => if i == 0 {
    withdraw(api, "nile")
  } else {
    _ = tasks.sleep(10ms)
    _ = load(api, "wadi", report)
  })

  _ = newest_once(api, "ended")
  var from: Text? = ""
  while from is some(cursor) {
    page = api.get_json<Page>("/passes?limit=200&from={cursor}")
    for Pass { id, status, history, .. } in page.passes {
      outcome = "{status} after {history.map(entry => entry.cause).join(", ")}"
      expected = if deltas.has(id) {
        "live after requested"
      } else {
        "ended after requested, agreement_changed"
      }

      if outcome != expected { panic("a pass is {outcome}, and not {expected}") }
    }

    from = page.next
  }
}

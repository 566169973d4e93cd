// Loads 500 reports of 400 words with their edited copies. A paper then withdraws under 1,000
// passes that follow edits, which all have to be settled within 5 s. README.md says how to run it.
import random
import web
import ../test/built { ask, in_time, newest_once, numbered, read_pass, with_server, withdraw }
import ../test/syndicates { add_publishers, syndicate }

fn main() { with_server(run) }

fn run(api: web.Client) {
  add_publishers(api)
  var rng = random.new(1), ids = List<Text>()
  for report in 0..500 {
    article = syndicate(api, numbered("خبر{report}و", 400), edit rng)
    for from_word in [0, 200] {
      ids.push(ask(api, article, 30, from_word, follow_edits: true).id)
    }
  }

  in_time(5s, "settling the passes", () => {
    withdraw(api, "paper-0")
    _ = newest_once(api, "live")
  })

  var words = 0
  for id in ids {
    excerpt = read_pass(api, id).excerpt else panic("a pass wasn't replaced")
    if excerpt.source.id == "paper-0" { panic("a pass wasn't moved") }
    words += excerpt.words
  }

  if words < 29 * ids.size { panic("they show only {words} words") }
}

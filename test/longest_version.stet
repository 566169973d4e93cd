// Asks the built server for the longest pass that follows edits, on the longest article, and then
// has it replaced. It also loads a table of 50,000 digits, where any three match in many places.
import random
import web
import ./built { ask, load, newest_once, numbered, with_server, withdraw }
import ./syndicates { add_publishers, syndicate }

fn main() { with_server(run) }

fn run(api: web.Client) {
  add_publishers(api)
  var rng = random.new(1)
  article = syndicate(api, numbered("ك", 24_000), edit rng)
  pass = ask(api, article, 1_000, from_word: 10_000, follow_edits: true)
  if pass.excerpt?.words != some(1_000) { panic("it was cut") }

  withdraw(api, "paper-0")
  excerpt = newest_once(api, "live").excerpt else panic("no excerpt")
  if excerpt.source.id == "paper-0" or not (950 <= excerpt.words <= 1_000) {
    panic("it has {excerpt.words} words from {excerpt.source.id}")
  }

  _ = load(api, "paper-1", List.filled_by(50_000, _ => "{rng.below(10)}").join(" "))
}

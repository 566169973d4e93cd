// Loads and removes an agency's short report in the built server, under passes that are costly to
// review because of other words that they show. Both have to work, and the passes have to follow.
import web
import ./built { add_publisher, ask_many, delete, load, newest_once, numbered, with_server }

fn expect_holders(api: web.Client, count: Int) {
  excerpt = newest_once(api, "live").excerpt else panic("no excerpt")
  if (excerpt.words, excerpt.rights_holders.size) != (500, count) { panic("it didn't follow") }
}

fn main() { with_server(run) }

fn run(api: web.Client) {
  add_publisher(api, "agency", "agency")
  add_publisher(api, "paper", "paper")
  report = numbered("خبر", 20)
  repeats = List.filled_by(5, i => " ر{i}".repeat(100)).join("")
  for _ in 0..7 { _ = load(api, "paper", repeats) }
  ask_many(api, 50, load(api, "paper", report + repeats), 500)

  id = load(api, "agency", report)
  expect_holders(api, 1)
  delete(api, "/articles/{id}")
  expect_holders(api, 0)
}

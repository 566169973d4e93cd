// Loads an agency's short report into the built server, under passes that are costly to review
// because of other words that they show. The report has to be taken, and the passes to follow it.
import exec
import ./built { add_publisher, ask, issue_many, load, newest_once, numbered, start }

fn main() {
  server = start()
  api = built.sign_in()
  add_publisher(api, "agency", "agency")
  add_publisher(api, "paper", "paper")
  report = numbered("خبر", 20)
  issue_many(api, 50, ask(load(api, "paper", report + " 0".repeat(1_200)), 500))

  _ = load(api, "agency", report)
  _ = newest_once(api, "live")
  if exec.stop(server, :term, 30s) is not :exited(0) { panic("the server didn't stop cleanly") }
}

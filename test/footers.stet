// Loads 3,000 articles that have a listed lead and their paper's listed footer into the built
// server. Neither their loads nor passes on the lead may take over twice as long as plain ones. The
// two kinds take turns, so that a busy machine slows both.
import web
import ./built {
  add_publisher, ask, compare, delete, list, load, newest_once, numbered, with_server,
}

const papers = 5

fn footer(paper: Int) -> Text { numbered("ذيل{paper}و", 14) }

fn main() { with_server(run) }

fn run(api: web.Client) {
  lead = numbered("صيغة", 12)
  lead_id = list(api, lead)
  for paper in 0..papers {
    add_publisher(api, "paper-{paper}", "paper")
    _ = list(api, footer(paper))
  }

  compare(
    3_000,
    i => _ = load(api, "paper-{i % papers}", numbered("ا{i}و", 300)),
    i => _ =
      load(api, "paper-{i % papers}", "{lead} {numbered("ب{i}و", 274)} {footer(i % papers)}"),
  )

  plain = load(api, "paper-1", numbered("ج", 300))
  led = load(api, "paper-1", "{lead} {numbered("د", 288)}")
  compare(1_000, _ => _ = ask(api, plain, 22), _ => _ = ask(api, led, 22))

  // The lead can be deleted and listed again under all those printings and passes.
  delete(api, "/stock-phrases/{lead_id}")
  _ = list(api, lead)
  if newest_once(api, "live").excerpt?.words != some(22) { panic("the pass wasn't kept") }
}

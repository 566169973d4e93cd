// Loads two unlisted formulas into the built server, each in 2,000 articles. Those with the second
// say three of its words again soon after. That mustn't have a pass compare each with all the rest.
import web
import ./built { add_publisher, ask, compare, delete, list, load, numbered, with_server }

// Returns the last article. The formula is listed meanwhile, so that the loads are quick.
fn load_all(api: web.Client, stem: Str, echo: Str) -> Text {
  formula = numbered(stem, 14)
  id = list(api, formula)
  var last = ""
  for i in 0..2_000 {
    last = load(api, "paper", "{formula} {numbered("{stem}{i}و", 20)} {echo}")
  }

  delete(api, "/stock-phrases/{id}")
  last
}

fn main() { with_server(run) }

fn run(api: web.Client) {
  add_publisher(api, "paper", "paper")
  (plain, echoed) = (load_all(api, "ا", "كذا وكذا وكذا"), load_all(api, "ب", "ب7 ب8 ب9"))
  compare(20, _ => _ = ask(api, plain, 14), _ => _ = ask(api, echoed, 14))
}

// Fills the built server's memory with articles and passes. A paper then has to be able to
// withdraw, however many passes are on its words, and they all have to be reviewed.
import exec
import web
import ./built {
  add_publisher, article_json, ask_many, load, newest_once, numbered, pass_json, try_post,
  with_server, withdraw,
}

fn fill(api: web.Client, route: Str, body: fn(Int) -> Text) {
  for i in 0..25_000 {
    if try_post(api, "/{route}", body(i)) == some(507) { return }
  }

  panic("the memory never filled")
}

fn main() {
  with_server(run, [exec.Variable { name: "STET_MEMORY", value: "200M" }])
}

fn run(api: web.Client) {
  add_publisher(api, "agency", "agency")
  add_publisher(api, "paper", "paper")
  report = numbered("خبر", 100)
  _ = load(api, "agency", report)
  carried = load(api, "paper", report)
  ask_many(api, 20_000, carried, 15)

  // The store would let the admin's smaller changes into the reserve that the reviews need.
  for size in [5_000, 500, 10] {
    fill(api, "articles", i => article_json("paper", numbered("كلمة{size}و{i}و", size)))
  }

  fill(api, "passes", _ => pass_json(carried, 15))

  withdraw(api, "paper")
  if newest_once(api, "live").excerpt?.source.id != some("agency") { panic("it wasn't replaced") }
}

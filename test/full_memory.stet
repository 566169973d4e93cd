// Fills the built server's memory with articles and passes. A paper then has to be able to
// withdraw, however many passes are on its words, and they all have to be reviewed.
import exec
import web
import ./built {
  add_publisher, article_json, ask, issue_many, load, newest_once, numbered, with_server,
}

fn fill(api: web.Client, route: Str, body: fn(Int) -> Text) {
  for i in 0..25_000 {
    reply = api.send("/{route}", web.Request { method: "POST", body: :json(body(i)) })
    if reply.status() == some(507) { return }
  }

  panic("the memory never filled")
}

fn main() {
  with_server(run, [exec.Variable { name: "STET_MEMORY", value: "200M" }])
}

fn run(api: web.Client) {
  add_publisher(api, "agency", "agency")
  add_publisher(api, "paper", "paper")
  report = numbered("خبر", 100)
  _ = load(api, "agency", report)
  request = ask(load(api, "paper", report), 15)
  issue_many(api, 20_000, request)

  // The store would let the admin's smaller changes into the reserve that the reviews need.
  for size in [5_000, 500, 10] {
    fill(api, "articles", i => article_json("paper", numbered("كلمة{size}و{i}و", size)))
  }

  fill(api, "passes", _ => request)

  _ = api.request("/publishers/paper/agreement", web.Request { method: "DELETE" })
  if newest_once(api, "live").excerpt?.source.id != some("agency") { panic("it wasn't replaced") }
}

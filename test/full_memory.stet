// Fills the built server's memory with articles. A paper then has to be able to withdraw, however
// many passes are on its words.
import exec
import web
import ./built { add_publisher, article_json, ask, issue_many, load, newest_once, numbered, start }

fn fill(api: web.Client) {
  for i in 0..10_000 {
    article = article_json("paper", numbered("كلمة{i}و", 5_000))
    reply = api.send("/articles", web.Request { method: "POST", body: :json(article) })
    if reply.status() == some(507) { return }
  }

  panic("the memory never filled")
}

fn main() {
  server = start([exec.Variable { name: "STET_MEMORY", value: "200M" }])
  api = built.sign_in()
  add_publisher(api, "agency", "agency")
  add_publisher(api, "paper", "paper")
  report = numbered("خبر", 100)
  _ = load(api, "agency", report)
  issue_many(api, 20_000, ask(load(api, "paper", report), 15))
  fill(api)

  _ = api.request("/publishers/paper/agreement", web.Request { method: "DELETE" })
  if newest_once(api, "live").excerpt?.source.id != some("agency") { panic("it wasn't replaced") }
  if exec.stop(server, :term, 30s) is not :exited(0) { panic("the server didn't stop cleanly") }
}

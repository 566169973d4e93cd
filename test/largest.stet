// Runs the built server at its limits: the longest article in a dozen papers, and as many live
// passes as it allows, which then all have to be replaced, and then all run out. Last comes a stock
// phrase that's in hundreds of articles.
import codec
import exec
import json { Json }
import settings
import tasks
import web

const papers = 12
const max_passes = 50_000
const callers = 20
const stock_copies = 250

data Session is Json { token: Text }
data Row is Json { id: Text }
data Source is Json { id: Text }
data Excerpt is Json { text: Text, words: Int, source: Source }
data Pass is Json { id: Text, status: Text, excerpt: Excerpt? }
data Passes is Json { passes: List<Pass> }

fn start() -> exec.Child {
  program = settings.program("PROGRAM") else panic("PROGRAM isn't set")
  admin: List<exec.Variable> = [
    exec.Variable { name: "ADMIN_NAME", value: "admin" },
    exec.Variable { name: "ADMIN_PASSWORD", value: "a long admin password" },
  ]
  options = exec.Start {
    output: :pipe,
    error: :discard,
    env: admin,
    overrides: exec.any_environment(),
  }

  :started(server) = exec.start(program, options) else panic("the server didn't start")
  if Exec.stream(server, :output)?.next() is none { panic("the server didn't start") }
  server
}

fn grant(api: web.Client, publisher: Str, ends_at: Moment) {
  terms = json.object()
    .put("excerpt_words", 1_000)
    .put("article_words", 1_000_000)
    .put("delay_seconds", 0)
    .put("display_seconds", 86_400)
    .put("ends_at", "{ends_at}")
  _ = api.request("/publishers/{publisher}/agreement", web.Request {
    method: "PUT",
    body: :json(terms.finish()),
  })
}

fn add_publisher(api: web.Client, id: Str, kind: Str) {
  _ = api.post_json<Row>(
    "/publishers",
    json.object().put("id", id).put("name", id).put("kind", kind).finish(),
  )
  grant(api, id, Clock.now() + 1h)
}

fn load(api: web.Client, publisher: Str, text: Str) -> Text {
  article = json.object()
    .put("publisher", publisher)
    .put("title", "خبر")
    .put("url", "https://{publisher}.example/{codec.hex(Random.bytes(8))}")
    .put("published_at", "{Clock.now() - 1m}")
    .put("text", text)
  api.post_json<Row>("/articles", article.finish()).id
}

fn ask(article: Str, words: Int) -> Text {
  json.object().put("article", article).put("words", words).finish()
}

// The newest pass is the last to be reviewed.
fn newest_once(api: web.Client, status: Str) -> Pass {
  deadline = Clock.monotonic() + 3m
  while Clock.monotonic() < deadline {
    pass = api.get_json<Passes>("/passes?limit=1").passes[0]
    if pass.status == status { return pass }
    _ = tasks.sleep(100ms)
  }

  panic("the newest pass never became {status}")
}

// The phrase has other words around it in each article, and the search has to follow them all.
fn share_stock_phrase(api: web.Client) {
  phrase = List.filled_by(15, i => "عبارة{i}").join(" ")
  var last = ""
  for i in 0..stock_copies {
    own = List.filled_by(10, at => "كلمة{i}و{at}").join(" ")
    last = load(api, "paper-2", "{own} {phrase} {own}")
  }

  for _ in 0..60 { _ = api.post_json<Pass>("/passes", ask(last, 20)) }

  // This finds each copy twice, which is more printings than one change reviews 50 passes for.
  _ = load(api, "paper-3", "{phrase} {phrase}")
  if newest_once(api, "live").excerpt?.words != some(20) { panic("the pass wasn't kept") }
}

fn main() {
  url = settings.url("URL") else panic("URL isn't set")
  var api = web.Client { site: web.site(url) }, server = start()
  token =
    api.post_json<Session>("/login", `{"name":"admin","password":"a long admin password"}`).token
  api.auth = web.bearer_from_secret(copy token, url)

  longest = List.filled_by(20_000, i => "كَلِمة{i}").join(" ").first_bytes(200_000)
  var copies = List<Text>()
  for i in 0..papers {
    add_publisher(api, "paper-{i}", "paper")
    copies.push(load(api, "paper-{i}", longest))
  }

  _ = api.request("/articles/{copies[0]}/attribution", web.Request {})
  excerpt = api.post_json<Pass>("/passes", ask(copies[0], 1_000)).excerpt else panic("no excerpt")
  if excerpt.words != 1_000 or not longest.starts_with(excerpt.text) {
    panic("the excerpt is wrong")
  }

  add_publisher(api, "agency", "agency")
  report = List.filled_by(100, i => "خبر{i}").join(" ")
  _ = load(api, "agency", report)
  carried = load(api, "paper-1", report)
  _ = tasks.map_index(callers, caller => {
    for _ in 1 + caller..max_passes by callers {
      _ = api.post_json<Pass>("/passes", ask(carried, 15))
    }
  })

  one_more = api.send("/passes", web.Request { method: "POST", body: :json(ask(carried, 15)) })
  if one_more.status() != some(409) { panic("there's no limit on passes") }

  // The withdrawal is on the disk, and the reviews go on after a crash.
  _ = api.request("/publishers/paper-1/agreement", web.Request { method: "DELETE" })
  _ = exec.stop(server, :kill, 0s)
  server = start()
  if newest_once(api, "live").excerpt?.source.id != some("agency") { panic("it wasn't replaced") }

  grant(api, "agency", Clock.now() + 2s)
  _ = newest_once(api, "ended")
  share_stock_phrase(api)
  if exec.stop(server, :term, 30s) is not :exited(0) { panic("the server didn't stop cleanly") }
}

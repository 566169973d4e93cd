// Starts and calls the built server, for the scripts beside this file.
import codec
import exec
import json { Json }
import settings
import tasks
import web

const callers = 20

data Session is Json { token: Text }
data Row is Json { id: Text }
pub data Party { id: Text }

pub data Excerpt {
  text: Text,
  words: Int,
  reworded: Bool,
  source: Party,
  rights_holders: List<Party>,
}

pub data Event { cause: Text, text: Text? }
pub data Pass { id: Text, status: Text, excerpt: Excerpt?, history: List<Event> }
pub Pass is Json
pub data Page { passes: List<Pass>, next: Text? }
pub Page is Json

// The defaults forbid nothing that a script asks for.
pub data Terms {
  excerpt_words: Int = 1_000,
  article_words: Int = 1_000_000,
  delay_seconds: Int = 0,
  display_seconds: Int = 100 * 86_400,
  ends_at: Moment? = none,
}

pub Terms is Json

data Credit is Json { publisher: Text }

pub fn start(variables: List<exec.Variable> = []) -> exec.Child {
  program = settings.program("PROGRAM") else panic("PROGRAM isn't set")
  admin: List<exec.Variable> = [
    exec.Variable { name: "ADMIN_NAME", value: "admin" },
    exec.Variable { name: "ADMIN_PASSWORD", value: "a long admin password" },
  ]
  options = exec.Start {
    output: :pipe,
    error: :discard,
    env: admin + variables,
    overrides: exec.any_environment(),
  }

  :started(server) = exec.start(program, options) else panic("the server didn't start")
  if Exec.stream(server, :output)?.next() is none { panic("the server didn't start") }
  server
}

pub fn stop(server: exec.Child) {
  if exec.stop(server, :term, 30s) is not :exited(0) { panic("the server didn't stop cleanly") }
}

pub fn sign_in() -> web.Client {
  url = settings.url("URL") else panic("URL isn't set")
  var api = web.Client { site: web.site(url) }
  token =
    api.post_json<Session>("/login", `{"name":"admin","password":"a long admin password"}`).token
  api.auth = web.bearer_from_secret(copy token, url)
  api
}

// Runs a script as the admin of a new server, which then has to stop cleanly.
pub fn with_server<E>(script: fn(web.Client) fails E, variables: List<exec.Variable> = []) {
  server = start(variables)
  script(sign_in())
  stop(server)
}

// Sends a POST that may be refused, and returns its status.
pub fn try_post(api: web.Client, path: Url, body: Str) -> Int? {
  api.send(path, web.Request { method: "POST", body: :json(body) }).status()
}

pub fn delete(api: web.Client, path: Url) {
  _ = api.request(path, web.Request { method: "DELETE" })
}

pub fn grant(api: web.Client, publisher: Str, terms: Terms) {
  body = json.encode(terms)
  _ = api.request("/publishers/{publisher}/agreement", web.Request {
    method: "PUT",
    body: :json(body),
  })
}

pub fn withdraw(api: web.Client, publisher: Str) {
  delete(api, "/publishers/{publisher}/agreement")
}

pub fn add_publisher(api: web.Client, id: Str, kind: Str, terms: Terms = Terms {}) {
  body = json.object().put("id", id).put("name", id).put("kind", kind).finish()
  _ = api.post_json<Row>("/publishers", body)
  grant(api, id, terms)
}

pub fn numbered(stem: Str, size: Int) -> Text { List.filled_by(size, i => "{stem}{i}").join(" ") }

pub fn article_json(publisher: Str, text: Str, age: Duration = 1m, credits: [Str] = []) -> Text {
  json.object()
    .put("publisher", publisher)
    .put("title", "خبر")
    .put("url", "https://{publisher}.example/{codec.hex(Random.bytes(8))}")
    .put("published_at", "{Clock.now() - age}")
    .put("text", text)
    .put("credits", credits.map(id => Credit { publisher: id }))
    .finish()
}

// Returns the article's id. Each of `credits` is a publisher who is credited with all of it.
pub fn load(
  api: web.Client,
  publisher: Str,
  text: Str,
  age: Duration = 1m,
  credits: [Str] = [],
) -> Text {
  api.post_json<Row>("/articles", article_json(publisher, text, age, credits)).id
}

// Lists a stock phrase, and returns its id.
pub fn list(api: web.Client, text: Str) -> Text {
  api.post_json<Row>("/stock-phrases", json.object().put("text", text).finish()).id
}

pub fn pass_json(article: Str, words: Int, from_word: Int = 0, follow_edits: Bool = false) -> Text {
  json.object()
    .put("article", article)
    .put("from_word", from_word)
    .put("words", words)
    .put("follow_edits", follow_edits)
    .finish()
}

// Asks for a pass, which has to be issued.
pub fn ask(
  api: web.Client,
  article: Str,
  words: Int,
  from_word: Int = 0,
  follow_edits: Bool = false,
) -> Pass {
  api.post_json<Pass>("/passes", pass_json(article, words, from_word, follow_edits))
}

pub fn ask_many(api: web.Client, count: Int, article: Str, words: Int) {
  _ = tasks.map_index(callers, caller => {
    for _ in caller..count by callers { _ = ask(api, article, words) }
  })
}

pub fn read_pass(api: web.Client, id: Str) -> Pass { api.get_json<Pass>("/passes/{id}") }

// The newest pass is the last to be reviewed.
pub fn newest_once(api: web.Client, status: Str) -> Pass {
  deadline = Clock.monotonic() + 3m
  while Clock.monotonic() < deadline {
    newest = api.get_json<Page>("/passes?limit=200").passes
    if newest[0].status == status {
      if newest.any(pass => pass.status == "under_review") { panic("it went out of turn") }
      return newest[0]
    }

    _ = tasks.sleep(100ms)
  }

  panic("the newest pass never became {status}")
}

// The second kind of job may take twice as long as the first, and no longer.
pub fn compare<E>(count: Int, plain: fn(Int) fails E, other: fn(Int) fails E) {
  var plain_time = 0s, other_time = 0s
  for i in 0..count {
    began = Clock.monotonic()
    plain(i)
    between = Clock.monotonic()
    other(i)
    plain_time += between - began
    other_time += Clock.monotonic() - between
  }

  if other_time > plain_time * 2 { panic("it took {other_time}, against {plain_time}") }
}

pub fn in_time<R: Owned, E>(limit: Duration, what: Str, job: fn() -> R fails E) -> R {
  began = Clock.monotonic()
  done = job()
  took = Clock.monotonic() - began
  if took > limit { panic("{what} took {took}") }
  done
}

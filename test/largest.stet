// Runs the built server at its limits: the longest article in a dozen papers, and as many live
// passes as it allows, which then all have to be replaced, and then all run out. Last comes a stock
// phrase that's in hundreds of articles, and isn't listed. The longest run of one word has to be
// refused at once.
import exec
import web
import ./built {
  Terms, add_publisher, article_json, ask, ask_many, grant, in_time, load, newest_once, numbered,
  pass_json, sign_in, start, stop, try_post, withdraw,
}

const papers = 12
const max_passes = 50_000
const stock_copies = 250

// The phrase has other words around it in each article, and the search has to follow them all.
fn share_stock_phrase(api: web.Client) {
  phrase = numbered("عبارة", 15)
  var last = ""
  for i in 0..stock_copies {
    own = numbered("كلمة{i}و", 10)
    last = load(api, "paper-2", "{own} {phrase} {own}")
  }

  for _ in 0..60 { _ = ask(api, last, 20) }

  // This finds each copy twice, and is under more passes than one change reviews.
  _ = load(api, "paper-3", "{phrase} {phrase}")
  if newest_once(api, "live").excerpt?.words != some(20) { panic("the pass wasn't kept") }
}

fn refuse_repeats(api: web.Client, text: Str) {
  body = article_json("paper-0", text)
  status = in_time(1s, "the refusal", () => try_post(api, "/articles", body))
  if status != some(422) { panic("the repeats weren't refused") }
}

fn main() {
  var server = start()
  api = sign_in()

  longest = numbered("كَلِمة", 20_000).first_bytes(200_000)
  var copies = List<Text>()
  for i in 0..papers {
    add_publisher(api, "paper-{i}", "paper")
    copies.push(load(api, "paper-{i}", longest))
  }

  _ = api.request("/articles/{copies[0]}/attribution", web.Request {})
  excerpt = ask(api, copies[0], 1_000).excerpt else panic("no excerpt")
  if excerpt.words != 1_000 or not longest.starts_with(excerpt.text) {
    panic("the excerpt is wrong")
  }

  for text in ["عاجل ".repeat(10_000), "0 ".repeat(100_000)] { refuse_repeats(api, text) }

  add_publisher(api, "agency", "agency")
  report = numbered("خبر", 100)
  _ = load(api, "agency", report)
  carried = load(api, "paper-1", report)
  ask_many(api, max_passes - 1, carried, 15)

  one_more = try_post(api, "/passes", pass_json(carried, 15))
  if one_more != some(409) { panic("there's no limit on passes") }

  // The withdrawal is on the disk, and the reviews go on after a crash.
  withdraw(api, "paper-1")
  _ = exec.stop(server, :kill, 0s)
  server = start()
  if newest_once(api, "live").excerpt?.source.id != some("agency") { panic("it wasn't replaced") }

  grant(api, "agency", Terms { ends_at: Clock.now() + 2s })
  _ = newest_once(api, "ended")
  share_stock_phrase(api)
  stop(server)
}

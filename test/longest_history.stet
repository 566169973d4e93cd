// Shortens the built server's longest pass a word at a time, and then reads its history. Nearly all
// of the article is its first word, so each of the 1,000 entries has about 200,000 bytes.
import web
import ./built { Page, Pass, Terms, add_publisher, ask, grant, load, numbered, with_server }

fn text_of(words: Int) -> Text { "{"ك".repeat(97_500)} {numbered("n", words - 1)}".trim() }

fn check(pass: Pass) {
  if pass.history.size != 1_000 { panic("it has {pass.history.size} entries") }
  for i, entry in pass.history {
    if entry.text != some(text_of(1_000 - i)) { panic("entry {i} has the wrong text") }
  }
}

fn main() { with_server(run) }

fn run(api: web.Client) {
  add_publisher(api, "paper", "paper")
  id = ask(api, load(api, "paper", text_of(1_000)), 1_000).id
  for words in reverse 1..1_000 { grant(api, "paper", Terms { excerpt_words: words }) }

  large = web.Request { max_body: 256 << 20 }
  check(api.request("/passes/{id}", large).parse_json<Pass>())
  check(api.request("/passes", large).parse_json<Page>().passes[0])
  check(api.request("/publishers/paper/passes", large).parse_json<Page>().passes[0])
}

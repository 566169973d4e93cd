// Loads a series of articles from one template into the built server.
import web
import ./built { ask, delete, in_time, load, read_pass }

pub data Issue { publisher: Text, age: Duration, text: Text }

// Each article gets a pass for its first words, and the one before is then released. Last, the
// first article is removed. No request may take over 2 s.
pub fn run_series(api: web.Client, series: [Issue], words: Int, follow_edits: Bool = false) {
  var articles = List<Text>(), latest: Text? = none
  for i, Issue { publisher, age, text } in series {
    articles.push(in_time(2s, "load {i}", () => load(api, publisher, text, age)))
    pass = in_time(2s, "pass {i}", () => ask(api, articles[i], words, follow_edits: follow_edits))
    if latest is some(id) { delete(api, "/passes/{id}") }
    latest = pass.id
  }

  in_time(2s, "the removal", () => delete(api, "/articles/{articles[0]}"))
  expect_words(api, latest else panic("the series is empty"), words)
}

pub fn expect_words(api: web.Client, pass: Str, words: Int) {
  shown = read_pass(api, pass).excerpt?.words else 0
  if shown != words { panic("the pass shows {shown} words") }
}

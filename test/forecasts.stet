// Loads a month of forecasts into the built server, each copied by 30 papers. Their paper then
// withdraws under passes that follow edits. Every copy's number is that paper's, so the passes have
// to move to an older forecast, which has more edits than any of the copies.
import tasks
import web
import ./built {
  Pass, add_publisher, ask, in_time, load, numbered, read_pass, with_server, withdraw,
}

fn forecast(degrees: Str) -> Text {
  "أعلنت الهيئة العامة للأرصاد الجوية أن درجة الحرارة العظمى المتوقعة غدا في القاهرة الكبرى تبلغ {degrees} درجة مئوية وناشدت المواطنين متابعة النشرات الجوية الصادرة عنها وتوخي الحذر أثناء القيادة"
}

fn expect_ahrams(pass: Pass) {
  excerpt = pass.excerpt else panic("a pass is {pass.status}")
  if excerpt.source.id != "ahram" or excerpt.text != forecast("نحو 9") or not excerpt.reworded {
    panic("a pass shows {excerpt.words} words from {excerpt.source.id}")
  }
}

fn main() { with_server(run) }

fn run(api: web.Client) {
  papers = List.filled_by(30, i => "paper-{i}")
  for id in papers + ["ahram", "nile"] { add_publisher(api, id, "paper") }
  unrelated = load(api, papers[0], numbered("خبر", 20))
  _ = load(api, "ahram", forecast("نحو 9"), 24h * 31)
  var articles = List<Text>()
  for d in 0..30 {
    (text, age) = (forecast("{10 + d}"), 24h * (30 - d))
    articles.push(load(api, "nile", text, age))
    for paper in papers { _ = load(api, paper, text, age - 1m) }
  }

  ids = articles.map(article => ask(api, article, 29, follow_edits: true).id)
  in_time(5s, "the withdrawal", () => {
    _ = tasks.map_index(2, i => if i == 0 {
      withdraw(api, "nile")
    } else {
      _ = tasks.sleep(50ms)
      _ = ask(api, unrelated, 10)
    })
  })

  for id in ids { expect_ahrams(read_pass(api, id)) }
  expect_ahrams(in_time(2s, "a new pass", () => ask(api, articles[29], 29, follow_edits: true)))
}

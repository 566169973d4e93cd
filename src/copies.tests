// Copies that are cut in different places, so that some share words only through another.
import random
import tasks
import server/scenarios { Reply }
import ./state { Publisher }
import ./words
import ./scenes { Newsroom, add_publisher, by_mena, granting, newsroom, with_server }

with scenarios

// Words of one long report.
fn cut(start: Int, end: Int) -> Text {
  List.filled_by(end - start, i => "خبر{start + i}").join(" ")
}

// Three papers, which have agreements, and the agency mena, which has none.
fn three_papers() -> Newsroom {
  desk = newsroom()
  add_publisher(desk.admin, "sinai", "paper")
  for paper in ["nile", "delta", "sinai"] { desk.grant(paper, granting(50)) }
  desk
}

fn Newsroom.now(self, issued: Reply) -> Reply { @editor.get("/passes/{issued.text_at("id")}") }

test "a credit covers the same words in a copy that shares too few with the crediting one" {
  with_server(() => {
    desk = three_papers()
    whole = desk.load("nile", cut(0, 38), 30m)
    _ = desk.load("delta", cut(0, 15), 20m, by_mena)
    tail = desk.load("sinai", cut(8, 38), 10m)
    expect desk.ask(whole, 7, from_word: 8).text_at("error") == "no_agreement"
    expect desk.ask(tail, 7).text_at("error") == "no_agreement"
    expect desk.ask(tail, 12).text_at("excerpt.text") == cut(15, 20)

    desk.grant("mena", granting(9))
    expect desk.ask(tail, 7).text_at("excerpt.rights_holders.0.id") == "mena"
    expect desk.ask(whole, 7, from_word: 8).int_at("excerpt.words") == 2
  })
}

test "a paper that copied some words doesn't own them in the next copy" {
  with_server(() => {
    desk = three_papers()
    _ = desk.load("delta", cut(0, 15), 30m)
    _ = desk.load("nile", cut(0, 38), 20m)
    found = desk.editor.get("/articles/{desk.load("sinai", cut(8, 38), 10m)}/attribution")
    expect [0, 1].map(i => found.text_at("passages.{i}.rights.0.holder")) == ["delta", "nile"]
    expect found.text_at("passages.0.text") == cut(8, 15)
  })
}

test "a copy of a copy replaces a paper that withdraws" {
  with_server(() => {
    desk = three_papers()
    desk.grant("mena", granting(50))
    pass = desk.ask(desk.load("delta", cut(0, 15), 30m, by_mena), 7, from_word: 8)
    _ = desk.load("nile", cut(0, 38), 20m)
    _ = desk.load("sinai", cut(8, 38), 10m)
    for paper in ["nile", "delta"] { _ = desk.admin.delete("/publishers/{paper}/agreement") }
    expect desk.now(pass).text_at("excerpt.source.id") == "sinai"
    expect desk.now(pass).text_at("excerpt.text") == cut(8, 15)
  })
}

test "a live pass follows a credit that's two copies away, as long as the link is loaded" {
  with_server(() => {
    desk = three_papers()
    desk.grant("mena", granting(50))
    pass = desk.ask(desk.load("sinai", cut(8, 38), 30m), 7)
    link = desk.load("nile", cut(0, 38), 20m)
    _ = desk.load("delta", cut(0, 15), 10m, by_mena)
    expect desk.now(pass).text_at("excerpt.rights_holders.0.id") == "mena"

    expect desk.editor.delete("/articles/{link}").status() == 204
    expect desk.now(pass).int_at("excerpt.rights_holders.size") == 0
  })
}

test "passes that are asked for while a credit is being loaded all come under it" {
  with_server(() => {
    desk = three_papers()
    desk.grant("mena", granting(10))
    _ = desk.load("nile", cut(0, 38), 30m)
    tail = desk.load("sinai", cut(8, 38), 20m)
    _ = simulate(only: [], () => tasks.map_index(4, i => {
      if i == 1 { _ = desk.load("delta", cut(0, 15), 10m, by_mena) } else { _ = desk.ask(tail, 4) }
    }))

    passes = desk.editor.get("/publishers/mena/passes")
    expect [0, 1, 2].map(i => passes.int_at("passes.{i}.excerpt.words")) == [2, 4, 4]
  })
}

test "a credit covers a passage that its article prints again" {
  with_server(() => {
    desk = three_papers()
    credit = `[{"publisher":"mena","quote":"QUOTE"}]`.replace("QUOTE", cut(0, 20))
    article = desk.load("nile", "{cut(0, 20)} وقال {cut(5, 15)}", 10m, credit)
    expect desk.ask(article, 10, from_word: 21).text_at("error") == "no_agreement"
  })
}

// Pieces of a text that repeats itself, so that copies overlap in many ways, and in one article.
fn random_patchwork(edit rng: random.Rng) -> List<Int> {
  var numbers = List<Int>()
  for _ in 0..=rng.below(3) {
    (from, period) = (rng.below(12), [1, 3, 12, 12][rng.below(4)])
    numbers += List.filled_by(1 + rng.below(16), i => (from + i % period) % 12)
  }

  numbers
}

// Every place that a chain of equal runs of ten words leads to, as an article and a position.
fn plain_places(texts: [List<Int>], word: Int) -> List<(Int, Int)> {
  var places: List<(Int, Int)> = [(0, word)], done = 0
  while done < places.size {
    (own, at) = places[done]
    done += 1
    for here in max(at - 9, 0)..=min(at, texts[own].size - 10) {
      for other, text in texts {
        for there in 0..=text.size - 10 {
          if texts[own][here..here + 10] == text[there..there + 10] {
            places.push_unique((other, there + at - here))
          }
        }
      }
    }
  }

  places.sorted()
}

test "a word's printings are just the places that following every link finds" (seed: u32) {
  var state = State {}, rng = random.new(seed), texts = List<List<Int>>()
  state.publishers.insert("nile", Publisher { name: "النيل", kind: :paper })
  for id in 0..4 {
    texts.push(random_patchwork(edit rng))
    text = texts[id].map(number => "خبر{number}").join(" ")
    state.articles.insert("{id}", Article {
      publisher: "nile",
      title: "",
      url: "{id}",
      published_at: Moment.epoch(),
      text,
      words: words.split(text),
      credits: [],
    })
  }

  start = rng.below(texts[0].size)
  wanted = Span { start, end: start + 1 + rng.below(texts[0].size - start) }
  found = printings(state, "0", wanted)
  expect (found[0].article, found[0].span, found[0].offset) == ("0", wanted, 0)
  for word in 0..texts[0].size {
    places = found
      .filter(each => each.span.has(word))
      .map(each => (each.article.to_int() else panic("no such id"), word + each.offset))
    expect places.sorted() == if wanted.has(word) { plain_places(texts, word) } else { [] }
  }

  // A run that was left in two pieces couldn't give one excerpt.
  expect not found.any(
    one => found.any(
      next => (one.article, one.offset, one.span.end)
        == (next.article, next.offset, next.span.start)
    )
  )
}

test "a copy that spells سيئ as سيء is still the agency's" {
  with_server(() => {
    desk = three_papers()
    _ = desk.load("mena", "{cut(0, 8)} سيئ {cut(8, 16)}", 20m)
    article = desk.load("nile", "{cut(0, 8)} سيء {cut(8, 16)}", 10m)
    expect desk.ask(article, 17).status() == 409
  })
}

// A search for these four took under a minute. Their keys add up as those of خبر6 to خبر9 do.
test "a passage whose words only hash alike is no copy" {
  with_server(() => {
    desk = three_papers()
    desk.grant("mena", granting(50))
    article = desk.load("nile", cut(0, 10), 20m, by_mena)
    _ = desk.load("delta", "{cut(0, 6)} كذا3642316 كذا2447145 كذا3917047 كذا268221", 10m)
    expect desk.admin.delete("/publishers/nile/agreement").status() == 200
    expect desk.ask(article, 4, from_word: 6).status() == 409
  })
}

test "a copy that spells فيديو as ڤيديو is still the agency's, and keeps its spelling" {
  with_server(() => {
    desk = three_papers()
    wire = "أعلن الدكتور حسن رئيس الهيئة القومية للأنفاق اليوم في فيديو افتتاح المرحلة الأولى من الخط الرابع لمترو الأنفاق"
    printed = wire.replace("فيديو", "ڤيديو")
    _ = desk.load("mena", wire, 10m)
    article = desk.load("nile", printed, 1m)
    refused = desk.ask(article, 18)
    expect refused.status() == 409 and refused.text_at("error") == "no_agreement"

    desk.grant("mena", granting(40))
    expect desk.ask(article, 18).text_at("excerpt.text") == printed
  })
}

// Copies that are cut in different places, so that some share words only through another.
import random
import tasks
import server/scenarios
import ./plain
import ./ripples
import ./samples { counting, numbered, written }
import ./scenes { by_mena, granted, granting, papers, with_server }

with scenarios

test "a credit covers the same words in a copy that shares too few with the crediting one" {
  with_server(() => {
    desk = granted(papers, granting(50))
    whole = desk.load("nile", numbered(0, 38), 30m)
    _ = desk.load("delta", numbered(0, 15), 20m, by_mena)
    tail = desk.load("wadi", numbered(8, 38), 10m)
    expect desk.ask(whole, 7, from_word: 8).text_at("error") == "no_agreement"
    expect desk.ask(tail, 7).text_at("error") == "no_agreement"
    expect desk.ask(tail, 12).text_at("excerpt.text") == numbered(15, 20)

    desk.grant("mena", granting(9))
    expect desk.ask(tail, 7).text_at("excerpt.rights_holders.0.id") == "mena"
    expect desk.ask(whole, 7, from_word: 8).int_at("excerpt.words") == 2
  })
}

test "a paper that copied some words doesn't own them in the next copy" {
  with_server(() => {
    desk = granted(papers, granting(50))
    _ = desk.load("delta", numbered(0, 15), 30m)
    _ = desk.load("nile", numbered(0, 38), 20m)
    found = desk.editor.get("/articles/{desk.load("wadi", numbered(8, 38), 10m)}/attribution")
    expect [0, 1].map(i => found.text_at("passages.{i}.rights.0.holder")) == ["delta", "nile"]
    expect found.text_at("passages.0.text") == numbered(8, 15)
  })
}

test "a copy of a copy replaces a paper that withdraws" {
  with_server(() => {
    desk = granted(papers, granting(50))
    desk.grant("mena", granting(50))
    pass = desk.ask(desk.load("delta", numbered(0, 15), 30m, by_mena), 7, from_word: 8)
    _ = desk.load("nile", numbered(0, 38), 20m)
    _ = desk.load("wadi", numbered(8, 38), 10m)
    for paper in ["nile", "delta"] { desk.withdraw(paper) }
    expect desk.latest(pass).text_at("excerpt.source.id") == "wadi"
    expect desk.latest(pass).text_at("excerpt.text") == numbered(8, 15)
  })
}

test "a live pass follows a credit that's two copies away, as long as the link is loaded" {
  with_server(() => {
    desk = granted(papers, granting(50))
    desk.grant("mena", granting(50))
    pass = desk.ask(desk.load("wadi", numbered(8, 38), 30m), 7)
    link = desk.load("nile", numbered(0, 38), 20m)
    _ = desk.load("delta", numbered(0, 15), 10m, by_mena)
    expect desk.latest(pass).text_at("excerpt.rights_holders.0.id") == "mena"

    expect desk.editor.delete("/articles/{link}").status() == 204
    expect desk.latest(pass).int_at("excerpt.rights_holders.size") == 0
  })
}

test "passes that are asked for while a credit is being loaded all come under it" {
  with_server(() => {
    desk = granted(papers, granting(50))
    desk.grant("mena", granting(10))
    _ = desk.load("nile", numbered(0, 38), 30m)
    tail = desk.load("wadi", numbered(8, 38), 20m)
    _ = simulate(only: [], () => tasks.map_index(4, i => {
      if i == 1 {
        _ = desk.load("delta", numbered(0, 15), 10m, by_mena)
      } else {
        _ = desk.ask(tail, 4)
      }
    }))

    passes = desk.editor.get("/publishers/mena/passes")
    expect [0, 1, 2].map(i => passes.int_at("passes.{i}.excerpt.words")) == [2, 4, 4]
  })
}

test "a credit covers a passage that its article prints again" {
  with_server(() => {
    desk = granted(papers, granting(50))
    credit = `[{"publisher":"mena","quote":"QUOTE"}]`.replace("QUOTE", numbered(0, 20))
    article = desk.load("nile", "{numbered(0, 20)} وقال {numbered(5, 15)}", 10m, credit)
    expect desk.ask(article, 10, from_word: 21).text_at("error") == "no_agreement"
  })
}

// Pieces of a text that repeats itself, so that copies overlap in many ways, and in one article.
fn random_patchwork(edit rng: random.Rng) -> List<Int> {
  var numbers = List<Int>()
  for _ in 0..=rng.below(3) {
    (from, period) = (rng.below(12), [1, 3, 12, 12][rng.below(4)])
    numbers += List.filled_by(1 + rng.below(16), i => (from + i % period) % 12)
  }

  numbers
}

// Parts of one report, with a few words changed, so that a phrase may be whole in one and cut short
// in another.
fn random_version(edit rng: random.Rng) -> List<Int> {
  start = rng.below(2) * rng.below(40)
  var numbers = counting(start, 70 - rng.below(2) * rng.below(25))
  for _ in 0..rng.below(5) { numbers[rng.below(numbers.size)] = 100 + rng.below(2) }
  numbers
}

// A long report, with few passages left in it and many pieces, some of them too far from any.
fn random_rewrite(edit rng: random.Rng) -> List<Int> {
  var numbers = List<Int>(), at = rng.below(2) * rng.below(60)
  longest_skip = [1, 1, 3, 6][rng.below(4)]
  while at < 150 {
    size = if rng.below(7) == 0 { 10 + rng.below(25) } else { 2 + rng.below(8) }
    numbers += counting(at, at + size)
    at += size + rng.below(longest_skip + 1)
    for _ in 0..rng.below(longest_skip + 1) {
      numbers.push(if rng.below(4) == 0 { at } else { 200 })
    }
  }

  numbers
}

// Up to four phrases of the texts, most of them short.
fn random_phrases(edit rng: random.Rng, texts: [List<Int>]) -> List<List<Int>> {
  var phrases = List<List<Int>>()
  for _ in 0..rng.below(5) {
    text = texts[rng.below(texts.size)]
    size = 5 + rng.below([3, 10, 36][rng.below(3)])
    if size <= text.size {
      phrases.push(copy text[rng.below(text.size - size + 1)..][..size])
    }
  }

  phrases
}

// For each word of each text, the places that share it, as an article and a position.
fn plain_links(texts: [List<Int>], phrases: [List<Int>]) -> List<List<List<(Int, Int)>>> {
  texts.map(own => {
    var links = List.filled(own.size, List<(Int, Int)>())
    for other, text in texts {
      for (here, there) in plain.shared_words(own, text, phrases) {
        links[here].push((other, there))
      }
    }

    links
  })
}

// Every place that a chain of links leads to.
fn plain_places(links: [List<List<(Int, Int)>>], word: Int) -> List<(Int, Int)> {
  var places: List<(Int, Int)> = [(0, word)], done = 0
  while done < places.size {
    (own, here) = places[done]
    done += 1
    for place in links[own][here] { places.push_unique(place) }
  }

  places.sorted()
}

fn with_texts(texts: [List<Int>], phrases: [List<Int>]) -> State {
  var state = State {}
  samples.add_publisher(edit state, "nile")
  for id, numbers in texts {
    state.articles.insert("{id}", samples.article("{id}", "nile", written(numbers)))
  }

  for id, numbers in phrases {
    state.stock_phrases.insert("{id}", samples.phrase(written(numbers)))
  }

  state
}

test "a word's printings are just the places that following every link finds" (seed: u32) {
  var rng = random.new(seed)
  texts = random_texts(edit rng, repeats: true)
  check_printings(edit rng, texts, [])
}

// A few lines of one template, whose runs of fixed words are alike and whose slots have few values.
fn random_dailies(edit rng: random.Rng, count: Int) -> List<List<Int>> {
  runs = List.filled_by(2 + rng.below(4), _ => {
    from = 10 * rng.below(3) + rng.below(3)
    counting(from, from + 2 + rng.below(8))
  })

  values = 2 + rng.below(4)
  List.filled_by(count, _ => {
    var numbers = List<Int>()
    while numbers.size < 60 {
      for run in runs {
        numbers += run + List.filled([1, 1, 1, 0, 2][rng.below(5)], 100 + rng.below(values))
      }
    }

    numbers
  })
}

test "printings in articles from one template are just those that following every link finds" (
  seed: u32,
) {
  var rng = random.new(seed)
  texts = random_dailies(edit rng, 5)
  phrases = if rng.below(2) == 0 { random_phrases(edit rng, texts) } else { [] }
  check_printings(edit rng, texts, phrases)
}

test "with stock phrases listed, printings are just those that following every link finds" (
  seed: u32,
) {
  var rng = random.new(seed)
  for round in 0..10 {
    texts = random_texts(edit rng, repeats: round == 0)
    phrases = random_phrases(edit rng, texts)
    check_printings(edit rng, texts, phrases)
  }
}

test "every word whose printings depend on a phrase is near it" (seed: u32) {
  var rng = random.new(seed)
  texts = random_texts(edit rng, repeats: rng.below(5) == 0)
  phrases = random_phrases(edit rng, texts)
  listed = with_texts(texts, phrases)
  for id, phrase in listed.stock_phrases.all().values() {
    var unlisted = copy listed
    unlisted.stock_phrases.remove("{id}")
    marked = marked_words(ripples.near(listed, phrase))
    for article in listed.articles.all().keys() {
      (one, other) = (of_whole(listed, article), of_whole(unlisted, article))
      for word in 0..one[0].span.end {
        expect places_in(one, word) == places_in(other, word) or marked.has((article, word))
      }
    }
  }
}

fn places_in(found: [Printing], word: Int) -> List<(Text, Int)> {
  found.filter(each => each.span.has(word)).map(each => (each.article, word + each.offset)).sorted()
}

// Each article and span that's near the one phrase that's listed.
fn near_phrase(state: State) -> List<(Text, Span)> {
  marks = ripples.near(state, state.stock_phrases.all().values()[0])
  marks.keys().flat_map(id => marks[id].map(span => (id, span)))
}

test "a word that's two copies away from a phrase is near it" {
  (footer, next) = (counting(500, 514), counting(100, 110))
  state = with_texts(
    [
      counting(17, 20) + footer,
      counting(0, 20) + footer,
      counting(10, 20) + next,
      counting(18, 20) + next,
    ],
    [footer],
  )
  expect near_phrase(state).has(("3", Span { start: 0, end: 2 }))
}

test "words that are far from a phrase aren't near it, even in an article that has it" {
  footer = counting(500, 514)
  state = with_texts([counting(0, 100) + footer, counting(0, 45), counting(100, 150)], [footer])
  expect near_phrase(state)
    == [("0", Span { start: 40, end: 114 }), ("1", Span { start: 40, end: 45 })]
}

test "three words that another story has by chance aren't near the phrase" {
  (footer, common) = (counting(500, 514), counting(600, 603))
  state =
    with_texts([common + footer, counting(0, 30) + common + counting(30, 100) + footer], [footer])
  expect near_phrase(state).map(((_, span)) => span.start) == [0, 43]
}

// The words of the first text that the last one prints.
fn shared_with_last(texts: [List<Int>], phrases: [List<Int>]) -> List<Span> {
  of_whole(with_texts(texts, phrases), "0")
    .filter(each => each.article == "{texts.size - 1}")
    .map(each => each.span)
}

test "a copy of a copy is found across whichever stock phrase it has" {
  (lead, story) = (counting(100, 110), counting(0, 30))
  phrases: List<List<Int>> = [counting(200, 205), counting(300, 305)]
  last = lead + phrases[each(0, 1)] + counting(0, 3)
  texts: List<List<Int>> = [story, lead + phrases[0] + story, lead + phrases[1] + story, last]
  expect shared_with_last(texts, phrases) == [Span { start: 0, end: 3 }]
}

test "a copy of a copy takes in words that are stock in it alone" {
  (lead, story, end) = (counting(100, 110), counting(0, 40), each(10..30))
  phrase = counting(each(5, 9), end) + counting(200, 204)
  texts: List<List<Int>> = [story, lead + story, lead + counting(0, end) + counting(200, 204)]
  expect shared_with_last(texts, [phrase]) == [Span { start: 0, end }]
}

test "the last word of the farthest piece is found, wherever the passage has its seed" {
  (between, lead, is_reversed) = (each(40, 41), each(0..5), each(false, true))
  last = 10 + between + 8
  report = counting(0, last + 1)
  rewritten =
    report.map(n => if (10 <= n <= 42 and n % 4 == 2) or n == 9 + between { 200 } else { n })

  // The first text only has the piece through the report.
  var texts: List<List<Int>> = [
    counting(last, last + 10),
    counting(0, last + 10),
    counting(300, 300 + lead) + rewritten,
  ]
  if is_reversed { texts = texts.map(text => text.reversed()) }
  phrases: List<List<Int>> = each([], [counting(500, 505)])
  state = with_texts(texts, phrases)
  for id in [0, 1] {
    at = texts[id].find(last) else panic("they have the word")
    found = printings(state, "{id}", Span { start: at, end: at + 1 })
    expect found.any(each => each.article == "2") == (between == 40)
  }
}

test "a long article's runs are whole, wherever its edit is" {
  at = each(990..1_010)
  report = counting(0, 1_015)
  printed = report.map(n => if n == at { 5_000 } else { n })
  expect shared_with_last([report, printed], [])
    == [Span { start: 0, end: at }, Span { start: at + 1, end: 1_015 }]
}

fn words_of(found: [Printing]) -> Set<(Text, Int)> {
  Set.of(found.flat_map(each => {
    List.filled_by(each.span.size(), i => (each.article, each.span.start + each.offset + i))
  }))
}

fn marked_words(marks: Marks) -> Set<(Text, Int)> {
  Set.of(marks.keys().flat_map(id => {
    marks[id].flat_map(span => counting(span.start, span.end)).map(word => (id, word))
  }))
}

fn random_texts(edit rng: random.Rng, repeats: Bool) -> List<List<Int>> {
  is_rewritten = rng.below(2) == 0
  List.filled_by(4, _ => if repeats {
    random_patchwork(edit rng)
  } else if is_rewritten {
    random_rewrite(edit rng)
  } else {
    random_version(edit rng)
  })
}

fn check_printings(edit rng: random.Rng, texts: [List<Int>], phrases: [List<Int>]) {
  state = with_texts(texts, phrases)
  start = rng.below(texts[0].size)
  wanted = Span { start, end: start + 1 + rng.below(texts[0].size - start) }
  found = printings(state, "0", wanted)
  expect (found[0].article, found[0].span, found[0].offset) == ("0", wanted, 0)

  // It finds the same if it takes any few places for a crowd, or has been asked something else.
  var search = Search(few_pairs: 0)
  if rng.below(2) == 0 {
    at = rng.below(texts[1].size)
    _ = printings_by(edit search, state, "1", Span { start: at, end: at + 1 })
  }

  expect printings_by(edit search, state, "0", wanted) == found
  expect marked_words(shared_with(state, "0")) == words_of(of_whole(state, "0"))
  links = plain_links(texts, phrases)
  for word in 0..texts[0].size {
    places = found
      .filter(each => each.span.has(word))
      .map(each => (each.article.to_int() else panic("no such id"), word + each.offset))
    expect places.sorted() == if wanted.has(word) { plain_places(links, word) } else { [] }
  }

  // A run that was left in two pieces couldn't give one excerpt.
  expect not found.any(
    one => found.any(
      next => (one.article, one.offset, one.span.end)
        == (next.article, next.offset, next.span.start)
    )
  )
}

test "a copy that spells سيئ as سيء is still the agency's" {
  with_server(() => {
    desk = granted(papers, granting(50))
    _ = desk.load("mena", "{numbered(0, 8)} سيئ {numbered(8, 16)}", 20m)
    article = desk.load("nile", "{numbered(0, 8)} سيء {numbered(8, 16)}", 10m)
    expect desk.ask(article, 17).status() == 409
  })
}

// A search for these four took under a minute. Their keys add up as those of خبر6 to خبر9 do.
test "a passage whose words only hash alike is no copy" {
  with_server(() => {
    desk = granted(papers, granting(50))
    desk.grant("mena", granting(50))
    article = desk.load("nile", numbered(0, 10), 20m, by_mena)
    _ = desk.load("delta", "{numbered(0, 6)} كذا3642316 كذا2447145 كذا3917047 كذا268221", 10m)
    desk.withdraw("nile")
    expect desk.ask(article, 4, from_word: 6).status() == 409
  })
}

test "a copy that spells فيديو as ڤيديو is still the agency's, and keeps its spelling" {
  with_server(() => {
    desk = granted(papers, granting(50))
    wire = "أعلن الدكتور حسن رئيس الهيئة القومية للأنفاق اليوم في فيديو افتتاح المرحلة الأولى من الخط الرابع لمترو الأنفاق"
    printed = wire.replace("فيديو", "ڤيديو")
    _ = desk.load("mena", wire, 10m)
    article = desk.load("nile", printed, 1m)
    refused = desk.ask(article, 18)
    expect refused.status() == 409 and refused.text_at("error") == "no_agreement"

    desk.grant("mena", granting(40))
    expect desk.ask(article, 18).text_at("excerpt.text") == printed
  })
}

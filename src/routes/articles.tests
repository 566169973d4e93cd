import random
import server/scenarios
import ../scenes {
  add_account, article_at, article_json, granting, newsroom, report, respelled, with_server,
}

with scenarios

test "an article is stored as it was written, with its credits" {
  with_server(() => {
    editor = newsroom().editor
    credits = `[{"publisher":"mena","quote":"وزاره النقل"}]`
    id = editor.post("/articles", article_json("nile", report, 10m, credits)).text_at("id")
    stored = editor.get("/articles/{id}")
    expect stored.text_at("text") == report and stored.int_at("words") == 20
    expect stored.json_at("credits") == `[{"publisher":"mena","span":{"start":1,"end":3}}]`
    expect editor.get("/articles").text_at("articles.0.id") == id
  })
}

test "articles are listed newest first, in pages of 1 to 200" {
  with_server(() => {
    desk = newsroom()
    ids = [1, 2, 3].map(n => desk.load("nile", "خبر {n}", 1m * n))
    first = desk.editor.get("/articles?limit=2")
    expect first.int_at("articles.size") == 2
    expect [0, 1].map(i => first.text_at("articles.{i}.id")) == [ids[2], ids[1]]

    last = desk.editor.get("/articles?limit=2&from={first.text_at("next")}")
    expect last.int_at("articles.size") == 1 and last.text_at("articles.0.id") == ids[0]
    expect last.json_at("next") == "null"
    expect [200, 0, 201].map(limit => desk.editor.get("/articles?limit={limit}").status())
      == [200, 400, 400]
  })
}

test "loading an article again can't double its allowance" {
  with_server(() => {
    editor = newsroom().editor
    body = article_json("nile", report, 10m)
    expect editor.post("/articles", body).status() == 201
    expect editor.post("/articles", body).text_at("error") == "already_loaded"
  })
}

test "loading an article at another spelling of its address can't double its allowance" {
  with_server(() => {
    desk = newsroom()
    desk.grant("nile", granting(5))
    body = article_json("nile", report, 10m).replace(".example/", ".example/خبر-")
    article = desk.editor.post("/articles", body).text_at("id")
    _ = desk.editor.post("/articles", body.replace("/خبر-", "/%D8%AE%D8%A8%D8%B1-"))
    expect desk.ask(article, 5).int_at("excerpt.words") == 5
    expect desk.ask(article, 5, from_word: 5).status() == 409
  })
}

fn at_address(address: Str, text: Str, published_at: Moment) -> Text {
  article_at(address, "nile", text, published_at)
}

test "an article is known again by its address in any spelling, or by its words and its time" {
  with_server(() => {
    editor = newsroom().editor
    now = Clock.now()
    first = editor.post("/articles", at_address("https://nile.example/خبر?n=1", report, now))
    for site in ["https://nile.example", "http://NILE.example:80", "https://nile.example.:443"] {
      for page in ["/خبر?n=1", "/%D8%AE%D8%A8%D8%B1?n=%31", "/a/../%d8%aeبر?n=1"] {
        again = editor.post("/articles", at_address("{site}{page}", "نص آخر", now - 1m))
        expect again.status() == 409
      }
    }

    for address in ["https://m.nile.example/7", "https://nile.example/خبر?n=1&utm_source=x#top"] {
      expect editor.post("/articles", at_address(address, respelled, now)).status() == 409
    }

    // These are other articles.
    for (page, text, time) in [
      ("/خبر?n=2", report, now - 1m),
      ("/خبر?n=1#update-2", "{report} تحديث", now),
      (":8443/خبر?n=1", "واحد", now),
      ("/a", "اثنان", now),
      ("/A", "ثلاثة", now),
      ("/100%", "أربعة", now),
      ("/%ff", "خمسة", now),
      ("/%fe", "ستة", now),
    ] {
      other = editor.post("/articles", at_address("https://nile.example{page}", text, time))
      expect other.status() == 201
    }

    expect editor.delete("/articles/{first.text_at("id")}").status() == 204
    expect editor.post("/articles", at_address("http://nile.example/خبر?n=1", report, now)).status()
      == 201
  })
}

test "an article that can't be attributed is refused" {
  with_server(() => {
    editor = newsroom().editor
    for (body, code) in [
      (article_json("nobody", report, 10m), "unknown_publisher"),
      (article_json("nile", report, 10m, `[{"publisher":"nobody"}]`), "unknown_publisher"),
      (
        article_json("nile", report, 10m, `[{"publisher":"mena","quote":"قطار"}]`),
        "quote_not_found",
      ),
      (article_json("nile", "... ـــ", 10m), "no_words"),
      (
        article_json(
          "nile",
          List.filled_by(1_001, i => "لا {i}").join(" "),
          10m,
          `[{"publisher":"mena","quote":"لا"}]`,
        ),
        "too_many_credits",
      ),
    ] {
      expect editor.post("/articles", body).text_at("error") == code
    }

    expect editor.post(
      "/articles",
      article_json("nile", report, 10m).replace("https", "javascript"),
    ).status() == 400
  })
}

test "a site can't load or read whole articles" {
  with_server(() => {
    desk = newsroom()
    site = add_account(desk.admin, "front", `"site"`)
    id = desk.load("nile", report, 10m)
    expect site.get("/articles/{id}").status() == 403
    expect site.get("/articles/{id}/attribution").status() == 403
    expect site.get("/articles").status() == 403
    expect site.post("/articles", article_json("delta", report, 5m)).status() == 403
  })
}

test "a shared passage is the first publisher's, until a copy credits an agency" {
  with_server(() => {
    desk = newsroom()
    delta = desk.load("delta", "كتب أحمد علي: {respelled} ولم يذكر التكلفة", 10m)
    nile = desk.load("nile", report, 20m)
    before = desk.editor.get("/articles/{delta}/attribution")
    expect [0, 1, 2].map(i => before.text_at("passages.{i}.rights.0.holder"))
      == ["delta", "nile", "delta"]
    expect before.text_at("passages.1.text") == respelled
    expect before.text_at("copies.0.article") == nile
    expect before.json_at("copies.0.span") == `{"start":3,"end":23}`
    expect before.json_at("copies.0.their_span") == `{"start":0,"end":20}`

    // Only the words that this one credits become the agency's.
    _ = desk.load(
      "nile",
      "عاجل: {report}",
      5m,
      `[{"publisher":"mena","quote":"عاجل أعلنت وزارة النقل"}]`,
    )
    after = desk.editor.get("/articles/{delta}/attribution")
    expect [0, 1, 2, 3].map(i => after.text_at("passages.{i}.rights.0.holder"))
      == ["delta", "mena", "nile", "delta"]
    expect after.json_at("passages.1.span") == `{"start":3,"end":6}`
  })
}

test "an agency's own report needs no credit" {
  with_server(() => {
    desk = newsroom()
    (nile, wire) = (desk.load("nile", respelled, 20m), desk.load("mena", report, 10m))
    found = desk.editor.get("/articles/{nile}/attribution")
    expect found.int_at("passages.size") == 1
    expect found.text_at("passages.0.rights.0.holder") == "mena"
    expect found.text_at("passages.0.rights.0.original") == wire
  })
}

test "an article may have the same ten words in 100 places, and no more" {
  with_server(() => {
    editor = newsroom().editor
    expect editor.post("/articles", article_json("nile", "عاجل ".repeat(109), 1m)).status() == 201
    for count in [110, 10_000] {
      refused = editor.post("/articles", article_json("nile", "عاجل ".repeat(count), 1m))
      expect refused.status() == 422 and refused.text_at("error") == "too_repetitive"
    }
  })
}

// A refrain of 1 to 12 words, about as often as is allowed, with other words between some repeats.
fn random_refrains(edit rng: random.Rng) -> List<Int> {
  (period, gap_odds) = (1 + rng.below(12), [1, 40, 1_000][rng.below(3)])
  var numbers = List<Int>()
  for i in 0..95 + rng.below(20) {
    numbers += List.filled_by(period, at => at)
    if rng.below(gap_odds) == 0 { numbers.push(100 + i) }
  }

  numbers
}

test "a text is too repetitive just when counting every place says so, in any spelling" (
  seed: u32,
) {
  var rng = random.new(seed)
  numbers = random_refrains(edit rng)
  starts = List.filled_by(numbers.size - 9, at => at)
  is_over = starts.any(one => {
    starts.count(other => numbers[one..one + 10] == numbers[other..other + 10]) > 100
  })

  new = NewArticle {
    publisher: "nile",
    title: "خبر",
    url: "https://nile.example/1",
    published_at: Moment.epoch(),
    text: numbers.map(number => "{["أمة", "امه", "أُمَّة"][rng.below(3)]}{number}").join(" "),
  }

  if is_over {
    expect new.to_article() fails error.Error { status: 422, code: "too_repetitive", .. }
  } else {
    expect new.to_article().words.size == numbers.size
  }
}

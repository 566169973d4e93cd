import tasks
import server/scenarios { wait }
import ../scenes {
  add_account, article_json, by_mena, flash, granted, granting, newsroom, report, respelled,
  usual_terms, with_server,
}
import ../terms { Terms }

with scenarios

test "a quote in any spelling shows the source's own characters" {
  with_server(() => {
    desk = newsroom()
    desk.grant("nile", granting(30))
    id = desk.quote(desk.load("nile", respelled, 10m), "المرحلة الأولى من الخط").text_at("id")
    site = add_account(desk.admin, "front", `"site"`)
    expect site.get("/passes/{id}").text_at("excerpt.text") == "المرحله الاولي من الخـــط"
    expect site.delete("/passes/{id}").status() == 403
  })
}

test "a quote gets its first place in the article, even if a later one has its spelling" {
  with_server(() => {
    desk = granted(["mena", "nile", "delta"])
    pass = desk.quote(desk.load("nile", "قَالَ الوزير نعم ثم قال الوزير لا", 1m), "قال الوزير")
    expect pass.text_at("excerpt.text") == "قَالَ الوزير"
    expect pass.json_at("excerpt.span") == `{"start":0,"end":2}`
  })
}

// As many JSON writers send it, with an escape for each character that isn't ASCII.
fn escaped(body: Str) -> Text {
  body.char_list().map(c => if Int(c) < 128 { "{c}" } else { `\u` + Int(c).hex(4) }).join("")
}

test "the longest article, credit and quote can each be sent in escapes" {
  with_server(() => {
    desk = newsroom()
    for publisher in ["mena", "nile"] { desk.grant(publisher, granting(1_000)) }

    // The longer word makes the text 200,000 bytes.
    word = each("مُسْتَشْفَيَاتٌ", "مُ".repeat(49))
    text = List.filled_by(1_000, i => "{word}{i.zero_pad(3)} ").join("")
    credits = `[{"publisher":"mena","quote":"QUOTE"}]`.replace("QUOTE", text)
    article = desk.editor.post("/articles", escaped(article_json("nile", text, 10m, credits)))
    body = json.object().put("article", article.text_at("id")).put("quote", text).finish()
    expect desk.editor.post("/passes", escaped(body)).int_at("excerpt.words") == 1_000
  })
}

test "an article's live excerpts share its allowance, and a release frees its words" {
  with_server(() => {
    desk = newsroom()
    desk.grant("nile", Terms { ..granting(12), excerpt_words: 8 })
    article = desk.load("nile", report, 10m)
    first = desk.ask(article, 10)
    expect first.int_at("excerpt.words") == 8
    expect desk.ask(article, 10, min_words: 5).text_at("error") == "allowance_used"
    expect desk.ask(article, 10, from_word: 15).text_at("excerpt.text") == "شهر مارس المقبل، بحسب"
    expect desk.ask(article, 1).text_at("error") == "allowance_used"

    for _ in 0..2 {
      expect desk.editor.delete("/passes/{first.text_at("id")}").status() == 204
    }

    expect desk.latest(first).json_at("excerpt") == "null"
    expect desk.ask(article, 10).int_at("excerpt.words") == 8
  })
}

test "each of a paper's own versions of a report has an allowance" {
  with_server(() => {
    desk = granted(["mena", "delta"])
    desk.grant("nile", Terms { ..usual_terms, article_words: 12 })
    (first, later) = (desk.load("nile", flash, 10m), desk.load("nile", "{flash} صباحا", 5m))
    for source in [first, later] {
      pass = desk.ask(first, 12)
      expect pass.text_at("excerpt.article") == source and pass.int_at("excerpt.words") == 12
    }

    refused = desk.ask(first, 12)
    expect refused.status() == 409 and refused.text_at("error") == "allowance_used"
  })
}

test "editors who ask at once can't overdraw an allowance" {
  with_server(() => {
    desk = newsroom()
    desk.grant("nile", granting(12))
    article = desk.load("nile", report, 10m)
    replies = simulate(only: [], () => tasks.map_index(4, _ => desk.ask(article, 5)))
    expect replies
        .filter(reply => reply.status() == 201)
        .map(reply => reply.int_at("excerpt.words"))
        .sorted()
      == [2, 5, 5]
  })
}

test "an agency's passage follows its delay and period, from its first printing, in any paper" {
  with_server(() => {
    desk = newsroom()
    for paper in ["nile", "delta"] { desk.grant(paper, granting(50)) }
    (nile, delta) = (desk.load("nile", report, 10m, by_mena), desk.load("delta", respelled, 1m))
    article = each(nile, delta)
    expect desk.ask(article, 20).text_at("error") == "no_agreement"

    desk.grant("mena", Terms { ..granting(50), delay_seconds: 900, display_seconds: 600 })
    expect desk.ask(article, 20).text_at("error") == "too_early"
    wait(5m)
    pass = desk.ask(article, 20)
    expect pass.text_at("excerpt.rights_holders.0.id") == "mena"
    wait(10m)
    expect desk.latest(pass).json_at("excerpt") == "null"
    expect desk.ask(article, 20).text_at("error") == "period_over"
  })
}

test "all the papers that carry a report share the agency's one allowance" {
  with_server(() => {
    desk = newsroom()
    for paper in ["nile", "delta"] { desk.grant(paper, granting(50)) }
    desk.grant("mena", granting(10))
    nile = desk.load("nile", report, 10m, by_mena)
    delta = desk.load("delta", "{respelled} وعلق خبير على الخطة", 5m)
    expect desk.ask(nile, 7).int_at("excerpt.words") == 7
    expect desk.ask(delta, 7, from_word: 10).int_at("excerpt.words") == 3

    // The paper's own words are still there to be had.
    expect desk.ask(delta, 24).text_at("excerpt.text") == "وعلق خبير على الخطة"
  })
}

test "a repeated request shows the pass as it is now" {
  with_server(() => {
    desk = newsroom()
    desk.grant("nile", granting(12))
    body = json.object().put("article", desk.load("nile", report, 10m)).put("words", 5).finish()
    editor = desk.editor.with_header("idempotency-key", "k")
    id = editor.post("/passes", body).text_at("id")
    _ = desk.editor.delete("/passes/{id}")
    again = editor.post("/passes", body)
    expect again.text_at("id") == id and again.json_at("excerpt") == "null"
  })
}

test "a request has to name words that the article has" {
  with_server(() => {
    desk = newsroom()
    desk.grant("nile", granting(12))
    article = desk.load("nile", report, 10m)
    expect desk.ask("nothing", 5).status() == 404
    expect desk.ask(article, 5, from_word: 20).text_at("error") == "out_of_range"
    expect desk.ask(article, 5, from_word: 18, min_words: 3).text_at("error") == "out_of_range"
    expect desk.editor.post("/passes", json.object().put("article", article).finish())
        .text_at("error")
      == "bad_selection"
  })
}

test "words that one paper can't give come from another that carried the report" {
  with_server(() => {
    desk = newsroom()
    for publisher in ["mena", "delta"] { desk.grant(publisher, granting(50)) }
    nile = desk.load("nile", "القاهرة - {report}", 10m, by_mena)
    _ = desk.load("delta", respelled, 5m)
    pass = desk.ask(nile, 4)
    expect pass.text_at("excerpt.source.id") == "delta"
    expect pass.text_at("excerpt.text") == "اَعْلَنَتْ وزاره النقل"

    // The article that was asked for wins a tie, and loses to a longer excerpt.
    desk.grant("nile", granting(5))
    expect desk.ask(nile, 8).text_at("excerpt.source.id") == "delta"
    expect desk.ask(nile, 6).text_at("excerpt.source.id") == "nile"
  })
}

test "copying a paper's own story doesn't make it free to quote" {
  with_server(() => {
    desk = newsroom()
    desk.grant("delta", granting(50))
    (nile, delta) = (desk.load("nile", report, 10m), desk.load("delta", respelled, 5m))
    expect desk.ask(each(nile, delta), 10).text_at("error") == "no_agreement"
  })
}

test "an agency sees the live passes on its words, and editors see every pass" {
  with_server(() => {
    desk = newsroom()
    for publisher in ["mena", "nile"] { desk.grant(publisher, granting(50)) }
    article = desk.load(
      "nile",
      "{report} وعلق خبير على الخطة",
      10m,
      `[{"publisher":"mena","quote":"وزارة النقل"}]`,
    )
    (credited, own) =
      (desk.ask(article, 4).text_at("id"), desk.ask(article, 4, from_word: 20).text_at("id"))
    agency = add_account(desk.admin, "magdi", `{"publisher":"mena"}`)
    seen = agency.get("/publishers/mena/passes")
    expect seen.int_at("passes.size") == 1 and seen.text_at("passes.0.id") == credited
    expect agency.get("/publishers/nile/passes").status() == 403
    expect agency.get("/passes").status() == 403

    first = desk.editor.get("/passes?limit=1")
    expect first.text_at("passes.0.id") == own
    expect desk.editor.get("/passes?from={first.text_at("next")}").text_at("passes.0.id")
      == credited
  })
}

test "an agency's delay on a new paragraph doesn't hold back the older one beside it" {
  with_server(() => {
    desk = newsroom()
    desk.grant("nile", granting(50))
    desk.grant("mena", Terms { ..granting(50), delay_seconds: 600 })
    _ = desk.load("delta", respelled, 20m, by_mena)
    update = desk.load("nile", "{report} وأضافت الوزارة تفاصيل جديدة", 1m, by_mena)
    expect desk.ask(update, 24).text_at("excerpt.text") == report
  })
}

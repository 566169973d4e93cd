import tasks
import server/scenarios { kill, start }
import ../samples { numbered }
import ../scenes {
  Newsroom, add_account, by_mena, granted, granting, newsroom, papers, usual_terms, with_server,
}

with scenarios

// These have 12 words and 10.
const formula = "قال المتحدث الرسمي باسم رئاسة الجمهورية إن السيد الرئيس عبد الفتاح السيسي"
const news = "استقبل اليوم وزير خارجية اليونان في قصر الاتحادية لبحث التعاون"
const lead = "{formula} {news}"

const year = 24h * 365

fn body(text: Str) -> Text { json.object().put("text", text).finish() }

fn Newsroom.list(self, text: Str) -> scenarios.Reply { @admin.post("/stock-phrases", body(text)) }

test "an old article's formula cuts today's lead, unless it's listed" {
  with_server(() => {
    desk = granted(papers)
    _ = desk.load("wadi", "{formula} زار أسوان", year)
    article = desk.load("nile", lead, 1m)
    first = desk.ask(article, 22)
    expect first.text_at("excerpt.text") == news

    listed = desk.list(formula)
    expect listed.status() == 201 and listed.text_at("text") == formula
    expect desk.latest(first).text_at("excerpt.text") == news
    second = desk.ask(article, 22)
    expect second.text_at("excerpt.text") == lead
    expect second.int_at("excerpt.rights_holders.size") == 0

    kill()
    start([])
    expect desk.editor.get("/stock-phrases").json_at("stock_phrases") == "[{listed.body}]"
    for status in [204, 404] {
      expect desk.admin.delete("/stock-phrases/{listed.text_at("id")}").status() == status
    }

    expect desk.latest(second).text_at("excerpt.text") == news
    expect desk.latest(second).text_at("history.1.cause") == "phrase_deleted"
  })
}

test "a true copy keeps its whole lead, and can replace it" {
  with_server(() => {
    desk = granted(papers)
    desk.grant("mena", usual_terms)
    expect desk.list(formula).status() == 201
    _ = desk.load("wadi", "{formula} زار أسوان", year)
    _ = desk.load("mena", lead, 10m)
    _ = desk.load("delta", lead, 1m)
    pass = desk.ask(desk.load("nile", lead, 1m), 22)
    expect pass.text_at("excerpt.text") == lead
    expect pass.text_at("excerpt.rights_holders.0.id") == "mena"

    desk.withdraw("nile")
    expect desk.latest(pass).text_at("excerpt.text") == lead
    expect ["mena", "delta"].has(desk.latest(pass).text_at("excerpt.source.id"))
    desk.withdraw("mena")
    expect desk.latest(pass).text_at("status") == "ended"
  })
}

test "a formula and nine more words are no passage, and a credit covers only its own formula" {
  with_server(() => {
    desk = granted(papers)
    expect desk.list(formula).status() == 201
    _ = desk.load("mena", lead, 10m)
    text = lead.replace("التعاون", "الهجرة")
    pass = desk.ask(desk.load("nile", text, 1m), 22)
    expect pass.text_at("excerpt.text") == text

    refused = desk.ask(desk.load("delta", "{formula} زار أسوان", 1m, by_mena), 12)
    expect refused.status() == 409 and refused.text_at("error") == "no_agreement"
    expect desk.latest(pass).body == pass.body
  })
}

test "listing a formula takes a pass on it off its first printer's books" {
  with_server(() => {
    desk = granted(papers)
    _ = desk.load("wadi", "{formula} زار أسوان", 10m)
    pass = desk.ask(desk.load("nile", lead, 1m), 22)
    expect pass.text_at("excerpt.rights_holders.0.id") == "wadi"
    expect desk.list(formula).status() == 201
    desk.withdraw("wadi")
    expect desk.latest(pass).text_at("excerpt.text") == lead
  })
}

test "passes that are asked for while a formula is being deleted all come under its agency" {
  with_server(() => {
    desk = granted(papers)
    desk.grant("mena", granting(10))
    id = desk.list(formula).text_at("id")
    _ = desk.load("mena", "{formula} زار أسوان", 10m)
    article = desk.load("nile", lead, 1m)
    _ = simulate(only: [], () => tasks.map_index(4, i => {
      if i == 1 { desk.admin.delete("/stock-phrases/{id}") } else { desk.ask(article, 4) }
    }))

    passes = desk.editor.get("/publishers/mena/passes")
    expect [0, 1, 2].map(i => passes.int_at("passes.{i}.excerpt.words")) == [2, 4, 4]
  })
}

test "only the admin lists a phrase, of 5 to 40 words, and only once" {
  with_server(() => {
    desk = newsroom()
    site = add_account(desk.admin, "front", `"site"`)
    publisher = add_account(desk.admin, "nadia", `{"publisher":"nile"}`)
    id = desk.list(formula).text_at("id")
    for other in [desk.editor, site, publisher] {
      expect other.post("/stock-phrases", body(news)).status() == 403
      expect other.delete("/stock-phrases/{id}").status() == 403
    }

    expect [0, 4, 41, 40, 5, 6].map(size => desk.list(numbered(0, size)).status())
      == [400, 400, 400, 201, 201, 201]
    expect desk.list(formula.replace("قال", "قَالَ")).status() == 409
  })
}

test "a 1,001st phrase is refused" {
  set_time_limit(120s)
  with_server(() => {
    desk = newsroom()
    ids = List.filled_by(1_000, i => desk.list("{i} {news}").text_at("id"))
    refused = desk.list(formula)
    expect refused.status() == 409 and refused.text_at("error") == "too_many_phrases"
    expect desk.admin.delete("/stock-phrases/{ids[0]}").status() == 204
    expect desk.list(formula).status() == 201
  })
}

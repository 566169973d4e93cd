// The words in a pass's history, and who is given them.
import json
import server/scenarios { Reply, kill, set_disk_fault, start, wait }
import ./scenes {
  Newsroom, add_account, article_json, granted, latest_for, metro, newsroom, usual_terms,
  with_server,
}
import ./terms { Terms }

with scenarios

const statement = "قَالَ الوزير: «لن نرفع الأسعار» هذا العام."
const five_words = "قَالَ الوزير: «لن نرفع الأسعار»"
const three_words = "قَالَ الوزير: «لن"

const reworded = metro.replace("وزارة", "وزاره").replace("اليوم", "أمس")

fn granted_for_admin() -> Newsroom {
  admin = granted(["mena", "nile"]).admin
  Newsroom { admin, editor: admin }
}

// Each entry's `change` and `text`. The field has to be there, even if it's null.
fn entries(reply: Reply, path: Str = "history") -> List<Text> {
  List.filled_by(reply.int_at("{path}.size"), i => {
    field = "{path}.{i}.text"
    text = if reply.json_at(field) == "null" { "null" } else { reply.text_at(field) }
    "{reply.text_at("{path}.{i}.change")}: {text}"
  })
}

test "a history has the words that were issued, shortened and last shown" {
  with_server(() => {
    desk = granted_for_admin()
    pass = desk.ask(desk.load("nile", statement, 1m), 5)
    expect entries(pass) == ["issued: {five_words}"]
    expect pass.text_at("excerpt.text") == five_words

    desk.grant("nile", Terms { ..usual_terms, excerpt_words: 3 })
    desk.grant("nile", usual_terms)
    shortened = desk.latest(pass)
    expect entries(shortened) == ["issued: {five_words}", "shortened: {three_words}"]
    expect shortened.json_at("history.0") == pass.json_at("history.0")
    expect shortened.text_at("excerpt.text") == three_words

    // No text is saved with a pass, so this is also how one from before `text` is read.
    kill()
    start([])
    expect desk.latest(pass).body == shortened.body

    expect desk.admin.delete("/passes/{pass.text_at("id")}").status() == 204
    ended = desk.latest(pass)
    expect ended.json_at("excerpt") == "null"
    expect entries(ended) == entries(shortened) + ["ended: {three_words}"]
    for i in 0..2 {
      expect ended.json_at("history.{i}") == shortened.json_at("history.{i}")
    }
  })
}

test "a history has both wordings across a restart, until an article is removed" {
  with_server(() => {
    desk = granted_for_admin()
    _ = desk.load("mena", metro, 10m)
    body = article_json("nile", reworded, 1m)
    article = desk.admin.post("/articles", body).text_at("id")
    pass = desk.ask(article, 15, follow_edits: true)
    desk.withdraw("nile")
    desk.grant("nile", usual_terms)
    both = ["issued: {reworded}", "replaced: {metro}"]
    expect entries(desk.latest(pass)) == both

    kill()
    start([])
    expect entries(desk.latest(pass)) == both
    for list in ["/passes", "/publishers/mena/passes"] {
      expect entries(desk.admin.get(list), "passes.0.history") == both
    }

    expect desk.admin.delete("/articles/{article}").status() == 204
    removed = desk.latest(pass)
    expect entries(removed) == ["issued: null", "replaced: {metro}"]
    for field in ["at", "cause", "article", "span"] {
      expect removed.json_at("history.0.{field}") == pass.json_at("history.0.{field}")
    }

    expect desk.admin.post("/articles", body).status() == 201
    expect desk.latest(pass).json_at("history") == removed.json_at("history")
  })
}

test "once a pass's own article is removed, even a repeated request has none of its words" {
  with_server(() => {
    desk = granted(["mena", "nile"])
    article = desk.load("nile", statement, 1m)
    body = json.object().put("article", article).put("words", 5).finish()
    editor = desk.editor.with_header("idempotency-key", "k")
    expect entries(editor.post("/passes", body)) == ["issued: {five_words}"]
    expect desk.editor.delete("/articles/{article}").status() == 204
    expect entries(editor.post("/passes", body)) == ["issued: null", "ended: null"]
  })
}

test "only an editor is given the words that a pass no longer shows" {
  with_server(() => {
    desk = granted(["mena", "nile"])
    site = add_account(desk.admin, "front", `"site"`)
    agency = add_account(desk.admin, "magdi", `{"publisher":"mena"}`)
    _ = desk.load("mena", metro, 10m)
    pass = desk.ask(desk.load("nile", reworded, 1m), 15, follow_edits: true)
    expect entries(latest_for(site, pass)) == ["issued: {reworded}"]

    desk.withdraw("nile")
    desk.grant("mena", Terms { ..usual_terms, excerpt_words: 2 })
    shown = "shortened: أعلنت وزارة"
    for_others: List<Text> = ["issued: null", "replaced: null", shown]
    expect entries(latest_for(site, pass)) == for_others
    expect entries(agency.get("/publishers/mena/passes"), "passes.0.history") == for_others
    expect entries(desk.latest(pass)) == ["issued: {reworded}", "replaced: {metro}", shown]
  })
}

test "however a pass ends, a site is given none of its words, and an editor all of them" {
  with_server(() => {
    desk = granted(["mena", "nile"])
    site = add_account(desk.admin, "front", `"site"`)
    desk.grant("nile", Terms { ..usual_terms, display_seconds: 120 })
    pass = desk.ask(desk.load("nile", statement, 1m, scenes.by_mena), 5)
    match each(0..5) {
      0 => desk.withdraw("nile")
      1 => desk.withdraw("mena")
      2 => desk.grant("mena", Terms { ..usual_terms, delay_seconds: 600 })
      3 => wait(2m)
      else => _ = desk.editor.delete("/passes/{pass.text_at("id")}")
    }

    expect entries(latest_for(site, pass)) == ["issued: null", "ended: null"]
    expect entries(desk.latest(pass)) == ["issued: {five_words}", "ended: {five_words}"]
  })
}

test "a site is given no words of a pass whose time is up, even if its review can't be saved" {
  with_server(() => {
    desk = granted(["mena", "nile"])
    site = add_account(desk.admin, "front", `"site"`)
    desk.grant("nile", Terms { ..usual_terms, display_seconds: 120 })
    pass = desk.ask(desk.load("nile", statement, 1m), 5)
    set_disk_fault(:full)
    wait(2m)
    expect latest_for(site, pass).text_at("status") == "under_review"
    expect entries(latest_for(site, pass)) == ["issued: null"]
    expect entries(desk.latest(pass)) == ["issued: {five_words}"]
  })
}

test "reading a history changes no pass, and uses no allowance" {
  with_server(() => {
    desk = newsroom()
    desk.grant("nile", scenes.granting(7))
    article = desk.load("nile", statement, 1m)
    pass = desk.ask(article, 5)
    desk.grant("nile", Terms { ..scenes.granting(7), excerpt_words: 3 })
    desk.grant("nile", scenes.granting(7))
    first = desk.latest(pass)
    for list in ["/passes", "/publishers/nile/passes"] {
      expect entries(desk.editor.get(list), "passes.0.history") == entries(first)
    }

    expect desk.latest(pass).body == first.body
    expect desk.ask(article, 7).int_at("excerpt.words") == 4
  })
}

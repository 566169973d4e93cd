// These tests find every route by themselves, including any that's added later.
import json
import server/access_test { Customer }
import server/request_search
import server/scenarios { anonymous }
import server/two_worlds
import ./scenes {
  Newsroom, add_account, add_publisher, article_json, newsroom, by_mena, granting, report,
  respelled, signed_in, with_server,
}

// Two set-ups run on one server, and would share an allowance if they shared a passage.
fn own_version(text: Str, name: Str) -> Text { text.replace("الرابع", name).replace("مارس", name) }

// Everyone works for one aggregator, so what these tests tell apart is roles.
fn set_up_roles(name: Str) -> Customer {
  admin = signed_in("admin")
  (agency, first, second) = ("{name}-wire", "{name}-first", "{name}-second")
  add_publisher(admin, agency, "agency")
  for paper in [first, second] { add_publisher(admin, paper, "paper") }
  desk = Newsroom { admin, editor: add_account(admin, "{name}-editor", `"editor"`) }
  site = add_account(admin, "{name}-site", `"site"`)
  publisher = add_account(admin, "{name}-publisher", "\{\"publisher\":\"{first}\"}")

  for id in [agency, first, second] { desk.grant(id, granting(12)) }
  article = desk.load(first, own_version(report, name), 10m, by_mena.replace("mena", agency))
  _ = desk.load(
    second,
    own_version(respelled, name),
    5m,
    `[{"publisher":"ID","quote":"وزارة النقل"}]`.replace("ID", agency),
  )
  _ = desk.quote(article, "النقل اليوم")
  for words in [3, 5] { _ = desk.ask(article, words) }
  desk.grant(first, granting(6))
  phrase = own_version("الخط الرابع لمترو الأنفاق أمام الركاب", name)
  _ = admin.post("/stock-phrases", json.object().put("text", phrase).finish())
  passwords =
    json.object().put("old_password", "{name}-spare password").put("new_password", "a better one")
  _ = add_account(admin, "{name}-spare", `"site"`).put("/me/password", passwords.finish())

  Customer {
    people: [admin, desk.editor, publisher, site],
    refused: [
      (desk.editor, "GET POST DELETE /accounts/*"),
      (desk.editor, "POST PUT DELETE /publishers/*"),
      (desk.editor, "POST DELETE /stock-phrases/*"),
      (publisher, "/* except /publishers/:id/* /login /logout /me/* /healthz"),
      (site, "/* except /passes/:id /login /logout /me/* /healthz"),
      (site, "DELETE /passes/:id"),
    ],
  }
}

test "each route refuses strangers and the roles that it isn't for" with scenarios {
  set_time_limit(5m)
  access_test.run(with_server, set_up_roles, [:shared("/*")])
}

test "no sequence of requests breaks a rule or gets a 500" (seed: request_search.Seed)
    with scenarios {
  set_time_limit(5m)
  request_search.run(with_server, seed, set_up_roles)
}

test "no route tells a site or a publisher any words but those on display" with scenarios {
  set_time_limit(5m)
  two_worlds.run(with_server, worlds => {
    desk = newsroom()
    site = add_account(desk.admin, "front", `"site"`)
    rival = add_account(desk.admin, "dina", `{"publisher":"delta"}`)
    for paper in ["nile", "delta"] { desk.grant(paper, granting(30)) }
    article = worlds
      .secretly_either(
        owner: desk.editor,
        outsiders: [site, rival, anonymous()],
        () => desk.editor.post("/articles", article_json("nile", report, 10m)),
        () => desk.editor.post(
          "/articles",
          article_json("nile", report.replace("مارس", "مايو"), 10m),
        ),
      )
      .text_at("id")

    // The first pass stays live. The second has the word that differs, and ends.
    _ = desk.ask(article, 4)
    _ = desk.ask(article, 4, from_word: 15)
    desk.grant("nile", granting(4))

    account = desk.admin.get("/accounts").text_at("accounts.1.id")
    phrase = desk.admin.post("/stock-phrases", `{"text":"أمام الركاب في شهر مارس"}`).text_at("id")
    for outsider in [site, rival, anonymous()] {
      _ = outsider.delete("/stock-phrases/{phrase}")
      _ = outsider.delete("/accounts/{account}")
      _ = outsider.delete("/publishers/delta/agreement")
    }
  })
}

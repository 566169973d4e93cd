// Copies that are cut in different places, so that some share words only through another.
import server/scenarios { Reply }
import ./scenes { Newsroom, add_publisher, by_mena, granting, newsroom, with_server }

with scenarios

// Words of one long report.
fn cut(start: Int, end: Int) -> Text {
  List.filled_by(end - start, i => "خبر{start + i}").join(" ")
}

// Three papers, which have agreements, and the agency mena, which has none.
fn three_papers() -> Newsroom {
  desk = newsroom()
  add_publisher(desk.admin, "sinai", "paper")
  for paper in ["nile", "delta", "sinai"] { desk.grant(paper, granting(50)) }
  desk
}

fn Newsroom.now(self, issued: Reply) -> Reply { @editor.get("/passes/{issued.text_at("id")}") }

test "a credit covers the same words in a copy that shares too few with the crediting one" {
  with_server(() => {
    desk = three_papers()
    whole = desk.load("nile", cut(0, 38), 30m)
    _ = desk.load("delta", cut(0, 15), 20m, by_mena)
    tail = desk.load("sinai", cut(8, 38), 10m)
    expect desk.ask(whole, 7, from_word: 8).text_at("error") == "no_agreement"
    expect desk.ask(tail, 7).text_at("error") == "no_agreement"
    expect desk.ask(tail, 12).text_at("excerpt.text") == cut(15, 20)

    desk.grant("mena", granting(9))
    expect desk.ask(tail, 7).text_at("excerpt.rights_holders.0.id") == "mena"
    expect desk.ask(whole, 7, from_word: 8).int_at("excerpt.words") == 2
  })
}

test "a paper that copied some words doesn't own them in the next copy" {
  with_server(() => {
    desk = three_papers()
    _ = desk.load("delta", cut(0, 15), 30m)
    _ = desk.load("nile", cut(0, 38), 20m)
    found = desk.editor.get("/articles/{desk.load("sinai", cut(8, 38), 10m)}/attribution")
    expect [0, 1].map(i => found.text_at("passages.{i}.rights.0.holder")) == ["delta", "nile"]
    expect found.text_at("passages.0.text") == cut(8, 15)
  })
}

test "a copy of a copy replaces a paper that withdraws" {
  with_server(() => {
    desk = three_papers()
    desk.grant("mena", granting(50))
    pass = desk.ask(desk.load("delta", cut(0, 15), 30m, by_mena), 7, from_word: 8)
    _ = desk.load("nile", cut(0, 38), 20m)
    _ = desk.load("sinai", cut(8, 38), 10m)
    for paper in ["nile", "delta"] { _ = desk.admin.delete("/publishers/{paper}/agreement") }
    expect desk.now(pass).text_at("excerpt.source.id") == "sinai"
    expect desk.now(pass).text_at("excerpt.text") == cut(8, 15)
  })
}

test "a live pass follows a credit that's two copies away, as long as the link is loaded" {
  with_server(() => {
    desk = three_papers()
    desk.grant("mena", granting(50))
    pass = desk.ask(desk.load("sinai", cut(8, 38), 30m), 7)
    link = desk.load("nile", cut(0, 38), 20m)
    _ = desk.load("delta", cut(0, 15), 10m, by_mena)
    expect desk.now(pass).text_at("excerpt.rights_holders.0.id") == "mena"

    expect desk.editor.delete("/articles/{link}").status() == 204
    expect desk.now(pass).int_at("excerpt.rights_holders.size") == 0
  })
}

test "a credit covers a passage that its article prints again" {
  with_server(() => {
    desk = three_papers()
    credit = `[{"publisher":"mena","quote":"QUOTE"}]`.replace("QUOTE", cut(0, 20))
    article = desk.load("nile", "{cut(0, 20)} وقال {cut(5, 15)}", 10m, credit)
    expect desk.ask(article, 10, from_word: 21).text_at("error") == "no_agreement"
  })
}

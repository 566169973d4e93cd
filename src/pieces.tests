// Copies that a paper has edited, which share pieces beyond a passage.
import json
import server/scenarios { Reply }
import ./samples { counting, numbered, written }
import ./scenes { Newsroom, edited, newsroom, usual_terms, wire, with_server }

with scenarios

// The attribution of nile's copy of mena's report.
fn attribution_of(report: Str, printed: Str) -> Reply {
  desk = newsroom()
  _ = desk.load("mena", report, 10m)
  desk.editor.get("/articles/{desk.load("nile", printed, 1m)}/attribution")
}

fn span_at(reply: Reply, path: Str) -> Text {
  "{reply.int_at("{path}.start")}-{reply.int_at("{path}.end")}"
}

fn holders(attribution: Reply) -> List<Text> {
  List.filled_by(attribution.int_at("passages.size"), i => {
    expect attribution.int_at("passages.{i}.rights.size") == 1
    "{span_at(attribution, "passages.{i}.span")} {attribution.text_at("passages.{i}.rights.0.holder")}"
  })
}

test "the pieces on either side of a passage are the agency's, and the edits are the paper's" {
  with_server(() => {
    found = attribution_of(wire, edited)
    expect holders(found) == ["0-7 mena", "7-8 nile", "8-20 mena", "20-21 nile", "21-26 mena"]
    expect found.int_at("copies.size") == 3
    for i, span in ["0-7", "8-20", "21-26"] {
      expect found.text_at("copies.{i}.publisher") == "mena"
      expect span_at(found, "copies.{i}.span") == span == span_at(found, "copies.{i}.their_span")
    }
  })
}

test "a piece needs the agency's agreement" {
  with_server(() => {
    desk = newsroom()
    desk.grant("nile", usual_terms)
    _ = desk.load("mena", wire, 10m)
    refused = desk.ask(desk.load("nile", edited, 1m), 26, min_words: 2)
    expect refused.status() == 409 and refused.text_at("error") == "no_agreement"
  })
}

test "a piece has three words, comes after at most five others, and needs a passage" {
  added = "في مؤتمر صحفي عقده بالقاهرة"
  cases: List<(Text, List<Text>)> = [
    (wire.replace("وقال", "{added} وقال"), ["0-20 mena", "20-25 nile", "25-31 mena"]),
    (wire.replace("وقال", "{added} صباحا وقال"), ["0-20 mena", "20-32 nile"]),
    (wire.replace("الوزارة", "الحكومة"), ["0-22 mena", "22-23 nile", "23-26 mena"]),
    (wire.replace("لن ترفع", "لا ترفع"), ["0-23 mena", "23-26 nile"]),
    (edited.replace("الرابع", "الثالث"), ["0-26 nile"]),
  ]
  (printed, expected) = each(cases)
  with_server(() => expect holders(attribution_of(wire, printed)) == expected)
}

// The numbered report, with a word changed in each `period` after its first ten.
fn with_edits(size: Int, period: Int) -> Text {
  written(counting(0, size).map(n => if n >= 10 and n % period == 2 { 1_000 + n } else { n }))
}

test "pieces go on for 40 words from their passage" {
  with_server(() => {
    printed = with_edits(80, period: 4)
    expect holders(attribution_of(numbered(0, 80), printed)).last_items(2)
      == ["47-50 mena", "50-80 nile"]
  })
}

test "a pass on a piece follows loads, removals and the stock phrases" {
  with_server(() => {
    desk = newsroom()
    for publisher in ["mena", "nile"] { desk.grant(publisher, usual_terms) }
    printed = with_edits(60, period: 8)
    pass = desk.ask(desk.load("nile", printed, 1m), 3, from_word: 47)

    original = desk.load("mena", numbered(0, 60), 10m)
    expect desk.holder_count(pass) == 1
    phrase = desk.admin.post("/stock-phrases", json.object().put("text", numbered(0, 5)).finish())
    expect desk.holder_count(pass) == 0
    expect desk.admin.delete("/stock-phrases/{phrase.text_at("id")}").status() == 204
    expect desk.holder_count(pass) == 1
    expect desk.editor.delete("/articles/{original}").status() == 204
    expect desk.holder_count(pass) == 0
  })
}

fn Newsroom.holder_count(self, pass: Reply) -> Int {
  @latest(pass).int_at("excerpt.rights_holders.size")
}

import json
import server/scenarios { Reply }
import ./scenes { Newsroom, newsroom, usual_terms, with_server }
import ./terms { Terms }

with scenarios

fn granted() -> Newsroom {
  desk = newsroom()
  for publisher in ["mena", "nile"] { desk.grant(publisher, usual_terms) }
  desk
}

fn Newsroom.latest(self, issued: Reply) -> Reply { @editor.get("/passes/{issued.text_at("id")}") }

fn Newsroom.quote(self, article: Str, quote: Str) -> Reply {
  @editor.post("/passes", json.object().put("article", article).put("quote", quote).finish())
}

fn shown(pass: Reply) -> Text { pass.text_at("excerpt.text") }

test "a new pass has all of a number or none of it" {
  with_server(() => {
    desk = granted()
    score = desk.load("nile", "فاز الأهلي 3-1 على الزمالك", 1m)
    expect shown(desk.ask(score, 3)) == "فاز الأهلي"
    expect shown(desk.ask(score, 4)) == "فاز الأهلي 3-1"
    expect shown(desk.ask(score, 3, from_word: 3)) == "على الزمالك"
    refused = desk.ask(score, 3, min_words: 3)
    expect refused.status() == 409 and refused.text_at("error") == "splits_number"

    expect shown(desk.ask(desk.load("nile", "بلغ العدد 5 000 000 زائر", 2m), 4)) == "بلغ العدد"
    forecast = desk.load("nile", "الحرارة بين 3 و-2 درجة ليلا", 3m)
    expect shown(desk.quote(forecast, "-2 درجة")) == "درجة"
    expect shown(desk.quote(forecast, "و-2 درجة")) == "و-2 درجة"
  })
}

test "so has one that's shortened" {
  with_server(() => {
    desk = granted()
    article = desk.load("nile", "يبدأ الحفل ١٠:٣٠ مساء اليوم", 1m)
    kept = [desk.ask(article, 6), desk.ask(article, 6, follow_edits: true)]
    strict = desk.ask(article, 6, min_words: 3)
    desk.grant("nile", Terms { ..usual_terms, excerpt_words: 3 })
    for issued in kept {
      pass = desk.latest(issued)
      expect shown(pass) == "يبدأ الحفل" and pass.json_at("excerpt.reworded") == "false"
      expect pass.text_at("history.1.change") == "shortened"
      expect pass.text_at("history.0.text") == "يبدأ الحفل ١٠:٣٠ مساء اليوم"
    }

    ended = desk.latest(strict)
    expect ended.text_at("status") == "ended"
    expect ended.text_at("history.1.cause") == "agreement_changed"
  })
}

// Loads an agency's reports into the built server, each with ten copies that have one word in 20
// edited.
import random
import web
import ./built { add_publisher, load }

const papers = 10

pub fn add_publishers(api: web.Client) {
  add_publisher(api, "agency", "agency")
  for paper in 0..papers { add_publisher(api, "paper-{paper}", "paper") }
}

fn edited(report: Str, paper: Int, edit rng: random.Rng) -> Text {
  var printed = List<Text>()
  for word in report.words() {
    match rng.below(60) {
      0 => printed.push("{word}ب{paper}")
      1 => printed += ["{word}ج{paper}", word]
      2 => {}
      else => printed.push(word)
    }
  }

  printed.join(" ")
}

// Returns the first paper's copy.
pub fn syndicate(api: web.Client, report: Str, edit rng: random.Rng) -> Text {
  _ = load(api, "agency", report)
  List.filled_by(papers, paper => load(api, "paper-{paper}", edited(report, paper, edit rng)))[0]
}

// Draws templates of many shapes, and loads a month of articles from each into the built server.
import random
import web
import ./built { add_publisher, numbered, with_server }
import ./dailies { Issue, run_series }

const papers = 3

// A line is runs of fixed words, some of them said again, with a slot after each. What fills a slot
// goes by the line and the day, each times some weight, and has only so many values.
data Slot { fixed: Text, by_line: Int, by_day: Int, values: Int }

fn random_line(edit rng: random.Rng, stem: Str) -> List<Slot> {
  List.filled_by(2 + rng.below(5), i => Slot {
    fixed: numbered("{stem}{rng.below(i + 1)}و", 3 + rng.below(6)),
    by_line: rng.below(3),
    by_day: rng.below(3),
    values: [4, 30, 1_000][rng.below(3)],
  })
}

// Its last word keeps any two days apart.
fn filled(line: [Slot], lines: Int, day: Int) -> Text {
  List
      .filled_by(
        lines,
        j => line
          .map(slot => {
            "{slot.fixed} رقم{(slot.by_line * j + slot.by_day * day) % slot.values}"
          })
          .join(" "),
      )
      .join("\n")
    + " يوم{day}"
}

fn main() { with_server(run) }

fn run(api: web.Client) {
  for i in 0..papers { add_publisher(api, "paper-{i}", "paper") }
  for seed in 0..8 {
    var rng = random.new(u64(seed))
    (line, lines, carriers) =
      (random_line(edit rng, "ق{seed}و"), 5 + rng.below(16), 1 + rng.below(papers))
    series = List.filled_by(30, i => Issue {
      publisher: "paper-{i % carriers}",
      age: 1h * (30 - i),
      text: filled(line, lines, i / carriers),
    })

    run_series(api, series, 20, follow_edits: rng.below(2) == 0)
  }
}

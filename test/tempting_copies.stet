// Draws reports that one paper prints daily with other words in their slots, and that many papers
// copy. That paper then withdraws under passes that follow edits. However many copies tempt a pass
// with words that it may not show, the passes have to be settled within 5 s, on the one version
// that's permitted.
import random
import web
import ./built { add_publisher, ask, in_time, load, numbered, read_pass, with_server, withdraw }

// The runs of fixed words, with `size` words that are the day's own between each two.
fn report(runs: [Text], day: Int, size: Int) -> Text {
  var text = copy runs[0]
  for slot, run in runs[1..] { text += " {numbered("يوم{day}و{slot}و", size)} {run}" }
  text
}

fn withdraw_under_passes(api: web.Client, seed: Int) {
  var rng = random.new(u64(seed))
  (days, copies, size) = (10 + rng.below(20), 10 + rng.below(20), 1 + rng.below(3))
  runs = List.filled_by(2 + rng.below(3), i => {
    numbered("ق{seed}و{i}و", rng.below(10) + if i == 0 { 10 } else { 3 })
  })

  (first, daily) = ("first-{seed}", "daily-{seed}")
  for id in [first, daily] { add_publisher(api, id, "paper") }
  permitted = report(runs, days, size + 1)
  _ = load(api, first, permitted, 1h * (days + 1))
  var articles = List<Text>()
  for day in 0..days {
    (text, age) = (report(runs, day, size), 1h * (days - day))
    articles.push(load(api, daily, text, age))
    for i in 0..copies { _ = load(api, "paper-{i}", text, age - 1m) }
  }

  ids = articles.map(article => ask(api, article, 1_000, follow_edits: true).id)
  in_time(5s, "withdrawal {seed}", () => withdraw(api, daily))
  for id in ids {
    pass = read_pass(api, id)
    if pass.excerpt?.text != some(permitted) {
      panic("after withdrawal {seed}, a pass is {pass.status}")
    }
  }
}

fn main() { with_server(run) }

fn run(api: web.Client) {
  for i in 0..30 { add_publisher(api, "paper-{i}", "paper") }
  for seed in 0..4 { withdraw_under_passes(api, seed) }
}

import tasks
import server/scenarios { Reply, kill, start }
import ./samples { numbered }
import ./scenes { Newsroom, by_mena, edited, granted, newsroom, usual_terms, wire, with_server }
import ./terms { Terms }

with scenarios

// The source, the text and `reworded`.
fn Newsroom.shown(self, issued: Reply) -> (Text, Text, Bool) {
  pass = @latest(issued)
  reworded = pass.json_at("excerpt.reworded")
  expect reworded == "true" or reworded == "false"
  (pass.text_at("excerpt.source.id"), pass.text_at("excerpt.text"), reworded == "true")
}

fn part(text: Str, start: Int, end: Int) -> Text { text.words().list()[start..end].join(" ") }

test "only a pass that follows edits takes the agency's wording, and it says so" {
  with_server(() => {
    desk = granted(["mena", "nile"])
    _ = desk.load("mena", wire, 10m)
    article = desk.load("nile", edited, 1m)
    (exact, follower) = (desk.ask(article, 26), desk.ask(article, 26, follow_edits: true))
    expect desk.shown(exact) == desk.shown(follower) == ("nile", edited, false)

    desk.withdraw("nile")
    for step in 0..3 {
      if step == 1 {
        kill()
        start([])
      }

      if step == 2 {
        expect desk.editor.delete("/articles/{article}").status() == 204
      }

      expect desk.shown(exact) == ("mena", part(wire, 8, 20), false)
      expect desk.shown(follower) == ("mena", wire, true)
    }

    desk.grant("mena", Terms { ..usual_terms, excerpt_words: 13 })
    expect desk.shown(follower) == ("mena", part(wire, 8, 20), false)

    desk.withdraw("mena")
    ended = [exact, follower].map(pass => desk.latest(pass))
    expect ended.map(pass => pass.text_at("status")) == ["ended", "ended"]
    expect ended.map(pass => pass.json_at("follow_edits")) == ["false", "true"]
  })
}

test "min_words counts the kept words, and the allowance counts all that are shown" {
  with_server(() => {
    desk = newsroom()
    desk.grant("mena", Terms { ..usual_terms, article_words: 30 })
    (report, article) = (desk.load("mena", wire, 10m), desk.load("nile", edited, 1m))
    expect desk.ask(article, 26, min_words: 25, follow_edits: true).status() == 409
    pass = desk.ask(article, 26, min_words: 24, follow_edits: true)
    expect desk.shown(pass) == ("mena", wire, true)
    expect desk.ask(report, 10).int_at("excerpt.words") == 4

    // Its 25 words would have only 23 of its own.
    desk.grant("mena", Terms { ..usual_terms, excerpt_words: 25 })
    expect desk.latest(pass).text_at("status") == "ended"
  })
}

test "an added word needs its holder's permission, and a dropped one is never won back" {
  with_server(() => {
    desk = granted(["mena", "nile", "delta"])
    article = desk.load("nile", wire, 10m, by_mena)
    _ = desk.load("delta", edited, 1m, `[{"publisher":"wadi","quote":"أمس"}]`)
    pass = desk.ask(article, 26, follow_edits: true)
    expect desk.shown(pass) == ("nile", wire, false)

    desk.withdraw("nile")
    moved = desk.latest(pass)
    expect desk.shown(pass) == ("delta", part(edited, 8, 26), true)
    expect moved.json_at("excerpt.rights_holders") == `[{"id":"mena","name":"أ ش أ"}]`

    desk.grant("nile", usual_terms)
    expect desk.latest(pass).body == moved.body
    desk.withdraw("delta")
    expect desk.shown(pass) == ("nile", part(wire, 8, 26), false)
  })
}

test "added words count toward a pass's 1,000" {
  with_server(() => {
    desk = newsroom()
    desk.grant("mena", scenes.granting(5_000))
    _ = desk.load("mena", numbered(0, 1_005), 10m)
    article = desk.load("nile", "{numbered(0, 500)} {numbered(505, 1_005)}", 1m)
    expect desk.ask(article, 1_000, min_words: 996, follow_edits: true).status() == 409
    pass = desk.ask(article, 1_000, min_words: 995, follow_edits: true)
    expect desk.shown(pass) == ("mena", numbered(0, 1_000), true)
  })
}

test "on a tie a pass stays with its article, even for a version with more edits" {
  with_server(() => {
    desk = granted(["mena", "nile", "delta"])
    _ = desk.load("mena", "{numbered(0, 10)} جديد {numbered(10, 21)}", 10m)
    _ = desk.load("delta", numbered(0, 20), 5m)
    pass = desk.ask(desk.load("nile", numbered(0, 21), 1m), 21, follow_edits: true)
    desk.withdraw("nile")
    expect desk.shown(pass).0 == "mena"

    desk.grant("mena", Terms { ..usual_terms, excerpt_words: 21 })
    expect desk.shown(pass) == ("mena", "{numbered(0, 10)} جديد {numbered(10, 20)}", true)
  })
}

test "of other articles, a pass takes the one with the fewest edits, and then the earliest" {
  with_server(() => {
    desk = granted(["mena", "delta", "wadi"])
    _ = desk.load("mena", "{numbered(0, 10)} جديد آخر {numbered(10, 24)}", 10m)
    _ = desk.load("delta", "{numbered(0, 20)} قال {numbered(20, 24)}", 3m)
    _ = desk.load("wadi", "{numbered(0, 12)} أمس {numbered(12, 24)}", 5m)
    article = desk.load("nile", numbered(0, 24), 1m)
    expect desk.shown(desk.ask(article, 24, follow_edits: true)).0 == "wadi"
  })
}

test "where exact excerpts tie, a pass that follows edits gets the one that any pass would" {
  with_server(() => {
    desk = granted(["delta", "wadi"])
    desk.grant("mena", Terms { ..usual_terms, excerpt_words: 5 })
    _ = desk.load("delta", numbered(0, 12), 10m, by_mena)
    _ = desk.load("wadi", "{numbered(0, 6)} أمس {numbered(7, 24)}", 5m, by_mena)
    article = desk.load("nile", numbered(0, 24), 1m, by_mena)
    expect desk.shown(desk.ask(article, 24, follow_edits: each(false, true)))
      == ("wadi", numbered(7, 12), false)
  })
}

test "passes that are reworded while others are asked for can't overdraw an allowance" {
  with_server(() => {
    desk = granted(["nile"])
    desk.grant("mena", Terms { ..usual_terms, article_words: 50 })
    _ = desk.load("mena", wire, 10m)
    article = desk.load("nile", edited, 1m)
    first = desk.ask(article, 26, follow_edits: true)
    _ = simulate(only: [], () => tasks.map_index(3, i => {
      if i == 0 { desk.withdraw("nile") } else { _ = desk.ask(article, 26, follow_edits: true) }
    }))

    expect desk.shown(first) == ("mena", wire, true)
    live = desk.editor.get("/publishers/mena/passes")
    sizes = List.filled_by(live.int_at("passes.size"), i => live.int_at("passes.{i}.excerpt.words"))
    expect sizes.sum() == 50
  })
}

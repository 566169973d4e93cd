// The first start of a version that attributes words differently.
import ./passes { Charge, Excerpt }
import ./samples { numbered }
import ./scenes { edited, usual_terms, wire }
import ./spans { Span }

const now = Moment.epoch()

// An older version has issued a pass for the first words of Nile's copy, and charged only Nile.
fn before_upgrade(version: Int, report: Str, printed: Str, size: Size) -> State {
  var state = State { attribution_version: version }
  for (id, text) in [("mena", report), ("nile", printed)] {
    samples.add_printer(edit state, id, text)
  }

  state.agreements.insert("nile", usual_terms)
  excerpt = Excerpt {
    article: "nile",
    span: Span { start: 0, end: size },
    charges: [Charge { publisher: "nile", article: "nile", words: size, published_at: now }],
    until: now + 24h,
  }

  state.passes.insert("p", Pass.issue(excerpt, 1, now))
  state
}

test "a pass that an older version attributed is reviewed, once" {
  var state = before_upgrade(version: 0, numbered(0, 10), numbered(0, 10), size: 3)
  state.agreements.insert("mena", usual_terms)
  while not upgrade(edit state, now) {}
  expect state.passes.get("p")?.status is some(:under_review(_))

  reviews.take_turn(edit state, "p", now)
  expect upgrade(edit state, now)
  some(:live(excerpt)) = state.passes.get("p")?.status else panic("the pass isn't live")
  expect excerpt.publishers() == ["nile", "mena"]
}

test "a pass that was issued before there were pieces is cut to the paper's own word" {
  var state = before_upgrade(version: 3, wire, edited, size: 8)
  while not upgrade(edit state, now) {}
  reviews.take_turn(edit state, "p", now)
  some(:live(left)) = state.passes.get("p")?.status else panic("the pass isn't live")
  expect state.with_article(left.article, article => article.quote(left.span)) == "أمس"
}

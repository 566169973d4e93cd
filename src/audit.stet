// Checks the charges and the words that passes record, for the rules in state.stet.
//
// These don't use changes.stet's helpers, since a bug in one would then be in its check too.
import ./copies
import ./demands
import ./holders
import ./passes { Charge, Excerpt, Pass, Wording }
import ./permissions
import ./spans { Marks }
import ./state { State }

pub fn charges_carrier(state: State, pass: Pass?) -> Bool {
  some(:live(excerpt)) = pass?.status else return true
  owed = state.articles.read(excerpt.article, article => Charge {
    publisher: article.publisher,
    article: excerpt.article,
    words: excerpt.span.size(),
    published_at: article.published_at,
  })

  owed is some(charge) and excerpt.charges.has(charge)
}

// Whether the words in use, which an index keeps, have moved by just as much as the charges.
pub fn use_adds_up(before: State, after: State) -> Bool {
  var moved = Map<(Text, Text), Int>()
  _ = after.passes.all_changes(before.passes, (_, was, now) => {
    add_charges(edit moved, was, -1)
    add_charges(edit moved, now, 1)
    true
  })

  moved.all(((publisher, article), words) => {
    permissions.words_in_use(after, publisher, article)
      == permissions.words_in_use(before, publisher, article) + words
  })
}

fn add_charges(edit totals: Map<(Text, Text), Int>, pass: Pass?, sign: Int) {
  some(:live(excerpt)) = pass?.status else return
  for charge in excerpt.charges {
    totals.get_or_insert((charge.publisher, charge.article), 0) += sign * charge.words
  }
}

// Whether each live pass on any of these words has the charges that a new one would.
pub fn are_attributed(state: State, marks: Marks) -> Bool {
  for article, spans in marks {
    for row in state.passes.all_with_key(it => it.source, article) {
      :live(excerpt) = row.value().status else continue
      is_marked = spans.any(span => span.start < excerpt.span.end and excerpt.span.start < span.end)
      if is_marked and not has_its_charges(state, excerpt) { return false }
    }
  }

  true
}

fn has_its_charges(state: State, excerpt: Excerpt) -> Bool {
  if not state.articles.has(excerpt.article) { return false }
  found = copies.printings(state, excerpt.article, excerpt.span)
  asked = demands.of(found, found[0], holders.attribute(found))
  owed = demands.charges(asked, found, found[0], found[0].span)
  owed.size == excerpt.charges.size and owed.all(charge => excerpt.charges.has(charge))
}

// Whether a pass has a wording just if it follows edits, and then shows a version of its words.
pub fn shows_a_version(state: State, pass: Pass) -> Bool {
  (id, span) = pass.place() else return true
  Wording { asked, kept } = pass.wording() else return not pass.follow_edits
  if not pass.follow_edits or kept.size < pass.min_words or span.size() > 1_000 { return false }
  if kept[0].at != span.start or kept[kept.size - 1].at != span.end - 1 { return false }
  for i in 1..kept.size {
    (dropped, added) = (kept[i].word - kept[i - 1].word - 1, kept[i].at - kept[i - 1].at - 1)
    if not (0 <= dropped <= 5 and 0 <= added <= 5) { return false }
  }

  are_asked = state.articles.read(id, article => kept.all(each => {
    article.words.get(each.at) is some(word) and asked.get(each.word) == some(word.key)
  }))

  are_asked == some(true)
}

pub fn wins_nothing_back(earlier: Wording, later: Wording) -> Bool {
  had = Set.of(earlier.kept.map(each => each.word))
  later.kept.all(each => had.has(each.word))
}

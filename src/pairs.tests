import ./plain
import ./samples { keyed, patchwork }
import ./words { Word }

// The two positions of each word of every ten that match, and of what's shared beyond those.
fn shared_by_pair(own: [Word], other: [Word]) -> List<(Int, Int)> {
  one_sheet = Sheet("own", own, is_all_free: true)
  other_sheet = Sheet("other", other, is_all_free: true)
  var runs = List<Run>(), found = Set<(Int, Int)>()
  for start in 0..=own.size - passage_words {
    for there in words.find_all(other, own[start..start + passage_words]) {
      runs.push(Run {
        span: Span { start, end: start + passage_words },
        offset: there.start - start,
      })

      for side in Side.all {
        runs += Pair {
          one: one_sheet,
          other: other_sheet,
          here: side.next_to(start),
          there: side.next_to(there.start),
          side,
        }.shared_beyond(at_least: 0)
      }
    }
  }

  for run in runs {
    for at in run.span.start..run.span.end { found.add((at, at + run.offset)) }
  }

  found.keys().sorted()
}

test "a pair of texts shares just what trying every pair of places finds" (
  first: List<(u8, u8)>,
  second: List<(u8, u8)>,
) {
  (own, other) = (patchwork(first), patchwork(second))
  expect shared_by_pair(keyed(own), keyed(other)) == plain.shared_words(own, other, [])
}

import random

fn source_of(places: [(Size, Size)]) -> Source {
  stops = places.map(((word, at)) => Stop { word, at, has_moved: true, printing_size: 1 })
  Source { is_elsewhere: true, turn: 0, stops: stops.sorted_by(stop => (stop.at, stop.word)) }
}

fn kept_of(places: [(Size, Size)], all: [Limit] = []) -> List<(Size, Size)> {
  (best(source_of(places), all, none)?.kept else []).map(kept => (kept.word, kept.at))
}

test "a version may drop five words and add five, but not six" {
  (dropped, added) = (each(0..=6), each(0..=6))
  expect kept_of([(0, 0), (1 + dropped, 1 + added)]).size
    == if max(dropped, added) <= 5 { 2 } else { 1 }
}

test "a version keeps words in order, and each of them once" {
  expect kept_of([(2, 0), (0, 1), (0, 2), (1, 3)]) == [(0, 2), (1, 3)]
}

test "an added word counts against the limits" {
  room = [Limit { room: 3, spans: [Span { start: 0, end: 9 }] }]
  expect kept_of([(0, 0), (1, 2), (2, 3)], room) == [(1, 2), (2, 3)]
  expect kept_of([(0, 0)], [Limit { room: 0, spans: [Span { start: 0, end: 1 }] }]) == []
}

// Every version that begins with these kept words, found by trying each next one.
fn all_versions(stops: [Stop], begun: [Stop]) -> List<List<Stop>> {
  last = begun[begun.size - 1]
  var found: List<List<Stop>> = [copy begun]
  for next in stops {
    if 1 <= next.word - last.word <= 6 and 1 <= next.at - last.at <= 6 {
      found += all_versions(stops, copy begun + [next])
    }
  }

  found
}

// What the rule goes by: the most kept, the fewest dropped or added, and then the first.
fn plain_rank(kept: [Kept]) -> (Int, Int, Int) {
  var edits = 0
  for i in 1..kept.size {
    edits += kept[i].word - kept[i - 1].word - 1 + kept[i].at - kept[i - 1].at - 1
  }

  (-kept.size, edits, kept[0].at)
}

test "the version that's found is the best of all those that meet the limits" (seed: u32) {
  var rng = random.new(seed)
  size = 4 + rng.below(30)
  source = source_of(
    Set.of(List.filled_by(rng.below(14), _ => (Size(rng.below(size)), Size(rng.below(size)))))
      .keys()
  )

  all = List.filled_by(rng.below(3), _ => {
    start = rng.below(size)
    Limit { room: rng.below(8), spans: [Span { start, end: start + rng.below(size) }] }
  })

  permitted = source.stops
    .flat_map(first => all_versions(source.stops, [first]))
    .map(stops => stops.map(stop => Kept { word: stop.word, at: stop.at }))
    .filter(kept => limits.fits(all, Span { start: kept[0].at, end: kept[kept.size - 1].at + 1 }))

  found = best(source, all, none)
  expect found.map(version => plain_rank(version.kept))
    == permitted.map(kept => plain_rank(kept)).min()
  if found is some(version) {
    expect permitted.has(version.kept)
    expect best(source, all, version.rank) is none
  }
}

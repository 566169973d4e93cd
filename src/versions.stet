// Finds the best version that one article has of a pass's own words, within some limits.
import ./limits { Limit }
import ./passes { Kept }
import ./spans { Span }

// Between two kept words, at most this many are dropped, and at most this many added.
pub const max_gap = 5

// A place where a version could keep a word, as in `Kept`. `has_moved` is false where the pass has
// it now, and `printing_size` is that of the printing that it's in.
pub data Stop { word: Size, at: Size, has_moved: Bool, printing_size: Size }

// An article that prints some of the words. `turn` is its place in the order of publication, and
// `stops` are in order of `at`, and then of `word`.
pub data Source { is_elsewhere: Bool, turn: Size, stops: List<Stop> }

// The least is the best. The fields after `edits` break ties as they're broken for any pass.
pub data Rank {
  minus_kept: Int,
  is_elsewhere: Bool,
  edits: Int,  // the words that are dropped or added inside it
  has_moved: Bool,
  minus_printing_size: Int,  // of a copy that it's cut from whole
  turn: Size,
  start: Size,
}

pub Rank is Ordered

pub data Version { rank: Rank, kept: List<Kept> }

pub fn Version.span(self) -> Span {
  Span { start: @kept[0].at, end: @kept[@kept.size - 1].at + 1 }
}

// The words that it shows and doesn't keep.
pub fn Version.added(self) -> List<Span> {
  List
    .filled_by(@kept.size - 1, i => Span { start: @kept[i].at + 1, end: @kept[i + 1].at })
    .filter(span => span.size() > 0)
}

fn Source.rank(self, first: Stop, kept: Int, edits: Int) -> Rank {
  Rank {
    minus_kept: -kept,
    is_elsewhere: @is_elsewhere,
    edits,
    has_moved: first.has_moved,
    minus_printing_size: if first.has_moved and edits == 0 { -first.printing_size } else { 0 },
    turn: @turn,
    start: first.at,
  }
}

fn beats(rank: Rank, to_beat: Rank?) -> Bool { not (to_beat is some(other) and other <= rank) }

// The best version that meets the limits, if it's better than `to_beat`.
pub fn best(source: Source, all: [Limit], to_beat: Rank?) -> Version? {
  stops = source.stops
  rows = rows_of(stops)
  earlier = steps_back(stops, rows)
  most = most_kept_from(earlier)
  var found: Version? = none, end = 0
  for at, row in rows {
    // Starting later never makes an end unfit.
    end = max(end, at)
    start = stops[row.start].at
    while end < rows.size and limits.fits(all, Span { start, end: stops[rows[end].start].at + 1 }) {
      end += 1
    }

    if end == at { continue }
    bar = found?.rank else to_beat
    var has_hope = false
    for i in row.start..row.end {
      if beats(source.rank(stops[i], min(most[i], end - at), edits: 0), bar) { has_hope = true }
    }

    if not has_hope { continue }
    version = best_within(source, earlier, row.joined_with(rows[end - 1]))
    if beats(version.rank, bar) { found = version }
  }

  found
}

// The indexes of the stops at each position.
fn rows_of(stops: [Stop]) -> List<Span> {
  var rows = List<Span>(), start = 0
  for same in stops.chunks_by(stop => stop.at) {
    rows.push(Span { start, end: start + same.size })
    start += same.size
  }

  rows
}

// For each stop, those that a version may keep just before it.
fn steps_back(stops: [Stop], rows: [Span]) -> List<List<Size>> {
  var earlier = List.filled(stops.size, List<Size>())
  for at, row in rows {
    for before in rows[..at].last_items(max_gap + 1) {
      if stops[row.start].at - stops[before.start].at - 1 > max_gap { continue }
      var from = before.start
      for i in row.start..row.end {
        while from < before.end and stops[i].word - stops[from].word - 1 > max_gap { from += 1 }
        for j in from..before.end {
          if stops[j].word >= stops[i].word { break }
          earlier[i].push(j)
        }
      }
    }
  }

  earlier
}

// How many words a version that begins at each stop could keep, if there were no limits.
fn most_kept_from(earlier: [List<Size>]) -> List<Int> {
  var most = List.filled(earlier.size, 1)
  for i, before in reverse earlier {
    for j in before { most[j] = max(most[j], most[i] + 1) }
  }

  most
}

// The best way to one stop. It comes from the stops `first` and `previous`.
data Way { kept: Int, first: Size, previous: Size? }

// The best version that keeps only stops in `window`, and begins at its first position.
fn best_within(source: Source, earlier: [List<Size>], window: Span) -> Version {
  stops = source.stops
  var ways = List<Way?>(), found: (Rank, Size)? = none
  for i in window.start..window.end {
    var way: Way? = none
    if stops[i].at == stops[window.start].at { way = Way { kept: 1, first: i, previous: none } }
    for j in earlier[i] {
      if j < window.start { continue }
      Way { kept, first, .. } = ways[j - window.start] else continue

      // Of two that keep as many, the one that begins with a later word drops fewer.
      if way is some(known) and (known.kept, known.first) >= (kept + 1, first) { continue }
      way = Way { kept: kept + 1, first, previous: j }
    }

    ways.push(way)
    Way { kept, first, .. } = way else continue
    dropped = stops[i].word + 1 - stops[first].word - kept
    added = stops[i].at + 1 - stops[first].at - kept
    rank = source.rank(stops[first], kept, dropped + added)
    if beats(rank, found?.0) { found = (rank, i) }
  }

  (rank, last) = found else panic("one word is a version")
  var kept = List<Kept>(), next: Size? = last
  while next is some(i) {
    kept.push(Kept { word: stops[i].word, at: stops[i].at })
    next = (ways[i - window.start] else panic("a way leads back to its start")).previous
  }

  Version { rank, kept: kept.reversed() }
}

// Joins all that's shared through one passage, between every two of the places that have it.
//
// A phrase may be in thousands of places, which is too many to try two at a time. So a crowd of
// them is only tried where two go on alike, and aren't yet known to share those words.
//
// Say that P is ten words, each small letter is one more, and P is followed on the side after it:
//
//     A:  P k l m n        C:  P x l m n
//     B:  P x l m n        D:  P y z v w
//
// These four places of P are a *crowd*. B and C are one *lot*, as both go on with x. That makes a
// passage of its own, which joins them, so here they needn't be tried with each other. A and D are
// a lot each. A small crowd just tries every two places that are in different lots.
//
// A large crowd takes each place's *trail*, which is the last three words of P and those after it.
// B's and C's are the same, so one stands for both. Any three words in a row on a trail are a
// *spot*. The spots "l m n" of A and B are of one *kind*, as they have the same words and could be
// a piece. So A is tried with B. No spot of D's beyond P is like another, so D isn't tried at all.
import graph
import ./families { Families }
import ./pairs { Pair, Side, max_skip, min_match }
import ./passages { passage_words }
import ./sheets { Place, Sheet }

// The places where the same ten words start, none of them stock, and the side to follow them on.
pub data Crowd { sheets: [Sheet], starts: [Place], side: Side }

// Tries every two, unless that's over `few_pairs` for each place. `reach` says how many words
// beyond its ten a place's pieces could go.
pub fn Crowd.join(self, edit families: Families, few_pairs: Int, reach: fn(Place) -> Size) {
  lots = @lots()
  size = lots.sum(lot => lot.size)
  if lots.sum(lot => lot.size * (size - lot.size)) / 2 > few_pairs * size {
    return @join_alike(edit families, @trails(edit families, reach))
  }

  for i, lot in lots {
    for earlier in lots[..i] {
      for one in lot {
        for other in earlier { @join_pair(edit families, one, other) }
      }
    }
  }
}

// The places in lots. Those in one lot go on with the same word, and have no stock word in the ten
// that end with it. So whatever they share with each other is shared through those ten.
fn Crowd.lots(self) -> List<List<Place>> {
  var by_word = Map<u64, List<Place>>(), alone = List<List<Place>>()
  for start in @starts {
    sheet = @sheets[start.sheet]
    key = sheet.keys.get(@side.next_to(start.at)) else continue
    if sheet.is_free[start.at + @side.step] {
      by_word.get_or_insert(key, []).push(start)
    } else {
      alone.push([start])
    }
  }

  alone + by_word.values()
}

fn Crowd.join_pair(self, edit families: Families, one: Place, other: Place, at_least: Size = 0) {
  pair = Pair {
    one: @sheets[one.sheet],
    other: @sheets[other.sheet],
    here: @side.next_to(one.at),
    there: @side.next_to(other.at),
    side: @side,
  }

  for run in pair.shared_beyond(at_least) {
    for at in run.span.start..run.span.end {
      families.join(
        Place { sheet: one.sheet, at },
        Place { sheet: other.sheet, at: at + run.offset },
      )
    }
  }
}

// The keys from a place's last `min_match` words of the ten, outward as far as its pieces could go.
data Trail { start: Place, keys: List<u64> }

// `min_match` words in a row on one of the trails. `first` is the earliest of them in its text.
data Spot { trail: Size, first: Place }

// Places with the same trail share all of it. So they're joined here, and one stands for the rest.
fn Crowd.trails(self, edit families: Families, reach: fn(Place) -> Size) -> List<Trail> {
  var firsts = Map<List<u64>, Place>()
  for start in @starts {
    (from, size) = (@side.next_to(start.at) - @side.step * min_match, min_match + reach(start))
    keys = List.filled_by(size, i => @sheets[start.sheet].keys[from + @side.step * i])
    first = firsts.get_or_insert(keys, start)
    if first != start { @join_pair(edit families, first, start, at_least: size) }
  }

  firsts.map((keys, start) => Trail { start, keys })
}

// Tries two places only if they have alike spots that aren't yet known to be shared.
fn Crowd.join_alike(self, edit families: Families, trails: [Trail]) {
  longest = trails.map(trail => trail.keys.size).max() else panic("a crowd has places")
  kinds = kinds_of_spots(trails, longest)
  var tried_with = List.filled(trails.size, -1)
  var earlier = Map<Size, List<List<Spot>>>()  // by kind, in sets that are known to be shared
  for i, trail in trails {
    for step in 1..=trail.keys.size - min_match {
      kind = kinds[i * longest + step] else continue
      first = if @side == :before { -step } else { passage_words - min_match + step }
      spot = Spot { trail: i, first: trail.start.moved_by(first) }
      edit sets = earlier.get_or_insert(kind, [])
      for set in sets {
        for other in set {
          if are_shared(families, spot, other) { break }
          if replace(edit tried_with[other.trail], i) == i or other.trail == i { continue }
          @join_pair(edit families, trail.start, trails[other.trail].start, at_least: longest)
        }
      }

      gather(edit sets, families, spot)
    }
  }
}

fn are_shared(families: Families, one: Spot, other: Spot) -> Bool {
  for step in 0..min_match {
    if not families.are_joined(one.first, other.first, step) { return false }
  }

  true
}

// Makes one set of the spot and all that it's known to be shared with.
fn gather(edit sets: List<List<Spot>>, families: Families, spot: Spot) {
  var joined: List<Spot> = [spot]
  for at in reverse 0..sets.size {
    if not are_shared(families, spot, sets[at][0]) { continue }
    var set = sets.swap_remove(at)
    if set.size > joined.size { swap(edit set, edit joined) }
    joined.append(set)
  }

  sets.push(joined)
}

// Two spots are alike if they have the same words, and come within a skip after two that are alike.
// Every two that a passage or a piece takes in are, and few others. Alike spots are of one kind.
// This gives each spot's kind, at `trail * longest + step`, and none for one that's like no other.
fn kinds_of_spots(trails: [Trail], longest: Size) -> List<Size?> {
  var kinds = graph.UnionFind.new(), has_like = List.filled(trails.size * longest, false)
  for i in 0..trails.size {
    _ = kinds.union(0, i * longest)
    has_like[i * longest] = true
  }

  var has_changed = true
  while has_changed {
    has_changed = false
    var following = Map<(Size, u64), Size>()
    for step in 0..longest {
      for i, trail in trails {
        if not has_like[i * longest + step] { continue }
        kind = kinds.find(i * longest + step)
        for next in step + 1..=min(step + min_match + max_skip, trail.keys.size - min_match) {
          spot = i * longest + next
          hash = passages.hash_of(trail.keys[next..][..min_match], key => key)
          like = following.get_or_insert((kind, hash), spot)
          if not kinds.union(like, spot) { continue }
          has_like[like] = true
          has_like[spot] = true
          has_changed = true
        }
      }
    }
  }

  List.filled_by(has_like.size, spot => if has_like[spot] { some(kinds.find(spot)) } else { none })
}

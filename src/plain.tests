// A slow, plain version of the rule for which words two texts share. A text is a list of numbers.

fn stock_in(text: [Int], phrases: [List<Int>]) -> List<Bool> {
  var is_stock = List.filled(text.size, false)
  for phrase in phrases {
    for start in 0..=text.size - phrase.size {
      if text[start..start + phrase.size] != phrase { continue }
      for at in start..start + phrase.size { is_stock[at] = true }
    }
  }

  is_stock
}

// How many words match in a row from these two on, where `step` is 1 or -1.
fn match_size(one: [Int], other: [Int], here: Int, there: Int, step: Int) -> Int {
  var size = 0
  while one.get(here + size * step) is some(word) and other.get(there + size * step) == some(word) {
    size += 1
  }

  size
}

// The two positions of each word that's in a shared passage, or in a piece of one, in order.
pub fn shared_words(one: [Int], other: [Int], phrases: [List<Int>]) -> List<(Int, Int)> {
  (is_stock, is_other_stock) = (stock_in(one, phrases), stock_in(other, phrases))
  var shared = Set<(Int, Int)>()
  for here in 0..one.size {
    for there in 0..other.size {
      if one[here] != other[there] or match_size(one, other, here - 1, there - 1, -1) > 0 {
        continue
      }

      size = match_size(one, other, here, there, 1)
      var in_a_row = 0, is_passage = false
      for i in 0..size {
        in_a_row = if is_stock[here + i] or is_other_stock[there + i] { 0 } else { in_a_row + 1 }
        if in_a_row == 10 { is_passage = true }
      }

      if not is_passage { continue }
      for i in 0..size { shared.add((here + i, there + i)) }
      shared.extend(pieces(one, other, here + size, there + size, 1))
      shared.extend(pieces(one, other, here - 1, there - 1, -1))
    }
  }

  shared.keys().sorted()
}

// The words of all the pieces of a passage that stops just short of these two words.
fn pieces(one: [Int], other: [Int], here: Int, there: Int, step: Int) -> List<(Int, Int)> {
  // `ends` has how far from the passage each piece ends, in the two places.
  var found = List<(Int, Int)>(), ends: List<(Int, Int)> = [(0, 0)], done = 0
  while done < ends.size {
    (end, other_end) = ends[done]
    done += 1
    for between in end..=min(end + 5, 40) {
      for other_between in other_end..=min(other_end + 5, 40) {
        (first, other_first) = (here + between * step, there + other_between * step)
        size = match_size(one, other, first, other_first, step)
        if size < 3 { continue }
        for i in 0..size { found.push((first + i * step, other_first + i * step)) }
        ends.push_unique((between + size, other_between + size))
      }
    }
  }

  found
}

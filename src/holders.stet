// Works out whose each of some words is, from their printings.
//
// The spec functions state the rule for one word at a time. The code takes many words at once.
import ./attribution { Right, Witness }
import ./copies { Printing }
import ./spans { Span }

// What an agency prints counts as credited to it, unless it credits someone else.
pub spec fn credits(printing: Printing, word: Int, name: Str) -> Bool {
  if not covers(printing.span, word) { return false }
  if printing.credits.any(credit => covers(credit.span, word)) {
    printing.credits.any(credit => covers(credit.span, word) and credit.publisher == name)
  } else {
    printing.is_agency and printing.publisher == name
  }
}

pub spec fn covers(span: Span, word: Int) -> Bool { span.start <= word < span.end }

spec fn is_credited(found: [Printing], word: Int) -> Bool {
  any printing in found {
    covers(printing.span, word)
      and (printing.is_agency or printing.credits.any(credit => covers(credit.span, word)))
  }
}

spec fn is_first(printing: Printing, found: [Printing], word: Int) -> Bool {
  covers(printing.span, word) and every other in found {
    if covers(other.span, word) { printing.published_at <= other.published_at }
  }
}

// A word is held by all who are credited with it, or if there are none, by all who had it first.
pub spec fn holds(found: [Printing], word: Int, name: Str) -> Bool {
  if is_credited(found, word) {
    any printing in found { credits(printing, word, name) }
  } else {
    any printing in found {
      printing.publisher == name and is_first(printing, found, word)
    }
  }
}

// A holder's original is its own first printing, or if none is loaded, anyone's.
pub spec fn is_original(printing: Printing, found: [Printing], word: Int, holder: Str) -> Bool {
  covers(printing.span, word) and every other in found {
    if covers(other.span, word) {
      (printing.publisher != holder, printing.published_at, printing.article)
        <= (other.publisher != holder, other.published_at, other.article)
    }
  }
}

// A word that's printed at all has an original for any holder.
pub proof fn has_original(found: [Printing], word: Int, holder: Text) {
  require any printing in found { covers(printing.span, word) }
  claim any printing in found { is_original(printing, found, word, holder) }

  spec having = found.filter(printing => covers(printing.span, word))
  if having.min_by(each => (each.publisher != holder, each.published_at, each.article[..]))
      is some(first) {
    prove found.has(first) and is_original(first, found, word, holder)
  }
}

spec fn names_original(right: Right, found: [Printing], word: Int) -> Bool {
  any printing in found {
    printing.article == right.original
      and printing.published_at == right.published_at
      and is_original(printing, found, word, right.holder)
  }
}

// These are the rights of all of the word's holders, and of nobody else.
pub spec fn are_rights_to(rights: [Right], found: [Printing], word: Int) -> Bool {
  (every right in rights {
    holds(found, word, right.holder) and names_original(right, found, word)
  })
    and every name: Text {
      if holds(found, word, name) { rights.any(right => right.holder == name) }
    }
}

spec fn speaks_for(witness: Witness, printing: Printing, word: Int) -> Bool {
  covers(printing.span, word)
    and witness.article == printing.article
    and witness.publisher == printing.publisher
    and witness.published_at == printing.published_at
    and witness.credited_to.is_empty()
      != (printing.is_agency or printing.credits.any(credit => covers(credit.span, word)))
    and every name: Text {
      witness.credited_to.has(name) == credits(printing, word, name)
    }
}

fn witness(printing: Printing, word: Int) -> Witness {
  claim if covers(printing.span, word) { speaks_for(result, printing, word) }

  Printing { article, publisher, published_at, .. } = printing
  var credited_to =
    printing.credits.filter(credit => credit.span.has(word)).map(credit => credit.publisher)
  if credited_to.is_empty() and printing.is_agency { credited_to.push(publisher) }
  Witness { article, publisher, published_at, credited_to }
}

fn rights_to(found: [Printing], word: Int) -> List<Right> {
  claim are_rights_to(result, found, word)

  having = found.filter(printing => printing.span.has(word))
  witnesses = having.map(printing => witness(printing, word))
  rights = attribution.rights(witnesses)

  // The witnesses stand for just the printings of this word, so what's proved of them carries over.
  prove every printing in found {
    if covers(printing.span, word) {
      any each in witnesses { speaks_for(each, printing, word) }
    }
  }

  prove every each in witnesses {
    any printing in found { speaks_for(each, printing, word) }
  }

  prove is_credited(found, word) == witnesses.any(each => not each.credited_to.is_empty())
  prove every right in rights { holds(found, word, right.holder) }
  prove every right in rights { names_original(right, found, word) }
  prove every name: Text {
    if holds(found, word, name) { rights.any(right => right.holder == name) }
  }

  rights
}

spec fn has_ends(edges: [Size], span: Span) -> Bool {
  edges.has(span.start) and edges.has(span.end)
}

// Where any printing or credit starts or ends, in order.
fn edges_of(found: [Printing]) -> List<Size> {
  claim every i in 0..result.size {
    every j in i + 1..result.size { result[i] < result[j] }
  }

  claim every printing in found {
    has_ends(result, printing.span)
      and every credit in printing.credits { has_ends(result, credit.span) }
  }

  spans = found.map(printing => printing.span)
    + found.flat_map(printing => printing.credits).map(credit => credit.span)

  edges = Set.of(spans.map(span => span.start) + spans.map(span => span.end)).keys().sorted()
  prove every span in spans { has_ends(edges, span) }
  edges
}

// Words in a row that have the same rights.
pub data Portion { span: Span, rights: List<Right> }

pub spec fn are_in_order(portions: [Portion]) -> Bool {
  every i in 0..portions.size {
    every j in 0..i { portions[j].span.end <= portions[i].span.start }
  }
}

spec fn have_their_rights(portions: [Portion], found: [Printing]) -> Bool {
  every portion in portions {
    every word in portion.span.start..portion.span.end {
      are_rights_to(portion.rights, found, word)
    }
  }
}

pub spec fn cover(portions: [Portion], start: Int, end: Int) -> Bool {
  every word in start..end {
    any portion in portions { covers(portion.span, word) }
  }
}

// Each printed word is in just one portion, which has the word's rights.
pub spec fn is_attribution(portions: [Portion], found: [Printing]) -> Bool {
  are_in_order(portions)
    and have_their_rights(portions, found)
    and every printing in found { cover(portions, printing.span.start, printing.span.end) }
}

// Divides the words that were passed to `copies.printings` by whose they are.
pub fn attribute(found: [Printing]) -> List<Portion> {
  claim is_attribution(result, found)

  edges = edges_of(found)
  var portions = List<Portion>()
  for i in 1..edges.size {
    // The portions so far are right, and reach from the first edge to this one.
    invariant are_in_order(portions) and have_their_rights(portions, found)
    invariant portions.is_empty() or portions[portions.size - 1].span.end == edges[i - 1]
    invariant edges.is_empty() or cover(portions, edges[0], edges[i - 1])

    span = Span { start: edges[i - 1], end: edges[i] }
    rights = rights_to(found, span.start)

    // Nothing changes between one edge and the next, so one word speaks for them all.
    prove every word in span.start..span.end { are_rights_to(rights, found, word) } by {
      same_rights(rights, found, span.start, word)
    }

    if portions.last() is some(last) and last.rights == rights {
      portions[portions.size - 1].span.end = span.end
    } else {
      portions.push(Portion { span, rights })
    }
  }

  portions
}

proof fn same_rights(rights: [Right], found: [Printing], word: Int, other: Int) {
  require are_rights_to(rights, found, word)
  require every printing in found {
    covers(printing.span, word) == covers(printing.span, other)
      and every credit in printing.credits {
        covers(credit.span, word) == covers(credit.span, other)
      }
  }

  claim are_rights_to(rights, found, other)
}

// Decides whose a word is, from all the articles that print it.

// One article that prints the word.
pub data Witness { article: Text, publisher: Text, published_at: Moment, credited_to: List<Text> }

pub type Basis = credit | first_published

// Showing the word takes this holder's permission. The holder's delay and display period run from
// `published_at`, which is the original's, and the word counts against the original's allowance.
pub data Right { holder: Text, basis: Basis, original: Text, published_at: Moment }

spec fn is_first(witness: Witness, witnesses: [Witness]) -> Bool {
  every other in witnesses { witness.published_at <= other.published_at }
}

// A holder's original is its own first printing, or if none is loaded, anyone's.
spec fn is_original(witness: Witness, holder: Str, witnesses: [Witness]) -> Bool {
  every other in witnesses {
    (witness.publisher != holder, witness.published_at, witness.article)
      <= (other.publisher != holder, other.published_at, other.article)
  }
}

spec fn has_original(right: Right, witnesses: [Witness]) -> Bool {
  any witness in witnesses {
    witness.article == right.original
      and witness.published_at == right.published_at
      and is_original(witness, right.holder, witnesses)
  }
}

pub fn rights(witnesses: [Witness]) -> List<Right> {
  require not witnesses.is_empty()

  // No word is free for the taking.
  claim not result.is_empty()

  // A credit holds whichever article declares it.
  claim every witness in witnesses {
    every name in witness.credited_to {
      any right in result { right.holder == name }
    }
  }

  // With no credit, everyone who printed it first is a holder.
  claim if witnesses.all(witness => witness.credited_to.is_empty()) {
    every witness in witnesses {
      if is_first(witness, witnesses) {
        any right in result { right.holder == witness.publisher }
      }
    }
  }

  // Nobody gains a right by copying.
  claim every right in result {
    any witness in witnesses {
      witness.credited_to.has(right.holder)
        or (witness.publisher == right.holder and is_first(witness, witnesses))
    }
  }

  // Printing a credited word first gives no right to it.
  claim if witnesses.any(witness => not witness.credited_to.is_empty()) {
    every right in result {
      any witness in witnesses { witness.credited_to.has(right.holder) }
    }
  }

  claim every right in result { has_original(right, witnesses) }

  credited = witnesses.flat_map(witness => witness.credited_to)
  if not credited.is_empty() { return rights_of(credited, :credit, witnesses) }

  first = witnesses.min_by(witness => witness.published_at) else panic("there's a witness")
  tied = witnesses.filter(witness => witness.published_at == first.published_at)
  rights_of(tied.map(witness => witness.publisher), :first_published, witnesses)
}

fn rights_of(holders: [Text], basis: Basis, witnesses: [Witness]) -> List<Right> {
  claim every name in holders {
    any right in result { right.holder == name }
  }

  claim every right in result { holders.has(right.holder) and has_original(right, witnesses) }

  Set.of(holders).keys().sorted().map(holder => {
    original = witnesses.min_by(
      witness => (witness.publisher != holder, witness.published_at, witness.article[..])
    ) else panic("there's a witness")
    Right { holder, basis, original: original.article, published_at: original.published_at }
  })
}

// A slow model of the rules, which uses none of the service's matching, attribution or choosing.
// worlds.tests checks the service against it.
import ./passes { Kept }
import ./plain
import ./spans { Span }

pub type Who = mena | afp | nile | delta | sinai

fn Who.is_agency(self) -> Bool { self is :mena | :afp }

// `numbers` is the text. `labels` is the same for two places only if one is a copy of the other.
pub data Story {
  id: Text,
  by: Who,
  minute: Int,
  numbers: List<Int>,
  credits: List<(Who, Span)>,
  labels: List<Int> = [],
}

pub data Deal { excerpt: Int, article: Int, delay: Int, period: Int, end: Int? }
pub data Shown { pass: Text, story: Text, span: Span }
pub data Holder { who: Who, original: Text, minute: Int }

pub data Model {
  stories: List<Story> = [],
  phrases: Map<Text, List<Int>> = Map(),
  holders: Map<Int, List<Holder>> = Map(),  // by label
  deals: Map<Who, Deal> = Map(),
  min_words: Map<Text, Int> = Map(),    // by pass
  asked: Map<Text, List<Int>> = Map(),  // by each pass that follows edits
  released: Set<Text> = Set(),
  seen: Map<Text, List<(Shown, Text)>> = Map(),  // all that each pass has had on display, in order
  waiting: List<Shown> = [],  // passes that have been taken down, and that nothing has forbidden
  minute: Int = 10,
}

// Gives two places one label if they share a word.
pub fn Model.label_copies(edit self) {
  for i, edit story in @stories {
    story.labels = List.filled_by(story.numbers.size, at => i * 1_000 + at)
  }

  phrases = @phrases.values()
  for i in 0..@stories.size {
    for j in i..@stories.size {
      for (here, there) in plain.shared_words(@stories[i].numbers, @stories[j].numbers, phrases) {
        @join_labels(@stories[i].labels[here], @stories[j].labels[there])
      }
    }
  }

  labels = Set.of(@stories.flat_map(story => story.labels)).keys()
  @holders = Map.of(labels, label => (label, @holders_of(label)))
}

fn Model.join_labels(edit self, kept: Int, dropped: Int) {
  if kept == dropped { return }
  for edit story in @stories {
    for edit label in story.labels {
      if label == dropped { label = kept }
    }
  }
}

fn Model.holders_of(self, label: Int) -> List<Holder> {
  having = @stories
    .filter(story => story.labels.has(label))
    .sorted_by(story => (story.minute, story.id[..]))
  var holders = List<Who>()
  for story in having {
    for at, each in story.labels {
      if each != label { continue }
      named = story.credits.filter(((_, span)) => span.has(at)).map(((who, _)) => who)
      if named.is_empty() and story.by.is_agency() { holders.push(story.by) }
      holders += named
    }
  }

  if holders.is_empty() {
    holders = having.filter(story => story.minute == having[0].minute).map(story => story.by)
  }

  Set.of(holders).keys().map(who => {
    original = having.first_where(story => story.by == who) else having[0]
    Holder { who, original: original.id, minute: original.minute }
  })
}

// The labels of some words of a story, or none if it has been removed.
pub fn Model.labels(self, story: Str, span: Span) -> List<Int>? {
  found = try @stories.first_where(each => each.id == story)
  copy found.labels[span.start..span.end]
}

fn Model.is_open(self, who: Who, published: Int) -> Bool {
  deal = @deals.get(who) else return false
  deal.delay <= @minute - published < deal.delay + deal.period
    and not (deal.end is some(end) and end <= @minute)
}

// Whether all of these may be on display together.
pub fn Model.is_lawful(self, all_shown: [Shown]) -> Bool {
  var in_use = Map<(Text, Who), Int>()
  for shown in all_shown {
    story = @stories.first_where(each => each.id == shown.story) else return false
    if not @is_open(story.by, story.minute) { return false }
    var own = Map<(Text, Who), Int>()
    for label in story.labels[shown.span.start..shown.span.end] {
      own.increment((story.id, story.by))
      for Holder { who, original, minute } in @holders[label] {
        if who == story.by { continue }
        if not @is_open(who, minute) { return false }
        for id in Set.of([story.id, original]) { own.increment((id, who)) }
      }
    }

    for (id, who), count in own {
      in_use.get_or_insert((id, who), 0) += count
      deal = @deals.get(who) else return false
      if count > deal.excerpt or (in_use.get((id, who)) else 0) > deal.article { return false }
    }
  }

  true
}

// The minute at which a lawful excerpt's time runs out.
pub fn Model.end_of(self, shown: Shown) -> Int {
  var then = copy self
  while then.is_lawful([shown]) { then.minute += 1 }
  then.minute
}

// Whether any story could show `size` of these words in a row, beside the others.
pub fn Model.could_show(self, wanted: [Int], size: Int, others: [Shown]) -> Bool {
  for from in 0..=wanted.size - size {
    for story in @stories {
      for span in places_of(wanted[from..from + size], story.labels) {
        if @is_lawful([Shown { pass: "", story: story.id, span }] + others) { return true }
      }
    }
  }

  false
}

fn places_of(run: [Int], labels: [Int]) -> List<Span> {
  var found = List<Span>()
  for start in 0..=labels.size - run.size {
    end = start + run.size
    if labels[start..end] == run { found.push(Span { start, end }) }
  }

  found
}

// Whether it shows some of these words in a row, and no others.
pub fn Model.is_part_of(self, shown: Shown, wanted: [Int]) -> Bool {
  @labels(shown.story, shown.span) is some(labels) and not places_of(labels, wanted).is_empty()
}

// A pass's own words: the place of each among those that were asked for, and its label.
pub type Own = List<(Int, Int)>

pub fn Model.own_words(self, story: Str, kept: [Kept]) -> Own? {
  found = try @stories.first_where(each => each.id == story)
  kept.map(each => (each.word, found.labels[each.at]))
}

// The least is the best: the most kept, then the story that it's on, then the fewest edits.
pub type Score = (Int, Bool, Int)

pub fn score(first: Kept, last: Kept, kept: Int, is_elsewhere: Bool) -> Score {
  (-kept, is_elsewhere, (last.word - first.word + 1 - kept) + (last.at - first.at + 1 - kept))
}

pub fn may_follow(one: Kept, next: Kept) -> Bool {
  0 <= next.word - one.word - 1 <= 5 and 0 <= next.at - one.at - 1 <= 5
}

// Whether any story could show a version of these words that scores better, beside the others.
pub fn Model.has_better(self, own: Own, on: Str, to_beat: Score, others: [Shown]) -> Bool {
  for story in @stories {
    places = own.flat_map(((word, label)) => {
      places_of([label], story.labels).map(span => Kept { word, at: span.start })
    })

    for first in places {
      var most = Map.of_pairs([(first, 1)])
      for last in places {
        before =
          most.filter_map((one, kept) => if may_follow(one, last) { some(kept) } else { none })
        if before.max() is some(kept) { most[last] = kept + 1 }
      }

      for last, kept in most {
        shown = Shown {
          pass: "",
          story: story.id,
          span: Span { start: first.at, end: last.at + 1 },
        }

        if score(first, last, kept, story.id != on) < to_beat and @is_lawful([shown] + others) {
          return true
        }
      }
    }
  }

  false
}

// Whether a story has any word of a pass.
pub fn Model.shares(self, story: Str, pass: Shown) -> Bool {
  labels = @labels(pass.story, pass.span) else panic("an open pass has a source")
  @stories.any(each => each.id == story and each.labels.any(label => labels.has(label)))
}

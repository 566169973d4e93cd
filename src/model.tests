// Runs generated histories against a slow model of the rules, which uses none of the service's
// matching, attribution or choosing.
//
// Articles are cut from one report of numbered words, and then edited. So they overlap by any
// number of words, and some are copies of each other only through a third.
import random
import server/saved_state
import ./articles { Credit }
import ./excerpts
import ./line
import ./passes { Excerpt, Kept }
import ./permissions
import ./plain
import ./reviews
import ./samples { counting }
import ./spans { Span }
import ./state { admin_role, State }
import ./sweeps
import ./terms { Terms }
import ./issuing
import ./changes

type Who = mena | afp | nile | delta | sinai

fn Who.is_agency(self) -> Bool { self is :mena | :afp }

// `numbers` is the text. `labels` is the same for two places only if one is a copy of the other.
data Story {
  id: Text,
  by: Who,
  minute: Int,
  numbers: List<Int>,
  credits: List<(Who, Span)>,
  labels: List<Int> = [],
}

data Deal { excerpt: Int, article: Int, delay: Int, period: Int, end: Int? }
data Shown { pass: Text, story: Text, span: Span }
data Holder { who: Who, original: Text, minute: Int }

data Model {
  stories: List<Story> = [],
  phrases: Map<Text, List<Int>> = Map(),
  holders: Map<Int, List<Holder>> = Map(),  // by label
  deals: Map<Who, Deal> = Map(),
  min_words: Map<Text, Int> = Map(),    // by pass
  asked: Map<Text, List<Int>> = Map(),  // by each pass that follows edits
  released: Set<Text> = Set(),
  seen: Map<Text, List<(Shown, Text)>> = Map(),  // all that each pass has had on display, in order
  waiting: List<Shown> = [],  // passes that have been taken down, and that nothing has forbidden
  minute: Int = 10,
}

// Gives two places one label if they share a word.
fn Model.label_copies(edit self) {
  for i, edit story in @stories {
    story.labels = List.filled_by(story.numbers.size, at => i * 1_000 + at)
  }

  phrases = @phrases.values()
  for i in 0..@stories.size {
    for j in i..@stories.size {
      for (here, there) in plain.shared_words(@stories[i].numbers, @stories[j].numbers, phrases) {
        @join_labels(@stories[i].labels[here], @stories[j].labels[there])
      }
    }
  }

  labels = Set.of(@stories.flat_map(story => story.labels)).keys()
  @holders = Map.of(labels, label => (label, @holders_of(label)))
}

fn Model.join_labels(edit self, kept: Int, dropped: Int) {
  if kept == dropped { return }
  for edit story in @stories {
    for edit label in story.labels {
      if label == dropped { label = kept }
    }
  }
}

fn Model.holders_of(self, label: Int) -> List<Holder> {
  having = @stories
    .filter(story => story.labels.has(label))
    .sorted_by(story => (story.minute, story.id[..]))
  var holders = List<Who>()
  for story in having {
    for at, each in story.labels {
      if each != label { continue }
      named = story.credits.filter(((_, span)) => span.has(at)).map(((who, _)) => who)
      if named.is_empty() and story.by.is_agency() { holders.push(story.by) }
      holders += named
    }
  }

  if holders.is_empty() {
    holders = having.filter(story => story.minute == having[0].minute).map(story => story.by)
  }

  Set.of(holders).keys().map(who => {
    original = having.first_where(story => story.by == who) else having[0]
    Holder { who, original: original.id, minute: original.minute }
  })
}

// The labels of some words of a story, or none if it has been removed.
fn Model.labels(self, story: Str, span: Span) -> List<Int>? {
  found = try @stories.first_where(each => each.id == story)
  copy found.labels[span.start..span.end]
}

fn Model.is_open(self, who: Who, published: Int) -> Bool {
  deal = @deals.get(who) else return false
  deal.delay <= @minute - published < deal.delay + deal.period
    and not (deal.end is some(end) and end <= @minute)
}

// Whether all of these may be on display together.
fn Model.is_lawful(self, all_shown: [Shown]) -> Bool {
  var in_use = Map<(Text, Who), Int>()
  for shown in all_shown {
    story = @stories.first_where(each => each.id == shown.story) else return false
    if not @is_open(story.by, story.minute) { return false }
    var own = Map<(Text, Who), Int>()
    for label in story.labels[shown.span.start..shown.span.end] {
      own.increment((story.id, story.by))
      for Holder { who, original, minute } in @holders[label] {
        if who == story.by { continue }
        if not @is_open(who, minute) { return false }
        for id in Set.of([story.id, original]) { own.increment((id, who)) }
      }
    }

    for (id, who), count in own {
      in_use.get_or_insert((id, who), 0) += count
      deal = @deals.get(who) else return false
      if count > deal.excerpt or (in_use.get((id, who)) else 0) > deal.article { return false }
    }
  }

  true
}

// The minute at which a lawful excerpt's time runs out.
fn Model.end_of(self, shown: Shown) -> Int {
  var then = copy self
  while then.is_lawful([shown]) { then.minute += 1 }
  then.minute
}

// Whether any story could show `size` of these words in a row, beside the others.
fn Model.could_show(self, wanted: [Int], size: Int, others: [Shown]) -> Bool {
  for from in 0..=wanted.size - size {
    for story in @stories {
      for span in places_of(wanted[from..from + size], story.labels) {
        if @is_lawful([Shown { pass: "", story: story.id, span }] + others) { return true }
      }
    }
  }

  false
}

fn places_of(run: [Int], labels: [Int]) -> List<Span> {
  var found = List<Span>()
  for start in 0..=labels.size - run.size {
    end = start + run.size
    if labels[start..end] == run { found.push(Span { start, end }) }
  }

  found
}

// Whether it shows some of these words in a row, and no others.
fn Model.is_part_of(self, shown: Shown, wanted: [Int]) -> Bool {
  @labels(shown.story, shown.span) is some(labels) and not places_of(labels, wanted).is_empty()
}

// A pass's own words: the place of each among those that were asked for, and its label.
type Own = List<(Int, Int)>

fn Model.own_words(self, story: Str, kept: [Kept]) -> Own? {
  found = try @stories.first_where(each => each.id == story)
  kept.map(each => (each.word, found.labels[each.at]))
}

// The least is the best: the most kept, then the story that it's on, then the fewest edits.
type Score = (Int, Bool, Int)

fn score(first: Kept, last: Kept, kept: Int, is_elsewhere: Bool) -> Score {
  (-kept, is_elsewhere, (last.word - first.word + 1 - kept) + (last.at - first.at + 1 - kept))
}

fn may_follow(one: Kept, next: Kept) -> Bool {
  0 <= next.word - one.word - 1 <= 5 and 0 <= next.at - one.at - 1 <= 5
}

// Whether any story could show a version of these words that scores better, beside the others.
fn Model.has_better(self, own: Own, on: Str, to_beat: Score, others: [Shown]) -> Bool {
  for story in @stories {
    places = own.flat_map(((word, label)) => {
      places_of([label], story.labels).map(span => Kept { word, at: span.start })
    })

    for first in places {
      var most = Map.of_pairs([(first, 1)])
      for last in places {
        before =
          most.filter_map((one, kept) => if may_follow(one, last) { some(kept) } else { none })
        if before.max() is some(kept) { most[last] = kept + 1 }
      }

      for last, kept in most {
        shown = Shown {
          pass: "",
          story: story.id,
          span: Span { start: first.at, end: last.at + 1 },
        }

        if score(first, last, kept, story.id != on) < to_beat and @is_lawful([shown] + others) {
          return true
        }
      }
    }
  }

  false
}

// A pass that had these own words, in the story `on`, has got their best version, or nothing.
fn World.check_version(self, pass: Str, own: Own, on: Str, later: [Shown]) {
  (min_words, others) = (@model.min_words[pass], later.filter(shown => shown.pass != pass))
  shown = later.first_where(each => each.pass == pass) else {
    expect not @model.has_better(own, on, (1 - min_words, false, 0), others)
    return
  }

  kept = @kept(pass)
  (first, last) = (kept[0], kept[kept.size - 1])
  expect kept.size >= min_words and shown.span == Span { start: first.at, end: last.at + 1 }
  for i in 1..kept.size { expect may_follow(kept[i - 1], kept[i]) }
  expect @model.own_words(shown.story, kept) is some(now) and now.all(each => own.has(each))
  expect not @model.has_better(own, on, score(first, last, kept.size, shown.story != on), others)
}

// Each publisher spells a word in its own way.
fn spelled(numbers: [Int], by: Who) -> Text {
  stem = ["أمة", "امه", "أُمَّة", "إمـة", "امة"][Int(by)]
  numbers.map(number => "{stem}{number}").join(" ")
}

fn time(minute: Int) -> Moment { Moment.from_seconds(minute * 60) }

type World { model: Model = Model {}, state: State = State {}, next_id: Int = 100, job: random.Rng }

fn World.new_id(edit self) -> Text {
  @next_id += 1
  "{@next_id}"
}

// What the service has on display, which has to be in its source's spelling.
fn World.shown(self) -> List<Shown> {
  var found = List<Shown>()
  for row in @state.passes.all() {
    excerpt = permissions.on_display(@state, row.value(), time(@model.minute)) else continue
    story = @model.stories.first_where(each => each.id == excerpt.article) else panic("no source")
    numbers = story.numbers[excerpt.span.start..excerpt.span.end]
    expect @state.with_article(story.id, article => article.quote(excerpt.span))
      == spelled(numbers, story.by)
    expect @state.with_article(story.id, article => excerpt.is_reworded(article.words))
      == (@model.asked.get(row.key()) is some(asked) and numbers != @kept_part(row.key(), asked))
    shown = Shown { pass: row.key(), story: story.id, span: excerpt.span }
    until = time(@model.end_of(shown))
    expect excerpts.runs_out_at(@state, excerpt.charges) == until
    expect excerpt.until == until or sweeps.are_under_way(@state)
    found.push(shown)
  }

  found
}

// The words that a pass keeps, if it follows edits and hasn't ended.
fn World.kept(self, id: Str) -> List<Kept> {
  pass = @state.passes.get(id) else return []
  pass.wording()?.kept else []
}

fn World.kept_part(self, pass: Str, asked: [Int]) -> List<Int> {
  kept = @kept(pass)
  asked[kept[0].word..kept[kept.size - 1].word + 1]
}

// What each pass that hasn't ended is showing, or last showed.
fn World.open(self) -> List<Shown> {
  @state.passes.all().to_list().filter_map(((pass, row)) => {
    (story, span) = try row.place()
    Shown { pass, story, span }
  })
}

// A history has each thing that its pass was seen to show, and the last again if it has ended.
fn World.check_histories(edit self, on_display: [Shown]) {
  for shown in on_display {
    text = @state.with_article(shown.story, article => article.quote(shown.span))
    edit seen = @model.seen.get_or_insert(shown.pass, [])
    if seen.last() != some((shown, text)) { seen.push((shown, text)) }
  }

  for (pass, row) in @state.passes.all().to_list() {
    var expected = copy @model.seen[pass]
    if row.status is :ended { expected.push(expected[expected.size - 1]) }
    expect row.history.size == expected.size
    for i, event in row.history {
      (shown, text) = expected[i]
      expect shown == Shown { pass, story: event.article, span: event.span }
      is_stored = @model.stories.any(story => story.id == shown.story)
      expect @state.articles.read(event.article, article => article.quote(event.span))
        == if is_stored { some(text) } else { none }
    }
  }
}

// Makes one change to the store, and checks all that it did.
fn World.change(edit self, make: fn(edit World)) {
  before = copy self
  make(edit self)
  later = @shown()
  expect @model.is_lawful(later)
  expect later.all(shown => shown.span.size() >= @model.min_words[shown.pass])
  @check_histories(later)

  (was_open, is_open) = (before.open(), @open())
  for now in is_open {
    expect not @model.released.has(now.pass)
    expect was_open.any(was => was.pass == now.pass) or not before.state.passes.has(now.pass)
  }

  for was in was_open {
    had = before.kept(was.pass)
    if (is_open.has(was) and @kept(was.pass) == had) or @model.released.has(was.pass) { continue }
    if @model.asked.has(was.pass) and @model.own_words(was.story, had) is some(own) {
      @check_version(was.pass, own, was.story, later)
    } else {
      @model.check_replacement(was, later)
    }
  }

  // If nothing has run out or been forbidden, every pass stays just as it is. But one that owes
  // more now may have to wait for those that were already under review.
  earlier = before.shown().filter(shown => not @model.released.has(shown.pass))
  has_expired = before.state.passes.all_by(it => it.until).through(time(@model.minute)).count() > 0
  if @model.is_lawful(earlier) and not has_expired and not sweeps.are_under_way(before.state) {
    expect earlier.all(was => later.has(was) or (is_open.has(was) and not before.line().is_empty()))
  }

  @check_permitted(before.standing() + before.model.waiting, @standing())
  var tx = saved_state.fake_tx("admin", time(@model.minute), admin_role)
  saved_state.run_rules(before.state, @state, edit tx)
  expect tx.broken_rule is none
}

// The passes that haven't been taken down, and that only an overdrawn allowance could forbid.
fn World.standing(self) -> List<Shown> {
  @open().filter(
    each => @state.passes.get(each.pass)?.status is some(:live(_)) and @model.is_lawful([each])
  )
}

// A pass that's still permitted never loses words to a newer one, even while it's taken down.
fn World.check_permitted(edit self, held: [Shown], later: [Shown]) {
  permitted = held.filter(was => not @model.released.has(was.pass)).sorted_by(was => was.pass[..])
  is_open = @open()
  if @model.is_lawful(permitted) and @model.is_lawful(later) {
    gainers = later.filter(now => not permitted.has(now))
    older = permitted.filter(was => gainers.all(gainer => was.pass < gainer.pass))
    expect older.all(was => is_open.has(was))
    expect @model.is_lawful(later + older.filter(was => not later.has(was)))
  }

  // One that the change itself has forbidden has no such claim.
  @model.waiting = []
  for was in permitted {
    if later.has(was) or not is_open.has(was) { continue }
    if @model.is_lawful(later + @model.waiting + [was]) { @model.waiting.push(was) }
  }
}

// A pass that has moved, shrunk or ended has kept as many of its words as could be.
fn Model.check_replacement(self, was: Shown, later: [Shown]) {
  kept = later.first_where(shown => shown.pass == was.pass)
  labels = @labels(was.story, was.span) else {
    expect kept is none
    return
  }

  others = later.filter(shown => shown.pass != was.pass)
  if kept is some(shown) {
    expect @is_part_of(shown, labels)
    expect not @could_show(labels, shown.span.size() + 1, others)
  } else {
    expect not @could_show(labels, @min_words[was.pass], others)
  }
}

// Its stored end has come, and no new agreement has put that off.
fn World.has_run_out(self, excerpt: Excerpt) -> Bool {
  now = time(@model.minute)
  excerpt.until <= now and excerpt.charges.any(charge => {
    agreed = @state.agreements.get(charge.publisher) else return true
    charge.published_at is some(published) and agreed.closes_at(published) <= now
  })
}

// The passes that wait for a review: by their places in the line, and then the oldest first.
fn World.line(self) -> List<Text> {
  waiting = @state.passes.all().to_list().filter_map(((id, pass)) => match pass.status {
    :live(excerpt) if @has_run_out(excerpt) => some((excerpt.until, id))
    :under_review(review) => some((review.since, id))
    else => none
  })

  waiting.sorted().map(((_, id)) => id)
}

// One batch of any sweep, which a waiting pass may give its turn to. Nothing on display is touched,
// and no review is made yet.
fn World.run_sweep(edit self) {
  (earlier, line, now) = (@shown(), @line(), time(@model.minute))
  publishers = @state.sweeps.all().keys()
  at = @job.below(publishers.size + line.size)
  @change(world => if at < publishers.size {
    sweeps.advance(edit world.state, publishers[at], now, batch: 1)
  } else {
    reviews.take_turn(edit world.state, line[at - publishers.size], now)
  })

  expect earlier.all(was => @shown().has(was))
  expect line.all(id => @line().has(id))
}

// One step of the background job, which may be given any pass that's due. Returns false if there's
// nothing for it to do.
fn World.run_review(edit self) -> Bool {
  line = @line()
  if sweeps.are_under_way(@state) {
    @run_sweep()
    return true
  }

  if line.is_empty() { return false }
  at = @job.below(line.size)
  if at > 0 { @start_up() }  // Or else the first may have waited long enough to count as stuck.
  (was_open, set_aside) = (@open(), line.filter(id => @is_set_aside(id)))
  @change(world => reviews.take_turn(edit world.state, line[at], time(world.model.minute)))
  if @line() == line[1..] { return true }

  // Only a pass that was taken down to be attributed again goes out of turn, and not to move.
  done = line.first_where(id => not @line().has(id)) else panic("no pass was reviewed")
  expect @line() == line.filter(id => id != done) and set_aside.has(done)
  expect @open()
    .all(now => now.pass != done or was_open.any(was => (was.pass, was.story) == (done, now.story)))

  true
}

fn World.is_set_aside(self, id: Str) -> Bool {
  some(:under_review(review)) = @state.passes.get(id)?.status else return false
  review.cause is not :agreement_changed | :time_ran_out
}

fn World.run_reviews(edit self) {
  while @run_review() {}
  expect @shown() == @open()
}

fn World.start_up(edit self) { line.resume(edit @state, time(@model.minute)) }

// The time of a change that may take passes down. However far behind the job is, it isn't stuck.
fn World.time_of_change(edit self) -> Moment {
  @start_up()
  time(@model.minute)
}

// The job may be minutes behind, but it isn't stuck: the server has just started, or the job has
// just made a step. So a request that's let through must find every open pass on display.
fn World.wait_as_a_request_does(edit self, edit rng: random.Rng) {
  if rng.below(2) == 0 { @start_up() } else { _ = @run_review() }
  if line.has_waiting(@state, time(@model.minute)) { @run_reviews() }
  expect @shown() == @open()
}

fn World.grant(edit self, who: Who, deal: Deal?) {
  earlier = @shown()
  if deal is some(new) { @model.deals[who] = new } else { _ = @model.deals.swap_remove(who) }
  agreed = deal.map(new => Terms {
    excerpt_words: new.excerpt,
    article_words: new.article,
    delay_seconds: new.delay * 60,
    display_seconds: new.period * 60,
    ends_at: new.end.map(minute => time(minute)),
  })

  // A batch of 1 is one pass. The rest of the sweep may be left for later steps to meet.
  (now, batch) = (@time_of_change(), [1, sweeps.batch_size][@job.below(2)])
  was_sweeping = sweeps.are_under_way(@state)
  changes.set_agreement(edit @state, who.name, agreed, now, batch)
  if was_sweeping or (batch == 1 and @job.below(2) == 0) { return }
  while sweeps.are_under_way(@state) { sweeps.advance(edit @state, who.name, now, batch) }

  // The oldest passes stay, for as long as they fit together.
  later = @shown()
  for i, was in earlier {
    if @model.is_lawful(earlier[..i + 1]) { expect later.has(was) }
  }
}

fn World.load(edit self, story: Story) {
  text = spelled(story.numbers, story.by)
  credits = story.credits.map(((who, span)) => Credit { publisher: who.name, span })
  article = samples.article(story.id, story.by.name, text, time(story.minute), credits)
  (earlier, was_open) = (copy @model, @open())
  @model.stories.push(story)
  @model.label_copies()
  is_refused = story.minute > @model.minute and was_open.any(pass => @model.shares(story.id, pass))
  now = @time_of_change()
  passes = @state.passes.all().to_list()
  is_loaded = changes.add_article(edit @state, story.id, article, now)
  expect is_loaded != is_refused and is_loaded == @state.articles.has(story.id)
  if is_refused {
    @model = earlier
    expect @state.passes.all().to_list() == passes
  }
}

// Whether a story has any word of a pass.
fn Model.shares(self, story: Str, pass: Shown) -> Bool {
  labels = @labels(pass.story, pass.span) else panic("an open pass has a source")
  @stories.any(each => each.id == story and each.labels.any(label => labels.has(label)))
}

fn World.remove(edit self, id: Str) {
  @model.stories.retain(story => story.id != id)
  @model.label_copies()
  now = @time_of_change()
  changes.remove_article(edit @state, id, now)
}

fn World.list_phrase(edit self, numbers: [Int], by: Who) {
  (id, text) = (@new_id(), spelled(numbers, by))
  @model.phrases[id] = numbers
  @model.label_copies()
  now = @time_of_change()
  changes.list_phrase(edit @state, id, samples.phrase(text), now)
}

fn World.delete_phrase(edit self, id: Str) {
  _ = @model.phrases.swap_remove(id)
  @model.label_copies()
  now = @time_of_change()
  changes.delete_phrase(edit @state, id, now)
}

fn World.release(edit self, id: Str) {
  @model.released.add(id)
  expect @state.passes.update(id, pass => pass.end(:released, time(@model.minute)))
}

fn World.ask(edit self, story: Story, wanted: Span, min_words: Size) {
  (id, others) = (@new_id(), @shown())
  labels = story.labels[wanted.start..wanted.end]
  if issuing.issue(edit @state, id, story.id, wanted, min_words, time(@model.minute)) != :issued {
    expect not @model.could_show(labels, min_words, others)
    return
  }

  @model.min_words[id] = min_words
  issued = @shown().first_where(shown => shown.pass == id) else panic("it isn't on display")
  expect @model.is_part_of(issued, labels)
  expect not @model.could_show(labels, issued.span.size() + 1, others)
}

fn World.ask_following_edits(edit self, story: Story, wanted: Span, min_words: Size) {
  (id, now) = (@new_id(), time(@model.minute))
  @model.min_words[id] = min_words
  @model.asked[id] = story.numbers[wanted.start..wanted.end]
  answer = issuing.issue(edit @state, id, story.id, wanted, min_words, now, follow_edits: true)
  later = @shown()
  expect (answer == :issued) == later.any(shown => shown.pass == id)
  own: Own = List.filled_by(wanted.size(), word => (word, story.labels[wanted.start + word]))
  @check_version(id, own, story.id, later)
}

// At least one word of the first `size`, and at most `longest`.
fn random_span(edit rng: random.Rng, size: Int, longest: Int) -> Span {
  start = rng.below(size)
  Span { start, end: min(start + 1 + rng.below(longest), size) }
}

// Whole paragraphs of the report's 40 words, perhaps in another order.
fn random_paragraphs(edit rng: random.Rng) -> List<Int> {
  var paragraphs: List<Int> = [0, 1, 2, 3]
  if rng.below(3) == 0 { rng.shuffle(edit paragraphs) }
  from = rng.below(3)
  paragraphs[from..from + 1 + rng.below(2)].flat_map(n => counting(n * 10, n * 10 + 10))
}

// The report, cut anywhere, and perhaps with words changed, added or dropped.
fn random_cut(edit rng: random.Rng) -> List<Int> {
  start = rng.below(28)
  var numbers = counting(start, min(start + 8 + rng.below(33), 40))
  for _ in 0..[1, 1, 3, 5][rng.below(4)] {
    at = rng.below(numbers.size)
    size = [1, 1, 1, 2, 5, 6][rng.below(6)]
    match rng.below(6) {
      0 => numbers[at] = 50 + rng.below(2)
      1 => for _ in 0..size { numbers.insert(at, 50) }
      2 => if numbers.size - size >= 7 { numbers.remove_range(at, min(at + size, numbers.size)) }
      else => {}
    }
  }

  numbers
}

fn random_text(edit rng: random.Rng) -> List<Int> {
  numbers = if rng.below(4) == 0 { random_paragraphs(edit rng) } else { random_cut(edit rng) }

  // Some print a part again, as a headline or a pull quote does.
  if rng.below(5) > 0 { return numbers }
  from = rng.below(max(numbers.size - 9, 1))
  numbers + numbers[from..].first_items(9 + rng.below(6))
}

fn random_credit(edit rng: random.Rng, size: Int) -> (Who, Span) {
  span = if rng.below(3) == 0 {
    Span { start: 0, end: size }
  } else {
    random_span(edit rng, size, 20)
  }

  (Who.all[rng.below(3)], span)
}

fn random_deal(edit rng: random.Rng, minute: Int) -> Deal {
  end: Int? = if rng.below(4) == 0 { minute + rng.below(6) } else { none }
  Deal {
    excerpt: 1 + rng.below(12),
    article: 1 + rng.below(25),
    delay: rng.below(3),
    period: 3 + rng.below(20),
    end,
  }
}

fn World.change_the_list(edit self, edit rng: random.Rng) {
  listed = @model.phrases.keys()
  at = rng.below(listed.size + 2)
  if at < listed.size { return @change(world => world.delete_phrase(listed[at])) }

  numbers = random_cut(edit rng).first_items(5 + rng.below(10))
  by = Who.all[rng.below(Who.all.size)]
  @change(world => world.list_phrase(numbers, by))
}

fn World.take_random_step(edit self, edit rng: random.Rng) {
  who = Who.all[rng.below(Who.all.size)]
  story = rng.choice(@model.stories).map(chosen => copy chosen)
  match rng.below(21) {
    0..=5 => {
      numbers = random_text(edit rng)
      var credits = List<(Who, Span)>()
      for _ in 0..[0, 0, 0, 1, 1, 2][rng.below(6)] {
        credits.push(random_credit(edit rng, numbers.size))
      }

      loaded = Story {
        id: @new_id(),
        by: who,
        minute: @model.minute + if rng.below(5) == 0 { 1 + rng.below(3) } else { -rng.below(5) },
        numbers,
        credits,
      }

      @change(world => world.load(loaded))
    }
    6..=12 => if story is some(source) {
      wanted = random_span(edit rng, source.numbers.size, 12)
      min_words = if rng.below(3) == 0 { 1 + rng.below(wanted.size()) } else { 1 }
      @wait_as_a_request_does(edit rng)
      follows_edits = rng.below(2) == 0
      @change(world => if follows_edits {
        world.ask_following_edits(source, wanted, min_words)
      } else {
        world.ask(source, wanted, min_words)
      })
    }
    13..=15 => {
      deal = random_deal(edit rng, @model.minute)
      @change(world => world.grant(who, deal))
    }
    16 => @change(world => world.grant(who, none))
    17 => if story is some(removed) { @change(world => world.remove(removed.id)) }
    18 => {
      passes = @state.passes.all().keys()
      if rng.choice(passes) is some(id) { @change(world => world.release(id)) }
    }
    else => @model.minute += 1 + rng.below(3)
  }

  // The background job may be behind, so the next step can meet passes that are under review.
  if rng.below(3) > 0 { @run_reviews() }
}

fn new_world(seed: u32, deal: Deal) -> World {
  var world = World { job: random.new(seed) }
  for who in Who.all {
    samples.add_publisher(edit world.state, who.name)
    world.grant(who, deal)
  }

  world
}

test "what's on display is always lawful, and as much as could be" (seed: u32) {
  deal = Deal { excerpt: 10, article: 20, delay: 0, period: 15, end: none }
  var world = new_world(seed, deal), rng = random.new(seed)
  has_stock = rng.below(2) == 0
  for _ in 0..40 {
    if has_stock and rng.below(5) == 0 { world.change_the_list(edit rng) }
    world.take_random_step(edit rng)
    expect world.model.is_lawful(world.shown())
  }

  world.run_reviews()
}

// Long passes on much edited copies, whose carriers then withdraw or narrow their terms one by one.
test "so it is where most passes have to be reworded" (seed: u32) {
  deal = Deal { excerpt: 25, article: 60, delay: 0, period: 15, end: none }
  var world = new_world(seed, deal), rng = random.new(seed)
  for by in Who.all[rng.below(3)..] {
    var numbers = counting(0, 40), credits = List<(Who, Span)>()
    for _ in 0..rng.below(6) {
      at = rng.below(numbers.size - 3)
      numbers.remove_range(at, at + rng.below(3))
      for _ in 0..rng.below(3) { numbers.insert(at, [50, 51, at][rng.below(3)]) }
    }

    if by == :nile { credits.push((:mena, Span { start: 0, end: numbers.size })) }
    if rng.below(2) == 0 { credits.push((:afp, random_span(edit rng, numbers.size, 2))) }
    story = Story { id: world.new_id(), by, minute: 10 - rng.below(5), numbers, credits }
    world.change(each => each.load(story))
  }

  for _ in 0..8 {
    story = copy world.model.stories[rng.below(world.model.stories.size)]
    wanted = random_span(edit rng, story.numbers.size, 40)
    world.change(each => each.ask_following_edits(story, wanted, 1))
    who = Who.all[1 + rng.below(4)]
    narrower: Deal? = if rng.below(2) == 0 {
      Deal { ..deal, excerpt: 1 + rng.below(25) }
    } else {
      none
    }

    world.change(each => each.grant(who, narrower))
    world.run_reviews()
  }
}

// Every paper carries one agency's report, and passes use up their allowances. Then changes of all
// kinds come while those of the last are still waiting for their reviews.
test "so it is where passes that are waiting want the same words" (seed: u32) {
  deal = Deal { excerpt: 10, article: 20, delay: 0, period: 15, end: none }
  var world = new_world(seed, deal), rng = random.new(seed)
  world.grant(:mena, Deal { ..deal, article: 40 + rng.below(40) })
  for by in Who.all[2..] { world.load_report(by) }
  for _ in 0..10 {
    story = copy world.model.stories[rng.below(world.model.stories.size)]
    wanted = random_span(edit rng, 20, 10)
    world.change(each => each.ask(story, wanted, 1))
  }

  for _ in 0..6 {
    who = Who.all[rng.below(Who.all.size)]
    match rng.below(7) {
      0 => world.change(each => each.grant(who, none))
      1 | 2 => {
        other = Deal {
          ..deal,
          excerpt: 5 + rng.below(6),
          article: 10 + rng.below(40),
          period: 1 + rng.below(20),
        }

        world.change(each => each.grant(who, other))
      }
      3 => world.change(each => each.load_report(who))
      4 => world.change_the_list(edit rng)
      5 => world.model.minute += 1
      else => _ = world.run_review()
    }
  }

  world.run_reviews()
}

fn World.load_report(edit self, by: Who) {
  credits: List<(Who, Span)> = [(:mena, Span { start: 0, end: 20 })]
  @load(Story { id: @new_id(), by, minute: 10, numbers: counting(0, 20), credits })
}

// Checks the service against the slow model. A world has both, and takes each step in both.
//
// `World.change` has the checks that hold after any change. Each kind of step, from `run_sweep` on,
// adds its own.
import random
import server/saved_state
import ./articles { Credit }
import ./changes
import ./excerpts
import ./issuing
import ./line
import ./model { Deal, Model, Own, Shown, Story, Who, may_follow, score }
import ./passes { Excerpt, Kept }
import ./permissions
import ./reviews
import ./samples
import ./spans { Span }
import ./state { admin_role, State }
import ./sweeps
import ./terms { Terms }

// Each publisher spells a word in its own way.
fn spelled(numbers: [Int], by: Who) -> Text {
  stem = ["أمة", "امه", "أُمَّة", "إمـة", "امة"][Int(by)]
  numbers.map(number => "{stem}{number}").join(" ")
}

fn time(minute: Int) -> Moment { Moment.from_seconds(minute * 60) }

// `job` makes the choices that are up to the background job.
pub data World {
  model: Model = Model {},
  state: State = State {},
  next_id: Int = 100,
  job: random.Rng,
}

pub fn new_world(seed: u32, deal: Deal) -> World {
  var world = World { job: random.new(seed) }
  for who in Who.all {
    samples.add_publisher(edit world.state, who.name)
    world.grant(who, deal)
  }

  world
}

pub fn World.new_id(edit self) -> Text {
  @next_id += 1
  "{@next_id}"
}

// What the service has on display, which has to be in its source's spelling.
pub fn World.shown(self) -> List<Shown> {
  var found = List<Shown>()
  for row in @state.passes.all() {
    excerpt = permissions.on_display(@state, row.value(), time(@model.minute)) else continue
    story = @model.stories.first_where(each => each.id == excerpt.article) else panic("no source")
    numbers = story.numbers[excerpt.span.start..excerpt.span.end]
    expect @state.with_article(story.id, article => article.quote(excerpt.span))
      == spelled(numbers, story.by)
    expect @state.with_article(story.id, article => excerpt.is_reworded(article.words))
      == (@model.asked.get(row.key()) is some(asked) and numbers != @kept_part(row.key(), asked))
    shown = Shown { pass: row.key(), story: story.id, span: excerpt.span }
    until = time(@model.end_of(shown))
    expect excerpts.runs_out_at(@state, excerpt.charges) == until
    expect excerpt.until == until or sweeps.are_under_way(@state)
    found.push(shown)
  }

  found
}

// The words that a pass keeps, if it follows edits and hasn't ended.
fn World.kept(self, id: Str) -> List<Kept> {
  pass = @state.passes.get(id) else return []
  pass.wording()?.kept else []
}

fn World.kept_part(self, pass: Str, asked: [Int]) -> List<Int> {
  kept = @kept(pass)
  asked[kept[0].word..kept[kept.size - 1].word + 1]
}

// What each pass that hasn't ended is showing, or last showed.
fn World.open(self) -> List<Shown> {
  @state.passes.all().to_list().filter_map(((pass, row)) => {
    (story, span) = try row.place()
    Shown { pass, story, span }
  })
}

// A history has each thing that its pass was seen to show, and the last again if it has ended.
fn World.check_histories(edit self, on_display: [Shown]) {
  for shown in on_display {
    text = @state.with_article(shown.story, article => article.quote(shown.span))
    edit seen = @model.seen.get_or_insert(shown.pass, [])
    if seen.last() != some((shown, text)) { seen.push((shown, text)) }
  }

  for (pass, row) in @state.passes.all().to_list() {
    var expected = copy @model.seen[pass]
    if row.status is :ended { expected.push(expected[expected.size - 1]) }
    expect row.history.size == expected.size
    for i, event in row.history {
      (shown, text) = expected[i]
      expect shown == Shown { pass, story: event.article, span: event.span }
      is_stored = @model.stories.any(story => story.id == shown.story)
      expect @state.articles.read(event.article, article => article.quote(event.span))
        == if is_stored { some(text) } else { none }
    }
  }
}

// Makes one change to the store, and checks all that it did.
pub fn World.change(edit self, make: fn(edit World)) {
  before = copy self
  make(edit self)
  later = @shown()
  expect @model.is_lawful(later)
  expect later.all(shown => shown.span.size() >= @model.min_words[shown.pass])
  @check_histories(later)

  (was_open, is_open) = (before.open(), @open())
  for now in is_open {
    expect not @model.released.has(now.pass)
    expect was_open.any(was => was.pass == now.pass) or not before.state.passes.has(now.pass)
  }

  for was in was_open {
    had = before.kept(was.pass)
    if (is_open.has(was) and @kept(was.pass) == had) or @model.released.has(was.pass) { continue }
    if @model.asked.has(was.pass) and @model.own_words(was.story, had) is some(own) {
      @check_version(was.pass, own, was.story, later)
    } else {
      @model.check_replacement(was, later)
    }
  }

  // If nothing has run out or been forbidden, every pass stays just as it is. But one that owes
  // more now may have to wait for those that were already under review.
  earlier = before.shown().filter(shown => not @model.released.has(shown.pass))
  has_expired = before.state.passes.all_by(it => it.until).through(time(@model.minute)).count() > 0
  if @model.is_lawful(earlier) and not has_expired and not sweeps.are_under_way(before.state) {
    expect earlier.all(was => later.has(was) or (is_open.has(was) and not before.line().is_empty()))
  }

  @check_permitted(before.standing() + before.model.waiting, @standing())
  var tx = saved_state.fake_tx("admin", time(@model.minute), admin_role)
  saved_state.run_rules(before.state, @state, edit tx)
  expect tx.broken_rule is none
}

// The passes that haven't been taken down, and that only an overdrawn allowance could forbid.
fn World.standing(self) -> List<Shown> {
  @open().filter(
    each => @state.passes.get(each.pass)?.status is some(:live(_)) and @model.is_lawful([each])
  )
}

// A pass that's still permitted never loses words to a newer one, even while it's taken down.
fn World.check_permitted(edit self, held: [Shown], later: [Shown]) {
  permitted = held.filter(was => not @model.released.has(was.pass)).sorted_by(was => was.pass[..])
  is_open = @open()
  if @model.is_lawful(permitted) and @model.is_lawful(later) {
    gainers = later.filter(now => not permitted.has(now))
    older = permitted.filter(was => gainers.all(gainer => was.pass < gainer.pass))
    expect older.all(was => is_open.has(was))
    expect @model.is_lawful(later + older.filter(was => not later.has(was)))
  }

  // One that the change itself has forbidden has no such claim.
  @model.waiting = []
  for was in permitted {
    if later.has(was) or not is_open.has(was) { continue }
    if @model.is_lawful(later + @model.waiting + [was]) { @model.waiting.push(was) }
  }
}

// A pass that had these own words, in the story `on`, has got their best version, or nothing.
fn World.check_version(self, pass: Str, own: Own, on: Str, later: [Shown]) {
  (min_words, others) = (@model.min_words[pass], later.filter(shown => shown.pass != pass))
  shown = later.first_where(each => each.pass == pass) else {
    expect not @model.has_better(own, on, (1 - min_words, false, 0), others)
    return
  }

  kept = @kept(pass)
  (first, last) = (kept[0], kept[kept.size - 1])
  expect kept.size >= min_words and shown.span == Span { start: first.at, end: last.at + 1 }
  for i in 1..kept.size { expect may_follow(kept[i - 1], kept[i]) }
  expect @model.own_words(shown.story, kept) is some(now) and now.all(each => own.has(each))
  expect not @model.has_better(own, on, score(first, last, kept.size, shown.story != on), others)
}

// A pass that has moved, shrunk or ended has kept as many of its words as could be.
fn Model.check_replacement(self, was: Shown, later: [Shown]) {
  kept = later.first_where(shown => shown.pass == was.pass)
  labels = @labels(was.story, was.span) else {
    expect kept is none
    return
  }

  others = later.filter(shown => shown.pass != was.pass)
  if kept is some(shown) {
    expect @is_part_of(shown, labels)
    expect not @could_show(labels, shown.span.size() + 1, others)
  } else {
    expect not @could_show(labels, @min_words[was.pass], others)
  }
}

// Its stored end has come, and no new agreement has put that off.
fn World.has_run_out(self, excerpt: Excerpt) -> Bool {
  now = time(@model.minute)
  excerpt.until <= now and excerpt.charges.any(charge => {
    agreed = @state.agreements.get(charge.publisher) else return true
    charge.published_at is some(published) and agreed.closes_at(published) <= now
  })
}

// The passes that wait for a review: by their places in the line, and then the oldest first.
fn World.line(self) -> List<Text> {
  waiting = @state.passes.all().to_list().filter_map(((id, pass)) => match pass.status {
    :live(excerpt) if @has_run_out(excerpt) => some((excerpt.until, id))
    :under_review(review) => some((review.since, id))
    else => none
  })

  waiting.sorted().map(((_, id)) => id)
}

// One batch of any sweep, which a waiting pass may give its turn to. Nothing on display is touched,
// and no review is made yet.
fn World.run_sweep(edit self) {
  (earlier, line, now) = (@shown(), @line(), time(@model.minute))
  publishers = @state.sweeps.all().keys()
  at = @job.below(publishers.size + line.size)
  @change(world => if at < publishers.size {
    sweeps.advance(edit world.state, publishers[at], now, batch: 1)
  } else {
    reviews.take_turn(edit world.state, line[at - publishers.size], now)
  })

  expect earlier.all(was => @shown().has(was))
  expect line.all(id => @line().has(id))
}

// One step of the background job, which may be given any pass that's due. Returns false if there's
// nothing for it to do.
pub fn World.run_review(edit self) -> Bool {
  line = @line()
  if sweeps.are_under_way(@state) {
    @run_sweep()
    return true
  }

  if line.is_empty() { return false }
  at = @job.below(line.size)
  if at > 0 { @start_up() }  // Or else the first may have waited long enough to count as stuck.
  (was_open, set_aside) = (@open(), line.filter(id => @is_set_aside(id)))
  @change(world => reviews.take_turn(edit world.state, line[at], time(world.model.minute)))
  if @line() == line[1..] { return true }

  // Only a pass that was taken down to be attributed again goes out of turn, and not to move.
  done = line.first_where(id => not @line().has(id)) else panic("no pass was reviewed")
  expect @line() == line.filter(id => id != done) and set_aside.has(done)
  expect @open()
    .all(now => now.pass != done or was_open.any(was => (was.pass, was.story) == (done, now.story)))

  true
}

fn World.is_set_aside(self, id: Str) -> Bool {
  some(:under_review(review)) = @state.passes.get(id)?.status else return false
  review.cause is not :agreement_changed | :time_ran_out
}

pub fn World.run_reviews(edit self) {
  while @run_review() {}
  expect @shown() == @open()
}

fn World.start_up(edit self) { line.resume(edit @state, time(@model.minute)) }

// The time of a change that may take passes down. However far behind the job is, it isn't stuck.
fn World.time_of_change(edit self) -> Moment {
  @start_up()
  time(@model.minute)
}

// The job may be minutes behind, but it isn't stuck: the server has just started, or the job has
// just made a step. So a request that's let through must find every open pass on display.
pub fn World.wait_as_a_request_does(edit self, edit rng: random.Rng) {
  if rng.below(2) == 0 { @start_up() } else { _ = @run_review() }
  if line.has_waiting(@state, time(@model.minute)) { @run_reviews() }
  expect @shown() == @open()
}

pub fn World.grant(edit self, who: Who, deal: Deal?) {
  earlier = @shown()
  if deal is some(new) { @model.deals[who] = new } else { _ = @model.deals.swap_remove(who) }
  agreed = deal.map(new => Terms {
    excerpt_words: new.excerpt,
    article_words: new.article,
    delay_seconds: new.delay * 60,
    display_seconds: new.period * 60,
    ends_at: new.end.map(minute => time(minute)),
  })

  // A batch of 1 is one pass. The rest of the sweep may be left for later steps to meet.
  (now, batch) = (@time_of_change(), [1, sweeps.batch_size][@job.below(2)])
  was_sweeping = sweeps.are_under_way(@state)
  changes.set_agreement(edit @state, who.name, agreed, now, batch)
  if was_sweeping or (batch == 1 and @job.below(2) == 0) { return }
  while sweeps.are_under_way(@state) { sweeps.advance(edit @state, who.name, now, batch) }

  // The oldest passes stay, for as long as they fit together.
  later = @shown()
  for i, was in earlier {
    if @model.is_lawful(earlier[..i + 1]) { expect later.has(was) }
  }
}

pub fn World.load(edit self, story: Story) {
  text = spelled(story.numbers, story.by)
  credits = story.credits.map(((who, span)) => Credit { publisher: who.name, span })
  article = samples.article(story.id, story.by.name, text, time(story.minute), credits)
  (earlier, was_open) = (copy @model, @open())
  @model.stories.push(story)
  @model.label_copies()
  is_refused = story.minute > @model.minute and was_open.any(pass => @model.shares(story.id, pass))
  now = @time_of_change()
  passes = @state.passes.all().to_list()
  is_loaded = changes.add_article(edit @state, story.id, article, now)
  expect is_loaded != is_refused and is_loaded == @state.articles.has(story.id)
  if is_refused {
    @model = earlier
    expect @state.passes.all().to_list() == passes
  }
}

pub fn World.remove(edit self, id: Str) {
  @model.stories.retain(story => story.id != id)
  @model.label_copies()
  now = @time_of_change()
  changes.remove_article(edit @state, id, now)
}

pub fn World.list_phrase(edit self, numbers: [Int], by: Who) {
  (id, text) = (@new_id(), spelled(numbers, by))
  @model.phrases[id] = numbers
  @model.label_copies()
  now = @time_of_change()
  changes.list_phrase(edit @state, id, samples.phrase(text), now)
}

pub fn World.delete_phrase(edit self, id: Str) {
  _ = @model.phrases.swap_remove(id)
  @model.label_copies()
  now = @time_of_change()
  changes.delete_phrase(edit @state, id, now)
}

pub fn World.release(edit self, id: Str) {
  @model.released.add(id)
  expect @state.passes.update(id, pass => pass.end(:released, time(@model.minute)))
}

pub fn World.ask(edit self, story: Story, wanted: Span, min_words: Size) {
  (id, others) = (@new_id(), @shown())
  labels = story.labels[wanted.start..wanted.end]
  if issuing.issue(edit @state, id, story.id, wanted, min_words, time(@model.minute)) != :issued {
    expect not @model.could_show(labels, min_words, others)
    return
  }

  @model.min_words[id] = min_words
  issued = @shown().first_where(shown => shown.pass == id) else panic("it isn't on display")
  expect @model.is_part_of(issued, labels)
  expect not @model.could_show(labels, issued.span.size() + 1, others)
}

pub fn World.ask_following_edits(edit self, story: Story, wanted: Span, min_words: Size) {
  (id, now) = (@new_id(), time(@model.minute))
  @model.min_words[id] = min_words
  @model.asked[id] = story.numbers[wanted.start..wanted.end]
  answer = issuing.issue(edit @state, id, story.id, wanted, min_words, now, follow_edits: true)
  later = @shown()
  expect (answer == :issued) == later.any(shown => shown.pass == id)
  own: Own = List.filled_by(wanted.size(), word => (word, story.labels[wanted.start + word]))
  @check_version(id, own, story.id, later)
}

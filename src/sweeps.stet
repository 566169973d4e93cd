// Takes down the passes that a new agreement forbids, or that have run out, a batch at a time.
//
// Every pass may rely on one publisher, and the store refuses a change that rewrites them all if
// its memory is short. The agreement needn't wait for them, as `permissions.on_display` tests it.
import server/store
import ./excerpts
import ./line
import ./passes { Charge, Excerpt, Pass }
import ./permissions
import ./state { State }

// How many charges and events one change takes on. Most passes have two to four. In one that
// follows edits, five of the words that were asked for take as much room as one of those.
pub const batch_size = 1_000

// A publisher's agreement has changed, and its passes that are older than `done_from` have yet to
// be looked at. Those that are taken down join the line as of `since`.
pub data Sweep { since: Moment, next_turn: Moment, done_from: Text? = none }

pub data SweepTime {}
pub data SweepIndexes { due: store.Due<SweepTime> }

pub SweepIndexes is store.Indexes<Text, Sweep> {
  fn add_keys(edit self, _publisher: Text, sweep: Sweep) { @due.add(sweep.next_turn) }
}

// Until they're over, forbidden passes hold words that others may need, and an allowance may be
// overdrawn. So no pass is issued or reviewed meanwhile.
pub fn are_under_way(state: State) -> Bool { state.sweeps.size() > 0 }

fn size_of(pass: Pass) -> Int {
  charges = if pass.status is :live(excerpt) { excerpt.charges.size } else { 0 }
  pass.history.size + charges + (pass.wording()?.asked.size else 0) / 5
}

// Passes often run out together, and none of them may go on using words that another could have.
// Returns what's left of the batch, or none if it was too small for them all.
pub fn take_down_expired(edit state: State, now: Moment, batch: Int = batch_size) -> Int? {
  var left = batch
  while state.passes.all_by(it => it.until).through(now).limit(1).keys() is [id] {
    if left <= 0 { return none }
    left -= run_out(edit state, id, now)
  }

  left
}

// Takes the pass down if its time is up, unless a longer period has yet to reach it. Returns its
// size.
pub fn run_out(edit state: State, id: Str, now: Moment) -> Int {
  var pass = state.passes.get(id) else panic("a pass that's due is stored")
  size = size_of(pass)
  if pass.status is :live(excerpt) and agreed_end(state, excerpt) is some(end) and end > now {
    pass.set_until(end)
  } else {
    pass.run_out(now)
  }

  state.passes.put(id, pass)
  size
}

// When it runs out under the agreements that are in force, if none has been withdrawn.
fn agreed_end(state: State, excerpt: Excerpt) -> Moment? {
  if not excerpt.charges.all(charge => state.agreements.has(charge.publisher)) { return none }
  excerpts.runs_out_at(state, excerpt.charges)
}

// Starts again if one is under way, since the passes that it has kept may be forbidden now.
pub fn begin(edit state: State, publisher: Str, since: Moment, now: Moment) {
  state.sweeps.put(publisher, Sweep { since, next_turn: now })
}

// Where an allowance has shrunk, the newest passes give way until the rest fit.
pub fn advance(edit state: State, publisher: Str, now: Moment, batch: Int = batch_size) {
  var sweep = state.sweeps.get(publisher) else panic("the sweep has begun")
  line.note_sweep(edit state, sweep, now)
  if take_down_expired(edit state, now, batch) is some(room) {
    var left = room
    loop {
      live = next_pass(state, publisher, sweep)
      id = live else next_set_aside(state, publisher) else return state.sweeps.remove(publisher)
      if left <= 0 { break }
      if live is not none {
        left -= look_at(edit state, id, publisher, sweep.since, now)
        sweep.done_from = id
      } else {
        left -= look_at_set_aside(edit state, id, publisher, now)
      }
    }
  }

  sweep.next_turn = max(now, sweep.next_turn) + 1us
  state.sweeps.put(publisher, sweep)
}

fn next_pass(state: State, publisher: Str, sweep: Sweep) -> Text? {
  relying = state.passes.all_with_key(it => it.publisher, publisher)
  to_do = if sweep.done_from is some(id) { relying.before(id) } else { relying }
  to_do.reversed().limit(1).keys().first()
}

fn next_set_aside(state: State, publisher: Str) -> Text? {
  state.passes.all_by(it => it.reserved).under(publisher).limit(1).keys().first()
}

// Another publisher's sweep decides for itself which passes give way to its allowance.
fn may_stay(state: State, excerpt: Excerpt, publisher: Str, now: Moment) -> Bool {
  excerpt.charges.all(charge => if charge.publisher == publisher {
    permissions.is_covered(state, charge, now) and has_room_for_set_aside(state, charge)
  } else {
    permissions.is_covered(state, charge, now) or state.sweeps.has(charge.publisher)
  })
}

// Passes that were set aside may be older than the live ones. If they don't all fit, their reviews
// decide which give way.
fn has_room_for_set_aside(state: State, charge: Charge) -> Bool {
  agreed = state.agreements.get(charge.publisher) else panic("a covered charge has an agreement")
  reserved = state.passes.sum_by(it => it.reserved, charge.allowance())
  permissions.words_in_use(state, charge.publisher, charge.article) + reserved
    <= agreed.article_words
}

// Takes the pass down, or gives it its new end. Returns its size.
fn look_at(edit state: State, id: Str, publisher: Str, since: Moment, now: Moment) -> Int {
  var pass = state.passes.get(id) else panic("an indexed pass is stored")
  size = size_of(pass)
  :live(excerpt) = pass.status else panic("only live passes rely on a publisher")
  if may_stay(state, excerpt, publisher, now) {
    agreed = excerpt.charges.filter(charge => state.agreements.has(charge.publisher))
    until = excerpts.runs_out_at(state, agreed)
    if until == excerpt.until { return size }
    pass.set_until(until)
  } else {
    pass.take_down(:agreement_changed, since)
  }

  state.passes.put(id, pass)
  size
}

// Returns its size.
fn look_at_set_aside(edit state: State, id: Str, publisher: Str, now: Moment) -> Int {
  var pass = state.passes.get(id) else panic("an indexed pass is stored")
  :under_review(review) = pass.status else panic("a pass that's set aside is under review")
  size = size_of(pass) + review.charges.size
  pass.lose_precedence(is_forbidden: review.charges.any(charge => {
    charge.publisher == publisher and not permissions.is_covered(state, charge, now)
  }))

  state.passes.put(id, pass)
  size
}

// Takes down the passes that a new agreement forbids, or that have run out, a batch at a time.
//
// Every pass may rely on one publisher, and the store refuses a change that rewrites them all if
// its memory is short. The agreement needn't wait for them, as `permissions.on_display` tests it.
import server/store
import ./excerpts
import ./passes { Excerpt, Pass }
import ./permissions
import ./state { State }

// How many charges and events one change takes on. Most passes have two to four. In one that
// follows edits, five of the words that were asked for take as much room as one of those.
pub const batch_size = 1_000

// A publisher's agreement has changed, and its passes that are older than `done_from` have yet to
// be looked at. Those that are taken down join the line as of `since`.
pub data Sweep { since: Moment, next_turn: Moment, done_from: Text? = none }

pub data SweepTime {}
pub data SweepIndexes { due: store.Due<SweepTime> }

pub SweepIndexes is store.Indexes<Text, Sweep> {
  fn add_keys(edit self, _publisher: Text, sweep: Sweep) { @due.add(sweep.next_turn) }
}

// Until they're over, forbidden passes hold words that others may need, and an allowance may be
// overdrawn. So no pass is issued or reviewed meanwhile.
pub fn are_under_way(state: State) -> Bool { state.sweeps.size() > 0 }

fn size_of(pass: Pass) -> Int {
  charges = if pass.status is :live(excerpt) { excerpt.charges.size } else { 0 }
  pass.history.size + charges + (pass.wording()?.asked.size else 0) / 5
}

// Passes often run out together, and none of them may go on using words that another could have.
// Returns what's left of the batch, or none if it was too small for them all.
pub fn take_down_expired(edit state: State, now: Moment, batch: Int = batch_size) -> Int? {
  var left = batch
  while state.passes.all_by(it => it.until).through(now).limit(1).keys() is [id] {
    if left <= 0 { return none }
    _ = state.passes.update(id, pass => {
      left -= size_of(pass)
      pass.run_out(now)
    })
  }

  left
}

// Starts again if one is under way, since the passes that it has kept may be forbidden now.
pub fn begin(edit state: State, publisher: Str, now: Moment) {
  since = state.sweeps.get(publisher)?.since else now
  state.sweeps.put(publisher, Sweep { since, next_turn: now })
}

// Where an allowance has shrunk, the newest passes give way until the rest fit.
pub fn advance(edit state: State, publisher: Str, now: Moment, batch: Int = batch_size) {
  var sweep = state.sweeps.get(publisher) else panic("the sweep has begun")

  // The passes that it took down earlier are only waiting for it, and aren't stuck.
  if sweep.since < now { state.line_moved_at = now }
  if take_down_expired(edit state, now, batch) is some(room) {
    var left = room
    loop {
      id = next_pass(state, publisher, sweep) else return state.sweeps.remove(publisher)
      if left <= 0 { break }
      left -= look_at(edit state, id, publisher, sweep.since, now)
      sweep.done_from = id
    }
  }

  sweep.next_turn = max(now, sweep.next_turn) + 1us
  state.sweeps.put(publisher, sweep)
}

fn next_pass(state: State, publisher: Str, sweep: Sweep) -> Text? {
  relying = state.passes.all_with_key(it => it.publisher, publisher)
  to_do = if sweep.done_from is some(id) { relying.before(id) } else { relying }
  to_do.reversed().limit(1).keys().first()
}

// Another publisher's sweep decides for itself which passes give way to its allowance.
fn may_stay(state: State, excerpt: Excerpt, publisher: Str, now: Moment) -> Bool {
  excerpt.charges.all(charge => {
    permissions.is_covered(state, charge, now)
      or (charge.publisher != publisher and state.sweeps.has(charge.publisher))
  })
}

// Takes the pass down, or gives it its new end. Returns its size.
fn look_at(edit state: State, id: Str, publisher: Str, since: Moment, now: Moment) -> Int {
  var pass = state.passes.get(id) else panic("an indexed pass is stored")
  size = size_of(pass)
  :live(excerpt) = pass.status else panic("only live passes rely on a publisher")
  if may_stay(state, excerpt, publisher, now) {
    agreed = excerpt.charges.filter(charge => state.agreements.has(charge.publisher))
    until = excerpts.runs_out_at(state, agreed)
    if until == excerpt.until { return size }
    pass.set_until(until)
  } else {
    pass.take_down(:agreement_changed, since)
  }

  state.passes.put(id, pass)
  size
}

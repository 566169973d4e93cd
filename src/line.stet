// The line of passes that wait for their reviews: who is next, and when the line is stuck.
//
// Whoever is reviewed first has first call on the words that are free, so the order matters:
// 1. Passes stand in order of `Review.since`, and then oldest first. One that ran out stands at the
//    time that it did, and one that a change takes down joins at the `head`.
// 2. A pass that's set aside goes ahead of its turn, if it only takes back what it had.
// 3. A review may fail each time that it's tried, and mustn't hold up everything else. So once the
//    line hasn't moved for `patience`, passes that have stood that long are stuck. They no longer
//    count as waiting, and each is tried by itself when the job comes to it.
import ./issuing
import ./passes { Review }
import ./state { State }
import ./sweeps { Sweep }

const patience = 1m

// Passes whose places are earlier than this are stuck.
fn stuck_before(state: State, now: Moment) -> Moment {
  if state.line_moved_at > now - patience { Moment.epoch() } else { now - patience }
}

// The line moves when its first pass is called, when a sweep goes on, and when the server starts.
fn mark_moved(edit state: State, now: Moment) { state.line_moved_at = now }

// The passes that this sweep took down earlier are only waiting for it, and aren't stuck.
pub fn note_sweep(edit state: State, sweep: Sweep, now: Moment) {
  if sweep.since < now { mark_moved(edit state, now) }
}

// Reviews that came due while the server was down aren't stuck.
pub fn resume(edit state: State, now: Moment) {
  if has_any_from(state, Moment.epoch(), now) { mark_moved(edit state, now) }
}

// Whether any pass that isn't stuck has stopped showing, and has yet to be reviewed.
pub fn has_waiting(state: State, now: Moment) -> Bool {
  has_any_from(state, stuck_before(state, now), now)
}

// This counts passes that have yet to be taken down, by a sweep or because they've run out.
fn has_any_from(state: State, from: Moment, now: Moment) -> Bool {
  sweeps.are_under_way(state)
    or first_from(state, from) is not none
    or state.passes.all_by(it => it.until).from(from).through(now).limit(1).count() > 0
}

// Where passes that a change takes down join the line. They may be permitted, wholly or in part, so
// they mustn't come after newer ones that are already waiting, and could take their words.
pub fn head(state: State, now: Moment) -> Moment { head_from(state, stuck_before(state, now), now) }

// The same before the line has resumed, when no pass counts as stuck.
pub fn head_at_start(state: State, now: Moment) -> Moment { head_from(state, Moment.epoch(), now) }

fn head_from(state: State, from: Moment, now: Moment) -> Moment {
  var earliest = now
  for sweep in state.sweeps.all().values() { earliest = min(earliest, sweep.since) }
  if first_from(state, from) is some(id) and review_of(state, id) is some(review) {
    earliest = min(earliest, review.since)
  }

  for row in state.passes.all_by(it => it.until).from(from).limit(1) {
    if row.value().status is :live(excerpt) { earliest = min(earliest, excerpt.until) }
  }

  earliest
}

// The next pass to review, of those that aren't stuck. The first that's set aside goes ahead, so
// that those which were waiting can't have its words. But if it would take more than it had, it
// waits its turn, and so do those that are set aside behind it.
pub fn next(state: State, now: Moment) -> Text? {
  from = stuck_before(state, now)
  first = try first_from(state, from)
  [aside] = state.passes.all_by(it => it.set_aside).from(from).limit(1).keys() else return first
  if aside == first or would_take_more(state, aside, now) { first } else { aside }
}

// The job comes to passes in any order. This says which to review when it has come to `due`, or
// none if that one isn't in the line.
pub fn call_next(edit state: State, due: Str, now: Moment) -> Text? {
  review = try review_of(state, due)
  from = stuck_before(state, now)
  is_stuck = review.since < from
  called: Text = if is_stuck { due } else { next(state, now) else panic("a pass is in line") }

  // While a stuck pass stays at the front, reviewing those behind it doesn't move the line.
  first = first_from(state, Moment.epoch())
  if first == some(called) or first == first_from(state, from) { mark_moved(edit state, now) }
  called
}

fn first_from(state: State, from: Moment) -> Text? {
  state.passes.all_by(it => it.taken_down).from(from).limit(1).keys().first()
}

fn review_of(state: State, id: Str) -> Review? {
  some(:under_review(review)) = state.passes.get(id)?.status else return none
  review
}

// Whether its review would move it, or charge some publisher more words than before.
fn would_take_more(state: State, id: Str, now: Moment) -> Bool {
  review = review_of(state, id) else panic("a pass that's set aside is under review")
  excerpt = issuing.choose_again(state, review, now) else return false
  excerpt.article != review.article or not excerpt.charges.all(charge => {
    review.charges.any(had => had.publisher == charge.publisher and had.words >= charge.words)
  })
}

// Reviews the passes that are in the line: one at each step of the job, or a few within a change.
import ./issuing
import ./line
import ./state { State }
import ./sweeps

// Does a batch of what has to come before any review. Returns whether that's all done.
fn clear_the_way(edit state: State, now: Moment) -> Bool {
  [publisher] = state.sweeps.all().limit(1).keys()
    else return sweeps.take_down_expired(edit state, now) is not none

  sweeps.advance(edit state, publisher, now)
  false
}

// One step of the job, for a pass that has been taken down or has run out. The job doesn't always
// go in order, so the pass that's replaced, shortened or ended is whichever is next in line.
pub fn take_turn(edit state: State, id: Str, now: Moment) {
  if clear_the_way(edit state, now) and line.call_next(edit state, id, now) is some(next) {
    issuing.settle(edit state, next, now)
    if next == id { return }
  }

  _ = sweeps.run_out(edit state, id, now)
  _ = state.passes.update(id, pass => pass.wait_for_next_turn(now))
}

const max_reviews_in_a_change = 50

// A review reads every printing of its own pass's words, so its cost isn't known beforehand. The
// rules then take as long again to check it.
const time_for_reviews = 250ms

// Most passes that are attributed again come out as they were. So that they don't blink, the change
// that took them down reviews as many as it has time for, and only the rest are left to the job.
pub fn run_at_once(edit state: State, ids: [Text], now: Moment) {
  if ids.is_empty() or not clear_the_way(edit state, now) { return }
  deadline = Clock.monotonic() + time_for_reviews
  for _ in ids.first_items(max_reviews_in_a_change) {
    if Clock.monotonic() >= deadline { break }
    next = line.next(state, now) else break
    if not ids.has(next) { break }
    issuing.settle(edit state, next, now)
  }
}

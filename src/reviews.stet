// Keeps passes within their agreements as things change.
//
// A pass that's no longer permitted is taken down in the same change that forbids it. The search
// for what it can show instead costs much more, so it's a change of its own. That way a publisher's
// withdrawal never waits for a search, or fails with one.
import tasks
import server/http
import server/jobs
import ./excerpts
import ./passes { Excerpt }
import ./permissions
import ./state { database, State }
import ./terms { Terms }

pub fn run_in_background(edit router: http.Router<Text>) {
  router.background(() => {
    jobs.when_due(
      database,
      s => s.passes.times(it => it.due),
      (state, tx, id) => review(edit state, id, tx.now),
    )
  })
}

// Replaces, shortens or ends a pass that has been taken down, or whose time has run out.
pub fn review(edit state: State, id: Str, now: Moment) {
  _ = state.passes.update(id, pass => pass.take_down(:time_ran_out, now))
  var pass = state.passes.get(id) else panic("a pass that's due is stored")
  (article, span) = pass.place() else panic("a pass that's due hasn't ended")
  pass.settle(excerpts.choose(state, article, span, now), now)
  state.passes.put(id, pass)
}

// With none for `agreement`, the publisher withdraws.
pub fn set_agreement(edit state: State, publisher: Str, agreement: Terms?, now: Moment) {
  if agreement is some(agreed) {
    state.agreements.put(publisher, agreed)
  } else {
    state.agreements.remove(publisher)
  }

  // Where an allowance has shrunk, the newest passes give way until the rest fit.
  for id in state.passes.all_with_key(it => it.publisher, publisher).reversed().keys() {
    var pass = state.passes.get(id) else panic("an indexed pass is stored")
    :live(excerpt) = pass.status else panic("only live passes rely on a publisher")
    if not permissions.is_permitted(state, excerpt, now) {
      pass.take_down(if now < excerpt.until { :agreement_changed } else { :time_ran_out }, now)
    } else {
      until = excerpts.runs_out_at(state, excerpt.charges)
      if until == excerpt.until { continue }
      pass.status = :live(Excerpt { ..excerpt, until })
    }

    state.passes.put(id, pass)
  }
}

// A review that's still open after a minute is stuck, and mustn't hold up everything else.
pub fn are_under_way(state: State, now: Moment) -> Bool {
  state.passes.all_by(it => it.taken_down).after(now - 1m).limit(1).count() > 0
}

// Waits for the reviews that are under way, but for no more than a few seconds.
pub fn wait_briefly() {
  deadline = Clock.monotonic() + 5s
  while Clock.monotonic() < deadline and are_under_way(database.state(), Clock.now()) {
    if tasks.sleep(5ms) is not :woke { return }
  }
}

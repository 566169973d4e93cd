// Runs the sweeps and the reviews in the background, and lets a request wait for them.
import tasks
import server/http
import server/jobs
import ./line
import ./reviews
import ./state { database }
import ./sweeps

pub fn add_jobs(edit router: http.Router<Text>) {
  router.background(() => {
    jobs.when_due(
      database,
      s => s.sweeps.times(it => it.due),
      (state, tx, publisher) => {
        tx.allow_when_full()
        sweeps.advance(edit state, publisher, tx.now)
      },
    )
  })

  router.background(() => {
    jobs.when_due(
      database,
      s => s.passes.times(it => it.due),
      (state, tx, id) => {
        tx.allow_when_full()
        reviews.take_turn(edit state, id, tx.now)
      },
    )
  })
}

// How long a request waits for the reviews that are under way.
pub const longest_wait = 5s

// Only sees what's saved, so a change that follows this may still meet a review.
pub fn wait_for_reviews(deadline: MonotonicTime) {
  while Clock.monotonic() < deadline and line.has_waiting(database.state(), Clock.now()) {
    if tasks.sleep(5ms) is not :woke { return }
  }
}

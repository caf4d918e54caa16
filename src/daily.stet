// The sweep that begins each day, and what happens when it's late.
import error
import time
import server/jobs
import server/rules
import server/saved_state { Tx }
import ./state { State, database }
import ./sweep

fn begin_if_new_day(edit state: State, edit tx: Tx) {
  today = time.date(tx.now)
  if state.last_daily_sweep == today { return }
  state.last_daily_sweep = today
  _ = sweep.begin(edit state, edit tx, by: none)
}

// Begins a sweep whenever the date changes, until the server stops. It looks each minute and not
// just at midnight, so as to notice when a clock that had run into tomorrow is put back.
pub fn run() { jobs.every(database, "daily sweep", 1m, begin_if_new_day) }

// Call this in a correction, or a change to a form or an event, which mustn't get ahead of a sweep
// that's late.
pub fn refuse_if_late(state: State, now: Moment) {
  claim succeeds == not state.has_missed_a_sweep(time.date(now))

  if state.has_missed_a_sweep(time.date(now)) {
    late = error.unavailable("a sweep is late", code: "sweep_late")
    fail error.with_retry_after(
      error.with_client_message(late, "a late sweep has to run first"),
      1m,
    )
  }
}

// Applies what fell due while the server was stopped. Call this before it takes requests, or a new
// hold could reach a record first, and leave it other values than daily sweeps would have. The
// queue then does the erasing.
pub fn catch_up() {
  database.change(rules.no_caller(), (state, tx) => begin_if_new_day(edit state, edit tx))
  for (id, row) in database.state().sweeps.all().to_list() {
    if row.stage is :fading(_) { sweep.fade_all(id) }
  }
}

// A sweep applies every step that's due, a batch of records at a time, and then has the store
// rewrite its files. Its row and its job are saved together, so a crash can only delay it.
import tasks
import time
import server/jobs
import server/rules
import server/saved_state { Tx }
import ./batch { next_batch }
import ./memory/levels
import ./memory/scans
import ./state { State, Sweep, database }

// Its jobs are the ids of sweeps.
data Sweeps {}
Sweeps is jobs.Queue { name = "sweeps" }

// Returns the id of a sweep that has every record ahead of it. If today's latest still has, it's
// that one, so that sweeps don't pile up. `by` is the officer who asked for it.
pub fn begin(edit state: State, edit tx: Tx, by: Text?) -> Text {
  tx.allow_when_full()
  for id in state.sweeps.all().reversed().limit(1).keys() {
    latest = state.sweep(id)
    if latest.stage == :fading("") and time.date(latest.started_at) == time.date(tx.now) {
      return id
    }
  }

  id = tx.new_id()
  state.sweeps.insert(id, Sweep { by, started_at: tx.now })
  Sweeps {}.add(edit tx, "archive", id)
  id
}

pub fn fade_all(sweep_id: Str) {
  while database.change(
    rules.no_caller(),
    (state, tx) => next_batch(edit state, edit tx, sweep_id),
  ) {
    if levels.is_past(:sweeps_wait) { scans.wait_for_running() }
  }
}

// The store's log has the old rows until it's rewritten.
fn fade_and_erase(job: jobs.Job<Text>) {
  claim before saved_state.Database.erase_removed_data(_) { fade_all returned _ }
  claim if succeeds { saved_state.Database.erase_removed_data returned _ }

  fade_all(job.value)
  database.erase_removed_data()
}

fn finish(edit state: State, edit tx: Tx, id: Text, _done: ()) {
  state.sweeps.put(id, Sweep { ..state.sweep(id), stage: :finished(tx.now) })
}

// Carries out the sweeps that have begun, until the server stops. One takes as long as the archive
// needs, and is never given up.
pub fn run_queue() {
  Sweeps {}.run(database, :exact, fade_and_erase, finish, jobs.Options {
    waits: jobs.doubling(1s, 1m),
    give_up: :not_ever,
    max_concurrent: 1,
    try_timeout: 24h,
    limits: tasks.Limits {},
  })
}

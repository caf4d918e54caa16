// A sweep applies every step that's due, a batch of records at a time, and then has the store
// rewrite its files. Its row and its job are saved together, so a crash can only delay it.
import tasks
import time { Date }
import server/jobs
import server/rules
import server/saved_state { Tx }
import ./hold
import ./record { Record }
import ./state { State, Sweep, database }
import ./value { Value }

// This many of the largest records fit in one change.
const batch_size = 250

// What a sweep does with a record. `held` has the values that it would have had without its holds.
pub type Outcome = unchanged | held(List<Value>) | fades(List<Value>)

pub fn outcome(state: State, id: Str, record: Record, today: Date) -> Outcome {
  values = state.due_values(record, today)
  if values == record.values { return :unchanged }
  if hold.is_held(state.holds, id, record) { :held(values) } else { :fades(values) }
}

// Its jobs are the ids of sweeps.
data Sweeps {}
Sweeps is jobs.Queue { name = "sweeps" }

// Returns the new sweep's id. `by` is the officer who asked for it.
pub fn begin(edit state: State, edit tx: Tx, by: Text?) -> Text {
  tx.allow_when_full()
  id = tx.new_id()
  state.sweeps.insert(id, Sweep { by, started_at: tx.now })
  Sweeps {}.add(edit tx, "archive", id)
  id
}

fn begin_daily(edit state: State, edit tx: Tx) {
  today = time.date(tx.now)
  if state.last_daily_sweep == today { return }
  state.last_daily_sweep = today
  _ = begin(edit state, edit tx, by: none)
}

// Sweeps the next batch, and returns whether any records may be left. Holds are checked in the same
// change as the edits, so one that's placed during a sweep counts from that moment.
fn fade_batch(edit state: State, edit tx: Tx, sweep_id: Str) -> Bool {
  var sweep = state.sweep(sweep_id)
  :fading(last_id) = copy sweep.stage else return false
  tx.allow_when_full()
  today = time.date(tx.now)
  ids = state.records.all().after(last_id).limit(batch_size).keys()
  for id in ids {
    record = state.records.get(id) else panic("it was just listed")
    match outcome(state, id, record, today) {
      :unchanged => {}
      :held(_) => sweep.records_held += 1
      :fades(values) => {
        state.records.put(id, Record { ..record, values })
        sweep.records_faded += 1
      }
    }
  }

  sweep.stage = if ids.last() is some(id) { :fading(id) } else { :erasing }
  state.sweeps.put(sweep_id, sweep)
  not ids.is_empty()
}

fn fade_all(sweep_id: Str) {
  while database.change(
    rules.no_caller(),
    (state, tx) => fade_batch(edit state, edit tx, sweep_id),
  ) {}
}

// The store's log has the old rows until it's rewritten.
fn fade_and_erase(job: jobs.Job<Text>) {
  fade_all(job.value)
  database.erase_removed_data()
}

fn finish(edit state: State, edit tx: Tx, id: Text, _done: ()) {
  state.sweeps.put(id, Sweep { ..state.sweep(id), stage: :finished(tx.now) })
}

// Carries out the sweeps that have begun, until the server stops. One takes as long as the archive
// needs, and is never given up.
pub fn run_queue() {
  Sweeps {}.run(database, :exact, fade_and_erase, finish, jobs.Options {
    waits: jobs.doubling(1s, 1m),
    give_up: :not_ever,
    max_concurrent: 1,
    try_timeout: 24h,
    limits: tasks.Limits {},
  })
}

// Begins a sweep at each midnight UTC, until the server stops.
pub fn run_daily() { jobs.every(database, "daily sweep", 24h, begin_daily) }

// Applies what fell due while the server was stopped. Call this before it takes requests, or a new
// hold, date or step could reach a record first, and leave it other values than daily sweeps would
// have. The queue then does the erasing.
pub fn catch_up() {
  database.change(rules.no_caller(), (state, tx) => begin_daily(edit state, edit tx))
  for (id, sweep) in database.state().sweeps.all().to_list() {
    if sweep.stage is :fading(_) { fade_all(id) }
  }
}

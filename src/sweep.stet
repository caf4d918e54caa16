// A sweep applies every step that's due, a batch of records at a time, and then has the store
// rewrite its files. Its row and its job are saved together, so a crash can only delay it.
import tasks
import time { Date }
import server/jobs
import server/rules
import server/saved_state { Tx }
import ./history { Key }
import ./hold
import ./memory/ledger
import ./memory/levels
import ./memory/scans
import ./record { Record }
import ./schedule
import ./state { State, Sweep, database }
import ./value { Value, text_bytes }

// A batch has to fit in the little memory that's left when the store is full.
const max_batch_size = 250
const batch_bytes = 500_000

// About what it takes to mark an earlier version, however few fields it has.
const mark_bytes = 500

// What a sweep does with a record, in all of its versions. The values are the present version's,
// and `held` has those that it would have had without its holds.
pub type Outcome = unchanged | held(List<Value>) | fades(List<Value>)

pub fn outcome(state: State, id: Str, record: Record, today: Date) -> Outcome {
  spec due = state.due_values(record, record, today)
  spec has_any_due = due != record.values
    or any number in 1..record.version { has_due(state, record, (id, number), today) }
  claim match result {
    :unchanged => not has_any_due
    :held(values) => values == due and has_any_due and hold.is_held(state.holds, id, record)
    :fades(values) => values == due and has_any_due and not hold.is_held(state.holds, id, record)
  }

  values = state.due_values(record, record, today)
  if values == record.values and not earlier_has_any_due(state, id, record, today) {
    return :unchanged
  }

  if hold.is_held(state.holds, id, record) { :held(values) } else { :fades(values) }
}

// What the steps that are due leave of the earlier version `key` of `record`. It's none if there's
// no such version, or it doesn't fit its form.
spec fn due_version(state: State, record: Record, key: Key, today: Date) -> Record? {
  version = try state.history.row(key)
  form = try state.forms.row(record.form)
  if not schedule.fits(version.values, form) { return none }
  Record { ..version, values: schedule.faded(version.values, form, state.events_of(record), today) }
}

spec fn has_due(state: State, record: Record, key: Key, today: Date) -> Bool {
  due_version(state, record, key, today) != state.history.row(key)
}

// It reads one version at a time, since they may not all fit when memory is full.
fn earlier_has_any_due(state: State, id: Str, record: Record, today: Date) -> Bool {
  claim result == any number in 1..record.version { has_due(state, record, (id, number), today) }

  for number in 1..record.version {
    version = state.earlier_version(id, number)
    if state.due_values(record, version, today) != version.values { return true }
  }

  false
}

// Its jobs are the ids of sweeps.
data Sweeps {}
Sweeps is jobs.Queue { name = "sweeps" }

// Returns the id of a sweep that has every record ahead of it. If today's latest still has, it's
// that one, so that sweeps don't pile up. `by` is the officer who asked for it.
pub fn begin(edit state: State, edit tx: Tx, by: Text?) -> Text {
  tx.allow_when_full()
  for id in state.sweeps.all().reversed().limit(1).keys() {
    latest = state.sweep(id)
    if latest.stage == :fading("") and time.date(latest.started_at) == time.date(tx.now) {
      return id
    }
  }

  id = tx.new_id()
  state.sweeps.insert(id, Sweep { by, started_at: tx.now })
  Sweeps {}.add(edit tx, "archive", id)
  id
}

// Whether a sweep is done with the record `id`.
spec fn has_passed(state: State, sweep_id: Str, id: Text) -> Bool {
  if state.sweeps.row(sweep_id)?.stage is some(:fading(last_id)) { id <= last_id } else { true }
}

// Whether `now` is what a sweep of `before` on `today` should leave of the record `id`.
spec fn is_swept(before: State, id: Str, now: Record?, today: Date) -> Bool {
  record = before.records.row(id) else return now is none
  if hold.is_held(before.holds, id, record) { return now == record }
  now == Record { ..record, values: before.due_values(record, record, today) }
    and before.forms.row(record.form) is some(form)
    and schedule.fits(before.due_values(record, record, today), form)
}

// The same for one of its earlier versions.
spec fn is_version_swept(before: State, key: Key, now: Record?, today: Date) -> Bool {
  record = before.records.row(key.0) else return now == before.history.row(key)
  if hold.is_held(before.holds, key.0, record) or not 1 <= key.1 < record.version {
    return now == before.history.row(key)
  }

  (now is none) == (before.history.row(key) is none)
    and if due_version(before, record, key, today) is some(due) { now == due }
}

// How many of the records after `last_id` to sweep in one change.
fn batch_size(state: State, last_id: Str) -> Int {
  claim result >= 1

  var size = 0, bytes = 0
  for row in state.records.all().after(last_id).limit(max_batch_size) {
    record = row.value()
    bytes += bytes_in_memory(record)
    for version in 1..record.version {
      bytes += mark_bytes + bytes_in_memory(state.earlier_version(row.key(), version))
    }

    if bytes > batch_bytes { break }
    size += 1
  }

  max(size, 1)
}

// It's only an estimate.
fn bytes_in_memory(version: Record) -> Int { 32 * version.values.size + text_bytes(version.values) }

// Sweeps the next batch, and returns whether any records may be left. Holds are checked in the same
// change as the edits, so one that's placed during a sweep counts from that moment.
fn fade_batch(edit state: State, edit tx: Tx, sweep_id: Str) -> Bool {
  claim result == (state.sweeps.row(sweep_id)?.stage is some(:fading(_)))

  claim identical(state, State {
    ..old state,
    records: state.records,
    history: state.history,
    sweeps: state.sweeps,
  })

  // It never goes back, and it only asks to go on once it has passed a record.
  claim if result {
    state.sweeps.row(sweep_id)?.stage is some(:fading(reached))
      and state.records.row(reached) is not none
      and not has_passed(old state, sweep_id, reached)
  }

  claim every id: Text {
    if has_passed(old state, sweep_id, id) { has_passed(state, sweep_id, id) }
  }

  // It sweeps each record that it passes, and no other.
  claim every id: Text {
    if has_passed(state, sweep_id, id) and not has_passed(old state, sweep_id, id) {
      is_swept(old state, id, state.records.row(id), time.date(tx.now))
    } else {
      state.records.row(id) == (old state).records.row(id)
    }
  }

  // And all of that record's versions with it.
  claim every key: Key {
    if has_passed(state, sweep_id, key.0) and not has_passed(old state, sweep_id, key.0) {
      is_version_swept(old state, key, state.history.row(key), time.date(tx.now))
    } else {
      state.history.row(key) == (old state).history.row(key)
    }
  }

  claim result or identical(state.history, (old state).history)

  var sweep = state.sweep(sweep_id)
  :fading(last_id) = copy sweep.stage else return false
  tx.allow_when_full()
  today = time.date(tx.now)
  ids = state.records.all().after(last_id).limit(batch_size(state, last_id)).keys()
  prove every i in 0..ids.size {
    last_id < ids[i] and every j in 0..i { ids[j] < ids[i] }
  }

  prove every id: Text {
    if state.records.row(id) is not none
        and last_id < id
        and (ids.is_empty() or id <= ids[ids.size - 1]) {
      ids.has(id)
    }
  }

  for done, id in ids {
    invariant identical(state, State {
      ..old state,
      records: state.records,
      history: state.history,
    })

    invariant every other: Text {
      if ids[..done].has(other) {
        is_swept(old state, other, state.records.row(other), today)
      } else {
        state.records.row(other) == (old state).records.row(other)
      }
    }

    invariant every key: Key {
      if ids[..done].has(key.0) {
        is_version_swept(old state, key, state.history.row(key), today)
      } else {
        state.history.row(key) == (old state).history.row(key)
      }
    }

    invariant done > 0 or identical(state.history, (old state).history)

    record = state.records.get(id) else panic("it was just listed")
    match outcome(state, id, record, today) {
      :unchanged => {}
      :held(_) => sweep.records_held += 1
      :fades(values) => {
        if record.version > 1 {
          due = schedule.due_steps(state.form_of(record), state.events_of(record), today)
          state.history.fade(id, record, due)
        }

        state.records.put(id, Record { ..record, values })
        sweep.records_faded += 1
      }
    }
  }

  sweep.stage = if ids.last() is some(id) { :fading(id) } else { :erasing }
  state.sweeps.put(sweep_id, sweep)
  not ids.is_empty()
}

// Rewrites some of the earlier versions that have faded, and returns whether there were any.
fn rewrite_batch(edit state: State, edit tx: Tx) -> Bool {
  claim result or state.history.is_rewritten()
  claim identical(state, State { ..old state, history: state.history })
  claim every key: Key { state.history.row(key) == (old state).history.row(key) }

  tx.allow_when_full()
  keys = state.history.to_rewrite(max_batch_size)
  var bytes = 0
  for done, key in keys {
    bytes += bytes_in_memory(state.earlier_version(key.0, key.1))
    if done > 0 and bytes > batch_bytes { break }
    state.history.rewrite(key)
  }

  not keys.is_empty()
}

// Does the next piece of a sweep, and returns whether any may be left. It has to be the whole of
// the server's change, or `sweep_reaches_every_record` wouldn't be about what the server runs.
fn next_batch(edit state: State, edit tx: Tx, sweep_id: Str) -> Bool {
  claim result or state.history.is_rewritten()

  before = copy state
  has_more = rewrite_batch(edit state, edit tx) or fade_batch(edit state, edit tx, sweep_id)
  ledger.account_for(before, edit state)  // This gives back what was kept for what has now faded.
  has_more
}

// A sweep's batches, from first to last, pass over no record, and give each just the outcome that a
// preview finds for it beforehand, in every version. It's only here to be proved.
pub fn sweep_reaches_every_record(edit state: State, edit tx: Tx, id: Text) -> Bool {
  require not id.is_empty()
  claim result
  claim state.history.is_rewritten()
  claim every version: Int {
    is_version_swept(old state, (id, version), state.history.row((id, version)), time.date(tx.now))
  }

  before = copy state
  today = time.date(tx.now)
  sweep_id = begin(edit state, edit tx, by: none)
  loop {
    invariant if has_passed(state, sweep_id, id) {
      is_swept(before, id, state.records.row(id), today)
    } else {
      state.records.row(id) == before.records.row(id)
    }

    invariant every version: Int {
      if has_passed(state, sweep_id, id) {
        is_version_swept(before, (id, version), state.history.row((id, version)), today)
      } else {
        state.history.row((id, version)) == before.history.row((id, version))
      }
    }

    if not next_batch(edit state, edit tx, sweep_id) { break }
  }

  record = before.records.get(id) else return not state.records.has(id)
  state.records.get(id) == match outcome(before, id, record, today) {
    :unchanged | :held(_) => record
    :fades(values) => Record { ..record, values }
  }
}

pub fn fade_all(sweep_id: Str) {
  while database.change(
    rules.no_caller(),
    (state, tx) => next_batch(edit state, edit tx, sweep_id),
  ) {
    if levels.is_past(:sweeps_wait) { scans.wait_for_running() }
  }
}

// The store's log has the old rows until it's rewritten.
fn fade_and_erase(job: jobs.Job<Text>) {
  claim before saved_state.Database.erase_removed_data(_) { fade_all returned _ }
  claim if succeeds { saved_state.Database.erase_removed_data returned _ }

  fade_all(job.value)
  database.erase_removed_data()
}

fn finish(edit state: State, edit tx: Tx, id: Text, _done: ()) {
  state.sweeps.put(id, Sweep { ..state.sweep(id), stage: :finished(tx.now) })
}

// Carries out the sweeps that have begun, until the server stops. One takes as long as the archive
// needs, and is never given up.
pub fn run_queue() {
  Sweeps {}.run(database, :exact, fade_and_erase, finish, jobs.Options {
    waits: jobs.doubling(1s, 1m),
    give_up: :not_ever,
    max_concurrent: 1,
    try_timeout: 24h,
    limits: tasks.Limits {},
  })
}

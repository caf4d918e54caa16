// The pieces of a sweep, each of which is one change to the store.
part batch_proof

import time { Date }
import server/saved_state { Tx }
import ./history { Key }
import ./hold
import ./memory/footprint { bytes_in_a_batch }
import ./memory/ledger
import ./outcome { due_version, outcome }
import ./record { Record }
import ./schedule
import ./state { State }
import ./sweep

// A batch has to fit in the little memory that's left when the store is full.
const max_batch_size = 250
const batch_bytes = 500_000

// About what it takes to mark an earlier version, however few fields it has.
const mark_bytes = 500

// Whether a sweep is done with the record `id`.
spec fn has_passed(state: State, sweep_id: Str, id: Text) -> Bool {
  if state.sweeps.row(sweep_id)?.stage is some(:fading(last_id)) { id <= last_id } else { true }
}

// Whether `now` is what a sweep of `before` on `today` should leave of the record `id`.
spec fn is_swept(before: State, id: Str, now: Record?, today: Date) -> Bool {
  record = before.records.row(id) else return now is none
  if hold.is_held(before.holds, id, record) { return now == record }
  now == Record { ..record, values: before.due_values(record, record, today) }
    and before.forms.row(record.form) is some(form)
    and schedule.fits(before.due_values(record, record, today), form)
}

// The same for one of its earlier versions.
spec fn is_version_swept(before: State, key: Key, now: Record?, today: Date) -> Bool {
  record = before.records.row(key.0) else return now == before.history.row(key)
  if hold.is_held(before.holds, key.0, record) or not 1 <= key.1 < record.version {
    return now == before.history.row(key)
  }

  (now is none) == (before.history.row(key) is none)
    and if due_version(before, record, key, today) is some(due) { now == due }
}

// How many of the records after `last_id` to sweep in one change.
fn batch_size(state: State, last_id: Str) -> Int {
  claim result >= 1

  var size = 0, bytes = 0
  for row in state.records.all().after(last_id).limit(max_batch_size) {
    record = row.value()
    bytes += bytes_in_a_batch(record)
    for version in 1..record.version {
      bytes += mark_bytes + bytes_in_a_batch(state.earlier_version(row.key(), version))
    }

    if bytes > batch_bytes { break }
    size += 1
  }

  max(size, 1)
}

// Sweeps the next batch, and returns whether any records may be left. Holds are checked in the same
// change as the edits, so one that's placed during a sweep counts from that moment.
fn fade_batch(edit state: State, edit tx: Tx, sweep_id: Str) -> Bool {
  claim result == (state.sweeps.row(sweep_id)?.stage is some(:fading(_)))

  claim identical(state, State {
    ..old state,
    records: state.records,
    history: state.history,
    sweeps: state.sweeps,
  })

  // It never goes back, and it only asks to go on once it has passed a record.
  claim if result {
    state.sweeps.row(sweep_id)?.stage is some(:fading(reached))
      and state.records.row(reached) is not none
      and not has_passed(old state, sweep_id, reached)
  }

  claim every id: Text {
    if has_passed(old state, sweep_id, id) { has_passed(state, sweep_id, id) }
  }

  // It sweeps each record that it passes, and no other.
  claim every id: Text {
    if has_passed(state, sweep_id, id) and not has_passed(old state, sweep_id, id) {
      is_swept(old state, id, state.records.row(id), time.date(tx.now))
    } else {
      state.records.row(id) == (old state).records.row(id)
    }
  }

  // And all of that record's versions with it.
  claim every key: Key {
    if has_passed(state, sweep_id, key.0) and not has_passed(old state, sweep_id, key.0) {
      is_version_swept(old state, key, state.history.row(key), time.date(tx.now))
    } else {
      state.history.row(key) == (old state).history.row(key)
    }
  }

  claim result or identical(state.history, (old state).history)

  var sweep = state.sweep(sweep_id)
  :fading(last_id) = copy sweep.stage else return false
  tx.allow_when_full()
  today = time.date(tx.now)
  ids = state.records.all().after(last_id).limit(batch_size(state, last_id)).keys()
  prove every i in 0..ids.size {
    last_id < ids[i] and every j in 0..i { ids[j] < ids[i] }
  }

  prove every id: Text {
    if state.records.row(id) is not none
        and last_id < id
        and (ids.is_empty() or id <= ids[ids.size - 1]) {
      ids.has(id)
    }
  }

  for done, id in ids {
    invariant identical(state, State {
      ..old state,
      records: state.records,
      history: state.history,
    })

    invariant every other: Text {
      if ids[..done].has(other) {
        is_swept(old state, other, state.records.row(other), today)
      } else {
        state.records.row(other) == (old state).records.row(other)
      }
    }

    invariant every key: Key {
      if ids[..done].has(key.0) {
        is_version_swept(old state, key, state.history.row(key), today)
      } else {
        state.history.row(key) == (old state).history.row(key)
      }
    }

    invariant done > 0 or identical(state.history, (old state).history)

    record = state.records.get(id) else panic("it was just listed")
    match outcome(state, id, record, today) {
      :unchanged => {}
      :held(_) => sweep.records_held += 1
      :fades(values) => {
        if record.version > 1 {
          due = schedule.due_steps(state.form_of(record), state.events_of(record), today)
          state.history.fade(id, record, due)
        }

        state.records.put(id, Record { ..record, values })
        sweep.records_faded += 1
      }
    }
  }

  sweep.stage = if ids.last() is some(id) { :fading(id) } else { :erasing }
  state.sweeps.put(sweep_id, sweep)
  not ids.is_empty()
}

// Rewrites some of the earlier versions that have faded, and returns whether there were any.
fn rewrite_batch(edit state: State, edit tx: Tx) -> Bool {
  claim result or state.history.is_rewritten()
  claim identical(state, State { ..old state, history: state.history })
  claim every key: Key { state.history.row(key) == (old state).history.row(key) }

  tx.allow_when_full()
  keys = state.history.to_rewrite(max_batch_size)
  var bytes = 0
  for done, key in keys {
    bytes += bytes_in_a_batch(state.earlier_version(key.0, key.1))
    if done > 0 and bytes > batch_bytes { break }
    state.history.rewrite(key)
  }

  not keys.is_empty()
}

// Does the next piece of a sweep, and returns whether any may be left. It has to be the whole of
// the server's change, or `sweep_reaches_every_record` wouldn't be about what the server runs.
pub fn next_batch(edit state: State, edit tx: Tx, sweep_id: Str) -> Bool {
  claim result or state.history.is_rewritten()

  before = copy state
  has_more = rewrite_batch(edit state, edit tx) or fade_batch(edit state, edit tx, sweep_id)
  ledger.account_for(before, edit state)  // This gives back what was kept for what has now faded.
  has_more
}

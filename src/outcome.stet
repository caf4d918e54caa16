// What a sweep does with one record, in all of its versions. Previews ask the same question.
import time { Date }
import ./history { Key }
import ./hold
import ./record { Record }
import ./schedule
import ./state { State }
import ./value { Value }

// The values are the present version's, and `held` has those that it would have had without its
// holds.
pub type Outcome = unchanged | held(List<Value>) | fades(List<Value>)

pub fn outcome(state: State, id: Str, record: Record, today: Date) -> Outcome {
  spec due = state.due_values(record, record, today)
  spec has_any_due = due != record.values
    or any number in 1..record.version { has_due(state, record, (id, number), today) }
  claim match result {
    :unchanged => not has_any_due
    :held(values) => values == due and has_any_due and hold.is_held(state.holds, id, record)
    :fades(values) => values == due and has_any_due and not hold.is_held(state.holds, id, record)
  }

  values = state.due_values(record, record, today)
  if values == record.values and not earlier_has_any_due(state, id, record, today) {
    return :unchanged
  }

  if hold.is_held(state.holds, id, record) { :held(values) } else { :fades(values) }
}

// What the steps that are due leave of the earlier version `key` of `record`. It's none if there's
// no such version, or it doesn't fit its form.
pub spec fn due_version(state: State, record: Record, key: Key, today: Date) -> Record? {
  version = try state.history.row(key)
  form = try state.forms.row(record.form)
  if not schedule.fits(version.values, form) { return none }
  Record { ..version, values: schedule.faded(version.values, form, state.events_of(record), today) }
}

spec fn has_due(state: State, record: Record, key: Key, today: Date) -> Bool {
  due_version(state, record, key, today) != state.history.row(key)
}

// It reads one version at a time, since they may not all fit when memory is full.
fn earlier_has_any_due(state: State, id: Str, record: Record, today: Date) -> Bool {
  claim result == any number in 1..record.version { has_due(state, record, (id, number), today) }

  for number in 1..record.version {
    version = state.earlier_version(id, number)
    if state.due_values(record, version, today) != version.values { return true }
  }

  false
}

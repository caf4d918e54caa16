// Proves what a whole sweep does, from what each batch does. Nothing calls this code.
part of batch

// A sweep's batches, from first to last, pass over no record, and give each just the outcome that a
// preview finds for it beforehand, in every version.
pub fn sweep_reaches_every_record(edit state: State, edit tx: Tx, id: Text) -> Bool {
  require not id.is_empty()
  claim result
  claim state.history.is_rewritten()
  claim every version: Int {
    is_version_swept(old state, (id, version), state.history.row((id, version)), time.date(tx.now))
  }

  before = copy state
  today = time.date(tx.now)
  sweep_id = sweep.begin(edit state, edit tx, by: none)
  loop {
    invariant if has_passed(state, sweep_id, id) {
      is_swept(before, id, state.records.row(id), today)
    } else {
      state.records.row(id) == before.records.row(id)
    }

    invariant every version: Int {
      if has_passed(state, sweep_id, id) {
        is_version_swept(before, (id, version), state.history.row((id, version)), today)
      } else {
        state.history.row((id, version)) == before.history.row((id, version))
      }
    }

    if not next_batch(edit state, edit tx, sweep_id) { break }
  }

  record = before.records.get(id) else return not state.records.has(id)
  state.records.get(id) == match outcome(before, id, record, today) {
    :unchanged | :held(_) => record
    :fades(values) => Record { ..record, values }
  }
}

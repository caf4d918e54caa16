// Whether a filing repeats a record that's already in its case, going only by what remains of it.
// Nothing is kept to recognize an original by, since even a hash would let it be guessed.
import time { Date }
import server/store
import ./form { Name }
import ./matching { Verdict }
import ./record { Record }
import ./state { State }
import ./value { Value }

// What an officer sent. `values` are whole, and in the order of the form's fields.
pub data Filing { form: Name, case: Name, subject: Name?, filed_on: Date?, values: List<Value> }

// Each has the lowest id that fits. It's `may_repeat` if the answer hangs on detail that's gone.
pub type Found = repeats(Text) | may_repeat(Text) | new

// Other writers wait for this, so it reads no more of a large case than it has to. A record that
// was never corrected can only be repeated under its present subject.
pub fn find(state: State, filing: Filing) -> Found {
  records = state.records
  if filing.subject is some(subject)
      and records.count_by(it => it.subject, subject)
        < records.count_by(it => it.case, filing.case) {
    found = best_of(:new, records.all_with_key(it => it.subject, subject), state, filing)
    return best_of(found, records.all_with_key(it => it.corrected_in, filing.case), state, filing)
  }

  best_of(:new, records.all_with_key(it => it.case, filing.case), state, filing)
}

type Rows = store.Iter<Text, Record, store.InMemory, store.ByIndex<Text>>

fn best_of(take found: Found, take rows: Rows, state: State, filing: Filing) -> Found {
  for row in take rows {
    id = row.key()
    match (judge_record(state, id, row.value(), filing), copy found) {
      (:definite, :repeats(lowest)) => if id < lowest { found = :repeats(id) }
      (:definite, _) => found = :repeats(id)
      (:possible, :may_repeat(lowest)) => if id < lowest { found = :may_repeat(id) }
      (:possible, :new) => found = :may_repeat(id)
      else => {}
    }
  }

  found
}

// It reads one version at a time, since they may not all fit when memory is full.
fn judge_record(state: State, id: Str, record: Record, filing: Filing) -> Verdict {
  if record.form != filing.form or record.case != filing.case { return :no }

  var best = judge_version(record, filing)
  for number in 1..record.version {
    verdict = judge_version(state.earlier_version(id, number), filing)
    if best is :no or verdict is :definite { best = verdict }
  }

  best
}

fn judge_version(version: Record, filing: Filing) -> Verdict {
  if version.subject != filing.subject { return :no }
  if filing.filed_on is some(day) and day != version.filed_on { return :no }
  for at, stored in version.values {
    if not may_come_from(stored, filing.values[at]) { return :no }
  }

  if version.values == filing.values { :definite } else { :possible }
}

fn may_come_from(stored: Value, whole: Value) -> Bool {
  match (stored, whole) {
    (:erased, _) => true
    (:amounts(range), :amounts(sent)) => range.low <= sent.low <= range.high
    (:dates(range), :dates(sent)) => range.first <= sent.first <= range.last
    (:prefix(start), :text(sent)) => sent.starts_with(start)
    else => stored == whole
  }
}

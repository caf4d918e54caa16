// Whether a filing repeats a record that's already in its case, going only by what remains of it.
// Nothing is kept to recognize an original by, since even a hash would let it be guessed.
import time { Date }
import server/store
import ./form { Name }
import ./matching { Verdict }
import ./record { Record, RecordIndexes }
import ./state { State }
import ./value { Original, Value, exact, may_all_be, may_be }

// What an officer sent. `values` are in the order of the form's fields.
pub data Filing { form: Name, case: Name, subject: Name?, filed_on: Date?, values: List<Original> }

// Each has the lowest id that fits. It's `may_repeat` if the answer hangs on detail that's gone.
pub type Found = repeats(Text) | may_repeat(Text) | new

// A version of the record `id`, if it's alike in all but its values.
spec fn rival(state: State, id: Str, number: Int, filing: Filing) -> Record? {
  record = try state.records.row(id)
  if record.form != filing.form or record.case != filing.case { return none }
  if number == record.version {
    return if has_same_details(record, filing) { record } else { none }
  }

  if not 1 <= number < record.version { return none }
  version = try state.history.row((id, number))
  if has_same_details(version, filing) { version } else { none }
}

spec fn has_same_details(version: Record, filing: Filing) -> Bool {
  version.subject == filing.subject and if filing.filed_on is some(day) { version.filed_on == day }
}

spec fn shows(values: [Value], sent: [Original]) -> Bool {
  values.size == sent.size and every at, value in values { value == exact(sent[at]) }
}

spec fn repeats_version(state: State, id: Str, number: Int, filing: Filing) -> Bool {
  rival(state, id, number, filing) is some(version) and shows(version.values, filing.values)
}

spec fn may_repeat_version(state: State, id: Str, number: Int, filing: Filing) -> Bool {
  rival(state, id, number, filing) is some(version) and may_all_be(version.values, filing.values)
}

spec fn is_repeated(state: State, id: Str, filing: Filing) -> Bool {
  any number: Int { repeats_version(state, id, number, filing) }
}

spec fn may_be_repeated(state: State, id: Str, filing: Filing) -> Bool {
  any number: Int { may_repeat_version(state, id, number, filing) }
}

// Whether `found` is what to answer, as far as the record `id` goes.
spec fn accounts_for(found: Found, state: State, id: Text, filing: Filing) -> Bool {
  match found {
    :repeats(lowest) => lowest <= id or not is_repeated(state, id, filing)
    :may_repeat(lowest) => not is_repeated(state, id, filing)
      and (lowest <= id or not may_be_repeated(state, id, filing))
    :new => not is_repeated(state, id, filing) and not may_be_repeated(state, id, filing)
  }
}

spec fn is_true(found: Found, state: State, filing: Filing) -> Bool {
  match found {
    :repeats(id) => is_repeated(state, id, filing)
    :may_repeat(id) => may_be_repeated(state, id, filing)
    :new => true
  }
}

// Other writers wait for this, so it reads no more of a large case than it has to. A record can
// only be repeated under a subject that it has or has had.
pub fn find(state: State, filing: Filing) -> Found {
  claim is_true(result, state, filing)
  claim every id: Text { accounts_for(result, state, id, filing) }

  // Whatever each version was first given, no repeat is called new, and nothing new a repeat.
  claim every id: Text, number: Int, originals: List<Original> {
    if result is :new
        and rival(state, id, number, filing) is some(version)
        and may_all_be(version.values, originals) {
      originals != filing.values
    }
  }

  claim if result is :repeats(id) {
    any number: Int {
      rival(state, id, number, filing) is some(version) and every originals: List<Original> {
        if may_all_be(version.values, originals) { originals == filing.values }
      }
    }
  }

  records = state.records
  if filing.subject is some(subject)
      and records.count_by(it => it.subject, subject) + state.history.count_with_subject(subject)
        < records.count_by(it => it.case, filing.case) {
    found = best_of(:new, state, it => it.subject, subject, filing)
    return best_of_former(found, state, subject, filing)
  }

  best_of(:new, state, it => it.case, filing.case, filing)
}

// The better of `before` and what's found among the records that have `key` in an index.
inline fn best_of(
  before: Found,
  state: State,
  index: pure fn(RecordIndexes) -> store.Index<Text>,
  key: Text,
  filing: Filing,
) -> Found {
  proved require is_true(before, state, filing)

  var found = before
  for row in state.records.all_with_key(index, key) {
    invariant is_true(found, state, filing)
    invariant every id: Text {
      if accounts_for(before, state, id, filing)
          or state.records.rows_with(index, key).has(id) and not _rest.rows_left().has(id) {
        accounts_for(found, state, id, filing)
      }
    }

    found = better(found, row.key(), judge_record(state, row.key(), row.value(), filing))
  }

  found
}

// The same, among the records that had `subject` until it was corrected.
inline fn best_of_former(before: Found, state: State, subject: Name, filing: Filing) -> Found {
  proved require is_true(before, state, filing), filing.subject == subject
  proved require every id: Text {
    if state.records.row(id)?.subject == subject { accounts_for(before, state, id, filing) }
  }

  ids = state.history.ids_with_subject(subject)
  var found = before
  for id in ids {
    invariant is_true(found, state, filing)
    invariant every other: Text {
      if accounts_for(before, state, other, filing) or not _rest.has(other) {
        accounts_for(found, state, other, filing)
      }
    }

    record = state.records.get(id) else panic("a record is never removed")
    if record.subject != subject {
      found = better(found, id, judge_record(state, id, record, filing))
    }
  }

  found
}

// The better of `found` and the record `id`.
fn better(take found: Found, id: Text, verdict: Verdict) -> Found {
  match (verdict, found) {
    (:definite, :repeats(lowest)) if lowest <= id => found
    (:definite, _) => :repeats(id)
    (:possible, :may_repeat(lowest)) if id < lowest => :may_repeat(id)
    (:possible, :new) => :may_repeat(id)
    else => found
  }
}

// It reads one version at a time, since they may not all fit when memory is full.
fn judge_record(state: State, id: Str, record: Record, filing: Filing) -> Verdict {
  claim if state.records.row(id) == record {
    (result is :definite) == is_repeated(state, id, filing)
      and (result is not :no) == may_be_repeated(state, id, filing)
  }

  if record.form != filing.form or record.case != filing.case { return :no }

  var best = judge_version(record, filing)
  prove if state.records.row(id) == record {
    (best is :definite) == repeats_version(state, id, record.version, filing)
      and (best is not :no) == may_repeat_version(state, id, record.version, filing)
  }

  for number in 1..record.version {
    invariant if state.records.row(id) == record {
      (best is :definite) == any done: Int {
        (done < number or done == record.version) and repeats_version(state, id, done, filing)
      }
        and (best is not :no) == any done: Int {
          (done < number or done == record.version) and may_repeat_version(state, id, done, filing)
        }
    }

    verdict = judge_version(state.earlier_version(id, number), filing)
    if best is :no or verdict is :definite { best = verdict }
  }

  best
}

fn judge_version(version: Record, filing: Filing) -> Verdict {
  claim (result is :definite)
    == (has_same_details(version, filing) and shows(version.values, filing.values))
  claim (result is not :no)
    == (has_same_details(version, filing) and may_all_be(version.values, filing.values))

  if version.subject != filing.subject { return :no }
  if filing.filed_on is some(day) and day != version.filed_on { return :no }

  if version.values.size != filing.values.size { panic("a form in use keeps its fields") }

  var so_far = Verdict.definite
  for at, stored in version.values {
    match judge_value(stored, filing.values[at]) {
      :no => return :no
      :possible => so_far = :possible
      :definite => {}
    }
  }

  so_far
}

fn judge_value(stored: Value, sent: Original) -> Verdict {
  claim (result is :definite) == (stored == exact(sent))
  claim (result is not :no) == may_be(stored, sent)

  match (stored, sent) {
    (:blank, :blank) => :definite
    (:amounts(range), :number(amount)) if range.low <= amount <= range.high => if range.low
        == range.high {
      :definite
    } else {
      :possible
    }
    (:dates(range), :date(day)) if range.first <= day <= range.last => if range.first
        == range.last {
      :definite
    } else {
      :possible
    }
    (:text(text), :text(other)) if text == other => :definite
    (:prefix(start), :text(text)) if text.starts_with(start) => :possible
    (:erased, _) => :possible
    else => :no
  }
}

// Whether a filing repeats a record that's already in its case.
import time { Date }
import ./form { Name }
import ./record { Record }
import ./state { State }
import ./value { Value }

// What an officer sent. `values` are whole, and in the order of the form's fields.
pub data Filing { form: Name, case: Name, subject: Name?, filed_on: Date?, values: List<Value> }

// The lowest id of a record that `filing` repeats.
pub fn find(state: State, filing: Filing) -> Text? {
  for row in state.records.all_with_key(it => it.case, filing.case) {
    record = row.value()
    if record.form == filing.form and repeats_record(state, row.key(), record, filing) {
      return row.key()
    }
  }

  none
}

// It reads one version at a time, since they may not all fit when memory is full.
fn repeats_record(state: State, id: Str, record: Record, filing: Filing) -> Bool {
  for number in 1..record.version {
    if repeats_version(state.earlier_version(id, number), filing) { return true }
  }

  repeats_version(record, filing)
}

fn repeats_version(version: Record, filing: Filing) -> Bool {
  version.subject == filing.subject
    and (filing.filed_on is none or filing.filed_on == version.filed_on)
    and version.values == filing.values
}

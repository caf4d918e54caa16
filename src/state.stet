// The stored data, whose rules are in state_rules.stet. Rows are kept in memory, and each change is
// synced to a log on disk before its response is sent.
part state_rules

import time { Date }
import server/saved_state { Tx }
import server/store
import ./access { Role }
import ./correction
import ./form { Form }
import ./history { History }
import ./hold { Hold, Holds }
import ./memory/ledger { Ledger }
import ./record { Record, RecordIndexes }
import ./schedule { Events }
import ./value { Value }

pub data Case { events: Events = Map() }

// `fading` has the id of the last record that the sweep has passed.
pub type Stage = fading(Text) | erasing | finished(Moment)

// `records_held` counts those that would have lost detail but for a hold.
pub data Sweep {
  by: Text?,
  started_at: Moment,
  stage: Stage = :fading(""),
  records_faded: Int = 0,
  records_held: Int = 0,
}

pub type State {
  pub forms: store.Table<Text, Form> = store.Table(),
  pub records: store.Table<Text, Record, store.InMemory, RecordIndexes> = store.Table(),
  pub history: History = History(),
  pub cases: store.Table<Text, Case> = store.Table(),
  pub holds: Holds = store.Table(),
  pub sweeps: store.Table<Text, Sweep> = store.Table(),
  pub last_daily_sweep: Date? = none,
  pub ledger: Ledger = Ledger(),
}

pub State is store.Tables

pub const database = saved_state.Database<State>.new()

// Lends a form that's known to be stored. Use this for each version in a sweep or a preview, since
// a form can be far larger than a version, and `form_of` copies it.
pub inline fn State.read_form<T: Owned>(self, name: Str, use: fn(Form) -> T) -> T {
  @forms.read(name, use) else panic("a form is never removed")
}

pub fn State.form_of(self, record: Record) -> Form { @read_form(record.form, form => copy form) }

// The names of the forms whose steps have changed since `before`, other than in their timing.
pub fn State.forms_with_new_steps(self, before: State) -> List<Text> {
  // The store has no other way to list a change's rows, and there may be too many forms to compare.
  var names = List<Text>()
  _ = @forms.all_changes(before.forms, (name, was, new) => {
    if was is some(current) and new is some(revised) and not current.keeps_the_same(revised) {
      names.push(name)
    }

    true
  })

  names
}

pub fn State.earlier_version(self, id: Str, version: Int) -> Record {
  @history.get((id, version)) else panic("a correction keeps the version that it replaces")
}

// All of a record's versions, with the present one last.
pub fn State.versions_of(self, id: Str, record: Record) -> List<Record> {
  claim result.size == record.version and result[record.version - 1] == record
  claim every at in 0..record.version - 1 { @history.row((id, at + 1)) == result[at] }

  List.filled_by(record.version - 1, at => @earlier_version(id, at + 1)) + [record]
}

// How much the total of `amount` over all stored versions has gone up since `before`.
pub fn State.versions_change(self, before: State, amount: fn(Record) -> Int) -> i128 {
  @records.total_change(before.records, amount) + @history.total_change(before.history, amount)
}

// The total of `amount` over the stored versions of one form's records.
pub fn State.versions_total(self, form: Str, amount: fn(Record) -> Int) -> Int {
  var total = 0
  for row in @records.all_with_key(it => it.form, form) {
    record = row.value()
    total += amount(record) + @history.total_before(row.key(), record, amount)
  }

  total
}

// A case only has a row once it has had an event.
pub fn State.case(self, name: Str) -> Case { @cases.get(name) else Case {} }

// All that a record's steps can be timed from.
pub fn State.events_of(self, record: Record) -> Events {
  claim result.get("filed") == record.filed_on
  claim every event: Text {
    if event != "filed" {
      result.get(event)
        == if @cases.row(record.case) is some(case) { case.events.get(event) } else { none }
    }
  }

  var events = @case(record.case).events
  events[schedule.filed] = record.filed_on
  events
}

// The values that a record's steps leave one of its versions by `today`, if it isn't held. They're
// timed from `record`, which is the present version.
pub fn State.due_values(self, record: Record, version: Record, today: Date) -> List<Value> {
  claim @forms.row(record.form) is some(form)
    and result == schedule.faded(version.values, form, @events_of(record), today)

  @read_form(record.form, form => schedule.faded(version.values, form, @events_of(record), today))
}

pub fn State.sweep(self, id: Str) -> Sweep {
  @sweeps.get(id) else panic("a sweep is never removed")
}

// Whether a whole day has gone by since the start of the last sweep that reached every record.
pub fn State.has_missed_a_sweep(self, today: Date) -> Bool {
  for row in @sweeps.all().reversed() {
    sweep = row.value()
    if sweep.stage is :fading(_) { continue }
    return sweep.started_at < today.start_of_day() - 24h
  }

  true
}

// Whether `form` can take this name without changing what any stored value means.
pub fn State.can_define(self, name: Str, form: Form) -> Bool {
  claim result
    == (if @forms.row(name) is some(current) {
      current.can_become(form) or every id: Text { @records.row(id)?.form != name }
    })

  current = @forms.get(name) else return true
  current.can_become(form) or @records.count_by(it => it.form, name) == 0
}

// The stored data, and the rules that it follows. Rows are kept in memory, and each change is
// synced to a log on disk before its response is sent.
import time { Date }
import server/saved_state { Tx }
import server/store
import ./access { Role }
import ./correction
import ./form { Form }
import ./history { History }
import ./hold { Hold, Holds }
import ./memory/ledger { Ledger }
import ./record { Record, RecordIndexes }
import ./schedule { Events }
import ./value { Value }

pub data Case { events: Events = Map() }

// `fading` has the id of the last record that the sweep has passed.
pub type Stage = fading(Text) | erasing | finished(Moment)

// `records_held` counts those that would have lost detail but for a hold.
pub data Sweep {
  by: Text?,
  started_at: Moment,
  stage: Stage = :fading(""),
  records_faded: Int = 0,
  records_held: Int = 0,
}

pub type State {
  pub forms: store.Table<Text, Form> = store.Table(),
  pub records: store.Table<Text, Record, store.InMemory, RecordIndexes> = store.Table(),
  pub history: History = History(),
  pub cases: store.Table<Text, Case> = store.Table(),
  pub holds: Holds = store.Table(),
  pub sweeps: store.Table<Text, Sweep> = store.Table(),
  pub last_daily_sweep: Date? = none,
  pub ledger: Ledger = Ledger(),
}

pub State is store.Tables

pub const database = saved_state.Database<State>.new()

// Lends a form that's known to be stored. Use this for each version in a sweep or a preview, since
// a form can be far larger than a version, and `form_of` copies it.
pub inline fn State.read_form<T: Owned>(self, name: Str, use: fn(Form) -> T) -> T {
  @forms.read(name, use) else panic("a form is never removed")
}

pub fn State.form_of(self, record: Record) -> Form { @read_form(record.form, form => copy form) }

// The names of the forms whose steps have changed since `before`, other than in their timing.
pub fn State.forms_with_new_steps(self, before: State) -> List<Text> {
  // The store has no other way to list a change's rows, and there may be too many forms to compare.
  var names = List<Text>()
  _ = @forms.all_changes(before.forms, (name, was, new) => {
    if was is some(current) and new is some(revised) and not current.keeps_the_same(revised) {
      names.push(name)
    }

    true
  })

  names
}

pub fn State.earlier_version(self, id: Str, version: Int) -> Record {
  @history.get((id, version)) else panic("a correction keeps the version that it replaces")
}

// All of a record's versions, with the present one last.
pub fn State.versions_of(self, id: Str, record: Record) -> List<Record> {
  claim result.size == record.version and result[record.version - 1] == record
  claim every at in 0..record.version - 1 { @history.row((id, at + 1)) == result[at] }

  List.filled_by(record.version - 1, at => @earlier_version(id, at + 1)) + [record]
}

// How much the total of `amount` over all stored versions has gone up since `before`.
pub fn State.versions_change(self, before: State, amount: fn(Record) -> Int) -> i128 {
  @records.total_change(before.records, amount) + @history.total_change(before.history, amount)
}

// The total of `amount` over the stored versions of one form's records.
pub fn State.versions_total(self, form: Str, amount: fn(Record) -> Int) -> Int {
  var total = 0
  for row in @records.all_with_key(it => it.form, form) {
    record = row.value()
    total += amount(record) + @history.total_before(row.key(), record, amount)
  }

  total
}

// A case only has a row once it has had an event.
pub fn State.case(self, name: Str) -> Case { @cases.get(name) else Case {} }

// All that a record's steps can be timed from.
pub fn State.events_of(self, record: Record) -> Events {
  claim result.get("filed") == record.filed_on
  claim every event: Text {
    if event != "filed" {
      result.get(event)
        == if @cases.row(record.case) is some(case) { case.events.get(event) } else { none }
    }
  }

  var events = @case(record.case).events
  events[schedule.filed] = record.filed_on
  events
}

// The values that a record's steps leave one of its versions by `today`, if it isn't held. They're
// timed from `record`, which is the present version.
pub fn State.due_values(self, record: Record, version: Record, today: Date) -> List<Value> {
  claim @forms.row(record.form) is some(form)
    and result == schedule.faded(version.values, form, @events_of(record), today)

  @read_form(record.form, form => schedule.faded(version.values, form, @events_of(record), today))
}

pub fn State.sweep(self, id: Str) -> Sweep {
  @sweeps.get(id) else panic("a sweep is never removed")
}

// Whether a whole day has gone by since the start of the last sweep that reached every record.
pub fn State.has_missed_a_sweep(self, today: Date) -> Bool {
  for row in @sweeps.all().reversed() {
    sweep = row.value()
    if sweep.stage is :fading(_) { continue }
    return sweep.started_at < today.start_of_day() - 24h
  }

  true
}

// Whether `form` can take this name without changing what any stored value means.
pub fn State.can_define(self, name: Str, form: Form) -> Bool {
  claim result
    == (if @forms.row(name) is some(current) {
      current.can_become(form) or every id: Text { @records.row(id)?.form != name }
    })

  current = @forms.get(name) else return true
  current.can_become(form) or @records.count_by(it => it.form, name) == 0
}

fn is_correction(was: Record?, new: Record?) -> Bool {
  was is some(record) and new is some(now) and now.version != record.version
}

pub State is saved_state.Stored {
  keeps_members = true
  keeps_jobs = true

  // This runs after every change, whichever route or job made it. If a rule is broken, nothing is
  // saved.
  fn rules(before: State, after: State, edit tx: Tx) {
    // A new table won't compile until it's listed here.
    State { forms, records, history, cases, holds, sweeps: _, last_daily_sweep: _, ledger: _ } =
      after

    held_stay = records.all_changes(before.records, (id, was, new) => {
      not (was is some(record) and hold.is_held(before.holds, id, record))
        or is_correction(was, new)
    })
      and history.all_changes(before.history, (key, was, new) => {
        was is none
          or new == was
          or not (before.records.get(key.0) is some(record)
            and hold.is_held(before.holds, key.0, record))
      })

    kept_held_stay = tx.keeps_rule("a record under any hold loses nothing", held_stay)
    proved require kept_held_stay

    only_fading = records.all_changes(before.records, (id, was, new) => {
      record = was else return true
      if new is some(next) and next.version == record.version + 1 {
        return next.form == record.form and history.get((id, record.version)) == record
      }

      new == Record { ..record, values: before.due_values(record, record, time.date(tx.now)) }
    })

    kept_only_fading = tx.keeps_rule(
      "a record only changes by the steps that are due, or by gaining a version",
      only_fading,
    )
    proved require kept_only_fading

    history_stays = history.all_changes(before.history, (key, was, new) => {
      if new == was { return true }
      record = before.records.get(key.0) else return false
      is_replaced = key.1 == record.version and is_correction(record, records.get(key.0))
      version = was else return is_replaced and new == record
      new == Record { ..version, values: before.due_values(record, version, time.date(tx.now)) }
    })

    kept_history_stays = tx.keeps_rule(
      "only a correction adds an earlier version, which only changes by the steps that are due",
      history_stays,
    )
    proved require kept_history_stays

    forms_stay = forms.all_changes(before.forms, (name, _, new) => {
      new is some(form) and before.can_define(name, form)
    })

    kept_forms_stay = tx.keeps_rule(
      "a form is never removed, and keeps its fields and steps once in use",
      forms_stay,
    )
    proved require kept_forms_stay

    records_fit = records.all_changes(before.records, (_, _, new) => {
      new is some(record)
        and forms.get(record.form) is some(form)
        and schedule.fits(record.values, form)
    })

    kept_records_fit = tx.keeps_rule("a record is never removed, and fits its form", records_fit)
    proved require kept_records_fit

    // So that a sweep's batch is read once for all the rules about corrections.
    corrects_none =
      records.all_changes(before.records, (_, was, new) => not is_correction(was, new))

    holds_stay_on = corrects_none or records.all_changes(before.records, (id, was, new) => {
      (some(record), some(now)) = (was, new) else return true
      not hold.is_freed(before.holds, id, record, now)
    })

    kept_holds_stay_on = tx.keeps_rule("no correction frees a record from a hold", holds_stay_on)
    proved require kept_holds_stay_on

    held_stay_found = corrects_none or records.all_changes(before.records, (id, was, new) => {
      (some(record), some(now)) = (was, new) else return true
      not hold.withdraws_held(before.holds, id, record, now)
    })

    kept_held_stay_found = tx.keeps_rule("no held record is withdrawn", held_stay_found)
    proved require kept_held_stay_found

    detail_stays_gone = corrects_none or records.all_changes(before.records, (id, was, new) => {
      (some(record), some(now)) = (was, new) else return true
      not is_correction(was, new)
        or correction.restores_nothing(
          record,
          before.versions_of(id, record),
          before.form_of(record),
          now,
        )
    })

    kept_detail_stays_gone =
      tx.keeps_rule("no correction gives a field finer detail than it shows", detail_stays_gone)
    proved require kept_detail_stays_gone

    // Otherwise a step could be put off after the day when a daily sweep would have applied it.
    is_on_time = not before.has_missed_a_sweep(time.date(tx.now))
    timing_waits = forms.all_changes(before.forms, (_, _, _) => is_on_time)
      and cases.all_changes(before.cases, (_, _, _) => is_on_time)

    kept_timing_waits =
      tx.keeps_rule("no form or event changes while a sweep is late", timing_waits)
    proved require kept_timing_waits

    corrections_wait = corrects_none or is_on_time
    kept_corrections_wait =
      tx.keeps_rule("no record is corrected while a sweep is late", corrections_wait)
    proved require kept_corrections_wait

    is_officer = tx.role == Role.officer.code
    forms_by_officer = forms.all_changes(before.forms, (_, _, _) => is_officer)
    tx.guard_rule("only an officer defines a form", forms_by_officer)

    filed_by_officer =
      records.all_changes(before.records, (_, was, _) => was is not none or is_officer)
    tx.guard_rule("only an officer files a record", filed_by_officer)

    tx.guard_rule("only an officer corrects a record", corrects_none or is_officer)

    events_by_officer = cases.all_changes(before.cases, (_, _, _) => is_officer)
    tx.guard_rule("only an officer records an event", events_by_officer)

    holds_by_legal = holds.all_changes(before.holds, (_, _, _) => tx.role == Role.legal.code)
    tx.guard_rule("only legal staff place or release a hold", holds_by_legal)

    only_released = holds.all_changes(before.holds, (_, was, new) => {
      placed = was else return true
      new is some(hold) and Hold { ..hold, released: none } == placed
    })

    kept_only_released = tx.keeps_rule("the only change to a hold is its release", only_released)
    proved require kept_only_released
  }
}

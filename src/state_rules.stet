// The rules that every change to the stored data follows. One that has a `proved require` is proved
// of every route and job, as well as checked. That line only works in `rules` itself, so the
// functions below just say whether a rule is met.
part of state

pub State is saved_state.Stored {
  keeps_members = true
  keeps_jobs = true

  // This runs after every change, whichever route or job made it. If a rule is broken, nothing is
  // saved.
  fn rules(before: State, after: State, edit tx: Tx) {
    // A new table won't compile until it's listed here.
    State {
      forms: _,
      records,
      history: _,
      cases: _,
      holds: _,
      sweeps: _,
      last_daily_sweep: _,
      ledger: _,
    } = after

    today = time.date(tx.now)

    spares_held_records = tx.keeps_rule(
      "a record under any hold loses nothing",
      held_records_lose_nothing(before, after),
    )
    proved require spares_held_records

    only_releases_holds = tx.keeps_rule(
      "the only change to a hold is its release",
      holds_change_only_by_release(before, after),
    )
    proved require only_releases_holds

    only_fades_or_corrects = tx.keeps_rule(
      "a record only changes by the steps that are due, or by gaining a version",
      records_only_fade_or_gain_versions(before, after, today),
    )
    proved require only_fades_or_corrects

    only_fades_history = tx.keeps_rule(
      "only a correction adds an earlier version, which only changes by the steps that are due",
      earlier_versions_only_fade(before, after, today),
    )
    proved require only_fades_history

    keeps_fields_and_steps = tx.keeps_rule(
      "a form is never removed, and keeps its fields and steps once in use",
      forms_keep_their_fields(before, after),
    )
    proved require keeps_fields_and_steps

    fits_forms = tx.keeps_rule(
      "a record is never removed, and fits its form",
      records_fit_their_forms(before, after),
    )
    proved require fits_forms

    // So that a sweep's batch is read once for all the rules about corrections.
    corrects_none =
      records.all_changes(before.records, (_, was, new) => not is_correction(was, new))

    frees_nothing_held = tx.keeps_rule(
      "no correction frees a record from a hold",
      corrects_none or no_record_leaves_a_hold(before, after),
    )
    proved require frees_nothing_held

    withdraws_nothing_held = tx.keeps_rule(
      "no held record is withdrawn",
      corrects_none or no_held_record_is_withdrawn(before, after),
    )
    proved require withdraws_nothing_held

    restores_no_detail = tx.keeps_rule(
      "no correction gives a field finer detail than it shows",
      corrects_none or no_field_gets_finer(before, after),
    )
    proved require restores_no_detail

    // Otherwise a step could be put off after the day when a daily sweep would have applied it.
    is_on_time = not before.has_missed_a_sweep(today)
    retimes_nothing_late = tx.keeps_rule(
      "no form or event changes while a sweep is late",
      is_on_time or forms_and_events_are_unchanged(before, after),
    )
    proved require retimes_nothing_late

    corrects_nothing_late =
      tx.keeps_rule("no record is corrected while a sweep is late", is_on_time or corrects_none)
    proved require corrects_nothing_late

    guard_roles(before, after, edit tx, corrects_none)
  }
}

fn is_correction(was: Record?, new: Record?) -> Bool {
  was is some(record) and new is some(now) and now.version != record.version
}

// Whether `rule` is true of each record that was edited, given its id, what it was and what it is.
inline fn all_edits(before: State, after: State, rule: fn(Text, Record, Record) -> Bool) -> Bool {
  after.records.all_changes(before.records, (id, was, new) => {
    (some(record), some(now)) = (was, new) else return true
    rule(id, record, now)
  })
}

fn held_records_lose_nothing(before: State, after: State) -> Bool {
  in_present_versions = after.records.all_changes(before.records, (id, was, new) => {
    not (was is some(record) and hold.is_held(before.holds, id, record)) or is_correction(was, new)
  })

  in_earlier_versions = after.history.all_changes(before.history, (key, was, new) => {
    was is none
      or new == was
      or not (before.records.get(key.0) is some(record)
        and hold.is_held(before.holds, key.0, record))
  })

  in_present_versions and in_earlier_versions
}

fn holds_change_only_by_release(before: State, after: State) -> Bool {
  after.holds.all_changes(before.holds, (_, was, new) => {
    placed = was else return true
    new is some(hold) and Hold { ..hold, released: none } == placed
  })
}

fn records_only_fade_or_gain_versions(before: State, after: State, today: Date) -> Bool {
  after.records.all_changes(before.records, (id, was, new) => {
    record = was else return true
    if new is some(next) and next.version == record.version + 1 {
      return next.form == record.form and after.history.get((id, record.version)) == record
    }

    new == Record { ..record, values: before.due_values(record, record, today) }
  })
}

fn earlier_versions_only_fade(before: State, after: State, today: Date) -> Bool {
  after.history.all_changes(before.history, (key, was, new) => {
    if new == was { return true }
    record = before.records.get(key.0) else return false
    is_replaced = key.1 == record.version and is_correction(record, after.records.get(key.0))
    version = was else return is_replaced and new == record
    new == Record { ..version, values: before.due_values(record, version, today) }
  })
}

fn forms_keep_their_fields(before: State, after: State) -> Bool {
  after.forms.all_changes(before.forms, (name, _, new) => {
    new is some(form) and before.can_define(name, form)
  })
}

fn records_fit_their_forms(before: State, after: State) -> Bool {
  after.records.all_changes(before.records, (_, _, new) => {
    new is some(record)
      and after.forms.get(record.form) is some(form)
      and schedule.fits(record.values, form)
  })
}

fn no_record_leaves_a_hold(before: State, after: State) -> Bool {
  all_edits(before, after, (id, was, new) => not hold.is_freed(before.holds, id, was, new))
}

fn no_held_record_is_withdrawn(before: State, after: State) -> Bool {
  all_edits(before, after, (id, was, new) => not hold.withdraws_held(before.holds, id, was, new))
}

fn no_field_gets_finer(before: State, after: State) -> Bool {
  all_edits(before, after, (id, was, new) => {
    new.version == was.version
      or correction.restores_nothing(was, before.versions_of(id, was), before.form_of(was), new)
  })
}

fn forms_and_events_are_unchanged(before: State, after: State) -> Bool {
  after.forms.all_changes(before.forms, (_, _, _) => false)
    and after.cases.all_changes(before.cases, (_, _, _) => false)
}

// These are checked on every change, and not proved.
fn guard_roles(before: State, after: State, edit tx: Tx, corrects_none: Bool) {
  is_officer = tx.role == Role.officer.code
  forms_by_officer = after.forms.all_changes(before.forms, (_, _, _) => is_officer)
  tx.guard_rule("only an officer defines a form", forms_by_officer)

  filed_by_officer =
    after.records.all_changes(before.records, (_, was, _) => was is not none or is_officer)
  tx.guard_rule("only an officer files a record", filed_by_officer)

  tx.guard_rule("only an officer corrects a record", corrects_none or is_officer)

  events_by_officer = after.cases.all_changes(before.cases, (_, _, _) => is_officer)
  tx.guard_rule("only an officer records an event", events_by_officer)

  holds_by_legal = after.holds.all_changes(before.holds, (_, _, _) => tx.role == Role.legal.code)
  tx.guard_rule("only legal staff place or release a hold", holds_by_legal)
}

// When steps fall due, and what a record's values are once they have.
part no_trace_proof

import time { Date }
import ./form { Field, Form, Step }
import ./value {
  Detail, Kind, Original, Value, coarsened, exact, finer_step_is_done, is_of, look_alike, may_be,
  nothing_survives, steps_combine, suits,
}

// The date of each event that's known, by its name.
pub type Events = Map<Text, Date>

// The one event that belongs to a record, and not to its case.
pub const filed = "filed"

// Whether a step is due on just this day. Years and months are added together, and stop at a short
// month's end. The days come after that.
spec fn falls_on(step: Step, events: Events, day: Date) -> Bool {
  happened = events.get(step.event) else return false
  months = happened.month - 1 + step.months
  (year, month) = (happened.year + step.years + months / 12, months % 12 + 1)
  year <= 9999
    and time.epoch_day(day)
      == step.days + time.epoch_day(Date {
        year,
        month,
        day: min(happened.day, time.month_length(year, month)),
      })
}

// Returns none while the step's event hasn't happened, or if the day would be after the year 9999.
pub fn due_on(step: Step, events: Events) -> Date? {
  claim every day: Date { (result == day) == falls_on(step, events, day) }
  claim if result is some(due) { events.get(step.event) is some(happened) and happened <= due }

  happened = try events.get(step.event)
  (try happened.plus_months(step.years * 12 + step.months)).plus_days(step.days)
}

fn is_due(step: Step, events: Events, today: Date) -> Bool {
  claim result == any day: Date { falls_on(step, events, day) and day <= today }

  due_on(step, events) is some(due) and due <= today
}

// Applies the last step that's due. Steps may be timed from different events, so that one needn't
// wait for those before it.
fn faded_value(value: Value, field: Field, events: Events, today: Date) -> Value {
  require is_of(value, field.kind)
  claim is_of(result, field.kind)

  // Nothing is lost early, and what remains is true.
  claim result == value or any step in field.steps {
    is_due(step, events, today) and result == coarsened(value, field.kind, step.keep)
  }

  claim every original: Original {
    if may_be(value, original) { may_be(result, original) }
  }

  last = field.steps.find_last_where(step => is_due(step, events, today)) else return value
  coarsened(value, field.kind, field.steps[last].keep)
}

// Whether these are the values of a record of this form, in the order of its fields.
pub fn fits(values: [Value], form: Form) -> Bool {
  values.size == form.fields.size and every at, each in values { is_of(each, form.fields[at].kind) }
}

// What a sweep on `today` leaves of a record that isn't held.
pub fn faded(values: [Value], form: Form, events: Events, today: Date) -> List<Value> {
  require fits(values, form)
  claim result.size == values.size
  claim every at, field in form.fields {
    result[at] == faded_value(values[at], field, events, today)
  }

  List.filled_by(values.size, at => faded_value(values[at], form.fields[at], events, today))
}

// What a sweep has to do to one field. `keep` is none if no step is due.
pub data Due { kind: Kind, keep: Detail? } where if keep is some(detail) { suits(detail, kind) }

// This and `applied` are `faded` in two halves, so that the second can be done later, when the form
// or the events may have changed.
pub fn due_steps(form: Form, events: Events, today: Date) -> List<Due> {
  claim never panics
  claim every values: List<Value> {
    if fits(values, form) {
      can_apply(values, result) and applied(values, result) == faded(values, form, events, today)
    }
  }

  form.fields.map(field => Due {
    kind: field.kind,
    keep: field.steps.last_where(step => is_due(step, events, today))?.keep,
  })
}

pub fn can_apply(values: [Value], due: [Due]) -> Bool {
  values.size == due.size and every at, value in values { is_of(value, due[at].kind) }
}

pub fn applied(values: [Value], due: [Due]) -> List<Value> {
  require can_apply(values, due)
  claim never panics

  List.filled_by(values.size, at => {
    coarsened(values[at], due[at].kind, due[at].keep else return values[at])
  })
}

// No step that's due is left undone: applying it again would remove nothing.
pub proof fn nothing_is_overdue(
  value: Value,
  field: Field,
  events: Events,
  today: Date,
  step: Step,
) {
  require is_of(value, field.kind), field.steps.has(step), is_due(step, events, today)
  claim coarsened(faded_value(value, field, events, today), field.kind, step.keep)
    == faded_value(value, field, events, today)

  if field.steps.find_last_where(each => is_due(each, events, today)) is some(last) {
    finer_step_is_done(value, field.kind, step.keep, field.steps[last].keep)
  }
}

// Sweeping on any earlier days first leaves the same values as one sweep on `today`. It's only here
// to be proved.
pub fn late_sweep_is_the_same(
  values: [Value],
  form: Form,
  events: Events,
  earlier_days: [Date],
  today: Date,
) -> Bool {
  require fits(values, form), earlier_days.all(day => day <= today)
  claim result

  late = faded(values, form, events, today)
  var swept = copy values
  for day in earlier_days {
    invariant every at, field in form.fields {
      faded_value(swept[at], field, events, today) == late[at]
    }

    prove every at in 0..swept.size {
      faded_value(
        faded_value(swept[at], form.fields[at], events, day),
        form.fields[at],
        events,
        today,
      ) == late[at]
    } by {
      sweeps_combine(swept[at], form.fields[at], events, day, today)
    }

    swept = faded(swept, form, events, day)
  }

  faded(swept, form, events, today) == late
}

proof fn sweeps_combine(value: Value, field: Field, events: Events, earlier: Date, today: Date) {
  require is_of(value, field.kind), earlier <= today
  claim faded_value(faded_value(value, field, events, earlier), field, events, today)
    == faded_value(value, field, events, today)

  if field.steps.find_last_where(step => is_due(step, events, earlier)) is some(first)
      and field.steps.find_last_where(step => is_due(step, events, today)) is some(second) {
    prove is_due(field.steps[first], events, today)
    steps_combine(value, field.kind, field.steps[first].keep, field.steps[second].keep)
  }
}

// Correcting a record, which adds a version and leaves the others as they are.
import time { Date }
import ./form { Field, Form, Name }
import ./hold { Holds }
import ./record { Correction, Record }
import ./schedule { fits }
import ./value {
  Detail, Kind, Original, Value, coarsened, exact, finer_step_is_done, is_of, may_be, suits,
  total_text_size,
}

const max_versions = 20
const max_text_bytes = 128 * 1024

// What an officer asks of the record at `version`. Whatever is none stays as it is. `values` are in
// the order of the form's fields.
pub data Changes {
  version: Int,
  values: List<Value?>,
  case: Name?,
  subject: Name??,
  filed_on: Date?,
  is_withdrawn: Bool?,
}

pub type Refusal = stale | held | erased | too_large

// The first reason that there is not to make `changes`, which would turn `record` into `new`.
pub fn refusal(holds: Holds, id: Str, record: Record, changes: Changes, new: Record) -> Refusal? {
  if changes.version != record.version { return :stale }
  if hold.is_freed(holds, id, record, new) or hold.withdraws_held(holds, id, record, new) {
    return :held
  }

  for at, value in changes.values {
    if value is not none and record.values[at] is :erased { return :erased }
  }

  if new.version > max_versions or total_text_size(new.values) > max_text_bytes {
    return :too_large
  }

  none
}

// The version after `record`. `versions` has it and all the earlier ones.
pub fn corrected(
  record: Record,
  versions: [Record],
  form: Form,
  changes: Changes,
  take made_by: Correction,
) -> Record {
  require fits(record.values, form), changes.values.size == form.fields.size
  require versions.all(version => fits(version.values, form))
  claim fits(result.values, form)
  claim restores_nothing(record, versions, form, result)

  // A field that isn't named stays, and one that is has what was sent, or what a step keeps of it.
  claim every at, field in form.fields {
    if changes.values[at] is some(sent) {
      result.values[at] == sent
        or any step in field.steps { result.values[at] == coarsened(sent, field.kind, step.keep) }
    } else {
      result.values[at] == record.values[at]
    }
  }

  values = List.filled_by(form.fields.size, at => {
    new = changes.values[at] else return record.values[at]
    cut(new, form.fields[at], versions.map(version => version.values[at]))
  })

  Record {
    form: record.form,
    case: changes.case else record.case,
    subject: changes.subject else record.subject,
    filed_on: changes.filed_on else record.filed_on,
    values,
    is_withdrawn: changes.is_withdrawn else record.is_withdrawn,
    version: record.version + 1,
    made_by,
  }
}

// Whether each value that's different in `new` has no detail that `versions` show to be gone.
pub fn restores_nothing(record: Record, versions: [Record], form: Form, new: Record) -> Bool {
  require fits(record.values, form), fits(new.values, form)
  require versions.all(version => fits(version.values, form))

  every at, value in new.values {
    value == record.values[at]
      or versions.all(version => is_no_finer(value, version.values[at], form.fields[at]))
  }
}

// Whether `shown` is whole, or else a step that leaves it would remove nothing from `value`.
fn is_no_finer(value: Value, shown: Value, field: Field) -> Bool {
  require is_of(value, field.kind), is_of(shown, field.kind)

  stand_in(shown) is none or field.steps.any(step => {
    is_left_by(shown, field.kind, step.keep) and coarsened(value, field.kind, step.keep) == value
  })
}

// One of the originals that a value may have come from, or none if it's whole.
fn stand_in(value: Value) -> Original? {
  claim (result is none) == any original: Original { value == exact(original) }
  claim if result is some(original) { may_be(value, original) }

  prove match value {
    :blank => value == exact(:blank)
    :amounts(range) => range.low < range.high or value == exact(:number(range.low))
    :dates(range) => range.first < range.last or value == exact(:date(range.first))
    :text(text) => value == exact(:text(text))
    else => true
  }

  match value {
    :amounts(range) if range.low < range.high => :number(range.low)
    :dates(range) if range.first < range.last => :date(range.first)
    :prefix(start) => :text(start)
    :erased => :blank
    else => none
  }
}

// Whether a value isn't whole, and is just what a step that keeps `detail` leaves of an original.
fn is_left_by(value: Value, kind: Kind, detail: Detail) -> Bool {
  require is_of(value, kind), suits(detail, kind)

  stand_in(value) is some(original) and coarsened(exact(original), kind, detail) == value
}

// The position of the step that left a value as it is, or none if it's whole. It's the first that
// fits, since an outermost band stops short, and may then be the same for several.
fn step_shown(value: Value, field: Field) -> Size? {
  require is_of(value, field.kind)

  if stand_in(value) is none { return none }
  field.steps.find_where(step => is_left_by(value, field.kind, step.keep))
    else panic("only a step removes detail, and a form in use keeps its steps")
}

// Cuts a field's new value to the least detail that it shows in any of the record's versions.
fn cut(new: Value, field: Field, versions: [Value]) -> Value {
  require is_of(new, field.kind), versions.all(value => is_of(value, field.kind))
  claim is_of(result, field.kind)
  claim every shown in versions { is_no_finer(result, shown, field) }

  // It removes no more than some version shows to be gone.
  claim result == new or any shown in versions {
    any step in field.steps {
      is_left_by(shown, field.kind, step.keep) and result == coarsened(new, field.kind, step.keep)
    }
  }

  last = versions.filter_map(value => step_shown(value, field)).max() else return new
  prove every at in 0..=last {
    coarsened(coarsened(new, field.kind, field.steps[last].keep), field.kind, field.steps[at].keep)
      == coarsened(new, field.kind, field.steps[last].keep)
  } by {
    finer_step_is_done(new, field.kind, field.steps[at].keep, field.steps[last].keep)
  }

  coarsened(new, field.kind, field.steps[last].keep)
}

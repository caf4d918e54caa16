// Correcting a record, which adds a version and leaves the others as they are.
import time { Date }
import ./form { Field, Form, Name }
import ./hold { Holds }
import ./record { Correction, Record }
import ./schedule { fits }
import ./value { Original, Value, coarsened, exact, is_of, text_bytes }

const max_versions = 20
const max_text_bytes = 128 * 1024

// What an officer asks of the record at `version`. Whatever is none stays as it is. `values` are in
// the order of the form's fields.
pub data Changes {
  version: Int,
  values: List<Value?>,
  case: Name?,
  subject: Name??,
  filed_on: Date?,
  is_withdrawn: Bool?,
}

pub type Refusal = stale | held | erased | too_large

// The first reason that there is not to make `changes`, which would turn `record` into `new`.
pub fn refusal(holds: Holds, id: Str, record: Record, changes: Changes, new: Record) -> Refusal? {
  if changes.version != record.version { return :stale }
  if hold.is_freed(holds, id, record, new) or hold.withdraws_held(holds, id, record, new) {
    return :held
  }

  for at, value in changes.values {
    if value is not none and record.values[at] is :erased { return :erased }
  }

  if new.version > max_versions or text_bytes(new.values) > max_text_bytes { return :too_large }
  none
}

// The version after `record`. `versions` has it and all the earlier ones.
pub fn corrected(
  record: Record,
  versions: [Record],
  form: Form,
  changes: Changes,
  take made_by: Correction,
) -> Record {
  require fits(record.values, form), changes.values.size == form.fields.size

  values = List.filled_by(form.fields.size, at => {
    new = changes.values[at] else return record.values[at]
    cut(new, form.fields[at], values_at(versions, at))
  })

  Record {
    form: record.form,
    case: changes.case else record.case,
    subject: changes.subject else record.subject,
    filed_on: changes.filed_on else record.filed_on,
    values,
    is_withdrawn: changes.is_withdrawn else record.is_withdrawn,
    version: record.version + 1,
    made_by,
  }
}

// Whether each value that's different in `new` has no detail that `versions` show to be gone.
pub fn restores_nothing(record: Record, versions: [Record], form: Form, new: Record) -> Bool {
  require fits(record.values, form), fits(new.values, form)

  every at, value in new.values {
    value == record.values[at] or value == cut(value, form.fields[at], values_at(versions, at))
  }
}

fn values_at(versions: [Record], at: Size) -> List<Value> {
  versions.map(version => version.values[at])
}

// One of the originals that a value may have come from, or none if it has lost nothing.
fn stand_in(value: Value) -> Original? {
  match value {
    :amounts(range) if range.low < range.high => :number(range.low)
    :dates(range) if range.first < range.last => :date(range.first)
    :prefix(start) => :text(start)
    :erased => :blank
    else => none
  }
}

// The position of the step that left a value as it is, or none if it has lost nothing. It's the
// first that fits, since an outermost band stops short, and may then be the same for several.
fn step_shown(value: Value, field: Field) -> Size? {
  require is_of(value, field.kind)

  whole = exact(try stand_in(value))
  field.steps.find_where(step => coarsened(whole, field.kind, step.keep) == value)
    else panic("only a step removes detail, and a form in use keeps its steps")
}

// Cuts a field's new value to the least detail that it shows in any of the record's versions.
fn cut(new: Value, field: Field, versions: [Value]) -> Value {
  require is_of(new, field.kind), versions.all(value => is_of(value, field.kind))

  last = versions.filter_map(value => step_shown(value, field)).max() else return new
  coarsened(new, field.kind, field.steps[last].keep)
}

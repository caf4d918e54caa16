// Correcting a record, which adds a version and leaves the others as they are.
import ./form { Field }
import ./value { Original, Value, coarsened, exact, is_of }

// One of the originals that a value may have come from, or none if it has lost nothing.
fn stand_in(value: Value) -> Original? {
  match value {
    :amounts(range) if range.low < range.high => :number(range.low)
    :dates(range) if range.first < range.last => :date(range.first)
    :prefix(start) => :text(start)
    :erased => :blank
    else => none
  }
}

// The position of the step that left a value as it is, or none if it has lost nothing. It's the
// first that fits, since an outermost band stops short, and may then be the same for several.
fn step_shown(value: Value, field: Field) -> Size? {
  require is_of(value, field.kind)

  whole = exact(try stand_in(value))
  field.steps.find_where(step => coarsened(whole, field.kind, step.keep) == value)
    else panic("only a step removes detail, and a form in use keeps its steps")
}

// Cuts a field's new value to the least detail that it shows in any of the record's versions.
pub fn cut(new: Value, field: Field, versions: [Value]) -> Value {
  require is_of(new, field.kind), versions.all(value => is_of(value, field.kind))

  last = versions.filter_map(value => step_shown(value, field)).max() else return new
  coarsened(new, field.kind, field.steps[last].keep)
}

// How values are written in requests and replies.
import json { Json, RawJson, Tree }
import time { Date }
import server/http
import ./form { Form, invalid }
import ./total
import ./value { Amount, Original, Value, exact, max_amount }

// No route may take more. It's enough for a form that's at all of its limits.
pub const largest_body_bytes = 2 << 20

pub type PageSize = Int where 1 <= it <= 1_000

// `after` is the `next` of the page before.
pub data Paging is http.Query { after: Text = "", limit: PageSize = 100 }

// `path` says where in the request `sent` was, for the error.
pub fn read_amount(sent: Tree, path: Str) -> Amount {
  if sent.as_int() is some(number) and Amount.of(number) is some(amount) { return amount }
  fail invalid(path, "must be a whole number within {max_amount} of 0")
}

pub fn read_date(sent: Tree, path: Str) -> Date {
  if sent.as_text() is some(text) and Date.parse(text) is some(date) { return date }
  fail invalid(path, "must be a date such as 2027-03-01")
}

pub fn read_text(sent: Tree, path: Str) -> Text {
  sent.as_text() else fail invalid(path, "must be a text")
}

// Reads a new record's values. A field that's left out or null is blank.
pub fn read_values(sent: Map<Text, Tree>, form: Form) -> List<Original> {
  read_originals(sent, form).map(original => original else :blank)
}

// Reads a correction's values. A field that's left out is none.
pub fn read_named_values(sent: Map<Text, Tree>, form: Form) -> List<Value?> {
  read_originals(sent, form).map(named => named.map(original => exact(original)))
}

fn read_originals(sent: Map<Text, Tree>, form: Form) -> List<Original?> {
  for name, _ in sent {
    if not form.fields.any(field => field.name == name) {
      fail invalid("values.{name}", "isn't a field that can be filled in")
    }
  }

  form.fields.map(field => {
    path = "values.{field.name}"
    given = try sent.get(field.name)
    if given is :null { return Original.blank }
    original: Original = match field.kind {
      :number => :number(read_amount(given, path))
      :date => :date(read_date(given, path))
      :text => :text(read_text(given, path))
    }

    original
  })
}

pub type Precision = exact | range | prefix | blank | erased

// A value in a reply. `state` says which of the other fields it has.
pub data Known is Json {
  state: Precision,
  value: RawJson? = none,
  from: RawJson? = none,
  to: RawJson? = none,
  starts_with: Text? = none,
}

pub fn known(stored: Value) -> Known {
  match stored {
    :blank => Known { state: :blank }
    :amounts(range) => between(range.low, range.high)
    :dates(range) => between(range.first, range.last)
    :text(text) => Known { state: :exact, value: json.encode_raw(text) }
    :prefix(start) => Known { state: :prefix, starts_with: start }
    :erased => Known { state: :erased }
  }
}

fn between<T: Json + Equal>(from: T, to: T) -> Known {
  if from == to { return Known { state: :exact, value: json.encode_raw(from) } }
  Known { state: :range, from: json.encode_raw(from), to: json.encode_raw(to) }
}

// A record's values, by the names of their fields, and then its computed ones.
pub fn known_values(values: [Value], form: Form) -> Map<Text, Known> {
  var named = Map<Text, Known>()
  for at, field in form.fields { named[field.name] = known(values[at]) }
  for name, terms in form.formulas() {
    named[name] = match total.total(values, terms) {
      :between(low, high) => between(low, high)
      :erased => Known { state: :erased }
    }
  }

  named
}

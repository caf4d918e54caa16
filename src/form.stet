// A form type: the fields that its records have.
import error
import json { Json }
import ./value { Kind }

const name_characters = ascii_set_where(c => c is 'a'..='z' | '0'..='9' | '_' | '-')

// The name of a form, a field or an event. It has one spelling, so two names can't look alike.
pub type Name = Text
  where 1 <= it.size <= 64 and it.bytes.all(c => name_characters.has(c)),
    "must be 1 to 64 of a-z, 0-9, _ and -"

pub data Field { name: Name, kind: Kind }

pub type Fields = List<Field> where 1 <= it.size <= 200

pub data Form is Json { fields: Fields }

// Fails with a 400 that names the first part of the form that's wrong.
pub fn Form.validate(self) {
  var names = Set<Text>()
  for at, field in @fields {
    if names.has(field.name) { fail invalid("fields[{at}].name", "is used twice") }
    names.add(field.name)
  }
}

// A 400 about one part of a request. The reason can't quote what was sent, since it's logged.
pub fn invalid(path: Str, take reason: error.Sentence) -> error.Error {
  error.with_field(error.bad_request(reason, code: "invalid"), path)
}

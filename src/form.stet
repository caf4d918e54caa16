// A form type: the fields that its records have, and the steps by which each loses detail.
import error
import json { Json }
import ./total { Term }
import ./value { Detail, Kind, can_follow, suits }

const name_characters = ascii_set_where(c => c is 'a'..='z' | '0'..='9' | '_' | '-')

// The name of a form, a field, an event, a case or a subject. It has only one spelling, so that
// nothing is missed for a difference in capitals or spaces.
pub type Name = Text
  where 1 <= it.size <= 64 and it.bytes.all(c => name_characters.has(c)),
    "must be 1 to 64 of a-z, 0-9, _ and -"

pub type Count = Int where 0 <= it <= 1_000_000

// This long after `event`, a field keeps only `keep`.
pub data Step { event: Name, years: Count = 0, months: Count = 0, days: Count = 0, keep: Detail }

pub type Steps = List<Step> where it.size <= 20

pub data Field { name: Name, kind: Kind, steps: Steps = [] }
  where steps.all(step => suits(step.keep, kind)), "has a step that doesn't suit its kind",
    every later in 0..steps.size {
      every earlier in 0..later { can_follow(steps[later].keep, steps[earlier].keep) }
    }, "has a step that keeps detail which an earlier one removes"

pub type Fields = List<Field> where 1 <= it.size <= 200

// `add` and `subtract` name number fields.
pub data Computed { name: Name, add: List<Name> = [], subtract: List<Name> = [] }

pub type ComputedFields = List<Computed> where it.size <= 50

pub data Form is Json { fields: Fields, computed: ComputedFields = [] }

// Fails with a 400 that names the first part of the form that's wrong.
pub fn Form.validate(self) {
  var names = Set<Text>()
  for at, field in @fields {
    if names.has(field.name) { fail invalid("fields[{at}].name", "is used twice") }
    names.add(field.name)
  }

  numbers = Set.of(@fields.filter(field => field.kind is :number).map(field => field.name))
  for at, computed in @computed {
    path = "computed[{at}]"
    if names.has(computed.name) { fail invalid("{path}.name", "is used twice") }
    names.add(computed.name)

    // With a field in it twice, a total's range could be wider than the truth allows.
    inputs = computed.add + computed.subtract
    if inputs.is_empty()
        or Set.of(inputs).size < inputs.size
        or not inputs.all(name => numbers.has(name)) {
      fail invalid(path, "has to add or subtract number fields, and each only once")
    }
  }
}

// The terms of each computed field, by its name.
pub fn Form.formulas(self) -> Map<Text, List<Term>> {
  var positions = Map<Text, Size>()
  for at, field in @fields { positions[field.name] = at }

  var formulas = Map<Text, List<Term>>()
  for computed in @computed {
    var terms = List<Term>()
    for n, name in computed.add + computed.subtract {
      at = positions.get(name) else panic("the form was validated")
      terms.push(Term { at, is_subtracted: n >= computed.add.size })
    }

    formulas[computed.name] = terms
  }

  formulas
}

// Whether this form's records can go on under `revised`. Steps may be retimed or added, but not
// dropped, so all that were ever applied to a field follow one another. Otherwise bands of 25 could
// replace bands of 10, and turn 20 to 29 into 0 to 49, which no other band becomes.
pub fn Form.can_become(self, revised: Form) -> Bool {
  // No stored value comes to mean something else, and no step that it may have taken is forgotten.
  claim if result {
    revised.fields.size == @fields.size and every at, field in @fields {
      revised.fields[at].name == field.name
        and revised.fields[at].kind == field.kind
        and every step in field.steps {
          any kept in revised.fields[at].steps { kept.keep == step.keep }
        }
    }
  }

  @fields.size == revised.fields.size
    and every at, field in @fields { field.can_become(revised.fields[at]) }
}

fn Field.can_become(self, revised: Field) -> Bool {
  @name == revised.name
    and @kind == revised.kind
    and @steps.all(step => revised.steps.any(kept => kept.keep == step.keep))
}

// Whether `revised` has the same steps, but for their timing.
pub fn Form.keeps_the_same(self, revised: Form) -> Bool { @keeps() == revised.keeps() }

fn Form.keeps(self) -> List<List<Detail>> {
  @fields.map(field => field.steps.map(step => step.keep))
}

// A 400 about one part of a request. The reason can't quote what was sent, since it's logged.
pub fn invalid(path: Str, take reason: error.Sentence) -> error.Error {
  error.with_field(error.bad_request(reason, code: "invalid"), path)
}

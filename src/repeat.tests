import sim

// Another subject's record, in one of its versions.
data Other { subject: u8?, is_in_the_case: Bool }

type Versions = List<Other> where 1 <= it.size <= 20

fn version(case: Name, subject: Name?, number: Int) -> Record {
  filed_on = Date { year: 2020, month: 1, day: 1 }
  Record { form: "f", case, subject, filed_on, values: [exact(:number(5))], version: number }
}

fn add_other(edit state: State, id: Str, versions: Versions) {
  for at, other in versions {
    subject: Name? = if other.subject is some(n) { Name.of("t{n}") } else { none }
    if state.records.get(id) is some(replaced) { state.history.add(id, replaced) }
    state.records.put(id, version(if other.is_in_the_case { "c" } else { "d" }, subject, at + 1))
  }
}

// Reading a version allocates, so this shows how many were read.
fn cost_to_find(state: State, filing: Filing) -> Int {
  sim.bytes_allocated(() => { _ = find(state, filing) })
}

test "other subjects' records and corrections add nothing to the search for a repeat" (
  others: List<Versions>,
) {
  var state = State {}
  state.history.add("mine", version("c", "former", 1))
  state.records.put("mine", version("c", "present", 2))
  for n in 0..3 {
    add_other(edit state, "first{n}", [Other { subject: 0, is_in_the_case: true }])
  }

  subject: Name = each("present", "former", "new")
  filing = Filing { form: "f", case: "c", subject, filed_on: none, values: [:number(5)] }
  cost = cost_to_find(state, filing)
  for n, versions in others { add_other(edit state, "other{n}", versions) }

  expect find(state, filing) == if subject == "new" { Found.new } else { :repeats("mine") }
  expect cost_to_find(state, filing) <= 2 * cost
}

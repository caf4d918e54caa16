// Showing what a sweep would do. Nothing here is saved.
import json { Json }
import time { Date }
import server/http { Request }
import server/verbs { Verbs }
import /src/access { Custodian }
import /src/form { Form }
import /src/hold
import /src/memory/scans
import /src/outcome { outcome }
import /src/record { Record }
import /src/state { State }
import /src/value { Value }
import /src/wire { Known, Paging }

pub fn add_routes(edit router: http.Router<Text>) {
  // One page may have to work out every record's steps, which takes about as long as a sweep.
  router.with(http.Options { time_limit: 1h }, group => group.read("GET /preview", preview))
}

data Change { now: Known, becomes: Known }

data AffectedVersion { version: Int, changes: Map<Text, Change> }

// If it has any `holds`, its changes are what those prevent. `changes` is about its present
// version, and `earlier` has the others that would change.
data Affected {
  id: Text,
  form: Text,
  case: Text,
  holds: List<Text>,
  changes: Map<Text, Change>,
  earlier: List<AffectedVersion>,
}

data Preview is Json { on: Date, records: List<Affected>, next: Text? }

data Day is http.Query { on: Date? = none }

// This takes the forms, events and holds as they are now, whatever the day.
fn preview(_: Custodian, request: Request, day: Day, paging: Paging) -> Preview {
  on = day.on else time.date(Clock.now())
  scans.read(request, state => {
    page = state.records.all()
      .page(paging.after, paging.limit, (id, record) => affected(state, id, record, on))
    Preview { on, records: page.items, next: page.next }
  })
}

fn affected(state: State, id: Str, record: Record, on: Date) -> Affected? {
  // It lists just the records that have something due, and names a hold just when a sweep spares
  // one.
  claim match outcome(state, id, record, on) {
    :unchanged => result is none
    :held(_) => result is some(shown) and shown.id == id and not shown.holds.is_empty()
    :fades(_) => result is some(shown) and shown.id == id and shown.holds.is_empty()
  }

  claim if result is some(shown) { shown.holds == hold.holds_on(state.holds, id, record) }

  values = match outcome(state, id, record, on) {
    :unchanged => return none
    :held(values) | :fades(values) => values
  }

  form = state.form_of(record)
  var earlier = List<AffectedVersion>()
  for version in 1..record.version {
    said = state.earlier_version(id, version)
    changes = changes_between(said.values, state.due_values(record, said, on), form)
    if not changes.is_empty() { earlier.push(AffectedVersion { version, changes }) }
  }

  Affected {
    id,
    form: record.form,
    case: record.case,
    holds: hold.holds_on(state.holds, id, record),
    changes: changes_between(record.values, values, form),
    earlier,
  }
}

fn changes_between(values: [Value], faded: [Value], form: Form) -> Map<Text, Change> {
  after = wire.known_values(faded, form)
  var changes = Map<Text, Change>()
  for name, now in wire.known_values(values, form) {
    becomes = after.get(name) else panic("both have the form's fields")
    if becomes != now { changes[name] = Change { now, becomes } }
  }

  changes
}

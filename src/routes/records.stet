// Filing records, and looking them up.
import codec
import error
import json { Json }
import time { Date }
import server/http { Request, Response }
import server/verbs { Verbs }
import /src/access { Custodian, Officer }
import /src/form { Name }
import /src/hold
import /src/record { Record }
import /src/schedule
import /src/state { State, database }
import /src/value { Detail }
import /src/wire { Known, Paging }

pub fn add_routes(edit router: http.Router<Text>) {
  // Without `sensitive`, an idempotency key would save a hash of the request, from which an exact
  // value could be guessed long after it had faded.
  router.with(
    http.Options { sensitive: true },
    group => group.write("POST /forms/:name/records", file),
  )
  router.read("GET /records/:id", show)
  router.read("GET /cases/:name/records", list_for_case)
  router.read("GET /subjects/:name/records", list_for_subject)
}

data NewRecord is Json {
  case: Name,
  subject: Name? = none,
  filed_on: Date? = none,
  values: Map<Text, json.Tree>,
}

data Filed is Json { id: Text }

// Researchers see ids, and get matches in their order. One from `tx.new_id()` would tell them for
// good when a record was entered, and so which were entered together, and which are overdue and
// held.
fn new_id() -> Text { codec.hex(Random.bytes(16)) }

fn file(officer: Officer, request: Request, name: Name, new: NewRecord) -> Response {
  database.write(request, officer.caller, (state, tx) => {
    values = wire.read_values(new.values, error.found(state.forms.get(name)))
    filed_on = new.filed_on else time.date(tx.now)
    id = new_id()
    state.records.insert(id, Record {
      form: name,
      case: new.case,
      subject: new.subject,
      filed_on,
      values,
    })

    http.json_of(201, Filed { id })
  })
}

// `due_on` is left out while the step waits for its event.
data TimedStep { field: Text, event: Text, keep: Detail, due_on: Date? }

data RecordReply is Json {
  id: Text,
  form: Text,
  case: Text,
  subject: Text?,
  filed_on: Date,
  values: Map<Text, Known>,
  steps: List<TimedStep>,
  holds: List<Text>,
}

fn reply_for(state: State, id: Str, record: Record) -> RecordReply {
  form = state.form_of(record)
  events = state.events_of(record)
  steps = form.fields.flat_map(field => field.steps.map(step => TimedStep {
    field: field.name,
    event: step.event,
    keep: step.keep,
    due_on: schedule.due_on(step, events),
  }))

  RecordReply {
    id,
    form: record.form,
    case: record.case,
    subject: record.subject,
    filed_on: record.filed_on,
    values: wire.known_values(record.values, form),
    steps,
    holds: hold.holds_on(state.holds, id, record),
  }
}

fn show(_: Custodian, request: Request, id: Str) -> RecordReply {
  database.read(request, state => reply_for(state, id, error.found(state.records.get(id))))
}

data Records is Json { records: List<RecordReply>, next: Text? }

fn list_for_case(_: Custodian, request: Request, name: Name, paging: Paging) -> Records {
  database.read(request, state => {
    rows = state.records.all_with_key(it => it.case, name)
    page = rows.page(paging.after, paging.limit, (id, record) => reply_for(state, id, record))
    Records { records: page.items, next: page.next }
  })
}

fn list_for_subject(_: Custodian, request: Request, name: Name, paging: Paging) -> Records {
  database.read(request, state => {
    rows = state.records.all_with_key(it => it.subject, name)
    page = rows.page(paging.after, paging.limit, (id, record) => reply_for(state, id, record))
    Records { records: page.items, next: page.next }
  })
}

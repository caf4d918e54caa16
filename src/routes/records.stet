// Filing records, correcting them, and looking them up.
import codec
import error
import json { Json }
import time { Date }
import server/http { Request, Response }
import server/verbs { Verbs }
import /src/access { Custodian, Officer }
import /src/correction { Changes, Refusal }
import /src/daily
import /src/form { Form, Name }
import /src/hold
import /src/memory/room
import /src/record { Correction, CorrectionReason, Record }
import /src/repeat { Filing }
import /src/schedule
import /src/state { State, database }
import /src/value { Detail, exact }
import /src/wire { Known, Paging }

pub fn add_routes(edit router: http.Router<Text>) {
  // Without `sensitive`, an idempotency key would save a hash of the request, from which an exact
  // value could be guessed long after it had faded, and a correction's reply, values and all.
  router.with(http.Options { sensitive: true }, group => {
    // A filing with `once` may have to read every record in its case.
    group.with(http.Options { cpu: 30s }, slow => slow.write("POST /forms/:name/records", file))
    group.write("POST /records/:id/corrections", correct)
  })

  router.read("GET /records/:id", show)
  router.read("GET /records/:id/versions", list_versions)
  router.read("GET /cases/:name/records", list_for_case)
  router.read("GET /subjects/:name/records", list_for_subject)
}

data NewRecord is Json {
  case: Name,
  subject: Name? = none,
  filed_on: Date? = none,
  values: Map<Text, json.Tree>,
  once: Bool = false,
}

data Filed is Json { id: Text }

// It's like any other refusal, but names the record for an officer to look at.
data MayRepeat is Json {
  error: Text = "may_repeat",
  message: Text = "a record has lost the detail that would show whether this repeats it",
  id: Text,
}

// Researchers see ids, and get matches in their order. One from `tx.new_id()` would tell them for
// good when a record was entered, and so which were entered together, and which are overdue and
// held.
fn new_id() -> Text { codec.hex(Random.bytes(16)) }

fn file(officer: Officer, request: Request, name: Name, new: NewRecord) -> Response {
  room.write(request, officer, (state, tx) => {
    filing = Filing {
      form: name,
      case: new.case,
      subject: new.subject,
      filed_on: new.filed_on,
      values: wire.read_values(new.values, error.found(state.forms.get(name))),
    }

    if new.once {
      match repeat.find(state, filing) {
        :repeats(id) => {
          tx.rollback()  // Or its idempotency key would be saved, and a retry wouldn't get the id.
          return http.json_of(200, Filed { id })
        }
        :may_repeat(id) => {
          tx.rollback()
          return http.json(409, json.encode(MayRepeat { id }))
        }
        :new => {}
      }
    }

    id = new_id()
    state.records.insert(id, Record {
      form: name,
      case: new.case,
      subject: new.subject,
      filed_on: new.filed_on else time.date(tx.now),
      values: filing.values.map(original => exact(original)),
    })

    http.json_of(201, Filed { id })
  })
}

// A `subject` that's null is `some(none)`.
data NewVersion {
  version: Int,
  reason: CorrectionReason,
  values: Map<Text, json.Tree> = Map(),
  case: Name? = none,
  subject: Name?? = none,
  filed_on: Date? = none,
  withdrawn: Bool? = none,
}

NewVersion is Json { null_is_none = false }

fn NewVersion.names_a_change(self) -> Bool {
  not @values.is_empty()
    or @case is not none
    or @subject is not none
    or @filed_on is not none
    or @withdrawn is not none
}

fn conflict_for(refusal: Refusal) -> error.Error {
  match refusal {
    :stale => error.conflict("that isn't the record's present version", code: "stale")
    :held => error.conflict("a hold on the record doesn't allow this", code: "held")
    :erased => error.conflict("a field that's erased can't be corrected", code: "erased")
    :too_large =>
      error.conflict("it would have too many versions or too much text", code: "too_large")
  }
}

fn correct(officer: Officer, request: Request, id: Str, sent: NewVersion) -> Response {
  error.check(sent.names_a_change(), "a correction has to name something", code: "invalid")
  room.write(request, officer, (state, tx) => {
    daily.refuse_if_late(state, tx.now)
    record = error.found(state.records.get(id))
    form = state.form_of(record)
    changes = Changes {
      version: sent.version,
      values: wire.read_named_values(sent.values, form),
      case: sent.case,
      subject: sent.subject,
      filed_on: sent.filed_on,
      is_withdrawn: sent.withdrawn,
    }

    made_by = Correction { reason: sent.reason, by: tx.user_id, at: tx.now }
    new = correction.corrected(record, state.versions_of(id, record), form, changes, made_by)
    if correction.refusal(state.holds, id, record, changes, new) is some(refusal) {
      fail conflict_for(refusal)
    }

    reply = reply_for(state, id, new)
    state.history.add(id, record)
    state.records.put(id, new)
    http.json_of(200, reply)
  })
}

// `due_on` is left out while the step waits for its event.
data TimedStep { field: Text, event: Text, keep: Detail, due_on: Date? }

data RecordReply is Json {
  id: Text,
  form: Text,
  version: Int,
  case: Text,
  subject: Text?,
  filed_on: Date,
  withdrawn: Bool,
  values: Map<Text, Known>,
  steps: List<TimedStep>,
  holds: List<Text>,
}

fn reply_for(state: State, id: Str, record: Record) -> RecordReply {
  form = state.form_of(record)
  events = state.events_of(record)
  steps = form.fields.flat_map(field => field.steps.map(step => TimedStep {
    field: field.name,
    event: step.event,
    keep: step.keep,
    due_on: schedule.due_on(step, events),
  }))

  RecordReply {
    id,
    form: record.form,
    version: record.version,
    case: record.case,
    subject: record.subject,
    filed_on: record.filed_on,
    withdrawn: record.is_withdrawn,
    values: wire.known_values(record.values, form),
    steps,
    holds: hold.holds_on(state.holds, id, record),
  }
}

fn show(_: Custodian, request: Request, id: Str) -> RecordReply {
  database.read(request, state => reply_for(state, id, error.found(state.records.get(id))))
}

// The first version has no `reason`, `by` or `at`.
data VersionReply {
  version: Int,
  case: Text,
  subject: Text?,
  filed_on: Date,
  withdrawn: Bool,
  values: Map<Text, Known>,
  reason: CorrectionReason?,
  by: Text?,
  at: Moment?,
}

data Versions is Json { versions: List<VersionReply> }

fn version_reply(version: Record, form: Form) -> VersionReply {
  VersionReply {
    version: version.version,
    case: version.case,
    subject: version.subject,
    filed_on: version.filed_on,
    withdrawn: version.is_withdrawn,
    values: wire.known_values(version.values, form),
    reason: version.made_by?.reason,
    by: version.made_by?.by,
    at: version.made_by?.at,
  }
}

fn list_versions(_: Custodian, request: Request, id: Str) -> Versions {
  database.read(request, state => {
    record = error.found(state.records.get(id))
    form = state.form_of(record)
    Versions {
      versions: state.versions_of(id, record).map(version => version_reply(version, form)),
    }
  })
}

data Records is Json { records: List<RecordReply>, next: Text? }

fn list_for_case(_: Custodian, request: Request, name: Name, paging: Paging) -> Records {
  database.read(request, state => {
    rows = state.records.all_with_key(it => it.case, name)
    page = rows.page(paging.after, paging.limit, (id, record) => reply_for(state, id, record))
    Records { records: page.items, next: page.next }
  })
}

fn list_for_subject(_: Custodian, request: Request, name: Name, paging: Paging) -> Records {
  database.read(request, state => {
    rows = state.records.all_with_key(it => it.subject, name)
    page = rows.page(paging.after, paging.limit, (id, record) => reply_for(state, id, record))
    Records { records: page.items, next: page.next }
  })
}

// Runs generated histories on the server and on the plain model, and compares them after each
// action.
import json
import server/scenarios { Reply, TestClient, day, kill, move_clock, start, wait }
import ./model {
  Condition, Correction, Field, Filing, Form, Hold, Level, Model, Party, Record, Resent, Timing,
  days_after,
}
import ./scene { close_case, file_return, hire, place_hold, release_hold, sweep_now, with_server }

with scenarios

type DaysAgo = Int where -1 <= it <= 2

// How a filing that's sent again differs from the version that it's copied from.
type Difference = same | undated | day_before | case(Party) | subject(Party?) | field(Field, Filing)

data Resend { is_latest: Bool, is_first_version: Bool, difference: Difference }

type Action =
  | file(case: Party, subject: Party, filing: Filing)
  | correct(is_latest: Bool, correction: Correction)
  | resend(Resend)
  | close(Party, DaysAgo)
  | close_last_month(Party, DaysAgo)
  | reopen(Party)
  | set_step(Field, Level, Timing)
  | drop_step(Field, Level)
  | change_formula
  | hold_case(Party)
  | hold_subject(Party)
  | hold_latest_record
  | release_oldest
  | sweep
  | next_day
  | two_day_outage

// Even if each is an outage, the sessions last.
type Actions = List<Action> where it.size <= 14

data Staff { officer: TestClient, legal: TestClient }

fn first_form() -> Form {
  steps: List<((Field, Level), Timing)> = [
    ((:income, 1), Timing { event: :closed, days: 1 }),
    ((:income, 3), Timing { event: :closed, days: 2 }),
    ((:income, 4), Timing { event: :filed, days: 6 }),
    ((:costs, 2), Timing { event: :filed, days: 2 }),
    ((:born, 1), Timing { event: :closed, days: 0 }),
    ((:born, 2), Timing { event: :filed, days: 3 }),
    ((:town, 1), Timing { event: :filed, days: 1 }),
    ((:town, 2), Timing { event: :closed, days: 2 }),
    ((:town, 4), Timing { event: :closed, days: 5 }),
  ]

  Form { steps: Map.of_pairs(steps) }
}

// So that even a short history has something to lose.
const opening: List<Action> = [
  :file(:a, :b, Filing { income: 147, costs: -7, born: :leap_day, town: :zurich }),
  :file(:b, :b, Filing { income: 3, costs: none, born: :end_of_may, town: :zu }),
  :close(:a, 0),
]

fn close(edit archive: Model, officer: TestClient, case: Party, days_ago: Int) {
  on = days_after(archive.today, -days_ago)
  archive.closed[case] = on
  close_case(officer, case.name, "{on}")
}

fn hold(edit archive: Model, legal: TestClient, scope: Str, name: Str) {
  archive.holds.push(Hold { id: place_hold(legal, scope, name), scope, name })
}

fn resent(archive: Model, how: Resend) -> Resent {
  record = archive.records[if how.is_latest { archive.records.size - 1 } else { 0 }]
  version = if how.is_first_version { copy record.versions()[0] } else { copy record }
  var sent = Resent {
    case: record.case,
    subject: version.subject,
    filed_on: version.filed_on,
    filing: version.filing,
  }

  match how.difference {
    :same => {}
    :undated => sent.filed_on = none
    :day_before => sent.filed_on = days_after(version.filed_on, -1)
    :case(case) => sent.case = case
    :subject(subject) => sent.subject = subject
    :field(:income, other) => sent.filing.income = other.income
    :field(:costs, other) => sent.filing.costs = other.costs
    :field(:born, other) => sent.filing.born = other.born
    :field(:town, other) => sent.filing.town = other.town
  }

  sent
}

fn file_once(edit archive: Model, officer: TestClient, sent: Resent) {
  reply = officer.post("/forms/tax/records", sent.json())
  (status, id) = (reply.status(), reply.text_at("id"))

  // Whatever has faded, no new record is dropped, and no repeat is filed.
  if status == 200 { expect archive.repeated_by(sent).has(id) }
  if status == 201 { expect archive.repeated_by(sent).is_empty() }

  if archive.answer(sent) is some(answer) {
    expect (status, id) == answer
  } else {
    expect status == 201
    Resent { case, subject, filed_on, filing } = sent
    archive.records.push(Record {
      id,
      case,
      subject,
      filed_on: filed_on else archive.today,
      filing,
    })
  }
}

fn act(edit archive: Model, action: Action, staff: Staff) {
  Staff { officer, legal } = staff
  match action {
    :file(case, subject, filing) => {
      id = file_return(officer, case.name, filing.json(), subject.name)
      archive.records.push(Record { id, case, subject, filed_on: archive.today, filing })
    }
    :correct(is_latest, correction) => {
      at = if is_latest { archive.records.size - 1 } else { 0 }
      record = copy archive.records[at]
      body = correction.json(record.versions().size, archive.today)
      reply = officer.post("/records/{record.id}/corrections", body)
      if archive.correct(at, correction) is some(code) {
        expect reply.text_at("error") == code
      } else {
        expect reply.json_at("values") == values_json(archive.records[at], archive.form)
      }
    }
    :resend(how) => file_once(edit archive, officer, resent(archive, how))
    :close(case, days_ago) => close(edit archive, officer, case, days_ago)
    :close_last_month(case, days_ago) => close(edit archive, officer, case, 29 + days_ago)
    :reopen(case) => {
      expected = if archive.closed.swap_remove(case) is none { 404 } else { 204 }
      expect officer.delete("/cases/{case.name}/events/closed").status() == expected
    }
    :set_step(field, level, timing) => {
      archive.form.steps[(field, level)] = timing
      expect officer.put("/forms/tax", archive.form.json()).status() == 200
    }
    :drop_step(field, level) => {
      var revised = copy archive.form
      is_refused = revised.steps.swap_remove((field, level)) is not none
        and not revised.has_step_like(field, level)
      expect officer.put("/forms/tax", revised.json()).status()
        == if is_refused { 409 } else { 200 }
      if not is_refused { archive.form = revised }
    }
    :change_formula => {
      archive.form.adds_costs = not archive.form.adds_costs
      expect officer.put("/forms/tax", archive.form.json()).status() == 200
    }
    :hold_case(case) => hold(edit archive, legal, "case", case.name)
    :hold_subject(subject) => hold(edit archive, legal, "subject", subject.name)
    :hold_latest_record => if archive.records.last() is some(record) {
      hold(edit archive, legal, "record", record.id)
    }
    :release_oldest => if not archive.holds.is_empty() {
      release_hold(legal, archive.holds.remove(0).id)
    }
    :sweep => {
      held = affected(archive, 0).map(shown => not shown.holds.is_empty())
      report = sweep_now(officer)
      expect report.int_at("records_held") == held.count(is_held => is_held)
      expect report.int_at("records_faded") == held.count(is_held => not is_held)
      archive.sweep()
    }
    :next_day => {
      move_clock(day)
      wait(5s)
      archive.pass_day()
    }
    :two_day_outage => {
      kill()
      move_clock(day * 2)
      start([])
      for _ in 0..2 { archive.pass_day() }
    }
  }
}

fn values_json(record: Record, form: Form) -> Text {
  "\{" + model.names.map(name => "\"{name}\":{record.remains(form, name).json()}").join(",") + "}"
}

fn compare_search(archive: Model, client: TestClient, conditions: [Condition]) {
  body = `{"where":{` + conditions.map(condition => condition.json()).join(",") + `}}`
  (found, counts) = (client.post("/forms/tax/search", body), client.post("/forms/tax/count", body))
  for verdict in ["definite", "possible"] {
    matches = archive.records
      .filter(record => record.verdict(archive.form, conditions) is some(each) and each == verdict)
      .map(record => "\{\"id\":\"{record.id}\",\"values\":{values_json(record, archive.form)}}")
    expect found.json_at(verdict) == "[{matches.sorted().join(",")}]"
    expect counts.int_at(verdict) == matches.size
  }
}

// A record in a preview. `changes` and `earlier` are JSON.
data Affected { id: Text, case: Party, holds: List<Text>, changes: Text, earlier: Text }

fn changes_json(version: Record, later: Record, form: Form) -> Text {
  changes = model.names.filter_map(name => {
    (now, becomes) = (version.remains(form, name), later.remains(form, name))
    if now == becomes { return none }
    "\"{name}\":\{\"now\":{now.json()},\"becomes\":{becomes.json()}}"
  })

  "\{{changes.join(",")}}"
}

fn affected(archive: Model, days_ahead: Int) -> List<Affected> {
  var listed = List<Affected>()
  for at, later in archive.unheld_in(days_ahead) {
    record = archive.records[at]
    changes = changes_json(record, later, archive.form)
    var earlier = List<Text>()
    for n, version in record.earlier {
      its = changes_json(version, later.earlier[n], archive.form)
      if its != `{}` { earlier.push("\{\"version\":{n + 1},\"changes\":{its}}") }
    }

    if changes == `{}` and earlier.is_empty() { continue }
    holds = archive.holds_on(record).map(each => each.id).sorted()
    listed.push(Affected {
      id: record.id,
      case: record.case,
      holds,
      changes,
      earlier: "[{earlier.join(",")}]",
    })
  }

  listed.sorted_by(shown => shown.id[..])
}

fn compare_preview(archive: Model, preview: Reply, days_ahead: Int) {
  expected = affected(archive, days_ahead)
  expect preview.text_at("on") == "{days_after(archive.today, days_ahead)}"
  expect preview.int_at("records.size") == expected.size
  for at, shown in expected {
    expect preview.text_at("records.{at}.id") == shown.id
    expect preview.text_at("records.{at}.case") == shown.case.name
    expect json.decode<List<Text>>(preview.json_at("records.{at}.holds")).sorted() == shown.holds
    expect preview.json_at("records.{at}.changes") == shown.changes
    expect preview.json_at("records.{at}.earlier") == shown.earlier
  }
}

fn compare_versions(record: Record, form: Form, shown: Reply) {
  expect shown.int_at("versions.size") == record.versions().size
  for at, version in record.versions() {
    expect shown.int_at("versions.{at}.version") == at + 1
    expect shown.text_at("versions.{at}.case") == version.case.name
    expect shown.text_at("versions.{at}.filed_on") == "{version.filed_on}"
    expect shown.json_at("versions.{at}.withdrawn") == "{version.is_withdrawn}"
    expect shown.json_at("versions.{at}.values") == values_json(version, form)
    if version.subject is some(subject) {
      expect shown.text_at("versions.{at}.subject") == subject.name
    } else {
      expect not shown.json_at("versions.{at}").contains("subject")
    }
  }
}

fn compare(archive: Model, staff: Staff, asked: (Condition, Condition)) {
  // These come first, so that the rest would show it if they changed anything.
  compare_preview(archive, staff.legal.get("/preview"), 0)
  for ahead in [1, 4] {
    compare_preview(
      archive,
      staff.officer.get("/preview?on={days_after(archive.today, ahead)}"),
      ahead,
    )
  }

  for record in archive.records {
    expect staff.officer.get("/records/{record.id}").json_at("values")
      == values_json(record, archive.form)
    compare_versions(record, archive.form, staff.legal.get("/records/{record.id}/versions"))
  }

  compare_search(archive, staff.officer, [:income_between(5, 149)])
  compare_search(archive, staff.officer, [asked.0])
  if asked.0.field() != asked.1.field() {
    compare_search(archive, staff.officer, [asked.0, asked.1])
  }
}

fn run_history(actions: [Action], asked: (Condition, Condition)) {
  with_server(() => {
    staff = Staff { officer: hire(:officer), legal: hire(:legal) }
    var archive = Model { form: first_form() }
    expect staff.officer.put("/forms/tax", archive.form.json()).status() == 201
    for action in opening + actions {
      act(edit archive, action, staff)
      compare(archive, staff, asked)
    }
  })
}

test "the server agrees with a model that sweeps every day" (
  actions: Actions,
  asked: (Condition, Condition),
) {
  set_time_limit(5m)
  run_history(actions, asked)
}

type Revisions = List<(Field, Level, Timing)> where it.size <= 6

// In a history of any actions, a revised step seldom has the time to fall due.
test "it still agrees when steps are retimed and added between sweeps" (
  earlier: Revisions,
  later: Revisions,
  closed: DaysAgo,
  asked: (Condition, Condition),
) {
  set_time_limit(5m)
  var actions: List<Action> = [:close_last_month(:b, closed)]
  for revisions in [earlier, later] {
    actions += revisions.map(((field, level, timing)) => Action.set_step(field, level, timing))
    actions += [:sweep, :next_day, :two_day_outage]
  }

  run_history(actions, asked)
}

type Corrections = List<(Bool, Correction)> where it.size <= 3

// Nor does a correction often meet a hold, or a field that has faded.
test "it still agrees when records are corrected as they fade" (
  rounds: [Corrections; 3],
  held: Party,
  asked: (Condition, Condition),
) {
  set_time_limit(5m)
  between: List<List<Action>> = [
    [:next_day, :hold_case(held)],
    [:sweep, :release_oldest, :two_day_outage],
    [:two_day_outage, :next_day],
  ]

  var actions = List<Action>()
  for at, corrections in rounds {
    actions += corrections.map(((is_latest, correction)) => Action.correct(is_latest, correction))
    actions += between[at]
  }

  run_history(actions, asked)
}

type Resends = List<Resend> where it.size <= 3

// Nor does a filing that's sent again often meet an earlier version, or one that has faded.
test "it still agrees when filings are sent again as records fade" (
  rounds: [(Correction, Resends); 3],
  asked: (Condition, Condition),
) {
  set_time_limit(5m)
  var actions = List<Action>()
  for (correction, resends) in rounds {
    actions.push(:correct(false, correction))
    actions += resends.map(how => Action.resend(how))
    actions.push(:two_day_outage)
  }

  run_history(actions, asked)
}

// Generated histories are mostly too short for this.
test "it still agrees as records go through every step" {
  asked: (Condition, Condition) = each(
    (:net_from(100), :town_starts(:zu)),
    (:born_until(:first_of_may), :town_is(:zurs)),
    (:town_is(:zu), :born_on(:end_of_may)),
  )

  run_history(List.filled(7, Action.next_day), asked)
}

test "and when steps are put off, brought forward or added out of turn" {
  at_once = Timing { event: :filed, days: 0 }
  run_history(
    [
      :two_day_outage,
      :set_step(:income, 3, Timing { event: :filed, days: 6 }),  // One record has taken it.
      :set_step(:income, 2, at_once),
      :set_step(:costs, 1, at_once),
      :set_step(:town, 3, Timing { event: :closed, days: 4, waits_a_month: true }),
      :drop_step(:income, 1),
      :change_formula,
      :sweep,
      :close_last_month(:b, 2),  // That's 31 January, so the town's new step is due on 4 March.
      :set_step(:town, 4, Timing { event: :filed, days: 6 }),
      :sweep,
      :next_day,
    ],
    (:net_from(100), :town_is(:z)),
  )
}

test "and when every field is blanked and filled in again on each day" {
  fields = Set.of(Field.all)
  filing = Filing { income: 251, costs: 18, born: :first_of_may, town: :zurs }
  one_day: List<Action> = [
    :correct(false, Correction { fields }),
    :correct(false, Correction { fields, filing }),
    :next_day,
  ]
  run_history(List.filled(6, one_day).flat_map(actions => actions), (:net_from(100), :town_is(:z)))
}

// These tests break each rule in `State.rules` on purpose. The routes never do, so nothing else
// would notice if a rule were weakened or removed.
import ./form { Field, Name, Step }
import ./hold { Scope, Signature }
import ./schedule { Due }
import ./value { Detail }

const erase = Step { event: "filed", years: 1, keep: :nothing }

fn form_with(field: Str) -> Form {
  Form { fields: [Field { name: field, kind: :text, steps: [erase] }] }
}

fn record_of(year: time.Year, take value: Value) -> Record {
  Record {
    form: "f",
    case: "c",
    subject: "s",
    filed_on: Date { year, month: 1, day: 1 },
    values: [value],
  }
}

fn hold_on(take scope: Scope) -> Hold {
  Hold { scope, reason: "appeal", placed: Signature { by: "lee", at: Moment.epoch() } }
}

fn sweep_begun(ago: Duration, take stage: Stage = :erasing) -> Sweep {
  Sweep { by: none, started_at: Moment.epoch() - ago, stage }
}

// Returns the rule that this edit breaks as 1970 begins, or "". The record "due" is due to be
// erased, and "new" isn't. Each is a correction of `first`, if there is one. There's one hold, "h".
fn broken(
  role: Role,
  make_edit: fn(edit State),
  held: Scope = :case("other"),
  sweeps: List<Sweep> = [sweep_begun(0s)],
  first: Record? = none,
) -> Text {
  var before = State {}
  for at, sweep in sweeps { before.sweeps.put("{at}", sweep) }
  before.forms.put("f", form_with("a"))
  before.records.put("due", record_of(1960, :text("x")))
  before.records.put("new", record_of(1970, :text("x")))
  if first is some(version) {
    for id in before.records.all().keys() {
      before.history.add(id, version)
      _ = before.records.update(id, record => { record.version = 2 })
    }
  }

  before.holds.put("h", hold_on(held))
  var after = copy before, tx = saved_state.fake_tx("someone", Moment.epoch(), role.code)
  make_edit(edit after)
  saved_state.run_rules(before, after, edit tx)
  "{tx.broken_rule?.text() else return ""}"
}

fn erase_due(edit state: State) { state.records.put("due", record_of(1960, :erased)) }

test "a record under any hold loses nothing" {
  expect broken(:officer, erase_due) == ""
  scope: Scope = each(:record("due"), :case("c"), :subject("s"))
  expect broken(:officer, erase_due, held: scope).contains("under any hold")
}

test "a record only changes by the steps that are due" {
  expect broken(:officer, state => state.records.put("new", record_of(1970, :erased)))
    .contains("due")
  expect broken(:officer, state => state.records.put("due", record_of(1960, :text("y"))))
    .contains("due")
  expect broken(:officer, state => state.records.remove("due")) != ""
}

fn fade_first(edit state: State, id: Str, keep: Detail) {
  record = state.records.get(id) else panic("it's there")
  state.history.fade(id, record, [Due { kind: :text, keep }])
  if each(false, true) { state.history.rewrite((id, 1)) }
}

test "an earlier version only changes by the steps that are due, timed from the present one" {
  first = record_of(each(1960, 1970), :text("w"))
  expect broken(:officer, state => fade_first(edit state, "due", :nothing), first: first) == ""
  expect broken(:officer, state => fade_first(edit state, "new", :nothing), first: first)
    .contains("earlier version")
  expect broken(:officer, state => fade_first(edit state, "due", :prefix(1)), first: first)
    .contains("earlier version")

  held: Scope = each(:record("due"), :case("c"), :subject("s"))
  elsewhere = Record { ..first, case: "d", subject: none }
  expect broken(
    :officer,
    state => fade_first(edit state, "due", :nothing),
    held: held,
    first: elsewhere,
  ).contains("under any hold")
}

// Gives the record "due" another version, which differs by `change`.
fn correct(edit state: State, change: fn(edit Record)) {
  was = state.records.get("due") else panic("it's there")
  var new = Record { ..was, version: was.version + 1 }
  change(edit new)
  state.history.add("due", was)
  state.records.put("due", new)
}

fn correct_due(edit state: State) {
  correct(edit state, new => { new.values = [:text("y")] })
}

test "a correction only adds a version, whether or not the record is held" {
  held: Scope = each(:case("other"), :record("due"))
  expect broken(:officer, correct_due, held: held) == ""

  was = record_of(1960, :text("x"))
  next = Record { ..record_of(1960, :blank), version: 2 }
  (kept, new): (Record?, Record) = each(
    (none, next),
    (record_of(1960, :erased), next),
    (Record { ..was, case: "d" }, next),
    (was, Record { ..next, version: 3 }),
    (was, Record { ..next, form: "g" }),
    (was, was),
  )

  rule = broken(:officer, state => {
    if kept is some(version) { state.history.add("due", version) }
    state.records.put("due", new)
  }, held: held)

  expect rule.contains("version")
}

test "no correction frees a record from a hold" {
  (held, case, subject, is_freed): (Scope, Name, Name?, Bool) = each(
    (:case("c"), "d", "s", true),
    (:case("c"), "c", none, false),
    (:subject("s"), "c", none, true),
    (:subject("s"), "c", "t", true),
    (:subject("s"), "d", "s", false),
    (:record("due"), "d", none, false),
  )

  rule = broken(
    :officer,
    state => correct(edit state, new => { new = Record { ..new, case, subject } }),
    held: held,
  )
  expect rule == if is_freed { "no correction frees a record from a hold" } else { "" }
}

test "no held record is withdrawn" {
  held: Scope = each(:case("other"), :case("c"), :subject("s"), :record("due"))
  rule =
    broken(:officer, state => correct(edit state, new => { new.is_withdrawn = true }), held: held)
  expect rule == if held == :case("other") { "" } else { "no held record is withdrawn" }
}

test "no correction brings back detail that any version has lost" {
  expect broken(:officer, correct_due, first: record_of(1950, :erased)).contains("finer detail")
}

test "records and forms keep fitting each other" {
  misfit = Record { ..record_of(1970, :blank), values: [] }
  expect broken(:officer, state => state.records.put("third", misfit)).contains("fits its form")
  expect broken(:officer, state => state.forms.put("f", form_with("b")))
    .contains("keeps its fields")
  expect broken(:officer, state => state.forms.remove("f")).contains("never removed")
}

test "forms, events and corrections wait once a whole day has had no sweep, and holds don't" {
  (sweeps, is_late): (List<Sweep>, Bool) = each(
    ([], true),
    ([sweep_begun(24h)], false),
    ([sweep_begun(24h + 1s)], true),
    ([sweep_begun(48h), sweep_begun(24h, :finished(Moment.epoch()))], false),
    ([sweep_begun(48h, :finished(Moment.epoch()))], true),
    ([sweep_begun(24h), sweep_begun(0s, :fading("due"))], false),
    ([sweep_begun(48h), sweep_begun(0s, :fading("due"))], true),
  )

  expected = if is_late { "no form or event changes while a sweep is late" } else { "" }
  expect broken(:officer, state => state.forms.put("g", form_with("a")), sweeps: sweeps) == expected
  expect broken(:officer, state => state.cases.put("c", Case {}), sweeps: sweeps) == expected
  expect broken(:legal, state => state.holds.put("i", hold_on(:case("c"))), sweeps: sweeps) == ""
  expect broken(:officer, correct_due, sweeps: sweeps)
    == if is_late { "no record is corrected while a sweep is late" } else { "" }
}

test "each table is only changed by its role" {
  role = each(Role.all)
  expect (broken(role, state => state.forms.put("g", form_with("a"))) == "") == (role == :officer)
  expect (broken(role, state => state.records.put("third", record_of(1970, :blank))) == "")
    == (role == :officer)
  expect (broken(role, correct_due) == "") == (role == :officer)
  expect (broken(role, state => state.cases.put("c", Case {})) == "") == (role == :officer)
  expect (broken(role, state => state.holds.put("i", hold_on(:case("c")))) == "")
    == (role == :legal)
}

test "the only change to a hold is its release" {
  signature = Signature { by: "lee", at: Moment.epoch() }
  expect broken(:legal, state => state.holds.put("h", Hold {
    ..hold_on(:case("other")),
    released: signature,
  })) == ""

  expect broken(:legal, state => state.holds.put("h", hold_on(:case("c")))).contains("its release")
  expect broken(:legal, state => state.holds.remove("h")).contains("its release")
}

test "a release can't be undone or signed again" {
  signature = Signature { by: "lee", at: Moment.epoch() }
  var before = State {}
  before.holds.put("h", Hold { ..hold_on(:case("c")), released: signature })
  var after = copy before, tx = saved_state.fake_tx("kim", Moment.epoch(), Role.legal.code)
  released: Signature? = each(none, Signature { ..signature, by: "kim" })
  after.holds.put("h", Hold { ..hold_on(:case("c")), released })
  saved_state.run_rules(before, after, edit tx)
  expect tx.broken_rule is some(rule) and "{rule.text()}".contains("its release")
}

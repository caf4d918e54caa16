import sim
import tasks
import server/scenarios {
  Reply, TestClient, checkpoint, count_files_containing, kill, set_disk_fault, start,
}
import ./scene {
  ann, close_case, correct, count, hire, open_archive, place_hold, sweep_now, tax_return,
  with_server,
}

with scenarios

// A filing's members, without braces around them.
const quince = """
  "case":"c1","subject":"t1","filed_on":"2026-04-05",
  "values":\{"income":52340,"employer":"Quince Farm"}
  """

const undated = quince.replace(`"filed_on":"2026-04-05",`, "")

fn send(client: TestClient, filing: Str, form: Str = "tax") -> Reply {
  client.post("/forms/{form}/records", "\{{filing}}")
}

fn send_once(client: TestClient, filing: Str, form: Str = "tax") -> Reply {
  send(client, "{filing},\"once\":true", form)
}

// The id in a 201.
fn filed(reply: Reply) -> Text {
  expect reply.status() == 201
  reply.text_at("id")
}

// The id in a 200.
fn repeated(reply: Reply) -> Text {
  expect reply.status() == 200
  reply.text_at("id")
}

// The id in a 409.
fn doubted(reply: Reply) -> Text {
  expect reply.status() == 409 and reply.text_at("error") == "may_repeat"
  reply.text_at("id")
}

// The scene is given an officer, and the id of `quince`, which they filed without `once`.
fn with_record(scene: fn(TestClient, Text)) {
  with_server(() => {
    officer = open_archive()
    scene(officer, filed(send(officer, quince)))
  })
}

test "a repeat gets the record's id, even after a restart, and isn't filed" {
  with_record((officer, id) => {
    expect repeated(send_once(officer, quince)) == id
    kill()
    start([])
    expect repeated(send_once(officer, quince)) == id
    expect repeated(send_once(officer, undated)) == id
    expect count(officer) == (1, 0)
  })
}

test "a filing that differs in any one way is filed, and only once" {
  with_record((officer, _) => {
    expect officer.put("/forms/other", tax_return).status() == 201
    others: List<(Text, Text)> = [
      (quince.replace("52340", "52341"), "tax"),
      (quince.replace(`"income"`, `"deductions":0,"income"`), "tax"),
      (quince.replace("Quince Farm", "quince farm"), "tax"),
      (quince.replace(`"subject":"t1",`, ""), "tax"),
      (quince.replace("c1", "c2"), "tax"),
      (quince.replace("2026-04-05", "2026-04-06"), "tax"),
      (quince, "other"),
    ]

    ids = others.map(((filing, form)) => filed(send_once(officer, filing, form)))
    expect others.map(((filing, form)) => repeated(send_once(officer, filing, form))) == ids
  })
}

test "alike records are filed without once, and the lowest of their ids is named" {
  with_record((officer, id) => {
    ids = [id, filed(send(officer, quince)), filed(send(officer, quince + `,"once":false`))]
    expect repeated(send_once(officer, quince)) == ids.min()
  })
}

test "a filing may repeat any one version, but not a mix of them" {
  with_record((officer, id) => {
    expect correct(officer, id, 1, `"values":{"income":48000}`).status() == 200
    expect correct(officer, id, 2, `"values":{"employer":"Medlar Mill"}`).status() == 200
    expect repeated(send_once(officer, quince)) == id
    expect repeated(send_once(officer, quince.replace("52340", "48000"))) == id
    expect officer.get("/records/{id}").int_at("version") == 3
    expect send_once(officer, quince.replace("Quince Farm", "Medlar Mill")).status() == 201
  })
}

test "the subject and the date have to be that same version's too" {
  with_record((officer, id) => {
    expect correct(officer, id, 1, `"subject":"t2","filed_on":"2026-05-01"`).status() == 200
    expect repeated(send_once(officer, quince)) == id
    expect repeated(send_once(officer, undated.replace("t1", "t2"))) == id
    expect send_once(officer, quince.replace("t1", "t2")).status() == 201
    expect send_once(officer, quince.replace("2026-04-05", "2026-05-01")).status() == 201
  })
}

test "in a case of many subjects, a record is found by any that it has had, but in no other case" {
  with_record((officer, id) => {
    for n in 2..9 { _ = filed(send(officer, quince.replace("t1", "t{n}"))) }
    elsewhere = filed(send(officer, quince.replace("c1", "c2").replace("t1", "t0")))
    expect repeated(send_once(officer, quince)) == id
    expect filed(send_once(officer, quince.replace("t1", "t0"))) != elsewhere

    expect correct(officer, id, 1, each(`"subject":"t9"`, `"subject":null`)).status() == 200
    var ids: List<Text> = [id]
    for _ in 0..4 {
      expect repeated(send_once(officer, quince)) == ids.min()
      ids.push(filed(send(officer, quince)))
    }
  })
}

test "a record that's withdrawn and held is still repeated, and stays withdrawn" {
  with_record((officer, id) => {
    expect correct(officer, id, 1, `"withdrawn":true`).status() == 200
    _ = place_hold(hire(:legal), "case", "c1")
    expect repeated(send_once(officer, quince)) == id
    expect officer.get("/records/{id}").json_at("withdrawn") == "true"
    expect count(officer) == (0, 0)
  })
}

test "only a record's present case counts" {
  with_record((officer, id) => {
    expect correct(officer, id, 1, `"case":"c2"`).status() == 200
    expect repeated(send_once(officer, quince.replace("c1", "c2"))) == id
    expect send_once(officer, quince).status() == 201
  })
}

test "of twenty copies that are sent at the same moment, one is filed" {
  with_record((officer, _) => {
    replies = simulate(
      only: [],
      () => tasks.map_index(20, _ => send_once(officer, quince.replace("c1", "c3"))),
    )

    expect replies.map(reply => reply.status()).sorted() == List.filled(19, 200) + [201]
    expect Set.of(replies.map(reply => reply.text_at("id"))).size == 1
    expect count(officer) == (2, 0)
  })
}

test "the input and the role are checked first" {
  with_record((officer, _) => {
    for once in [`"yes"`, "1", "null"] {
      expect send(officer, "{quince},\"once\":{once}").status() == 400
    }

    expect send_once(officer, quince.replace(`"income"`, `"salary":1,"income"`)).status() == 400
    expect send_once(hire(:legal), quince).status() == 403
    expect send_once(hire(:researcher), quince).status() == 403
  })
}

test "a repeat saves nothing, not even its idempotency key" {
  with_record((officer, id) => {
    keyed = officer.with_header("idempotency-key", "k")
    set_disk_fault(each(:ok, :full), optional: true)  // Nothing should run into it.
    for _ in 0..2 { expect repeated(send_once(keyed, quince)) == id }

    set_disk_fault(:ok)
    expect send_once(keyed, quince.replace("c1", "c2")).status() == 201
    expect send_once(keyed, quince.replace("c1", "c2")).text_at("error") == "already_done"
  })
}

// Turns the incomes in "c1" into bands.
fn fade(officer: TestClient) {
  close_case(officer, "c1", "2026-01-01")
  _ = sweep_now(officer)
}

test "a filing that a faded record may have come from is refused, and any other is filed" {
  with_record((officer, id) => {
    fade(officer)
    for income in ["52340", "52341", "50000", "59999"] {
      expect doubted(send_once(officer, quince.replace("52340", income))) == id
    }

    expect doubted(send_once(officer, undated)) == id
    expect count(officer) == (1, 0)

    for (was, other) in [
      ("52340", "49999"),
      ("52340", "60000"),
      ("52340", "null"),
      ("Quince", "Medlar"),
      ("t1", "t2"),
      ("04-05", "04-06"),
    ] {
      expect send_once(officer, quince.replace(was, other)).status() == 201
    }

    expect send(officer, quince).status() == 201
  })
}

test "that goes for years, prefixes and erased fields too, and none of its values is saved" {
  with_server(() => {
    officer = open_archive()
    start = `"case":"c1","filed_on":"2010-01-01","values":`
    id = filed(send(officer, start + ann))
    close_case(officer, "c1", "2026-01-01")
    _ = sweep_now(officer)

    since = checkpoint()
    for (was, other) in [("05-17", "01-01"), ("05-17", "12-31"), ("SW1A 2AA", "SW1")] {
      values = ann.replace(was, other)
      expect doubted(send_once(officer.with_header("idempotency-key", "k"), start + values)) == id
    }

    expect count_files_containing("2AA") == 0 and since.places_reached("2AA").is_empty()
    for (was, other) in [("1980-05-17", "1979-12-31"), ("SW1A 2AA", "SW"), ("SW1A", "SW2A")] {
      expect send_once(officer, start + ann.replace(was, other)).status() == 201
    }

    close_case(officer, "c1", "2020-01-01")
    _ = sweep_now(officer)
    expect send_once(officer, start + `{"deductions":1200,"born":"1980-02-02"}`).status() == 409
    expect send_once(officer, start + ann.replace("1200", "1201")).status() == 201
  })
}

test "a record that has lost nothing is surely repeated, however old it is" {
  with_record((officer, id) => {
    no_income = quince.replace("52340", "null")
    blank = filed(send(officer, no_income))
    _ = place_hold(hire(:legal), "record", id)
    fade(officer)
    expect repeated(send_once(officer, quince)) == id
    expect repeated(send_once(officer, no_income)) == blank
    expect send_once(officer, quince.replace("52340", "52341")).status() == 201
  })
}

test "an earlier version that has faded may be repeated, and so may a value that was cut" {
  with_record((officer, id) => {
    fade(officer)
    expect correct(officer, id, 1, `"values":{"income":48000}`).status() == 200
    expect doubted(send_once(officer, quince)) == id
    expect doubted(send_once(officer, quince.replace("52340", "48000"))) == id

    expect correct(officer, id, 2, `"values":{"income":null},"withdrawn":true`).status() == 200
    expect repeated(send_once(officer, quince.replace("52340", "null"))) == id
    expect doubted(send_once(officer, quince)) == id
  })
}

test "the lowest id that may be repeated is named, until some record surely is" {
  with_record((officer, id) => {
    faded = [id] + List.filled_by(9, _ => filed(send(officer, quince)))
    fade(officer)
    expect doubted(send_once(officer, quince)) == faded.min()

    whole = filed(send(officer, quince))
    expect faded.any(each => each < whole) and repeated(send_once(officer, quince)) == whole
  })
}

// Another subject's record, in one of its versions.
data Other { subject: u8?, is_in_the_case: Bool }

type Versions = List<Other> where 1 <= it.size <= 20

fn version(case: Name, subject: Name?, number: Int) -> Record {
  filed_on = Date { year: 2020, month: 1, day: 1 }
  Record { form: "f", case, subject, filed_on, values: [exact(:number(5))], version: number }
}

fn add_other(edit state: State, id: Str, versions: Versions) {
  for at, other in versions {
    subject: Name? = if other.subject is some(n) { Name.of("t{n}") } else { none }
    if state.records.get(id) is some(replaced) { state.history.add(id, replaced) }
    state.records.put(id, version(if other.is_in_the_case { "c" } else { "d" }, subject, at + 1))
  }
}

// Reading a version allocates, so this shows how many were read.
fn cost_to_find(state: State, filing: Filing) -> Int {
  sim.bytes_allocated(() => { _ = find(state, filing) })
}

test "other subjects' records and corrections add nothing to the search for a repeat" (
  others: List<Versions>,
) {
  var state = State {}
  state.history.add("mine", version("c", "former", 1))
  state.records.put("mine", version("c", "present", 2))
  for n in 0..3 {
    add_other(edit state, "first{n}", [Other { subject: 0, is_in_the_case: true }])
  }

  subject: Name = each("present", "former", "new")
  filing = Filing { form: "f", case: "c", subject, filed_on: none, values: [:number(5)] }
  cost = cost_to_find(state, filing)
  for n, versions in others { add_other(edit state, "other{n}", versions) }

  expect find(state, filing) == if subject == "new" { Found.new } else { :repeats("mine") }
  expect cost_to_find(state, filing) <= 2 * cost
}

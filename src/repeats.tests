// Tests of filings with `once`. The numbered ones are the owner's cases.
import tasks
import server/scenarios { Reply, TestClient, kill, set_disk_fault, start }
import ./scene { correct, hire, place_hold, with_server }

with scenarios

const tax = """
  \{"fields": [
    \{"name": "income", "kind": "number", "steps": [
      \{"event": "closed", "years": 2, "keep": \{"band": 10000}}]},
    \{"name": "deductions", "kind": "number"},
    \{"name": "address", "kind": "text"}]}
  """

// A filing's members, without braces around them.
const quince = """
  "case":"c1","subject":"t1","filed_on":"2026-04-05",
  "values":\{"income":52340,"address":"12 Quince Lane"}
  """

const undated = quince.replace(`"filed_on":"2026-04-05",`, "")

fn send(client: TestClient, filing: Str, form: Str = "tax") -> Reply {
  client.post("/forms/{form}/records", "\{{filing}}")
}

fn send_once(client: TestClient, filing: Str, form: Str = "tax") -> Reply {
  send(client, "{filing},\"once\":true", form)
}

// The id in a 201.
fn filed(reply: Reply) -> Text {
  expect reply.status() == 201
  reply.text_at("id")
}

// The id in a 200.
fn repeated(reply: Reply) -> Text {
  expect reply.status() == 200
  reply.text_at("id")
}

// How many records are definite matches for no conditions, and how many are possible ones.
fn count(client: TestClient) -> (Int, Int) {
  reply = client.post("/forms/tax/count", `{}`)
  (reply.int_at("definite"), reply.int_at("possible"))
}

// The scene is given an officer, and the id of `quince`, which they filed without `once`.
fn with_record(scene: fn(TestClient, Text)) {
  with_server(() => {
    officer = hire(:officer)
    expect officer.put("/forms/tax", tax).status() == 201
    scene(officer, filed(send(officer, quince)))
  })
}

test "1: a repeat gets the record's id, even after a restart, and isn't filed" {
  with_record((officer, id) => {
    expect repeated(send_once(officer, quince)) == id
    kill()
    start([])
    expect repeated(send_once(officer, quince)) == id
    expect repeated(send_once(officer, undated)) == id
    expect count(officer) == (1, 0)
  })
}

test "2: a filing that differs in any one way is filed, and only once" {
  with_record((officer, _) => {
    expect officer.put("/forms/other", tax).status() == 201
    others: List<(Text, Text)> = [
      (quince.replace("52340", "52341"), "tax"),
      (quince.replace(`"income"`, `"deductions":0,"income"`), "tax"),
      (quince.replace("Quince Lane", "quince lane"), "tax"),
      (quince.replace(`"subject":"t1",`, ""), "tax"),
      (quince.replace("c1", "c2"), "tax"),
      (quince.replace("2026-04-05", "2026-04-06"), "tax"),
      (quince, "other"),
    ]

    ids = others.map(((filing, form)) => filed(send_once(officer, filing, form)))
    expect others.map(((filing, form)) => repeated(send_once(officer, filing, form))) == ids
  })
}

test "3: alike records are filed without once, and the lowest of their ids is named" {
  with_record((officer, id) => {
    ids = [id, filed(send(officer, quince)), filed(send(officer, quince + `,"once":false`))]
    expect repeated(send_once(officer, quince)) == ids.min()
  })
}

test "4: a filing may repeat any one version, but not a mix of them" {
  with_record((officer, id) => {
    expect correct(officer, id, 1, `"values":{"income":48000}`).status() == 200
    expect correct(officer, id, 2, `"values":{"address":"98 Medlar Road"}`).status() == 200
    expect repeated(send_once(officer, quince)) == id
    expect repeated(send_once(officer, quince.replace("52340", "48000"))) == id
    expect officer.get("/records/{id}").int_at("version") == 3
    expect send_once(officer, quince.replace("12 Quince Lane", "98 Medlar Road")).status() == 201
  })
}

test "the subject and the date have to be that same version's too" {
  with_record((officer, id) => {
    expect correct(officer, id, 1, `"subject":"t2","filed_on":"2026-05-01"`).status() == 200
    expect repeated(send_once(officer, quince)) == id
    expect repeated(send_once(officer, undated.replace("t1", "t2"))) == id
    expect send_once(officer, quince.replace("t1", "t2")).status() == 201
    expect send_once(officer, quince.replace("2026-04-05", "2026-05-01")).status() == 201
  })
}

test "5: a record that's withdrawn and held is still repeated, and stays withdrawn" {
  with_record((officer, id) => {
    expect correct(officer, id, 1, `"withdrawn":true`).status() == 200
    _ = place_hold(hire(:legal), "case", "c1")
    expect repeated(send_once(officer, quince)) == id
    expect officer.get("/records/{id}").json_at("withdrawn") == "true"
    expect count(officer) == (0, 0)
  })
}

test "6: only a record's present case counts" {
  with_record((officer, id) => {
    expect correct(officer, id, 1, `"case":"c2"`).status() == 200
    expect repeated(send_once(officer, quince.replace("c1", "c2"))) == id
    expect send_once(officer, quince).status() == 201
  })
}

test "7: of twenty copies that are sent at the same moment, one is filed" {
  with_record((officer, _) => {
    replies = simulate(
      only: [],
      () => tasks.map_index(20, _ => send_once(officer, quince.replace("c1", "c3"))),
    )

    expect replies.map(reply => reply.status()).sorted() == List.filled(19, 200) + [201]
    expect Set.of(replies.map(reply => reply.text_at("id"))).size == 1
    expect count(officer) == (2, 0)
  })
}

test "8: the input and the role are checked first" {
  with_record((officer, _) => {
    for once in [`"yes"`, "1", "null"] {
      expect send(officer, "{quince},\"once\":{once}").status() == 400
    }

    expect send_once(officer, quince.replace(`"income"`, `"salary":1,"income"`)).status() == 400
    expect send_once(hire(:legal), quince).status() == 403
    expect send_once(hire(:researcher), quince).status() == 403
  })
}

test "a repeat saves nothing, not even its idempotency key" {
  with_record((officer, id) => {
    keyed = officer.with_header("idempotency-key", "k")
    set_disk_fault(each(:ok, :full), optional: true)  // Nothing should run into it.
    for _ in 0..2 { expect repeated(send_once(keyed, quince)) == id }

    set_disk_fault(:ok)
    expect send_once(keyed, quince.replace("c1", "c2")).status() == 201
    expect send_once(keyed, quince.replace("c1", "c2")).text_at("error") == "already_done"
  })
}

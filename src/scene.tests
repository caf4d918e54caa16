// Helpers for the tests that run the real server on a simulated network, disk and clock.
import json
import server/scenarios { Reply, TestClient, anonymous, as_user, becomes_true }
import ./access { Role }
import ./main

// The scene begins on 2027-03-01, just after 09:00 UTC.
pub fn with_server(scene: fn()) {
  scenarios.run(main.main, settings: ["ADMIN_NAME=root", "ADMIN_PASSWORD=root password"], scene)
}

pub fn signed_in(name: Str) -> TestClient {
  as_user(name)
    .with_login(anonymous().post("/login", "name={name}&password={name}+password", :form))
}

// Adds someone, and logs them in.
pub fn hire_named(name: Str, role: Role) -> TestClient {
  user = json.object().put("name", name).put("password", "{name} password").put("role", role)
  expect signed_in("root").post("/users", user.finish()).status() == 201
  signed_in(name)
}

pub fn hire(role: Role) -> TestClient { hire_named(role.name, role) }

pub const tax_return = """
  \{"fields": [
    \{"name": "income", "kind": "number", "steps": [
      \{"event": "closed", "years": 1, "keep": \{"band": 10000}},
      \{"event": "closed", "years": 5, "keep": "nothing"}]},
    \{"name": "deductions", "kind": "number"},
    \{"name": "born", "kind": "date", "steps": [
      \{"event": "filed", "years": 10, "keep": "year"}]},
    \{"name": "postcode", "kind": "text", "steps": [
      \{"event": "closed", "years": 1, "keep": \{"prefix": 3}},
      \{"event": "closed", "years": 5, "keep": "nothing"}]},
    \{"name": "employer", "kind": "text"}],
   "computed": [\{"name": "taxable", "add": ["income"], "subtract": ["deductions"]}]}
  """

pub const ann = `{"income":52340,"deductions":1200,"born":"1980-05-17","postcode":"SW1A 2AA"}`

// Hires an officer, who defines the form "tax".
pub fn open_archive() -> TestClient {
  officer = hire(:officer)
  expect officer.put("/forms/tax", tax_return).status() == 201
  officer
}

pub fn new_record(case: Str, values: Str, subject: Str = "t1") -> Text {
  `{"case":"` + case + `","subject":"` + subject + `","values":` + values + `}`
}

// Files a "tax" record, and returns its id.
pub fn file_return(officer: TestClient, case: Str, values: Str, subject: Str = "t1") -> Text {
  officer.post("/forms/tax/records", new_record(case, values, subject)).text_at("id")
}

// `changes` has the body's other members, without braces around them.
pub fn correct(officer: TestClient, id: Str, version: Int, changes: Str) -> Reply {
  officer.post(
    "/records/{id}/corrections",
    "\{\"version\":{version},\"reason\":\"mistake\",{changes}}",
  )
}

pub fn close_case(officer: TestClient, case: Str, on: Str) {
  date = json.object().put("on", on).finish()
  expect officer.put("/cases/{case}/events/closed", date).status() == 200
}

// The case "open" has no events, "old" closed three years ago, and "ancient" eleven.
pub fn with_aged_cases(scene: fn(TestClient)) {
  with_server(() => {
    officer = open_archive()
    close_case(officer, "old", "2024-03-01")
    close_case(officer, "ancient", "2016-03-01")
    scene(officer)
  })
}

// The scene is given an officer, and the id of a record in "c1" that no sweep has reached. Here an
// income becomes a band after two years, so its own has been due since 2022-06-30.
pub fn with_overdue_return(scene: fn(TestClient, Text)) {
  with_server(() => {
    officer = hire(:officer)
    form = tax_return.replace(`"years": 1,`, `"years": 2,`).replace(`"years": 5,`, `"years": 50,`)
    expect officer.put("/forms/tax", form).status() == 201
    close_case(officer, "c1", "2020-06-30")
    scene(officer, file_return(officer, "c1", `{"income":52340,"deductions":1200}`))
  })
}

// `scope` is "record", "case" or "subject".
pub fn new_hold(scope: Str, name: Str) -> Text {
  json.object().object("scope", json.object().put(scope, name)).put("reason", "appeal").finish()
}

// Returns the hold's id.
pub fn place_hold(legal: TestClient, scope: Str, name: Str) -> Text {
  legal.post("/holds", new_hold(scope, name)).text_at("id")
}

pub fn release_hold(legal: TestClient, id: Str) {
  expect legal.post("/holds/{id}/release", "").status() == 200
}

// Sweeps, and returns the sweep's report once it has finished.
pub fn sweep_now(officer: TestClient) -> Reply {
  path = "/sweeps/{officer.post("/sweeps", "").text_at("id")}"
  expect becomes_true(1m, () => officer.get(path).contains("finished_at"))
  officer.get(path)
}

// What remains of one field, as JSON.
pub fn remains(client: TestClient, id: Str, field: Str) -> Text {
  client.get("/records/{id}").json_at("values.{field}")
}

// What remains of one field in each version, as JSON.
pub fn remains_by_version(client: TestClient, id: Str, field: Str) -> List<Text> {
  reply = client.get("/records/{id}/versions")
  List.filled_by(reply.int_at("versions.size"), at => reply.json_at("versions.{at}.values.{field}"))
}

// `conditions` is JSON. Returns how many matches are definite, and how many are possible.
pub fn count(client: TestClient, conditions: Str = `{}`) -> (Int, Int) {
  reply = client.post("/forms/tax/count", `{"where":` + conditions + `}`)
  (reply.int_at("definite"), reply.int_at("possible"))
}

pub fn exact_json(number: Int) -> Text {
  json.object().put("state", "exact").put("value", number).finish()
}

pub fn range_json(from: Int, to: Int) -> Text {
  json.object().put("state", "range").put("from", from).put("to", to).finish()
}

pub const exact_income = `{"state":"exact","value":52340}`
pub const banded_income = `{"state":"range","from":50000,"to":59999}`
pub const erased = `{"state":"erased"}`

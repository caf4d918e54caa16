import json
import tasks
import server/scenarios {
  TestClient, becomes_true, count_files_containing, power_loss, set_disk_fault, start, wait,
}
import ./scene {
  ann, banded_income, correct, exact_income, file_return, hire, hire_named, place_hold,
  remains_by_version, signed_in, sweep_now, with_aged_cases, with_server,
}

with scenarios

test "the history has all that each version said, and who made it, even after a crash" {
  with_server(() => {
    (officer, other) = (hire(:officer), hire_named("other", :officer))
    expect officer.put("/forms/tax", `{"fields":[{"name":"a","kind":"number"}]}`).status() == 201
    id = file_return(officer, "c1", `{"a":1}`)
    expect correct(officer, id, 1, `"subject":null,"filed_on":"2020-01-02","withdrawn":true`)
        .status()
      == 200
    wait(1h)
    amended = `{"version":2,"reason":"amended","case":"c2","values":{"a":null}}`
    expect other.post("/records/{id}/corrections", amended).status() == 200

    power_loss()
    start([])
    (shown, users) = (officer.get("/records/{id}/versions"), signed_in("root").get("/users"))
    (first_at, second_at) = (shown.text_at("versions.1.at"), shown.text_at("versions.2.at"))
    expect first_at.starts_with("2027-03-01T09:") and second_at.starts_with("2027-03-01T10:")

    versions = shown.json_at("versions")
      .replace(users.text_at("users.1.id"), "officer")
      .replace(users.text_at("users.2.id"), "other")
      .replace(first_at, "9")
      .replace(second_at, "10")
    expect versions
      == `[{"version":1,"case":"c1","subject":"t1","filed_on":"2027-03-01","withdrawn":false,`
        + `"values":{"a":{"state":"exact","value":1}}},`
        + `{"version":2,"case":"c1","filed_on":"2020-01-02","withdrawn":true,`
        + `"values":{"a":{"state":"exact","value":1}},"reason":"mistake","by":"officer","at":"9"},`
        + `{"version":3,"case":"c2","filed_on":"2020-01-02","withdrawn":true,`
        + `"values":{"a":{"state":"blank"}},"reason":"amended","by":"other","at":"10"}]`
    expect officer.get("/records/other/versions").status() == 404
  })
}

// Its 20 versions take a sweep several changes to rewrite. Returns its id.
fn file_the_largest(officer: TestClient) -> Text {
  postcode = json.object().put("postcode", "SW1A 2AA".pad_end(100_000)).finish()
  id = file_return(officer, "old", postcode)
  for version in 1..=19 { _ = correct(officer, id, version, `"subject":"t1"`) }
  id
}

test "all versions fade at one moment, whatever comes while a sweep is rewriting them" {
  set_time_limit(120s)
  with_aged_cases(officer => {
    (id, legal) = (file_the_largest(officer), hire(:legal))
    set_disk_fault(:slow(100ms))
    path = "/sweeps/{officer.post("/sweeps", "").text_at("id")}"
    while officer.get(path).int_at("records_faded") == 0 { wait(10ms) }

    prefixes = List<Text>.filled(20, `{"state":"prefix","starts_with":"SW1"}`)
    expect remains_by_version(legal, id, "postcode") == prefixes
    if each(false, true) {
      _ = place_hold(legal, "record", id)
    } else {
      expect officer.delete("/cases/old/events/closed").status() == 204
    }

    expect not officer.get(path).contains("finished_at")
    if each(false, true) {
      power_loss()
      start([])
    }

    expect becomes_true(1m, () => officer.get(path).contains("finished_at"))
    expect officer.get(path).int_at("records_faded") == 1
    expect remains_by_version(legal, id, "postcode") == prefixes
      and count_files_containing("A 2AA") == 0
  })
}

test "whatever fails, a sweep that has begun erases its detail from every version" {
  set_time_limit(120s)
  with_aged_cases(officer => {
    id = file_return(officer, "open", ann)
    _ = correct(officer, id, 1, `"case":"old"`)
    begun = simulate(() => {
      reply = officer.post("/sweeps", "")
      wait(1s)
      reply
    })

    expect becomes_true(5m, () => officer.get("/sweeps?limit=1").contains("finished_at"))
    has_faded = count_files_containing("A 2AA") == 0
    expect has_faded or begun.end is not :status(202)
    expect remains_by_version(officer, id, "income")
      == List<Text>.filled(2, if has_faded { banded_income } else { exact_income })
  })
}

test "a correction that races with a sweep leaves no version with detail that another has lost" {
  with_aged_cases(officer => {
    id = file_return(officer, "old", `{"income":52340}`)
    _ = correct(officer, id, 1, `"subject":"t2"`)
    (report, _) = simulate(
      only: [],
      () => tasks.all(
        () => sweep_now(officer),
        () => correct(officer, id, 2, `"case":"open","values":{"income":52340}`),
      ),
    )

    has_faded = report.int_at("records_faded") == 1
    expect remains_by_version(officer, id, "income")
      == List<Text>.filled(3, if has_faded { banded_income } else { exact_income })
  })
}

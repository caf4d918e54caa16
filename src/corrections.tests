// Tests of corrections, which touch most routes. The numbered ones are the owner's cases.
import json
import tasks
import server/scenarios {
  Reply, TestClient, becomes_true, checkpoint, count_files_containing, power_loss, set_disk_fault,
  start, wait,
}
import ./scene {
  banded_income, close_case, correct, count, erased, exact_income, file_return, hire, hire_named,
  open_archive, place_hold, release_hold, signed_in, sweep_now, tax_return, with_server,
}

with scenarios

// The case "open" has no events, "old" closed three years ago, and "ancient" eleven.
fn with_archive(scene: fn(TestClient)) {
  with_server(() => {
    officer = open_archive()
    close_case(officer, "old", "2024-03-01")
    close_case(officer, "ancient", "2016-03-01")
    scene(officer)
  })
}

fn exact(number: Int) -> Text {
  json.object().put("state", "exact").put("value", number).finish()
}

fn range(from: Int, to: Int) -> Text {
  json.object().put("state", "range").put("from", from).put("to", to).finish()
}

// The code of a 409.
fn conflict(reply: Reply) -> Text {
  expect reply.status() == 409
  reply.text_at("error")
}

// What remains of one field in each version, as JSON.
fn history(client: TestClient, id: Str, field: Str) -> List<Text> {
  reply = client.get("/records/{id}/versions")
  List.filled_by(reply.int_at("versions.size"), at => reply.json_at("versions.{at}.values.{field}"))
}

const mistyped = `{"income":523400,"deductions":1200,"postcode":"SW1A 2AA"}`
const retyped = `"values":{"income":52340}`
const blank = `{"state":"blank"}`

test "1: a correction takes the place of what was filed, which stays in the history" {
  with_archive(officer => {
    (legal, researcher) = (hire(:legal), hire(:researcher))
    id = file_return(officer, "open", mistyped)
    reply = correct(officer, id, 1, retyped)
    expect reply.status() == 200 and reply.text_at("id") == id and reply.int_at("version") == 2
    expect reply.text_at("values.postcode.value") == "SW1A 2AA"
    expect reply.json_at("values.taxable") == exact(51_140)
    expect history(legal, id, "taxable") == [exact(522_200), exact(51_140)]
    expect count(researcher, `{"income":{"from":500000}}`) == (0, 0)

    expect conflict(correct(officer, id, 1, retyped)) == "stale"
    expect correct(legal, id, 1, retyped).status() == 403
    expect researcher.get("/records/{id}/versions").status() == 403
  })
}

// The store writes a number's significant bytes, lowest first, and these incomes' aren't valid
// text, so test/removed_detail_leaves_the_files.py looks for them in the real files.
test "2 and 3: all versions fade together, and a new value is then cut before it's saved" {
  with_archive(officer => {
    id = file_return(officer, "open", mistyped)
    _ = correct(officer, id, 1, retyped)
    expect correct(officer, id, 2, `"case":"old"`).int_at("version") == 3
    expect officer.get("/cases/old/records").text_at("records.0.id") == id
    expect officer.get("/cases/open/records").int_at("records.size") == 0

    preview = officer.get("/preview")
    expect preview.int_at("records.size") == 1 and preview.int_at("records.0.earlier.size") == 2
    expect preview.json_at("records.0.changes.income.becomes") == banded_income
    expect preview.int_at("records.0.earlier.0.version") == 1
    expect preview.json_at("records.0.earlier.0.changes.income.becomes") == range(520_000, 529_999)
    expect preview.int_at("records.0.earlier.1.version") == 2

    expect count_files_containing("A 2AA") > 0
    expect sweep_now(officer).int_at("records_faded") == 1
    expect history(officer, id, "income") == [range(520_000, 529_999), banded_income, banded_income]
    expect history(officer, id, "postcode")
      .all(shown => shown == `{"state":"prefix","starts_with":"SW1"}`)
    expect count_files_containing("A 2AA") == 0

    since = checkpoint()
    moved = correct(officer, id, 3, `"values":{"income":61777,"postcode":"EC4M 7RF"}`)
    expect moved.int_at("version") == 4 and moved.json_at("values.income") == range(60_000, 69_999)
    expect moved.json_at("values.taxable") == range(58_800, 68_799)
    expect moved.text_at("values.postcode.starts_with") == "EC4"
    expect count_files_containing("M 7RF") == 0 and since.places_reached("M 7RF").is_empty()

    expect correct(officer, id, 4, `"values":{"income":null},"case":"open"`)
        .json_at("values.income")
      == blank
    expect correct(officer, id, 5, `"values":{"income":61777}`).json_at("values.income")
      == range(60_000, 69_999)
  })
}

test "the history has all that each version said, and who made it, even after a crash" {
  with_server(() => {
    (officer, other) = (hire(:officer), hire_named("other", :officer))
    expect officer.put("/forms/tax", `{"fields":[{"name":"a","kind":"number"}]}`).status() == 201
    id = file_return(officer, "c1", `{"a":1}`)
    expect correct(officer, id, 1, `"subject":null,"filed_on":"2020-01-02","withdrawn":true`)
        .status()
      == 200
    wait(1h)
    amended = `{"version":2,"reason":"amended","case":"c2","values":{"a":null}}`
    expect other.post("/records/{id}/corrections", amended).status() == 200

    power_loss()
    start([])
    (shown, users) = (officer.get("/records/{id}/versions"), signed_in("root").get("/users"))
    (first_at, second_at) = (shown.text_at("versions.1.at"), shown.text_at("versions.2.at"))
    expect first_at.starts_with("2027-03-01T09:") and second_at.starts_with("2027-03-01T10:")

    versions = shown.json_at("versions")
      .replace(users.text_at("users.1.id"), "officer")
      .replace(users.text_at("users.2.id"), "other")
      .replace(first_at, "9")
      .replace(second_at, "10")
    expect versions
      == `[{"version":1,"case":"c1","subject":"t1","filed_on":"2027-03-01","withdrawn":false,`
        + `"values":{"a":{"state":"exact","value":1}}},`
        + `{"version":2,"case":"c1","filed_on":"2020-01-02","withdrawn":true,`
        + `"values":{"a":{"state":"exact","value":1}},"reason":"mistake","by":"officer","at":"9"},`
        + `{"version":3,"case":"c2","filed_on":"2020-01-02","withdrawn":true,`
        + `"values":{"a":{"state":"blank"}},"reason":"amended","by":"other","at":"10"}]`
    expect officer.get("/records/other/versions").status() == 404
  })
}

test "4: an erased field can't be corrected, but the others can" {
  with_archive(officer => {
    id = file_return(officer, "ancient", `{"income":52340,"deductions":1200}`)
    _ = sweep_now(officer)
    before = officer.get("/records/{id}")
    for values in [`{"income":52340,"deductions":900}`, `{"income":null}`] {
      expect conflict(correct(officer, id, 1, `"values":` + values)) == "erased"
    }

    expect officer.get("/records/{id}").body == before.body
    expect before.int_at("version") == 1 and before.int_at("values.deductions.value") == 1200

    reply = correct(officer, id, 1, `"values":{"deductions":900}`)
    expect reply.int_at("values.deductions.value") == 900
    expect reply.json_at("values.taxable") == erased
  })
}

test "5: a record fades even if only an earlier version has anything to lose" {
  with_archive(officer => {
    id = file_return(officer, "old", `{"income":52340}`)
    _ = correct(officer, id, 1, `"values":{"income":null}`)
    preview = officer.get("/preview")
    expect preview.json_at("records.0.changes") == `{}`
    expect preview.int_at("records.0.earlier.size") == 1
    expect preview.int_at("records.0.earlier.0.version") == 1

    expect sweep_now(officer).int_at("records_faded") == 1
    expect history(officer, id, "income") == [banded_income, blank]
  })
}

test "6: a held record can be corrected, but not withdrawn or taken out of any hold" {
  with_archive(officer => {
    legal = hire(:legal)
    id = officer.post("/forms/tax/records", `{"case":"old","values":{"income":52340}}`)
      .text_at("id")
    on_subject = place_hold(legal, "subject", "t1")
    expect correct(officer, id, 1, `"subject":"t1"`).json_at("holds") == json.encode([on_subject])
    expect correct(officer, id, 2, `"values":{"income":48000}`).status() == 200
    expect conflict(correct(officer, id, 3, `"withdrawn":true`)) == "held"

    on_case = place_hold(legal, "case", "old")
    for changes in [`"subject":null`, `"subject":"t2"`, `"case":"open"`] {
      expect conflict(correct(officer, id, 3, changes)) == "held"
    }

    report = sweep_now(officer)
    expect report.int_at("records_faded") == 0 and report.int_at("records_held") == 1
    expect history(legal, id, "income") == [exact_income, exact_income, exact(48_000)]

    for hold in [on_subject, on_case] { release_hold(legal, hold) }
    _ = sweep_now(officer)
    expect history(legal, id, "income") == [banded_income, banded_income, range(40_000, 49_999)]
  })
}

test "7: a withdrawn record is only left out of searches and counts, and can be reinstated" {
  with_archive(officer => {
    researcher = hire(:researcher)
    (kept, duplicate) = (
      file_return(officer, "old", `{"income":52340}`),
      file_return(officer, "old", `{"income":52340}`),
    )
    expect correct(officer, duplicate, 1, `"withdrawn":true`).json_at("withdrawn") == "true"
    expect officer.get("/records/{kept}").json_at("withdrawn") == "false"
    expect count(researcher) == (1, 0)
    found = researcher.post("/forms/tax/search?limit=1", `{}`)
    expect found.text_at("definite.0.id") == kept and not found.contains(`"next"`)
    expect officer.get("/cases/old/records").int_at("records.size") == 2
    expect sweep_now(officer).int_at("records_faded") == 2

    _ = correct(officer, duplicate, 2, `"withdrawn":false`)
    expect count(researcher, `{"income":{"from":52000}}`) == (0, 2)
    both = researcher.post("/forms/tax/search", `{}`)
    expect both.json_at("definite.0").replace(min(kept, duplicate), max(kept, duplicate))
      == both.json_at("definite.1")
  })
}

test "a withdrawn record keeps its form in use, and can be held and corrected" {
  with_archive(officer => {
    id = file_return(officer, "old", `{"income":52340}`)
    _ = correct(officer, id, 1, `"withdrawn":true`)
    expect conflict(officer.put("/forms/tax", tax_return.replace("postcode", "district")))
      == "form_in_use"

    _ = place_hold(hire(:legal), "record", id)
    expect correct(officer, id, 2, `"withdrawn":true,"case":"ancient"`).status() == 200
    expect sweep_now(officer).int_at("records_held") == 1
    expect correct(officer, id, 3, `"withdrawn":false`).json_at("values.income") == exact_income
  })
}

test "a value stays whole until a sweep if no version has a range, and only it is previewed" {
  with_archive(officer => {
    id = file_return(officer, "old", `{}`)
    _ = sweep_now(officer)
    expect correct(officer, id, 1, retyped).json_at("values.income") == exact_income

    preview = officer.get("/preview")
    expect preview.json_at("records.0.changes.income.becomes") == banded_income
    expect preview.json_at("records.0.earlier") == "[]"
  })
}

test "8: a correction has to be well formed, and a record has at most 20 versions" {
  with_archive(officer => {
    id = file_return(officer, "open", `{"income":52340}`)
    for body in [
      `{"version":1,"reason":"mistake"}`,
      `{"version":1,"reason":"mistake","values":{}}`,
      `{"version":1,"reason":"mistake","values":{"taxable":5}}`,
      `{"version":1,"reason":"typo","values":{"income":5}}`,
      `{"version":1,"values":{"income":5}}`,
      `{"reason":"mistake","values":{"income":5}}`,
      `{"version":7,"reason":"mistake","values":{"income":"5"}}`,
      `{"version":1,"reason":"mistake","case":"Open"}`,
      `{"version":1,"reason":"mistake","subject":""}`,
      `{"version":1,"reason":"mistake","filed_on":"2027-02-29"}`,
      `{"version":1,"reason":"mistake","subject":"t2","case":null}`,
      `{"version":1,"reason":"mistake","subject":"t2","filed_on":null}`,
      `{"version":1,"reason":"mistake","subject":"t2","values":null}`,
      `{"version":1,"reason":"mistake","subject":"t2","withdrawn":null}`,
      `{"version":1,"reason":"mistake","subject":"t2","form":"other"}`,
    ] {
      expect officer.post("/records/{id}/corrections", body).status() == 400
    }

    five = `"values":{"deductions":5}`
    expect correct(officer, "other", 1, five).status() == 404
    for version in 1..=19 {
      expect correct(officer, id, version, five).int_at("version") == version + 1
    }

    expect conflict(correct(officer, id, 20, five)) == "too_large"
  })
}

test "a version has at most 128 KiB of text, counting the fields that stay" {
  with_server(() => {
    officer = hire(:officer)
    form = `{"fields":[{"name":"a","kind":"text"},{"name":"b","kind":"text"}]}`
    expect officer.put("/forms/tax", form).status() == 201
    half = "é".repeat(32_768)
    id = file_return(officer, "open", json.object().put("a", half).finish())
    expect conflict(correct(officer, id, 1, `"values":{"b":"x` + half + `"}`)) == "too_large"
    expect correct(officer, id, 1, `"values":{"b":"` + half + `"}`).status() == 200
  })
}

test "a refusal gives the first reason that applies" {
  with_archive(officer => {
    id = file_return(officer, "ancient", `{"income":52340}`)
    _ = sweep_now(officer)
    for version in 1..=19 { _ = correct(officer, id, version, `"subject":"t1"`) }
    _ = place_hold(hire(:legal), "case", "ancient")

    wrong = `"case":"open","values":{"income":5}`
    for version in [-1, 0, 19, 21] {
      expect conflict(correct(officer, id, version, wrong)) == "stale"
    }

    expect conflict(correct(officer, id, 20, wrong)) == "held"
    expect conflict(correct(officer, id, 20, `"values":{"income":5}`)) == "erased"
    expect conflict(correct(officer, id, 20, `"case":"ancient"`)) == "too_large"
  })
}

test "of several corrections to one version at once, only one is made" {
  with_archive(officer => {
    id = file_return(officer, "open", `{"income":52340}`)
    replies = simulate(
      only: [],
      () => tasks.map_index(3, n => correct(officer, id, 1, "\"values\":\{\"income\":{n}}")),
    )

    (made, refused) = (
      replies.filter(reply => reply.status() == 200),
      replies.filter(reply => reply.status() != 200),
    )
    expect refused.map(conflict) == ["stale", "stale"]
    expect officer.get("/records/{id}").body == made[0].body
  })
}

test "a correction's values are in no log or stored reply, even under an idempotency key" {
  with_archive(officer => {
    id = file_return(officer, "old", `{}`)
    (keyed, since) = (officer.with_header("idempotency-key", "k"), checkpoint())
    moved = `"values":{"postcode":"EC4M 7RF"}`
    expect correct(keyed, id, 1, moved).contains("M 7RF")
    expect conflict(correct(keyed, id, 1, moved)) == "already_done"
    expect conflict(correct(keyed, id, 2, `"values":{"postcode":"a guess"}`)) == "already_done"
    expect conflict(correct(officer, id, 1, moved)) == "stale"
    expect count_files_containing("M 7RF") > 0 and not since.was_logged("postcode")

    _ = sweep_now(officer)
    expect count_files_containing("M 7RF") == 0 and since.places_reached("M 7RF").is_empty()
  })
}

// Its 20 versions take a sweep several changes to rewrite. Returns its id.
fn file_the_largest(officer: TestClient) -> Text {
  postcode = json.object().put("postcode", "SW1A 2AA".pad_end(100_000)).finish()
  id = file_return(officer, "old", postcode)
  for version in 1..=19 { _ = correct(officer, id, version, `"subject":"t1"`) }
  id
}

test "all versions fade at one moment, whatever comes while a sweep is rewriting them" {
  set_time_limit(120s)
  with_archive(officer => {
    (id, legal) = (file_the_largest(officer), hire(:legal))
    set_disk_fault(:slow(100ms))
    path = "/sweeps/{officer.post("/sweeps", "").text_at("id")}"
    while officer.get(path).int_at("records_faded") == 0 { wait(10ms) }

    prefixes = List<Text>.filled(20, `{"state":"prefix","starts_with":"SW1"}`)
    expect history(legal, id, "postcode") == prefixes
    if each(false, true) {
      _ = place_hold(legal, "record", id)
    } else {
      expect officer.delete("/cases/old/events/closed").status() == 204
    }

    expect not officer.get(path).contains("finished_at")
    if each(false, true) {
      power_loss()
      start([])
    }

    expect becomes_true(1m, () => officer.get(path).contains("finished_at"))
    expect officer.get(path).int_at("records_faded") == 1
    expect history(legal, id, "postcode") == prefixes and count_files_containing("A 2AA") == 0
  })
}

test "whatever fails, a sweep that has begun erases its detail from every version" {
  set_time_limit(120s)
  with_archive(officer => {
    id = file_return(officer, "open", mistyped)
    _ = correct(officer, id, 1, `"case":"old"`)
    begun = simulate(() => {
      reply = officer.post("/sweeps", "")
      wait(1s)
      reply
    })

    expect becomes_true(5m, () => officer.get("/sweeps?limit=1").contains("finished_at"))
    has_faded = count_files_containing("A 2AA") == 0
    expect has_faded or begun.end is not :status(202)
    expect history(officer, id, "income")
      == List.filled(2, if has_faded { range(520_000, 529_999) } else { exact(523_400) })
  })
}

test "a correction that races with a sweep leaves no version with detail that another has lost" {
  with_archive(officer => {
    id = file_return(officer, "old", `{"income":52340}`)
    _ = correct(officer, id, 1, `"subject":"t2"`)
    (report, _) = simulate(
      only: [],
      () => tasks.all(
        () => sweep_now(officer),
        () => correct(officer, id, 2, `"case":"open","values":{"income":52340}`),
      ),
    )

    has_faded = report.int_at("records_faded") == 1
    expect history(officer, id, "income")
      == List<Text>.filled(3, if has_faded { banded_income } else { exact_income })
  })
}

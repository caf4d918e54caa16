import json
import tasks
import server/scenarios { Reply, checkpoint, count_files_containing }
import ./form { Step }
import ./samples { amounts, dates }
import ./scene {
  banded_income, correct, count, erased, exact_income, exact_json, file_return, hire, place_hold,
  range_json, release_hold, remains_by_version, sweep_now, tax_return, with_aged_cases, with_server,
}
import ./value { Amount, max_amount }

with scenarios

fn field_of(kind: Kind, details: [Detail]) -> Field {
  Field { name: "a", kind, steps: details.map(keep => Step { event: "closed", keep }) }
}

fn number(amount: Amount) -> Value { amounts(amount, amount) }

test "a new number is cut to the band that any version shows, and otherwise stays whole" {
  income = field_of(:number, [:band(100), :band(10_000), :band(50_000), :nothing])
  new = number(61_777)
  expect cut(new, income, [number(52_340), :blank]) == new
  expect cut(new, income, [amounts(-100, -1)]) == amounts(61_700, 61_799)
  expect cut(new, income, [amounts(50_000, 59_999), :blank]) == amounts(60_000, 69_999)
  expect cut(new, income, [:blank, amounts(0, 49_999), amounts(0, 99)]) == amounts(50_000, 99_999)
  expect cut(:blank, income, [amounts(0, 99)]) == :blank
}

test "a band that stops short at the largest amounts still stands for its step's whole width" {
  income = field_of(:number, [:band(3), :band(9), :band(63)])
  (least, most) = (-max_amount, max_amount)
  expect cut(number(100), income, [amounts(most - 1, most)]) == amounts(99, 101)
  expect cut(number(100), income, [amounts(least, least + 54)]) == amounts(63, 125)

  // This band has one amount in it, so it shows as exact.
  expect cut(number(100), income, [number(least)]) == number(100)
}

test "a new date is cut to a month or a year" {
  born = field_of(:date, [:month, :year])
  new = dates("2024-02-10", "2024-02-10")
  expect cut(new, born, [dates("1980-01-01", "1980-01-01")]) == new
  expect cut(new, born, [dates("1980-01-01", "1980-01-31")]) == dates("2024-02-01", "2024-02-29")
  expect cut(new, born, [dates("1980-01-01", "1980-12-31")]) == dates("2024-01-01", "2024-12-31")
}

test "a new text is cut to as many characters as a prefix has" {
  town = field_of(:text, [:prefix(5), :prefix(3), :prefix(1)])
  expect cut(:text("Genève"), town, [:prefix("Zür")]) == :prefix("Gen")
  expect cut(:text("Genève"), town, [:prefix("Züric"), :text("Zug")]) == :prefix("Genèv")
  expect cut(:text("Zü"), town, [:prefix("Gen")]) == :text("Zü")
  expect cut(:text("Genève"), town, [:text("Zü")]) == :text("Genève")
}

// The code of a 409.
fn conflict(reply: Reply) -> Text {
  expect reply.status() == 409
  reply.text_at("error")
}

const mistyped = `{"income":523400,"deductions":1200,"postcode":"SW1A 2AA"}`
const retyped = `"values":{"income":52340}`
const blank = `{"state":"blank"}`

test "a correction takes the place of what was filed, which stays in the history" {
  with_aged_cases(officer => {
    (legal, researcher) = (hire(:legal), hire(:researcher))
    id = file_return(officer, "open", mistyped)
    reply = correct(officer, id, 1, retyped)
    expect reply.status() == 200 and reply.text_at("id") == id and reply.int_at("version") == 2
    expect reply.text_at("values.postcode.value") == "SW1A 2AA"
    expect reply.json_at("values.taxable") == exact_json(51_140)
    expect remains_by_version(legal, id, "taxable") == [exact_json(522_200), exact_json(51_140)]
    expect count(researcher, `{"income":{"from":500000}}`) == (0, 0)

    expect conflict(correct(officer, id, 1, retyped)) == "stale"
    expect correct(legal, id, 1, retyped).status() == 403
    expect researcher.get("/records/{id}/versions").status() == 403
  })
}

// The store writes a number's significant bytes, lowest first, and these incomes' aren't valid
// text, so test/removed_detail_leaves_the_files.py looks for them in the real files.
test "all versions fade together, and a new value is then cut before it's saved" {
  with_aged_cases(officer => {
    id = file_return(officer, "open", mistyped)
    _ = correct(officer, id, 1, retyped)
    expect correct(officer, id, 2, `"case":"old"`).int_at("version") == 3
    expect officer.get("/cases/old/records").text_at("records.0.id") == id
    expect officer.get("/cases/open/records").int_at("records.size") == 0

    preview = officer.get("/preview")
    expect preview.int_at("records.size") == 1 and preview.int_at("records.0.earlier.size") == 2
    expect preview.json_at("records.0.changes.income.becomes") == banded_income
    expect preview.int_at("records.0.earlier.0.version") == 1
    expect preview.json_at("records.0.earlier.0.changes.income.becomes")
      == range_json(520_000, 529_999)
    expect preview.int_at("records.0.earlier.1.version") == 2

    expect count_files_containing("A 2AA") > 0
    expect sweep_now(officer).int_at("records_faded") == 1
    expect remains_by_version(officer, id, "income")
      == [range_json(520_000, 529_999), banded_income, banded_income]
    expect remains_by_version(officer, id, "postcode")
      .all(shown => shown == `{"state":"prefix","starts_with":"SW1"}`)
    expect count_files_containing("A 2AA") == 0

    since = checkpoint()
    moved = correct(officer, id, 3, `"values":{"income":61777,"postcode":"EC4M 7RF"}`)
    expect moved.int_at("version") == 4
      and moved.json_at("values.income") == range_json(60_000, 69_999)
    expect moved.json_at("values.taxable") == range_json(58_800, 68_799)
    expect moved.text_at("values.postcode.starts_with") == "EC4"
    expect count_files_containing("M 7RF") == 0 and since.places_reached("M 7RF").is_empty()

    expect correct(officer, id, 4, `"values":{"income":null},"case":"open"`)
        .json_at("values.income")
      == blank
    expect correct(officer, id, 5, `"values":{"income":61777}`).json_at("values.income")
      == range_json(60_000, 69_999)
  })
}

test "an erased field can't be corrected, but the others can" {
  with_aged_cases(officer => {
    id = file_return(officer, "ancient", `{"income":52340,"deductions":1200}`)
    _ = sweep_now(officer)
    before = officer.get("/records/{id}")
    for values in [`{"income":52340,"deductions":900}`, `{"income":null}`] {
      expect conflict(correct(officer, id, 1, `"values":` + values)) == "erased"
    }

    expect officer.get("/records/{id}").body == before.body
    expect before.int_at("version") == 1 and before.int_at("values.deductions.value") == 1200

    reply = correct(officer, id, 1, `"values":{"deductions":900}`)
    expect reply.int_at("values.deductions.value") == 900
    expect reply.json_at("values.taxable") == erased
  })
}

test "a record fades even if only an earlier version has anything to lose" {
  with_aged_cases(officer => {
    id = file_return(officer, "old", `{"income":52340}`)
    _ = correct(officer, id, 1, `"values":{"income":null}`)
    preview = officer.get("/preview")
    expect preview.json_at("records.0.changes") == `{}`
    expect preview.int_at("records.0.earlier.size") == 1
    expect preview.int_at("records.0.earlier.0.version") == 1

    expect sweep_now(officer).int_at("records_faded") == 1
    expect remains_by_version(officer, id, "income") == [banded_income, blank]
  })
}

test "a held record can be corrected, but not withdrawn or taken out of any hold" {
  with_aged_cases(officer => {
    legal = hire(:legal)
    id = officer.post("/forms/tax/records", `{"case":"old","values":{"income":52340}}`)
      .text_at("id")
    on_subject = place_hold(legal, "subject", "t1")
    expect correct(officer, id, 1, `"subject":"t1"`).json_at("holds") == json.encode([on_subject])
    expect correct(officer, id, 2, `"values":{"income":48000}`).status() == 200
    expect conflict(correct(officer, id, 3, `"withdrawn":true`)) == "held"

    on_case = place_hold(legal, "case", "old")
    for changes in [`"subject":null`, `"subject":"t2"`, `"case":"open"`] {
      expect conflict(correct(officer, id, 3, changes)) == "held"
    }

    report = sweep_now(officer)
    expect report.int_at("records_faded") == 0 and report.int_at("records_held") == 1
    expect remains_by_version(legal, id, "income")
      == [exact_income, exact_income, exact_json(48_000)]

    for hold in [on_subject, on_case] { release_hold(legal, hold) }
    _ = sweep_now(officer)
    expect remains_by_version(legal, id, "income")
      == [banded_income, banded_income, range_json(40_000, 49_999)]
  })
}

test "a withdrawn record is only left out of searches and counts, and can be reinstated" {
  with_aged_cases(officer => {
    researcher = hire(:researcher)
    (kept, duplicate) = (
      file_return(officer, "old", `{"income":52340}`),
      file_return(officer, "old", `{"income":52340}`),
    )
    expect correct(officer, duplicate, 1, `"withdrawn":true`).json_at("withdrawn") == "true"
    expect officer.get("/records/{kept}").json_at("withdrawn") == "false"
    expect count(researcher) == (1, 0)
    found = researcher.post("/forms/tax/search?limit=1", `{}`)
    expect found.text_at("definite.0.id") == kept and not found.contains(`"next"`)
    expect officer.get("/cases/old/records").int_at("records.size") == 2
    expect sweep_now(officer).int_at("records_faded") == 2

    _ = correct(officer, duplicate, 2, `"withdrawn":false`)
    expect count(researcher, `{"income":{"from":52000}}`) == (0, 2)
    both = researcher.post("/forms/tax/search", `{}`)
    expect both.json_at("definite.0").replace(min(kept, duplicate), max(kept, duplicate))
      == both.json_at("definite.1")
  })
}

test "a withdrawn record keeps its form in use, and can be held and corrected" {
  with_aged_cases(officer => {
    id = file_return(officer, "old", `{"income":52340}`)
    _ = correct(officer, id, 1, `"withdrawn":true`)
    expect conflict(officer.put("/forms/tax", tax_return.replace("postcode", "district")))
      == "form_in_use"

    _ = place_hold(hire(:legal), "record", id)
    expect correct(officer, id, 2, `"withdrawn":true,"case":"ancient"`).status() == 200
    expect sweep_now(officer).int_at("records_held") == 1
    expect correct(officer, id, 3, `"withdrawn":false`).json_at("values.income") == exact_income
  })
}

test "a value stays whole until a sweep if no version has a range, and only it is previewed" {
  with_aged_cases(officer => {
    id = file_return(officer, "old", `{}`)
    _ = sweep_now(officer)
    expect correct(officer, id, 1, retyped).json_at("values.income") == exact_income

    preview = officer.get("/preview")
    expect preview.json_at("records.0.changes.income.becomes") == banded_income
    expect preview.json_at("records.0.earlier") == "[]"
  })
}

test "a correction has to be well formed, and a record has at most 20 versions" {
  with_aged_cases(officer => {
    id = file_return(officer, "open", `{"income":52340}`)
    for body in [
      `{"version":1,"reason":"mistake"}`,
      `{"version":1,"reason":"mistake","values":{}}`,
      `{"version":1,"reason":"mistake","values":{"taxable":5}}`,
      `{"version":1,"reason":"typo","values":{"income":5}}`,
      `{"version":1,"values":{"income":5}}`,
      `{"reason":"mistake","values":{"income":5}}`,
      `{"version":7,"reason":"mistake","values":{"income":"5"}}`,
      `{"version":1,"reason":"mistake","case":"Open"}`,
      `{"version":1,"reason":"mistake","subject":""}`,
      `{"version":1,"reason":"mistake","filed_on":"2027-02-29"}`,
      `{"version":1,"reason":"mistake","subject":"t2","case":null}`,
      `{"version":1,"reason":"mistake","subject":"t2","filed_on":null}`,
      `{"version":1,"reason":"mistake","subject":"t2","values":null}`,
      `{"version":1,"reason":"mistake","subject":"t2","withdrawn":null}`,
      `{"version":1,"reason":"mistake","subject":"t2","form":"other"}`,
    ] {
      expect officer.post("/records/{id}/corrections", body).status() == 400
    }

    five = `"values":{"deductions":5}`
    expect correct(officer, "other", 1, five).status() == 404
    for version in 1..=19 {
      expect correct(officer, id, version, five).int_at("version") == version + 1
    }

    expect conflict(correct(officer, id, 20, five)) == "too_large"
  })
}

test "a version has at most 128 KiB of text, counting the fields that stay" {
  with_server(() => {
    officer = hire(:officer)
    form = `{"fields":[{"name":"a","kind":"text"},{"name":"b","kind":"text"}]}`
    expect officer.put("/forms/tax", form).status() == 201
    half = "é".repeat(32_768)
    id = file_return(officer, "open", json.object().put("a", half).finish())
    expect conflict(correct(officer, id, 1, `"values":{"b":"x` + half + `"}`)) == "too_large"
    expect correct(officer, id, 1, `"values":{"b":"` + half + `"}`).status() == 200
  })
}

test "a refusal gives the first reason that applies" {
  with_aged_cases(officer => {
    id = file_return(officer, "ancient", `{"income":52340}`)
    _ = sweep_now(officer)
    for version in 1..=19 { _ = correct(officer, id, version, `"subject":"t1"`) }
    _ = place_hold(hire(:legal), "case", "ancient")

    wrong = `"case":"open","values":{"income":5}`
    for version in [-1, 0, 19, 21] {
      expect conflict(correct(officer, id, version, wrong)) == "stale"
    }

    expect conflict(correct(officer, id, 20, wrong)) == "held"
    expect conflict(correct(officer, id, 20, `"values":{"income":5}`)) == "erased"
    expect conflict(correct(officer, id, 20, `"case":"ancient"`)) == "too_large"
  })
}

test "of several corrections to one version at once, only one is made" {
  with_aged_cases(officer => {
    id = file_return(officer, "open", `{"income":52340}`)
    replies = simulate(
      only: [],
      () => tasks.map_index(3, n => correct(officer, id, 1, "\"values\":\{\"income\":{n}}")),
    )

    (made, refused) = (
      replies.filter(reply => reply.status() == 200),
      replies.filter(reply => reply.status() != 200),
    )
    expect refused.map(conflict) == ["stale", "stale"]
    expect officer.get("/records/{id}").body == made[0].body
  })
}

test "a correction's values are in no log or stored reply, even under an idempotency key" {
  with_aged_cases(officer => {
    id = file_return(officer, "old", `{}`)
    (keyed, since) = (officer.with_header("idempotency-key", "k"), checkpoint())
    moved = `"values":{"postcode":"EC4M 7RF"}`
    expect correct(keyed, id, 1, moved).contains("M 7RF")
    expect conflict(correct(keyed, id, 1, moved)) == "already_done"
    expect conflict(correct(keyed, id, 2, `"values":{"postcode":"a guess"}`)) == "already_done"
    expect conflict(correct(officer, id, 1, moved)) == "stale"
    expect count_files_containing("M 7RF") > 0 and not since.was_logged("postcode")

    _ = sweep_now(officer)
    expect count_files_containing("M 7RF") == 0 and since.places_reached("M 7RF").is_empty()
  })
}

import server/scenarios { Reply, TestClient }
import /src/scene {
  ann, close_case, file_return, hire, open_archive, remains, sweep_now, tax_return,
  with_overdue_return, with_server,
}

with scenarios

// Files Ann's return three times, so that it's exact, banded and erased. Returns their ids.
fn file_three_ages(officer: TestClient) -> List<Text> {
  ids = ["open", "year", "old"].map(case => file_return(officer, case, ann))
  close_case(officer, "year", "2026-01-01")
  close_case(officer, "old", "2020-01-01")
  _ = sweep_now(officer)
  ids
}

// A letter for each record: d if it's a definite match, p if it's a possible one, or else a dash.
fn verdicts(client: TestClient, ids: [Text], conditions: Str) -> Text {
  body = `{"where":` + conditions + `}`
  found = client.post("/forms/tax/search", body)
  letters = ids
    .map(id => {
      if found.json_at("definite").contains(id) {
        "d"
      } else if found.json_at("possible").contains(id) {
        "p"
      } else {
        "-"
      }
    })
    .join("")

  counts = client.post("/forms/tax/count", body)
  expect counts.int_at("definite") == letters.count("d")
    and counts.int_at("possible") == letters.count("p")
  letters
}

test "a search says which matches are definite, and which are only possible" {
  with_server(() => {
    (ids, researcher) = (file_three_ages(open_archive()), hire(:researcher))
    for (conditions, expected) in [
      (`{}`, "ddd"),
      (`{"income":{"equals":52340}}`, "dpp"),
      (`{"income":{"equals":52341}}`, "-pp"),
      (`{"income":{"from":50000,"to":59999}}`, "ddp"),
      (`{"income":{"from":60000}}`, "--p"),
      (`{"income":{"to":50000}}`, "-pp"),
      (`{"taxable":{"equals":51140}}`, "dpp"),
      (`{"taxable":{"from":48800,"to":58799}}`, "ddp"),
      (`{"taxable":{"to":48799}}`, "--p"),
      (`{"postcode":{"starts_with":"SW"}}`, "ddp"),
      (`{"postcode":{"starts_with":"SW1A"}}`, "dpp"),
      (`{"postcode":{"equals":"SW1B 1AA"}}`, "-pp"),
      (`{"postcode":{"equals":"N1"}}`, "--p"),
      (`{"born":{"from":"1980-05-17"}}`, "ddd"),
      (`{"born":{"to":"1980-05-17"},"income":{"from":0}}`, "ddp"),
      (`{"born":{"equals":"1980-05-18"},"income":{"from":0}}`, "---"),
    ] {
      expect verdicts(researcher, ids, conditions) == expected
    }
  })
}

fn ids_in(page: Reply, list: Str) -> List<Text> {
  List.filled_by(page.int_at("{list}.size"), at => page.text_at("{list}.{at}.id"))
}

test "a search shows one form's values, in pages, and not whom they're about" {
  with_server(() => {
    (officer, researcher) = (open_archive(), hire(:researcher))
    ids = file_three_ages(officer)
    expect officer.put("/forms/other", tax_return).status() == 201
    expect researcher.post("/forms/other/count", `{}`).int_at("definite") == 0

    body = `{"where":{"income":{"from":0}}}`
    first = researcher.post("/forms/tax/search?limit=2", body)
    rest = researcher.post("/forms/tax/search?after={first.text_at("next")}", body)
    expect not first.contains("case") and not first.contains("subject")
    expect not rest.contains(`"next"`)

    // The pages go by id, whatever each record's verdict is.
    in_order = ids.sorted()
    for (page, on_it) in [(first, in_order[..2]), (rest, in_order[2..])] {
      expect ids_in(page, "definite") == on_it.filter(id => id != ids[2])
      expect ids_in(page, "possible") == on_it.filter(id => id == ids[2])
      if ids_in(page, "definite").find(ids[1]) is some(at) {
        expect page.int_at("definite.{at}.values.income.from") == 50_000
      }
    }
  })
}

test "a condition has to suit its field" {
  with_server(() => {
    officer = open_archive()
    for conditions in [
      `{"salary":{"equals":1}}`,
      `{"income":{}}`,
      `{"income":{"from":null}}`,
      `{"income":{"equals":1,"to":2}}`,
      `{"income":{"from":2,"to":1}}`,
      `{"income":{"starts_with":"1"}}`,
      `{"income":{"from":1},"income":{"to":5}}`,
      `{"born":{"from":"2001-01-01","to":"2000-01-01"}}`,
      `{"postcode":{"from":"A"}}`,
    ] {
      expect officer.post("/forms/tax/search", `{"where":` + conditions + `}`).status() == 400
    }

    expect officer.post("/forms/other/search", `{}`).status() == 404
  })
}

test "conditions are judged one at a time, even if they couldn't all hold together" {
  with_overdue_return((officer, _) => {
    researcher = hire(:researcher)
    conditions = `{"income":{"to":51000},"taxable":{"from":58000}}`
    expect scene.count(researcher, conditions) == (0, 0)
    _ = sweep_now(officer)
    expect scene.count(researcher, conditions) == (0, 1)
  })
}

test "a computed total may be larger than any number that can be sent" {
  with_overdue_return((officer, _) => {
    researcher = hire(:researcher)
    id = file_return(officer, "c2", `{"income":1000000000000000,"deductions":-1000000000000000}`)
    expect remains(officer, id, "taxable") == `{"state":"exact","value":2000000000000000}`
    expect scene.count(researcher, `{"taxable":{"from":1000000000000000}}`) == (1, 0)
    too_large = `{"where":{"taxable":{"equals":2000000000000000}}}`
    expect researcher.post("/forms/tax/count", too_large).status() == 400
  })
}

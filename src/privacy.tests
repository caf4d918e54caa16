// Each test plays a scene in two worlds that differ in one secret, and fails if someone who mustn't
// know it is sent anything different, down to the order of a list, a cursor or a refusal.
import server/scenarios { Reply, TestClient, wait }
import server/two_worlds
import ./scene {
  ann, close_case, correct, file_return, hire, hire_named, new_hold, new_record, open_archive,
  place_hold, sweep_now, with_server,
}

with scenarios

// two_worlds only tries the GET routes by itself, and a search is a POST.
fn search_in_every_way(client: TestClient) {
  for conditions in [
    `{}`,
    `{"income":{"equals":52340}}`,
    `{"taxable":{"to":51140},"born":{"from":"1980-05-17"},"postcode":{"starts_with":"SW1A"}}`,
    `{"case":{"equals":"c1"}}`,
    `{"subject":{"equals":"t1"}}`,
    `{"filed_on":{"from":"2027-01-01"}}`,
  ] {
    body = `{"where":` + conditions + `}`
    _ = client.post("/forms/tax/count", body)
    _ = client.post("/forms/tax/search", body)
    var page = client.post("/forms/tax/search?limit=1", body)
    while page.contains(`"next"`) {
      page = client.post("/forms/tax/search?limit=1&after={page.text_at("next")}", body)
    }
  }
}

fn file(officer: TestClient, record: Str) -> Reply { officer.post("/forms/tax/records", record) }

// Both worlds have to wait, since they only draw the same random ids if they take the same steps.
fn file_after(delay: Duration, officer: TestClient, record: Str) -> Reply {
  wait(delay)
  file(officer, record)
}

test "a researcher can't tell a record's case, its subject, or when it was filed or entered" {
  other = `{"case":"c2","filed_on":"2026-01-01","values":` + ann + `}`
  set_time_limit(120s)
  two_worlds.run(with_server, worlds => {
    (officer, researcher) = (open_archive(), hire(:researcher))
    _ = file_return(officer, "c1", ann, subject: "t1")
    _ = worlds.secretly_either(
      owner: officer,
      outsiders: [researcher],
      () => file_after(1m, officer, new_record("c1", ann, subject: "t1")),
      () => file_after(1s, officer, other),
    )

    _ = file_return(officer, "c2", ann, subject: "t2")
    search_in_every_way(researcher)
  })
}

test "nor in which order records were entered" {
  with_server(() => {
    officer = open_archive()
    ids = List.filled_by(20, _ => file_return(officer, "c1", ann))
    found = hire(:researcher).post("/forms/tax/search", `{}`)
    shown = List.filled_by(20, at => found.text_at("definite.{at}.id"))
    expect shown == ids.sorted() and shown != ids and shown != ids.reversed()
    expect Set.of(ids.map(id => "{id[..8]}")).size == 20
  })
}

// Once it has kept a step from a record, the researcher can see the detail that it saved.
test "a researcher can't tell that there's a hold, until it spares something" {
  set_time_limit(120s)
  two_worlds.run(with_server, worlds => {
    (officer, legal, researcher) = (open_archive(), hire(:legal), hire(:researcher))
    id = file_return(officer, "x", ann, subject: "x")
    _ = worlds.secretly(owner: legal, outsiders: [researcher], () => {
      for scope in ["case", "subject"] { _ = place_hold(legal, scope, "x") }
      legal.post("/holds", new_hold("record", id))
    })

    _ = file_return(officer, "c1", ann)
    close_case(officer, "c1", "2026-01-01")
    _ = sweep_now(officer)
    close_case(officer, "x", "2026-01-01")
    search_in_every_way(researcher)
  })
}

test "a researcher can't tell a case's events, until a sweep acts on them" {
  set_time_limit(120s)
  two_worlds.run(with_server, worlds => {
    (officer, researcher) = (open_archive(), hire(:researcher))
    _ = file_return(officer, "c1", ann)
    _ = worlds.secretly(
      owner: officer,
      outsiders: [researcher],
      () => officer.put("/cases/c1/events/closed", `{"on":"2020-01-01"}`),
    )

    search_in_every_way(researcher)
  })
}

test "a researcher can't tell that a record was corrected, or what it said before" {
  set_time_limit(120s)
  two_worlds.run(with_server, worlds => {
    (officer, researcher) = (open_archive(), hire(:researcher))
    id = file_return(officer, "c1", ann)
    _ = worlds.secretly(owner: officer, outsiders: [researcher], () => {
      _ = correct(officer, id, 1, `"values":{"income":523400},"case":"c2","withdrawn":true`)
      correct(officer, id, 2, `"values":{"income":52340},"withdrawn":false`)
    })

    search_in_every_way(researcher)
  })
}

test "a researcher can't tell that there's a withdrawn record" {
  set_time_limit(120s)
  two_worlds.run(with_server, worlds => {
    (officer, researcher) = (open_archive(), hire(:researcher))
    for _ in 0..2 { _ = file_return(officer, "c1", ann) }
    _ = worlds.secretly(
      owner: officer,
      outsiders: [researcher],
      () => correct(officer, file_return(officer, "c1", ann), 1, `"withdrawn":true`),
    )

    search_in_every_way(researcher)
  })
}

// Legal staff may read all that anyone may of a record.
test "after a sweep, no reply depends on the detail that it removed" {
  alike = `{"income":59999,"deductions":1200,"born":"1980-12-31","postcode":"SW19 5AE, London"}`
  set_time_limit(120s)
  two_worlds.run(with_server, worlds => {
    (officer, legal) = (open_archive(), hire(:legal))
    close_case(officer, "c1", "2026-01-01")
    start = `{"case":"c1","filed_on":"2010-01-01","values":`
    filed = worlds.secretly_either(
      owner: officer,
      outsiders: [legal],
      () => file(officer, start + ann + `}`),
      () => file(officer, start + alike + `}`),
    )

    _ = officer.get("/records/{filed.text_at("id")}")  // Until the sweep, the worlds do differ.
    _ = sweep_now(officer)
    search_in_every_way(legal)
  })
}

test "nor on which fields a correction touched, once the values are alike" {
  set_time_limit(120s)
  two_worlds.run(with_server, worlds => {
    (officer, legal) = (open_archive(), hire(:legal))
    close_case(officer, "c1", "2026-01-01")
    id = file_return(officer, "c1", ann)
    _ = worlds.secretly_either(
      owner: officer,
      outsiders: [legal],
      () => correct(officer, id, 1, `"values":{"income":59999}`),
      () => correct(officer, id, 1, `"values":{"postcode":"SW19 5AE, London"}`),
    )

    _ = officer.get("/records/{id}")
    _ = sweep_now(officer)
    _ = legal.get("/records/{id}/versions")
    search_in_every_way(legal)
  })
}

test "a filing with once can't confirm a guess at detail that's gone" {
  set_time_limit(120s)
  two_worlds.run(with_server, worlds => {
    (officer, guesser) = (open_archive(), hire_named("guesser", :officer))
    close_case(officer, "c1", "2026-01-01")
    start = `{"case":"c1","once":true,"values":`
    other = ann.replace("52340", "59999")
    filed = worlds.secretly_either(
      owner: officer,
      outsiders: [guesser],
      () => file(officer, start + ann + `}`),
      () => file(officer, start + other + `}`),
    )

    _ = officer.get("/records/{filed.text_at("id")}")
    _ = sweep_now(officer)
    for guess in [ann, other] { _ = file(guesser, start + guess + `}`) }
  })
}

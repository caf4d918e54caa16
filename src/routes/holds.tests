import tasks
import server/scenarios
import /src/scene {
  ann, correct, file_return, hire, new_hold, open_archive, place_hold, release_hold, sweep_now,
  with_overdue_return, with_server,
}

with scenarios

test "a hold covers its record, case or subject, including what's filed later" {
  with_server(() => {
    (officer, legal) = (open_archive(), hire(:legal))
    first = file_return(officer, "c1", ann, subject: "t1")
    on_record = place_hold(legal, "record", first)
    (on_case, on_subject) = (place_hold(legal, "case", "c1"), place_hold(legal, "subject", "t1"))
    same_case = file_return(officer, "c1", ann, subject: "t2")
    same_subject = file_return(officer, "c2", ann, subject: "t1")
    swapped_names = file_return(officer, "t1", ann, subject: "c1")

    expect officer.get("/records/{first}").json_at("holds")
      == json.encode([on_record, on_case, on_subject])
    expect officer.get("/records/{same_case}").json_at("holds") == json.encode([on_case])
    expect officer.get("/records/{same_subject}").json_at("holds") == json.encode([on_subject])
    expect officer.get("/records/{swapped_names}").json_at("holds") == "[]"
    expect legal.get("/holds/{on_case}").int_at("records") == 2

    release_hold(legal, on_case)
    expect officer.get("/records/{same_case}").json_at("holds") == "[]"
    expect legal.get("/holds").text_at("holds.1.released.at").starts_with("2027-03-01")
  })
}

test "a hold on a record that doesn't exist is refused" {
  with_server(() => {
    legal = hire(:legal)
    expect legal.post("/holds", new_hold("record", "abc")).status() == 400
    expect legal.post("/holds", new_hold("case", "c9")).int_at("records") == 0
    expect legal.post("/holds/abc/release", "").status() == 404
  })
}

test "when two people release a hold at once, only one of them does" {
  with_server(() => {
    legal = hire(:legal)
    id = place_hold(legal, "case", "c1")
    statuses = simulate(
      only: [],
      () => tasks.map_index(2, _ => legal.post("/holds/{id}/release", "").status()),
    )
    expect statuses.sorted() == [200, 409]
  })
}

test "a hold's reason is 1 to 4,000 bytes" {
  with_server(() => {
    legal = hire(:legal)
    longest = "é".repeat(2_000)
    reasons: List<(Text, Int)> = [("", 400), (longest, 201), (longest + "a", 400)]
    for (reason, status) in reasons {
      hold = new_hold("case", "c1").replace("appeal", reason)
      expect legal.post("/holds", hold).status() == status
    }
  })
}

test "a hold on a subject covers a withdrawn record, but not one that now has another subject" {
  with_overdue_return((officer, id) => {
    expect correct(officer, id, 1, `"subject":"t2"`).status() == 200
    _ = file_return(officer, "c1", `{"income":7}`)
    withdrawn = file_return(officer, "c1", `{"income":8}`)
    expect correct(officer, withdrawn, 1, `"withdrawn":true`).status() == 200

    expect hire(:legal).post("/holds", new_hold("subject", "t1")).int_at("records") == 2
    report = sweep_now(officer)
    expect report.int_at("records_faded") == 1 and report.int_at("records_held") == 2
  })
}

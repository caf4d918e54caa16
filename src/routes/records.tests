import server/scenarios { kill, start }
import /src/scene { ann, file_return, new_record, open_archive, with_server }

with scenarios

test "a record is stored exactly, and survives a crash" {
  with_server(() => {
    officer = open_archive()
    id = file_return(officer, "c1", `{"income":-5,"born":"1980-05-17","postcode":"N1"}`)

    kill()
    start([])
    shown = officer.get("/records/{id}")
    expect shown.text_at("filed_on") == "2027-03-01"
    expect shown.json_at("values.income") == `{"state":"exact","value":-5}`
    expect shown.json_at("values.born") == `{"state":"exact","value":"1980-05-17"}`
    expect shown.json_at("values.postcode") == `{"state":"exact","value":"N1"}`
    expect shown.json_at("values.deductions") == `{"state":"blank"}`
    expect officer.get("/records/other").status() == 404
  })
}

test "values have to fit the form" {
  with_server(() => {
    officer = open_archive()
    for (values, field) in [
      (`{"income":"5"}`, "values.income"),
      (`{"income":1.5}`, "values.income"),
      (`{"income":1000000000000001}`, "values.income"),
      (`{"born":"2027-02-29"}`, "values.born"),
      (`{"postcode":5}`, "values.postcode"),
      (`{"salary":5}`, "values.salary"),
    ] {
      expect officer.post("/forms/tax/records", new_record("c1", values)).text_at("field") == field
    }

    expect officer.post("/forms/other/records", new_record("c1", ann)).status() == 404
    expect officer.post("/forms/tax/records", new_record("c1", `{"income":null}`)).status() == 201
  })
}

test "records are listed by case and by subject, in pages" {
  with_server(() => {
    officer = open_archive()
    ids = ["t1", "t2"].map(subject => file_return(officer, "c1", ann, subject))
    in_order = ids.sorted()
    page = officer.get("/cases/c1/records?limit=1")
    expect page.int_at("records.size") == 1 and page.text_at("records.0.id") == in_order[0]
    rest = officer.get("/cases/c1/records?after={page.text_at("next")}")
    expect rest.int_at("records.size") == 1 and rest.text_at("records.0.id") == in_order[1]
    of_subject = officer.get("/subjects/t2/records")
    expect of_subject.int_at("records.size") == 1 and of_subject.text_at("records.0.id") == ids[1]
  })
}

test "a repeat with the same idempotency key doesn't file twice" {
  with_server(() => {
    officer = open_archive().with_header("idempotency-key", "k")
    expect officer.post("/forms/tax/records", new_record("c1", ann)).status() == 201
    expect officer.post("/forms/tax/records", new_record("c1", ann)).text_at("error")
      == "already_done"
    expect officer.get("/cases/c1/records").int_at("records.size") == 1

    // The key keeps no hash of the values, so it can't be used to confirm a guess at them.
    guess = officer.post("/forms/tax/records", new_record("c1", `{"income":1}`))
    expect guess.text_at("error") == "already_done"
  })
}

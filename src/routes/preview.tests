import server/scenarios
import /src/scene {
  ann, banded_income, close_case, erased, exact_income, file_return, hire, open_archive, place_hold,
  remains, sweep_now, with_overdue_return, with_server,
}

with scenarios

test "a preview changes nothing, and shows what the sweep then does" {
  with_server(() => {
    officer = open_archive()
    _ = file_return(officer, "open", ann)
    id = file_return(officer, "c1", ann)
    close_case(officer, "c1", "2026-01-01")

    shown = officer.get("/preview")
    expect shown.int_at("records.size") == 1 and shown.text_at("records.0.id") == id
    expect shown.json_at("records.0.changes.income.now") == exact_income
    expect shown.json_at("records.0.changes.income.becomes") == banded_income
    expect not shown.contains("deductions")
    expect remains(officer, id, "income") == exact_income

    _ = sweep_now(officer)
    expect remains(officer, id, "postcode") == shown.json_at("records.0.changes.postcode.becomes")
    expect officer.get("/preview").int_at("records.size") == 0
  })
}

test "a preview looks ahead, and names the holds that stand in the way" {
  with_server(() => {
    (officer, legal) = (open_archive(), hire(:legal))
    _ = file_return(officer, "c1", ann)
    close_case(officer, "c1", "2027-01-01")
    held_by = place_hold(legal, "subject", "t1")

    expect legal.get("/preview?on=2027-12-31").int_at("records.size") == 0
    later = legal.get("/preview?on=2032-01-01")
    expect later.json_at("records.0.changes.income.becomes") == erased
    expect later.text_at("records.0.holds.0") == held_by
    expect legal.get("/preview?on=soon").status() == 400
  })
}

test "a preview's pages list each record that has something due, once" {
  with_server(() => {
    officer = open_archive()
    var due = List<Text>()
    for _ in 0..5 {
      due.push(file_return(officer, "old", ann))
      _ = file_return(officer, "open", ann)
    }

    close_case(officer, "old", "2020-01-01")

    var listed = List<Text>(), after = ""
    loop {
      page = officer.get("/preview?limit=2&after={after}")
      listed += List.filled_by(page.int_at("records.size"), at => page.text_at("records.{at}.id"))
      if not page.contains(`"next"`) { break }
      after = page.text_at("next")
    }

    expect listed == due.sorted()
  })
}

test "a preview may be for a day that has passed" {
  with_overdue_return((officer, id) => {
    expect officer.get("/preview?on=2022-06-29").int_at("records.size") == 0
    shown = officer.get("/preview?on=2022-06-30")
    expect shown.int_at("records.size") == 1 and shown.text_at("records.0.id") == id
  })
}

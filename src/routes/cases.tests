import server/scenarios
import /src/scene { ann, close_case, file_return, open_archive, with_server }

with scenarios

test "a case's event times the steps of its records, until it's withdrawn" {
  with_server(() => {
    officer = open_archive()
    (id, other) = (file_return(officer, "c1", ann), file_return(officer, "c2", ann))
    waiting = `{"field":"income","event":"closed","keep":{"band":10000}}`
    expect officer.get("/records/{id}").json_at("steps.0") == waiting
    expect officer.get("/records/{id}").text_at("steps.2.due_on") == "2037-03-01"

    close_case(officer, "c1", "2026-01-31")
    close_case(officer, "c1", "2027-01-31")
    expect officer.get("/cases/c1/events").json_at("events") == `{"closed":"2027-01-31"}`
    expect officer.get("/records/{id}").text_at("steps.0.due_on") == "2028-01-31"
    expect officer.get("/records/{other}").json_at("steps.0") == waiting

    expect officer.delete("/cases/c1/events/closed").status() == 204
    expect officer.delete("/cases/c1/events/closed").status() == 404
    expect officer.get("/records/{id}").json_at("steps.0") == waiting
  })
}

test "a case can't replace its records' filing dates, or have too many events" {
  with_server(() => {
    officer = open_archive()
    date = `{"on":"2000-01-01"}`
    expect officer.put("/cases/c1/events/filed", date).status() == 400
    for n in 0..max_events {
      expect officer.put("/cases/c1/events/e{n}", date).status() == 200
    }

    expect officer.put("/cases/c1/events/closed", date).status() == 409
  })
}

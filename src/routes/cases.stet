// A case's events, such as its closing, which the steps of its records are timed from.
import error
import json { Json }
import time { Date }
import server/http { Request, Response }
import server/verbs { Verbs }
import /src/access { Custodian, Officer }
import /src/daily
import /src/form { Name }
import /src/memory/room
import /src/schedule { Events }
import /src/state { Case, database }

const max_events = 200

pub fn add_routes(edit router: http.Router<Text>) {
  router.read("GET /cases/:name/events", list)
  router.write("PUT /cases/:name/events/:event", set)
  router.write("DELETE /cases/:name/events/:event", withdraw)
}

data CaseEvents is Json { events: Events }

fn list(_: Custodian, name: Name) -> CaseEvents {
  CaseEvents { events: database.state().case(name).events }
}

data EventDate is Json { on: Date }

fn set(officer: Officer, request: Request, name: Name, event: Name, date: EventDate) -> Response {
  error.check(event != schedule.filed, "that event is each record's own filed_on", code: "invalid")
  room.write(request, officer, (state, tx) => {
    daily.refuse_if_late(state, tx.now)
    var case = state.case(name)
    case.events[event] = date.on
    if case.events.size > max_events {
      fail error.conflict("a case has at most {max_events} events")
    }

    state.cases.put(name, case)
    http.json_of(200, CaseEvents { events: case.events })
  })
}

// As when a case is reopened. The steps that haven't been applied wait for the event again.
fn withdraw(officer: Officer, request: Request, name: Name, event: Name) -> Response {
  room.write(request, officer, (state, tx) => {
    daily.refuse_if_late(state, tx.now)
    var case = state.case(name)
    _ = error.found(case.events.swap_remove(event))
    state.cases.put(name, case)
    http.empty(204)
  })
}

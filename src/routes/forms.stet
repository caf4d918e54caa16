// Defining form types.
import error
import json { Json }
import server/http { Request, Response }
import server/verbs { Verbs }
import /src/access { Officer, Reader }
import /src/daily
import /src/form { Form, Name }
import /src/memory/room
import /src/state { database }
import /src/wire { largest_body_bytes }

pub fn add_routes(edit router: http.Router<Text>) {
  // Adding a step reads all of the form's records.
  router.with(http.Options { max_body: largest_body_bytes, cpu: 30s }, group => {
    // allow(mass-assignment): whoever defines a form sets all of it.
    group.write("PUT /forms/:name", define)
  })

  router.read("GET /forms/:name", show)
  router.read("GET /forms", list)
}

fn define(officer: Officer, request: Request, name: Name, form: Form) -> Response {
  form.validate()
  room.write(request, officer, (state, tx) => {
    daily.refuse_if_late(state, tx.now)
    if not state.can_define(name, form) {
      fail error.conflict(
        "a form that has records has to keep its fields, and can only retime or add steps",
        code: "form_in_use",
      )
    }

    status: u16 = if state.forms.has(name) { 200 } else { 201 }
    state.forms.put(name, form)
    http.json_of(status, form)
  })
}

fn show(_: Reader, name: Name) -> Form { error.found(database.state().forms.get(name)) }

data FormNames is Json { forms: List<Text> }

fn list(_: Reader, request: Request) -> FormNames {
  database.read(request, state => FormNames { forms: state.forms.all().keys() })
}

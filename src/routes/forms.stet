// Defining form types.
import server/http { Request, Response, SignedIn }
import server/verbs { Verbs }
import /src/form { Form, Name }
import /src/state { database }

pub fn add_routes(edit router: http.Router<Text>) { router.write("PUT /forms/:name", define) }

fn define(caller: SignedIn<Text>, request: Request, name: Name, form: Form) -> Response {
  form.validate()
  database.write(request, caller, (state, _) => {
    status: u16 = if state.forms.has(name) { 200 } else { 201 }
    state.forms.put(name, form)
    http.json_of(status, form)
  })
}

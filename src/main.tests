// Tests of the whole service. Each module in src/routes/ has the tests of its own routes.
import server/access_test { Customer }
import server/request_search
import server/scenarios { anonymous, served_routes }
import ./scene {
  ann, close_case, correct, file_return, hire, hire_named, place_hold, release_hold, signed_in,
  tax_return, with_server,
}

with scenarios

// Who may use each route that isn't for everyone who has an account.
const allowed: List<(Text, List<Role>)> = [
  ("GET /users", [:admin]),
  ("POST /users", [:admin]),
  ("DELETE /users/:id", [:admin]),
  ("PUT /forms/:name", [:officer]),
  ("GET /forms/:name", [:researcher, :officer, :legal]),
  ("GET /forms", [:researcher, :officer, :legal]),
  ("POST /forms/:name/records", [:officer]),
  ("POST /records/:id/corrections", [:officer]),
  ("GET /records/:id", [:officer, :legal]),
  ("GET /records/:id/versions", [:officer, :legal]),
  ("GET /cases/:name/records", [:officer, :legal]),
  ("GET /subjects/:name/records", [:officer, :legal]),
  ("GET /cases/:name/events", [:officer, :legal]),
  ("PUT /cases/:name/events/:event", [:officer]),
  ("DELETE /cases/:name/events/:event", [:officer]),
  ("POST /holds", [:legal]),
  ("POST /holds/:id/release", [:legal]),
  ("GET /holds/:id", [:officer, :legal]),
  ("GET /holds", [:officer, :legal]),
  ("POST /sweeps", [:officer]),
  ("GET /sweeps/:id", [:officer, :legal]),
  ("GET /sweeps", [:officer, :legal]),
  ("GET /preview", [:officer, :legal]),
  ("POST /forms/:name/search", [:researcher, :officer, :legal]),
  ("POST /forms/:name/count", [:researcher, :officer, :legal]),
]

const unrestricted: List<Text> = ["POST /login", "POST /logout", "PUT /me/password", "GET /healthz"]

test "each route refuses exactly the roles that may not use it" {
  with_server(() => {
    clients = Role.all.map(role => (role, hire(role)))
    for (method, pattern) in served_routes() {
      route = "{method} {pattern}"
      if unrestricted.has(route) { continue }

      (_, roles) =
        allowed.first_where(((listed, _)) => listed == route) else panic("{route} isn't listed")
      path = pattern.replace(":", "")
      body = if method == "GET" { "" } else { `{}` }
      expect anonymous().call(method, path, body).status() == 401
      for (role, client) in clients {
        expect (client.call(method, path, body).status() == 403) == not roles.has(role)
      }
    }
  })
}

// Passes through each state that's hard to reach by chance. Everyone shares one archive.
fn set_up(name: Str) -> Customer {
  (officer, legal) = (hire_named("{name}-officer", :officer), hire_named("{name}-legal", :legal))
  _ = officer.put("/forms/tax", tax_return)
  id = file_return(officer, name, ann)
  _ = correct(officer, id, 1, `"values":{"income":61777,"postcode":null},"subject":"t2"`)
  close_case(officer, name, "2026-01-01")
  release_hold(legal, place_hold(legal, "record", id))
  _ = place_hold(legal, "case", name)
  _ = officer.post("/sweeps", "")
  _ = officer.post(
    "/forms/tax/search",
    `{"where":{"taxable":{"from":1},"postcode":{"equals":"N1"}}}`,
  )
  Customer { people: [officer, legal, signed_in("root")] }
}

// This sends thousands of generated requests, and fails if one breaks a rule in state_rules.stet,
// causes a panic or gets a 500.
test "no sequence of requests breaks a rule" (seed: request_search.Seed) {
  request_search.run(with_server, seed, set_up)
}

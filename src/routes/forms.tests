import server/scenarios { anonymous, kill, start }
import /src/scene { hire, with_server }

with scenarios

const wages = `{"fields":[{"name":"income","kind":"number"}]}`

test "a form is defined once, and survives a crash" {
  with_server(() => {
    officer = hire(:officer)
    expect anonymous().put("/forms/wages", wages).status() == 401
    expect officer.put("/forms/wages", wages).status() == 201

    kill()
    start([])
    expect officer.get("/forms").json_at("forms") == `["wages"]`
    expect officer.get("/forms/wages").text_at("fields.0.name") == "income"
    expect officer.get("/forms/other").status() == 404
    expect officer.put("/forms/wages", wages).status() == 200
  })
}

test "a form's fields have different, plain names" {
  with_server(() => {
    officer = hire(:officer)
    twice = `{"fields":[{"name":"a","kind":"number"},{"name":"a","kind":"text"}]}`
    expect officer.put("/forms/wages", twice).text_at("field") == "fields[1].name"
    expect officer.put("/forms/wages", wages.replace("income", "Net pay")).status() == 400
    expect officer.put("/forms/wages", `{"fields":[]}`).status() == 400
  })
}

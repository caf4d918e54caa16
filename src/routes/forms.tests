import server/scenarios { anonymous, kill, start }
import /src/scene { ann, file_return, hire, open_archive, tax_return, with_server }

with scenarios

const wages = `{"fields":[{"name":"income","kind":"number"}]}`

test "a form is defined once, and survives a crash" {
  with_server(() => {
    officer = hire(:officer)
    expect anonymous().put("/forms/wages", wages).status() == 401
    expect officer.put("/forms/wages", wages).status() == 201

    kill()
    start([])
    expect officer.get("/forms").json_at("forms") == `["wages"]`
    expect officer.get("/forms/wages").text_at("fields.0.name") == "income"
    expect officer.get("/forms/other").status() == 404
    expect officer.put("/forms/wages", wages).status() == 200
  })
}

test "a form's fields have different, plain names" {
  with_server(() => {
    officer = hire(:officer)
    twice = `{"fields":[{"name":"a","kind":"number"},{"name":"a","kind":"text"}]}`
    expect officer.put("/forms/wages", twice).text_at("field") == "fields[1].name"
    expect officer.put("/forms/wages", wages.replace("income", "Net pay")).status() == 400
    expect officer.put("/forms/wages", `{"fields":[]}`).status() == 400
  })
}

// A form with one field, whose steps keep each of `details` in turn.
fn with_steps(kind: Str, details: [Str]) -> Text {
  steps = details.map(detail => `{"event":"closed","years":1,"keep":` + detail + `}`).join(",")
  `{"fields":[{"name":"a","kind":"` + kind + `","steps":[` + steps + `]}]}`
}

test "each step has to suit its field, and keep no more than the one before" {
  with_server(() => {
    officer = hire(:officer)
    for good in [
      with_steps("number", [`{"band":10}`, `{"band":50}`, `"nothing"`]),
      with_steps("date", [`"month"`, `"year"`]),
      with_steps("text", [`{"prefix":4}`, `{"prefix":2}`]),
    ] {
      expect officer.put("/forms/good", good).status() is 200 | 201
    }

    for bad in [
      with_steps("number", [`{"band":10}`, `{"band":25}`]),
      with_steps("number", [`"nothing"`, `{"band":10}`]),
      with_steps("number", [`"year"`]),
      with_steps("date", [`"year"`, `"month"`]),
      with_steps("text", [`{"prefix":2}`, `{"prefix":4}`]),
    ] {
      expect officer.put("/forms/bad", bad).text_at("field") == "fields[0]"
    }

    expect officer.put("/forms/bad", with_steps("number", [`{"band":0}`])).status() == 400
  })
}

test "a computed field has its own name, and uses each of some number fields once" {
  with_server(() => {
    officer = hire(:officer)
    fields = `{"fields":[{"name":"n","kind":"number"},{"name":"t","kind":"text"}],"computed":[`
    expect officer.put("/forms/f", fields + `{"name":"c","subtract":["n"]}]}`).status() == 201
    for computed in [
      `{"name":"n","add":["n"]}`,
      `{"name":"c"}`,
      `{"name":"c","add":["t"]}`,
      `{"name":"c","add":["c"]}`,
      `{"name":"c","add":["n"],"subtract":["n"]}`,
    ] {
      expect officer.put("/forms/f", fields + computed + `]}`)
        .text_at("field")
        .starts_with("computed[0]")
    }
  })
}

test "a form that has records can retime and add steps, but not drop one or change its fields" {
  with_server(() => {
    officer = open_archive()
    _ = file_return(officer, "c1", ann)
    expect officer.put("/forms/tax", tax_return.replace(`"years": 5`, `"years": 7`)).status() == 200
    wider = tax_return.replace(`10000}}`, `10000}}, {"event": "closed", "keep": {"band": 50000}}`)
    expect officer.put("/forms/tax", wider).status() == 200
    expect officer.put("/forms/tax", wider.replace("10000", "25000")).status() == 409
    expect officer.put("/forms/tax", wider.replace("income", "wages")).status() == 409
  })
}

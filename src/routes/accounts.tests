import tasks
import server/scenarios { anonymous, kill, served_routes, start }
import /src/scene { hire, hire_named, signed_in, with_server }

with scenarios

test "an admin adds people with a role, and can shut them out" {
  with_server(() => {
    (admin, officer) = (signed_in("root"), hire(:officer))
    users = admin.get("/users")
    expect users.text_at("users.0.role") == "admin" and users.text_at("users.1.role") == "officer"
    expect officer.get("/forms").status() == 200

    expect admin.delete("/users/{users.text_at("users.1.id")}").status() == 204
    expect officer.get("/forms").status() == 401
    expect admin.delete("/users/{users.text_at("users.0.id")}").status() == 403
    expect admin.delete("/users/nobody").status() == 404
  })
}

test "an admin can shut out another admin" {
  with_server(() => {
    (root, other) = (signed_in("root"), hire(:admin))
    expect root.delete("/users/{root.get("/users").text_at("users.1.id")}").status() == 204

    accomplice = `{"name":"accomplice","password":"a long password","role":"legal"}`
    expect other.post("/users", accomplice).status() == 401
  })
}

test "every account can be shut out of every route, even the first admin's" {
  with_server(() => {
    admin = hire_named("keeper", :admin)
    for role in Role.all { _ = hire(role) }
    users = admin.get("/users")
    for at in 0..users.int_at("users.size") {
      name = users.text_at("users.{at}.name")
      if name == "keeper" { continue }

      leaver = signed_in(name)
      expect admin.delete("/users/{users.text_at("users.{at}.id")}").status() == 204
      expect anonymous().post("/login", "name={name}&password={name}+password", :form).status()
        == 403
      for (method, pattern) in served_routes() {
        if pattern == "/login" or pattern == "/healthz" { continue }
        body = if method == "GET" { "" } else { `{}` }
        expect leaver.call(method, pattern.replace(":", ""), body).status() == 401
      }
    }
  })
}

test "when two admins shut each other out at once, one of them is left" {
  with_server(() => {
    admins = [signed_in("root"), hire(:admin)]
    users = admins[0].get("/users")
    _ = simulate(
      only: [],
      () => tasks.map_index(
        2,
        at => admins[at].delete("/users/{users.text_at("users.{1 - at}.id")}"),
      ),
    )
    expect admins.map(admin => admin.get("/users").status()).sorted() == [200, 401]
  })
}

test "someone can replace the password that the admin gave them" {
  with_server(() => {
    change = `{"old_password":"legal password","new_password":"only I know this"}`
    expect hire(:legal).put("/me/password", change).status() == 200
    expect anonymous().post("/login", "name=legal&password=legal+password", :form).status() == 401
    expect anonymous().post("/login", "name=legal&password=only+I+know+this", :form).status() == 200
  })
}

test "logging out ends just that session, even after a restart" {
  with_server(() => {
    (first, second) = (hire(:legal), signed_in("legal"))
    expect first.post("/logout", "").status() == 204
    expect first.get("/holds").status() == 401 and second.get("/holds").status() == 200

    kill()
    start([])
    expect first.get("/holds").status() == 401 and second.get("/holds").status() == 200
  })
}

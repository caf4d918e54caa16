// Helpers for the tests that run the real server on a simulated network, disk and clock.
import json
import server/scenarios { TestClient, anonymous, as_user }
import ./access { Role }
import ./main

// The scene begins on 2027-03-01, just after 09:00 UTC.
pub fn with_server(scene: fn()) {
  scenarios.run(main.main, settings: ["ADMIN_NAME=root", "ADMIN_PASSWORD=root password"], scene)
}

pub fn signed_in(name: Str) -> TestClient {
  as_user(name)
    .with_login(anonymous().post("/login", "name={name}&password={name}+password", :form))
}

// Adds someone who is named for their role, and logs them in.
pub fn hire(role: Role) -> TestClient {
  user =
    json.object().put("name", role.name).put("password", "{role.name} password").put("role", role)
  expect signed_in("root").post("/users", user.finish()).status() == 201
  signed_in(role.name)
}

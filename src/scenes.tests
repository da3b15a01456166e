// Helpers for the tests that run the real server on a simulated network, disk and clock.
import json
import server/scenarios { TestClient, anonymous, as_user }
import ./access { Role }
import ./main

pub fn with_server(scene: fn()) {
  scenarios.run(main.main, settings: ["ADMIN_NAME=root", "ADMIN_PASSWORD=root password"], scene)
}

pub fn logged_in(name: Str) -> TestClient {
  as_user(name)
    .with_login(anonymous().post("/login", "name={name}&password={name}+password", :form))
}

// Has the admin add an account, and logs in to it.
pub fn hire(name: Str, role: Role) -> TestClient {
  person = json.object().put("name", name).put("password", "{name} password").put("role", role.name)
  expect logged_in("root").post("/people", person.finish()).status() == 201
  logged_in(name)
}

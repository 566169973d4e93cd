// Helpers for the tests that run the real server on a simulated network, disk and clock.
import json
import server/scenarios { TestClient, anonymous, as_user }
import ./main

pub fn with_server(scene: fn()) {
  scenarios.run(main.main, settings: ["ADMIN_NAME=admin", "ADMIN_PASSWORD=admin password"], scene)
}

pub fn signed_in(name: Str) -> TestClient {
  as_user(name)
    .with_login(anonymous().post("/login", "name={name}&password={name}+password", :form))
}

// Makes an account with this role, which is JSON, and logs it in.
pub fn add_account(admin: TestClient, name: Str, role: Str) -> TestClient {
  body = "\{\"name\":\"{name}\",\"password\":\"{name} password\",\"role\":{role}}"
  expect admin.post("/accounts", body).status() == 201
  signed_in(name)
}

pub fn add_publisher(admin: TestClient, id: Str, kind: Str) {
  body = json.object().put("id", id).put("name", id).put("kind", kind).finish()
  expect admin.post("/publishers", body).status() == 201
}

// Steps for the tests that run the real server on a simulated network, disk and clock.
import server/scenarios { TestClient, anonymous, as_user }
import ./main

pub fn with_server(scene: fn()) {
  scenarios.run(main.main, settings: ["OWNER_NAME=olga", "OWNER_PASSWORD=olga password"], scene)
}

pub fn log_in(name: Str) -> TestClient {
  as_user(name)
    .with_login(anonymous().post("/login", "name={name}&password={name}+password", :form))
}

pub fn owner() -> TestClient { log_in("olga") }

pub fn member(name: Str, role: Str) -> TestClient {
  joined = anonymous().post("/join", "name={name}&password={name}+password", :form)
  expect owner().put("/members/{name}/role", "\{\"role\":\"{role}\"}").status() == 204
  as_user(name).with_login(joined)
}

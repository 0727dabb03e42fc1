// The people who call the server in scenes.
import server/scenarios { TestClient, anonymous, as_user }
import ./main

pub fn with_server(scene: fn()) { scenarios.run(main.main, scene) }

pub fn sign_up(name: Str) -> TestClient {
  as_user(name).with_login(anonymous().post("/join", "name={name}&password={name}+password", :form))
}

pub fn log_in(name: Str) -> TestClient {
  as_user(name)
    .with_login(anonymous().post("/login", "name={name}&password={name}+password", :form))
}

// Returns the new job's id.
pub fn start_job(owner: TestClient, kind: Str = "export") -> Text {
  owner.post("/jobs", "\{\"kind\":\"{kind}\"}").text_at("id")
}

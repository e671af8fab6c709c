// Steps that the scenes share. A scene runs the real server on a simulated network, disk and clock.
import json
import server/scenarios { TestClient, anonymous, as_user }
import ./main

pub fn with_server(scene: fn()) { scenarios.run(main.main, scene) }

pub fn sign_up(name: Str) -> TestClient {
  as_user(name).with_login(anonymous().post("/join", "name={name}&password={name}+password", :form))
}

// Adds a bridge whose growth limit is 50 mm, and returns its path.
pub fn add_bridge(lead: TestClient) -> Text {
  body = json.object().put("name", "{lead.name} road").put("growth_limit_mm", 50).finish()
  "/bridges/{lead.post("/bridges", body).text_at("id")}"
}

pub fn hire_inspector(lead: TestClient, bridge: Str, name: Str) -> TestClient {
  inspector = sign_up(name)
  expect lead.put("{bridge}/crew/{name}", `{"role":"inspector"}`).status() == 200
  inspector
}

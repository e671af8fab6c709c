// Steps that the scenes share. A scene runs the real server on a simulated network, disk and clock.
import json
import server/scenarios { Reply, TestClient, anonymous, as_user }
import ./findings { Findings }
import ./main
import ./samples { between }
import ./stretches { Stretch }

pub fn with_server(scene: fn()) { scenarios.run(main.main, scene) }

pub fn sign_up(name: Str) -> TestClient {
  as_user(name).with_login(anonymous().post("/join", "name={name}&password={name}+password", :form))
}

// Adds a bridge whose growth limit is 50 mm, and returns its path.
pub fn add_bridge(lead: TestClient) -> Text {
  body = json.object().put("name", "{lead.name} road").put("growth_limit_mm", 50).finish()
  "/bridges/{lead.post("/bridges", body).text_at("id")}"
}

pub fn hire_inspector(lead: TestClient, bridge: Str, name: Str) -> TestClient {
  inspector = sign_up(name)
  expect lead.put("{bridge}/crew/{name}", `{"role":"inspector"}`).status() == 200
  inspector
}

// Describes a beam of 10 m.
pub fn put_member(
  lead: TestClient,
  bridge: Str,
  label: Str,
  span: Int,
  access: Str,
  adjoins: List<Text>,
) -> Reply {
  body = json.object()
    .put("kind", "beam")
    .put("span", span)
    .put("length_mm", 10_000)
    .put("access", access)
    .put("adjoins", adjoins)
    .finish()
  lead.put("{bridge}/members/{label}", body)
}

// Four members in a chain: D1, G1, G2 and G3.
pub fn describe_two_spans(lead: TestClient, bridge: Str) {
  expect put_member(lead, bridge, "D1", 1, "foot", []).status() == 201
  expect put_member(lead, bridge, "G1", 1, "boat", ["D1"]).status() == 201
  expect put_member(lead, bridge, "G2", 2, "lift", ["G1"]).status() == 201
  expect put_member(lead, bridge, "G3", 2, "boat", ["G2"]).status() == 201
}

// Signs Ann up, with a bridge whose members are described. Returns her and the bridge's path.
pub fn lead_with_bridge() -> (TestClient, Text) {
  ann = sign_up("ann")
  bridge = add_bridge(ann)
  describe_two_spans(ann, bridge)
  (ann, bridge)
}

// Opens an inspection that plans to visit these members, and returns its path.
pub fn open_inspection(lead: TestClient, bridge: Str, members: List<Text>) -> Text {
  opened = lead.post("{bridge}/inspections", json.object().put("members", members).finish())
  "{bridge}/inspections/{opened.int_at("inspection")}"
}

// An inspection's route in short, as in "foot: D1; boat: G1 G3".
pub fn route_of(client: TestClient, inspection: Str) -> Text {
  reply = client.get(inspection)
  legs = List.filled_by(reply.int_at("route.size"), leg => {
    stops = List.filled_by(reply.int_at("route.{leg}.stops.size"), stop => {
      reply.text_at("route.{leg}.stops.{stop}.member")
    })

    "{reply.text_at("route.{leg}.access")}: {stops.join(" ")}"
  })

  legs.join("; ")
}

// Records these findings at a stop. All of its 10 m were seen, unless `seen` says otherwise.
pub fn survey(
  client: TestClient,
  inspection: Str,
  label: Str,
  findings: Findings = Findings {},
  revision: Int = 0,
  seen: List<Stretch> = [between(0, 10_000)],
) -> Reply {
  body = json.object()
    .put("seen", seen)
    .put("revision", revision)
    .put("measured", findings.measured)
    .put("repaired", findings.repaired)
    .put("unreachable", findings.unreachable)
    .put("found", findings.found)
    .finish()
  client.put("{inspection}/stops/{label}", body)
}

pub fn drop_stop(lead: TestClient, inspection: Str, label: Str) -> Reply {
  lead.delete("{inspection}/stops/{label}")
}

pub fn close_inspection(lead: TestClient, inspection: Str) -> Reply {
  lead.post("{inspection}/close", "")
}

// Runs a whole inspection that plans to visit one member, and returns its path.
pub fn inspect(lead: TestClient, bridge: Str, label: Str, findings: Findings) -> Text {
  inspection = open_inspection(lead, bridge, [label])
  expect survey(lead, inspection, label, findings).status() == 200
  expect close_inspection(lead, inspection).status() == 200
  inspection
}

// The steps that scenes are made of. A scene runs the real server on a simulated network, disk and
// clock. It names a bridge or an inspection by its path, and sample_bridges.tests has bridges to
// start from. A step that returns a Reply leaves the scene to judge it, and the others must
// succeed.
import json
import server/scenarios { Reply, TestClient, anonymous, as_user }
import ./condition { Condition }
import ./events { Change, Event }
import ./findings { Findings }
import ./main
import ./samples { between }
import ./stretches { Stretch }

pub fn with_server(scene: fn()) { scenarios.run(main.main, scene) }

pub fn sign_up(name: Str) -> TestClient {
  as_user(name).with_login(anonymous().post("/join", "name={name}&password={name}+password", :form))
}

// ## Describing a bridge

// Adds a bridge with no members, whose growth limit is 50 mm, and returns its path.
pub fn add_bridge(lead: TestClient) -> Text {
  body = json.object().put("name", "{lead.name} road").put("growth_limit_mm", 50).finish()
  "/bridges/{lead.post("/bridges", body).text_at("id")}"
}

pub fn hire_inspector(lead: TestClient, bridge: Str, name: Str) -> TestClient {
  inspector = sign_up(name)
  expect lead.put("{bridge}/crew/{name}", `{"role":"inspector"}`).status() == 200
  inspector
}

pub fn put_member(
  lead: TestClient,
  bridge: Str,
  label: Str,
  span: Int,
  access: Str,
  adjoins: List<Text>,
  kind: Str = "beam",
  length_mm: Int = 10_000,
) -> Reply {
  body = json.object()
    .put("kind", kind)
    .put("span", span)
    .put("length_mm", length_mm)
    .put("access", access)
    .put("adjoins", adjoins)
    .finish()
  lead.put("{bridge}/members/{label}", body)
}

// ## Inspecting it

// Opens an inspection with this JSON as its plan, and returns its path.
pub fn open_with(lead: TestClient, bridge: Str, plan: Str) -> Text {
  opened = lead.post("{bridge}/inspections", plan)
  expect opened.status() == 201
  expect not opened.contains("overdue")  // Only a stop's own reply has those stretches.
  "{bridge}/inspections/{opened.int_at("inspection")}"
}

// Opens an inspection that plans to visit these members, and returns its path.
pub fn open_inspection(lead: TestClient, bridge: Str, members: List<Text>) -> Text {
  open_with(lead, bridge, json.object().put("members", members).finish())
}

// Sends these findings for a stop. Its first 10 m were seen, unless `seen` says otherwise.
pub fn survey(
  client: TestClient,
  inspection: Str,
  label: Str,
  findings: Findings = Findings {},
  revision: Int = 0,
  seen: List<Stretch> = [between(0, 10_000)],
) -> Reply {
  body = json.object()
    .put("seen", seen)
    .put("revision", revision)
    .put("measured", findings.measured)
    .put("repaired", findings.repaired)
    .put("unreachable", findings.unreachable)
    .put("found", findings.found)
    .finish()
  client.put("{inspection}/stops/{label}", body)
}

pub fn save_survey(
  client: TestClient,
  inspection: Str,
  label: Str,
  seen: List<Stretch>,
  findings: Findings = Findings {},
) {
  expect survey(client, inspection, label, findings, seen: seen).status() == 200
}

pub fn drop_stop(lead: TestClient, inspection: Str, label: Str) -> Reply {
  lead.delete("{inspection}/stops/{label}")
}

pub fn close_inspection(lead: TestClient, inspection: Str) -> Reply {
  lead.post("{inspection}/close", "")
}

pub fn finish_inspection(lead: TestClient, inspection: Str) {
  expect close_inspection(lead, inspection).status() == 200
}

// Runs a whole inspection that plans to visit one member, and returns its path.
pub fn inspect(lead: TestClient, bridge: Str, label: Str, findings: Findings) -> Text {
  inspection = open_inspection(lead, bridge, [label])
  expect survey(lead, inspection, label, findings).status() == 200
  finish_inspection(lead, inspection)
  inspection
}

// ## Reading replies

// An inspection's route in short, as in "foot: D1; boat: G1 G3".
pub fn route_of(client: TestClient, inspection: Str) -> Text {
  reply = client.get(inspection)
  legs = List.filled_by(reply.int_at("route.size"), leg => {
    stops = List.filled_by(reply.int_at("route.{leg}.stops.size"), stop => {
      reply.text_at("route.{leg}.stops.{stop}.member")
    })

    "{reply.text_at("route.{leg}.access")}: {stops.join(" ")}"
  })

  legs.join("; ")
}

pub fn is_refusal(reply: Reply, status: Int, code: Str) -> Bool {
  reply.status() == status and reply.text_at("error") == code
}

// Whether these are the lengths in each grade of a part of the reply, such as "survey" or "totals".
pub fn has_lengths(reply: Reply, part: Str, lengths: Condition) -> Bool {
  reply.json_at("{part}.condition") == json.encode(lengths)
}

// Each event's defect, change and growth.
pub fn changes_at(reply: Reply, path: Str = "survey.events") -> List<(Int, Change, Int)> {
  events = json.decode<List<Event>>(reply.json_at(path)) catch _ { panic("they're events") }
  events.map(event => (event.defect, event.change, event.growth_mm))
}

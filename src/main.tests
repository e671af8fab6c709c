// Tests of the whole server: who may use each route, and what survives a failure.
import server/access_test { Customer }
import server/request_search
import server/scenarios { TestClient }
import server/two_worlds
import ./findings { Findings, NewDefect }
import ./sample_bridges { add_chain }
import ./samples { measured, new_crack }
import ./scenes {
  add_bridge, drop_stop, hire_inspector, inspect, open_inspection, put_member, route_of, sign_up,
  survey, with_server,
}

with scenarios

fn visit_briefly(lead: TestClient, inspector: TestClient, bridge: Str) {
  _ = inspect(lead, bridge, "G1", Findings { found: [new_crack(100, 200), new_crack(300, 400)] })
  second = open_inspection(lead, bridge, ["G3"])
  findings = Findings { measured: [measured(1, 100, 210)], unreachable: [2] }
  expect survey(inspector, second, "G1", findings).status() == 200
}

// Sends every field of a survey, since the access test can't make them all up.
fn visit_fully(lead: TestClient, inspector: TestClient, bridge: Str) {
  rust = NewDefect { ..new_crack(0, 50), kind: :corrosion, grade: :severe }
  cracks = List.filled_by(6, i => new_crack(200 * i, 200 * i + 100))
  _ = inspect(lead, bridge, "G1", Findings { found: cracks })
  second = open_inspection(lead, bridge, ["G3"])
  findings = Findings {
    measured: [measured(1, 0, 110, :poor), measured(6, 1_000, 1_100, :severe)],
    repaired: [2, 3],
    unreachable: [4, 5],
    found: [rust, NewDefect { ..rust, grade: :poor }],
  }

  expect survey(inspector, second, "G1", findings).status() == 200
  expect inspector.put("{second}/stops/G2", `{"seen":[],"note":"No lift"}`).status() == 200
}

// A customer is one bridge's crew.
fn set_up_customer(name: Str, make_visits: fn(TestClient, TestClient, Str)) -> Customer {
  lead = sign_up(name)
  bridge = add_chain(lead)
  inspector = hire_inspector(lead, bridge, "{name}-inspector")
  spare = hire_inspector(lead, bridge, "{name}-spare")
  make_visits(lead, inspector, bridge)
  expect drop_stop(lead, "{bridge}/inspections/2", "G3").status() == 204

  // Some routes only work between inspections, and some only before the first survey.
  _ = add_chain(lead)
  bare = add_bridge(lead)
  expect lead.delete(open_inspection(lead, bare, [])).status() == 204
  _ = open_inspection(lead, bare, [])
  Customer {
    people: [lead, inspector],
    refused: [
      (
        inspector,
        "POST PUT DELETE /bridges/:bridge/* except /bridges/:bridge/inspections/:number/stops/:label",
      ),
      (inspector, "DELETE /bridges/:bridge/inspections/:number/stops/:label"),
    ],
    leavers: [(spare, lead.new_request("DELETE", "{bridge}/crew/{name}-spare", ""))],
  }
}

test "each route keeps crews apart" {
  set_time_limit(5m)

  // Anyone can be on several crews, so a lead may name an account that works for someone else.
  access_test.run(with_server, name => set_up_customer(name, visit_fully), [
    :shared_input("/bridges/:bridge/crew/:name", "name"),
  ])
}

test "an outsider can't tell what members, links or crew a bridge has" {
  set_time_limit(5m)
  two_worlds.run(with_server, worlds => {
    (ann, bob, eve) = (sign_up("ann"), sign_up("bob"), sign_up("eve"))
    (hidden, own) = (add_bridge(ann), add_bridge(eve))
    expect put_member(eve, own, "G1", 1, "foot", []).status() == 201

    _ = worlds.secretly(owner: ann, outsiders: [eve], () => {
      expect put_member(ann, hidden, "G1", 1, "foot", []).status() == 201
      expect put_member(ann, hidden, "X1", 1, "foot", ["G1"]).status() == 201
      ann.put("{hidden}/crew/{bob.name}", `{"role":"lead"}`)
    })

    for bridge in [hidden, own] {
      _ = put_member(eve, bridge, "G1", 1, "foot", ["X1"])
      _ = eve.post("{bridge}/inspections", `{"members":["X1"]}`)
      _ = eve.delete("{bridge}/crew/{bob.name}")
      _ = eve.get("{bridge}/members?limit=1")
    }

    _ = eve.get("/bridges?limit=1")
  })
}

test "no sequence of requests breaks a rule" (seed: request_search.Seed) {
  set_time_limit(5m)
  request_search.run(with_server, seed, name => set_up_customer(name, visit_briefly))
}

// This runs many times, each with a different crash, power loss, full disk or failed sync.
test "whatever fails, a survey is saved with its widening or not at all, and a retry is safe" {
  set_time_limit(2m)
  with_server(() => {
    ann = sign_up("ann")
    bridge = add_chain(ann)
    _ = inspect(ann, bridge, "G1", Findings { found: [new_crack(100, 200)] })
    second = open_inspection(ann, bridge, [])
    sender = ann.with_header("idempotency-key", "survey-1")
    grown = Findings { measured: [measured(1, 100, 900)] }
    widened = "foot: D1; boat: G1; lift: G2"

    reply = simulate(() => survey(sender, second, "G1", grown))
    is_saved = ann.get("{second}/stops/G1").json_at("is_surveyed") == "true"
    if reply.end is :status(200) { expect is_saved }
    expect route_of(ann, second) == if is_saved { widened } else { "boat: G1" }

    expect survey(sender, second, "G1", grown).int_at("survey.revision") == 1
    expect route_of(ann, second) == widened
  })
}

// Scenes in which growth adds a neighbor that the crew then can't reach.
import server/scenarios { kill, start }
import ./findings { Findings }
import ./mill_road { MillRoad, one_span }
import ./samples { between, measured, new_crack }
import ./scenes { close_inspection, drop_stop, route_of, sign_up, survey, with_server }

with scenarios

fn measure_crack(bridge: MillRoad, inspection: Str, to_mm: Int) {
  findings = Findings { measured: [measured(1, 1_000, to_mm)] }
  bridge.record(inspection, "G1", [between(0, 12_000)], findings)
}

// In the second inspection, G1's crack grows by 1,000 mm, and nothing of D1 is seen.
fn without_lift() -> MillRoad {
  bridge = one_span(sign_up("ann"), [new_crack(1_000, 1_400)])
  second = bridge.open([])
  measure_crack(bridge, second, 2_400)
  bridge.record(second, "D1", [])
  bridge.close(second)
  bridge
}

// Opens an inspection that plans nothing, and has to visit D1 because of G1.
fn open_widened(bridge: MillRoad) -> Text {
  inspection = bridge.open([])
  expect route_of(bridge.lead, inspection) == "boat: G1; lift: D1"
  stop = bridge.lead.get("{inspection}/stops/D1")
  expect stop.json_at("is_planned") == "false" and stop.json_at("widened_by") == `["G1"]`
  inspection
}

test "a neighbor that nobody saw is a widened stop in the next inspection too" {
  with_server(() => {
    bridge = without_lift()
    ann = bridge.lead
    kill()
    start([])
    third = open_widened(bridge)
    refused = drop_stop(ann, third, "D1")
    expect refused.status() == 409 and refused.text_at("error") == "widened"
    expect ann.delete(third).status() == 204
    expect open_widened(bridge) == third

    measure_crack(bridge, third, 2_500)
    expect ann.get("{third}/stops/D1").json_at("widened_by") == `["G1"]`
    expect close_inspection(ann, third).status() == 409
    bridge.record(third, "D1", [between(0, 12_000)])
    expect survey(ann, third, "D1", revision: 1, seen: []).status() == 200
    bridge.close(third)

    fourth = open_widened(bridge)
    measure_crack(bridge, fourth, 2_500)
    bridge.record(fourth, "D1", [])
    bridge.close(fourth)

    // It stays a stop until some of it is seen, or it's removed.
    if each(false, true) {
      expect ann.delete("{bridge.path}/members/D1").status() == 204
      bridge.describe("D1", "deck", 1, 12_000, ["G1"], "lift")
    } else {
      fifth = open_widened(bridge)
      measure_crack(bridge, fifth, 2_500)
      bridge.record(fifth, "D1", [between(0, 100)])
      bridge.close(fifth)
    }

    expect route_of(ann, bridge.open([])) == "boat: G1"
  })
}

test "such a stop outlasts an edit, a lost link and damage that's found with nothing seen" {
  with_server(() => {
    bridge = without_lift()
    bridge.describe("D1", "deck", 1, 6_000, [], "lift")
    third = open_widened(bridge)
    bridge.record(third, "G1", [between(0, 12_000)], Findings { repaired: [1] })
    bridge.record(third, "D1", [], Findings { found: [new_crack(0, 10)] })
    bridge.close(third)

    expect bridge.lead.delete("{bridge.path}/members/G1").status() == 204
    stop = bridge.lead.get("{bridge.open(["D1"])}/stops/D1")
    expect stop.json_at("is_planned") == "true" and stop.json_at("widened_by") == `["G1"]`
  })
}

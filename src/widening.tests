// Scenes in which growth adds a neighbor that the crew then can't reach.
import server/scenarios { kill, start, TestClient }
import ./findings { Findings }
import ./sample_bridges { add_inspected_span }
import ./samples { between, measured, new_crack }
import ./scenes {
  close_inspection, drop_stop, finish_inspection, open_inspection, put_member, route_of,
  save_survey, sign_up, survey, with_server,
}

with scenarios

fn measure_crack(lead: TestClient, inspection: Str, to_mm: Int) {
  findings = Findings { measured: [measured(1, 1_000, to_mm)] }
  save_survey(lead, inspection, "G1", [between(0, 12_000)], findings)
}

// In the second inspection, G1's crack grows by 1,000 mm, and nothing of D1 is seen. Returns the
// bridge's path.
fn miss_widened_deck(lead: TestClient) -> Text {
  bridge = add_inspected_span(lead, [new_crack(1_000, 1_400)])
  second = open_inspection(lead, bridge, [])
  measure_crack(lead, second, 2_400)
  save_survey(lead, second, "D1", [])
  finish_inspection(lead, second)
  bridge
}

// Opens an inspection that plans nothing, and has to visit D1 because of G1.
fn open_widened(lead: TestClient, bridge: Str) -> Text {
  inspection = open_inspection(lead, bridge, [])
  expect route_of(lead, inspection) == "boat: G1; lift: D1"
  stop = lead.get("{inspection}/stops/D1")
  expect stop.json_at("is_planned") == "false" and stop.json_at("widened_by") == `["G1"]`
  inspection
}

test "a neighbor that nobody saw is a widened stop in the next inspection too" {
  with_server(() => {
    ann = sign_up("ann")
    bridge = miss_widened_deck(ann)
    kill()
    start([])
    third = open_widened(ann, bridge)
    refused = drop_stop(ann, third, "D1")
    expect refused.status() == 409 and refused.text_at("error") == "widened"
    expect ann.delete(third).status() == 204
    expect open_widened(ann, bridge) == third

    measure_crack(ann, third, 2_500)
    expect ann.get("{third}/stops/D1").json_at("widened_by") == `["G1"]`
    expect close_inspection(ann, third).status() == 409
    save_survey(ann, third, "D1", [between(0, 12_000)])
    expect survey(ann, third, "D1", revision: 1, seen: []).status() == 200
    finish_inspection(ann, third)

    fourth = open_widened(ann, bridge)
    measure_crack(ann, fourth, 2_500)
    save_survey(ann, fourth, "D1", [])
    finish_inspection(ann, fourth)

    // It stays a stop until some of it is seen, or it's removed.
    if each(false, true) {
      expect ann.delete("{bridge}/members/D1").status() == 204
      expect put_member(ann, bridge, "D1", 1, "lift", ["G1"], "deck", 12_000).status() == 201
    } else {
      fifth = open_widened(ann, bridge)
      measure_crack(ann, fifth, 2_500)
      save_survey(ann, fifth, "D1", [between(0, 100)])
      finish_inspection(ann, fifth)
    }

    expect route_of(ann, open_inspection(ann, bridge, [])) == "boat: G1"
  })
}

test "such a stop outlasts an edit, a lost link and damage that's found with nothing seen" {
  with_server(() => {
    ann = sign_up("ann")
    bridge = miss_widened_deck(ann)
    expect put_member(ann, bridge, "D1", 1, "lift", [], "deck", 6_000).status() == 200
    third = open_widened(ann, bridge)
    save_survey(ann, third, "G1", [between(0, 12_000)], Findings { repaired: [1] })
    save_survey(ann, third, "D1", [], Findings { found: [new_crack(0, 10)] })
    finish_inspection(ann, third)

    expect ann.delete("{bridge}/members/G1").status() == 204
    stop = ann.get("{open_inspection(ann, bridge, ["D1"])}/stops/D1")
    expect stop.json_at("is_planned") == "true" and stop.json_at("widened_by") == `["G1"]`
  })
}

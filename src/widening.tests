// Scenes in which growth adds a member's neighbors to the inspection.
import json
import tasks
import server/scenarios { kill, start, TestClient }
import ./condition { Condition }
import ./findings { Findings, NewDefect }
import ./sample_bridges { add_chain, add_inspected_span }
import ./samples { between, measured, new_corrosion, new_crack }
import ./scenes {
  changes_at, close_inspection, drop_stop, finish_inspection, has_lengths, inspect, open_inspection,
  put_member, route_of, save_survey, sign_up, survey, with_server,
}

with scenarios

test "growth beyond the limit adds the adjoining members, and growth at the limit doesn't" {
  with_server(() => {
    ann = sign_up("ann")
    bridge = add_chain(ann)
    _ = inspect(ann, bridge, "G1", Findings { found: [new_crack(100, 200)] })
    second = inspect(ann, bridge, "G1", Findings { measured: [measured(1, 80, 230)] })
    expect route_of(ann, second) == "boat: G1"

    third = open_inspection(ann, bridge, [])
    grown = survey(ann, third, "G1", Findings { measured: [measured(1, 60, 261)] })
    expect grown.json_at("widened_to") == `["D1","G2"]`
    expect route_of(ann, third) == "foot: D1; boat: G1; lift: G2"
    expect ann.get("{third}/stops/G2").json_at("widened_by") == `["G1"]`
    expect close_inspection(ann, third).text_at("message") == "stops without a survey: 2"

    // A correction doesn't take the stops away.
    expect survey(ann, third, "G1", Findings { repaired: [1] }, revision: 1).status() == 200
    expect route_of(ann, third) == "foot: D1; boat: G1; lift: G2"
  })
}

test "growth that's recorded as a new defect on the end of an old one widens too" {
  with_server(() => {
    ann = sign_up("ann")
    bridge = add_chain(ann)
    _ = inspect(ann, bridge, "G3", Findings { found: [new_crack(100, 200)] })
    second = open_inspection(ann, bridge, [])
    findings = Findings { measured: [measured(1, 100, 200)], found: [new_crack(200, 251)] }
    expect survey(ann, second, "G3", findings).json_at("widened_to") == `["G2"]`
  })
}

test "growth at the two ends of an unreachable defect adds up" {
  with_server(() => {
    ann = sign_up("ann")
    bridge = add_chain(ann)
    _ = inspect(ann, bridge, "G3", Findings { found: [new_crack(100, 200)] })
    second = open_inspection(ann, bridge, [])
    at_limit = Findings { unreachable: [1], found: [new_crack(75, 100), new_crack(200, 225)] }
    expect survey(ann, second, "G3", at_limit).json_at("widened_to") == "[]"
    beyond = Findings { unreachable: [1], found: [new_crack(75, 100), new_crack(200, 226)] }
    expect survey(ann, second, "G3", beyond, revision: 1).json_at("widened_to") == `["G2"]`
  })
}

test "neighbors that grow at the same time both widen, and both surveys are kept" {
  with_server(() => {
    ann = sign_up("ann")
    bridge = add_chain(ann)
    labels = ["G1", "G2"]
    first = open_inspection(ann, bridge, [])
    for label in labels {
      expect survey(ann, first, label, Findings { found: [new_crack(0, 10)] }).status() == 200
    }

    expect close_inspection(ann, first).status() == 200
    second = open_inspection(ann, bridge, [])
    grown = Findings { measured: [measured(1, 0, 500)] }
    replies =
      simulate(only: [], () => tasks.map_index(2, i => survey(ann, second, labels[i], grown)))
    expect replies.all(reply => reply.status() == 200)
    expect route_of(ann, second) == "foot: D1; boat: G1 G3; lift: G2"
    expect close_inspection(ann, second).text_at("message") == "stops without a survey: 2"
  })
}

// ## Damage that passes a defect's old tips

test "damage that passes a repaired crack's tips is growth, and the crack is still gone" {
  with_server(() => {
    ann = sign_up("ann")
    bridge = add_inspected_span(ann, [new_crack(1_000, 1_400)])
    second = open_inspection(ann, bridge, [])
    findings = Findings { repaired: [1], found: [new_crack(900, 2_000)] }
    reply = survey(ann, second, "G1", findings, seen: [between(0, 12_000)])
    expect changes_at(reply) == [(1, :repaired, 700), (2, :found, 0)]
    expect reply.json_at("widened_to") == `["D1"]`
    expect has_lengths(reply, "survey", Condition { good_mm: 10_900, fair_mm: 1_100 })

    expect survey(ann, second, "D1").status() == 200
    expect close_inspection(ann, second).status() == 200
    grew = ann.get("{bridge}/history?change=grew")
    expect grew.int_at("history.size") == 1
    expect changes_at(grew, "history.0.events") == [(1, :repaired, 700)]
    third = ann.get("{open_inspection(ann, bridge, [])}/stops/G1")
    expect third.int_at("old_defects.size") == 1 and third.int_at("old_defects.0.number") == 2
  })
}

test "a repaired crack's two ends add up, for cracks that meet it" {
  with_server(() => {
    ann = sign_up("ann")
    cases: List<(List<NewDefect>, Int, Text)> = [
      ([new_crack(975, 1_000), new_crack(1_400, 1_425)], 50, "[]"),
      ([new_crack(975, 1_000), new_crack(1_400, 1_426)], 51, `["D1"]`),
      ([new_crack(1_401, 3_000)], 0, "[]"),
      ([new_corrosion(900, 2_000)], 0, "[]"),
    ]

    for (found, growth_mm, widened_to) in cases {
      second = open_inspection(ann, add_inspected_span(ann, [new_crack(1_000, 1_400)]), [])
      reply = survey(ann, second, "G1", Findings { repaired: [1], found })
      expect changes_at(reply)[0] == (1, :repaired, growth_mm)
      expect reply.json_at("widened_to") == widened_to
    }
  })
}

test "damage that passes the old tip of a crack that's measured shorter is growth" {
  with_server(() => {
    ann = sign_up("ann")
    second = open_inspection(ann, add_inspected_span(ann, [new_crack(1_000, 5_000)]), [])
    findings = Findings { measured: [measured(1, 1_000, 2_000)], found: [new_crack(4_000, 5_500)] }
    reply = survey(ann, second, "G1", findings, seen: [between(0, 12_000)])
    expect changes_at(reply) == [(1, :grew, 500), (2, :found, 0)]
    expect reply.json_at("survey.events.0.after.stretch") == json.encode(between(1_000, 2_000))
    expect reply.json_at("widened_to") == `["D1"]`
    expect has_lengths(reply, "survey", Condition { good_mm: 9_500, fair_mm: 2_500 })
  })
}

test "the oldest of two repaired cracks shows the growth that joins them" {
  with_server(() => {
    ann = sign_up("ann")
    bridge = add_inspected_span(ann, [new_crack(1_000, 1_400), new_crack(1_430, 1_800)])
    findings = Findings { repaired: [1, 2], found: [new_crack(1_300, 1_830)] }
    reply = survey(ann, open_inspection(ann, bridge, []), "G1", findings)
    expect changes_at(reply) == [(1, :repaired, 60), (2, :repaired, 0), (3, :found, 0)]
    expect reply.json_at("widened_to") == `["D1"]`
  })
}

// ## A neighbor that the crew can't reach

fn measure_crack(lead: TestClient, inspection: Str, to_mm: Int) {
  findings = Findings { measured: [measured(1, 1_000, to_mm)] }
  save_survey(lead, inspection, "G1", [between(0, 12_000)], findings)
}

// In the second inspection, G1's crack grows by 1,000 mm, and nothing of D1 is seen. Returns the
// bridge's path.
fn miss_widened_deck(lead: TestClient) -> Text {
  bridge = add_inspected_span(lead, [new_crack(1_000, 1_400)])
  second = open_inspection(lead, bridge, [])
  measure_crack(lead, second, 2_400)
  save_survey(lead, second, "D1", [])
  finish_inspection(lead, second)
  bridge
}

// Opens an inspection that plans nothing, and has to visit D1 because of G1.
fn open_widened(lead: TestClient, bridge: Str) -> Text {
  inspection = open_inspection(lead, bridge, [])
  expect route_of(lead, inspection) == "boat: G1; lift: D1"
  stop = lead.get("{inspection}/stops/D1")
  expect stop.json_at("is_planned") == "false" and stop.json_at("widened_by") == `["G1"]`
  inspection
}

test "a neighbor that nobody saw is a widened stop in the next inspection too" {
  with_server(() => {
    ann = sign_up("ann")
    bridge = miss_widened_deck(ann)
    kill()
    start([])
    third = open_widened(ann, bridge)
    refused = drop_stop(ann, third, "D1")
    expect refused.status() == 409 and refused.text_at("error") == "widened"
    expect ann.delete(third).status() == 204
    expect open_widened(ann, bridge) == third

    measure_crack(ann, third, 2_500)
    expect ann.get("{third}/stops/D1").json_at("widened_by") == `["G1"]`
    expect close_inspection(ann, third).status() == 409
    save_survey(ann, third, "D1", [between(0, 12_000)])
    expect survey(ann, third, "D1", revision: 1, seen: []).status() == 200
    finish_inspection(ann, third)

    fourth = open_widened(ann, bridge)
    measure_crack(ann, fourth, 2_500)
    save_survey(ann, fourth, "D1", [])
    finish_inspection(ann, fourth)

    // It stays a stop until some of it is seen, or it's removed.
    if each(false, true) {
      expect ann.delete("{bridge}/members/D1").status() == 204
      expect put_member(ann, bridge, "D1", 1, "lift", ["G1"], "deck", 12_000).status() == 201
    } else {
      fifth = open_widened(ann, bridge)
      measure_crack(ann, fifth, 2_500)
      save_survey(ann, fifth, "D1", [between(0, 100)])
      finish_inspection(ann, fifth)
    }

    expect route_of(ann, open_inspection(ann, bridge, [])) == "boat: G1"
  })
}

test "such a stop outlasts an edit, a lost link and damage that's found with nothing seen" {
  with_server(() => {
    ann = sign_up("ann")
    bridge = miss_widened_deck(ann)
    expect put_member(ann, bridge, "D1", 1, "lift", [], "deck", 6_000).status() == 200
    third = open_widened(ann, bridge)
    save_survey(ann, third, "G1", [between(0, 12_000)], Findings { repaired: [1] })
    save_survey(ann, third, "D1", [], Findings { found: [new_crack(0, 10)] })
    finish_inspection(ann, third)

    expect ann.delete("{bridge}/members/G1").status() == 204
    stop = ann.get("{open_inspection(ann, bridge, ["D1"])}/stops/D1")
    expect stop.json_at("is_planned") == "true" and stop.json_at("widened_by") == `["G1"]`
  })
}

test "such a stop gathers each neighbor that grows, and widens no further itself" {
  with_server(() => {
    ann = sign_up("ann")
    bridge = add_inspected_span(ann, [new_crack(1_000, 1_400)])
    expect put_member(ann, bridge, "A1", 1, "foot", ["D1"], "beam", 12_000).status() == 201
    expect put_member(ann, bridge, "J1", 1, "foot", ["D1"], "joint", 12_000).status() == 201
    second = open_inspection(ann, bridge, [])
    save_survey(ann, second, "A1", [between(0, 12_000)], Findings { found: [new_crack(0, 100)] })
    measure_crack(ann, second, 1_451)
    save_survey(ann, second, "D1", [])
    finish_inspection(ann, second)

    third = open_inspection(ann, bridge, [])
    save_survey(ann, third, "D1", [])
    measure_crack(ann, third, 1_451)
    grown = survey(ann, third, "A1", Findings { measured: [measured(1, 0, 151)] })
    expect grown.json_at("widened_to") == `["D1"]`
    finish_inspection(ann, third)

    for inspection in [third, open_inspection(ann, bridge, [])] {
      expect route_of(ann, inspection) == "foot: A1; boat: G1; lift: D1"
      expect ann.get("{inspection}/stops/D1").json_at("widened_by") == `["G1","A1"]`
    }
  })
}

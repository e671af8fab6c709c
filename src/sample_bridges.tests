// The three bridges that a scene can start from, and some visits to one of them. Each `add_`
// function returns the new bridge's path, for the steps in scenes.tests.
import server/scenarios { TestClient }
import ./findings { Findings, NewDefect }
import ./samples { between, measured, new_corrosion, new_crack }
import ./scenes {
  add_bridge, finish_inspection, open_inspection, open_with, put_member, save_survey, survey,
}

// Four beams of 10 m, each adjoining the next: D1 by foot and G1 by boat in span 1, and G2 by lift
// and G3 by boat in span 2. Use this one unless the scene needs another.
pub fn add_chain(lead: TestClient) -> Text {
  bridge = add_bridge(lead)
  expect put_member(lead, bridge, "D1", 1, "foot", []).status() == 201
  expect put_member(lead, bridge, "G1", 1, "boat", ["D1"]).status() == 201
  expect put_member(lead, bridge, "G2", 2, "lift", ["G1"]).status() == 201
  expect put_member(lead, bridge, "G3", 2, "boat", ["G2"]).status() == 201
  bridge
}

// For a scene about a second visit. A deck D1 by lift adjoins a beam G1 by boat, and each is 12 m
// long. The first inspection has seen all of both, found these defects on G1, and closed.
pub fn add_inspected_span(lead: TestClient, take found: List<NewDefect>) -> Text {
  bridge = add_bridge(lead)
  expect put_member(lead, bridge, "D1", 1, "lift", [], "deck", 12_000).status() == 201
  expect put_member(lead, bridge, "G1", 1, "boat", ["D1"], "beam", 12_000).status() == 201
  first = open_with(lead, bridge, `{}`)
  save_survey(lead, first, "D1", [between(0, 12_000)])
  save_survey(lead, first, "G1", [between(0, 12_000)], Findings { found })
  finish_inspection(lead, first)
  bridge
}

// For a scene about standing grades. A deck D1 adjoins a beam G1 in span 1, and each is 12 m long.
// A beam G2 of 8 m is alone in span 2. All three are reached by foot.
pub fn add_mill_road(lead: TestClient) -> Text {
  bridge = add_bridge(lead)
  expect put_member(lead, bridge, "D1", 1, "foot", [], "deck", 12_000).status() == 201
  expect put_member(lead, bridge, "G1", 1, "foot", ["D1"], "beam", 12_000).status() == 201
  expect put_member(lead, bridge, "G2", 2, "foot", [], "beam", 8_000).status() == 201
  bridge
}

// ## Visits to Mill Road

// Returns the inspection's path, and leaves it open.
pub fn begin_first_visit(lead: TestClient, mill_road: Str) -> Text {
  first = open_inspection(lead, mill_road, ["D1", "G1"])
  save_survey(lead, first, "D1", [between(0, 12_000)], Findings { found: [new_corrosion(0, 500)] })
  save_survey(lead, first, "G1", [between(0, 9_000)], Findings {
    found: [new_crack(1_000, 1_400, :severe)],
  })

  first
}

// The second is a follow-up, which can't reach G1's severe crack.
pub fn visit_twice(lead: TestClient, mill_road: Str) {
  finish_inspection(lead, begin_first_visit(lead, mill_road))
  second = open_inspection(lead, mill_road, [])
  save_survey(lead, second, "D1", [], Findings { measured: [measured(1, 0, 545)] })
  save_survey(lead, second, "G1", [between(0, 2_000)], Findings {
    unreachable: [1],
    found: [new_corrosion(1_200, 1_600)],
  })

  finish_inspection(lead, second)
}

pub fn finish_third_visit(lead: TestClient, third: Str) {
  shorter = Findings { measured: [measured(1, 0, 300)] }
  expect survey(lead, third, "D1", shorter, seen: []).status() == 422
  save_survey(lead, third, "D1", [between(300, 545)], shorter)
  save_survey(lead, third, "G1", [between(0, 12_000)], Findings {
    repaired: [1],
    measured: [measured(2, 1_200, 1_600, :poor)],
  })

  save_survey(lead, third, "G2", [])
  finish_inspection(lead, third)
}

// Lengthens G1, shortens D1 and removes G2.
pub fn rebuild(lead: TestClient, mill_road: Str) {
  expect put_member(lead, mill_road, "G1", 1, "foot", ["D1"], "beam", 13_000).status() == 200
  expect put_member(lead, mill_road, "D1", 1, "foot", ["G1"], "deck", 6_000).status() == 200
  expect lead.delete("{mill_road}/members/G2").status() == 204
}

// Two other first visits: a fair crack and a severe one merge, and are then out of reach.
pub fn miss_merged_crack(lead: TestClient, mill_road: Str) {
  first = open_inspection(lead, mill_road, ["G1"])
  cracks = [new_crack(0, 5_000), new_crack(5_000, 5_100, :severe)]
  save_survey(lead, first, "G1", [between(0, 12_000)], Findings { found: cracks })
  finish_inspection(lead, first)
  second = open_inspection(lead, mill_road, [])
  save_survey(lead, second, "G1", [], Findings {
    unreachable: [1],
    found: [new_corrosion(0, 2_000, :poor)],
  })

  finish_inspection(lead, second)
}

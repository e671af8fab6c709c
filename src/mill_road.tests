// One bridge over three inspections, which the scenes about its standing condition share.
import json
import server/scenarios { TestClient }
import ./findings { Findings, NewDefect }
import ./samples { between, measured, new_corrosion, new_crack }
import ./scenes { add_bridge, close_inspection, open_inspection, sign_up, survey }
import ./stretches { Stretch }

pub data MillRoad { lead: TestClient, path: Text }

pub fn MillRoad.new(lead_name: Str = "ann") -> MillRoad {
  lead = sign_up(lead_name)
  bridge = MillRoad { path: add_bridge(lead), lead }
  bridge.describe("D1", "deck", 1, 12_000, [])
  bridge.describe("G1", "beam", 1, 12_000, ["D1"])
  bridge.describe("G2", "beam", 2, 8_000, [])
  bridge
}

pub fn MillRoad.describe(
  self,
  label: Str,
  kind: Str,
  span: Int,
  length_mm: Int,
  adjoins: List<Text>,
  access: Str = "foot",
) {
  body = json.object()
    .put("kind", kind)
    .put("span", span)
    .put("length_mm", length_mm)
    .put("access", access)
    .put("adjoins", adjoins)
    .finish()
  expect @lead.put("{@path}/members/{label}", body).status() is 200 | 201
}

pub fn MillRoad.open(self, members: List<Text>) -> Text { open_inspection(@lead, @path, members) }

pub fn MillRoad.record(
  self,
  inspection: Str,
  label: Str,
  seen: List<Stretch>,
  findings: Findings = Findings {},
) {
  expect survey(@lead, inspection, label, findings, seen: seen).status() == 200
}

pub fn MillRoad.close(self, inspection: Str) {
  expect close_inspection(@lead, inspection).status() == 200
}

// Returns the inspection's path, and leaves it open.
pub fn MillRoad.begin_first_visit(self) -> Text {
  first = @open(["D1", "G1"])
  @record(first, "D1", [between(0, 12_000)], Findings { found: [new_corrosion(0, 500)] })
  @record(first, "G1", [between(0, 9_000)], Findings { found: [new_crack(1_000, 1_400, :severe)] })
  first
}

// The second is a follow-up, which can't reach G1's severe crack.
pub fn MillRoad.visit_twice(self) {
  @close(@begin_first_visit())
  second = @open([])
  @record(second, "D1", [], Findings { measured: [measured(1, 0, 545)] })
  @record(second, "G1", [between(0, 2_000)], Findings {
    unreachable: [1],
    found: [new_corrosion(1_200, 1_600)],
  })

  @close(second)
}

pub fn MillRoad.finish_third_visit(self, third: Str) {
  shorter = Findings { measured: [measured(1, 0, 300)] }
  expect survey(@lead, third, "D1", shorter, seen: []).status() == 422
  @record(third, "D1", [between(300, 545)], shorter)
  @record(third, "G1", [between(0, 12_000)], Findings {
    repaired: [1],
    measured: [measured(2, 1_200, 1_600, :poor)],
  })

  @record(third, "G2", [])
  @close(third)
}

// Lengthens G1, shortens D1 and removes G2.
pub fn MillRoad.rebuild(self) {
  @describe("G1", "beam", 1, 13_000, ["D1"])
  @describe("D1", "deck", 1, 6_000, ["G1"])
  expect @lead.delete("{@path}/members/G2").status() == 204
}

// Another story for a new bridge: a fair crack and a severe one merge, and are then out of reach.
pub fn MillRoad.miss_merged_crack(self) {
  first = @open(["G1"])
  cracks = [new_crack(0, 5_000), new_crack(5_000, 5_100, :severe)]
  @record(first, "G1", [between(0, 12_000)], Findings { found: cracks })
  @close(first)
  second = @open([])
  @record(second, "G1", [], Findings { unreachable: [1], found: [new_corrosion(0, 2_000, :poor)] })
  @close(second)
}

// ## A smaller bridge, of a deck that needs a lift and a beam that needs a boat

// Its first inspection has seen all of both, found these defects on G1, and closed.
pub fn one_span(take lead: TestClient, take found: List<NewDefect>) -> MillRoad {
  bridge = MillRoad { path: add_bridge(lead), lead }
  bridge.describe("D1", "deck", 1, 12_000, [], "lift")
  bridge.describe("G1", "beam", 1, 12_000, ["D1"], "boat")
  expect bridge.lead.post("{bridge.path}/inspections", `{}`).status() == 201
  first = "{bridge.path}/inspections/1"
  bridge.record(first, "D1", [between(0, 12_000)])
  bridge.record(first, "G1", [between(0, 12_000)], Findings { found })
  bridge.close(first)
  bridge
}

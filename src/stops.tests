import tasks
import server/scenarios
import ./samples { new_crack }
import ./scenes { hire_inspector, lead_with_bridge, open_inspection, route_of, survey, with_server }

with scenarios

test "a survey numbers its defects, and grades the member" {
  with_server(() => {
    (ann, bridge) = lead_with_bridge()
    bob = hire_inspector(ann, bridge, "bob")
    inspection = open_inspection(ann, bridge, ["G1"])
    body = `
      {"seen":[{"from_mm":0,"to_mm":8000}],"found":[
      {"kind":"corrosion","stretch":{"from_mm":0,"to_mm":1000},"grade":"fair"},
      {"kind":"crack","stretch":{"from_mm":900,"to_mm":1200},"grade":"severe"}]}
      `
    expect bob.put("{inspection}/stops/G1", body).status() == 200

    stop = ann.get("{inspection}/stops/G1")
    expect stop.text_at("survey.inspector") == "bob" and stop.int_at("survey.events.1.defect") == 2
    expect stop.json_at("survey.condition")
      == `{"good_mm":6800,"fair_mm":900,"poor_mm":0,"severe_mm":300,"unseen_mm":2000}`
    expect ann.delete(inspection).text_at("error") == "has_surveys"
  })
}

test "a stretch has to lie on its member" {
  with_server(() => {
    (ann, bridge) = lead_with_bridge()
    inspection = open_inspection(ann, bridge, ["G1"])
    too_long = Findings { found: [new_crack(9_000, 10_001)] }
    expect survey(ann, inspection, "G1", too_long).text_at("error") == "past_end"
    expect ann.put("{inspection}/stops/G1", `{"seen":[{"from_mm":0,"to_mm":10001}]}`).status()
      == 422
    expect ann.put("{inspection}/stops/G1", `{"seen":[{"from_mm":7,"to_mm":7}]}`).status() == 400
    expect survey(ann, inspection, "G9").status() == 404
    expect survey(ann, inspection, "G1", Findings { found: [new_crack(9_000, 10_000)] }).status()
      == 200
  })
}

test "a member that's surveyed in passing becomes a stop" {
  with_server(() => {
    (ann, bridge) = lead_with_bridge()
    inspection = open_inspection(ann, bridge, ["G1"])
    expect survey(ann, inspection, "G3").status() == 200
    expect route_of(ann, inspection) == "boat: G1 G3"
  })
}

test "of two inspectors at one stop, the second has to correct the first" {
  with_server(() => {
    (ann, bridge) = lead_with_bridge()
    crew = [hire_inspector(ann, bridge, "bob"), hire_inspector(ann, bridge, "cat")]
    inspection = open_inspection(ann, bridge, ["G1"])
    cracked = Findings { found: [new_crack(0, 10)] }
    statuses = simulate(only: [], () => {
      tasks.map_index(2, i => survey(crew[i], inspection, "G1", cracked).status())
    })

    expect statuses.sorted() == [200, 409]
    corrected = survey(ann, inspection, "G1", Findings { found: [new_crack(0, 20)] }, revision: 1)
    expect corrected.int_at("survey.revision") == 2 and corrected.int_at("survey.events.size") == 1
    expect corrected.int_at("survey.condition.fair_mm") == 20
  })
}

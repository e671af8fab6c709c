// Scenes that follow a bridge from one inspection to the next.
import tasks
import server/scenarios
import ../findings { Findings }
import ../sample_bridges { add_chain }
import ../samples { measured, new_crack }
import ../scenes {
  close_inspection, inspect, open_inspection, route_of, sign_up, survey, with_server,
}

with scenarios

const two_new_cracks = Findings { found: [new_crack(100, 200), new_crack(900, 1000)] }

test "an inspection closes once every stop is surveyed, and then can't change" {
  with_server(() => {
    ann = sign_up("ann")
    bridge = add_chain(ann)
    inspection = open_inspection(ann, bridge, ["G1", "G2"])
    expect survey(ann, inspection, "G1").status() == 200
    expect close_inspection(ann, inspection).text_at("error") == "stops_left"
    expect ann.put("{inspection}/stops/G2", `{"seen":[],"note":"No lift"}`).status() == 200
    expect close_inspection(ann, inspection).text_at("status") == "closed"

    expect survey(ann, inspection, "G1", revision: 1).text_at("error") == "inspection_closed"
    expect survey(ann, inspection, "G3").status() == 409
    expect close_inspection(ann, inspection).status() == 409
    expect ann.delete(inspection).status() == 409
  })
}

test "old defects are presented whatever the plan, and each needs an outcome" {
  with_server(() => {
    ann = sign_up("ann")
    bridge = add_chain(ann)
    _ = inspect(ann, bridge, "G1", two_new_cracks)
    second = open_inspection(ann, bridge, ["D1"])
    expect route_of(ann, second) == "foot: D1; boat: G1"
    expect ann.get("{second}/stops/G1").json_at("old_defects.1")
      == `{"number":2,"kind":"crack","stretch":{"from_mm":900,"to_mm":1000},"grade":"fair"}`

    expect survey(ann, second, "D1").status() == 200
    expect close_inspection(ann, second).status() == 409
    expect survey(ann, second, "G1", Findings { repaired: [1] }).text_at("message")
      == "defect 2 must be measured, declared repaired or marked unreachable"
    expect survey(ann, second, "G1", Findings { repaired: [1, 2], unreachable: [2] }).status()
      == 422
    expect survey(ann, second, "G1", Findings { repaired: [1, 2, 3] }).status() == 422
    expect survey(ann, second, "G1", Findings { repaired: [1, 2] }).status() == 200
    expect close_inspection(ann, second).status() == 200
    expect route_of(ann, open_inspection(ann, bridge, [])) == ""
  })
}

test "an unreachable defect is unseen, and comes back as it was last measured" {
  with_server(() => {
    ann = sign_up("ann")
    bridge = add_chain(ann)
    _ = inspect(ann, bridge, "G1", two_new_cracks)
    second =
      inspect(ann, bridge, "G1", Findings { measured: [measured(1, 90, 200)], unreachable: [2] })
    expect ann.get("{second}/stops/G1").int_at("survey.condition.unseen_mm") == 100

    stop = ann.get("{open_inspection(ann, bridge, [])}/stops/G1")
    expect stop.int_at("old_defects.0.stretch.from_mm") == 90
    expect stop.int_at("old_defects.1.stretch.from_mm") == 900
  })
}

test "each inspection shows the defects that were known when it began" {
  with_server(() => {
    ann = sign_up("ann")
    bridge = add_chain(ann)
    visits = [
      inspect(ann, bridge, "G1", two_new_cracks),
      inspect(ann, bridge, "G1", Findings { repaired: [1], unreachable: [2] }),
      inspect(ann, bridge, "G1", Findings { repaired: [2] }),
      inspect(ann, bridge, "D1", Findings {}),
      inspect(ann, bridge, "G1", two_new_cracks),
    ]

    expect visits.map(it => ann.get("{it}/stops/G1").int_at("old_defects.size")) == [0, 2, 1, 0, 0]
    expect ann.get("{visits[4]}/stops/G1").int_at("survey.events.0.defect") == 3
  })
}

test "a defect can't be lost by removing or shortening its member" {
  with_server(() => {
    ann = sign_up("ann")
    bridge = add_chain(ann)
    _ = inspect(ann, bridge, "G1", two_new_cracks)
    expect ann.delete("{bridge}/members/G1").text_at("error") == "has_defects"
    shorter = `{"kind":"beam","span":1,"length_mm":999,"access":"boat","adjoins":[]}`
    expect ann.put("{bridge}/members/G1", shorter).status() == 409
    expect ann.put("{bridge}/members/G1", shorter.replace("999", "1000")).status() == 200
  })
}

test "a survey that races the close is either refused or carried forward" {
  with_server(() => {
    ann = sign_up("ann")
    bridge = add_chain(ann)
    inspection = open_inspection(ann, bridge, [])
    (surveyed, closed) = simulate(only: [], () => {
      tasks.all(
        () => survey(ann, inspection, "G1", two_new_cracks),
        () => close_inspection(ann, inspection),
      )
    })

    expect closed.status() == 200 and surveyed.status() is 200 | 409
    expect route_of(ann, open_inspection(ann, bridge, []))
      == if surveyed.status() == 200 { "boat: G1" } else { "" }
  })
}

import server/scenarios { TestClient }
import ./findings { Findings }
import ./sample_bridges { add_chain }
import ./samples { measured, new_crack }
import ./scenes { add_bridge, inspect, open_inspection, put_member, sign_up, survey, with_server }

with scenarios

// Each event in short, as in "G1 visit 2: 1 grew".
fn story(client: TestClient, path: Str) -> List<Text> {
  page = json.decode<History>(client.get(path).body) catch _ { panic("the reply is a history") }
  page.history.flat_map(visit => visit.events.map(event => {
    "{visit.member} visit {visit.inspection}: {event.defect} {event.change.name}"
  }))
}

test "the history follows defects as they grow, merge and are repaired" {
  with_server(() => {
    ann = sign_up("ann")
    bridge = add_chain(ann)
    _ = inspect(ann, bridge, "G1", Findings { found: [new_crack(0, 100), new_crack(120, 200)] })
    _ = inspect(ann, bridge, "G1", Findings {
      measured: [measured(1, 0, 110), measured(2, 110, 200)],
    })

    _ = inspect(ann, bridge, "G1", Findings { repaired: [1] })
    _ = inspect(ann, bridge, "D1", Findings { found: [new_crack(0, 5)] })
    expect survey(ann, open_inspection(ann, bridge, []), "D1", Findings { repaired: [1] }).status()
      == 200

    expect story(ann, "{bridge}/history") == [
      "D1 visit 4: 1 found",
      "G1 visit 1: 1 found",
      "G1 visit 1: 2 found",
      "G1 visit 2: 1 grew",
      "G1 visit 2: 2 merged",
      "G1 visit 3: 1 repaired",
    ]

    expect story(ann, "{bridge}/history?change=grew&change=repaired")
      == ["G1 visit 2: 1 grew", "G1 visit 2: 2 merged", "G1 visit 3: 1 repaired"]
    expect story(ann, "{bridge}/history?member=G1&defect=2")
      == ["G1 visit 1: 2 found", "G1 visit 2: 2 merged"]
    expect ann.get("{bridge}/history?change=merged").int_at("history.0.events.0.merged_into") == 1
    expect ann.get("{bridge}/history?defect=2").status() == 400

    cursor = ann.get("{bridge}/history?limit=3").text_at("next")
    expect story(ann, "{bridge}/history?from={cursor}") == ["G1 visit 3: 1 repaired"]
  })
}

test "a member that's replaced keeps its history, and its defects' numbers go on" {
  with_server(() => {
    ann = sign_up("ann")
    bridge = add_chain(ann)
    _ = inspect(ann, bridge, "G3", Findings { found: [new_crack(0, 100)] })
    _ = inspect(ann, bridge, "G3", Findings { repaired: [1] })
    expect ann.delete("{bridge}/members/G3").status() == 204
    expect put_member(ann, bridge, "G3", 2, "boat", []).status() == 201
    _ = inspect(ann, bridge, "G3", Findings { found: [new_crack(0, 100)] })
    expect story(ann, "{bridge}/history?member=G3")
      == ["G3 visit 1: 1 found", "G3 visit 2: 1 repaired", "G3 visit 3: 2 found"]
  })
}

test "a crack that ran on while it was unreachable is listed as having grown" {
  with_server(() => {
    ann = sign_up("ann")
    bridge = add_bridge(ann)
    expect put_member(ann, bridge, "G1", 1, "boat", []).status() == 201
    _ = inspect(ann, bridge, "G1", Findings { found: [new_crack(100, 200)] })
    _ = inspect(ann, bridge, "G1", Findings { unreachable: [1], found: [new_crack(200, 900)] })
    _ = inspect(ann, bridge, "G1", Findings {
      measured: [measured(1, 100, 200), measured(2, 200, 900)],
    })

    expect story(ann, "{bridge}/history?change=grew")
      == ["G1 visit 2: 1 unreachable", "G1 visit 2: 2 found"]
  })
}

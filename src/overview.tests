import server/scenarios { kill, start }
import ./mill_road { MillRoad }
import ./samples { between }
import ./scenes { hire_inspector, sign_up, with_server }

with scenarios

// Each of a member's stretches in short, as in "0-300 fair 3".
fn stretches_of(bridge: MillRoad, label: Str) -> List<Text> {
  reply = bridge.lead.get("{bridge.path}/condition/{label}")
  List.filled_by(reply.int_at("stretches.size"), i => {
    at = "stretches.{i}"
    ends = "{reply.int_at("{at}.from_mm")}-{reply.int_at("{at}.to_mm")}"
    "{ends} {reply.text_at("{at}.grade")} {reply.int_at("{at}.last_seen")}"
  })
}

test "the whole crew can see a member, which is unseen until an inspection closes" {
  with_server(() => {
    bridge = MillRoad()
    bob = hire_inspector(bridge.lead, bridge.path, "bob")
    unseen = `{"stretches":[{"from_mm":0,"to_mm":12000,"grade":"unseen","last_seen":0}]}`
    expect bob.get("{bridge.path}/condition/G1").body == unseen
    expect bob.get("{bridge.path}/condition/X9").status() == 404
    expect sign_up("eve").get("{bridge.path}/condition/G1").status() == 404

    _ = bridge.begin_first_visit()
    expect bob.get("{bridge.path}/condition/G1").body == unseen
  })
}

test "a member's stretches come from all of its visits" {
  with_server(() => {
    bridge = MillRoad()
    bridge.visit_twice()
    expect stretches_of(bridge, "G1") == [
      "0-1000 good 2",
      "1000-1400 severe 1",
      "1400-1600 fair 2",
      "1600-2000 good 2",
      "2000-9000 good 1",
      "9000-12000 unseen 0",
    ]

    bridge.finish_third_visit(bridge.open([]))
    expect stretches_of(bridge, "D1") == ["0-300 fair 3", "300-545 fair 2", "545-12000 good 1"]
  })
}

test "an unreachable defect stands at its parts' grades, or at worse that's found there" {
  with_server(() => {
    bridge = MillRoad()
    bridge.miss_merged_crack()
    expect stretches_of(bridge, "G1")
      == ["0-2000 poor 1", "2000-5000 fair 1", "5000-5100 severe 1", "5100-12000 good 1"]
  })
}

test "grades go by label and position, whatever is done to a member meanwhile" {
  with_server(() => {
    bridge = MillRoad()
    first = bridge.open([])
    bridge.record(first, "G2", [between(0, 8_000)])
    bridge.close(first)
    expect bridge.lead.delete("{bridge.path}/members/G2").status() == 204
    expect bridge.lead.get("{bridge.path}/condition/G2").status() == 404
    bridge.close(bridge.open([]))

    bridge.describe("G2", "joint", 3, 500, [])
    expect stretches_of(bridge, "G2") == ["0-500 good 1"]
    third = bridge.open([])
    bridge.record(third, "G2", [between(0, 500)])
    bridge.close(third)

    bridge.describe("G2", "joint", 3, 9_000, [])
    kill()
    start([])
    expect stretches_of(bridge, "G2") == ["0-500 good 3", "500-8000 good 1", "8000-9000 unseen 0"]
  })
}

import server/scenarios { kill, start, TestClient }
import ./findings { Findings }
import ./sample_bridges {
  add_inspected_span, add_mill_road, begin_first_visit, finish_third_visit, miss_merged_crack,
  rebuild, visit_twice,
}
import ./samples { between, new_crack }
import ./scenes {
  add_bridge, finish_inspection, hire_inspector, open_inspection, open_with, put_member, route_of,
  save_survey, sign_up, with_server,
}
import ./condition { Condition }

with scenarios

// Each of a member's stretches in short, as in "0-300 fair 3".
fn stretches_of(lead: TestClient, bridge: Str, label: Str) -> List<Text> {
  reply = lead.get("{bridge}/condition/{label}")
  List.filled_by(reply.int_at("stretches.size"), i => {
    at = "stretches.{i}"
    ends = "{reply.int_at("{at}.from_mm")}-{reply.int_at("{at}.to_mm")}"
    "{ends} {reply.text_at("{at}.grade")} {reply.int_at("{at}.last_seen")}"
  })
}

test "the whole crew can see a member, which is unseen until an inspection closes" {
  with_server(() => {
    ann = sign_up("ann")
    bridge = add_mill_road(ann)
    bob = hire_inspector(ann, bridge, "bob")
    unseen = `{"stretches":[{"from_mm":0,"to_mm":12000,"grade":"unseen","last_seen":0}]}`
    expect bob.get("{bridge}/condition/G1").body == unseen
    expect bob.get("{bridge}/condition/X9").status() == 404
    expect sign_up("eve").get("{bridge}/condition/G1").status() == 404

    _ = begin_first_visit(ann, bridge)
    expect bob.get("{bridge}/condition/G1").body == unseen
  })
}

test "a member's stretches come from all of its visits" {
  with_server(() => {
    ann = sign_up("ann")
    bridge = add_mill_road(ann)
    visit_twice(ann, bridge)
    expect stretches_of(ann, bridge, "G1") == [
      "0-1000 good 2",
      "1000-1400 severe 1",
      "1400-1600 fair 2",
      "1600-2000 good 2",
      "2000-9000 good 1",
      "9000-12000 unseen 0",
    ]

    finish_third_visit(ann, open_inspection(ann, bridge, []))
    expect stretches_of(ann, bridge, "D1") == ["0-300 fair 3", "300-545 good 3", "545-12000 good 1"]
  })
}

test "an unreachable defect stands at its parts' grades, or at worse that's found there" {
  with_server(() => {
    ann = sign_up("ann")
    bridge = add_mill_road(ann)
    miss_merged_crack(ann, bridge)
    expect stretches_of(ann, bridge, "G1")
      == ["0-2000 poor 1", "2000-5000 fair 1", "5000-5100 severe 1", "5100-12000 good 1"]
  })
}

test "grades go by position, however a member is edited, and end when it's removed" {
  with_server(() => {
    ann = sign_up("ann")
    bridge = add_mill_road(ann)
    first = open_inspection(ann, bridge, [])
    save_survey(ann, first, "G2", [between(0, 8_000)])
    finish_inspection(ann, first)
    finish_inspection(ann, open_inspection(ann, bridge, []))

    expect put_member(ann, bridge, "G2", 3, "foot", [], "joint", 500).status() == 200
    expect stretches_of(ann, bridge, "G2") == ["0-500 good 1"]
    third = open_inspection(ann, bridge, [])
    save_survey(ann, third, "G2", [between(0, 500)])
    finish_inspection(ann, third)

    expect put_member(ann, bridge, "G2", 3, "foot", [], "joint", 9_000).status() == 200
    kill()
    start([])
    expect stretches_of(ann, bridge, "G2")
      == ["0-500 good 3", "500-8000 good 1", "8000-9000 unseen 0"]

    expect ann.delete("{bridge}/members/G2").status() == 204
    expect ann.get("{bridge}/condition/G2").status() == 404
    finish_inspection(ann, open_inspection(ann, bridge, []))
    expect put_member(ann, bridge, "G2", 3, "foot", [], "joint", 9_000).status() == 201
    expect stretches_of(ann, bridge, "G2") == ["0-9000 unseen 0"]
  })
}

fn view_of(lead: TestClient, bridge: Str, query: Str = "") -> BridgeView {
  reply = lead.get("{bridge}/condition{query}")
  json.decode_strict<BridgeView>(reply.body) catch _ { panic("the reply is a bridge's condition") }
}

test "the whole crew can see the bridge, which is unseen and overdue until an inspection closes" {
  with_server(() => {
    ann = sign_up("ann")
    bridge = add_mill_road(ann)
    bob = hire_inspector(ann, bridge, "bob")
    before = bob.get("{bridge}/condition")
    expect before.int_at("as_of") == 0
    expect before.json_at("totals")
      == `{"length_mm":32000,"condition":{"good_mm":0,"fair_mm":0,"poor_mm":0,"severe_mm":0,"unseen_mm":32000},"overdue_mm":32000}`
    expect before.json_at("spans.1.members")
      == `[{"member":"G2","kind":"beam","span":2,"length_mm":8000,"condition":{"good_mm":0,"fair_mm":0,"poor_mm":0,"severe_mm":0,"unseen_mm":8000},"overdue_mm":8000}]`
    expect sign_up("eve").get("{bridge}/condition").status() == 404

    first = begin_first_visit(ann, bridge)
    expect bob.get("{bridge}/condition").body == before.body
    finish_inspection(ann, first)
    after = view_of(ann, bridge)
    expect after.as_of == 1 and after.totals.overdue_mm == 11_000
    expect after.totals.condition
      == Condition { good_mm: 20_100, fair_mm: 500, severe_mm: 400, unseen_mm: 11_000 }
  })
}

test "a follow-up leaves the rest of the bridge standing, and overdue" {
  with_server(() => {
    ann = sign_up("ann")
    bridge = add_mill_road(ann)
    visit_twice(ann, bridge)
    expect ann.get("{bridge}/inspections/2/report").int_at("totals.condition.severe_mm") == 0

    view = view_of(ann, bridge, "?since=2")
    expect view.totals.condition
      == Condition { good_mm: 19_855, fair_mm: 745, severe_mm: 400, unseen_mm: 11_000 }
    expect view.spans.flat_map(span => span.members.map(line => line.totals.value.overdue_mm))
      == [11_455, 10_400, 8_000]
    expect view.spans.map(span => span.totals.overdue_mm) == [21_855, 8_000]
    expect view.totals.overdue_mm == 29_855
  })
}

test "since is any whole number from 1 up" {
  with_server(() => {
    ann = sign_up("ann")
    bridge = add_mill_road(ann)
    visit_twice(ann, bridge)
    expect view_of(ann, bridge, "?since=1") == view_of(ann, bridge)
    expect view_of(ann, bridge, "?since=9000000000").totals.overdue_mm == 32_000
    for since in ["0", "-1", "1.5", "two", ""] {
      expect ann.get("{bridge}/condition?since={since}").status() == 400
    }
  })
}

test "the totals are of today's members, at today's lengths" {
  with_server(() => {
    ann = sign_up("ann")
    bridge = add_mill_road(ann)
    visit_twice(ann, bridge)
    finish_third_visit(ann, open_inspection(ann, bridge, []))
    expect view_of(ann, bridge).totals == StandingTotals {
      length_mm: 32_000,
      condition: Condition { good_mm: 23_300, fair_mm: 300, poor_mm: 400, unseen_mm: 8_000 },
      overdue_mm: 8_000,
    }

    rebuild(ann, bridge)
    kill()
    start([])
    view = view_of(ann, bridge)
    expect view.spans.map(span => (span.span, span.totals)) == [(1, view.totals)]
    expect view.totals == StandingTotals {
      length_mm: 19_000,
      condition: Condition { good_mm: 17_300, fair_mm: 300, poor_mm: 400, unseen_mm: 1_000 },
      overdue_mm: 1_000,
    }

    expect ann.get("{bridge}/condition/G2").status() == 404
  })
}

test "a member that's added under an old label is unseen, and the label's history goes on" {
  with_server(() => {
    ann = sign_up("ann")
    bridge = add_inspected_span(ann, [new_crack(1_000, 1_400)])
    second = open_inspection(ann, bridge, [])
    save_survey(ann, second, "G1", [between(0, 12_000)], Findings { repaired: [1] })
    finish_inspection(ann, second)
    expect ann.delete("{bridge}/members/G1").status() == 204
    expect put_member(ann, bridge, "G1", 2, "foot", [], "joint", 8_000).status() == 201
    expect put_member(ann, bridge, "D1", 1, "foot", [], "deck", 12_000).status() == 200
    kill()
    start([])

    expect stretches_of(ann, bridge, "G1") == ["0-8000 unseen 0"]
    expect view_of(ann, bridge).totals == StandingTotals {
      length_mm: 20_000,
      condition: Condition { good_mm: 12_000, unseen_mm: 8_000 },
      overdue_mm: 8_000,
    }

    expect ann.get("{second}/report").int_at("spans.0.members.1.condition.good_mm") == 12_000

    third = open_with(ann, bridge, `{"overdue_since":1}`)
    expect route_of(ann, third) == "foot: G1"
    expect ann.get("{third}/stops/G1").json_at("overdue") == `[{"from_mm":0,"to_mm":8000}]`
    save_survey(ann, third, "G1", [between(0, 5_000)], Findings { found: [new_crack(100, 200)] })
    finish_inspection(ann, third)

    expect ann.get("{bridge}/defects").int_at("defects.0.number") == 2
    expect stretches_of(ann, bridge, "G1")
      == ["0-100 good 3", "100-200 fair 3", "200-5000 good 3", "5000-8000 unseen 0"]
    history = ann.get("{bridge}/history?member=G1")
    expect List.filled_by(
      history.int_at("history.size"),
      i => history.int_at("history.{i}.inspection"),
    ) == [1, 2, 3]
  })
}

test "members go by today's span and then by label, and a bridge may have none" {
  with_server(() => {
    ann = sign_up("ann")
    bridge = add_mill_road(ann)
    visit_twice(ann, bridge)
    expect put_member(ann, bridge, "D1", 10, "foot", [], "deck", 12_000).status() == 200
    expect put_member(ann, bridge, "A1", 2, "foot", [], "joint", 100).status() == 201
    spans = view_of(ann, bridge).spans
    expect spans.map(span => "{span.span}: {span.members.map(line => line.member).join(" ")}")
      == ["1: G1", "2: A1 G2", "10: D1"]

    bare = view_of(ann, add_bridge(ann))
    expect bare.spans.is_empty() and bare.totals.length_mm == 0
  })
}

test "another bridge with the same labels makes no difference" {
  with_server(() => {
    (ann, bob) = (sign_up("ann"), sign_up("bob"))
    (own, other) = (add_mill_road(ann), add_mill_road(bob))
    miss_merged_crack(ann, own)
    paths = ["condition?since=2", "condition/G1", "condition/X1", "defects"]
    before = paths.map(path => ann.get("{own}/{path}").body)
    expect put_member(bob, other, "X1", 1, "foot", [], "joint", 100).status() == 201
    visit_twice(bob, other)
    finish_third_visit(bob, open_inspection(bob, other, []))
    expect paths.map(path => ann.get("{own}/{path}").body) == before
  })
}

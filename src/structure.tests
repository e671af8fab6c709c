import server/scenarios { TestClient }
import ./sample_bridges { add_chain, add_inspected_span }
import ./scenes { add_bridge, put_member, sign_up, with_server }

with scenarios

fn neighbors(client: TestClient, bridge: Str, label: Str) -> Text {
  client.get("{bridge}/members/{label}").json_at("adjoins")
}

test "members adjoin both ways, until either is described again or removed" {
  with_server(() => {
    ann = sign_up("ann")
    bridge = add_chain(ann)
    expect neighbors(ann, bridge, "G1") == `["D1","G2"]`

    expect put_member(ann, bridge, "G2", 2, "lift", ["G3", "D1", "D1"]).status() == 200
    expect neighbors(ann, bridge, "G1") == `["D1"]`
    expect neighbors(ann, bridge, "D1") == `["G1","G2"]`

    expect ann.delete("{bridge}/members/G2").status() == 204
    expect neighbors(ann, bridge, "D1") == `["G1"]`
    expect ann.get("{bridge}/members/G2").status() == 404
  })
}

test "a member can only adjoin another that exists, and a refusal changes nothing" {
  with_server(() => {
    ann = sign_up("ann")
    bridge = add_chain(ann)
    for other in ["G1", "G9"] {
      expect put_member(ann, bridge, "G1", 1, "boat", [other]).text_at("error") == "unknown_member"
    }

    expect ann.put("{bridge}/members/G1", `{"kind":"beam","span":1,"length_mm":5,"access":"boat"}`)
        .text_at("field")
      == "adjoins"
    expect neighbors(ann, bridge, "G1") == `["D1","G2"]`
  })
}

test "a 201st neighbor is refused from either end, and never just left out" {
  set_time_limit(2m)
  with_server(() => {
    ann = sign_up("ann")
    bridge = add_bridge(ann)
    labels = List.filled_by(201, i => "G{i}")
    for label in labels {
      expect put_member(ann, bridge, label, 1, "foot", []).status() == 201
    }

    expect put_member(ann, bridge, "D1", 1, "foot", labels).text_at("error") == "over_quota"
    expect put_member(ann, bridge, "D1", 1, "foot", labels[..200]).int_at("adjoins.size") == 200
    expect put_member(ann, bridge, "G200", 1, "foot", ["D1"]).text_at("error") == "over_quota"
    expect put_member(ann, bridge, "G0", 1, "boat", ["D1"]).status() == 200
  })
}

test "a label has up to 40 letters, whose case matters, and no dot" {
  with_server(() => {
    ann = sign_up("ann")
    bridge = add_inspected_span(ann, [])
    labels: List<Text> = ["a".repeat(40), "g1", "a".repeat(41), "G.1"]
    expect labels.map(label => put_member(ann, bridge, label, 1, "foot", []).status())
      == [201, 201, 404, 404]
  })
}

test "members are listed in pages" {
  with_server(() => {
    ann = sign_up("ann")
    bridge = add_chain(ann)
    first = ann.get("{bridge}/members?limit=3")
    expect first.int_at("members.size") == 3
    expect ann.get("{bridge}/members?from={first.text_at("next")}").json_at("members")
      == `[{"member":"G3","kind":"beam","span":2,"length_mm":10000,"access":"boat","adjoins":["G2"]}]`
  })
}

import tasks
import server/scenarios
import ./findings { Findings }
import ./samples { measured, new_crack }
import ./scenes {
  inspect, lead_with_bridge, open_inspection, put_member, route_of, survey, with_server,
}

with scenarios

test "stops are grouped by access, and then go span by span" {
  with_server(() => {
    (ann, bridge) = lead_with_bridge()
    expect put_member(ann, bridge, "A9", 3, "boat", []).status() == 201
    expect ann.post("{bridge}/inspections", `{}`).text_at("status") == "open"
    expect route_of(ann, "{bridge}/inspections/1") == "foot: D1; boat: G1 G3 A9; lift: G2"
  })
}

test "a plan names the members to visit" {
  with_server(() => {
    (ann, bridge) = lead_with_bridge()
    expect ann.post("{bridge}/inspections", `{"members":["G9"]}`).status() == 422
    expect route_of(ann, open_inspection(ann, bridge, ["G2", "D1"])) == "foot: D1; lift: G2"
  })
}

test "an inspection opens with the growth limit that the bridge has then" {
  with_server(() => {
    (ann, bridge) = lead_with_bridge()
    first = inspect(ann, bridge, "G3", Findings { found: [new_crack(0, 100)] })
    expect ann.put(bridge, `{"name":"Mill Road","growth_limit_mm":0}`).status() == 200
    second = open_inspection(ann, bridge, [])
    expect [first, second].map(it => ann.get(it).int_at("growth_limit_mm")) == [50, 0]

    worse = Findings { measured: [measured(1, 0, 100, :severe)] }
    expect survey(ann, second, "G3", worse).json_at("widened_to") == "[]"
    longer = Findings { measured: [measured(1, 0, 101)] }
    expect survey(ann, second, "G3", longer, revision: 1).json_at("widened_to") == `["G2"]`
  })
}

test "when two inspections are opened at once, only one is" {
  with_server(() => {
    (ann, bridge) = lead_with_bridge()
    statuses = simulate(only: [], () => {
      tasks.map_index(2, _ => ann.post("{bridge}/inspections", `{}`).status())
    })

    expect statuses.sorted() == [201, 409]
    expect ann.get("{bridge}/inspections").int_at("inspections.size") == 1
  })
}

test "members and the growth limit can't change while an inspection is open" {
  with_server(() => {
    (ann, bridge) = lead_with_bridge()
    inspection = open_inspection(ann, bridge, ["G1"])
    expect put_member(ann, bridge, "G1", 1, "boat", []).text_at("error") == "inspection_open"
    expect ann.delete("{bridge}/members/G2").status() == 409
    expect ann.put(bridge, `{"name":"Mill Road","growth_limit_mm":51}`).status() == 409
    expect ann.put(bridge, `{"name":"Mill Road","growth_limit_mm":50}`).status() == 200

    expect ann.delete(inspection).status() == 204
    expect ann.get(inspection).status() == 404
    expect put_member(ann, bridge, "G1", 1, "boat", []).status() == 200
  })
}

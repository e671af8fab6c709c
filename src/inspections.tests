import json
import tasks
import server/scenarios { kill, start, TestClient }
import ./findings { Findings }
import ./sample_bridges {
  add_chain, add_inspected_span, add_mill_road, begin_first_visit, finish_third_visit, rebuild,
  visit_twice,
}
import ./samples { between, measured, new_crack }
import ./scenes {
  finish_inspection, inspect, open_inspection, open_with, put_member, route_of, save_survey,
  sign_up, survey, with_server,
}
import ./stretches { Stretch }

with scenarios

test "stops are grouped by access, and then go span by span" {
  with_server(() => {
    ann = sign_up("ann")
    bridge = add_chain(ann)
    expect put_member(ann, bridge, "A9", 3, "boat", []).status() == 201
    expect ann.post("{bridge}/inspections", `{}`).text_at("status") == "open"
    expect route_of(ann, "{bridge}/inspections/1") == "foot: D1; boat: G1 G3 A9; lift: G2"
  })
}

test "a plan names the members to visit" {
  with_server(() => {
    ann = sign_up("ann")
    bridge = add_chain(ann)
    expect ann.post("{bridge}/inspections", `{"members":["G9"]}`).status() == 422
    expect route_of(ann, open_inspection(ann, bridge, ["G2", "D1"])) == "foot: D1; lift: G2"
  })
}

test "an inspection opens with the growth limit that the bridge has then" {
  with_server(() => {
    ann = sign_up("ann")
    bridge = add_chain(ann)
    first = inspect(ann, bridge, "G3", Findings { found: [new_crack(0, 100)] })
    expect ann.put(bridge, `{"name":"Mill Road","growth_limit_mm":0}`).status() == 200
    second = open_inspection(ann, bridge, [])
    expect [first, second].map(it => ann.get(it).int_at("growth_limit_mm")) == [50, 0]

    worse = Findings { measured: [measured(1, 0, 100, :severe)] }
    expect survey(ann, second, "G3", worse).json_at("widened_to") == "[]"
    longer = Findings { measured: [measured(1, 0, 101)] }
    expect survey(ann, second, "G3", longer, revision: 1).json_at("widened_to") == `["G2"]`
  })
}

test "inspections are listed in pages, newest first" {
  with_server(() => {
    ann = sign_up("ann")
    bridge = add_inspected_span(ann, [])
    finish_inspection(ann, open_inspection(ann, bridge, []))
    _ = open_inspection(ann, bridge, [])

    first = json.decode<InspectionList>(ann.get("{bridge}/inspections?limit=2").body)
    expect first.inspections.map(it => (it.inspection, it.status)) == [(3, :open), (2, :closed)]
    expect not ann.get("{bridge}/inspections?limit=1").contains("closed_at")

    cursor = first.next else panic("there's another page")
    last = json.decode<InspectionList>(ann.get("{bridge}/inspections?limit=2&from={cursor}").body)
    expect last.inspections.map(it => it.inspection) == [1] and last.next is none
    expect [200, 0, 201].map(limit => ann.get("{bridge}/inspections?limit={limit}").status())
      == [200, 400, 400]
  })
}

test "when two inspections are opened at once, only one is" {
  with_server(() => {
    ann = sign_up("ann")
    bridge = add_chain(ann)
    statuses = simulate(only: [], () => {
      tasks.map_index(2, _ => ann.post("{bridge}/inspections", `{}`).status())
    })

    expect statuses.sorted() == [201, 409]
    expect ann.get("{bridge}/inspections").int_at("inspections.size") == 1
  })
}

test "members and the growth limit can't change while an inspection is open" {
  with_server(() => {
    ann = sign_up("ann")
    bridge = add_chain(ann)
    inspection = open_inspection(ann, bridge, ["G1"])
    expect put_member(ann, bridge, "G1", 1, "boat", []).text_at("error") == "inspection_open"
    expect ann.delete("{bridge}/members/G2").status() == 409
    expect ann.put(bridge, `{"name":"Mill Road","growth_limit_mm":51}`).status() == 409
    expect ann.put(bridge, `{"name":"Mill Road","growth_limit_mm":50}`).status() == 200

    expect ann.delete(inspection).status() == 204
    expect ann.get(inspection).status() == 404
    expect put_member(ann, bridge, "G1", 1, "boat", []).status() == 200
  })
}

// Whether each member is planned, and what's overdue there, as in "G1 planned 0-10 20-30".
fn plans_of(lead: TestClient, inspection: Str) -> List<Text> {
  ["D1", "G1", "G2"].map(label => {
    stop = lead.get("{inspection}/stops/{label}")
    overdue = json.decode<List<Stretch>>(stop.json_at("overdue")) catch _ { panic("it's a list") }
    planned = if stop.json_at("is_planned") == "true" { " planned" } else { "" }
    "{label}{planned}{overdue.map(it => " {it.from_mm}-{it.to_mm}").join("")}"
  })
}

test "every member that has an overdue millimeter is planned, and its stop says where to look" {
  with_server(() => {
    ann = sign_up("ann")
    bridge = add_mill_road(ann)
    visit_twice(ann, bridge)
    third = open_with(ann, bridge, `{"overdue_since":2}`)
    expect plans_of(ann, third)
      == ["D1 planned 545-12000", "G1 planned 1000-1400 2000-12000", "G2 planned 0-8000"]

    expect ann.delete(third).status() == 204
    expect open_with(ann, bridge, `{"overdue_since":1}`) == third
    expect plans_of(ann, third) == ["D1", "G1 planned 9000-12000", "G2 planned 0-8000"]
    expect route_of(ann, third) == "foot: D1 G1 G2"
  })
}

test "a stop's overdue stretches never change, and what the crew didn't see stays overdue" {
  with_server(() => {
    ann = sign_up("ann")
    bridge = add_mill_road(ann)
    visit_twice(ann, bridge)
    third = open_with(ann, bridge, `{"overdue_since":1}`)
    before = plans_of(ann, third)
    finish_third_visit(ann, third)
    fourth = open_with(ann, bridge, `{"overdue_since":1}`)
    expect plans_of(ann, fourth) == ["D1", "G1", "G2 planned 0-8000"]
    expect ann.delete(fourth).status() == 204

    rebuild(ann, bridge)
    kill()
    start([])
    expect plans_of(ann, third) == before
  })
}

test "named members are planned as well, and an overdue plan names none unless it says so" {
  with_server(() => {
    ann = sign_up("ann")
    bridge = add_mill_road(ann)
    first = open_with(ann, bridge, `{}`)
    expect plans_of(ann, first) == ["D1 planned", "G1 planned", "G2 planned"]
    save_survey(ann, first, "D1", [between(0, 12_000)])
    save_survey(ann, first, "G1", [between(0, 12_000)])
    save_survey(ann, first, "G2", [between(0, 7_999)])
    finish_inspection(ann, first)

    for (body, route) in [
      (`{"overdue_since":1}`, "foot: G2"),
      (`{"overdue_since":1,"members":["D1"]}`, "foot: D1 G2"),
      (`{"overdue_since":9000000000,"members":[]}`, "foot: D1 G1 G2"),
      (`{"members":["D1"]}`, "foot: D1"),
    ] {
      second = open_with(ann, bridge, body)
      expect route_of(ann, second) == route
      expect ann.delete(second).status() == 204
    }

    second = open_with(ann, bridge, `{"overdue_since":1,"members":["D1"]}`)
    expect plans_of(ann, second) == ["D1 planned", "G1", "G2 planned 7999-8000"]
    expect survey(ann, second, "G2", seen: [between(0, 8_000)]).json_at("overdue")
      == `[{"from_mm":7999,"to_mm":8000}]`
  })
}

test "overdue_since is a whole number from 1 up, and anything else opens nothing" {
  with_server(() => {
    ann = sign_up("ann")
    bridge = add_chain(ann)
    for since in ["0", "-1", "1.5", `"1"`, "true", "null"] {
      expect ann.post("{bridge}/inspections", "\{\"overdue_since\":{since}}").status() == 400
    }

    expect ann.get("{bridge}/inspections").int_at("inspections.size") == 0
  })
}

test "a plan that races the last inspection's close is refused, or counts that inspection" {
  with_server(() => {
    ann = sign_up("ann")
    bridge = add_mill_road(ann)
    first = begin_first_visit(ann, bridge)
    (_, opened) = simulate(only: [], () => {
      tasks.all(
        () => finish_inspection(ann, first),
        () => ann.post("{bridge}/inspections", `{"overdue_since":1}`),
      )
    })

    if opened.status() == 409 { return }
    expect plans_of(ann, "{bridge}/inspections/2")
      == ["D1", "G1 planned 9000-12000", "G2 planned 0-8000"]
  })
}

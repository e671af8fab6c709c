import server/scenarios
import ./findings { Findings }
import ./samples { measured, new_crack }
import ./scenes { inspect, lead_with_bridge, with_server }

with scenarios

test "a report totals each member, each span and the bridge" {
  with_server(() => {
    (ann, bridge) = lead_with_bridge()
    _ = inspect(ann, bridge, "G2", Findings { found: [new_crack(0, 100), new_crack(500, 700)] })
    findings = Findings { measured: [measured(1, 0, 110, :poor)], unreachable: [2] }
    report = ann.get("{inspect(ann, bridge, "G2", findings)}/report")

    expect report.int_at("spans.size") == 2 and report.text_at("spans.1.members.0.member") == "G2"
    expect report.int_at("spans.1.members.0.unreachable_defects") == 1
    expect report.json_at("spans.1.members.0.condition")
      == `{"good_mm":9690,"fair_mm":0,"poor_mm":110,"severe_mm":0,"unseen_mm":200}`
    expect report.int_at("spans.0.totals.condition.unseen_mm") == 20_000
    expect report.int_at("spans.1.totals.condition.unseen_mm") == 10_200
    expect report.int_at("totals.length_mm") == 40_000
    expect report.json_at("totals.condition")
      == `{"good_mm":9690,"fair_mm":0,"poor_mm":110,"severe_mm":0,"unseen_mm":30200}`
  })
}

test "a closed inspection's report outlasts changes to the bridge" {
  with_server(() => {
    (ann, bridge) = lead_with_bridge()
    first = inspect(ann, bridge, "G1", Findings { found: [new_crack(0, 100)] })
    before = ann.get("{first}/report").body

    longer = `{"kind":"deck","span":7,"length_mm":25000,"access":"foot","adjoins":[]}`
    expect ann.put("{bridge}/members/G1", longer).status() == 200
    expect ann.delete("{bridge}/members/G3").status() == 204
    expect ann.put(bridge, `{"name":"Mill Road","growth_limit_mm":5}`).status() == 200
    second = inspect(ann, bridge, "G1", Findings { repaired: [1] })

    expect ann.get("{first}/report").body == before
    expect ann.get("{second}/report").int_at("totals.length_mm") == 45_000
  })
}

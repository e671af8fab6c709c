import server/scenarios { Reply }
import ./condition { Condition, Grade }
import ./findings { Findings, NewDefect }
import ./sample_bridges { add_chain, add_inspected_span }
import ./samples { between, measured, new_crack }
import ./scenes {
  finish_inspection, has_lengths, inspect, open_inspection, put_member, save_survey, sign_up,
  survey, with_server,
}

with scenarios

test "a report totals each member, each span and the bridge" {
  with_server(() => {
    ann = sign_up("ann")
    bridge = add_chain(ann)
    _ = inspect(ann, bridge, "G2", Findings { found: [new_crack(0, 100), new_crack(500, 700)] })
    findings = Findings { measured: [measured(1, 0, 110, :poor)], unreachable: [2] }
    report = ann.get("{inspect(ann, bridge, "G2", findings)}/report")

    expect report.int_at("spans.size") == 2 and report.text_at("spans.1.members.0.member") == "G2"
    expect report.int_at("spans.1.members.0.unreachable_defects") == 1
    expect report.json_at("spans.1.members.0.condition")
      == `{"good_mm":9690,"fair_mm":0,"poor_mm":110,"severe_mm":0,"unseen_mm":200}`
    expect report.int_at("spans.0.totals.condition.unseen_mm") == 20_000
    expect report.int_at("spans.1.totals.condition.unseen_mm") == 10_200
    expect report.int_at("totals.length_mm") == 40_000
    expect report.json_at("totals.condition")
      == `{"good_mm":9690,"fair_mm":0,"poor_mm":110,"severe_mm":0,"unseen_mm":30200}`
  })
}

// Three cracks, of one, two and three times this length, from fair to severe.
fn graded_cracks(unit_mm: Int) -> Findings {
  found = List.filled_by(3, i => NewDefect {
    ..new_crack(3_000 * i, 3_000 * i + unit_mm * (i + 1)),
    grade: Grade.all[i],
  })

  Findings { found }
}

test "totals have every grade, and follow a correction" {
  with_server(() => {
    ann = sign_up("ann")
    bridge = add_chain(ann)
    inspection = open_inspection(ann, bridge, [])
    for (label, unit_mm) in [("D1", 1), ("G1", 500), ("G2", 100)] {
      expect survey(ann, inspection, label, graded_cracks(unit_mm)).status() == 200
    }

    expect survey(ann, inspection, "G1", graded_cracks(10), revision: 1).status() == 200
    report = ann.get("{inspection}/report")
    expect report.json_at("spans.0.totals.condition")
      == `{"good_mm":19934,"fair_mm":11,"poor_mm":22,"severe_mm":33,"unseen_mm":0}`
    expect report.json_at("spans.1.totals.condition")
      == `{"good_mm":9400,"fair_mm":100,"poor_mm":200,"severe_mm":300,"unseen_mm":10000}`
    expect report.json_at("totals.condition")
      == `{"good_mm":29334,"fair_mm":111,"poor_mm":222,"severe_mm":333,"unseen_mm":10000}`
  })
}

test "a closed inspection's report outlasts changes to the bridge" {
  with_server(() => {
    ann = sign_up("ann")
    bridge = add_chain(ann)
    first = inspect(ann, bridge, "G1", Findings { found: [new_crack(0, 100)] })
    before = ann.get("{first}/report").body

    longer = `{"kind":"deck","span":7,"length_mm":25000,"access":"foot","adjoins":[]}`
    expect ann.put("{bridge}/members/G1", longer).status() == 200
    expect ann.delete("{bridge}/members/G3").status() == 204
    expect ann.put(bridge, `{"name":"Mill Road","growth_limit_mm":5}`).status() == 200
    second = inspect(ann, bridge, "G1", Findings { repaired: [1] })

    expect ann.get("{first}/report").body == before
    expect ann.get("{second}/report").int_at("totals.length_mm") == 45_000
  })
}

// Each span in short, as in "1: D1 G1".
fn spans_of(reply: Reply) -> List<Text> {
  List.filled_by(reply.int_at("spans.size"), span => {
    members = List.filled_by(reply.int_at("spans.{span}.members.size"), line => {
      reply.text_at("spans.{span}.members.{line}.member")
    })

    "{reply.int_at("spans.{span}.span")}: {members.join(" ")}"
  })
}

test "a report and the standing lengths go in the same order, and each has its own fields" {
  with_server(() => {
    ann = sign_up("ann")
    bridge = add_inspected_span(ann, [])
    for (label, span, length_mm) in [("A1", 10, 300), ("a1", 2, 200), ("B1", 2, 100)] {
      expect put_member(ann, bridge, label, span, "foot", [], "joint", length_mm).status() == 201
    }

    second = open_inspection(ann, bridge, [])
    save_survey(ann, second, "a1", [between(0, 150)], Findings { found: [new_crack(0, 10, :poor)] })
    finish_inspection(ann, second)

    (of_visit, standing) = (ann.get("{second}/report"), ann.get("{bridge}/condition?since=2"))
    span_2 = Condition { good_mm: 140, poor_mm: 10, unseen_mm: 150 }
    for reply in [of_visit, standing] {
      expect spans_of(reply) == ["1: D1 G1", "2: B1 a1", "10: A1"]
      expect has_lengths(reply, "spans.1.totals", span_2)
    }

    expect has_lengths(of_visit, "totals", Condition { ..span_2, unseen_mm: 24_450 })
    expect not of_visit.contains("overdue_mm")
    expect has_lengths(standing, "totals", Condition { ..span_2, good_mm: 24_140, unseen_mm: 450 })
    expect standing.int_at("totals.overdue_mm") == 24_450
    expect not standing.contains("is_surveyed") and not standing.contains("unreachable_defects")
  })
}

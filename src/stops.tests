import tasks
import server/scenarios
import ./condition { Grade }
import ./sample_bridges { add_chain, add_inspected_span }
import ./samples { between, measured, new_corrosion, new_crack }
import ./scenes {
  changes_at, finish_inspection, has_lengths, hire_inspector, is_refusal, open_inspection, route_of,
  sign_up, survey, with_server,
}

with scenarios

test "a survey numbers its defects, and grades the member" {
  with_server(() => {
    ann = sign_up("ann")
    bridge = add_chain(ann)
    bob = hire_inspector(ann, bridge, "bob")
    inspection = open_inspection(ann, bridge, ["G1"])
    body = `
      {"seen":[{"from_mm":0,"to_mm":8000}],"found":[
      {"kind":"corrosion","stretch":{"from_mm":0,"to_mm":1000},"grade":"fair"},
      {"kind":"crack","stretch":{"from_mm":900,"to_mm":1200},"grade":"severe"}]}
      `
    expect bob.put("{inspection}/stops/G1", body).status() == 200

    stop = ann.get("{inspection}/stops/G1")
    expect stop.text_at("survey.inspector") == "bob" and stop.int_at("survey.events.1.defect") == 2
    expect stop.json_at("survey.condition")
      == `{"good_mm":6800,"fair_mm":900,"poor_mm":0,"severe_mm":300,"unseen_mm":2000}`
    expect ann.delete(inspection).text_at("error") == "has_surveys"
  })
}

test "a stretch has to lie on its member" {
  with_server(() => {
    ann = sign_up("ann")
    bridge = add_chain(ann)
    inspection = open_inspection(ann, bridge, ["G1"])
    too_long = Findings { found: [new_crack(9_000, 10_001)] }
    expect survey(ann, inspection, "G1", too_long).text_at("error") == "past_end"
    expect ann.put("{inspection}/stops/G1", `{"seen":[{"from_mm":0,"to_mm":10001}]}`).status()
      == 422
    expect ann.put("{inspection}/stops/G1", `{"seen":[{"from_mm":7,"to_mm":7}]}`).status() == 400
    expect survey(ann, inspection, "G9").status() == 404
    expect survey(ann, inspection, "G1", Findings { found: [new_crack(9_000, 10_000)] }).status()
      == 200
  })
}

test "a note can have 2,000 characters, and `seen` 500 stretches" {
  with_server(() => {
    ann = sign_up("ann")
    second = open_inspection(ann, add_inspected_span(ann, []), [])
    for (count, status) in [(2_001, 400), (2_000, 200)] {
      body = json.object().put("seen", List<Stretch>()).put("note", "é".repeat(count)).finish()
      expect ann.put("{second}/stops/D1", body).status() == status
    }

    for (count, status) in [(501, 400), (500, 200)] {
      expect survey(ann, second, "G1", seen: List.filled(count, between(0, 1))).status() == status
    }
  })
}

test "a member that's surveyed in passing becomes a stop" {
  with_server(() => {
    ann = sign_up("ann")
    bridge = add_chain(ann)
    inspection = open_inspection(ann, bridge, ["G1"])
    expect survey(ann, inspection, "G3").status() == 200
    expect route_of(ann, inspection) == "boat: G1 G3"
  })
}

test "of two inspectors at one stop, the second has to correct the first" {
  with_server(() => {
    ann = sign_up("ann")
    bridge = add_chain(ann)
    crew = [hire_inspector(ann, bridge, "bob"), hire_inspector(ann, bridge, "cat")]
    inspection = open_inspection(ann, bridge, ["G1"])
    cracked = Findings { found: [new_crack(0, 10)] }
    statuses = simulate(only: [], () => {
      tasks.map_index(2, i => survey(crew[i], inspection, "G1", cracked).status())
    })

    expect statuses.sorted() == [200, 409]
    corrected = survey(ann, inspection, "G1", Findings { found: [new_crack(0, 20)] }, revision: 1)
    expect corrected.int_at("survey.revision") == 2 and corrected.int_at("survey.events.size") == 1
    expect corrected.int_at("survey.condition.fair_mm") == 20
  })
}

test "a repair is refused unless all of the defect was seen" {
  with_server(() => {
    ann = sign_up("ann")
    second = open_inspection(ann, add_inspected_span(ann, [new_crack(1_000, 1_400, :severe)]), [])
    repair = Findings { repaired: [1] }
    too_little: List<List<Stretch>> = [
      [],
      [between(0, 1_399)],
      [between(0, 1_200), between(1_201, 12_000)],
    ]
    for seen in too_little {
      refused = survey(ann, second, "G1", repair, seen: seen)
      expect refused.status() == 422 and refused.text_at("error") == "repair_unseen"
      expect refused.text_at("message")
        == "defect 1 can't be declared repaired unless all of it was seen, but it can be marked unreachable instead"
      expect ann.get("{second}/stops/G1").json_at("is_surveyed") == "false"
    }

    accepted = survey(ann, second, "G1", repair, seen: [between(1_200, 1_400), between(0, 1_200)])
    expect accepted.status() == 200
    expect has_lengths(accepted, "survey", Condition { good_mm: 1_400, unseen_mm: 10_600 })
  })
}

test "a measurement is refused unless what it leaves out of the defect was seen" {
  with_server(() => {
    ann = sign_up("ann")
    bridge = add_inspected_span(ann, [new_crack(1_000, 3_000, :severe)])
    second = open_inspection(ann, bridge, [])
    too_little: List<(Measurement, List<Stretch>, List<NewDefect>)> = [
      (measured(1, 1_000, 1_001), [], []),
      (measured(1, 1_000, 2_000), [between(0, 2_000)], []),
      (measured(1, 1_000, 2_000), [between(0, 2_999)], []),
      (measured(1, 1_200, 2_800), [between(2_800, 3_000)], []),
      (measured(1, 9_000, 9_100), [between(9_000, 9_100)], []),
      (measured(1, 1_000, 2_000), [], [new_crack(2_000, 3_000, :severe)]),
    ]

    for (measurement, seen, found) in too_little {
      refused = survey(ann, second, "G1", Findings { measured: [measurement], found }, seen: seen)
      expect refused.status() == 422 and refused.text_at("error") == "measurement_unseen"
      expect refused.text_at("message")
        == "defect 1's measurement can't leave out a part of it that wasn't seen, but it can be marked unreachable instead"
      expect ann.get("{second}/stops/G1").json_at("is_surveyed") == "false"
      expect route_of(ann, second) == "boat: G1"
    }

    longer = Findings { measured: [measured(1, 1_000, 3_040, :severe)] }
    accepted = survey(ann, second, "G1", longer, seen: [])
    expect changes_at(accepted) == [(1, :grew, 40)]
    expect has_lengths(accepted, "survey", Condition { severe_mm: 2_040, unseen_mm: 9_960 })

    shorter = Findings { measured: [measured(1, 1_000, 2_000, :severe)] }
    pieces: List<Stretch> = [between(2_500, 3_000), between(2_000, 2_500)]
    corrected = survey(ann, second, "G1", shorter, revision: 1, seen: pieces)
    expect changes_at(corrected) == [(1, :measured, 0)]
    expect has_lengths(corrected, "survey", Condition {
      good_mm: 1_000,
      severe_mm: 1_000,
      unseen_mm: 10_000,
    })

    finish_inspection(ann, second)
    expect ann.get("{bridge}/defects").json_at("defects.0.stretch")
      == json.encode(between(1_000, 2_000))
  })
}

test "a survey with several mistakes is refused for the first of them" {
  with_server(() => {
    ann = sign_up("ann")
    bridge = add_inspected_span(ann, [new_crack(1_000, 1_400), new_crack(5_000, 5_400)])
    second = open_inspection(ann, bridge, [])
    var findings = Findings {
      measured: [measured(1, 1_000, 1_200)],
      found: [new_crack(11_000, 12_001)],
    }

    expect is_refusal(survey(ann, second, "G1", findings, 1, seen: []), 409, "wrong_revision")
    expect is_refusal(survey(ann, second, "G1", findings, seen: []), 422, "defect_left_out")
    findings.repaired = [2]
    expect is_refusal(survey(ann, second, "G1", findings, seen: []), 422, "past_end")

    findings.found = []
    repair = survey(ann, second, "G1", findings, seen: [])
    expect is_refusal(repair, 422, "repair_unseen")
    expect repair.text_at("message").starts_with("defect 2 ")

    measurement = survey(ann, second, "G1", findings, seen: [between(5_000, 5_400)])
    expect is_refusal(measurement, 422, "measurement_unseen")
    expect measurement.text_at("message").starts_with("defect 1's ")

    seen: List<Stretch> = [between(5_000, 5_400), between(1_200, 1_400)]
    accepted = survey(ann, second, "G1", findings, seen: seen)
    expect accepted.status() == 200
    expect has_lengths(accepted, "survey", Condition {
      good_mm: 600,
      fair_mm: 200,
      unseen_mm: 11_200,
    })
  })
}

test "an unreachable crack is unseen under milder corrosion, in the survey and the report" {
  with_server(() => {
    ann = sign_up("ann")
    partly_unseen = Condition { good_mm: 10_000, fair_mm: 1_600, unseen_mm: 400 }
    cases: List<(Grade, Grade, Condition)> = [
      (:severe, :fair, partly_unseen),
      (:poor, :fair, partly_unseen),
      (:poor, :poor, Condition { good_mm: 10_000, poor_mm: 2_000 }),
      (:poor, :severe, Condition { good_mm: 10_000, severe_mm: 2_000 }),
    ]

    for (crack_grade, corrosion_grade, lengths) in cases {
      bridge = add_inspected_span(ann, [new_crack(1_000, 1_400, crack_grade)])
      second = open_inspection(ann, bridge, [])
      findings = Findings { unreachable: [1], found: [new_corrosion(0, 2_000, corrosion_grade)] }
      reply = survey(ann, second, "G1", findings, seen: [between(0, 12_000)])
      expect has_lengths(reply, "survey", lengths)
      report = ann.get("{second}/report")
      expect report.text_at("spans.0.members.1.member") == "G1"
      expect has_lengths(report, "spans.0.members.1", lengths)
    }
  })
}

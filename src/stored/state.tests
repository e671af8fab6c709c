// These tests break each rule in rules.stet on purpose. The routes never do, so nothing else would
// notice if one were weakened.
import error
import ./access
import ../api { Paging }
import ../backlog
import ../events { list_events }
import ../findings { Findings }
import ../lookback
import ../samples { between, measured, new_crack, two_cracks }
import ../surveys { Assessment, Observations }
import ./visits

const beam = Member { kind: :beam, span: 1, length_mm: 10_000, access: :foot }

fn State.put_inspection(
  edit self,
  number: Int,
  is_closed: Bool,
  growth_limit_mm: Millimeters = 50,
) {
  closed_at = if is_closed { some(Moment.epoch()) } else { none }
  inspection = Inspection { growth_limit_mm, opened_at: Moment.epoch(), closed_at }
  @inspections.put(("b", number), Private("b", inspection))
}

fn State.resize(edit self, label: Str, length_mm: Int) {
  @members.put(("b", label), Private("b", Member { ..beam, length_mm }))
}

fn State.put_member(edit self, label: Str, added_after: Size) {
  @members.put(("b", label), Private("b", Member { ..beam, added_after }))
}

fn State.put_sheet(edit self, number: Int, label: Str, is_stop: Bool) {
  @sheets.put(("b", number, label), Private("b", Sheet(beam, is_stop, Register {})))
}

// Saves a survey of G1 in which its first crack has grown by this much, and its sheet.
fn State.put_survey(edit self, number: Int, growth_mm: Int) {
  findings = Findings { measured: [measured(1, 100 - growth_mm, 200)], unreachable: [2] }
  observations = Observations { seen: [], findings }
  assessment = observations.assess(two_cracks, 10_000) catch _ { panic("the survey is complete") }
  survey = Survey {
    revision: 1,
    inspector: "bob",
    recorded_at: Moment.epoch(),
    observations,
    assessment,
  }

  sheet = Sheet(beam, false, two_cracks).surveyed(assessment)
  @sheets.put(("b", number, "G1"), Private("b", sheet))
  @surveys.put(("b", "G1", number), Private("b", survey))
}

fn State.put_survey_alone(edit self, number: Int, growth_mm: Int) {
  sheets = copy @sheets
  @put_survey(number, growth_mm)
  @sheets = sheets
}

// Ann leads, and Bob inspects. G1 has defects from a closed inspection, and adjoins G2.
fn idle() -> State {
  var state = State {}
  state.bridges.put("b", Private("b", Bridge { name: "B", growth_limit_mm: 50, added_by: "ann" }))
  state.set_role("b", "ann", :lead)
  state.set_role("b", "bob", :inspector)
  for label in ["G1", "G2"] { state.members.put(("b", label), Private("b", beam)) }
  state.link("b", "G1", "G2")
  state.put_inspection(1, is_closed: true)
  state.put_survey(1, 0)
  state
}

fn inspecting() -> State {
  var state = idle()
  state.put_inspection(2, is_closed: false)
  state.put_sheet(2, "G1", is_stop: true)
  state.put_sheet(2, "G2", is_stop: false)
  state
}

// The name of the rule that refuses this edit, or "" if none does.
fn refusal(before: State, person: Str, make_edit: fn(edit State)) -> Text {
  var after = copy before, tx = saved_state.fake_tx(person, Moment.epoch())
  make_edit(edit after)
  saved_state.run_rules(before, after, edit tx)
  tx.broken_rule.map(rule => "{rule.text()}") else ""
}

test "only a lead engineer manages a bridge" {
  for (person, is_refused) in [("ann", false), ("bob", true), ("eve", true)] {
    refusals = [
      refusal(idle(), person, state => state.set_role("b", "eve", :lead)),
      refusal(idle(), person, state => state.put_member("G3", added_after: 1)),
      refusal(idle(), person, state => state.unlink("b", "G1", "G2")),
      refusal(idle(), person, state => state.put_inspection(2, is_closed: false)),
    ]

    expect refusals.all(name => if is_refused { name.contains("only a lead") } else { name == "" })
  }
}

test "only the crew records" {
  expect refusal(inspecting(), "bob", state => state.put_survey(2, 0)) == ""
  expect refusal(inspecting(), "eve", state => state.put_survey_alone(2, 0))
    .contains("crew records")
  expect refusal(inspecting(), "eve", state => state.put_sheet(2, "G2", true))
    .contains("crew records")
}

test "a bridge stays, and keeps a lead engineer" {
  expect refusal(idle(), "ann", state => state.bridges.remove("b")).contains("never removed")
  expect refusal(idle(), "ann", state => state.set_role("b", "ann", none))
    .contains("still its lead")
}

test "members adjoin both ways, and don't change during an inspection" {
  expect refusal(idle(), "ann", state => state.links.remove(("b", "G1", "G2"))).contains("adjoins")
  expect refusal(inspecting(), "ann", state => state.unlink("b", "G1", "G2")).contains("during")
  expect refusal(inspecting(), "ann", state => state.members.remove(("b", "G2"))).contains("during")
}

test "a new member can't pass for an old one, nor an edited one for a new one" {
  expect refusal(idle(), "ann", it => it.put_member("G3", added_after: 1)) == ""
  for (label, added_after) in [("G3", 0), ("G3", 2), ("G2", 1)] {
    expect refusal(idle(), "ann", it => it.put_member(label, added_after)).contains("newer")
  }
}

test "a closed inspection never changes" {
  expect refusal(idle(), "ann", state => state.put_inspection(1, false)).contains("never changes")
  expect refusal(idle(), "ann", state => state.put_sheet(1, "G2", true)).contains("never changes")
  expect refusal(idle(), "ann", state => state.put_survey_alone(1, 5)).contains("never changes")
}

test "growth beyond the limit can't be saved without the adjoining members" {
  expect refusal(inspecting(), "bob", state => state.put_survey(2, 50)) == ""
  expect refusal(inspecting(), "bob", state => state.put_survey(2, 51)).contains("growth")
  expect refusal(inspecting(), "bob", state => {
    state.put_survey(2, 51)
    state.put_sheet(2, "G2", is_stop: true)
  }) == ""
}

test "a stop stays on the route unless a lead engineer drops it, and then keeps its sheet" {
  expect refusal(inspecting(), "ann", state => state.put_sheet(2, "G1", false)) == ""
  expect refusal(inspecting(), "bob", state => state.put_sheet(2, "G1", false)).contains("stays")
  expect refusal(inspecting(), "ann", state => state.sheets.remove(("b", 2, "G1")))
    .contains("stays")
}

test "a required stop is never dropped, nor left as one that could be" {
  planned = Sheet(beam, true, Register {})
  overdue = Sheet(beam, true, Register {}, [between(0, 10)])
  cases: List<(Sheet, Sheet)> = [
    (Sheet(beam, true, two_cracks), planned),
    (Sheet(beam, true, two_cracks), planned.dropped()),
    (planned.widened("G2"), planned),
    (planned.widened("G2"), planned.dropped()),
    (overdue, overdue.dropped()),
  ]

  for (was, now) in cases {
    var state = inspecting()
    state.sheets.put(("b", 2, "G1"), Private("b", was))
    expect refusal(state, "ann", it => it.sheets.put(("b", 2, "G1"), Private("b", now)))
      .contains("required")
  }
}

test "a widened stop can't lose its mark, even by being surveyed" {
  var state = inspecting()
  state.sheets.put(("b", 2, "G1"), Private("b", Sheet(beam, false, two_cracks).widened("G2")))
  expect refusal(state, "bob", it => it.put_survey(2, 0)).contains("marked")
}

test "a stop can't be dropped along with its survey" {
  var state = inspecting()
  state.put_survey(2, 0)
  expect refusal(state, "ann", it => {
    it.surveys.remove(("b", "G1", 2))
    it.put_sheet(2, "G1", is_stop: false)
  }).contains("required")
}

test "a stop's overdue stretches never change" {
  overdue = Private("b", Sheet(beam, true, Register {}, [between(0, 10)]))
  var state = inspecting()
  expect refusal(state, "ann", it => it.sheets.put(("b", 2, "G1"), overdue)).contains("overdue")
  state.sheets.put(("b", 2, "G1"), overdue)
  expect refusal(state, "ann", it => it.put_sheet(2, "G1", is_stop: true)).contains("overdue")
}

test "an inspection can't close with a known defect left out" {
  var state = inspecting()
  expect refusal(state, "ann", it => it.put_inspection(2, is_closed: true)).contains("revisited")
  state.put_survey(2, 0)
  expect refusal(state, "ann", it => it.put_inspection(2, is_closed: true)) == ""
}

test "a sheet and its survey can't have different lengths" {
  var state = inspecting()
  expect refusal(state, "bob", it => it.put_survey_alone(2, 0)).contains("lengths")
  state.put_survey(2, 0)
  expect refusal(state, "bob", it => it.put_survey(2, 5)) == ""
  expect refusal(state, "bob", it => it.put_survey_alone(2, 5)).contains("lengths")
  expect refusal(state, "bob", it => it.put_sheet(2, "G1", is_stop: true)).contains("lengths")
  expect refusal(state, "bob", it => it.surveys.remove(("b", "G1", 2))).contains("lengths")
}

test "an inspection can't have a growth limit of its own" {
  for state in [idle(), inspecting()] {
    expect refusal(state, "ann", it => it.put_inspection(2, false, growth_limit_mm: 51))
      .contains("growth limit")
  }
}

test "a defect can't be lost with its member" {
  expect refusal(idle(), "ann", it => it.members.remove(("b", "G2"))) == ""
  expect refusal(idle(), "ann", it => it.members.remove(("b", "G1"))).contains("has defects")

  // G1's second crack ends at 300.
  expect refusal(idle(), "ann", it => it.resize("G1", 300)) == ""
  expect refusal(idle(), "ann", it => it.resize("G1", 299)).contains("has defects")
}

// Earlier versions saved such surveys, so these are put together by hand.
test "a saved survey that gave up damage unseen can't be sent again, and its inspection closes" {
  (findings, lengths) = each(
    (Findings { repaired: [1, 2] }, Condition { unseen_mm: 10_000 }),
    (
      Findings { measured: [measured(1, 100, 101)], unreachable: [2] },
      Condition { fair_mm: 1, unseen_mm: 9_999 },
    ),
  )

  var state = inspecting()
  (tx, now) = (saved_state.fake_tx("ann", Moment.epoch()), Moment.epoch())
  lead = access.lead_for(state, tx, "b")
  observations = Observations { seen: [], findings }
  assessment = Assessment {
    condition: lengths,
    events: list_events(two_cracks, findings),
    register: two_cracks.after(findings),
  }

  saved = Survey { revision: 1, inspector: "bob", recorded_at: now, observations, assessment }
  state.sheets.put(("b", 2, "G1"), Private("b", Sheet(beam, true, two_cracks).surveyed(assessment)))
  state.surveys.put(("b", "G1", 2), Private("b", saved))

  again = visits.Submission { observations, corrects: 1, inspector: "ann" }
  expect visits.record(edit state, lead, 2, "G1", again, now) fails error.Error { status: 422, .. }
  expect refusal(state, "ann", it => it.put_inspection(2, is_closed: true)) == ""
  visits.close(edit state, lead, 2, now)
  expect lead.survey(state, 2, "G1") == saved
  expect lead.sheet(state, 2, "G1").condition == lengths
}

// G1 is all seen in inspection 1, with a severe crack. In inspection 2, an earlier version saved
// that crack as repaired, with nothing seen.
fn repaired_unseen() -> State {
  var state = idle()
  state.resize("G1", 12_000)
  state.put_inspection(2, is_closed: true)
  crack = new_crack(1_000, 1_400, :severe)
  found = Observations { seen: [between(0, 12_000)], findings: Findings { found: [crack] } }
  assessment = found.assess(Register {}, 12_000) catch _ { panic("the survey is complete") }
  first = Survey {
    revision: 1,
    inspector: "bob",
    recorded_at: Moment.epoch(),
    observations: found,
    assessment,
  }

  repair = Findings { repaired: [1] }
  second = Survey {
    ..first,
    observations: Observations { seen: [], findings: repair },
    assessment: Assessment {
      condition: Condition { unseen_mm: 12_000 },
      events: list_events(first.assessment.register, repair),
      register: Register { last_number: 1 },
    },
  }

  state.put_sheet(2, "G1", is_stop: true)
  state.surveys.put(("b", "G1", 1), Private("b", first))
  state.surveys.put(("b", "G1", 2), Private("b", second))
  state
}

test "a saved repair that nobody saw leaves the damage standing, but lists no defect" {
  state = repaired_unseen()
  lead = access.lead_for(state, saved_state.fake_tx("ann", Moment.epoch()), "b")
  member = lead.member(state, "G1")
  segments =
    lookback.strip_of(state, lead, "G1", member, visits.latest_closed(state, lead)).segments
  expect segments.map(
    segment => (segment.stretch.to_mm, segment.standing.grade.name, segment.standing.last_seen)
  ) == [(1_000, "good", 1), (1_400, "severe", 1), (12_000, "good", 1)]
  expect backlog.page(state, lead, Paging {}).defects.is_empty()
  expect lead.sheet(state, 2, "G1").overdue.is_empty()
}

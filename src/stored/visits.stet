// The steps of an inspection, as changes to the stored data.
import error
import server/private_rows { Private }
import ./access { Viewer }
import ../defects { Defect }
import ../growth { has_grown_beyond }
import ../lookback
import ./planning { Plan }
import ../sheets { Inspection, Sheet }
import ./state { State }
import ../surveys { Observations, Survey }

type SheetKey = (Text, Int, Text)  // a bridge, an inspection's number and a label

pub fn latest_number(state: State, viewer: Viewer) -> Int {
  claim result == state.inspections.count_in(:under(viewer.bridge_id()))

  state.inspections.count_under(viewer.bridge_id())
}

// The number of the latest closed inspection, or 0. Only the latest of all can be open.
pub fn latest_closed(state: State, viewer: Viewer) -> Size {
  spec latest = state.inspections.count_in(:under(viewer.bridge_id()))
  spec is_idle = latest == 0 or viewer.inspection_row(state, latest)?.closed_at is not none
  claim if succeeds {
    result == if is_idle { latest } else { latest - 1 }
  }

  number = latest_number(state, viewer)
  if number > 0 and viewer.inspection(state, number).is_open() { number - 1 } else { number }
}

// An inspection's route and widening rest on the bridge's description, so that waits for its end.
pub fn check_none_open(state: State, viewer: Viewer) {
  spec latest = state.inspections.count_in(:under(viewer.bridge_id()))
  claim succeeds == (latest == 0 or viewer.inspection_row(state, latest)?.closed_at is not none)

  number = latest_number(state, viewer)
  if number > 0 and viewer.inspection(state, number).is_open() {
    fail error.conflict("inspection {number} is still open", code: "inspection_open")
  }
}

// The defects that the member's next visit will start from.
pub fn known_defects(state: State, viewer: Viewer, label: Str) -> List<Defect> {
  viewer.register_before(state, latest_number(state, viewer) + 1, label).defects
}

fn inspection_in_progress(state: State, viewer: Viewer, number: Int) -> Inspection {
  inspection = viewer.inspection(state, number)
  if not inspection.is_open() {
    fail error.conflict("inspection {number} is closed", code: "inspection_closed")
  }

  inspection
}

// Whether the member has a new sheet, which is a stop just if it's planned, widened or has known
// defects, and a required one just if it's overdue, widened or has them.
spec fn is_drawn_up(state: State, lead: Viewer, number: Int, plan: Plan, label: Str) -> Bool {
  sheet = lead.sheet_row(state, number, label) else return false
  is_planned = (plan.members is none and plan.overdue_since is none)
    or (plan.members is some(labels) and labels.has(label))
    or sheet.overdue.size > 0
  has_defects = state.has_defects_due(lead.bridge_id(), number, label)
  is_widened = sheet.widened_by.size > 0
  sheet.member == lead.member_row(state, label)
    and not sheet.is_surveyed()
    and sheet.is_planned == is_planned
    and sheet.is_stop() == (is_planned or is_widened or has_defects)
    and sheet.is_required() == (sheet.overdue.size > 0 or is_widened or has_defects)
}

// Whether growth made today's member a stop in this inspection, and none of it was seen there.
spec fn was_missed(state: State, viewer: Viewer, number: Int, label: Str) -> Bool {
  member = viewer.member_row(state, label) else return false
  sheet = viewer.sheet_row(state, number, label) else return false
  survey = viewer.survey_row(state, number, label)
  member.added_after < number
    and not sheet.widened_by.is_empty()
    and not (survey is some(it) and it.observations.seen.size > 0)
}

// Whether the member's new sheet has its last one's `widened_by` if it was missed, and else none.
spec fn carries_widening(
  before: State,
  after: State,
  lead: Viewer,
  latest: Int,
  label: Str,
) -> Bool {
  sheet = lead.sheet_row(after, latest + 1, label) else return false
  if was_missed(before, lead, latest, label) {
    lead.sheet_row(before, latest, label)?.widened_by == sheet.widened_by
  } else {
    sheet.widened_by.is_empty()
  }
}

spec fn only_adds_blank_sheets(before: State, after: State, lead: Viewer, number: Int) -> Bool {
  every key: SheetKey {
    identical(after.sheets.row(key), before.sheets.row(key))
      or (key.0 == lead.bridge_id()
        and key.1 == number
        and before.sheets.row(key) is none
        and lead.sheet_row(after, number, key.2) is some(sheet)
        and not sheet.is_surveyed())
  }
}

// Opens the next inspection, and returns its number. Each member gets a sheet, and planning.stet
// decides which of those are stops.
pub fn begin(edit state: State, lead: Viewer, plan: Plan, now: Moment) -> Int {
  spec latest = latest_number(old state, lead)
  claim succeeds == (latest == 0 or lead.inspection_row(old state, latest)?.closed_at is not none)
  claim if succeeds {
    result == latest + 1
      and lead.inspection_row(state, result) is some(opened)
      and opened.closed_at is none
      and opened.growth_limit_mm == lead.bridge_row(state)?.growth_limit_mm
  }

  claim if succeeds {
    every label: Text {
      if lead.member_row(state, label) is not none {
        is_drawn_up(state, lead, result, plan, label)
          and carries_widening(old state, state, lead, latest, label)
      }
    }
  }

  // Each sheet has just what's overdue, and has nothing unless the plan asked for that.
  claim if succeeds {
    every label: Text {
      if lead.member_row(state, label) is not none {
        lead.sheet_row(state, result, label) is some(sheet) and match plan.overdue_since {
          some(since) => lookback.are_overdue(sheet.overdue, old state, lead, label, latest, since)
          none => sheet.overdue.is_empty()
        }
      }
    }
  }

  // No member with an overdue millimeter is left out.
  claim if succeeds and plan.overdue_since is some(since) {
    every label: Text {
      every mm in 0..(lead.member_row(state, label)?.length_mm else 0) {
        lookback.standing_at(old state, lead, label, latest, mm).last_seen >= since
          or (lead.sheet_row(state, result, label) is some(sheet) and sheet.is_required())
      }
    }
  }

  // A member that growth added stays a widened stop, until some of it is seen or it's removed.
  claim if succeeds {
    every label: Text {
      if was_missed(old state, lead, latest, label) {
        lead.sheet_row(state, result, label) is some(sheet)
          and sheet.is_required()
          and not sheet.widened_by.is_empty()
      }
    }
  }

  // The proofs of the rules in rules.stet need these.
  claim if succeeds { only_adds_blank_sheets(old state, state, lead, result) }
  claim if succeeds {
    key = (lead.bridge_id(), result)
    (old state).inspections.row(key) is none
      and state.inspections.differs_only_at(old state.inspections, key)
  }

  check_none_open(state, lead)
  bridge = lead.bridge_id()
  last = latest_number(state, lead)
  number = last + 1
  overdue_by_member = plan.find_overdue(state, lead, last)
  inspection = Inspection { growth_limit_mm: lead.bridge(state).growth_limit_mm, opened_at: now }
  state.inspections.insert((bridge, number), Private(bridge, inspection))

  keys = state.members.all().under(bridge).keys()
  for at, (_, label) in keys {
    invariant only_adds_blank_sheets(old state, state, lead, number)
    invariant every i in 0..at { is_drawn_up(state, lead, number, plan, keys[i].1) }
    invariant every i in 0..at { carries_widening(old state, state, lead, last, keys[i].1) }

    invariant every i in 0..at {
      lead.sheet_row(state, number, keys[i].1)?.overdue
        == (overdue_by_member.get(keys[i].1) else [])
    }

    sheet = plan.draw_up_sheet(state, lead, last, label, overdue_by_member.get(label) else [])
    state.sheets.insert((bridge, number, label), Private(bridge, sheet))
  }

  number
}

// Removes an inspection that was opened by mistake.
pub fn cancel(edit state: State, lead: Viewer, number: Int) {
  _ = inspection_in_progress(state, lead, number)
  if lead.sheets(state, number).any(((_, sheet)) => sheet.is_surveyed()) {
    fail error.conflict("an inspection that has surveys can only be closed", code: "has_surveys")
  }

  _ = state.sheets.remove_range(:under((lead.bridge_id(), number)))
  state.inspections.remove((lead.bridge_id(), number))
}

// Takes a stop off the route. Its sheet stays, so the member is still reported, and a survey or a
// neighbor's growth makes it a stop again.
pub fn drop_stop(edit state: State, lead: Viewer, number: Int, label: Str) {
  claim succeeds
    == (lead.inspection_row(old state, number) is some(opened)
      and opened.closed_at is none
      and lead.sheet_row(old state, number, label) is some(stop)
      and stop.is_stop()
      and not stop.is_required())

  // That very stop leaves the route, and is still reported, as unsurveyed.
  claim if succeeds {
    state.sheets.differs_only_at(old state.sheets, (lead.bridge_id(), number, label))
      and lead.sheet_row(old state, number, label) is some(was)
      and lead.sheet_row(state, number, label) is some(now)
      and not now.is_stop()
      and not now.is_planned
      and not now.is_surveyed()
      and now.member == was.member
  }

  // No survey is lost, and no known defect, growth or overdue stretch loses its visit.
  claim identical(state.surveys, old state.surveys)
  claim if succeeds {
    lead.sheet_row(old state, number, label) is some(was)
      and not was.is_surveyed()
      and was.defects_due == 0
      and was.widened_by.is_empty()
      and was.overdue.is_empty()
  }

  claim if fails { identical(state, old state) }

  _ = inspection_in_progress(state, lead, number)
  sheet = lead.sheet(state, number, label)
  if not sheet.is_stop() { fail error.not_found() }
  check_droppable(sheet)

  bridge = lead.bridge_id()
  state.sheets.put((bridge, number, label), Private(bridge, sheet.dropped()))
}

fn check_droppable(stop: Sheet) {
  if stop.is_surveyed() {
    fail error.conflict("this stop can't be dropped, since it has a survey", code: "has_survey")
  }

  if stop.defects_due > 0 {
    fail error.conflict(
      "this stop can't be dropped, since its known defects must be measured, declared repaired or marked unreachable",
      code: "has_defects",
    )
  }

  if not stop.widened_by.is_empty() {
    fail error.conflict(
      "this stop can't be dropped, since a defect on an adjoining member grew beyond the limit",
      code: "widened",
    )
  }

  if not stop.overdue.is_empty() {
    fail error.conflict(
      "this stop can't be dropped, since it's overdue and the inspection was opened for all that is",
      code: "overdue",
    )
  }
}

// `corrects` is the revision of the survey that the inspector means to replace, or 0 for none.
pub data Submission { observations: Observations, corrects: Int, inspector: Text }

// Any member can be surveyed, and so becomes a stop, since damage may be noticed in passing.
// Returns the members that this survey widens the search to.
pub fn record(
  edit state: State,
  viewer: Viewer,
  number: Int,
  label: Str,
  submission: Submission,
  now: Moment,
) -> List<Text> {
  spec known = viewer.register_before(old state, number, label)
  spec sent = submission.observations

  // A valid survey of any member in an open inspection is accepted, if it has the right revision.
  claim if viewer.inspection_row(old state, number) is some(inspection)
      and inspection.closed_at is none
      and viewer.sheet_row(old state, number, label) is some(sheet)
      and submission.corrects == (viewer.survey_row(old state, number, label)?.revision else 0)
      and sent.are_valid(known, sheet.member.length_mm) {
    succeeds
  }

  // What was sent is saved, with all that follows from it.
  claim if succeeds {
    viewer.survey_row(state, number, label) is some(saved)
      and viewer.sheet_row(state, number, label) is some(sheet)
      and saved.observations == sent
      and saved.assessment.follows_from(sent, known, sheet.member.length_mm)
      and (old state).was_last_left(viewer.bridge_id(), number, label, known)
      and sheet.member == viewer.sheet_row(old state, number, label)?.member
      and sheet.is_planned == viewer.sheet_row(old state, number, label)?.is_planned
      and sheet.overdue == viewer.sheet_row(old state, number, label)?.overdue
      and (viewer.sheet_row(old state, number, label)?.widened_by.size == 0
        or sheet.widened_by.size > 0)
      and sheet.condition == saved.assessment.condition
  }

  // Growth beyond the limit adds the adjoining members, and nothing else changes another's sheet.
  claim if succeeds {
    viewer.inspection_row(old state, number) is some(inspection)
      and if has_grown_beyond(known, sent.findings, inspection.growth_limit_mm) {
        are_neighbors_widened(state, viewer, number, label)
      } else {
        result.is_empty()
          and state.sheets.differs_only_at(old state.sheets, (viewer.bridge_id(), number, label))
      }
  }

  // The proofs of the rules in rules.stet need these.
  claim if succeeds {
    state.surveys.differs_only_at(old state.surveys, (viewer.bridge_id(), label, number))
      and viewer.inspection_row(state, number) is some(inspection)
      and inspection.is_open()
      and viewer.survey_row(state, number, label) is some(saved)
      and if saved.assessment.has_growth_beyond(inspection.growth_limit_mm) {
        are_neighbors_widened(state, viewer, number, label)
      }
  }

  claim if succeeds {
    every key: SheetKey {
      key == (viewer.bridge_id(), number, label)
        or is_at_most_widened(old state, state, viewer, number, label, key)
    }
  }

  Submission { observations, corrects, inspector } = submission
  inspection = inspection_in_progress(state, viewer, number)
  sheet = viewer.sheet(state, number, label)
  revision = viewer.survey(state, number, label)?.revision else 0
  if corrects != revision {
    fail error.conflict("this stop's survey is at revision {revision}", code: "wrong_revision")
  }

  assessment =
    observations.assess(viewer.register_before(state, number, label), sheet.member.length_mm)
  bridge = viewer.bridge_id()
  state.sheets.put((bridge, number, label), Private(bridge, sheet.surveyed(assessment)))
  has_spread = assessment.has_growth_beyond(inspection.growth_limit_mm)
  survey = Survey { revision: revision + 1, inspector, recorded_at: now, observations, assessment }
  state.surveys.put((bridge, label, number), Private(bridge, survey))
  if has_spread { widen(edit state, viewer, number, label) } else { [] }
}

spec fn are_neighbors_widened(state: State, viewer: Viewer, number: Int, label: Str) -> Bool {
  every other: Text {
    if state.adjoins(viewer.bridge_id(), label, other) {
      viewer.sheet_row(state, number, other) is some(sheet)
        and sheet.is_required()
        and sheet.widened_by.has(label)
    }
  }
}

// Whether this sheet is unchanged, or is a neighbor's that's now required and has kept the rest.
spec fn is_at_most_widened(
  before: State,
  after: State,
  viewer: Viewer,
  number: Int,
  label: Str,
  key: SheetKey,
) -> Bool {
  identical(after.sheets.row(key), before.sheets.row(key))
    or (key.0 == viewer.bridge_id()
      and key.1 == number
      and before.adjoins(key.0, label, key.2)
      and viewer.sheet_row(before, number, key.2) is some(was)
      and viewer.sheet_row(after, number, key.2) is some(now)
      and now.is_required()
      and not now.widened_by.is_empty()
      and now.is_planned == was.is_planned
      and now.member == was.member
      and now.condition == was.condition
      and now.overdue == was.overdue)
}

// Nothing takes these stops away again, not even a correction of the survey that added them.
fn widen(edit state: State, viewer: Viewer, number: Int, label: Str) -> List<Text> {
  claim are_neighbors_widened(state, viewer, number, label)
  claim every key: SheetKey {
    is_at_most_widened(old state, state, viewer, number, label, key)
  }

  bridge = viewer.bridge_id()
  neighbors = state.adjoining(bridge, label)
  for at, other in neighbors {
    invariant every key: SheetKey {
      is_at_most_widened(old state, state, viewer, number, label, key)
    }

    invariant every i in 0..at {
      viewer.sheet_row(state, number, neighbors[i]) is some(sheet)
        and sheet.is_required()
        and sheet.widened_by.has(label)
    }

    key = (bridge, number, other)
    stored = state.sheets.get(key) else panic("an inspection has a sheet for every member")
    state.sheets.put(key, Private(bridge, viewer.open(stored).widened(label)))
  }

  neighbors
}

// A stop that nobody could reach has to be dropped, or have a survey that says nothing was seen.
pub fn close(edit state: State, lead: Viewer, number: Int, now: Moment) {
  claim succeeds
    == (lead.inspection_row(old state, number) is some(opened)
      and opened.closed_at is none
      and every label: Text {
        if lead.sheet_row(state, number, label) is some(sheet) and sheet.is_stop() {
          sheet.is_surveyed()
        }
      })

  claim if succeeds { lead.inspection_row(state, number)?.closed_at == now }

  inspection = inspection_in_progress(state, lead, number)
  left =
    lead.sheets(state, number).count(((_, sheet)) => sheet.is_stop() and not sheet.is_surveyed())
  if left > 0 {
    fail error.conflict("stops without a survey: {left}", code: "stops_left")
  }

  bridge = lead.bridge_id()
  state.inspections.put((bridge, number), Private(bridge, Inspection {
    ..inspection,
    closed_at: now,
  }))
}

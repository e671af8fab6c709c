// What a member's surveys add up to, as of some inspection. Nothing here is saved, so it follows
// today's rules even for the surveys of an earlier version.
import ./stored/access { Viewer }
import ./cover { are_apart }
import ./findings { Register }
import ./layout { Length }
import ./standing { never_seen, Since, Standing, Strip }
import ./stored/state { State }
import ./stretches { is_covered, Stretch }

// The defects that the member's latest survey left, of those up to inspection `as_of`.
pub spec fn register_at(state: State, viewer: Viewer, label: Str, as_of: Int) -> Register {
  if not 1 <= as_of <= Int.max_value() { return Register {} }
  survey =
    viewer.survey_row(state, as_of, label) else return register_at(state, viewer, label, as_of - 1)
  survey.assessment.register
}

// The rule for a single millimeter: take its member's surveys, oldest first.
pub spec fn standing_at(state: State, viewer: Viewer, label: Str, as_of: Int, mm: Int) -> Standing {
  if not 1 <= as_of <= Int.max_value() { return never_seen }
  before = standing_at(state, viewer, label, as_of - 1, mm)
  survey = viewer.survey_row(state, as_of, label) else return before
  before.after_survey(survey.observations, register_at(state, viewer, label, as_of - 1), as_of, mm)
}

// Whether each of the strip's millimeters stands as the rule says.
pub spec fn shows(strip: Strip, state: State, viewer: Viewer, label: Str, as_of: Int) -> Bool {
  every run in strip.runs {
    every mm in run.stretch.from_mm..run.stretch.to_mm {
      run.standing == standing_at(state, viewer, label, as_of, mm)
    }
  }
}

pub fn strip_of(state: State, viewer: Viewer, label: Str, length_mm: Length, as_of: Size) -> Strip {
  claim result.length_mm == length_mm and shows(result, state, viewer, label, as_of)

  numbers = viewer.surveyed_in(state, label, as_of)
  var strip = Strip.unseen(length_mm), known = Register {}
  for at, number in numbers {
    spec last = if at == 0 { 0 } else { numbers[at - 1] }

    invariant strip.length_mm == length_mm and shows(strip, state, viewer, label, last)
    invariant known == register_at(state, viewer, label, last)

    proof nothing_changes_between_surveys(state, viewer, label, last, number - 1)
    survey = viewer.survey(state, number, label) else panic("it was surveyed then")
    strip = strip.after_survey(survey.observations, known, number)
    known = survey.assessment.register
  }

  proof nothing_changes_between_surveys(state, viewer, label, numbers.last() else 0, as_of)
  strip
}

// Whether these are just the member's overdue stretches, in order, and joined where they meet.
pub spec fn are_overdue(
  stretches: [Stretch],
  state: State,
  viewer: Viewer,
  label: Str,
  as_of: Int,
  since: Int,
) -> Bool {
  member = viewer.member_row(state, label) else return false
  are_apart(stretches) and every mm: Int {
    is_covered(stretches, mm)
      == (0 <= mm < member.length_mm
        and standing_at(state, viewer, label, as_of, mm).last_seen < since)
  }
}

// Each member's overdue stretches, by its label.
pub fn overdue_by_member(
  state: State,
  viewer: Viewer,
  as_of: Size,
  since: Since,
) -> Map<Text, List<Stretch>> {
  claim every label: Text {
    if viewer.member_row(state, label) is not none {
      result.get(label) is some(stretches)
        and are_overdue(stretches, state, viewer, label, as_of, since)
    }
  }

  members = viewer.all_members(state)
  var by_member = Map<Text, List<Stretch>>()
  for at, (label, member) in members {
    invariant every i in 0..at {
      by_member.get(members[i].0) is some(stretches)
        and are_overdue(stretches, state, viewer, members[i].0, as_of, since)
    }

    strip = strip_of(state, viewer, label, member.length_mm, as_of)
    stretches = strip.overdue(since)
    prove every mm in 0..member.length_mm {
      strip.at(mm) == standing_at(state, viewer, label, as_of, mm)
    }

    prove are_overdue(stretches, state, viewer, label, as_of, since)
    by_member[label] = stretches
  }

  by_member
}

proof fn nothing_changes_between_surveys(
  state: State,
  viewer: Viewer,
  label: Str,
  start: Size,
  end: Size,
) {
  require start <= end
  require every number: Int {
    if start < number <= end { viewer.survey_row(state, number, label) is none }
  }

  claim register_at(state, viewer, label, end) == register_at(state, viewer, label, start)
  claim every mm: Int {
    standing_at(state, viewer, label, end, mm) == standing_at(state, viewer, label, start, mm)
  }

  if start < end {
    nothing_changes_between_surveys(state, viewer, label, start, end - 1)
  }
}

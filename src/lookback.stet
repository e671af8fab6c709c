// What a member's surveys add up to, as of some inspection. Nothing here is saved, so it follows
// today's rules even for the surveys of an earlier version.
part proofs/lookback

import ./stored/access { Viewer }
import ./condition { Grade, Rating }
import ./cover { are_apart }
import ./findings { Register }
import ./layout { Member }
import ./standing { never_seen, Since, Standing, Strip }
import ./stored/state { State }
import ./stretches { is_covered, Stretch }
import ./surveys { Survey }

// A survey that's older than today's member was of another one that had its label.
spec fn own_survey(state: State, viewer: Viewer, number: Int, label: Str) -> Survey? {
  member = try viewer.member_row(state, label)
  if number <= member.added_after { return none }
  viewer.survey_row(state, number, label)
}

// The defects that the member's latest survey left, of those up to inspection `as_of`.
pub spec fn register_at(state: State, viewer: Viewer, label: Str, as_of: Int) -> Register {
  if not 1 <= as_of <= Int.max_value() { return Register {} }
  survey =
    own_survey(state, viewer, as_of, label) else return register_at(state, viewer, label, as_of - 1)
  survey.assessment.register
}

// The rule for a single millimeter: take its member's surveys, oldest first.
pub spec fn standing_at(state: State, viewer: Viewer, label: Str, as_of: Int, mm: Int) -> Standing {
  if not 1 <= as_of <= Int.max_value() { return never_seen }
  before = standing_at(state, viewer, label, as_of - 1, mm)
  survey = own_survey(state, viewer, as_of, label) else return before
  before.after_survey(survey.observations, register_at(state, viewer, label, as_of - 1), as_of, mm)
}

// Whether each of the strip's millimeters stands as the rule says.
pub spec fn shows(strip: Strip, state: State, viewer: Viewer, label: Str, as_of: Int) -> Bool {
  every segment in strip.segments {
    every mm in segment.stretch.from_mm..segment.stretch.to_mm {
      segment.standing == standing_at(state, viewer, label, as_of, mm)
    }
  }
}

pub fn strip_of(state: State, viewer: Viewer, label: Str, member: Member, as_of: Size) -> Strip {
  proved require viewer.member_row(state, label) == member
  claim result.length_mm == member.length_mm and shows(result, state, viewer, label, as_of)

  numbers = viewer.surveyed_in(state, label, as_of).filter(number => member.was_there_for(number))
  var strip = Strip.unseen(member.length_mm), known = Register {}
  for at, number in numbers {
    spec last = if at == 0 { 0 } else { numbers[at - 1] }

    invariant strip.length_mm == member.length_mm and shows(strip, state, viewer, label, last)
    invariant known == register_at(state, viewer, label, last)

    proof nothing_changes_between_surveys(state, viewer, label, last, number - 1)
    survey = viewer.survey(state, number, label) else panic("it was surveyed then")
    strip = strip.after_survey(survey.observations, known, number)
    known = survey.assessment.register
  }

  proof nothing_changes_between_surveys(state, viewer, label, numbers.last() else 0, as_of)
  strip
}

// Whether these are just the member's overdue stretches, in order, and joined where they meet.
pub spec fn are_overdue(
  stretches: [Stretch],
  state: State,
  viewer: Viewer,
  label: Str,
  as_of: Int,
  since: Int,
) -> Bool {
  member = viewer.member_row(state, label) else return false
  are_apart(stretches) and every mm: Int {
    is_covered(stretches, mm)
      == (0 <= mm < member.length_mm
        and standing_at(state, viewer, label, as_of, mm).last_seen < since)
  }
}

// Each member's overdue stretches, by its label.
pub fn overdue_by_member(
  state: State,
  viewer: Viewer,
  as_of: Size,
  since: Since,
) -> Map<Text, List<Stretch>> {
  claim every label: Text {
    if viewer.member_row(state, label) is not none {
      result.get(label) is some(stretches)
        and are_overdue(stretches, state, viewer, label, as_of, since)
    }
  }

  members = viewer.all_members(state)
  var by_member = Map<Text, List<Stretch>>()
  for at, (label, member) in members {
    invariant every i in 0..at {
      by_member.get(members[i].0) is some(stretches)
        and are_overdue(stretches, state, viewer, members[i].0, as_of, since)
    }

    by_member[label] = strip_of(state, viewer, label, member, as_of).overdue(since)
  }

  by_member
}

// ## What must never happen

spec fn is_damage(grade: Rating) -> Bool { grade is :fair | :poor | :severe }

// Whether going from `was` to `now` is good news, as it is when damage turns into `unseen`.
spec fn is_improvement(was: Rating, now: Rating) -> Bool {
  match was {
    :good => false
    :unseen => now is :good
    :fair => not is_damage(now)
    :poor => now is not :poor and now is not :severe
    :severe => now is not :severe
  }
}

// No grade gets better, and nothing stops being overdue, unless somebody looked at that millimeter
// in that inspection, and their survey gave it that grade.
pub proof fn only_a_survey_improves(
  state: State,
  viewer: Viewer,
  label: Str,
  number: Size,
  mm: Int,
) {
  spec was = standing_at(state, viewer, label, number - 1, mm)
  spec now = standing_at(state, viewer, label, number, mm)
  claim if is_improvement(was.grade, now.grade) or now.last_seen != was.last_seen {
    own_survey(state, viewer, number, label) is some(survey)
      and now.grade is not :unseen
      and now.grade
        == survey.observations.rating_at(register_at(state, viewer, label, number - 1), mm)
      and (is_covered(survey.observations.seen, mm)
        or any grade: Grade { survey.observations.has_damage(grade, mm) })
  }
}

// A member stands as unseen until it's surveyed in an inspection that opened after it was added,
// whatever was found under its label before. rules.stet proves that `added_after` says when that
// was.
pub proof fn new_members_are_unseen(state: State, viewer: Viewer, label: Str, as_of: Size) {
  require viewer.member_row(state, label) is some(member) and every number: Int {
    if member.added_after < number <= as_of { viewer.survey_row(state, number, label) is none }
  }

  claim every mm: Int {
    standing_at(state, viewer, label, as_of, mm) == Standing { grade: :unseen, last_seen: 0 }
  }
}

// A known defect's stretch never stands as good or unseen. The requirement is part of what
// rules.stet proves of each survey as it's saved.
pub proof fn known_defects_stand_as_damage(state: State, viewer: Viewer, label: Str, as_of: Size) {
  require every number in 1..=as_of {
    if own_survey(state, viewer, number, label) is some(survey) {
      survey.assessment.register.has_nothing_else(
        register_at(state, viewer, label, number - 1),
        survey.observations.findings,
      )
    }
  }

  claim every defect in register_at(state, viewer, label, as_of).defects {
    every mm in defect.stretch.from_mm..defect.stretch.to_mm {
      is_damage(standing_at(state, viewer, label, as_of, mm).grade)
    }
  }

  if as_of > 0 {
    known_defects_stand_as_damage(state, viewer, label, as_of - 1)
  }
}

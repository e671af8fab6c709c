// A lemma that lets a proof skip the inspections in which a member wasn't surveyed.
part of lookback

proof fn nothing_changes_between_surveys(
  state: State,
  viewer: Viewer,
  label: Str,
  start: Size,
  end: Size,
) {
  require start <= end
  require every number: Int {
    if start < number <= end { own_survey(state, viewer, number, label) is none }
  }

  claim register_at(state, viewer, label, end) == register_at(state, viewer, label, start)
  claim every mm: Int {
    standing_at(state, viewer, label, end, mm) == standing_at(state, viewer, label, start, mm)
  }

  if start < end {
    nothing_changes_between_surveys(state, viewer, label, start, end - 1)
  }
}

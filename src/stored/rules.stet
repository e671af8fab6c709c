// The rules that every change has to keep, whichever route made it.
part of state

pub State is saved_state.Stored {
  keeps_members = true

  // The routes refuse these with their own errors. Each `keeps_rule` is proved for every route, and
  // is also checked before a change is saved.
  fn rules(before: State, after: State, edit tx: Tx) {
    // A new table won't compile until it's listed here. Give it a rule.
    State { bridges: _, crew: _, members: _, links: _, inspections: _, sheets: _, surveys: _ } =
      after

    // Who may change what.
    kept_by_lead = tx.keeps_rule(
      "only a lead engineer manages a bridge, its crew and its inspections",
      is_managed_by_lead(before, after, tx.user_id),
    )
    proved require kept_by_lead

    kept_by_crew = tx.keeps_rule(
      "only a bridge's crew records on it",
      is_recorded_by_crew(before, after, tx.user_id),
    )
    proved require kept_by_crew

    kept_lead = tx.keeps_rule(
      "whoever changes a crew is still its lead engineer",
      keeps_lead(before, after, tx.user_id),
    )
    proved require kept_lead

    kept_bridges =
      tx.keeps_rule("a bridge is never removed or given to another", keeps_bridges(before, after))
    proved require kept_bridges

    // Members.
    kept_mutual =
      tx.keeps_rule("a member adjoins each one that adjoins it", links_both_ways(before, after))
    proved require kept_mutual

    kept_members = tx.keeps_rule(
      "members don't change during an inspection",
      describes_between_inspections(before, after),
    )
    proved require kept_members

    kept_ages = tx.keeps_rule(
      "a member is newer than the inspections before it was added, and no others",
      keeps_member_ages(before, after),
    )
    proved require kept_ages

    // Inspections and their surveys.
    kept_closed =
      tx.keeps_rule("a closed inspection never changes", leaves_closed_alone(before, after))
    proved require kept_closed

    kept_limit = tx.keeps_rule(
      "an inspection has the growth limit that its bridge had when it opened",
      keeps_growth_limit(before, after),
    )
    proved require kept_limit

    kept_widened = tx.keeps_rule(
      "growth beyond the limit adds the adjoining members",
      widens_on_growth(before, after),
    )
    proved require kept_widened

    kept_lengths = tx.keeps_rule(
      "a sheet has the lengths that its survey worked out",
      sheets_match_surveys(before, after),
    )
    proved require kept_lengths

    // This is only proved, since to check it would be to assess each survey twice.
    if not tx.skips_proof {
      proved require saves_sound_surveys(before, after)
    }

    // Four rules keep a stop as it is. The first is for every stop, and the others are for one
    // that's overdue, one that's required for any reason, and one that's widened. A change that
    // breaks several is refused by the first.
    kept_stops = tx.keeps_rule(
      "a stop stays on its inspection's route unless a lead engineer drops it",
      keeps_stops(before, after, tx.user_id),
    )
    proved require kept_stops

    kept_overdue =
      tx.keeps_rule("a stop's overdue stretches never change", keeps_overdue(before, after))
    proved require kept_overdue

    kept_required =
      tx.keeps_rule("a required stop is never dropped", keeps_required_stops(before, after))
    proved require kept_required

    kept_marks =
      tx.keeps_rule("a widened stop stays marked as one", keeps_widened_marks(before, after))
    proved require kept_marks

    // These two rest on what earlier changes did, so they're checked and not proved.
    tx.guard_rule(
      "a member isn't removed, or made too short, while it has defects",
      keeps_room_for_defects(before, after),
    )

    tx.guard_rule(
      "an inspection only closes once it has revisited every known defect",
      closes_complete(before, after),
    )
  }
}

// ## Who may change what

fn is_managed_by_lead(before: State, after: State, person: Str) -> Bool {
  after.bridges.all_changes(before.bridges, (id, _, _) => before.may_manage(id, person))
    and after.crew.all_changes(before.crew, (key, _, _) => before.may_manage(key.0, person))
    and after.members.all_changes(before.members, (key, _, _) => before.may_manage(key.0, person))
    and after.links.all_changes(before.links, (key, _, _) => before.may_manage(key.0, person))
    and after.inspections.all_changes(
      before.inspections,
      (key, _, _) => before.may_manage(key.0, person),
    )
}

// Anyone may set up a bridge that doesn't exist yet.
fn State.may_manage(self, bridge: Str, person: Str) -> Bool {
  not @bridges.has(bridge) or @role(bridge, person) == :lead
}

fn is_recorded_by_crew(before: State, after: State, person: Str) -> Bool {
  after.sheets.all_changes(before.sheets, (key, _, _) => before.crew.has((key.0, person)))
    and after.surveys.all_changes(before.surveys, (key, _, _) => before.crew.has((key.0, person)))
}

fn keeps_lead(before: State, after: State, person: Str) -> Bool {
  after.crew.all_changes(before.crew, (key, _, _) => after.role(key.0, person) == :lead)
}

fn keeps_bridges(before: State, after: State) -> Bool {
  after.bridges.all_changes(before.bridges, (id, _, row) => row?.owner == id)
}

// ## Members

fn links_both_ways(before: State, after: State) -> Bool {
  after.links.all_changes(before.links, ((id, one, other), _, _) => {
    after.adjoins(id, one, other) == after.adjoins(id, other, one)
  })
}

fn describes_between_inspections(before: State, after: State) -> Bool {
  after.members.all_changes(before.members, (key, _, _) => not before.is_inspecting(key.0))
    and after.links.all_changes(before.links, (key, _, _) => not before.is_inspecting(key.0))
}

// So a new member inherits nothing from its label, and an edit loses nothing.
fn keeps_member_ages(before: State, after: State) -> Bool {
  after.members.all_changes(before.members, ((id, _), old_row, new_row) => {
    added_after = inside(new_row else return true).added_after
    match old_row {
      some(was) => added_after == inside(was).added_after
      none => added_after == before.inspections.count_under(id)
    }
  })
}

// ## Inspections and their surveys

fn leaves_closed_alone(before: State, after: State) -> Bool {
  after.inspections.all_changes(before.inspections, ((id, n), _, _) => not before.is_closed(id, n))
    and after.sheets.all_changes(before.sheets, ((id, n, _), _, _) => not before.is_closed(id, n))
    and after.surveys.all_changes(before.surveys, ((id, _, n), _, _) => not before.is_closed(id, n))
}

fn keeps_growth_limit(before: State, after: State) -> Bool {
  after.inspections.all_changes(before.inspections, ((id, _), old_row, new_row) => {
    limit_mm = inside(new_row else return true).growth_limit_mm
    match old_row {
      some(was) => limit_mm == inside(was).growth_limit_mm
      none => before.bridges.get(id) is some(bridge) and limit_mm == inside(bridge).growth_limit_mm
    }
  })
}

// This can go by the recorded growth, since `saves_sound_surveys` says that it's the true growth.
fn widens_on_growth(before: State, after: State) -> Bool {
  after.surveys.all_changes(before.surveys, ((id, label, number), _, row) => {
    stored = row else return true
    inspection = after.inspection(id, number) else return false
    not inside(stored).assessment.has_growth_beyond(inspection.growth_limit_mm)
      or after.has_stops_beside(id, number, label)
  })
}

fn State.has_stops_beside(self, bridge: Str, number: Int, label: Str) -> Bool {
  claim result == every other: Text {
    if @adjoins(bridge, label, other) { @is_stop(bridge, number, other) }
  }

  @adjoining(bridge, label).all(other => @is_stop(bridge, number, other))
}

// A report reads the lengths from the sheets, so they mustn't be stale after a correction.
fn sheets_match_surveys(before: State, after: State) -> Bool {
  after.surveys.all_changes(before.surveys, ((id, label, number), _, _) => {
    after.lengths_on_sheet(id, number, label) == after.lengths_surveyed(id, number, label)
  })
    and after.sheets.all_changes(before.sheets, ((id, number, label), _, _) => {
      lengths = after.lengths_on_sheet(id, number, label)
      lengths == before.lengths_on_sheet(id, number, label)
        or lengths == after.lengths_surveyed(id, number, label)
    })
}

fn State.lengths_on_sheet(self, bridge: Str, number: Int, label: Str) -> Condition? {
  inside(try @sheets.get((bridge, number, label))).condition
}

fn State.lengths_surveyed(self, bridge: Str, number: Int, label: Str) -> Condition? {
  @surveys.read((bridge, label, number), stored => inside(stored).assessment.condition)
}

// Each survey that's saved starts from the member's last one, and its assessment is right.
spec fn saves_sound_surveys(before: State, after: State) -> Bool {
  every key: (Text, Text, Int) {
    identical(after.surveys.row(key), before.surveys.row(key))
      or is_sound(before, after, key.0, key.2, key.1)
  }
}

spec fn is_sound(before: State, after: State, bridge: Str, number: Int, label: Str) -> Bool {
  stored = after.surveys.row((bridge, label, number)) else return false
  sheet = after.sheets.row((bridge, number, label)) else return false
  survey = inside(stored)
  any known: Register {
    before.was_last_left(bridge, number, label, known)
      and survey.assessment.follows_from(survey.observations, known, inside(sheet).member.length_mm)
  }
}

// ## Keeping a stop as it is

// A dropped stop keeps its sheet, since the report lists the member from that.
fn keeps_stops(before: State, after: State, person: Str) -> Bool {
  after.sheets.all_changes(before.sheets, ((id, number, label), _, new_row) => {
    not before.is_stop(id, number, label)
      or after.is_stop(id, number, label)
      or not after.inspections.has((id, number))
      or (before.role(id, person) == :lead and new_row is not none)
  })
}

fn keeps_overdue(before: State, after: State) -> Bool {
  after.sheets.all_changes(before.sheets, (_, old_row, new_row) => {
    inside(old_row else return true).overdue == inside(new_row else return true).overdue
  })
}

fn keeps_required_stops(before: State, after: State) -> Bool {
  after.sheets.all_changes(before.sheets, ((id, number, label), _, _) => {
    not before.is_required(id, number, label)
      or after.is_required(id, number, label)
      or not after.inspections.has((id, number))
  })
}

// The next inspection goes by that mark, if nobody sees the member in this one.
fn keeps_widened_marks(before: State, after: State) -> Bool {
  after.sheets.all_changes(before.sheets, (_, old_row, new_row) => {
    inside(old_row else return true).widened_by.is_empty()
      or not inside(new_row else return true).widened_by.is_empty()
  })
}

// ## Known defects

// `closes_complete` only looks at the members that are left, so it wouldn't notice one that's gone.
fn keeps_room_for_defects(before: State, after: State) -> Bool {
  after.members.all_changes(before.members, ((id, label), _, row) => {
    length_mm = row.map(stored => inside(stored).length_mm) else 0
    after.known_defects(id, label).all(defect => defect.stretch.to_mm <= length_mm)
  })
}

fn closes_complete(before: State, after: State) -> Bool {
  after.inspections.all_changes(before.inspections, ((id, number), _, _) => {
    not after.is_closed(id, number) or after.has_revisited_all(id, number)
  })
}

// This goes by the surveys, so it doesn't trust the route that was drawn up from them.
fn State.has_revisited_all(self, bridge: Str, number: Int) -> Bool {
  @members.all().under(bridge).keys().all(((_, label)) => {
    @surveys.has((bridge, label, number)) or @known_defects(bridge, label).is_empty()
  })
}

fn State.known_defects(self, bridge: Str, label: Str) -> List<Defect> {
  latest = @surveys.all().under((bridge, label)).reversed().limit(1)
  latest.map(row => inside(row.value()).assessment.register.defects).first() else []
}

// ## What the rules look up

fn State.inspection(self, bridge: Str, number: Int) -> Inspection? {
  inside(try @inspections.get((bridge, number)))
}

fn State.is_closed(self, bridge: Str, number: Int) -> Bool {
  @inspection(bridge, number) is some(inspection) and not inspection.is_open()
}

fn State.is_inspecting(self, bridge: Str) -> Bool {
  count = @inspections.count_under(bridge)
  count > 0 and @inspection(bridge, count) is some(latest) and latest.is_open()
}

fn State.is_stop(self, bridge: Str, number: Int, label: Str) -> Bool {
  @sheets.get((bridge, number, label)) is some(stored) and inside(stored).is_stop()
}

fn State.is_required(self, bridge: Str, number: Int, label: Str) -> Bool {
  @sheets.get((bridge, number, label)) is some(stored) and inside(stored).is_required()
}

// A claim in main.stet keeps this from being used by anything but the rules.
fn inside<T>(stored: Private<T>) -> read T {
  stored.read(private_rows.read_as(stored.owner)) else panic("a row's owner can read it")
}

// The rules that every change is tested against before it's saved, whichever route made it.
part of state

fn guard_roles(before: State, after: State, edit tx: Tx) {
  person = tx.user_id
  by_lead = after.bridges.all_changes(before.bridges, (id, _, _) => before.may_manage(id, person))
    and after.crew.all_changes(before.crew, (key, _, _) => before.may_manage(key.0, person))
    and after.members.all_changes(before.members, (key, _, _) => before.may_manage(key.0, person))
    and after.links.all_changes(before.links, (key, _, _) => before.may_manage(key.0, person))
    and after.inspections.all_changes(
      before.inspections,
      (key, _, _) => before.may_manage(key.0, person),
    )
  tx.guard_rule("only a lead engineer manages a bridge, its crew and its inspections", by_lead)

  by_crew = after.sheets.all_changes(before.sheets, (key, _, _) => before.crew.has((key.0, person)))
    and after.surveys.all_changes(before.surveys, (key, _, _) => before.crew.has((key.0, person)))
  tx.guard_rule("only a bridge's crew records on it", by_crew)

  has_lead = after.crew.all_changes(before.crew, (key, _, _) => after.role(key.0, person) == :lead)
  tx.guard_rule("whoever changes a crew is still its lead engineer", has_lead)
}

// Anyone may set up a bridge that doesn't exist yet.
fn State.may_manage(self, bridge: Str, person: Str) -> Bool {
  not @bridges.has(bridge) or @role(bridge, person) == :lead
}

fn guard_description(before: State, after: State, edit tx: Tx) {
  is_kept = after.bridges.all_changes(before.bridges, (id, _, row) => row?.owner == id)
  tx.guard_rule("a bridge is never removed or given to another", is_kept)

  is_mutual = after.links.all_changes(before.links, ((id, one, other), _, _) => {
    after.adjoins(id, one, other) == after.adjoins(id, other, one)
  })

  tx.guard_rule("a member adjoins each one that adjoins it", is_mutual)

  is_idle = after.members.all_changes(
    before.members,
    (key, _, _) => not before.is_inspecting(key.0),
  ) and after.links.all_changes(before.links, (key, _, _) => not before.is_inspecting(key.0))
  tx.guard_rule("members don't change during an inspection", is_idle)
}

fn guard_inspections(before: State, after: State, edit tx: Tx) {
  is_final = after.inspections.all_changes(
    before.inspections,
    ((id, n), _, _) => not before.is_closed(id, n),
  )
    and after.sheets.all_changes(before.sheets, ((id, n, _), _, _) => not before.is_closed(id, n))
    and after.surveys.all_changes(before.surveys, ((id, _, n), _, _) => not before.is_closed(id, n))
  tx.guard_rule("a closed inspection never changes", is_final)

  is_widened = after.surveys.all_changes(before.surveys, ((id, label, number), _, row) => {
    stored = row else return true
    inspection = after.inspection(id, number) else return false
    not inside(stored).assessment.has_growth_beyond(inspection.growth_limit_mm)
      or after.adjoining(id, label).all(other => after.is_stop(id, number, other))
  })

  tx.guard_rule("growth beyond the limit adds the adjoining members", is_widened)

  stays = after.sheets.all_changes(before.sheets, ((id, number, label), _, _) => {
    not before.is_stop(id, number, label)
      or after.is_stop(id, number, label)
      or not after.inspections.has((id, number))
  })

  tx.guard_rule("a stop stays on its inspection's route", stays)

  is_complete = after.inspections.all_changes(before.inspections, ((id, number), _, _) => {
    not after.is_closed(id, number) or after.has_revisited_all(id, number)
  })

  tx.guard_rule("an inspection only closes once it has revisited every known defect", is_complete)
}

// This goes by the surveys, so it doesn't trust the route that was drawn up from them.
fn State.has_revisited_all(self, bridge: Str, number: Int) -> Bool {
  @members.all().under(bridge).keys().all(((_, label)) => {
    if @surveys.has((bridge, label, number)) { return true }
    latest = @surveys.all().under((bridge, label)).reversed().limit(1)
    latest.all(row => inside(row.value()).assessment.register.defects.is_empty())
  })
}

fn State.inspection(self, bridge: Str, number: Int) -> Inspection? {
  inside(try @inspections.get((bridge, number)))
}

fn State.is_closed(self, bridge: Str, number: Int) -> Bool {
  @inspection(bridge, number) is some(inspection) and not inspection.is_open()
}

fn State.is_inspecting(self, bridge: Str) -> Bool {
  @inspection(bridge, @inspections.count_under(bridge)) is some(latest) and latest.is_open()
}

fn State.is_stop(self, bridge: Str, number: Int, label: Str) -> Bool {
  @sheets.get((bridge, number, label)) is some(stored) and inside(stored).is_stop()
}

// A claim in main.stet keeps this from being used by anything but the rules.
fn inside<T>(stored: Private<T>) -> read T {
  stored.read(private_rows.read_as(stored.owner)) else panic("a row's owner can read it")
}

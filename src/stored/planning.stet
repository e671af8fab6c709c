// Why a member is a stop when an inspection opens: the plan asks for it, it has known defects, or
// it's a neighbor that the last inspection missed. In each function, `last` is that one's number.
import ./access { Viewer }
import ../layout { Member }
import ../lookback
import ../sheets { Sheet }
import ../standing { Since }
import ./state { State }
import ../stretches { Stretch }

// An inspection plans to visit the `members`, and any that has a millimeter that's overdue. With
// neither field, it plans to visit them all.
pub data Plan { members: Set<Text>?, overdue_since: Since? }

fn Plan.asks_for(self, label: Str, overdue: [Stretch]) -> Bool {
  is_named = @members?.has(label) else (@overdue_since is none)
  is_named or not overdue.is_empty()
}

// Each member's overdue stretches, by its label. It's empty unless the plan asks for those.
internal fn Plan.find_overdue(
  self,
  state: State,
  lead: Viewer,
  last: Size,
) -> Map<Text, List<Stretch>> {
  since = @overdue_since else return Map<Text, List<Stretch>>()
  lookback.overdue_by_member(state, lead, last, since)
}

// The sheet that the member starts the next inspection with.
internal fn Plan.draw_up_sheet(
  self,
  state: State,
  lead: Viewer,
  last: Size,
  label: Str,
  take overdue: List<Stretch>,
) -> Sheet {
  member = lead.member(state, label)
  is_planned = @asks_for(label, overdue)
  known = lead.register_before(state, last + 1, label)
  Sheet(member, is_planned, known, overdue, missed_widening(state, lead, last, label, member))
}

// A member that growth added stays a stop until some of it is seen, or it's removed. So this is its
// `widened_by` in the last inspection, or is empty if either has happened.
internal fn missed_widening(
  state: State,
  viewer: Viewer,
  last: Int,
  label: Str,
  member: Member,
) -> List<Text> {
  // A sheet under this label would be that of a member which has been removed since.
  if not member.was_there_for(last) { return [] }

  bridge = viewer.bridge_id()
  was_seen = state.surveys.read((bridge, label, last), stored => {
    not viewer.open(stored).observations.seen.is_empty()
  })

  if was_seen == true { return [] }
  state.sheets.read((bridge, last, label), stored => copy viewer.open(stored).widened_by) else []
}

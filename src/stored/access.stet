// Who may do what. A bridge's rows can only be read through a Viewer, and only its crew get one.
import error
import server/http { SignedIn }
import server/private_rows { Private, Reader }
import server/saved_state { Tx }
import ../layout { Member }
import ../findings { Register }
import ../sheets { Inspection, Sheet }
import ./state { Bridge, Role, State }
import ../surveys { Survey }

pub check Viewer { reader: Reader, pub readonly role: Role }

// Someone else's bridge gets 404, as if it didn't exist.
fn admit(state: State, person: Str, bridge: Str) -> Viewer {
  claim succeeds == (state.role(bridge, person) is not none)
  claim if succeeds {
    result.reader.owner == bridge and state.role(bridge, person) == result.role
  }

  role = error.found(state.role(bridge, person))
  Viewer { reader: private_rows.read_as(bridge), role }
}

pub fn viewer_for(state: State, caller: SignedIn<Text>, bridge: Str) -> Viewer {
  claim if succeeds { state.role(result.reader.owner, caller.id) is not none }

  admit(state, caller.id, bridge)
}

// For a change that anyone on the crew may make.
pub fn writer_for(state: State, tx: Tx, bridge: Str) -> Viewer {
  claim succeeds == (state.role(bridge, tx.user_id) is not none)
  claim if succeeds { result.reader.owner == bridge }

  admit(state, tx.user_id, bridge)
}

// For a change that only a lead engineer may make.
pub fn lead_for(state: State, tx: Tx, bridge: Str) -> Viewer {
  claim succeeds == (state.role(bridge, tx.user_id) == :lead)
  claim if succeeds { result.reader.owner == bridge }

  viewer = admit(state, tx.user_id, bridge)
  if viewer.role is not :lead {
    fail error.forbidden("only a lead engineer may do that", code: "lead_only")
  }

  viewer
}

pub fn Viewer.bridge_id(self) -> Str { @reader.owner }

pub fn Viewer.open<T>(self, stored: Private<T>) -> read T {
  from stored

  stored.read(@reader) else panic("a row that's found by a bridge's id belongs to that bridge")
}

pub fn Viewer.bridge(self, state: State) -> Bridge {
  @open(state.bridges.get(@bridge_id()) else panic("a crew's bridge exists"))
}

pub spec fn Viewer.bridge_row(self, state: State) -> Bridge? {
  (try state.bridges.row(@reader.owner)).read(@reader)
}

pub fn Viewer.crew(self, state: State) -> List<(Text, Role)> { state.crew_of(@reader) }

pub fn Viewer.member(self, state: State, label: Str) -> Member {
  @open(error.found(state.members.get((@bridge_id(), label))))
}

pub spec fn Viewer.member_row(self, state: State, label: Str) -> Member? {
  (try state.members.row((@reader.owner, label))).read(@reader)
}

pub fn Viewer.inspection(self, state: State, number: Int) -> Inspection {
  @open(error.found(state.inspections.get((@bridge_id(), number))))
}

pub spec fn Viewer.inspection_row(self, state: State, number: Int) -> Inspection? {
  (try state.inspections.row((@reader.owner, number))).read(@reader)
}

// Each of an inspection's sheets, with its member's label.
pub fn Viewer.sheets(self, state: State, number: Int) -> List<(Text, Sheet)> {
  claim every (label, sheet) in result { @sheet_row(state, number, label) == sheet }
  claim every label: Text {
    if state.sheets.row((@reader.owner, number, label)) is not none {
      result.any(it => it.0 == label)
    }
  }

  claim result.all_distinct(it => it.0)

  rows = state.sheets.all().under((@bridge_id(), number)).to_list()
  prove every row in rows { row.0.0 == @reader.owner and row.0.1 == number }
  prove every j in 0..rows.size {
    every i in 0..j { rows[i].0 < rows[j].0 }
  }

  prove every j in 0..rows.size {
    every i in 0..j { rows[i].0.2 != rows[j].0.2 }
  }

  rows.map(((key, stored)) => (key.2, @open(stored)))
}

pub fn Viewer.sheet(self, state: State, number: Int, label: Str) -> Sheet {
  @open(error.found(state.sheets.get((@bridge_id(), number, label))))
}

pub spec fn Viewer.sheet_row(self, state: State, number: Int, label: Str) -> Sheet? {
  (try state.sheets.row((@reader.owner, number, label))).read(@reader)
}

pub fn Viewer.survey(self, state: State, number: Int, label: Str) -> Survey? {
  @open(try state.surveys.get((@bridge_id(), label, number)))
}

pub spec fn Viewer.survey_row(self, state: State, number: Int, label: Str) -> Survey? {
  (try state.surveys.row((@reader.owner, label, number))).read(@reader)
}

// The defects that a member was known to have when this inspection began.
pub fn Viewer.register_before(self, state: State, number: Int, label: Str) -> Register {
  claim state.was_last_left(@bridge_id(), number, label, result)
  claim (result.defects.size > 0) == state.has_defects_due(@bridge_id(), number, label)

  // This skips later surveys by their keys, since a proof can't follow the walk's `before`.
  for row in state.surveys.all().under((@bridge_id(), label)).reversed() {
    invariant every earlier: Int {
      key = (@reader.owner, label, earlier)
      if earlier < number and state.surveys.row(key) is not none {
        _rest.rows_left().get(key) is not none
      }
    }

    (_, _, last) = row.key()
    if last >= number { continue }
    prove state.is_unsurveyed(@reader.owner, label, last + 1, number)
    prove identical(state.surveys.row((@reader.owner, label, last)), some(row.value()))
    prove not state.is_unsurveyed(@reader.owner, label, Int.min_value(), number)
    return @open(row.value()).assessment.register
  }

  Register {}
}

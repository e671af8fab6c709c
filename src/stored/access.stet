// Who may do what, and the plain reads and writes that it allows. A route can only reach a bridge's
// rows, or their keys, through a Viewer, and only the bridge's crew get one.
import error
import server/http { Request, Response, SignedIn }
import server/private_rows { Private, Reader }
import server/saved_state { Tx }
import server/store { Page }
import ../api { Paging }
import ../layout { Member }
import ../findings { Register }
import ../sheets { Inspection, Sheet }
import ./state { Bridge, database, Role, State }
import ../surveys { Survey }

pub check Viewer { reader: Reader, pub readonly role: Role }

// Someone else's bridge gets 404, as if it didn't exist.
fn admit(state: State, person: Str, bridge: Str) -> Viewer {
  claim succeeds == (state.role(bridge, person) is not none)
  claim if succeeds {
    result.reader.owner == bridge and state.role(bridge, person) == result.role
  }

  role = error.found(state.role(bridge, person))
  Viewer { reader: private_rows.read_as(bridge), role }
}

pub fn viewer_for(state: State, caller: SignedIn<Text>, bridge: Str) -> Viewer {
  claim if succeeds { state.role(result.reader.owner, caller.id) is not none }

  admit(state, caller.id, bridge)
}

// For a change that anyone on the crew may make.
pub fn writer_for(state: State, tx: Tx, bridge: Str) -> Viewer {
  claim succeeds == (state.role(bridge, tx.user_id) is not none)
  claim if succeeds { result.reader.owner == bridge }

  admit(state, tx.user_id, bridge)
}

// For a change that only a lead engineer may make.
pub fn lead_for(state: State, tx: Tx, bridge: Str) -> Viewer {
  claim succeeds == (state.role(bridge, tx.user_id) == :lead)
  claim if succeeds { result.reader.owner == bridge }

  viewer = admit(state, tx.user_id, bridge)
  if viewer.role is not :lead {
    fail error.forbidden("only a lead engineer may do that", code: "lead_only")
  }

  viewer
}

// Makes a route's change to a bridge. A repeat gets its stored reply without running `change`, so
// someone who has left the crew since then has to be refused first.
pub fn write(
  request: Request,
  caller: SignedIn<Text>,
  bridge: Str,
  change: saved_state.Edit<State, Response>,
) -> Response {
  _ = viewer_for(database.state(), caller, bridge)
  database.write(request, caller, change)
}

// One page of the ids of the bridges whose crews the caller is on.
pub fn bridges_of(state: State, caller: SignedIn<Text>, paging: Paging) -> Page<Text> {
  claim every id in result.items { state.role(id, caller.id) is not none }

  state.bridges_of(caller.id, paging.from, paging.limit)
}

pub fn count_bridges_added(state: State, tx: Tx) -> Int {
  state.bridges.count_by(it => it.added_by, tx.user_id)
}

// Returns the new bridge's id. Whoever adds it is its lead engineer.
pub fn add_bridge(edit state: State, edit tx: Tx, take bridge: Bridge) -> Text {
  id = tx.new_id()
  state.bridges.insert(id, Private(id, bridge))
  state.set_role(id, tx.user_id, :lead)
  id
}

// ## Reading a bridge

pub fn Viewer.bridge_id(self) -> Str { @reader.owner }

internal fn Viewer.open<T>(self, stored: Private<T>) -> read T {
  from stored

  stored.read(@reader) else panic("a row that's found by a bridge's id belongs to that bridge")
}

pub fn Viewer.bridge(self, state: State) -> Bridge {
  @open(state.bridges.get(@bridge_id()) else panic("a crew's bridge exists"))
}

pub spec fn Viewer.bridge_row(self, state: State) -> Bridge? {
  (try state.bridges.row(@reader.owner)).read(@reader)
}

pub fn Viewer.crew(self, state: State) -> List<(Text, Role)> {
  claim every (person, role) in result { state.role(@reader.owner, person) == role }
  claim every person: Text {
    if state.role(@reader.owner, person) is not none { result.any(it => it.0 == person) }
  }

  state.crew_of(@reader)
}

pub fn Viewer.role_of(self, state: State, person: Str) -> Role? { state.role(@bridge_id(), person) }

pub fn Viewer.has_member(self, state: State, label: Str) -> Bool {
  state.members.has((@bridge_id(), label))
}

pub fn Viewer.count_members(self, state: State) -> Int {
  claim result == state.members.count_in(:under(@bridge_id()))

  state.members.count_under(@bridge_id())
}

// One page of the members. `to_item` is also given each one's label.
pub fn Viewer.members<T: Owned>(
  self,
  state: State,
  paging: Paging,
  to_item: fn(Text, Member) -> T,
) -> Page<T> {
  rows = state.members.all().under(@bridge_id())
  spec is_own = every key: (Text, Text) { key.0 == @bridge_id() or rows.plan.rows.get(key) is none }
  stays_on_bridge(proof_only(is_own))
  rows.page(paging.from, paging.limit, ((_, label), stored) => to_item(label, @open(stored)))
}

// Every member with its label, in the order of the labels.
pub fn Viewer.all_members(self, state: State) -> List<(Text, Member)> {
  claim every (label, member) in result { @member_row(state, label) == member }
  claim every label: Text {
    if state.members.row((@reader.owner, label)) is not none { result.any(it => it.0 == label) }
  }

  claim result.all_distinct(it => it.0)

  rows = state.members.all().under(@bridge_id()).to_list()
  prove every row in rows { row.0.0 == @reader.owner }

  rows.map(((key, stored)) => (key.1, @open(stored)))
}

pub fn Viewer.member(self, state: State, label: Str) -> Member {
  @open(error.found(state.members.get((@bridge_id(), label))))
}

pub spec fn Viewer.member_row(self, state: State, label: Str) -> Member? {
  (try state.members.row((@reader.owner, label))).read(@reader)
}

pub fn Viewer.adjoins(self, state: State, label: Str, other: Str) -> Bool {
  state.adjoins(@bridge_id(), label, other)
}

pub fn Viewer.adjoining(self, state: State, label: Str) -> List<Text> {
  state.adjoining(@bridge_id(), label)
}

pub fn Viewer.count_adjoining(self, state: State, label: Str) -> Int {
  claim result == state.links.count_in(:under((@bridge_id(), label)))

  state.count_adjoining(@bridge_id(), label)
}

// One page of the inspections with their numbers, newest first.
pub fn Viewer.inspections(self, state: State, paging: Paging) -> Page<(Int, Inspection)> {
  rows = state.inspections.all().under(@bridge_id()).reversed()
  spec is_own = every key: (Text, Int) { key.0 == @bridge_id() or rows.plan.rows.get(key) is none }
  stays_on_bridge(proof_only(is_own))
  rows.page(paging.from, paging.limit, ((_, number), stored) => (number, copy @open(stored)))
}

pub fn Viewer.inspection(self, state: State, number: Int) -> Inspection {
  @open(error.found(state.inspections.get((@bridge_id(), number))))
}

pub spec fn Viewer.inspection_row(self, state: State, number: Int) -> Inspection? {
  (try state.inspections.row((@reader.owner, number))).read(@reader)
}

// Each of an inspection's sheets, with its member's label.
pub fn Viewer.sheets(self, state: State, number: Int) -> List<(Text, Sheet)> {
  claim every (label, sheet) in result { @sheet_row(state, number, label) == sheet }
  claim every label: Text {
    if state.sheets.row((@reader.owner, number, label)) is not none {
      result.any(it => it.0 == label)
    }
  }

  claim result.all_distinct(it => it.0)

  rows = state.sheets.all().under((@bridge_id(), number)).to_list()
  prove every row in rows { row.0.0 == @reader.owner and row.0.1 == number }
  prove every j in 0..rows.size {
    every i in 0..j { rows[i].0 < rows[j].0 }
  }

  prove every j in 0..rows.size {
    every i in 0..j { rows[i].0.2 != rows[j].0.2 }
  }

  rows.map(((key, stored)) => (key.2, @open(stored)))
}

pub fn Viewer.sheet(self, state: State, number: Int, label: Str) -> Sheet {
  @open(error.found(state.sheets.get((@bridge_id(), number, label))))
}

pub spec fn Viewer.sheet_row(self, state: State, number: Int, label: Str) -> Sheet? {
  (try state.sheets.row((@reader.owner, number, label))).read(@reader)
}

pub fn Viewer.survey(self, state: State, number: Int, label: Str) -> Survey? {
  @open(try state.surveys.get((@bridge_id(), label, number)))
}

// The numbers of the inspections that surveyed the member, from 1 up to `as_of`.
pub fn Viewer.surveyed_in(self, state: State, label: Str, as_of: Int) -> List<Int> {
  claim every number: Int {
    result.has(number)
      == (1 <= number <= as_of and state.surveys.row((@reader.owner, label, number)) is not none)
  }

  claim every j in 0..result.size {
    every i in 0..j { result[i] < result[j] }
  }

  keys = state.surveys.all().under((@bridge_id(), label)).keys()
  prove every key in keys { key.0 == @reader.owner and key.1 == label }
  prove every j in 0..keys.size {
    every i in 0..j { keys[i] < keys[j] }
  }

  numbers = keys.map(key => key.2)
  prove every j in 0..numbers.size {
    every i in 0..j { numbers[i] < numbers[j] }
  }

  prove every number in numbers {
    state.surveys.row((@reader.owner, label, number)) is not none
  }

  numbers.filter(number => 1 <= number <= as_of)
}

pub fn Viewer.count_unreachable(self, state: State, number: Int, label: Str) -> Int {
  count = state.surveys.read((@bridge_id(), label, number), stored => {
    @open(stored).observations.findings.unreachable.size
  })

  count else 0
}

// One page of a member's surveys, or with no label, of every member's. `to_item` is also given the
// label and the inspection's number, and returns none to leave a survey out.
pub fn Viewer.surveys<T: Owned>(
  self,
  state: State,
  label: Str?,
  paging: Paging,
  to_item: fn(Text, Int, Survey) -> T? fails error.Error,
) -> Page<T> {
  rows = match label {
    some(member) => state.surveys.all().under((@bridge_id(), member))
    none => state.surveys.all().under(@bridge_id())
  }

  spec is_own = every key: (Text, Text, Int) {
    key.0 == @bridge_id() or rows.plan.rows.get(key) is none
  }

  stays_on_bridge(proof_only(is_own))
  rows.page(
    paging.from,
    paging.limit,
    ((_, member, number), stored) => to_item(member, number, @open(stored)),
  )
}

pub spec fn Viewer.survey_row(self, state: State, number: Int, label: Str) -> Survey? {
  (try state.surveys.row((@reader.owner, label, number))).read(@reader)
}

// The defects that a member was known to have when this inspection began.
pub fn Viewer.register_before(self, state: State, number: Int, label: Str) -> Register {
  claim state.was_last_left(@bridge_id(), number, label, result)
  claim (result.defects.size > 0) == state.has_defects_due(@bridge_id(), number, label)

  // This skips later surveys by their keys, since a proof can't follow the walk's `before`.
  for row in state.surveys.all().under((@bridge_id(), label)).reversed() {
    invariant every earlier: Int {
      key = (@reader.owner, label, earlier)
      if earlier < number and state.surveys.row(key) is not none {
        _rest.rows_left().get(key) is not none
      }
    }

    (_, _, last) = row.key()
    if last >= number { continue }
    prove state.is_unsurveyed(@reader.owner, label, last + 1, number)
    prove identical(state.surveys.row((@reader.owner, label, last)), some(row.value()))
    prove not state.is_unsurveyed(@reader.owner, label, Int.min_value(), number)
    return @open(row.value()).assessment.register
  }

  Register {}
}

// Makes a claim of the fact that a walk has no other bridge's rows, so that a page's items and its
// cursor can't show one.
fn stays_on_bridge(fact: ProofOnly<Bool>) {
  proved require fact
}

// ## Describing a bridge
// rules.stet proves that these are only called for a lead engineer.

pub fn Viewer.put_bridge(self, edit state: State, take bridge: Bridge) {
  state.bridges.put(@bridge_id(), Private(@bridge_id(), bridge))
}

// None takes the person off the crew.
pub fn Viewer.set_role(self, edit state: State, person: Str, role: Role?) {
  state.set_role(@bridge_id(), person, role)
}

pub fn Viewer.put_member(self, edit state: State, label: Str, member: Member) {
  state.members.put((@bridge_id(), label), Private(@bridge_id(), member))
}

pub fn Viewer.remove_member(self, edit state: State, label: Str) {
  state.members.remove((@bridge_id(), label))
}

pub fn Viewer.link(self, edit state: State, label: Str, other: Str) {
  state.link(@bridge_id(), label, other)
}

pub fn Viewer.unlink(self, edit state: State, label: Str, other: Str) {
  state.unlink(@bridge_id(), label, other)
}

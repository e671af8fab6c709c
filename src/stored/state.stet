// The stored data. rules.stet has the rules that every change to it has to pass.
part rules

import json { Json }
import server/private_rows { Private, Reader }
import server/saved_state { Tx }
import server/store { InMemory, Table }
import ../condition { Condition }
import ../defects { Defect }
import ../findings { Register }
import ../layout { Member }
import ../sheets { Inspection, Sheet }
import ../stretches { Millimeters }
import ../surveys { Survey }

pub type Name = Text where 1 <= it.char_count() <= 200

pub data Bridge { name: Name, growth_limit_mm: Millimeters, added_by: Text }

pub type Role = lead | inspector
pub Role is Json

pub data BridgeIndexes { added_by: store.Index<Text> }

pub BridgeIndexes is store.Indexes<Text, Private<Bridge>> {
  fn add_keys(edit self, _id: Text, stored: Private<Bridge>) {
    @added_by.add(stored.read_for_index(@added_by).added_by)
  }
}

data CrewIndexes { person: store.Index<Text> }

CrewIndexes is store.Indexes<(Text, Text), Role> {
  fn add_keys(edit self, key: (Text, Text), _role: Role) { @person.add(key.1) }
}

// Two members adjoin. The row's key says which.
data Link {}

// Each key begins with a bridge's id, and that bridge owns the row. A key holds labels and account
// ids, so the tables and their methods stay inside this folder. Routes go through a Viewer.
pub type State {
  internal bridges: Table<Text, Private<Bridge>, InMemory, BridgeIndexes> = Table(),
  // by bridge and account
  internal readonly crew: Table<(Text, Text), Role, InMemory, CrewIndexes> = Table(),
  internal members: Table<(Text, Text), Private<Member>> = Table(),  // by bridge and label
  // by bridge and two labels, both ways round
  internal readonly links: Table<(Text, Text, Text), Link> = Table(),
  internal inspections: Table<(Text, Int), Private<Inspection>> = Table(),  // by bridge and number
  // by bridge, number and label
  internal sheets: Table<(Text, Int, Text), Private<Sheet>> = Table(),
  // by bridge, label and number
  internal surveys: Table<(Text, Text, Int), Private<Survey>> = Table(),
}

pub State is store.Tables

pub const database = saved_state.Database<State>.new()

internal fn State.role(self, bridge: Str, person: Str) -> Role? {
  // The rules and the routes both call this, so only this claim would notice a mistake in it.
  claim result == @crew.row((bridge, person))

  @crew.get((bridge, person))
}

// None takes the person off the crew.
internal fn State.set_role(edit self, bridge: Str, person: Str, role: Role?) {
  match role {
    some(given) => @crew.put((bridge, person), given)
    none => @crew.remove((bridge, person))
  }
}

// Each person's account id and role.
internal fn State.crew_of(self, reader: Reader) -> List<(Text, Role)> {
  @crew.all().under(reader.owner).to_list().map(((key, role)) => (key.1, role))
}

// One page of the ids of the bridges whose crews the person is on.
internal fn State.bridges_of(self, person: Str, cursor: Str, limit: Int) -> store.Page<Text> {
  @crew.all_with_key(it => it.person, person).page(cursor, limit, ((bridge, _), _) => bridge)
}

internal fn State.adjoins(self, bridge: Str, label: Str, other: Str) -> Bool {
  @links.has((bridge, label, other))
}

internal fn State.adjoining(self, bridge: Str, label: Str) -> List<Text> {
  claim every other: Text { result.has(other) == @adjoins(bridge, label, other) }

  @links.all().under((bridge, label)).keys().map(key => key.2)
}

internal fn State.count_adjoining(self, bridge: Str, label: Str) -> Int {
  @links.count_under((bridge, label))
}

internal fn State.link(edit self, bridge: Str, label: Str, other: Str) {
  @links.put((bridge, label, other), Link {})
  @links.put((bridge, other, label), Link {})
}

internal fn State.unlink(edit self, bridge: Str, label: Str, other: Str) {
  @links.remove((bridge, label, other))
  @links.remove((bridge, other, label))
}

// Whether each link that has changed is on this bridge, and has changed both ways round.
pub spec fn State.is_only_relinked(self, before: State, bridge: Str) -> Bool {
  every key: (Text, Text, Text) {
    identical(@links.row(key), before.links.row(key))
      or (key.0 == bridge and @adjoins(key.0, key.1, key.2) == @adjoins(key.0, key.2, key.1))
  }
}

// Whether the member has no survey in the inspections from `start` up to, but not including, `end`.
pub spec fn State.is_unsurveyed(self, bridge: Str, label: Str, start: Int, end: Int) -> Bool {
  every number: Int {
    if start <= number < end { @surveys.row((bridge, label, number)) is none }
  }
}

spec fn State.left_by(self, bridge: Str, number: Int, label: Str) -> Register? {
  inside(try @surveys.row((bridge, label, number))).assessment.register
}

// Whether `register` is what the member's latest survey before this inspection left, or is empty if
// it had none.
pub spec fn State.was_last_left(
  self,
  bridge: Str,
  number: Int,
  label: Str,
  register: Register,
) -> Bool {
  if @is_unsurveyed(bridge, label, Int.min_value(), number) { return register == Register {} }

  any last: Int {
    last < number
      and @left_by(bridge, last, label) == register
      and @is_unsurveyed(bridge, label, last + 1, number)
  }
}

// Whether the member's latest survey before this inspection left any defects.
pub spec fn State.has_defects_due(self, bridge: Str, number: Int, label: Str) -> Bool {
  any last: Int {
    last < number
      and @left_by(bridge, last, label) is some(register)
      and register.defects.size > 0
      and @is_unsurveyed(bridge, label, last + 1, number)
  }
}

// The stored data, and the rules that every change to it has to pass.
import json { Json }
import server/private_rows { Private, Reader }
import server/saved_state { Tx }
import server/store { InMemory, Table }
import ./layout { Member }
import ./sheets { Inspection, Sheet }
import ./stretches { Millimeters }
import ./surveys { Survey }

pub type Name = Text where 1 <= it.char_count() <= 200

pub data Bridge { name: Name, growth_limit_mm: Millimeters, added_by: Text }

pub type Role = lead | inspector
pub Role is Json

pub data BridgeIndexes { added_by: store.Index<Text> }

pub BridgeIndexes is store.Indexes<Text, Private<Bridge>> {
  fn add_keys(edit self, _id: Text, stored: Private<Bridge>) {
    @added_by.add(stored.read_for_index(@added_by).added_by)
  }
}

data CrewIndexes { person: store.Index<Text> }

CrewIndexes is store.Indexes<(Text, Text), Role> {
  fn add_keys(edit self, key: (Text, Text), _role: Role) { @person.add(key.1) }
}

// Two members adjoin. The row's key says which.
data Link {}

// Each key begins with a bridge's id, and that bridge owns the row.
pub type State {
  pub bridges: Table<Text, Private<Bridge>, InMemory, BridgeIndexes> = Table(),
  crew: Table<(Text, Text), Role, InMemory, CrewIndexes> = Table(),  // by bridge and account
  pub members: Table<(Text, Text), Private<Member>> = Table(),  // by bridge and label
  links: Table<(Text, Text, Text), Link> = Table(),  // by bridge and two labels, both ways round
  pub inspections: Table<(Text, Int), Private<Inspection>> = Table(),  // by bridge and number
  pub sheets: Table<(Text, Int, Text), Private<Sheet>> = Table(),  // by bridge, number and label
  pub surveys: Table<(Text, Text, Int), Private<Survey>> = Table(),  // by bridge, label and number
}

pub State is store.Tables

pub const database = saved_state.Database<State>.new()

pub fn State.role(self, bridge: Str, person: Str) -> Role? { @crew.get((bridge, person)) }

// None takes the person off the crew.
pub fn State.set_role(edit self, bridge: Str, person: Str, role: Role?) {
  match role {
    some(given) => @crew.put((bridge, person), given)
    none => @crew.remove((bridge, person))
  }
}

// Each person's account id and role.
pub fn State.crew_of(self, reader: Reader) -> List<(Text, Role)> {
  @crew.all().under(reader.owner).map(row => (row.key().1, row.value()))
}

// One page of the ids of the bridges whose crews the person is on.
pub fn State.bridges_of(self, person: Str, cursor: Str, limit: Int) -> store.Page<Text> {
  @crew.all_with_key(it => it.person, person).page(cursor, limit, ((bridge, _), _) => bridge)
}

pub fn State.adjoins(self, bridge: Str, label: Str, other: Str) -> Bool {
  @links.has((bridge, label, other))
}

pub fn State.adjoining(self, bridge: Str, label: Str) -> List<Text> {
  @links.all().under((bridge, label)).keys().map(key => key.2)
}

pub fn State.count_adjoining(self, bridge: Str, label: Str) -> Int {
  @links.count_under((bridge, label))
}

pub fn State.link(edit self, bridge: Str, label: Str, other: Str) {
  @links.put((bridge, label, other), Link {})
  @links.put((bridge, other, label), Link {})
}

pub fn State.unlink(edit self, bridge: Str, label: Str, other: Str) {
  @links.remove((bridge, label, other))
  @links.remove((bridge, other, label))
}

pub State is saved_state.Stored {
  keeps_members = true

  // The routes refuse these with their own errors. The rules are for the day that one has a bug.
  fn rules(before: State, after: State, edit tx: Tx) {
    // A new table won't compile until it's listed here.
    State { bridges, crew, members, links, inspections, sheets, surveys } = after

    is_kept = bridges.all_changes(before.bridges, (id, _, row) => row?.owner == id)
    tx.guard_rule("a bridge is never removed or given to another", is_kept)

    by_lead = bridges.all_changes(before.bridges, (id, _, _) => before.may_manage(id, tx.user_id))
      and crew.all_changes(before.crew, ((id, _), _, _) => before.may_manage(id, tx.user_id))
      and members.all_changes(before.members, ((id, _), _, _) => before.may_manage(id, tx.user_id))
      and links.all_changes(before.links, ((id, _, _), _, _) => before.may_manage(id, tx.user_id))
      and inspections.all_changes(
        before.inspections,
        ((id, _), _, _) => before.may_manage(id, tx.user_id),
      )
    tx.guard_rule("only a lead engineer manages a bridge, its crew and its inspections", by_lead)

    by_crew = sheets.all_changes(
      before.sheets,
      ((id, _, _), _, _) => before.role(id, tx.user_id) is not none,
    )
      and surveys.all_changes(
        before.surveys,
        ((id, _, _), _, _) => before.role(id, tx.user_id) is not none,
      )
    tx.guard_rule("only a bridge's crew records on it", by_crew)

    has_lead = crew.all_changes(before.crew, ((id, _), _, _) => after.role(id, tx.user_id) == :lead)
    tx.guard_rule("whoever changes a crew is still its lead engineer", has_lead)

    is_mutual = links.all_changes(before.links, ((id, one, other), _, _) => {
      links.has((id, one, other)) == links.has((id, other, one))
    })

    tx.guard_rule("a member adjoins each one that adjoins it", is_mutual)
  }
}

// Anyone may set up a bridge that doesn't exist yet.
fn State.may_manage(self, bridge: Str, person: Str) -> Bool {
  not @bridges.has(bridge) or @role(bridge, person) == :lead
}

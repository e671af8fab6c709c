// The routes for a bridge's name, growth limit and crew.
import error
import json { Json }
import server/http { Created, Reply, Request, Response, SignedIn }
import server/saved_state { Tx }
import server/verbs { Verbs }
import ./stored/access { Viewer }
import ./api { check_room, Paging }
import ./stored/state { Bridge, database, Name, Role, State }
import ./stretches { Millimeters }
import ./stored/visits

const max_bridges = 10_000  // that one person has added
const max_crew = 200

pub fn add_routes(edit router: http.Router<Text>) {
  router.write("POST /bridges", create)
  router.read("GET /bridges", list)
  router.read("GET /bridges/:bridge", show)
  router.write("PUT /bridges/:bridge", update)
  router.read("GET /bridges/:bridge/crew", list_crew)
  router.write("PUT /bridges/:bridge/crew/:name", set_role)
  router.write("DELETE /bridges/:bridge/crew/:name", dismiss)
}

data BridgeForm is Json { name: Name, growth_limit_mm: Millimeters }
data BridgeView is Json { id: Text, name: Text, growth_limit_mm: Int, your_role: Role }
data BridgeList is Json { bridges: List<BridgeView>, next: Text? }

fn view(state: State, viewer: Viewer) -> BridgeView {
  Bridge { name, growth_limit_mm, .. } = viewer.bridge(state)
  BridgeView { id: viewer.bridge_id(), name, growth_limit_mm, your_role: viewer.role }
}

fn create(caller: SignedIn<Text>, request: Request, form: BridgeForm) -> Response {
  database.write(request, caller, (state, tx) => {
    check_room(access.count_bridges_added(state, tx), max_bridges, "bridges")
    bridge = Bridge { name: form.name, growth_limit_mm: form.growth_limit_mm, added_by: tx.user_id }
    id = access.add_bridge(edit state, edit tx, bridge)
    Created(view(state, access.lead_for(state, tx, id))).respond()
  })
}

fn list(caller: SignedIn<Text>, request: Request, paging: Paging) -> BridgeList {
  database.read(request, state => {
    page = access.bridges_of(state, caller, paging)
    bridges = page.items.map(id => view(state, access.viewer_for(state, caller, id)))
    BridgeList { bridges, next: page.next }
  })
}

fn show(caller: SignedIn<Text>, request: Request, bridge: Str) -> BridgeView {
  database.read(request, state => view(state, access.viewer_for(state, caller, bridge)))
}

fn update(caller: SignedIn<Text>, request: Request, bridge: Str, form: BridgeForm) -> Response {
  access.write(request, caller, bridge, (state, tx) => {
    lead = access.lead_for(state, tx, bridge)
    if form.growth_limit_mm != lead.bridge(state).growth_limit_mm {
      visits.check_none_open(state, lead)
    }

    updated = Bridge {
      ..lead.bridge(state),
      name: form.name,
      growth_limit_mm: form.growth_limit_mm,
    }

    lead.put_bridge(edit state, updated)
    http.json_of(200, view(state, lead))
  })
}

data RoleForm is Json { role: Role }
data Person is Json { name: Text, role: Role }
data CrewList is Json { crew: List<Person> }

fn list_crew(caller: SignedIn<Text>, request: Request, bridge: Str) -> CrewList {
  crew = database.read(request, state => access.viewer_for(state, caller, bridge).crew(state))
  accounts = database.members()
  people = crew.map(((id, role)) => {
    account = accounts.get(id) else panic("accounts are never removed")
    Person { name: account.name, role }
  })

  CrewList { crew: people.sorted_by(person => person.name[..]) }
}

fn set_role(
  caller: SignedIn<Text>,
  request: Request,
  bridge: Str,
  name: Str,
  form: RoleForm,
) -> Response {
  access.write(request, caller, bridge, (state, tx) => {
    lead = access.lead_for(state, tx, bridge)
    person = colleague(tx, name)
    if lead.role_of(state, person) is none {
      check_room(lead.crew(state).size, max_crew, "people in a crew")
    }

    lead.set_role(edit state, person, form.role)
    http.json_of(200, Person { name, role: form.role })
  })
}

fn dismiss(caller: SignedIn<Text>, request: Request, bridge: Str, name: Str) -> Response {
  access.write(request, caller, bridge, (state, tx) => {
    lead = access.lead_for(state, tx, bridge)
    person = colleague(tx, name)
    _ = error.found(lead.role_of(state, person))
    lead.set_role(edit state, person, none)
    http.empty(204)
  })
}

// The id of the named account. A lead can't name themselves, so a bridge always has one.
fn colleague(tx: Tx, name: Str) -> Text {
  // An e-mail address is only a name here. None is confirmed, so `by_name` wouldn't find one.
  account =
    tx.members.any_by_name(name) else fail error.not_found("nobody has signed up by that name")
  if account.id == tx.user_id {
    fail error.conflict("only another lead engineer can change your role", code: "own_role")
  }

  account.id
}

// The routes for a bridge's name and growth limit.
import json { Json }
import server/http { Created, Reply, Request, Response, SignedIn }
import server/private_rows { Private }
import server/verbs { Verbs }
import ./state { Bridge, database, Name }
import ./stretches { Millimeters }

pub fn add_routes(edit router: http.Router<Text>) { router.write("POST /bridges", create) }

data BridgeForm is Json { name: Name, growth_limit_mm: Millimeters }
data BridgeView is Json { id: Text, name: Text, growth_limit_mm: Int }

fn create(caller: SignedIn<Text>, request: Request, form: BridgeForm) -> Response {
  database.write(request, caller, (state, tx) => {
    id = tx.new_id()
    bridge = Bridge { name: form.name, growth_limit_mm: form.growth_limit_mm }
    state.bridges.insert(id, Private(id, bridge))
    Created(BridgeView { id, name: form.name, growth_limit_mm: form.growth_limit_mm }).respond()
  })
}

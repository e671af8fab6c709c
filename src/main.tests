// Tests of the whole server. These find each route by themselves.
import server/access_test { Customer }
import server/request_search
import server/scenarios
import ./scenes { add_bridge, describe_two_spans, hire_inspector, sign_up, with_server }

with scenarios

// A customer is one bridge's crew.
fn set_up_customer(name: Str) -> Customer {
  lead = sign_up(name)
  bridge = add_bridge(lead)
  inspector = hire_inspector(lead, bridge, "{name}-inspector")
  spare = hire_inspector(lead, bridge, "{name}-spare")
  describe_two_spans(lead, bridge)
  expect lead.post("{bridge}/inspections", "\{}").status() == 201
  Customer {
    people: [lead, inspector],
    refused: [(inspector, "POST PUT DELETE /bridges/:bridge/*")],
    leavers: [(spare, lead.new_request("DELETE", "{bridge}/crew/{name}-spare", ""))],
  }
}

test "each route keeps crews apart" {
  set_time_limit(5m)

  // Anyone can be on several crews, so a lead may name an account that works for someone else.
  access_test.run(with_server, set_up_customer, [
    :shared_input("/bridges/:bridge/crew/:name", "name"),
  ])
}

test "no sequence of requests breaks a rule" (seed: request_search.Seed) {
  request_search.run(with_server, seed, set_up_customer)
}

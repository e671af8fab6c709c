// Tests of the whole server. These find each route by themselves.
import server/access_test { Customer }
import server/request_search
import server/scenarios
import ./findings { Findings }
import ./samples { new_crack }
import ./scenes {
  add_bridge, describe_two_spans, hire_inspector, open_inspection, sign_up, survey, with_server,
}

with scenarios

// A customer is one bridge's crew.
fn set_up_customer(name: Str) -> Customer {
  lead = sign_up(name)
  bridge = add_bridge(lead)
  inspector = hire_inspector(lead, bridge, "{name}-inspector")
  spare = hire_inspector(lead, bridge, "{name}-spare")
  describe_two_spans(lead, bridge)
  first = open_inspection(lead, bridge, ["G1"])
  expect survey(inspector, first, "G1", Findings { found: [new_crack(100, 200)] }).status() == 200
  Customer {
    people: [lead, inspector],
    refused: [
      (
        inspector,
        "POST PUT DELETE /bridges/:bridge/* except /bridges/:bridge/inspections/:number/stops/:label",
      ),
    ],
    leavers: [(spare, lead.new_request("DELETE", "{bridge}/crew/{name}-spare", ""))],
  }
}

test "each route keeps crews apart" {
  set_time_limit(5m)

  // Anyone can be on several crews, so a lead may name an account that works for someone else.
  access_test.run(with_server, set_up_customer, [
    :shared_input("/bridges/:bridge/crew/:name", "name"),
  ])
}

test "no sequence of requests breaks a rule" (seed: request_search.Seed) {
  request_search.run(with_server, seed, set_up_customer)
}

// Tests of the whole server. These find each route by themselves.
import server/access_test { Customer }
import server/request_search
import server/scenarios
import ./findings { Findings }
import ./samples { measured, new_crack }
import ./scenes {
  add_bridge, describe_two_spans, hire_inspector, inspect, open_inspection, sign_up, survey,
  with_server,
}

with scenarios

// A customer is one bridge's crew.
fn set_up_customer(name: Str) -> Customer {
  lead = sign_up(name)
  bridge = add_bridge(lead)
  inspector = hire_inspector(lead, bridge, "{name}-inspector")
  spare = hire_inspector(lead, bridge, "{name}-spare")
  describe_two_spans(lead, bridge)
  _ = inspect(lead, bridge, "G1", Findings { found: [new_crack(100, 200), new_crack(300, 400)] })
  second = open_inspection(lead, bridge, [])
  findings = Findings { measured: [measured(1, 100, 210)], unreachable: [2] }
  expect survey(inspector, second, "G1", findings).status() == 200

  // Some routes only work between inspections, and some only before the first survey.
  describe_two_spans(lead, add_bridge(lead))
  _ = open_inspection(lead, add_bridge(lead), [])
  Customer {
    people: [lead, inspector],
    refused: [
      (
        inspector,
        "POST PUT DELETE /bridges/:bridge/* except /bridges/:bridge/inspections/:number/stops/:label",
      ),
    ],
    leavers: [(spare, lead.new_request("DELETE", "{bridge}/crew/{name}-spare", ""))],
  }
}

test "each route keeps crews apart" {
  set_time_limit(5m)

  // Anyone can be on several crews, so a lead may name an account that works for someone else.
  access_test.run(with_server, set_up_customer, [
    :shared_input("/bridges/:bridge/crew/:name", "name"),
  ])
}

test "no sequence of requests breaks a rule" (seed: request_search.Seed) {
  set_time_limit(5m)
  request_search.run(with_server, seed, set_up_customer)
}

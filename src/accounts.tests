import server/scenarios { anonymous, as_user, start, Reply, TestClient }
import ./scenes { add_bridge, sign_up, with_server }

with scenarios

fn send_name(client: TestClient, path: Str, name: Str) -> Reply {
  client.post(path, "name={name}&password={name}+password", :form)
}

fn with_code(code: Str) -> TestClient { anonymous().with_header("join-code", code) }

test "once a code is set, it's needed to join, and not to log in" {
  with_server(() => {
    bridge = add_bridge(sign_up("a1"))
    start(["JOIN_CODE=river-42"])
    a1 = as_user("a1").with_login(send_name(anonymous(), "/login", "a1"))
    expect a1.get(bridge).status() == 200

    taken = send_name(anonymous(), "/join", "a1")
    expect taken.status() == 403
    for stranger in [anonymous(), with_code("River-42"), with_code("river-4")] {
      refused = send_name(stranger, "/join", "a2")
      expect refused.status() == 403 and refused.body == taken.body
      expect send_name(anonymous(), "/login", "a2").status() == 401
    }

    a2 = as_user("a2").with_login(send_name(with_code("river-42"), "/join", "a2"))
    expect a2.get("/bridges").status() == 200
  })
}

import server/scenarios {
  anonymous, as_user, checkpoint, count_writes_containing, kill, start, Reply, TestClient,
}
import ./scenes { add_bridge, is_refusal, sign_up, with_server }

with scenarios

fn send_name(client: TestClient, path: Str, name: Str) -> Reply {
  client.post(path, "name={name}&password={name}+password", :form)
}

fn with_code(code: Str) -> TestClient { anonymous().with_header("join-code", code) }

test "a sign-up or a login is never replayed, and a logout ends one session for good" {
  with_server(() => {
    joining = anonymous().with_header("idempotency-key", "join-1")
    expect send_name(joining, "/join", "bob").status() == 200
    expect is_refusal(send_name(joining, "/join", "bob"), 409, "taken")

    logging_in = anonymous().with_header("idempotency-key", "login-1")
    logins = List.filled_by(2, _ => send_name(logging_in, "/login", "bob"))
    expect logins[0].text_at("token") != logins[1].text_at("token")
    sessions = logins.map(login => as_user("bob").with_login(login))
    expect sessions[0].post("/logout", "").status() == 204

    kill()
    start([])
    expect sessions.map(session => session.get("/bridges").status()) == [401, 200]
    expect anonymous().get("/healthz").status() == 200
  })
}

test "once a code is set, it's needed to join, and not to log in" {
  with_server(() => {
    bridge = add_bridge(sign_up("a1"))
    start(["JOIN_CODE=river-42"])
    a1 = as_user("a1").with_login(send_name(anonymous(), "/login", "a1"))
    expect a1.get(bridge).status() == 200

    taken = send_name(anonymous(), "/join", "a1")
    expect taken.status() == 403
    for stranger in [anonymous(), with_code("River-42"), with_code("river-4")] {
      refused = send_name(stranger, "/join", "a2")
      expect refused.status() == 403 and refused.body == taken.body
      expect send_name(anonymous(), "/login", "a2").status() == 401
    }

    a2 = as_user("a2").with_login(send_name(with_code("river-42"), "/join", "a2"))
    expect a2.get("/bridges").status() == 200
  })
}

test "with an empty code, anyone may join, whatever they send" {
  with_server(() => {
    start(["JOIN_CODE="])
    expect send_name(anonymous(), "/join", "a1").status() == 200
    expect send_name(with_code("river-42"), "/join", "a2").status() == 200
  })
}

test "nothing but one header with the whole code will do" {
  with_server(() => {
    start(["JOIN_CODE=river-42"])
    twice = with_code("river-42\r\njoin-code: river-43")
    for stranger in [
      with_code(""),
      with_code("river-420"),
      with_code("river-42, river-42"),
      twice,
    ] {
      expect send_name(stranger, "/join", "a1").status() == 403
    }

    // Nor does it help to repeat someone else's request, or to send one that can't be read.
    joined = send_name(with_code("river-42").with_header("idempotency-key", "k"), "/join", "a1")
    a1 = as_user("a1").with_login(joined)
    expect send_name(anonymous().with_header("idempotency-key", "k"), "/join", "a1").status() == 403
    expect send_name(a1, "/join", "a2").status() == 403
    expect anonymous().post("/join", "\{").status() == 403
  })
}

test "no reply, log or stored data shows the code" {
  with_server(() => {
    since = checkpoint()
    start(["JOIN_CODE=river-42"])
    invited = with_code("river-42").with_header("idempotency-key", "k")
    replies = [
      send_name(invited, "/join", "a1"),
      send_name(with_code("river-42"), "/join", "a1"),
      send_name(with_code("river-42x"), "/join", "a2"),
      send_name(anonymous(), "/join", "a2"),
      invited.post("/join", "\{"),
    ]

    expect replies.map(reply => reply.status()) == [200, 409, 403, 403, 400]
    expect not replies.any(reply => reply.contains("river-42"))
    expect since.places_reached("river-42").is_empty() and count_writes_containing("river-42") == 0
  })
}

import json
import tasks
import server/scenarios { anonymous, as_user, TestClient, wait }
import ./scenes { add_bridge, hire_inspector, sign_up, with_server }

with scenarios

const renamed = `{"name":"Mill Road","growth_limit_mm":20}`

test "whoever adds a bridge is its lead engineer" {
  with_server(() => {
    expect anonymous().post("/bridges", renamed).status() == 401
    ann = sign_up("ann")
    expect ann.post("/bridges", renamed.replace("20", "-1")).status() == 400
    bridge = add_bridge(ann)
    expect ann.put(bridge, renamed).text_at("name") == "Mill Road"
    expect ann.get(bridge).int_at("growth_limit_mm") == 20
    expect ann.get("/bridges").text_at("bridges.0.your_role") == "lead"
  })
}

test "an inspector sees a bridge only while on its crew, and can't manage it" {
  with_server(() => {
    ann = sign_up("ann")
    bridge = add_bridge(ann)
    bo = hire_inspector(ann, bridge, "bob")
    expect bo.get("{bridge}/crew").json_at("crew")
      == `[{"name":"ann","role":"lead"},{"name":"bob","role":"inspector"}]`
    expect bo.put(bridge, renamed).status() == 403
    expect bo.put("{bridge}/crew/bob", `{"role":"lead"}`).status() == 403

    expect ann.delete("{bridge}/crew/bob").status() == 204
    expect bo.get(bridge).status() == 404
    expect bo.get("/bridges").int_at("bridges.size") == 0
  })
}

test "an account that's named by e-mail can join a crew, change its role and leave" {
  with_server(() => {
    (ann, bo) = (sign_up("ann"), sign_up("bo@example.com"))
    bridge = add_bridge(ann)
    expect ann.put("{bridge}/crew/bo@example.com", `{"role":"inspector"}`).status() == 200
    expect bo.get(bridge).status() == 200
    expect ann.put("{bridge}/crew/BO%40example.com", `{"role":"lead"}`).status() == 200
    expect ann.get("{bridge}/crew").json_at("crew")
      == `[{"name":"ann","role":"lead"},{"name":"bo@example.com","role":"lead"}]`
    expect ann.delete("{bridge}/crew/bo@example.com").status() == 204
    expect bo.get(bridge).status() == 404
    expect ann.put("{bridge}/crew/cy@example.com", `{"role":"inspector"}`).status() == 404

    own = add_bridge(bo)
    expect bo.put("{own}/crew/ann", `{"role":"lead"}`).status() == 200
    expect bo.delete("{own}/crew/bo@example.com").status() == 409
    expect ann.delete("{own}/crew/bo@example.com").status() == 204
  })
}

test "an odd name can join a crew and leave it, unless it can't sign up" {
  with_server(() => {
    ann = sign_up("ann")
    bridge = add_bridge(ann)
    taken = ["a@b", "a+b@x.com", "a%2F?#@x.com", `"a b"@x.com`, "bö@exämple.com", "@", "...", `a\b`]
    refused = ["a/b@x.com", "a/b", ".", ".."]
    for name in taken[..] + refused {
      form = json.object().put("name", name).put("password", "a long password").finish()
      joined = anonymous().post("/join", form)
      expect joined.status() == if refused.has(name) { 400 } else { 200 }
      if refused.has(name) { continue }

      (person, seat) = (as_user(name).with_login(joined), "{bridge}/crew/{name.percent_encode()}")
      expect ann.put(seat, `{"role":"inspector"}`).status() == 200
      expect person.get(bridge).status() == 200
      expect ann.delete(seat).status() == 204
      expect person.get(bridge).status() == 404
    }
  })
}

test "being dismissed from a stranger's bridge doesn't spoil a retry" {
  with_server(() => {
    (ann, eve) = (sign_up("ann").with_header("idempotency-key", "bridge-1"), sign_up("eve"))
    first = ann.post("/bridges", renamed)
    other = add_bridge(eve)
    expect eve.put("{other}/crew/ann", `{"role":"inspector"}`).status() == 200
    expect eve.delete("{other}/crew/ann").status() == 204
    expect ann.post("/bridges", renamed).body == first.body
  })
}

// Every kind of write to a bridge, in an order in which they all succeed.
const writes: List<(Text, Text, Text)> = [
  ("PUT", "", renamed),
  ("PUT", "/crew/cat", `{"role":"inspector"}`),
  ("DELETE", "/crew/cat", ""),
  ("PUT", "/members/G1", `{"kind":"beam","span":1,"length_mm":9,"access":"foot","adjoins":[]}`),
  ("POST", "/inspections", `{}`),
  ("DELETE", "/inspections/1", ""),
  ("POST", "/inspections", `{}`),
  ("PUT", "/inspections/1/stops/G1", `{"seen":[]}`),
  ("POST", "/inspections/1/close", ""),
  ("DELETE", "/members/G1", ""),
]

// Each write has the same key whenever it's sent.
fn send_writes(client: TestClient, bridge: Str) -> List<scenarios.Reply> {
  List.filled_by(writes.size, at => {
    (method, path, body) = writes[at]
    client.with_header("idempotency-key", "{bridge}-{at}").call(method, "{bridge}{path}", body)
  })
}

test "a dismissal ends a person's retries on that bridge, and on no other" {
  with_server(() => {
    (ann, bob, _) = (sign_up("ann"), sign_up("bob"), sign_up("cat"))
    (kept, lost) = (add_bridge(bob), add_bridge(ann))
    expect ann.put("{lost}/crew/bob", `{"role":"lead"}`).status() == 200
    first = send_writes(bob, kept)
    expect (first + send_writes(bob, lost)).all(reply => reply.status() is 200 | 201 | 204)

    expect ann.delete("{lost}/crew/bob").status() == 204
    expect send_writes(bob, kept).map(it => (it.status(), it.body))
      == first.map(it => (it.status(), it.body))
    expect send_writes(bob, lost).all(reply => reply.status() == 404)
  })
}

test "a bridge keeps a lead engineer, even if two dismiss each other at once" {
  with_server(() => {
    (ann, bo) = (sign_up("ann"), sign_up("bob"))
    bridge = add_bridge(ann)
    expect ann.delete("{bridge}/crew/ann").text_at("error") == "own_role"
    expect ann.put("{bridge}/crew/bob", `{"role":"lead"}`).status() == 200
    (first, second) = simulate(only: [], () => {
      tasks.all(() => ann.delete("{bridge}/crew/bob"), () => bo.delete("{bridge}/crew/ann"))
    })

    expect [first.status(), second.status()].sorted() == [204, 404]
  })
}

test "a full crew takes nobody new, but its roles can still change" {
  set_time_limit(2m)
  with_server(() => {
    ann = sign_up("ann")
    bridge = add_bridge(ann)
    for number in 1..200 {
      _ = hire_inspector(ann, bridge, "bob{number}")
      wait(10m)  // Sign-ups from one address are limited.
    }

    _ = sign_up("eve")
    expect ann.put("{bridge}/crew/eve", `{"role":"inspector"}`).text_at("error") == "over_quota"
    expect ann.put("{bridge}/crew/bob1", `{"role":"lead"}`).status() == 200
    expect ann.delete("{bridge}/crew/bob1").status() == 204
    expect ann.put("{bridge}/crew/eve", `{"role":"inspector"}`).status() == 200
  })
}

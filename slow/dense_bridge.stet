// Carries the most widened stops that one inspection can leave into the next: 5,000 members that
// have each grown beside 200 neighbors, with nothing seen. It takes a few minutes, so the gate
// doesn't run it. To run it by hand, after `stet build`:
//
//     DATA=$(mktemp -d) PROGRAM=$PWD/tmp/main PORT=8091 URL=http://127.0.0.1:8091 \
//       stet run slow/dense_bridge.stet
import exec
import json
import web
import ../test/run {
  add_bridge, describe, label, member_count, neighbor_count, sign_up, start, survey_all,
}

fn main() {
  server = start()
  api = sign_up()
  bridge = add_bridge(api)
  for index in 0..member_count {
    earlier = List.filled_by(min(index, neighbor_count / 2), i => label(index - 1 - i))
    describe(api, bridge, index, earlier)
  }

  found = `{"seen":[],"found":[{"kind":"crack","stretch":{"from_mm":0,"to_mm":9},"grade":"fair"}]}`
  survey_all(api, bridge, 1, found)
  grown = `{"seen":[],"measured":[{"defect":1,"stretch":{"from_mm":0,"to_mm":99},"grade":"fair"}]}`
  survey_all(api, bridge, 2, grown)

  body: web.Body = :bytes("application/json", copy `{}`.bytes)
  plan = web.Request { method: "POST", body, max_body: 64 << 20 }  // The route is some 43 MB.
  _ = api.request("/bridges/{bridge}/inspections", plan)
  stop = json.parse(api.get("/bridges/{bridge}/inspections/3/stops/{label(member_count / 2)}").body)
  if stop.at("widened_by").decode<List<Text>>().size != neighbor_count { panic("growth is lost") }
  if exec.stop(server, :term, 10s) is not :exited(0) { panic("the server didn't stop cleanly") }
}

import server/scenarios { anonymous, stored_rows }
import ./scenes { sign_up, with_server }

with scenarios

test "whoever is signed in can add a bridge" {
  with_server(() => {
    body = `{"name":"Mill Road","growth_limit_mm":50}`
    expect anonymous().post("/bridges", body).status() == 401
    ann = sign_up("ann")
    expect ann.post("/bridges", body).text_at("name") == "Mill Road"
    expect ann.post("/bridges", body.replace("50", "-1")).status() == 400
  })
}

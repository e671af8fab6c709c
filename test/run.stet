// Runs the largest bridge and the largest survey through the built server, on real sockets and
// files, and goes one past each large limit. It starts in an empty folder, with the program's path
// in PROGRAM, a free port in PORT, and its address in URL.
import exec
import json { Json }
import settings
import tasks
import web

const bridge_count = 10_000
const inspection_count = 10_000
pub const member_count = 5_000
pub const neighbor_count = 200
const defect_count = 500
const length_mm = 100_000_000
const bridge_form = `{"name":"Long Viaduct","growth_limit_mm":50}`

data Joined is Json { token: Text }
data Bridge is Json { id: Text }
data Stretch is Json { from_mm: Int, to_mm: Int }
data NewDefect is Json { kind: Text, stretch: Stretch, grade: Text }
data Measurement is Json { defect: Int, stretch: Stretch, grade: Text }

// Starts the server, and waits until it says that it's ready.
pub fn start() -> exec.Child {
  program = settings.program("PROGRAM") else panic("PROGRAM isn't set")
  options = exec.Start { output: :pipe, error: :discard, overrides: exec.any_environment() }
  :started(server) = exec.start(program, options) else panic("the server didn't start")
  if Exec.stream(server, :output)?.next() is none { panic("the server didn't start") }
  server
}

pub fn sign_up() -> web.Client {
  url = settings.url("URL") else panic("URL isn't set")
  var api = web.Client { site: web.site(url) }
  token = api.post_json<Joined>("/join", `{"name":"ann","password":"a long password"}`).token
  api.auth = web.bearer_from_secret(copy token, url)
  api
}

// Fails unless the reply is a 2xx.
fn send(api: web.Client, method: Str, path: Url, body: Str = "") -> json.Doc {
  request = web.Request { method, body: :bytes("application/json", copy body.bytes) }
  json.parse(api.request(path, request).body)
}

fn expect_over_quota(api: web.Client, method: Str, path: Url, body: Str) {
  request = web.Request { method, body: :bytes("application/json", copy body.bytes) }
  :response(reply) = api.send(path, request) else panic("the server didn't answer")
  if reply.status != 409 { panic("it went past a limit") }
  if json.parse(reply.body).at("error").text() != "over_quota" { panic("it's the wrong refusal") }
}

pub fn add_bridge(api: web.Client) -> Text { api.post_json<Bridge>("/bridges", bridge_form).id }

// The longest that a label can be.
pub fn label(index: Int) -> Text { index.zero_pad(40) }

pub fn describe(api: web.Client, bridge: Str, index: Int, adjoins: List<Text>) {
  body = json.object()
    .put("kind", "beam")
    .put("span", index / 10)
    .put("length_mm", length_mm)
    .put("access", "boat")
    .put("adjoins", adjoins)
    .finish()
  _ = send(api, "PUT", "/bridges/{bridge}/members/{label(index)}", body)
}

fn describe_all(api: web.Client, bridge: Str) {
  _ = tasks.map_index(20, task => {
    for index in task..member_count by 20 { describe(api, bridge, index, []) }
  })
}

// One stretch for each defect, at these offsets into its own 200 m.
fn stretches(from_mm: Int, to_mm: Int) -> List<Stretch> {
  List.filled_by(defect_count, i => Stretch {
    from_mm: i * 200_000 + from_mm,
    to_mm: i * 200_000 + to_mm,
  })
}

fn cracks(from_mm: Int, to_mm: Int) -> List<NewDefect> {
  stretches(from_mm, to_mm).map(stretch => NewDefect { kind: "crack", stretch, grade: "severe" })
}

fn first_visit(api: web.Client, bridge: Str) {
  _ = send(api, "POST", "/bridges/{bridge}/inspections", `{"members":[]}`)
  body = json.object().put("seen", stretches(0, 5_000)).put("found", cracks(0, 1_000)).finish()
  _ = send(api, "PUT", "/bridges/{bridge}/inspections/1/stops/{label(0)}", body)
  _ = send(api, "POST", "/bridges/{bridge}/inspections/1/close")
}

// Every crack is declared repaired, and a new one runs 2 m past its old tip.
fn fail_repairs(api: web.Client, bridge: Str) {
  body = json.object()
    .put("seen", stretches(0, 5_000))
    .put("repaired", List.filled_by(defect_count, i => i + 1))
    .put("found", cracks(500, 3_000))
    .finish()
  stop = send(api, "PUT", "/bridges/{bridge}/inspections/2/stops/{label(0)}", body)
  last_repair = stop.at("survey").at("events").item(defect_count - 1)
  if last_repair.at("growth_mm").int() != 2_000 { panic("a repair hid growth") }
}

fn measurements(from_mm: Int, to_mm: Int) -> List<Measurement> {
  now = stretches(from_mm, to_mm)
  List.filled_by(defect_count, i => Measurement { defect: i + 1, stretch: now[i], grade: "poor" })
}

// Every crack is measured shorter at both ends, which were seen.
fn shorten_cracks(api: web.Client, bridge: Str) {
  body = json.object()
    .put("seen", stretches(0, 5_000))
    .put("revision", 1)
    .put("measured", measurements(100, 900))
    .finish()
  _ = send(api, "PUT", "/bridges/{bridge}/inspections/2/stops/{label(0)}", body)
}

// Every crack grows, and merges with a new one.
fn second_visit(api: web.Client, bridge: Str) {
  plan = json.object().put("members", List.filled_by(member_count, i => label(i))).finish()
  _ = send(api, "POST", "/bridges/{bridge}/inspections", plan)
  fail_repairs(api, bridge)
  shorten_cracks(api, bridge)
  body = json.object()
    .put("seen", stretches(0, 5_000))
    .put("revision", 2)
    .put("measured", measurements(0, 2_000))
    .put("found", cracks(1_500, 3_000))
    .put("note", "橋".repeat(2_000))
    .finish()
  stop = send(api, "PUT", "/bridges/{bridge}/inspections/2/stops/{label(0)}", body)
  if stop.at("widened_to").decode<List<Text>>().size != neighbor_count { panic("it didn't widen") }
}

// The stop that's dropped, of the 5,000 that the second visit planned.
fn last_stop(bridge: Str) -> Url {
  "/bridges/{bridge}/inspections/2/stops/{label(member_count - 1)}"
}

fn check_dropped(api: web.Client, bridge: Str) {
  stop = json.parse(api.get(last_stop(bridge)).body)
  if stop.at("is_planned").bool() { panic("the drop is lost") }
}

fn check_report(api: web.Client, bridge: Str) {
  report = json.parse(api.get("/bridges/{bridge}/inspections/2/report").body)
  lengths = ["good_mm", "fair_mm", "poor_mm", "severe_mm", "unseen_mm"].map(
    grade => report.at("totals").at("condition").at(grade).int()
  )
  unseen_mm = member_count * length_mm - 2_500_000
  if lengths != [1_000_000, 0, 750_000, 750_000, unseen_mm] { panic("the report is wrong") }
}

const visit_count = 10
const cracks_each = 5

// Each visit sees another kilometer of a member, whose cracks creep by 1 mm.
fn creeping_cracks(number: Int) -> Text {
  seen: List<Stretch> = [Stretch { from_mm: number * 1_000_000, to_mm: (number + 1) * 1_000_000 }]
  found = copy cracks(0, 1_000 + number)[..cracks_each]
  measured = List.filled_by(cracks_each, i => Measurement {
    defect: i + 1,
    stretch: found[i].stretch,
    grade: "fair",
  })

  form = json.object().put("seen", seen)
  (if number == 1 { form.put("found", found) } else { form.put("measured", measured) }).finish()
}

// Opens inspection `number`, sends this survey for every member, and closes it.
pub fn survey_all(api: web.Client, bridge: Str, number: Int, body: Str) {
  _ = send(api, "POST", "/bridges/{bridge}/inspections", `{}`)
  _ = tasks.map_index(20, task => {
    for index in task..member_count by 20 {
      _ = send(api, "PUT", "/bridges/{bridge}/inspections/{number}/stops/{label(index)}", body)
    }
  })

  _ = send(api, "POST", "/bridges/{bridge}/inspections/{number}/close")
}

fn in_two_seconds<E>(call: fn() -> json.Doc fails E) -> json.Doc {
  started = Clock.monotonic()
  reply = call()
  if Clock.monotonic() - started > 2s { panic("it took over two seconds") }
  reply
}

fn get_quickly(api: web.Client, path: Url) -> json.Doc {
  in_two_seconds(() => json.parse(api.get(path).body))
}

// The largest bridge, with each member surveyed in ten inspections.
fn check_standing(api: web.Client, bridge: Str) {
  describe_all(api, bridge)
  for number in 1..=visit_count { survey_all(api, bridge, number, creeping_cracks(number)) }

  totals = get_quickly(api, "/bridges/{bridge}/condition?since=6")
  overdue_mm = member_count * (length_mm - 5_000_000 - cracks_each * 1_010)
  if totals.at("totals").at("overdue_mm").int() != overdue_mm { panic("the total is wrong") }
  member = get_quickly(api, "/bridges/{bridge}/condition/{label(0)}")
  if member.at("stretches").item(0).at("last_seen").int() != visit_count {
    panic("a visit is lost")
  }

  defects = get_quickly(api, "/bridges/{bridge}/defects?limit=200")
  if defects.at("defects").item(199).at("member").text() != label(39) { panic("the list is wrong") }

  _ = in_two_seconds(
    () => send(api, "POST", "/bridges/{bridge}/inspections", `{"overdue_since":6}`)
  )
  stop = get_quickly(api, "/bridges/{bridge}/inspections/11/stops/{label(member_count - 1)}")
  overdue = stop.at("overdue").decode<List<Stretch>>()
  if overdue.last() != Stretch { from_mm: 11_000_000, to_mm: length_mm } {
    panic("the plan is wrong")
  }
}

fn fill_inspections(api: web.Client, bridge: Str) {
  for number in 1..=inspection_count {
    _ = send(api, "POST", "/bridges/{bridge}/inspections", `{}`)
    _ = send(api, "POST", "/bridges/{bridge}/inspections/{number}/close")
  }

  expect_over_quota(api, "POST", "/bridges/{bridge}/inspections", `{}`)
}

fn fill_bridges(api: web.Client, already_added: Int) {
  _ = tasks.map_index(20, task => {
    for _ in (already_added + task)..bridge_count by 20 { _ = add_bridge(api) }
  })

  expect_over_quota(api, "POST", "/bridges", bridge_form)
}

fn main() {
  var server = start()
  api = sign_up()
  bridge = add_bridge(api)
  describe_all(api, bridge)

  joint = `{"kind":"joint","span":1,"length_mm":1,"access":"foot","adjoins":[]}`
  expect_over_quota(api, "PUT", "/bridges/{bridge}/members/J1", joint)
  describe(api, bridge, 0, List.filled_by(neighbor_count, i => label(i + 1)))
  first_visit(api, bridge)
  second_visit(api, bridge)
  _ = api.request(last_stop(bridge), web.Request { method: "DELETE" })
  fill_inspections(api, add_bridge(api))
  check_standing(api, add_bridge(api))
  fill_bridges(api, already_added: 3)

  // It's all really on the disk.
  _ = exec.stop(server, :kill, 0s)
  server = start()
  check_report(api, bridge)
  check_dropped(api, bridge)
  if exec.stop(server, :term, 10s) is not :exited(0) { panic("the server didn't stop cleanly") }
}

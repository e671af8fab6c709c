// Scenes in which a lead drops a stop from the route.
import tasks
import server/scenarios { kill, Reply, start, TestClient }
import ./condition { Condition }
import ./findings { Findings }
import ./sample_bridges { add_chain, add_inspected_span, add_mill_road }
import ./samples { between, measured, new_crack }
import ./scenes {
  close_inspection, drop_stop, finish_inspection, has_lengths, hire_inspector, inspect,
  open_inspection, open_with, put_member, route_of, save_survey, sign_up, survey, with_server,
}

with scenarios

// D1 is reached by foot, G1 by boat and G2 by lift. Returns the bridge and its first inspection,
// which planned them all and has dropped G2.
fn drop_lift_stop(lead: TestClient) -> (Text, Text) {
  bridge = add_mill_road(lead)
  expect put_member(lead, bridge, "G1", 1, "boat", ["D1"], "beam", 12_000).status() == 200
  expect put_member(lead, bridge, "G2", 2, "lift", [], "beam", 8_000).status() == 200
  first = open_with(lead, bridge, `{}`)
  expect drop_stop(lead, first, "G2").status() == 204
  (bridge, first)
}

// Goes on to survey D1, drop G1 and close.
fn visit_deck_alone(lead: TestClient) -> (Text, Text) {
  (bridge, first) = drop_lift_stop(lead)
  save_survey(lead, first, "D1", [between(0, 12_000)])
  expect drop_stop(lead, first, "G1").status() == 204
  finish_inspection(lead, first)
  (bridge, first)
}

// Which of `is_planned` and `is_surveyed` are true.
fn flags_of(stop: Reply) -> List<Text> {
  flags: List<Text> = ["is_planned", "is_surveyed"]
  flags.filter(flag => stop.json_at(flag) == "true")
}

// The error code of a drop that gets 409, and changes neither the route nor the stop.
fn refusal_of(lead: TestClient, inspection: Str, label: Str) -> Text {
  paths = [inspection, "{inspection}/stops/{label}"]
  before = paths.map(path => lead.get(path).body)
  refused = drop_stop(lead, inspection, label)
  expect refused.status() == 409
  expect paths.map(path => lead.get(path).body) == before
  refused.text_at("error")
}

test "a dropped stop leaves the route with its empty group, even after a restart" {
  with_server(() => {
    ann = sign_up("ann")
    (_, first) = drop_lift_stop(ann)
    for _ in 0..2 {
      expect route_of(ann, first) == "foot: D1; boat: G1"
      expect flags_of(ann.get("{first}/stops/G2")).is_empty()
      kill()
      start([])
    }
  })
}

test "only a lead can drop, and only what is a stop now" {
  with_server(() => {
    ann = sign_up("ann")
    (bridge, first) = drop_lift_stop(ann)
    expect drop_stop(ann, first, "G2").status() == 404
    expect drop_stop(ann, first, "X9").status() == 404
    expect drop_stop(ann, "{bridge}/inspections/9", "G1").status() == 404
    expect drop_stop(hire_inspector(ann, bridge, "bob"), first, "G1").status() == 403
    expect drop_stop(sign_up("eve"), first, "G1").status() == 404
    expect route_of(ann, first) == "foot: D1; boat: G1"
  })
}

test "a stop that has a survey can't be dropped, and closing waits for the other stops" {
  with_server(() => {
    ann = sign_up("ann")
    (_, first) = drop_lift_stop(ann)
    save_survey(ann, first, "D1", [between(0, 12_000)])
    expect refusal_of(ann, first, "D1") == "has_survey"
    expect drop_stop(ann, first, "D1").text_at("message")
      == "this stop can't be dropped, since it has a survey"
    expect ann.get("{first}/stops/D1").int_at("survey.revision") == 1
    expect close_inspection(ann, first).text_at("message") == "stops without a survey: 1"
  })
}

test "dropped members are reported as unseen and stay overdue, and closing ends all drops" {
  with_server(() => {
    ann = sign_up("ann")
    (bridge, first) = visit_deck_alone(ann)
    expect route_of(ann, first) == "foot: D1"
    report = ann.get("{first}/report")
    expect has_lengths(report, "totals", Condition { good_mm: 12_000, unseen_mm: 20_000 })
    lines = ["spans.0.members.0", "spans.0.members.1", "spans.1.members.0"]
    expect lines.map(line => report.text_at("{line}.member")) == ["D1", "G1", "G2"]
    expect lines.map(line => report.json_at("{line}.is_surveyed")) == ["true", "false", "false"]
    expect ann.get("{bridge}/condition").int_at("totals.overdue_mm") == 20_000
    for label in ["D1", "G1", "X9"] { expect refusal_of(ann, first, label) == "inspection_closed" }
  })
}

test "a dropped member that's surveyed is a stop again, though not a planned one" {
  with_server(() => {
    ann = sign_up("ann")
    (bridge, _) = visit_deck_alone(ann)
    bob = hire_inspector(ann, bridge, "bob")
    second = open_inspection(ann, bridge, ["G1", "G2"])
    expect drop_stop(ann, second, "G2").status() == 204
    expect survey(bob, second, "G2", seen: [between(0, 8_000)]).status() == 200
    expect route_of(ann, second) == "boat: G1; lift: G2"
    expect flags_of(ann.get("{second}/stops/G2")) == ["is_surveyed"]

    expect drop_stop(ann, second, "G1").status() == 204
    finish_inspection(ann, second)
    expect has_lengths(ann.get("{second}/report"), "totals", Condition {
      good_mm: 8_000,
      unseen_mm: 24_000,
    })

    expect has_lengths(ann.get("{bridge}/condition"), "totals", Condition {
      good_mm: 20_000,
      unseen_mm: 12_000,
    })
  })
}

test "the last stop can be dropped, for that inspection alone, and keeps its standing grades" {
  with_server(() => {
    ann = sign_up("ann")
    (bridge, _) = visit_deck_alone(ann)
    finish_inspection(ann, open_inspection(ann, bridge, []))
    third = open_inspection(ann, bridge, ["D1"])
    expect drop_stop(ann, third, "D1").status() == 204
    expect ann.get(third).json_at("route") == "[]"
    expect ann.delete(third).status() == 204

    expect open_inspection(ann, bridge, ["D1"]) == third
    expect flags_of(ann.get("{third}/stops/D1")) == ["is_planned"]
    expect drop_stop(ann, third, "D1").status() == 204
    finish_inspection(ann, third)
    expect ann.get("{bridge}/condition/D1").json_at("stretches")
      == `[{"from_mm":0,"to_mm":12000,"grade":"good","last_seen":1}]`
  })
}

// ## Where a drop meets the rules that must always hold

test "a stop that has known defects can't be dropped, until they've been repaired" {
  with_server(() => {
    ann = sign_up("ann")
    bridge = add_chain(ann)
    _ = inspect(ann, bridge, "G1", Findings { found: [new_crack(100, 200)] })
    plans: List<List<Text>> = [[], ["G1"]]
    for plan in plans {
      second = open_inspection(ann, bridge, plan)
      expect refusal_of(ann, second, "G1") == "has_defects"
      expect ann.delete(second).status() == 204
    }

    _ = inspect(ann, bridge, "G1", Findings { repaired: [1] })
    expect drop_stop(ann, open_inspection(ann, bridge, ["G1"]), "G1").status() == 204
  })
}

test "growth brings a dropped neighbor back, and then no neighbor can be dropped" {
  with_server(() => {
    ann = sign_up("ann")
    bridge = add_chain(ann)
    _ = inspect(ann, bridge, "G1", Findings { found: [new_crack(100, 200)] })
    second = open_inspection(ann, bridge, ["D1", "G2"])
    expect drop_stop(ann, second, "D1").status() == 204
    expect survey(ann, second, "G1", Findings { measured: [measured(1, 100, 251)] }).status() == 200
    expect route_of(ann, second) == "foot: D1; boat: G1; lift: G2"
    expect flags_of(ann.get("{second}/stops/D1")).is_empty()
    for label in ["D1", "G2"] { expect refusal_of(ann, second, label) == "widened" }

    unchanged = Findings { measured: [measured(1, 100, 200)] }
    expect survey(ann, second, "G1", unchanged, revision: 1).status() == 200
    for label in ["D1", "G2"] { expect refusal_of(ann, second, label) == "widened" }
  })
}

test "an overdue plan keeps each overdue stop, and can drop one that was only named" {
  with_server(() => {
    ann = sign_up("ann")
    (bridge, _) = visit_deck_alone(ann)
    second = open_with(ann, bridge, `{"overdue_since":1,"members":["D1","G1"]}`)
    for label in ["G1", "G2"] { expect refusal_of(ann, second, label) == "overdue" }
    expect drop_stop(ann, second, "D1").status() == 204
    expect route_of(ann, second) == "boat: G1; lift: G2"
  })
}

test "a stop that has several reasons to stay gives the first of them" {
  with_server(() => {
    ann = sign_up("ann")
    bridge = add_inspected_span(ann, [new_crack(1_000, 1_400)])
    second = open_with(ann, bridge, `{"overdue_since":2}`)
    expect refusal_of(ann, second, "G1") == "has_defects"
    expect refusal_of(ann, second, "D1") == "overdue"

    grown = Findings { measured: [measured(1, 1_000, 1_451)] }
    save_survey(ann, second, "G1", [between(0, 12_000)], grown)
    expect refusal_of(ann, second, "G1") == "has_survey"
    expect refusal_of(ann, second, "D1") == "widened"
    save_survey(ann, second, "D1", [], Findings { found: [new_crack(0, 10)] })
    expect refusal_of(ann, second, "D1") == "has_survey"
    finish_inspection(ann, second)

    third = open_with(ann, bridge, `{"overdue_since":2}`)
    stop = ann.get("{third}/stops/D1")
    expect flags_of(stop) == ["is_planned"] and stop.int_at("defects_due") == 1
    expect stop.json_at("widened_by") == `["G1"]`
    expect stop.json_at("overdue") == `[{"from_mm":10,"to_mm":12000}]`
    expect refusal_of(ann, third, "D1") == "has_defects"
  })
}

// ## Races and failures

test "a drop that races a survey never loses it" {
  with_server(() => {
    ann = sign_up("ann")
    bridge = add_chain(ann)
    bob = hire_inspector(ann, bridge, "bob")
    first = open_inspection(ann, bridge, ["G1"])
    (dropped, surveyed) = simulate(only: [], () => {
      tasks.all(() => drop_stop(ann, first, "G1"), () => survey(bob, first, "G1"))
    })

    expect surveyed.status() == 200 and dropped.status() is 204 | 409
    stop = ann.get("{first}/stops/G1")
    expect stop.int_at("survey.revision") == 1 and route_of(ann, first) == "boat: G1"
    expect flags_of(stop).has("is_planned") == (dropped.status() == 409)
  })
}

test "a drop that races a neighbor's growth leaves the stop on the route" {
  with_server(() => {
    ann = sign_up("ann")
    bridge = add_chain(ann)
    _ = inspect(ann, bridge, "G3", Findings { found: [new_crack(100, 200)] })
    second = open_inspection(ann, bridge, ["G2"])
    grown = Findings { measured: [measured(1, 100, 251)] }
    (dropped, surveyed) = simulate(only: [], () => {
      tasks.all(() => drop_stop(ann, second, "G2"), () => survey(ann, second, "G3", grown))
    })

    expect surveyed.status() == 200 and dropped.status() is 204 | 409
    expect route_of(ann, second) == "boat: G3; lift: G2"
    expect flags_of(ann.get("{second}/stops/G2")).has("is_planned") == (dropped.status() == 409)
  })
}

test "whatever fails, a drop that was answered is kept, and a retry is safe" {
  set_time_limit(2m)
  with_server(() => {
    ann = sign_up("ann")
    bridge = add_chain(ann)
    first = open_inspection(ann, bridge, ["D1", "G1", "G3"])
    sender = ann.with_header("idempotency-key", "drop-1")
    reply = simulate(() => drop_stop(sender, first, "G1"))
    if reply.end is :status(204) { expect route_of(ann, first) == "foot: D1; boat: G3" }

    expect drop_stop(sender, first, "G1").status() == 204
    expect route_of(ann, first) == "foot: D1; boat: G3"
  })
}

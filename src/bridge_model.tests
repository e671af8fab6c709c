// Follows a bridge through a dozen inspections, beside a plain model of it. Its members each have
// at most one crack, at their start.
import json
import random
import server/scenarios { kill, start, TestClient }
import ./findings { Findings }
import ./sample_bridges { add_chain }
import ./samples { between, measured, new_crack }
import ./scenes { close_inspection, drop_stop, put_member, route_of, sign_up, survey, with_server }
import ./stretches { Stretch }

with scenarios

const chain: List<Text> = ["D1", "G1", "G2", "G3"]

// A `miss` sees all of the member but its crack, and a `skip` sees none of it.
type Outcome = grow(Int) | repair | miss | skip | ignore

const outcomes: List<Outcome> = [
  :grow(0),
  :grow(1),
  :grow(2),
  :grow(3),
  :repair,
  :repair,
  :miss,
  :skip,
  :skip,
  :ignore,
]

data ModelCrack { number: Int = 0, length_mm: Int = 0 }  // With no length, there's none now.

data ModelSheet {
  is_stop: Bool,
  must_stay: Bool = false,  // for its known crack, for growth beside it, or as it's overdue
  widened_by: List<Text> = [],
  is_skipped: Bool = false,
  left: ModelCrack? = none,
  fair_mm: Int = 0,
  unseen_mm: Int = 10_000,
}

// What the inspector sends, and the crack that's left. It's none if they ignore a known crack.
fn ModelCrack.after(self, outcome: Outcome) -> (Findings, ModelCrack?) {
  if @length_mm == 0 {
    if outcome is not :grow(_) { return (Findings {}, self) }
    return (
      Findings { found: [new_crack(0, 100)] },
      ModelCrack { number: @number + 1, length_mm: 100 },
    )
  }

  match outcome {
    :grow(mm) => {
      length_mm = @length_mm + mm
      (Findings { measured: [measured(@number, 0, length_mm)] }, ModelCrack { ..self, length_mm })
    }
    :repair => (Findings { repaired: [@number] }, ModelCrack { ..self, length_mm: 0 })
    :miss | :skip => (Findings { unreachable: [@number] }, self)
    :ignore => (Findings {}, none)
  }
}

data ModelInspection {
  path: Text,
  limit_mm: Int,
  known: List<ModelCrack>,
  sheets: List<ModelSheet>,
}

// Sends a survey to the server, and makes the same change in the model.
fn ModelInspection.send(
  edit self,
  client: TestClient,
  at: Int,
  outcome: Outcome,
  edit revision: Int,
) {
  known = @known[at]
  (findings, after) = known.after(outcome)
  is_skipped = outcome is :skip
  seen: List<Stretch> = if is_skipped { [] } else { [between(0, 10_000)] }
  reply = survey(client, @path, chain[at], findings, revision, seen)
  expect reply.status() == if after is none { 422 } else { 200 }
  left = after else return

  revision += 1
  unseen_mm = if is_skipped { 10_000 } else if outcome is :miss { left.length_mm } else { 0 }
  fair_mm = if outcome is :miss | :skip { 0 } else { left.length_mm }
  @sheets[at] = ModelSheet { ..@sheets[at], is_stop: true, is_skipped, left, fair_mm, unseen_mm }
  has_grown = known.length_mm > 0 and left.length_mm - known.length_mm > @limit_mm
  widened = [at - 1, at + 1].filter(other => has_grown and 0 <= other < chain.size)
  expect reply.json_at("widened_to") == json.encode(widened.map(other => chain[other]))
  for other in widened {
    @sheets[other].is_stop = true
    @sheets[other].must_stay = true
    @sheets[other].widened_by.push_unique(chain[at])
  }
}

// Asks the server to drop a stop, and makes the same change in the model.
fn ModelInspection.drop(edit self, client: TestClient, at: Int) {
  edit sheet = @sheets[at]
  is_refused = sheet.must_stay or sheet.left is not none
  status = if not sheet.is_stop { 404 } else if is_refused { 409 } else { 204 }
  expect drop_stop(client, @path, chain[at]).status() == status
  if status == 204 { sheet.is_stop = false }
}

fn ModelInspection.compare(self, client: TestClient) {
  (route, report) = (route_of(client, @path), client.get("{@path}/report"))
  for at, sheet in @sheets {
    expect route.contains(chain[at]) == sheet.is_stop
    expect client.get("{@path}/stops/{chain[at]}").json_at("widened_by")
      == json.encode(sheet.widened_by)
    line = "spans.{at / 2}.members.{at % 2}.condition"
    expect report.int_at("{line}.fair_mm") == sheet.fair_mm
    expect report.int_at("{line}.unseen_mm") == sheet.unseen_mm
  }
}

// The latest closed inspections that surveyed a member, and that found and measured its crack.
// `missed_for` has the neighbors that have grown since any of it was seen.
data ModelPast {
  surveyed_in: Int = 0,
  found_in: Int = 0,
  measured_in: Int = 0,
  missed_for: List<Text> = [],
}

fn ModelPast.after(self, known: ModelCrack, sheet: ModelSheet, number: Int) -> ModelPast {
  left = sheet.left else return self
  if sheet.is_skipped { return ModelPast { ..self, missed_for: sheet.widened_by } }
  ModelPast {
    surveyed_in: number,
    found_in: if left.number == known.number { @found_in } else { number },
    measured_in: if sheet.fair_mm > 0 { number } else { @measured_in },
  }
}

// A survey sees all of its member but a crack that's out of reach, so what's overdue starts at 0.
fn ModelPast.overdue_mm(self, crack: ModelCrack, since: Int) -> Int {
  if @surveyed_in < since { 10_000 } else if @measured_in < since { crack.length_mm } else { 0 }
}

fn compare_standing(
  client: TestClient,
  bridge: Str,
  known: [ModelCrack],
  pasts: [ModelPast],
  since: Int,
) {
  (view, list) = (client.get("{bridge}/condition?since={since}"), client.get("{bridge}/defects"))
  var listed = 0
  for at, past in pasts {
    line = "spans.{at / 2}.members.{at % 2}"
    expect view.int_at("{line}.condition.fair_mm") == known[at].length_mm
    expect view.int_at("{line}.condition.unseen_mm")
      == if past.surveyed_in == 0 { 10_000 } else { 0 }
    expect view.int_at("{line}.overdue_mm") == past.overdue_mm(known[at], since)
    if known[at].length_mm == 0 { continue }

    fields = ["number", "first_stretch.to_mm", "found_in", "measured_in"]
    expect list.text_at("defects.{listed}.member") == chain[at]
    expect fields.map(field => list.int_at("defects.{listed}.{field}"))
      == [known[at].number, 100, past.found_in, past.measured_in]
    listed += 1
  }

  expect list.int_at("defects.size") == listed
}

// Describes a member again, just as it was. If it `is_replaced`, the lead first tries to remove it.
// Returns whether it's now a new member.
fn redescribe(
  lead: TestClient,
  bridge: Str,
  at: Int,
  is_replaced: Bool,
  crack: ModelCrack,
) -> Bool {
  is_new = is_replaced and crack.length_mm == 0
  if is_replaced {
    expect lead.delete("{bridge}/members/{chain[at]}").status() == if is_new { 204 } else { 409 }
  }

  neighbors = [at - 1, at + 1].filter_map(other => chain.get(other))
  reply = put_member(lead, bridge, chain[at], 1 + at / 2, "foot", neighbors)
  expect reply.status() == if is_new { 201 } else { 200 }
  is_new
}

// The steps come from a seed, since generated lists of them are too short to widen often.
test "routes, reports and standings agree with the model, over several inspections" (seed: u64) {
  set_time_limit(2m)
  with_server(() => {
    ann = sign_up("ann")
    bridge = add_chain(ann)
    var known = List.filled(4, ModelCrack {}), closed = List<ModelInspection>()
    var pasts = List.filled(4, ModelPast {}), rng = random.new(seed)
    for number in 1..=12 {
      (limit_mm, planned) = (rng.below(3), rng.below(4))
      form = json.object().put("name", "B").put("growth_limit_mm", limit_mm).finish()
      expect ann.put(bridge, form).status() == 200
      for _ in 0..rng.below(3) {
        at = rng.below(4)
        if redescribe(ann, bridge, at, rng.below(2) == 0, known[at]) { pasts[at] = ModelPast {} }
      }

      (since, plans_overdue) = (1 + rng.below(number), rng.below(3) == 0)
      var plan = json.object().put("members", [chain[planned]])
      if plans_overdue { plan = plan.put("overdue_since", since) }
      expect ann.post("{bridge}/inspections", plan.finish()).status() == 201
      path = "{bridge}/inspections/{number}"
      blank = List.filled_by(4, at => {
        is_overdue = plans_overdue and pasts[at].overdue_mm(known[at], since) > 0
        widened_by = pasts[at].missed_for
        must_stay = is_overdue or known[at].length_mm > 0 or not widened_by.is_empty()
        ModelSheet { is_stop: planned == at or must_stay, must_stay, widened_by }
      })

      var model = ModelInspection { path, limit_mm, known, sheets: blank }, revisions = [0; 4]
      if rng.below(2) == 0 { model.drop(ann, planned) }
      for _ in 0..rng.below(6) {
        at = rng.below(4)
        model.send(ann, at, outcomes[rng.below(outcomes.size)], edit revisions[at])
        model.drop(ann, rng.below(4))
      }

      if rng.below(6) == 0 {
        kill()
        start([])
      }

      model.compare(ann)
      compare_standing(ann, bridge, known, pasts, since)
      while model.sheets.find_where(it => it.is_stop and it.left is none) is some(at) {
        expect close_inspection(ann, path).text_at("error") == "stops_left"
        model.send(ann, at, outcomes[rng.below(outcomes.size)], edit revisions[at])
      }

      expect close_inspection(ann, path).status() == 200
      for at, edit past in pasts { past = past.after(known[at], model.sheets[at], number) }
      known = List.filled_by(4, at => model.sheets[at].left else model.known[at])
      closed.push(model)
    }

    for model in closed { model.compare(ann) }
  })
}

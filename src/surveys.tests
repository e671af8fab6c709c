// Follows a short member through several visits, beside a model that looks at each millimeter.
import ./condition { Grade }
import ./defects { DefectKind }
import ./events { Change }
import ./findings { Measurement, NewDefect }
import ./samples { between, measured, new_crack }
import ./standing { Standing, Strip }

const length = 24

type Place = Int where 0 <= it < length
type Reach = Int where 1 <= it <= 7
data Patch { start: Place, reach: Reach, grade: Grade }
type Outcome = measure(Patch) | extend(Reach) | repair | miss
data Trip { seen: List<Patch>, outcomes: List<Outcome>, found: List<(DefectKind, Patch)> }

fn Patch.stretch(self) -> Stretch { between(@start, min(@start + @reach, length)) }

// An old defect that no outcome was drawn for is measured as it was.
fn Trip.observations(self, old_defects: [Defect]) -> Observations {
  var sent = Findings {}
  for at, known in old_defects {
    (from_mm, to_mm) = (known.stretch.from_mm, known.stretch.to_mm)
    match @outcomes.get(at) {
      some(:measure(patch)) => sent.measured.push(Measurement {
        defect: known.number,
        stretch: patch.stretch(),
        grade: patch.grade,
      })
      some(:extend(reach)) =>
        sent.measured.push(measured(known.number, from_mm, min(to_mm + reach, length)))
      some(:repair) => sent.repaired.push(known.number)
      some(:miss) => sent.unreachable.push(known.number)
      none => sent.measured.push(measured(known.number, from_mm, to_mm, known.grade))
    }
  }

  for (kind, patch) in @found.first_items(4) {
    sent.found.push(NewDefect { kind, stretch: patch.stretch(), grade: patch.grade })
  }

  Observations { seen: @seen.map(patch => patch.stretch()), findings: sent }
}

fn holds(stretch: Stretch, mm: Int) -> Bool { stretch.from_mm <= mm < stretch.to_mm }

fn count_where(is_counted: fn(Int) -> Bool) -> Int {
  List.filled_by(length, mm => mm).count(mm => is_counted(mm))
}

fn model_sightings(before: Register, sent: Findings) -> List<Defect> {
  var sighted = List<Defect>()
  for known in before.defects {
    for it in sent.measured {
      if it.defect == known.number {
        sighted.push(Defect { ..known, stretch: it.stretch, grade: it.grade })
      }
    }
  }

  for at, it in sent.found {
    sighted.push(Defect {
      number: before.last_number + at + 1,
      kind: it.kind,
      stretch: it.stretch,
      grade: it.grade,
    })
  }

  sighted
}

fn model_damage(sighted: [Defect], mm: Int) -> Rating? {
  grades = sighted.filter(it => holds(it.stretch, mm)).map(it => it.grade)
  if grades.has(:severe) { return :severe }
  if grades.has(:poor) { return :poor }
  if grades.has(:fair) { :fair } else { none }
}

fn model_rating(sighted: [Defect], missed: [Defect], seen: [Stretch], mm: Int) -> Rating {
  grades = sighted.filter(it => holds(it.stretch, mm)).map(it => it.grade)
  hidden = missed.filter(it => holds(it.stretch, mm))
  if not hidden.all(it => grades.any(grade => Int(grade) >= Int(it.grade))) { return :unseen }
  model_damage(sighted, mm) else if seen.any(it => holds(it, mm)) { :good } else { :unseen }
}

fn model_lengths(rating_of: fn(Int) -> Rating) -> Condition {
  Condition {
    good_mm: count_where(mm => rating_of(mm) is :good),
    fair_mm: count_where(mm => rating_of(mm) is :fair),
    poor_mm: count_where(mm => rating_of(mm) is :poor),
    severe_mm: count_where(mm => rating_of(mm) is :severe),
    unseen_mm: count_where(mm => rating_of(mm) is :unseen),
  }
}

// The unbroken run of one kind of damage that this defect lies in.
fn model_run(sighted: [Defect], part: Defect) -> Stretch {
  alike = sighted.filter(it => it.kind == part.kind)
  var start = part.stretch.from_mm, end = part.stretch.to_mm
  while alike.any(it => holds(it.stretch, start - 1)) { start -= 1 }
  while alike.any(it => holds(it.stretch, end)) { end += 1 }
  between(start, end)
}

// How much of the stretch none of these old defects covered.
fn model_growth(stretch: Stretch, old_parts: [Defect]) -> Int {
  count_where(mm => holds(stretch, mm) and not old_parts.any(it => holds(it.stretch, mm)))
}

fn check_against_model(before: Register, observations: Observations, assessment: Assessment) {
  sent = observations.findings
  sighted = model_sightings(before, sent)
  missed = before.defects.filter(it => sent.unreachable.has(it.number))
  expect assessment.condition
    == model_lengths(mm => model_rating(sighted, missed, observations.seen, mm))

  var remaining = copy missed, changes = List<(Int, Change, Int)>()
  for number in sent.repaired { changes.push((number, :repaired, 0)) }
  for known in missed {
    run = model_run(sighted + missed, known)
    parts =
      (sighted + missed).filter(it => it.kind == known.kind and holds(run, it.stretch.from_mm))
    old_parts = before.defects.filter(was => parts.any(it => it.number == was.number))
    changes.push((known.number, :unreachable, model_growth(run, old_parts)))
  }

  for part in sighted {
    run = model_run(sighted, part)
    parts = sighted.filter(it => it.kind == part.kind and holds(run, it.stretch.from_mm))
    itself = before.defects.filter(it => it.number == part.number)
    own_mm = if itself.is_empty() { 0 } else { model_growth(part.stretch, itself) }
    if parts.any(it => it.number < part.number) {
      changes.push((part.number, :merged, own_mm))
      continue
    }

    worst = Grade.all.last_where(grade => parts.any(it => it.grade == grade)) else panic("no parts")
    remaining.push(Defect { ..part, stretch: run, grade: worst })
    joined = missed.filter(known => {
      known.kind == part.kind and holds(model_run(parts + [known], known), run.from_mm)
    })

    old_parts = before.defects.filter(known => parts.any(it => it.number == known.number)) + joined
    growth_mm = if old_parts.is_empty() { 0 } else { max(own_mm, model_growth(run, old_parts)) }
    change: Change = if itself.is_empty() {
      :found
    } else if growth_mm > 0 {
      :grew
    } else {
      :measured
    }

    changes.push((part.number, change, growth_mm))
  }

  for edit (number, change, growth_mm) in changes {
    known = before.defects.first_where(it => it.number == number) else continue
    alike = before.defects.filter(it => it.kind == known.kind)
    run = model_run(sighted + alike, known)
    if alike.any(it => it.number < number and holds(run, it.stretch.from_mm)) { continue }
    growth_mm = max(growth_mm, model_growth(run, alike))
    if growth_mm > 0 and change is :measured { change = :grew }
  }

  expect assessment.register.defects == remaining.sorted_by(it => it.number)
  expect assessment.events.map(it => (it.defect, it.change, it.growth_mm))
    == changes.sorted_by(it => it.0)
}

fn model_standings(edit standings: [Standing], before: Register, sent: Observations, number: Int) {
  best_first: [Rating] = [:unseen, :good, :fair, :poor, :severe]
  sighted = model_sightings(before, sent.findings)
  missed = before.defects.filter(it => sent.findings.unreachable.has(it.number))
  for mm, edit standing in standings {
    grade = model_rating(sighted, missed, sent.seen, mm)
    if grade is not :unseen {
      standing = Standing { grade, last_seen: number }
    } else if model_damage(sighted, mm) is some(damage) {
      standing.grade = best_first.last_where(it => it == damage or it == standing.grade) else damage
    }
  }
}

fn check_strip(strip: Strip, standings: [Standing]) {
  by_mm = strip.segments.flat_map(segment => {
    List.filled(segment.stretch.to_mm - segment.stretch.from_mm, segment.standing)
  })

  expect by_mm == standings
  totals = strip.totals(since: 3)
  expect totals.condition == model_lengths(mm => standings[mm].grade)
  expect totals.overdue_mm == count_where(mm => standings[mm].last_seen < 3)
  overdue = strip.overdue(since: 3)
  for mm, standing in standings {
    expect overdue.any(it => holds(it, mm)) == (standing.last_seen < 3)
  }

  expect strip.segments.size == standings.chunks_by(standing => standing).size
}

test "each visit's lengths, defects, events and standing grades agree with the model" (
  trips: List<Trip>,
) {
  var register = Register {}, strip = Strip.unseen(length)
  var standings = [Standing { grade: :unseen, last_seen: 0 }; length]
  for at, trip in trips.first_items(8) {
    var observations = trip.observations(register.defects)

    // An inspector who gave up some of a defect unseen is refused, and goes back to look at that.
    sent = observations.findings
    for known in register.defects.filter(it => not sent.unreachable.has(it.number)) {
      kept = sent.measured.filter(it => it.defect == known.number).map(it => it.stretch)
      for mm in known.stretch.from_mm..known.stretch.to_mm {
        if (kept + observations.seen).any(it => holds(it, mm)) { continue }
        expect observations.assess(register, length) fails error.Error { status: 422, .. }
        observations.seen.push(between(mm, mm + 1))
      }
    }

    assessment = observations.assess(register, length)
    check_against_model(register, observations, assessment)
    strip = strip.after_survey(observations, register, at + 1)
    model_standings(edit standings, register, observations, at + 1)
    check_strip(strip, standings)
    register = assessment.register
  }
}

test "a member can have 500 defects, and no more" {
  found = List.filled_by(500, i => new_crack(2 * i, 2 * i + 1))
  full = Observations { seen: [], findings: Findings { found } }.assess(Register {}, 2_000).register
  one_more = Findings {
    unreachable: full.defects.map(it => it.number),
    found: [new_crack(1_500, 1_501)],
  }

  expect Observations { seen: [], findings: one_more }.assess(full, 2_000) fails error.Error {
    status: 409,
    ..,
  }
}

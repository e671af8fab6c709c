// Works out each of the kinds of growth that growth.stet defines, and which defect shows it.
part proofs/growth_lengths

import ./defects { Defect, DefectKind, is_run, merge }
import ./findings { Findings, Register }
import ./growth {
  grew_around_unreachable, grew_by_merging, grew_by_spreading, grew_past_old_tips,
  has_fresh_damage_to, has_grown_beyond, is_origin, length_beyond_old_defects,
  length_beyond_origins, must_count_as_growth, spread,
}
import ./stretches { count_around, count_uncovered, Millimeters, same_cover_counts_alike, Stretch }

// A length of growth, and the number of the defect that shows it.
type Growth { defect: Int, length_mm: Int }

spec fn any_beyond(growths: [Growth], limit_mm: Int) -> Bool {
  any growth in growths { growth.length_mm > limit_mm }
}

// Whether this is the number of an old defect, or of one that was just found.
pub spec fn is_number_of(register: Register, findings: Findings, number: Int) -> Bool {
  register.last_number < number <= register.last_number + findings.found.size
    or any defect in register.defects { defect.number == number }
}

spec fn are_of_defects(growths: [Growth], register: Register, findings: Findings) -> Bool {
  every growth in growths { is_number_of(register, findings, growth.defect) }
}

// Each defect's largest growth of any kind, by its number. One that has none is left out.
pub fn growth_by_defect(register: Register, findings: Findings) -> Map<Int, Int> {
  proved require findings.account_for(register.defects)
  claim every number, _ in result { is_number_of(register, findings, number) }
  claim every limit_mm: Millimeters {
    (any _, length_mm in result { length_mm > limit_mm })
      == has_grown_beyond(register, findings, limit_mm)
  }

  claim every limit_mm: Millimeters {
    if must_count_as_growth(register, findings, limit_mm) {
      any _, length_mm in result { length_mm > limit_mm }
    }
  }

  trails = list_trails(register, findings)
  largest_of_each(
    growth_by_spreading(register, findings)
      + growth_by_merging(register, findings, trails)
      + growth_around_unreachable(register, findings, trails)
      + growth_past_old_tips(register, findings)
  )
}

fn largest_of_each(growths: [Growth]) -> Map<Int, Int> {
  claim every defect, length_mm in result { growths.has(Growth { defect, length_mm }) }
  claim every growth in growths { growth.length_mm <= (result.get(growth.defect) else 0) }

  var largest = Map<Int, Int>()
  for growth in growths {
    if growth.length_mm > (largest.get(growth.defect) else 0) {
      largest[growth.defect] = growth.length_mm
    }
  }

  largest
}

// ## The four kinds

// Each measured defect shows its own.
fn growth_by_spreading(register: Register, findings: Findings) -> List<Growth> {
  proved require findings.account_for(register.defects)
  claim are_of_defects(result, register, findings)
  claim every limit_mm: Millimeters {
    any_beyond(result, limit_mm) == grew_by_spreading(register, findings, limit_mm)
  }

  register.defects.filter_map(defect => {
    (was, now) = (defect.stretch, (try findings.remeasured(defect)).stretch)
    overlap_mm = max(min(was.to_mm, now.to_mm) - max(was.from_mm, now.from_mm), 0)
    Growth { defect: defect.number, length_mm: now.to_mm - now.from_mm - overlap_mm }
  })
}

// The part whose number a whole takes shows all of that whole's.
fn growth_by_merging(register: Register, findings: Findings, trails: [Trail]) -> List<Growth> {
  proved require findings.account_for(register.defects) and are_trails(trails, register, findings)
  claim are_of_defects(result, register, findings)
  claim every limit_mm: Millimeters {
    any_beyond(result, limit_mm) == grew_by_merging(register, findings, limit_mm)
  }

  parts = register.sightings(findings)
  wholes = merge(parts)
  proof runs_are_wholes(register, findings, parts, wholes)
  wholes.map(whole => Growth { defect: whole.number, length_mm: new_length(trails, whole) })
}

// Each unreachable defect shows all of its run's.
fn growth_around_unreachable(
  register: Register,
  findings: Findings,
  trails: [Trail],
) -> List<Growth> {
  proved require findings.account_for(register.defects) and are_trails(trails, register, findings)
  claim are_of_defects(result, register, findings)
  claim every limit_mm: Millimeters {
    any_beyond(result, limit_mm) == grew_around_unreachable(register, findings, limit_mm)
  }

  runs = register.runs_with_unreachable(findings)
  proof runs_that_meet_are_one(register, findings, runs)
  register.out_of_reach(findings).map(defect => {
    run = runs.first_where(it => it.includes(defect)) else panic("each defect is in a run")
    Growth { defect: defect.number, length_mm: new_length(trails, run) }
  })
}

// The oldest defect that was in a run shows all of that run's.
fn growth_past_old_tips(register: Register, findings: Findings) -> List<Growth> {
  proved require findings.account_for(register.defects)
  claim are_of_defects(result, register, findings)
  claim every limit_mm: Millimeters {
    any_beyond(result, limit_mm) == grew_past_old_tips(register, findings, limit_mm)
  }

  claim every limit_mm: Millimeters {
    if must_count_as_growth(register, findings, limit_mm) { any_beyond(result, limit_mm) }
  }

  runs = register.runs_with_old_defects(findings)
  var growths = List<Growth>()
  for at, run in runs {
    invariant every limit_mm: Millimeters {
      any_beyond(growths, limit_mm) == any i in 0..at { has_outgrown(register, runs[i], limit_mm) }
    }

    inside = register.defects.filter(defect => defect.touches(run))
    oldest = inside.min_by(defect => defect.number) else continue
    covered = inside.map(defect => defect.stretch)
    proof defects_outside_cover_nothing(register, run, covered)
    growths.push(Growth { defect: oldest.number, length_mm: run.stretch.length_outside(covered) })
  }

  proof fresh_damage_passes_old_tips(register, findings, runs)
  growths
}

// ## The origins of a run

// An old defect that wasn't repaired. If it was unreachable, `now` is where it was.
type Trail { was: Stretch, now: Defect }

spec fn length_beyond_trails(trails: [Trail], run: Defect) -> Int {
  opaque
  origins = trails.filter(trail => trail.now.touches(run)).map(trail => trail.was)
  if origins.is_empty() { return 0 }
  count_uncovered(origins, run.stretch.from_mm, run.stretch.to_mm)
}

// Whether the trails lead back from any run to its origins, as growth.stet defines those.
spec fn are_trails(trails: [Trail], register: Register, findings: Findings) -> Bool {
  every run: Defect {
    length_beyond_trails(trails, run)
      == length_beyond_origins(register, findings, run.kind, run.stretch)
  }
}

fn list_trails(register: Register, findings: Findings) -> List<Trail> {
  proved require findings.account_for(register.defects)
  claim every run: Defect {
    length_beyond_trails(result, run)
      == length_beyond_origins(register, findings, run.kind, run.stretch)
  } by {
    trails_lead_to_origins(register, findings, result, run)
  }

  unrepaired = register.defects.filter(defect => not findings.repaired.has(defect.number))
  unrepaired.map(defect => trail_of(defect, findings))
}

fn trail_of(defect: Defect, findings: Findings) -> Trail {
  Trail { was: defect.stretch, now: findings.remeasured(defect) else defect }
}

// Damage on the end of an unreachable defect counts now, as it won't be new when they merge.
fn new_length(trails: [Trail], run: Defect) -> Int {
  claim result == length_beyond_trails(trails, run)

  origins = trails.filter(trail => trail.now.touches(run)).map(trail => trail.was)
  if origins.is_empty() { 0 } else { run.stretch.length_outside(origins) }
}

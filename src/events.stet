// What happened to each of a member's defects between two visits, and how far it spread.
part proofs/events

import json { Json }
import ./condition { Damage }
import ./defects { Defect, DefectKind, is_damaged, is_run, merge }
import ./findings { Findings, Register }
import ./growth {
  extent_growth, has_extended_beyond, has_grown_beyond, has_moved_beyond, has_run_beyond,
  has_run_on_beyond, has_run_through_beyond, has_spread_beyond, is_origin, run_growth, runs_on,
  spread,
}
import ./stretches { count_around, count_uncovered, Millimeters, same_cover_counts_alike, Stretch }

// `measured` is for an old defect that neither grew nor merged into another.
pub type Change = found | measured | grew | merged | repaired | unreachable

// When defects merge, the oldest lists the others in `absorbed`, and its `after` is the whole. Each
// of the others has `merged_into`, and its own measurement as `after`. An unreachable defect's
// growth takes in all the damage that runs on from it, and even a repaired one may have growth.
pub data Event {
  defect: Int,
  kind: DefectKind,
  change: Change,
  before: Damage? = none,
  after: Damage? = none,
  growth_mm: Int = 0,
  merged_into: Int? = none,
  absorbed: List<Int> = [],
}

pub Event is Json

// One event for each old defect, and then one for each new one.
pub fn list_events(register: Register, findings: Findings) -> List<Event> {
  require findings.mismatch(register.defects) is none
  claim every limit_mm: Millimeters {
    result.any(event => event.growth_mm > limit_mm)
      == has_grown_beyond(register, findings, limit_mm)
  }

  claim every limit_mm: Millimeters {
    if has_run_on_beyond(register, findings, limit_mm) {
      result.any(event => event.growth_mm > limit_mm)
    }
  }

  var events = follow_outcomes(register, findings)

  // Damage may also pass the old tips of a defect that's repaired, or is measured somewhere else.
  extents = register.extents(findings)
  for at, extent in extents {
    invariant every limit_mm: Millimeters {
      events.any(event => event.growth_mm > limit_mm)
        == (has_moved_beyond(register, findings, limit_mm)
          or any i in 0..at { has_outgrown(register, extents[i], limit_mm) })
    }

    origins = register.defects.filter(defect => defect.touches(extent))
    oldest = origins.min_by(defect => defect.number) else continue
    proof origins_cover_extent(register, extent, origins.map(defect => defect.stretch))
    growth_mm = extent.stretch.length_outside(origins.map(defect => defect.stretch))
    place = events.find_where(it => it.defect == oldest.number) else panic("each has an event")
    events[place] = events[place].with_growth(growth_mm)
  }

  proof running_on_extends(register, findings, extents)
  events
}

// This event, with at least this much growth.
fn Event.with_growth(self, at_least_mm: Int) -> Event {
  growth_mm = max(@growth_mm, at_least_mm)
  change: Change = if @change is :measured and growth_mm > 0 { :grew } else { @change }
  Event { ..self, change, growth_mm }
}

// The events, with just the growth that comes from where the survey says each old defect is now.
fn follow_outcomes(register: Register, findings: Findings) -> List<Event> {
  proved require findings.account_for(register.defects)
  claim every limit_mm: Millimeters {
    result.any(event => event.growth_mm > limit_mm)
      == has_moved_beyond(register, findings, limit_mm)
  }

  parts = register.sightings(findings)
  merger = Merger { trails: list_trails(register, findings), parts, wholes: merge(parts) }
  runs = register.runs(findings)
  of_old = register.defects.map(defect => {
    if findings.unreachable.has(defect.number) {
      unmeasured(defect, :unreachable, merger.growth_through(defect, runs))
    } else if findings.remeasured(defect) is some(now) {
      merger.event(defect.damage(), now)
    } else {
      unmeasured(defect, :repaired, growth_mm: 0)
    }
  })

  proof each_unreachable_is_counted(register, findings, merger.trails, runs, of_old)
  found = findings.new_defects(register.last_number)
  of_new = found.map(defect => merger.event(none, defect))
  spec wholes = merger.wholes
  prove every at, part in found { merger.is_counted_in(of_new[at], part) }
  prove every at, defect in register.defects {
    if findings.remeasured(defect) is some(part) { merger.is_counted_in(of_old[at], part) }
  }

  prove every part in parts {
    found.has(part) or any defect in register.defects { findings.remeasured(defect) == part }
  }

  prove every part in parts {
    (any event in of_old { merger.is_counted_in(event, part) })
      or (any event in of_new { merger.is_counted_in(event, part) })
  }

  events = of_old + of_new

  // Each whole's growth is in some event.
  proof each_whole_is_counted(merger, events)

  // No event has any growth but a defect's own, a run's through an unreachable one, or a whole's.
  prove every event in events {
    event.growth_mm == 0
      or has_spread_beyond(register, findings, event.growth_mm - 1)
      or has_run_through_beyond(register, findings, event.growth_mm - 1)
      or any whole in wholes { event.growth_mm == joint_growth(merger.trails, whole) }
  }

  prove every limit_mm: Millimeters {
    if has_spread_beyond(register, findings, limit_mm) {
      events.any(event => event.growth_mm > limit_mm)
    }
  }

  proof runs_are_wholes(register, findings, parts, wholes)
  events
}

fn unmeasured(defect: Defect, change: Change, growth_mm: Int) -> Event {
  Event { defect: defect.number, kind: defect.kind, change, before: defect.damage(), growth_mm }
}

// An old defect that wasn't repaired. If it was unreachable, `now` is where it was.
type Trail { was: Stretch, now: Defect }

spec fn joint_growth(trails: [Trail], whole: Defect) -> Int {
  opaque
  origins = trails.filter(trail => trail.now.touches(whole)).map(trail => trail.was)
  if origins.is_empty() { return 0 }
  count_uncovered(origins, whole.stretch.from_mm, whole.stretch.to_mm)
}

fn list_trails(register: Register, findings: Findings) -> List<Trail> {
  proved require findings.account_for(register.defects)
  claim every whole: Defect {
    joint_growth(result, whole) == run_growth(register, findings, whole.kind, whole.stretch)
  } by {
    trails_lead_to_origins(register, findings, result, whole)
  }

  unrepaired = register.defects.filter(defect => not findings.repaired.has(defect.number))
  unrepaired.map(defect => trail_of(defect, findings))
}

fn trail_of(defect: Defect, findings: Findings) -> Trail {
  Trail { was: defect.stretch, now: findings.remeasured(defect) else defect }
}

// The old defects, every defect as it's seen now, and what those merge into.
type Merger { trails: List<Trail>, parts: [Defect], wholes: List<Defect> }

// The part whose number a whole takes has to answer for all of that whole's growth.
spec fn Merger.is_counted_in(self, event: Event, part: Defect) -> Bool {
  opaque
  any whole in @wholes {
    whole.includes(part)
      and (whole.number != part.number or event.growth_mm >= joint_growth(@trails, whole))
  }
}

fn Merger.event(self, before: Damage?, part: Defect) -> Event {
  spec own_mm = if before is some(damage) { spread(damage.stretch, part.stretch) } else { 0 }
  claim result.growth_mm >= own_mm and @is_counted_in(result, part)
  claim result.growth_mm == own_mm
    or any whole in @wholes { result.growth_mm == joint_growth(@trails, whole) }

  whole = @wholes.first_where(it => it.includes(part)) else panic("each part is in a whole")
  own_growth_mm = before.map(damage => own_growth(damage.stretch, part.stretch)) else 0
  event = Event {
    defect: part.number,
    kind: part.kind,
    change: :merged,
    before,
    after: part.damage(),
    growth_mm: own_growth_mm,
  }

  if whole.number != part.number { return Event { ..event, merged_into: whole.number } }

  numbers = @parts.filter(it => whole.includes(it)).map(it => it.number)
  absorbed = numbers.filter(number => number != whole.number)
  growth_mm = max(own_growth_mm, @new_length(whole))
  change: Change = if before is none { :found } else if growth_mm > 0 { :grew } else { :measured }
  Event { ..event, change, after: whole.damage(), growth_mm, absorbed }
}

// The parts may each have grown a little, or be joined by a defect that was recorded as new.
// Damage on the end of an unreachable defect counts now, as it won't be new when they merge.
fn Merger.new_length(self, whole: Defect) -> Int {
  claim result == joint_growth(@trails, whole)

  origins = @trails.filter(trail => trail.now.touches(whole)).map(trail => trail.was)
  if origins.is_empty() { 0 } else { whole.stretch.length_outside(origins) }
}

spec fn is_growth_through(trails: [Trail], runs: [Defect], defect: Defect, growth_mm: Int) -> Bool {
  opaque
  any run in runs {
    run.includes(defect) and growth_mm == joint_growth(trails, run)
  }
}

// An unreachable defect merges with nothing, so no whole has the growth at both of its ends.
fn Merger.growth_through(self, unreachable: Defect, runs: [Defect]) -> Int {
  claim is_growth_through(@trails, runs, unreachable, result)

  run = runs.first_where(it => it.includes(unreachable)) else panic("each defect is in a run")
  @new_length(run)
}

fn own_growth(before: Stretch, now: Stretch) -> Int {
  overlap_mm = max(min(before.to_mm, now.to_mm) - max(before.from_mm, now.from_mm), 0)
  now.to_mm - now.from_mm - overlap_mm
}

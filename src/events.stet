// What happened to each of a member's defects between two visits, and how much it grew.
import json { Json }
import ./condition { Damage }
import ./defects { Defect, DefectKind, merge }
import ./findings { Findings, Register }
import ./growth { has_grown_beyond, must_count_as_growth }
import ./growth_lengths { growth_by_defect }
import ./stretches { Millimeters }

// `measured` is for an old defect that neither grew nor merged into another.
pub type Change = found | measured | grew | merged | repaired | unreachable

// When defects merge, the oldest lists the others in `absorbed`, and its `after` is the whole. Each
// of the others has `merged_into`, and its own measurement as `after`. `growth_mm` is the largest
// of the defect's kinds of growth, so even a repaired or unreachable one may have some.
pub data Event {
  defect: Int,
  kind: DefectKind,
  change: Change,
  before: Damage? = none,
  after: Damage? = none,
  growth_mm: Int = 0,
  merged_into: Int? = none,
  absorbed: List<Int> = [],
}

pub Event is Json

// One event for each old defect, and then one for each new one.
pub fn list_events(register: Register, findings: Findings) -> List<Event> {
  require findings.mismatch(register.defects) is none
  claim every limit_mm: Millimeters {
    result.any(event => event.growth_mm > limit_mm)
      == has_grown_beyond(register, findings, limit_mm)
  }

  claim every limit_mm: Millimeters {
    if must_count_as_growth(register, findings, limit_mm) {
      result.any(event => event.growth_mm > limit_mm)
    }
  }

  merger = Merger(register, findings)
  growth = growth_by_defect(register, findings)
  of_old = register.defects.map(defect => {
    growth_mm = growth.get(defect.number) else 0
    if findings.unreachable.has(defect.number) {
      unmeasured(defect, :unreachable, growth_mm)
    } else if findings.remeasured(defect) is some(now) {
      merger.event(defect.damage(), now, growth_mm)
    } else {
      unmeasured(defect, :repaired, growth_mm)
    }
  })

  found = findings.new_defects(register.last_number)
  of_new = found.map(defect => merger.event(none, defect, growth.get(defect.number) else 0))

  // Each defect that has some growth has an event to show it.
  prove every at, defect in register.defects {
    of_old[at].growth_mm == (growth.get(defect.number) else 0)
  }

  prove every number, growth_mm in growth {
    if register.last_number < number <= register.last_number + found.size {
      of_new[number - register.last_number - 1].growth_mm == growth_mm
    }
  }

  prove every _, growth_mm in growth {
    any event in of_old + of_new { event.growth_mm == growth_mm }
  }

  of_old + of_new
}

fn unmeasured(defect: Defect, change: Change, growth_mm: Int) -> Event {
  Event { defect: defect.number, kind: defect.kind, change, before: defect.damage(), growth_mm }
}

// Every defect that the inspector saw, old and new, and what those merge into.
type Merger { parts: List<Defect>, wholes: List<Defect> }

fn Merger.new(register: Register, findings: Findings) -> Merger {
  parts = register.sightings(findings)
  Merger { wholes: merge(parts), parts }
}

fn Merger.event(self, before: Damage?, part: Defect, growth_mm: Int) -> Event {
  claim result.growth_mm == growth_mm

  whole = @wholes.first_where(it => it.includes(part)) else panic("each part is in a whole")
  event = Event {
    defect: part.number,
    kind: part.kind,
    change: :merged,
    before,
    after: part.damage(),
    growth_mm,
  }

  if whole.number != part.number { return Event { ..event, merged_into: whole.number } }

  numbers = @parts.filter(it => whole.includes(it)).map(it => it.number)
  absorbed = numbers.filter(number => number != whole.number)
  change: Change = if before is none { :found } else if growth_mm > 0 { :grew } else { :measured }
  Event { ..event, change, after: whole.damage(), absorbed }
}

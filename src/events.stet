// What happened to each of a member's defects between two visits, and how far it spread.
import json { Json }
import ./condition { Damage }
import ./defects { Defect, DefectKind, merge }
import ./findings { Findings, Register }
import ./stretches { Stretch }

// `measured` is for an old defect that neither grew nor merged into another.
pub type Change = found | measured | grew | merged | repaired | unreachable

// When defects merge, the oldest lists the others in `absorbed`, and its `after` is the whole. Each
// of the others has `merged_into`, and its own measurement as `after`.
pub data Event {
  defect: Int,
  kind: DefectKind,
  change: Change,
  before: Damage? = none,
  after: Damage? = none,
  growth_mm: Int = 0,
  merged_into: Int? = none,
  absorbed: List<Int> = [],
}

pub Event is Json

// How far `now` reaches past the two ends of `before`.
spec fn spread(before: Stretch, now: Stretch) -> Int {
  max(min(now.to_mm, before.from_mm) - now.from_mm, 0)
    + max(now.to_mm - max(now.from_mm, before.to_mm), 0)
}

// Whether some old defect was measured to have spread by more than `limit_mm`.
pub spec fn has_spread_beyond(register: Register, findings: Findings, limit_mm: Int) -> Bool {
  any defect in register.defects {
    any it in findings.measured {
      it.defect == defect.number and spread(defect.stretch, it.stretch) > limit_mm
    }
  }
}

// One event for each old defect, and then one for each new one.
pub fn list_events(register: Register, findings: Findings) -> List<Event> {
  require findings.mismatch(register.defects) is none
  claim every limit_mm: Int {
    if has_spread_beyond(register, findings, limit_mm) {
      any event in result { event.growth_mm > limit_mm }
    }
  }

  parts = register.sightings(findings)
  unreachable = register.defects.filter(defect => findings.unreachable.has(defect.number))
  merger = Merger { earlier: register.defects, unreachable, parts, wholes: merge(parts) }
  of_old = register.defects.map(defect => match findings.remeasured(defect) {
    some(now) => merger.event(defect.damage(), now)
    none => Event {
      defect: defect.number,
      kind: defect.kind,
      change: if findings.repaired.has(defect.number) { :repaired } else { :unreachable },
      before: defect.damage(),
    }
  })

  of_old + findings.new_defects(register.last_number).map(defect => merger.event(none, defect))
}

// The old defects as they were, every defect as it's seen now, and what those merge into.
type Merger { earlier: [Defect], unreachable: [Defect], parts: [Defect], wholes: List<Defect> }

fn Merger.event(self, before: Damage?, part: Defect) -> Event {
  claim if before is some(damage) { result.growth_mm >= spread(damage.stretch, part.stretch) }

  whole = @wholes.first_where(it => it.includes(part)) else panic("each part is in a whole")
  own_growth_mm = before.map(damage => growth(damage.stretch, part.stretch)) else 0
  event = Event {
    defect: part.number,
    kind: part.kind,
    change: :merged,
    before,
    after: part.damage(),
    growth_mm: own_growth_mm,
  }

  if whole.number != part.number { return Event { ..event, merged_into: whole.number } }

  numbers = @parts.filter(it => whole.includes(it)).map(it => it.number)
  absorbed = numbers.filter(number => number != whole.number)

  // The parts may each have grown a little, or be joined by a defect that was recorded as new.
  // Damage on the end of an unreachable defect counts now, as it won't be new when they merge.
  origins =
    @earlier.filter(it => numbers.has(it.number)) + @unreachable.filter(it => it.touches(whole))
  new_mm = if origins.is_empty() {
    0
  } else {
    whole.stretch.length_outside(origins.map(it => it.stretch))
  }

  growth_mm = max(own_growth_mm, new_mm)
  change: Change = if before is none { :found } else if growth_mm > 0 { :grew } else { :measured }
  Event { ..event, change, after: whole.damage(), growth_mm, absorbed }
}

fn growth(before: Stretch, now: Stretch) -> Int {
  overlap_mm = max(min(before.to_mm, now.to_mm) - max(before.from_mm, now.from_mm), 0)
  now.to_mm - now.from_mm - overlap_mm
}

// What counts as growth, in terms of what the inspector sent. This is only for claims, and
// events.stet has the code that works it out.
import ./defects { Defect, DefectKind }
import ./findings { Findings, Register }
import ./stretches { count_uncovered, Stretch }

// How far `now` reaches past the two ends of `before`.
pub spec fn spread(before: Stretch, now: Stretch) -> Int {
  max(min(now.to_mm, before.from_mm) - now.from_mm, 0)
    + max(now.to_mm - max(now.from_mm, before.to_mm), 0)
}

spec fn meets(one: Stretch, other: Stretch) -> Bool {
  max(one.from_mm, other.from_mm) <= min(one.to_mm, other.to_mm)
}

// Whether this old defect was measured as part of the run, or is unreachable and meets it.
pub spec fn is_origin(defect: Defect, findings: Findings, kind: DefectKind, run: Stretch) -> Bool {
  is_part = any it in findings.measured { it.defect == defect.number and meets(it.stretch, run) }
  is_beside = findings.unreachable.has(defect.number) and meets(defect.stretch, run)
  defect.kind == kind and (is_part or is_beside)
}

// The millimeters in a run of damage that none of the old defects in it used to cover. A run that
// has no old defect is new, and hasn't grown.
pub spec fn run_growth(
  register: Register,
  findings: Findings,
  kind: DefectKind,
  run: Stretch,
) -> Int {
  origins = register.defects.filter(defect => is_origin(defect, findings, kind, run))
  if origins.is_empty() { return 0 }
  count_uncovered(origins.map(defect => defect.stretch), run.from_mm, run.to_mm)
}

// Whether some old defect was measured to have spread by more than `limit_mm`.
pub spec fn has_spread_beyond(register: Register, findings: Findings, limit_mm: Int) -> Bool {
  any defect in register.defects {
    any it in findings.measured {
      it.defect == defect.number and spread(defect.stretch, it.stretch) > limit_mm
    }
  }
}

// Whether some unbroken run of damage has grown by more than `limit_mm`, as when defects merge or a
// new one is recorded on the end of an old one.
pub spec fn has_run_beyond(register: Register, findings: Findings, limit_mm: Int) -> Bool {
  any kind: DefectKind {
    any run: Stretch {
      findings.show_run(register.defects, kind, run)
        and run_growth(register, findings, kind, run) > limit_mm
    }
  }
}

// Whether the damage that runs through some unreachable defect has grown by more than `limit_mm`,
// taking both of that defect's ends together.
pub spec fn has_run_through_beyond(register: Register, findings: Findings, limit_mm: Int) -> Bool {
  any defect in register.defects {
    findings.unreachable.has(defect.number) and any run: Stretch {
      findings.leave_run(register.defects, defect.kind, run)
        and meets(defect.stretch, run)
        and run_growth(register, findings, defect.kind, run) > limit_mm
    }
  }
}

pub spec fn has_grown_beyond(register: Register, findings: Findings, limit_mm: Int) -> Bool {
  has_spread_beyond(register, findings, limit_mm)
    or has_run_beyond(register, findings, limit_mm)
    or has_run_through_beyond(register, findings, limit_mm)
}

// What counts as growth, in terms of what the inspector sent. This is only for claims, and
// events.stet has the code that works it out.
import ./defects { Defect, DefectKind, is_damaged }
import ./findings { Findings, Register }
import ./stretches { count_uncovered, Stretch }

// How far `now` reaches past the two ends of `before`.
pub spec fn spread(before: Stretch, now: Stretch) -> Int {
  max(min(now.to_mm, before.from_mm) - now.from_mm, 0)
    + max(now.to_mm - max(now.from_mm, before.to_mm), 0)
}

spec fn meets(one: Stretch, other: Stretch) -> Bool {
  max(one.from_mm, other.from_mm) <= min(one.to_mm, other.to_mm)
}

// Whether this old defect was measured as part of the run, or is unreachable and meets it.
pub spec fn is_origin(defect: Defect, findings: Findings, kind: DefectKind, run: Stretch) -> Bool {
  is_part = any it in findings.measured { it.defect == defect.number and meets(it.stretch, run) }
  is_beside = findings.unreachable.has(defect.number) and meets(defect.stretch, run)
  defect.kind == kind and (is_part or is_beside)
}

// The millimeters in a run of damage that none of the old defects in it used to cover. A run that
// has no old defect is new, and hasn't grown.
pub spec fn run_growth(
  register: Register,
  findings: Findings,
  kind: DefectKind,
  run: Stretch,
) -> Int {
  origins = register.defects.filter(defect => is_origin(defect, findings, kind, run))
  if origins.is_empty() { return 0 }
  count_uncovered(origins.map(defect => defect.stretch), run.from_mm, run.to_mm)
}

// Whether some old defect was measured to have spread by more than `limit_mm`.
pub spec fn has_spread_beyond(register: Register, findings: Findings, limit_mm: Int) -> Bool {
  any defect in register.defects {
    any it in findings.measured {
      it.defect == defect.number and spread(defect.stretch, it.stretch) > limit_mm
    }
  }
}

// Whether some unbroken run of damage has grown by more than `limit_mm`, as when defects merge or a
// new one is recorded on the end of an old one.
pub spec fn has_run_beyond(register: Register, findings: Findings, limit_mm: Int) -> Bool {
  any kind: DefectKind {
    any run: Stretch {
      findings.show_run(register.defects, kind, run)
        and run_growth(register, findings, kind, run) > limit_mm
    }
  }
}

// Whether the damage that runs through some unreachable defect has grown by more than `limit_mm`,
// taking both of that defect's ends together.
pub spec fn has_run_through_beyond(register: Register, findings: Findings, limit_mm: Int) -> Bool {
  any defect in register.defects {
    findings.unreachable.has(defect.number) and any run: Stretch {
      findings.leave_run(register.defects, defect.kind, run)
        and meets(defect.stretch, run)
        and run_growth(register, findings, defect.kind, run) > limit_mm
    }
  }
}

// The three kinds of growth that go by where the survey says each old defect is now.
pub spec fn has_moved_beyond(register: Register, findings: Findings, limit_mm: Int) -> Bool {
  has_spread_beyond(register, findings, limit_mm)
    or has_run_beyond(register, findings, limit_mm)
    or has_run_through_beyond(register, findings, limit_mm)
}

// The millimeters in a run that no old defect of its kind used to cover.
pub spec fn extent_growth(register: Register, kind: DefectKind, run: Stretch) -> Int {
  alike = register.defects.filter(defect => defect.kind == kind)
  count_uncovered(alike.map(defect => defect.stretch), run.from_mm, run.to_mm)
}

// Whether the damage around some old defect's last stretch has grown by more than `limit_mm`. This
// doesn't ask whether that defect is now measured, repaired or unreachable.
pub spec fn has_extended_beyond(register: Register, findings: Findings, limit_mm: Int) -> Bool {
  any defect in register.defects {
    any run: Stretch {
      findings.show_extent(register.defects, defect.kind, run)
        and meets(defect.stretch, run)
        and extent_growth(register, defect.kind, run) > limit_mm
    }
  }
}

pub spec fn has_grown_beyond(register: Register, findings: Findings, limit_mm: Int) -> Bool {
  has_moved_beyond(register, findings, limit_mm)
    or has_extended_beyond(register, findings, limit_mm)
}

// Whether fresh damage was seen all the way from this old defect's tips to the ends of `reach`.
pub spec fn runs_on(
  register: Register,
  findings: Findings,
  defect: Defect,
  reach: Stretch,
) -> Bool {
  reach.from_mm <= defect.stretch.from_mm
    and defect.stretch.to_mm <= reach.to_mm
    and every mm in reach.from_mm..reach.to_mm {
      defect.stretch.covers(mm)
        or (findings.show_damage(register.defects, defect.kind, mm)
          and not is_damaged(register.defects, defect.kind, mm))
    }
}

// What must never go unnoticed, however growth is defined above: fresh damage that runs on from an
// old defect by more than `limit_mm`.
pub spec fn has_run_on_beyond(register: Register, findings: Findings, limit_mm: Int) -> Bool {
  any defect in register.defects {
    any reach: Stretch {
      runs_on(register, findings, defect, reach) and spread(defect.stretch, reach) > limit_mm
    }
  }
}

// What counts as growth, in terms of what the inspector sent. This is only for claims. The code is
// in growth_lengths.stet, which has a `growth_…` function for each `grew_…` here.
//
// There are four kinds, and any one that's over the limit widens the search. Each has an example
// that no other kind would catch with a limit of 50 mm, and events.tests runs those. A *run* is an
// unbroken stretch of one kind of damage, with no more of it just past either end.
import ./defects { Defect, DefectKind, is_damaged }
import ./findings { Findings, Register }
import ./stretches { count_uncovered, Stretch }

pub spec fn has_grown_beyond(register: Register, findings: Findings, limit_mm: Int) -> Bool {
  grew_by_spreading(register, findings, limit_mm)
    or grew_by_merging(register, findings, limit_mm)
    or grew_around_unreachable(register, findings, limit_mm)
    or grew_past_old_tips(register, findings, limit_mm)
}

// ## 1. By spreading
// A measured defect covers length that it didn't before.
//
// Cracks were at 100-200 and 230-300, and are both measured at 100-300. Only the 30 mm between them
// is new damage, but the first has spread by 100 and the second by 130.

pub spec fn grew_by_spreading(register: Register, findings: Findings, limit_mm: Int) -> Bool {
  any defect in register.defects {
    any it in findings.measured {
      it.defect == defect.number and spread(defect.stretch, it.stretch) > limit_mm
    }
  }
}

// How far `now` reaches past the two ends of `before`.
pub spec fn spread(before: Stretch, now: Stretch) -> Int {
  max(min(now.to_mm, before.from_mm) - now.from_mm, 0)
    + max(now.to_mm - max(now.from_mm, before.to_mm), 0)
}

// ## 2. By merging
// A run of the damage that was seen has length that none of the old defects in it covered.
//
// Cracks were at 100-200 and 230-300. The first is repaired and the second is measured as it was,
// but a "new" crack at 100-230 merges with it, and so has made it 130 mm longer.

pub spec fn grew_by_merging(register: Register, findings: Findings, limit_mm: Int) -> Bool {
  any kind: DefectKind {
    any run: Stretch {
      findings.is_seen_run(register.defects, kind, run)
        and length_beyond_origins(register, findings, kind, run) > limit_mm
    }
  }
}

// The millimeters in a run that none of its origins used to cover. A run that has no origin is new,
// and hasn't grown.
pub spec fn length_beyond_origins(
  register: Register,
  findings: Findings,
  kind: DefectKind,
  run: Stretch,
) -> Int {
  origins = register.defects.filter(defect => is_origin(defect, findings, kind, run))
  if origins.is_empty() { return 0 }
  count_uncovered(origins.map(defect => defect.stretch), run.from_mm, run.to_mm)
}

// Whether this old defect was measured as part of the run, or is unreachable and meets it.
pub spec fn is_origin(defect: Defect, findings: Findings, kind: DefectKind, run: Stretch) -> Bool {
  is_part = any it in findings.measured { it.defect == defect.number and meets(it.stretch, run) }
  is_beside = findings.unreachable.has(defect.number) and meets(defect.stretch, run)
  defect.kind == kind and (is_part or is_beside)
}

spec fn meets(one: Stretch, other: Stretch) -> Bool {
  max(one.from_mm, other.from_mm) <= min(one.to_mm, other.to_mm)
}

// ## 3. Around an unreachable defect
// Such a defect merges with nothing, so the damage at its two ends has to be added up separately.
//
// Cracks were at 100-200 and 230-300. The first is repaired and the second is unreachable. New ones
// at 185-230 and 300-310 run on from the second by 45 and 10 mm, which is 55 in all.

pub spec fn grew_around_unreachable(register: Register, findings: Findings, limit_mm: Int) -> Bool {
  any defect in register.defects {
    findings.unreachable.has(defect.number) and any run: Stretch {
      findings.is_run_with_unreachable(register.defects, defect.kind, run)
        and meets(defect.stretch, run)
        and length_beyond_origins(register, findings, defect.kind, run) > limit_mm
    }
  }
}

// ## 4. Past old tips
// The first three go by where the survey says that each old defect is now. This one goes by where
// it was, so that calling it repaired, or measuring it elsewhere, hides nothing.
//
// A crack at 100-200 is repaired, and a "new" one at 40-150 has passed its old tip by 60 mm.

pub spec fn grew_past_old_tips(register: Register, findings: Findings, limit_mm: Int) -> Bool {
  any defect in register.defects {
    any run: Stretch {
      findings.is_run_with_old_defects(register.defects, defect.kind, run)
        and meets(defect.stretch, run)
        and length_beyond_old_defects(register, defect.kind, run) > limit_mm
    }
  }
}

// The millimeters in a run that no old defect of its kind used to cover.
pub spec fn length_beyond_old_defects(register: Register, kind: DefectKind, run: Stretch) -> Int {
  alike = register.defects.filter(defect => defect.kind == kind)
  count_uncovered(alike.map(defect => defect.stretch), run.from_mm, run.to_mm)
}

// ## What must never go unnoticed
// This isn't a fifth kind. It's a check on the four, which is worded without them.

// Whether fresh damage runs on from some old defect by more than `limit_mm`.
pub spec fn must_count_as_growth(register: Register, findings: Findings, limit_mm: Int) -> Bool {
  any defect in register.defects {
    any reach: Stretch {
      has_fresh_damage_to(register, findings, defect, reach)
        and spread(defect.stretch, reach) > limit_mm
    }
  }
}

// Whether fresh damage was seen all the way from this old defect's tips to the ends of `reach`.
pub spec fn has_fresh_damage_to(
  register: Register,
  findings: Findings,
  defect: Defect,
  reach: Stretch,
) -> Bool {
  reach.from_mm <= defect.stretch.from_mm
    and defect.stretch.to_mm <= reach.to_mm
    and every mm in reach.from_mm..reach.to_mm {
      defect.stretch.covers(mm)
        or (findings.show_damage(register.defects, defect.kind, mm)
          and not is_damaged(register.defects, defect.kind, mm))
    }
}

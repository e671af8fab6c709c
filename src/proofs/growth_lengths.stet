// Lemmas for the proof that each kind of growth is what growth.stet says it is.
part of growth_lengths

proof fn runs_are_wholes(
  register: Register,
  findings: Findings,
  parts: [Defect],
  wholes: [Defect],
) {
  require every kind: DefectKind {
    every run: Stretch {
      findings.is_seen_run(register.defects, kind, run) == is_run(parts, kind, run)
    }
  }

  require every whole in wholes { is_run(parts, whole.kind, whole.stretch) }
  require every part in parts {
    any whole in wholes { whole.includes(part) }
  }

  claim every limit_mm: Millimeters {
    grew_by_merging(register, findings, limit_mm) == any whole in wholes {
      length_beyond_origins(register, findings, whole.kind, whole.stretch) > limit_mm
    }
  }

  prove every kind: DefectKind {
    every run: Stretch {
      if is_run(parts, kind, run) {
        any whole in wholes { whole.kind == kind and whole.stretch == run }
      }
    }
  }
}

proof fn trails_lead_to_origins(
  register: Register,
  findings: Findings,
  trails: [Trail],
  run: Defect,
) {
  require findings.account_for(register.defects)
  require trails == register.defects
    .filter(defect => not findings.repaired.has(defect.number))
    .map(defect => trail_of(defect, findings))
  claim length_beyond_trails(trails, run)
    == length_beyond_origins(register, findings, run.kind, run.stretch)

  prove every defect in register.defects {
    is_origin(defect, findings, run.kind, run.stretch)
      == (not findings.repaired.has(defect.number) and trail_of(defect, findings).now.touches(run))
  }

  followed = trails.filter(trail => trail.now.touches(run)).map(trail => trail.was)
  origins = register.defects
    .filter(defect => is_origin(defect, findings, run.kind, run.stretch))
    .map(defect => defect.stretch)
  prove every it in followed { origins.has(it) }
  prove every defect in register.defects {
    if is_origin(defect, findings, run.kind, run.stretch) { followed.has(defect.stretch) }
  } by {
    prove trails.has(trail_of(defect, findings))
  }

  same_cover_counts_alike(followed, origins, run.stretch.from_mm, run.stretch.to_mm)
}

proof fn runs_that_meet_are_one(register: Register, findings: Findings, runs: [Defect]) {
  require every run in runs {
    findings.is_run_with_unreachable(register.defects, run.kind, run.stretch)
  }

  claim every run in runs {
    every other: Stretch {
      if findings.is_run_with_unreachable(register.defects, run.kind, other)
          and other.from_mm <= run.stretch.to_mm
          and run.stretch.from_mm <= other.to_mm {
        other == run.stretch
      }
    }
  }
}

// Whether this run holds an old defect, and has more than `limit_mm` that none covered.
spec fn has_outgrown(register: Register, run: Defect, limit_mm: Int) -> Bool {
  (any defect in register.defects { defect.touches(run) })
    and length_beyond_old_defects(register, run.kind, run.stretch) > limit_mm
}

// The old defects that lie outside a run make no difference to its growth.
proof fn defects_outside_cover_nothing(register: Register, run: Defect, covered: [Stretch]) {
  require covered == register.defects.filter(it => it.touches(run)).map(it => it.stretch)
  claim count_uncovered(covered, run.stretch.from_mm, run.stretch.to_mm)
    == length_beyond_old_defects(register, run.kind, run.stretch)

  alike = register.defects.filter(it => it.kind == run.kind).map(it => it.stretch)
  same_cover_counts_alike(covered, alike, run.stretch.from_mm, run.stretch.to_mm)
}

// Fresh damage on an old defect's tips lies in that defect's run, so it's part of that growth.
proof fn fresh_damage_passes_old_tips(register: Register, findings: Findings, runs: [Defect]) {
  require every it in runs {
    findings.is_run_with_old_defects(register.defects, it.kind, it.stretch)
  }

  require every defect in register.defects {
    any run in runs { run.includes(defect) }
  }

  claim every limit_mm: Millimeters {
    if must_count_as_growth(register, findings, limit_mm) {
      any run in runs { has_outgrown(register, run, limit_mm) }
    }
  }

  prove every defect in register.defects {
    every run in runs {
      every reach: Stretch {
        if run.includes(defect) and has_fresh_damage_to(register, findings, defect, reach) {
          length_beyond_old_defects(register, run.kind, run.stretch)
            >= spread(defect.stretch, reach)
        }
      }
    }
  } by {
    reach_lies_in_run(register, findings, defect, run, reach)
  }
}

proof fn reach_lies_in_run(
  register: Register,
  findings: Findings,
  defect: Defect,
  run: Defect,
  reach: Stretch,
) {
  require findings.is_run_with_old_defects(register.defects, run.kind, run.stretch)
  require run.includes(defect) and has_fresh_damage_to(register, findings, defect, reach)
  claim length_beyond_old_defects(register, run.kind, run.stretch) >= spread(defect.stretch, reach)

  alike = register.defects.filter(it => it.kind == run.kind).map(it => it.stretch)
  count_around(alike, defect.stretch, reach, run.stretch.from_mm, run.stretch.to_mm)
}

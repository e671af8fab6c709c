// Lemmas for the proof that the events' growth is what growth.stet says it is.
part of events

proof fn runs_are_wholes(
  register: Register,
  findings: Findings,
  parts: [Defect],
  wholes: [Defect],
) {
  require every kind: DefectKind {
    every run: Stretch {
      findings.show_run(register.defects, kind, run) == is_run(parts, kind, run)
    }
  }

  require every whole in wholes { is_run(parts, whole.kind, whole.stretch) }
  require every part in parts {
    any whole in wholes { whole.includes(part) }
  }

  claim every limit_mm: Millimeters {
    has_run_beyond(register, findings, limit_mm) == any whole in wholes {
      run_growth(register, findings, whole.kind, whole.stretch) > limit_mm
    }
  }

  prove every kind: DefectKind {
    every run: Stretch {
      if is_run(parts, kind, run) {
        any whole in wholes { whole.kind == kind and whole.stretch == run }
      }
    }
  }
}

proof fn trails_lead_to_origins(
  register: Register,
  findings: Findings,
  trails: [Trail],
  whole: Defect,
) {
  require findings.account_for(register.defects)
  require trails == register.defects
    .filter(defect => not findings.repaired.has(defect.number))
    .map(defect => trail_of(defect, findings))
  claim joint_growth(trails, whole) == run_growth(register, findings, whole.kind, whole.stretch)

  prove every defect in register.defects {
    is_origin(defect, findings, whole.kind, whole.stretch)
      == (not findings.repaired.has(defect.number)
        and trail_of(defect, findings).now.touches(whole))
  }

  followed = trails.filter(trail => trail.now.touches(whole)).map(trail => trail.was)
  origins = register.defects
    .filter(defect => is_origin(defect, findings, whole.kind, whole.stretch))
    .map(defect => defect.stretch)
  prove every it in followed { origins.has(it) }
  prove every defect in register.defects {
    if is_origin(defect, findings, whole.kind, whole.stretch) { followed.has(defect.stretch) }
  } by {
    prove trails.has(trail_of(defect, findings))
  }

  same_cover_counts_alike(followed, origins, whole.stretch.from_mm, whole.stretch.to_mm)
}

proof fn each_whole_is_counted(merger: Merger, events: [Event]) {
  require every whole in merger.wholes { whole.is_made_of(merger.parts) }
  require every i, one in merger.wholes {
    every j, other in merger.wholes { i == j or not one.touches(other) }
  }

  require every part in merger.parts {
    any event in events { merger.is_counted_in(event, part) }
  }

  claim every whole in merger.wholes {
    any event in events { event.growth_mm >= joint_growth(merger.trails, whole) }
  }
}

proof fn each_unreachable_is_counted(
  register: Register,
  findings: Findings,
  trails: [Trail],
  runs: [Defect],
  events: [Event],
) {
  require every run in runs { findings.leave_run(register.defects, run.kind, run.stretch) }
  require every run in runs {
    joint_growth(trails, run) == run_growth(register, findings, run.kind, run.stretch)
  }

  require events.size == register.defects.size
  require every at, defect in register.defects {
    if findings.unreachable.has(defect.number) {
      is_growth_through(trails, runs, defect, events[at].growth_mm)
    }
  }

  claim every limit_mm: Millimeters {
    if has_run_through_beyond(register, findings, limit_mm) {
      events.any(event => event.growth_mm > limit_mm)
    }
  }

  // Two runs that meet are the same run.
  prove every run in runs {
    every other: Stretch {
      if findings.leave_run(register.defects, run.kind, other)
          and other.from_mm <= run.stretch.to_mm
          and run.stretch.from_mm <= other.to_mm {
        other == run.stretch
      }
    }
  }
}

// Whether this extent holds an old defect, and has more than `limit_mm` that none covered.
spec fn has_outgrown(register: Register, extent: Defect, limit_mm: Int) -> Bool {
  (any defect in register.defects { defect.touches(extent) })
    and extent_growth(register, extent.kind, extent.stretch) > limit_mm
}

// The old defects that lie outside an extent make no difference to its growth.
proof fn origins_cover_extent(register: Register, extent: Defect, origins: [Stretch]) {
  require origins == register.defects.filter(it => it.touches(extent)).map(it => it.stretch)
  claim count_uncovered(origins, extent.stretch.from_mm, extent.stretch.to_mm)
    == extent_growth(register, extent.kind, extent.stretch)

  alike = register.defects.filter(it => it.kind == extent.kind).map(it => it.stretch)
  same_cover_counts_alike(origins, alike, extent.stretch.from_mm, extent.stretch.to_mm)
}

// Fresh damage on an old defect's tips lies in that defect's extent, so it's part of that growth.
proof fn running_on_extends(register: Register, findings: Findings, extents: [Defect]) {
  require every it in extents { findings.show_extent(register.defects, it.kind, it.stretch) }
  require every defect in register.defects {
    any extent in extents { extent.includes(defect) }
  }

  claim every limit_mm: Millimeters {
    if has_run_on_beyond(register, findings, limit_mm) {
      any extent in extents { has_outgrown(register, extent, limit_mm) }
    }
  }

  prove every defect in register.defects {
    every extent in extents {
      every reach: Stretch {
        if extent.includes(defect) and runs_on(register, findings, defect, reach) {
          extent_growth(register, extent.kind, extent.stretch) >= spread(defect.stretch, reach)
        }
      }
    }
  } by {
    reach_lies_in_extent(register, findings, defect, extent, reach)
  }
}

proof fn reach_lies_in_extent(
  register: Register,
  findings: Findings,
  defect: Defect,
  extent: Defect,
  reach: Stretch,
) {
  require findings.show_extent(register.defects, extent.kind, extent.stretch)
  require extent.includes(defect) and runs_on(register, findings, defect, reach)
  claim extent_growth(register, extent.kind, extent.stretch) >= spread(defect.stretch, reach)

  alike = register.defects.filter(it => it.kind == extent.kind).map(it => it.stretch)
  count_around(alike, defect.stretch, reach, extent.stretch.from_mm, extent.stretch.to_mm)
}

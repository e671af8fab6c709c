// What an inspector found at one member, and which defects that leaves for the next visit.
import json { Json }
import ./condition { Grade }
import ./defects { Defect, DefectKind, is_damaged, is_run, merge }
import ./stretches { Stretch }

// The defects that a member is known to have. `last_number` is kept so that a number isn't used
// again once its defect is repaired or merged.
pub data Register { defects: List<Defect> = [], last_number: Int = 0 }

// Whether each defect has a number of its own, which no new one will be given.
pub spec fn Register.is_numbered(self) -> Bool {
  @defects.all_distinct(defect => defect.number)
    and every defect in @defects { defect.number <= @last_number }
}

pub data Measurement { defect: Int, stretch: Stretch, grade: Grade }
pub data NewDefect { kind: DefectKind, stretch: Stretch, grade: Grade }

// The first three lists name old defects by their numbers.
pub data Findings {
  measured: List<Measurement> = [],
  repaired: List<Int> = [],
  unreachable: List<Int> = [],
  found: List<NewDefect> = [],
}

pub Measurement is Json
pub NewDefect is Json
pub Findings is Json

// Each case has a defect's number.
pub type Mismatch = unknown(Int) | left_out(Int) | repeated(Int)

fn Findings.mentions(self, number: Int) -> Int {
  @measured.count(measurement => measurement.defect == number)
    + @repaired.count(each => each == number)
    + @unreachable.count(each => each == number)
}

// Whether each old defect is exactly one of measured, repaired and unreachable, and no other is.
pub spec fn Findings.account_for(self, old_defects: [Defect]) -> Bool {
  (every defect in old_defects {
    @measured.count(it => it.defect == defect.number)
        + @repaired.count(it => it == defect.number)
        + @unreachable.count(it => it == defect.number)
      == 1
  })
    and (every it in @measured {
      any defect in old_defects { defect.number == it.defect }
    })
    and (every it in @repaired {
      any defect in old_defects { defect.number == it }
    })
    and (every it in @unreachable {
      any defect in old_defects { defect.number == it }
    })
}

pub fn Findings.mismatch(self, old_defects: [Defect]) -> Mismatch? {
  claim (result is none) == @account_for(old_defects)

  for number in @measured.map(it => it.defect) + @repaired + @unreachable {
    if not old_defects.any(defect => defect.number == number) { return :unknown(number) }
  }

  for defect in old_defects {
    mentions = @mentions(defect.number)
    if mentions == 0 { return :left_out(defect.number) }
    if mentions > 1 { return :repeated(defect.number) }
  }

  none
}

// Returns none unless this defect was measured.
pub fn Findings.remeasured(self, defect: Defect) -> Defect? {
  measurement = try @measured.first_where(it => it.defect == defect.number)
  Defect { ..defect, stretch: measurement.stretch, grade: measurement.grade }
}

pub fn Findings.new_defects(self, last_number: Int) -> List<Defect> {
  List.filled_by(@found.size, i => {
    NewDefect { kind, stretch, grade } = @found[i]
    Defect { number: last_number + 1 + i, kind, stretch, grade }
  })
}

// Whether the inspector saw this kind of damage at this millimeter, in an old defect or a new one.
pub spec fn Findings.show_damage(self, old_defects: [Defect], kind: DefectKind, mm: Int) -> Bool {
  (any new in @found { new.kind == kind and new.stretch.covers(mm) })
    or (any defect in old_defects {
      defect.kind == kind
        and any it in @measured { it.defect == defect.number and it.stretch.covers(mm) }
    })
}

// Whether they saw it from one end of the stretch to the other, and no further. Growth by merging
// goes by these runs.
pub spec fn Findings.is_seen_run(
  self,
  old_defects: [Defect],
  kind: DefectKind,
  run: Stretch,
) -> Bool {
  (every mm in run.from_mm..run.to_mm { @show_damage(old_defects, kind, mm) })
    and not @show_damage(old_defects, kind, run.from_mm - 1)
    and not @show_damage(old_defects, kind, run.to_mm)
}

// Whether they saw this kind of damage at this millimeter, or couldn't reach a defect that's there.
spec fn Findings.show_damage_or_unreachable(
  self,
  old_defects: [Defect],
  kind: DefectKind,
  mm: Int,
) -> Bool {
  @show_damage(old_defects, kind, mm) or any defect in old_defects {
    @unreachable.has(defect.number) and defect.kind == kind and defect.stretch.covers(mm)
  }
}

// Like `is_seen_run`, but the run goes on through the defects that couldn't be reached. Growth
// around an unreachable defect goes by these.
pub spec fn Findings.is_run_with_unreachable(
  self,
  old_defects: [Defect],
  kind: DefectKind,
  run: Stretch,
) -> Bool {
  (every mm in run.from_mm..run.to_mm { @show_damage_or_unreachable(old_defects, kind, mm) })
    and not @show_damage_or_unreachable(old_defects, kind, run.from_mm - 1)
    and not @show_damage_or_unreachable(old_defects, kind, run.to_mm)
}

// Whether they saw this kind of damage at this millimeter, or any old defect was last measured
// there.
spec fn Findings.show_damage_or_old_defect(
  self,
  old_defects: [Defect],
  kind: DefectKind,
  mm: Int,
) -> Bool {
  @show_damage(old_defects, kind, mm) or is_damaged(old_defects, kind, mm)
}

// Like `is_seen_run`, but the run goes on through every old defect, whatever became of it. Growth
// past old tips goes by these.
pub spec fn Findings.is_run_with_old_defects(
  self,
  old_defects: [Defect],
  kind: DefectKind,
  run: Stretch,
) -> Bool {
  (every mm in run.from_mm..run.to_mm { @show_damage_or_old_defect(old_defects, kind, mm) })
    and not @show_damage_or_old_defect(old_defects, kind, run.from_mm - 1)
    and not @show_damage_or_old_defect(old_defects, kind, run.to_mm)
}

// The defects that the inspector saw, old and new, before any are merged.
pub fn Register.sightings(self, findings: Findings) -> List<Defect> {
  claim every new in findings.found { is_tracked(result, new.kind, new.stretch, new.grade) }
  claim if findings.account_for(@defects) {
    every kind: DefectKind {
      every mm: Int {
        is_damaged(result, kind, mm) == findings.show_damage(@defects, kind, mm)
      }
    }
  }

  claim if findings.account_for(@defects) {
    every defect in @defects {
      every it in findings.measured {
        if it.defect == defect.number { is_tracked(result, defect.kind, it.stretch, it.grade) }
      }
    }
  }

  claim every part in result {
    @last_number < part.number <= @last_number + findings.found.size
      or any it in findings.measured { it.defect == part.number }
  }

  claim result.size
    == @defects.count(defect => findings.remeasured(defect) is not none) + findings.found.size
  claim if @is_numbered() { result.all_distinct(part => part.number) }

  remeasured = @defects.filter_map(defect => findings.remeasured(defect))
  prove if @is_numbered() { remeasured.all_distinct(part => part.number) }

  remeasured + findings.new_defects(@last_number)
}

// The defects that couldn't be reached, as they were last measured.
pub fn Register.out_of_reach(self, findings: Findings) -> List<Defect> {
  @defects.filter(defect => findings.unreachable.has(defect.number))
}

// What the defects would merge into, if the unreachable ones are still as they were.
pub fn Register.runs_with_unreachable(self, findings: Findings) -> List<Defect> {
  proved require findings.account_for(@defects)
  claim every run in result {
    findings.is_run_with_unreachable(@defects, run.kind, run.stretch)
  }

  claim every defect in @defects {
    if findings.unreachable.has(defect.number) {
      any run in result { run.includes(defect) }
    }
  }

  parts = @sightings(findings) + @out_of_reach(findings)
  prove every kind: DefectKind {
    every mm: Int {
      is_damaged(parts, kind, mm) == findings.show_damage_or_unreachable(@defects, kind, mm)
    }
  }

  merge(parts)
}

// What the old defects' last stretches and the damage that was seen would merge into.
pub fn Register.runs_with_old_defects(self, findings: Findings) -> List<Defect> {
  proved require findings.account_for(@defects)
  claim every run in result {
    findings.is_run_with_old_defects(@defects, run.kind, run.stretch)
  }

  claim every defect in @defects {
    any run in result { run.includes(defect) }
  }

  merge(@sightings(findings) + @defects)
}

// Whether `defects` has one of this kind that takes in the stretch, at this grade or worse.
pub spec fn is_tracked(
  defects: [Defect],
  kind: DefectKind,
  stretch: Stretch,
  grade: Grade,
) -> Bool {
  any defect in defects {
    defect.kind == kind
      and defect.stretch.from_mm <= stretch.from_mm
      and stretch.to_mm <= defect.stretch.to_mm
      and Int(defect.grade) >= Int(grade)
  }
}

// Whether the next visit will be shown every new defect, and every old one that wasn't repaired.
pub spec fn Register.forgets_nothing(self, before: Register, findings: Findings) -> Bool {
  (every new in findings.found { is_tracked(@defects, new.kind, new.stretch, new.grade) })
    and (every defect in before.defects {
      findings.repaired.has(defect.number)
        or (findings.unreachable.has(defect.number) and @defects.has(defect))
        or (any it in findings.measured {
          it.defect == defect.number and is_tracked(@defects, defect.kind, it.stretch, it.grade)
        })
    })
}

// Whether each defect is an unreachable one as it was, or else just the damage that was seen. So
// nothing is left of one that was repaired.
pub spec fn Register.has_nothing_else(self, before: Register, findings: Findings) -> Bool {
  every defect in @defects {
    (before.defects.has(defect) and findings.unreachable.has(defect.number))
      or findings.is_seen_run(before.defects, defect.kind, defect.stretch)
  }
}

// An unreachable defect is carried over as it was. It merges with nothing, since nobody knows
// where it ends now.
pub fn Register.after(self, findings: Findings) -> Register {
  require findings.mismatch(@defects) is none
  claim result.forgets_nothing(self, findings)
  claim result.has_nothing_else(self, findings)
  claim result.defects.size
    <= @defects.count(defect => not findings.repaired.has(defect.number)) + findings.found.size
  claim if @is_numbered() { result.is_numbered() }

  // A number that's gone, by a repair or a merge, is never used again.
  claim result.last_number >= @last_number
  claim every defect in result.defects {
    defect.number > @last_number
      or (@defects.any(it => it.number == defect.number)
        and not findings.repaired.has(defect.number))
  }

  parts = @sightings(findings)
  merged = merge(parts)
  carried_over = @out_of_reach(findings)
  prove every whole in merged {
    @last_number < whole.number <= @last_number + findings.found.size
      or any it in findings.measured { it.defect == whole.number }
  }

  prove every it in findings.measured {
    @defects.any(defect => defect.number == it.defect)
      and not findings.repaired.has(it.defect)
      and not findings.unreachable.has(it.defect)
  }

  prove every it in carried_over { not findings.repaired.has(it.number) }
  prove if @is_numbered() { carried_over.all_distinct(defect => defect.number) }
  prove if @is_numbered() {
    (merged + carried_over).all_distinct(defect => defect.number)
  }

  proof outcomes_are_apart(@defects, findings)
  spec wholes = merged
  defects = (merged + carried_over).sorted_by(defect => defect.number)
  proof merging_keeps_track(parts, wholes, defects)
  Register { defects, last_number: @last_number + findings.found.size }
}

proof fn merging_keeps_track(parts: [Defect], wholes: [Defect], defects: [Defect]) {
  require every part in parts {
    any whole in wholes { whole.includes(part) }
  }

  require every whole in wholes { defects.has(whole) }
  claim every kind: DefectKind {
    every stretch: Stretch {
      every grade: Grade {
        if is_tracked(parts, kind, stretch, grade) { is_tracked(defects, kind, stretch, grade) }
      }
    }
  }
}

proof fn outcomes_are_apart(defects: [Defect], findings: Findings) {
  require every defect in defects { findings.mentions(defect.number) == 1 }
  claim defects.count(defect => findings.remeasured(defect) is not none)
      + defects.count(defect => findings.unreachable.has(defect.number))
    == defects.count(defect => not findings.repaired.has(defect.number))
}

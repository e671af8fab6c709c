// Defects on one member, and how those that have run together become one.
import json { Json }
import ./condition { Damage, Grade }
import ./stretches { Stretch }

pub type DefectKind = crack | corrosion

// A member's defects are numbered in the order that they were found.
pub data Defect { number: Int, kind: DefectKind, stretch: Stretch, grade: Grade }
pub Defect is Json

pub fn Defect.damage(self) -> Damage { Damage { stretch: @stretch, grade: @grade } }

// Whether this defect takes in all of `part`, and is graded at least as badly.
pub fn Defect.includes(self, part: Defect) -> Bool {
  @kind == part.kind
    and @stretch.from_mm <= part.stretch.from_mm
    and part.stretch.to_mm <= @stretch.to_mm
    and Int(@grade) >= Int(part.grade)
}

pub fn Defect.touches(self, other: Defect) -> Bool {
  @kind == other.kind
    and @stretch.from_mm <= other.stretch.to_mm
    and other.stretch.from_mm <= @stretch.to_mm
}

fn Defect.joined_with(self, other: Defect) -> Defect {
  Defect {
    number: min(@number, other.number),
    kind: @kind,
    stretch: Stretch {
      from_mm: min(@stretch.from_mm, other.stretch.from_mm),
      to_mm: max(@stretch.to_mm, other.stretch.to_mm),
    },
    grade: if Int(other.grade) > Int(@grade) { other.grade } else { @grade },
  }
}

pub spec fn is_damaged(parts: [Defect], kind: DefectKind, mm: Int) -> Bool {
  any part in parts { part.kind == kind and part.stretch.covers(mm) }
}

// Whether the stretch is damaged from end to end, and no further.
pub spec fn is_run(parts: [Defect], kind: DefectKind, run: Stretch) -> Bool {
  (every mm in run.from_mm..run.to_mm { is_damaged(parts, kind, mm) })
    and not is_damaged(parts, kind, run.from_mm - 1)
    and not is_damaged(parts, kind, run.to_mm)
}

// Whether this defect comes before the other, with a gap between them if they're of one kind.
spec fn Defect.is_clear_before(self, other: Defect) -> Bool {
  Int(@kind) < Int(other.kind) or (@kind == other.kind and @stretch.to_mm < other.stretch.from_mm)
}

// Whether all of this defect's length, its number and its grade come from parts that it includes.
pub spec fn Defect.is_made_of(self, parts: [Defect]) -> Bool {
  (every mm in @stretch.from_mm..@stretch.to_mm { is_damaged(parts, @kind, mm) })
    and (any part in parts { @includes(part) and part.number == @number })
    and (any part in parts { @includes(part) and part.grade == @grade })
}

// Joins the defects of one kind that overlap or meet. Each whole has the oldest number and the
// worst grade of its parts.
pub fn merge(parts: [Defect]) -> List<Defect> {
  claim every part in parts {
    any whole in result { whole.includes(part) and whole.number <= part.number }
  }

  claim every whole in result {
    whole.is_made_of(parts) and is_run(parts, whole.kind, whole.stretch)
  }

  claim if parts.all_distinct(part => part.number) { result.all_distinct(whole => whole.number) }

  claim result.size <= parts.size

  // Nothing is left to merge.
  claim every i, one in result {
    every j, other in result { i == j or not one.touches(other) }
  }

  ordered = parts.sorted_by(part => (Int(part.kind), part.stretch.from_mm))
  var wholes = List<Defect>()
  for at, part in ordered {
    invariant every i in 0..at {
      any whole in wholes {
        whole.includes(ordered[i]) and whole.number <= ordered[i].number
      }
    }

    invariant every whole in wholes { whole.is_made_of(parts) }
    invariant every j in 0..wholes.size {
      every i in 0..j { wholes[i].is_clear_before(wholes[j]) }
    }

    invariant if wholes.last() is some(last) {
      every i in at..ordered.size {
        (Int(last.kind), last.stretch.from_mm) <= (Int(ordered[i].kind), ordered[i].stretch.from_mm)
      }
    }

    if wholes.last() is some(last) and last.touches(part) {
      wholes[wholes.size - 1] = last.joined_with(part)
    } else {
      wholes.push(part)
    }
  }

  wholes
}

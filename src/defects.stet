// Defects on one member, and how those that have run together become one.
import json { Json }
import ./condition { Damage, Grade }
import ./stretches { Stretch }

pub type DefectKind = crack | corrosion

// A member's defects are numbered in the order that they were found.
pub data Defect { number: Int, kind: DefectKind, stretch: Stretch, grade: Grade }
pub Defect is Json

pub fn Defect.damage(self) -> Damage { Damage { stretch: @stretch, grade: @grade } }

// Whether this defect takes in all of `part`, and is graded at least as badly.
pub fn Defect.includes(self, part: Defect) -> Bool {
  @kind == part.kind
    and @stretch.from_mm <= part.stretch.from_mm
    and part.stretch.to_mm <= @stretch.to_mm
    and Int(@grade) >= Int(part.grade)
}

pub fn Defect.touches(self, other: Defect) -> Bool {
  @kind == other.kind
    and @stretch.from_mm <= other.stretch.to_mm
    and other.stretch.from_mm <= @stretch.to_mm
}

fn Defect.joined_with(self, other: Defect) -> Defect {
  Defect {
    number: min(@number, other.number),
    kind: @kind,
    stretch: Stretch {
      from_mm: min(@stretch.from_mm, other.stretch.from_mm),
      to_mm: max(@stretch.to_mm, other.stretch.to_mm),
    },
    grade: if Int(other.grade) > Int(@grade) { other.grade } else { @grade },
  }
}

// Joins the defects of one kind that overlap or meet. Each whole has the oldest number and the
// worst grade of its parts.
pub fn merge(parts: [Defect]) -> List<Defect> {
  claim every part in parts {
    any whole in result { whole.includes(part) }
  }

  ordered = parts.sorted_by(part => (Int(part.kind), part.stretch.from_mm))
  var wholes = List<Defect>()
  for at, part in ordered {
    invariant every i in 0..at {
      any whole in wholes { whole.includes(ordered[i]) }
    }

    if wholes.last() is some(last) and last.touches(part) {
      wholes[wholes.size - 1] = last.joined_with(part)
    } else {
      wholes.push(part)
    }
  }

  wholes
}

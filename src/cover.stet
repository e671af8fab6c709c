// Stretches that have been joined, so that it's quick to ask what they cover at any place.
import ./stretches { is_covered, max_mm, Millimeters, Stretch }

// Whether the stretches are in order, with a gap after each.
pub spec fn are_apart(stretches: [Stretch]) -> Bool {
  every j in 0..stretches.size {
    every i in 0..j { stretches[i].to_mm < stretches[j].from_mm }
  }
}

pub type Cover { pub readonly stretches: List<Stretch> }
  claim are_apart(@stretches)

// Joins the stretches that overlap or meet.
pub fn Cover.new(parts: [Stretch]) -> Cover {
  claim every mm: Int { is_covered(result.stretches, mm) == is_covered(parts, mm) }

  ordered = parts.sorted_by(part => part.from_mm)
  var wholes = List<Stretch>()
  for at, part in ordered {
    invariant every mm: Int { is_covered(wholes, mm) == is_covered(ordered[..at], mm) }
    invariant if wholes.last() is some(last) {
      every i in at..ordered.size { last.from_mm <= ordered[i].from_mm }
    }

    if wholes.last() is some(last) and part.from_mm <= last.to_mm {
      wholes[wholes.size - 1] = Stretch { ..last, to_mm: max(last.to_mm, part.to_mm) }
    } else {
      wholes.push(part)
    }
  }

  Cover { stretches: wholes }
}

// Whether the millimeter at `start` is covered, and how far on that stays the same.
pub fn Cover.look_from(self, start: Millimeters) -> (Bool, Millimeters) {
  proved require start < max_mm
  claim start < result.1
  claim every mm in start..result.1 { is_covered(@stretches, mm) == result.0 }

  passed = @stretches.partition_point(stretch => stretch.to_mm <= start)
  next = @stretches.get(passed) else return (false, max_mm)
  if start < next.from_mm { (false, next.from_mm) } else { (true, next.to_mm) }
}

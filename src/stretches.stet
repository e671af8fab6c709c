// Stretches along a member, and how much length they cover between them.
import json { Json }

pub const max_mm = 100_000_000  // 100 km

pub type Millimeters = Int where 0 <= it <= max_mm

// Positions are measured from the member's start. A stretch leaves out `to_mm` itself, so two that
// meet end to end share no length.
pub data Stretch { from_mm: Millimeters, to_mm: Millimeters }
  where from_mm < to_mm, "must end after it starts"

pub Stretch is Json

pub spec fn Stretch.covers(self, mm: Int) -> Bool { @from_mm <= mm < @to_mm }

// The ends of this stretch that the other leaves out.
pub fn Stretch.without(self, other: Stretch) -> List<Stretch> {
  claim every mm: Int {
    is_covered(result, mm) == (@covers(mm) and not other.covers(mm))
  }

  var ends = List<Stretch>()
  if @from_mm < other.from_mm {
    ends.push(Stretch { ..self, to_mm: min(@to_mm, other.from_mm) })
  }

  if other.to_mm < @to_mm {
    ends.push(Stretch { ..self, from_mm: max(@from_mm, other.to_mm) })
  }

  ends
}

// Whether any of the stretches covers the millimeter that begins at `mm`.
pub spec fn is_covered(stretches: [Stretch], mm: Int) -> Bool {
  any stretch in stretches { stretch.from_mm <= mm < stretch.to_mm }
}

// Counts the covered millimeters before `end`, one at a time.
pub spec fn count_covered(stretches: [Stretch], end: Int) -> Int {
  claim 0 <= result <= max(end, 0)

  if end <= 0 { return 0 }
  count_covered(stretches, end - 1) + if is_covered(stretches, end - 1) { 1 } else { 0 }
}

// The length that the stretches cover before `end`. An overlap counts once.
pub fn covered_length(stretches: [Stretch], end: Millimeters) -> Millimeters {
  require stretches.all(stretch => stretch.to_mm <= end)
  claim result == count_covered(stretches, end)

  ordered = stretches.sorted_by(stretch => stretch.from_mm)
  var total = 0, reach = 0
  for stretch in ordered {
    invariant 0 <= reach <= end and total == count_covered(stretches, reach)

    if stretch.to_mm <= reach { continue }
    start = max(reach, stretch.from_mm)
    proof count_over_gap(stretches, reach, start)
    proof count_over_run(stretches, start, stretch.to_mm)
    total += stretch.to_mm - start
    reach = stretch.to_mm
  }

  total
}

// Counts the millimeters from `start` to `end` that aren't covered, one at a time.
pub spec fn count_uncovered(stretches: [Stretch], start: Int, end: Int) -> Int {
  decreases max(end - start, 0)

  if end <= start { return 0 }
  count_uncovered(stretches, start, end - 1) + if is_covered(stretches, end - 1) { 0 } else { 1 }
}

// The length of this stretch that none of the others covers.
pub fn Stretch.length_outside(self, others: [Stretch]) -> Int {
  claim result == count_uncovered(others, @from_mm, @to_mm)

  proof count_with_one_more(others, self, max_mm)
  covered_length(others + [self], max_mm) - covered_length(others, max_mm)
}

// Whether the others cover all of this stretch between them.
pub fn Stretch.is_covered_by(self, others: [Stretch]) -> Bool {
  claim result == every mm in @from_mm..@to_mm { is_covered(others, mm) }

  @length_outside(others) == 0
}

proof fn count_with_one_more(stretches: [Stretch], added: Stretch, end: Int) {
  claim count_covered(stretches + [added], end)
    == count_covered(stretches, end)
      + count_uncovered(stretches, added.from_mm, min(end, added.to_mm))

  if end > 0 { count_with_one_more(stretches, added, end - 1) }
}

pub proof fn same_cover_counts_alike(
  one: [Stretch],
  other: [Stretch],
  start: Millimeters,
  end: Millimeters,
) {
  require every mm in start..end { is_covered(one, mm) == is_covered(other, mm) }
  claim count_uncovered(one, start, end) == count_uncovered(other, start, end)

  if end > start { same_cover_counts_alike(one, other, start, end - 1) }
}

// If just `old_part` is covered inside `reach`, all the rest of it counts in any range around it.
pub proof fn count_around(
  stretches: [Stretch],
  old_part: Stretch,
  reach: Stretch,
  start: Millimeters,
  end: Millimeters,
) {
  require start <= reach.from_mm <= old_part.from_mm and old_part.to_mm <= reach.to_mm
  require every mm in reach.from_mm..reach.to_mm {
    old_part.covers(mm) or not is_covered(stretches, mm)
  }

  claim count_uncovered(stretches, start, end)
    >= max(min(end, old_part.from_mm) - reach.from_mm, 0)
      + max(min(end, reach.to_mm) - old_part.to_mm, 0)

  if end > start { count_around(stretches, old_part, reach, start, end - 1) }
}

proof fn count_over_gap(stretches: [Stretch], start: Int, end: Int) {
  require 0 <= start <= end
  require every stretch in stretches {
    stretch.to_mm <= start or end <= stretch.from_mm or start == end
  }

  claim count_covered(stretches, end) == count_covered(stretches, start)

  if start < end { count_over_gap(stretches, start, end - 1) }
}

proof fn count_over_run(stretches: [Stretch], start: Int, end: Int) {
  require 0 <= start <= end
  require any stretch in stretches { stretch.from_mm <= start and end <= stretch.to_mm }
  claim count_covered(stretches, end) == count_covered(stretches, start) + end - start

  if start < end { count_over_run(stretches, start, end - 1) }
}

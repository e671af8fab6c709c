// Short ways to write the values that the tests of the inspection rules share.
import ./condition { Grade }
import ./defects { Defect }
import ./findings { Measurement, NewDefect, Register }
import ./stretches { Millimeters, Stretch }

pub fn between(from_mm: Millimeters, to_mm: Millimeters) -> Stretch { Stretch { from_mm, to_mm } }

pub fn crack(
  number: Int,
  from_mm: Millimeters,
  to_mm: Millimeters,
  grade: Grade = :fair,
) -> Defect {
  Defect { number, kind: :crack, stretch: between(from_mm, to_mm), grade }
}

pub fn new_crack(from_mm: Millimeters, to_mm: Millimeters, grade: Grade = :fair) -> NewDefect {
  NewDefect { kind: :crack, stretch: between(from_mm, to_mm), grade }
}

pub fn new_corrosion(from_mm: Millimeters, to_mm: Millimeters, grade: Grade = :fair) -> NewDefect {
  NewDefect { kind: :corrosion, stretch: between(from_mm, to_mm), grade }
}

pub fn measured(
  defect: Int,
  from_mm: Millimeters,
  to_mm: Millimeters,
  grade: Grade = :fair,
) -> Measurement {
  Measurement { defect, stretch: between(from_mm, to_mm), grade }
}

pub const two_cracks = Register {
  defects: [crack(1, 100, 200), crack(2, 230, 300)],
  last_number: 2,
}

import ./samples { crack }

expect merge([]).is_empty()

test "defects that meet take the oldest number and the worst grade" {
  expect merge([crack(1, 10, 20), crack(2, 0, 10, :severe)]) == [crack(1, 0, 20, :severe)]
}

test "a gap of one millimeter keeps defects apart" {
  expect merge([crack(1, 0, 10), crack(2, 11, 20)]).size == 2
}

test "one defect can join two others that don't touch" {
  expect merge([crack(1, 0, 10), crack(2, 50, 60), crack(3, 5, 55)]) == [crack(1, 0, 60)]
}

test "corrosion doesn't merge with cracks, or keep them apart" {
  rust = Defect { ..crack(2, 5, 15), kind: :corrosion }
  expect merge([crack(1, 0, 10), rust, crack(3, 8, 30)]) == [crack(1, 0, 30), rust]
}

type Short = Int where 0 <= it <= 30

fn covers(defects: [Defect], kind: DefectKind, mm: Int) -> Bool {
  defects.any(it => it.kind == kind and it.stretch.from_mm <= mm < it.stretch.to_mm)
}

test "merging covers the same places, and leaves nothing to merge" (
  drawn: List<(DefectKind, Short, Short)>,
) {
  parts = List.filled_by(drawn.size, i => {
    (kind, start, extra) = drawn[i]
    Defect { ..crack(i + 1, start, start + 1 + extra / 4), kind }
  })

  wholes = merge(parts)
  for kind in DefectKind.all {
    var runs = 0
    for mm in 0..40 {
      expect covers(wholes, kind, mm) == covers(parts, kind, mm)
      if covers(parts, kind, mm) and not covers(parts, kind, mm - 1) { runs += 1 }
    }

    expect wholes.count(whole => whole.kind == kind) == runs
  }
}

import ./samples { crack, measured, new_crack, two_cracks }

fn mismatch_of(findings: Findings) -> Mismatch? { findings.mismatch(two_cracks.defects) }

test "each old defect needs exactly one outcome" {
  expect mismatch_of(Findings { repaired: [2], unreachable: [1] }) is none
  expect mismatch_of(Findings { measured: [measured(1, 0, 5)] }) == :left_out(2)
  expect mismatch_of(Findings { repaired: [1, 2], unreachable: [2] }) == :repeated(2)
  expect mismatch_of(Findings { repaired: [1, 1] }) == :repeated(1)
  expect mismatch_of(Findings { repaired: [1, 2, 3] }) == :unknown(3)
}

test "a repaired defect is dropped, and its number isn't used again" {
  findings = Findings {
    measured: [measured(1, 90, 210, :poor)],
    repaired: [2],
    found: [new_crack(230, 300)],
  }

  expect two_cracks.after(findings)
    == Register { defects: [crack(1, 90, 210, :poor), crack(3, 230, 300)], last_number: 3 }
}

test "an unreachable defect comes back as it was, even if another has run into it" {
  findings = Findings { measured: [measured(2, 150, 300)], unreachable: [1] }
  expect two_cracks.after(findings).defects == [crack(1, 100, 200), crack(2, 150, 300)]
}

test "a new defect that joins two old ones leaves the oldest" {
  findings = Findings {
    measured: [measured(2, 230, 300), measured(1, 100, 200)],
    found: [new_crack(200, 230)],
  }

  expect two_cracks.after(findings) == Register { defects: [crack(1, 100, 300)], last_number: 3 }
}

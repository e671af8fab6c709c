import ./samples { between }

fn damage(grade: Grade, from_mm: Millimeters, to_mm: Millimeters) -> Damage {
  Damage { stretch: between(from_mm, to_mm), grade }
}

test "a member that nobody looked at is unseen" {
  evidence = Evidence { seen: [], damage: [], unreachable: [] }
  expect evidence.condition(1000) == Condition { unseen_mm: 1000 }
}

test "overlaps count once, in the worse grade" {
  evidence = Evidence {
    seen: [between(0, 600), between(400, 800)],
    damage: [damage(:fair, 100, 500), damage(:severe, 200, 250), damage(:poor, 220, 300)],
    unreachable: [],
  }

  expect evidence.condition(1000)
    == Condition { good_mm: 400, fair_mm: 300, poor_mm: 50, severe_mm: 50, unseen_mm: 200 }
}

test "damage is graded even where it runs past what was seen" {
  evidence = Evidence { seen: [between(0, 50)], damage: [damage(:poor, 40, 100)], unreachable: [] }
  expect evidence.condition(100) == Condition { good_mm: 40, poor_mm: 60 }
}

test "an unreachable defect is unseen, except under measured damage that's as bad" {
  evidence = Evidence {
    seen: [between(0, 100)],
    damage: [damage(:fair, 25, 40)],
    unreachable: [damage(:fair, 10, 30)],
  }

  expect evidence.condition(100) == Condition { good_mm: 70, fair_mm: 15, unseen_mm: 15 }
}

test "damage has to be as bad as every unreachable defect under it" {
  evidence = Evidence {
    seen: [between(0, 100)],
    damage: [damage(:poor, 0, 50)],
    unreachable: [damage(:fair, 10, 30), damage(:severe, 20, 40)],
  }

  expect evidence.condition(100) == Condition { good_mm: 50, poor_mm: 30, unseen_mm: 20 }
}

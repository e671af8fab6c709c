import ./samples { between, crack, measured, new_crack, two_cracks }

// The old cracks are at 100 to 200 and 230 to 300.
fn changes(findings: Findings) -> List<(Change, Int)> {
  list_events(two_cracks, findings).map(event => (event.change, event.growth_mm))
}

test "growth is the length that a defect didn't cover before" {
  expect changes(Findings { measured: [measured(1, 90, 205), measured(2, 240, 290, :severe)] })
    == [(:grew, 15), (:measured, 0)]

  // The first is shorter than it was, and the second is nowhere near where it was.
  expect changes(Findings { measured: [measured(1, 180, 220), measured(2, 900, 910)] })
    == [(:grew, 20), (:grew, 10)]
}

test "a defect that wasn't measured, or is new and stands alone, hasn't grown" {
  expect changes(Findings { repaired: [1], unreachable: [2], found: [new_crack(201, 229)] })
    == [(:repaired, 0), (:unreachable, 0), (:found, 0)]
}

test "a new crack that runs on from a repaired one is growth" {
  expect changes(Findings { repaired: [1], unreachable: [2], found: [new_crack(0, 229)] })
    == [(:repaired, 129), (:unreachable, 0), (:found, 0)]
}

test "the growth past an old tip goes to the defect that was there, and not one that's moved in" {
  expect changes(Findings { measured: [measured(1, 290, 310)], repaired: [2] })
    == [(:grew, 20), (:repaired, 10)]
}

test "a new crack that runs on from an unreachable one is growth" {
  expect changes(Findings { repaired: [1], unreachable: [2], found: [new_crack(0, 900)] })
    == [(:repaired, 730), (:unreachable, 830), (:found, 830)]
}

test "two defects that grow together count the whole gap" {
  findings = Findings { measured: [measured(1, 100, 215), measured(2, 215, 300, :poor)] }
  [first, second] = list_events(two_cracks, findings) else panic("there are two events")
  expect first == Event {
    defect: 1,
    kind: :crack,
    change: :grew,
    before: Damage { stretch: between(100, 200), grade: :fair },
    after: Damage { stretch: between(100, 300), grade: :poor },
    growth_mm: 30,
    absorbed: [2],
  }

  expect second.change == :merged and second.merged_into == 1 and second.growth_mm == 15
}

test "a new crack on the end of an old one is growth" {
  findings = Findings {
    measured: [measured(2, 230, 300)],
    repaired: [1],
    found: [new_crack(300, 700)],
  }

  expect changes(findings) == [(:repaired, 0), (:grew, 400), (:merged, 0)]
}

test "new defects that overlap are found as one" {
  events = list_events(Register {}, Findings { found: [new_crack(5, 20), new_crack(0, 10)] })
  expect events.map(event => (event.change, event.merged_into)) == [(:found, none), (:merged, 1)]
  expect events[0].after == crack(1, 0, 20).damage()
}

// ## The example of each kind in growth.stet

test "by spreading: a defect that's measured across its neighbor keeps its own growth" {
  expect changes(Findings { measured: [measured(1, 100, 300), measured(2, 100, 300)] })
    == [(:grew, 100), (:merged, 130)]
}

test "by merging: new damage that runs into a repair is growth" {
  findings = Findings {
    measured: [measured(2, 230, 300)],
    repaired: [1],
    found: [new_crack(100, 230)],
  }

  expect changes(findings) == [(:repaired, 30), (:grew, 130), (:merged, 0)]
}

test "around an unreachable defect: its two ends add up, even over a repair" {
  found = [new_crack(185, 230), new_crack(300, 310)]
  expect changes(Findings { repaired: [1], unreachable: [2], found })
    == [(:repaired, 40), (:unreachable, 55), (:found, 45), (:found, 10)]
}

test "past old tips: a repair hides nothing" {
  expect changes(Findings { repaired: [1, 2], found: [new_crack(40, 150)] })
    == [(:repaired, 60), (:repaired, 0), (:found, 0)]
}

// ## Drawn damage

// What's at one millimeter of a member.
type Spot = sound | old_crack | hidden_crack | new_crack

fn most_growth(register: Register, findings: Findings) -> Int {
  list_events(register, findings).map(event => event.growth_mm).max() else 0
}

// Growth that's missed now is missed for good, as the next visit starts from what this one saw.
test "failing to reach a defect hides none of the growth that was seen" (spots: [Spot; 16]) {
  var register = Register { last_number: spots.size }, sent = Findings {}, if_reached = Findings {}
  for mm, spot in spots {
    match spot {
      :sound => {}
      :old_crack => sent.measured.push(measured(mm + 1, mm, mm + 1))
      :hidden_crack => sent.unreachable.push(mm + 1)
      :new_crack => sent.found.push(new_crack(mm, mm + 1))
    }

    if spot is :old_crack | :hidden_crack {
      register.defects.push(crack(mm + 1, mm, mm + 1))
      if_reached.measured.push(measured(mm + 1, mm, mm + 1))
    }
  }

  if_reached.found = sent.found
  expect most_growth(register, sent) == most_growth(register, if_reached)
}

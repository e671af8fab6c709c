import ./findings { Findings }
import ./samples { between, crack, measured, new_corrosion, new_crack }

// Each segment in short, as in "0-300 fair 3".
fn Strip.described(self) -> List<Text> {
  @segments.map(segment => {
    "{segment.stretch.from_mm}-{segment.stretch.to_mm} {segment.standing.grade.name} {segment.standing.last_seen}"
  })
}

const severe_crack = Register { defects: [crack(1, 20, 40, :severe)], last_number: 1 }

fn cracked() -> Strip {
  findings = Findings { found: [new_crack(20, 30, :fair), new_crack(30, 40, :severe)] }
  Strip.unseen(100).after_survey(Observations { seen: [between(0, 90)], findings }, Register {}, 1)
}

expect cracked().described()
  == ["0-20 good 1", "20-30 fair 1", "30-40 severe 1", "40-90 good 1", "90-100 unseen 0"]

test "a survey's grade stands, better or worse, and what it didn't see stays" {
  sent = Observations {
    seen: [between(0, 10)],
    findings: Findings { measured: [measured(1, 15, 35, :poor)] },
  }

  expect cracked().after_survey(sent, severe_crack, 3).described() == [
    "0-10 good 3",
    "10-15 good 1",
    "15-35 poor 3",
    "35-40 severe 1",
    "40-90 good 1",
    "90-100 unseen 0",
  ]
}

test "milder damage under an unreachable defect only worsens a grade, and isn't a sighting" {
  sent = Observations {
    seen: [between(0, 100)],
    findings: Findings { unreachable: [1], found: [new_corrosion(25, 45, :poor)] },
  }

  expect cracked().after_survey(sent, severe_crack, 2).described() == [
    "0-20 good 2",
    "20-25 fair 1",
    "25-30 poor 1",
    "30-40 severe 1",
    "40-45 poor 2",
    "45-100 good 2",
  ]
}

test "a survey of a member that was longer is cut off at today's end" {
  sent = Observations { seen: [between(0, 90)], findings: Findings { found: [new_crack(40, 60)] } }
  expect Strip.unseen(50).after_survey(sent, Register {}, 1).described()
    == ["0-40 good 1", "40-50 fair 1"]
}

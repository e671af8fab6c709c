// An inspector's record of one stop, and all that follows from it.
import error
import ./condition { Condition, Damage, Evidence }
import ./events { Event, has_spread_beyond, list_events }
import ./findings { Findings, Mismatch, Register }
import ./layout { Length }
import ./stretches { Stretch }

pub const max_defects = 500  // that one member is known to have

// What the inspector sent.
pub data Observations { seen: List<Stretch>, findings: Findings, note: Text = "" }

// `register` is what the next visit to this member starts from.
pub data Assessment { condition: Condition, events: List<Event>, register: Register }

pub fn Assessment.has_growth_beyond(self, limit_mm: Int) -> Bool {
  @events.any(event => event.growth_mm > limit_mm)
}

// `revision` starts at 1, and goes up with each correction.
pub data Survey {
  revision: Int,
  inspector: Text,
  recorded_at: Moment,
  observations: Observations,
  assessment: Assessment,
}

// Grades come from each measurement, and not from the merged defects, or a short severe crack would
// make all of a long fair one severe.
fn Observations.evidence(self, register: Register) -> Evidence {
  measured = @findings.measured.map(it => Damage { stretch: it.stretch, grade: it.grade })
  found = @findings.found.map(it => Damage { stretch: it.stretch, grade: it.grade })
  unreachable = register.defects.filter(defect => @findings.unreachable.has(defect.number))
  Evidence { seen: @seen, damage: measured + found, unreachable: unreachable.map(it => it.stretch) }
}

// `register` has the defects that the member was known to have before this visit.
pub fn Observations.assess(self, register: Register, length_mm: Length) -> Assessment {
  claim if succeeds {
    @findings.account_for(register.defects)
      and result.register.forgets_nothing(register, @findings)
      and result.condition.adds_up_to(length_mm)
      and result.condition.follows_from(@evidence(register), length_mm)
  }

  claim every limit_mm: Int {
    if succeeds and has_spread_beyond(register, @findings, limit_mm) {
      result.has_growth_beyond(limit_mm)
    }
  }

  if @findings.mismatch(register.defects) is some(mismatch) { fail refusal(mismatch) }
  evidence = @evidence(register)
  if not evidence.fits(length_mm) {
    fail error.new(422, "a stretch runs past the member's end at {length_mm} mm", code: "past_end")
  }

  after = register.after(@findings)
  if after.defects.size > max_defects {
    fail error.conflict("a member can have at most {max_defects} defects", code: "over_quota")
  }

  Assessment {
    condition: evidence.condition(length_mm),
    events: list_events(register, @findings),
    register: after,
  }
}

fn refusal(mismatch: Mismatch) -> error.Error {
  match mismatch {
    :unknown(number) =>
      error.new(422, "this member has no old defect {number}", code: "unknown_defect")
    :repeated(number) =>
      error.new(422, "defect {number} is listed more than once", code: "defect_repeated")
    :left_out(number) => error.new(
      422,
      "defect {number} must be measured, declared repaired or marked unreachable",
      code: "defect_left_out",
    )
  }
}

// An inspector's record of one stop, and all that follows from it.
import error
import ./condition { Condition, count_rated, Damage, Evidence, Grade, has_grade, Rating, rating_at }
import ./defects { Defect, is_damaged }
import ./events { Event, list_events }
import ./findings { Findings, Mismatch, Register }
import ./growth { has_grown_beyond, must_count_as_growth }
import ./layout { Length }
import ./stretches { is_covered, Millimeters, Stretch }

pub const max_defects = 500  // that one member is known to have

// What the inspector sent.
pub data Observations { seen: List<Stretch>, findings: Findings, note: Text = "" }

// `register` is what the next visit to this member starts from.
pub data Assessment { condition: Condition, events: List<Event>, register: Register }

pub fn Assessment.has_growth_beyond(self, limit_mm: Int) -> Bool {
  @events.any(event => event.growth_mm > limit_mm)
}

// `revision` starts at 1, and goes up with each correction.
pub data Survey {
  revision: Int,
  inspector: Text,
  recorded_at: Moment,
  observations: Observations,
  assessment: Assessment,
}

pub spec fn Observations.has_damage(self, grade: Grade, mm: Int) -> Bool {
  (any it in @findings.measured { it.grade == grade and it.stretch.covers(mm) })
    or (any it in @findings.found { it.grade == grade and it.stretch.covers(mm) })
}

spec fn Observations.is_out_of_reach(self, defect: Defect, mm: Int) -> Bool {
  @findings.unreachable.has(defect.number) and defect.stretch.covers(mm)
}

// Whether the rating makes damage of this grade look milder than it is. `unseen` doesn't.
spec fn understates(rating: Rating, grade: Grade) -> Bool {
  match grade {
    :fair => rating is :good
    :poor => rating is :good | :fair
    :severe => rating is :good | :fair | :poor
  }
}

// The rule for a single millimeter, straight from what the inspector sent.
pub spec fn Observations.rating_at(self, register: Register, mm: Int) -> Rating {
  // A defect that nobody reached is never reported as better than it last was.
  claim every defect in register.defects {
    if @is_out_of_reach(defect, mm) { not understates(result, defect.grade) }
  }

  is_in_doubt = any defect in register.defects {
    @is_out_of_reach(defect, mm)
      and not (any grade: Grade { Int(grade) >= Int(defect.grade) and @has_damage(grade, mm) })
  }

  if is_in_doubt { return :unseen }
  if @has_damage(:severe, mm) { return :severe }
  if @has_damage(:poor, mm) { return :poor }
  if @has_damage(:fair, mm) { return :fair }
  if is_covered(@seen, mm) { :good } else { :unseen }
}

spec fn Observations.count_rated(self, register: Register, rating: Rating, end: Int) -> Int {
  if end <= 0 { return 0 }
  @count_rated(register, rating, end - 1)
    + if @rating_at(register, end - 1) == rating { 1 } else { 0 }
}

// Whether each length is the number of millimeters to which this survey gives that rating.
pub spec fn Observations.rates(
  self,
  register: Register,
  length_mm: Int,
  lengths: Condition,
) -> Bool {
  lengths.good_mm == @count_rated(register, :good, length_mm)
    and lengths.fair_mm == @count_rated(register, :fair, length_mm)
    and lengths.poor_mm == @count_rated(register, :poor, length_mm)
    and lengths.severe_mm == @count_rated(register, :severe, length_mm)
    and lengths.unseen_mm == @count_rated(register, :unseen, length_mm)
}

// Grades come from each measurement, and not from the merged defects, or a short severe crack would
// make all of a long fair one severe.
pub fn Observations.evidence(self, register: Register) -> Evidence {
  claim every mm: Int { rating_at(result, mm) == @rating_at(register, mm) }
  claim every grade: Grade {
    every mm: Int {
      has_grade(result.damage, grade, mm) == @has_damage(grade, mm)
    }
  }

  claim every length_mm: Int { result.fits(length_mm) == @lie_within(register, length_mm) }

  measured = @findings.measured.map(it => Damage { stretch: it.stretch, grade: it.grade })
  found = @findings.found.map(it => Damage { stretch: it.stretch, grade: it.grade })
  unreachable = register.defects.filter(defect => @findings.unreachable.has(defect.number))
  Evidence {
    seen: @seen,
    damage: measured + found,
    unreachable: unreachable.map(it => it.damage()),
  }
}

// Whether every stretch that was sent, and every unreachable defect, ends within the member.
pub spec fn Observations.lie_within(self, register: Register, length_mm: Int) -> Bool {
  (every it in @seen { it.to_mm <= length_mm })
    and (every it in @findings.measured { it.stretch.to_mm <= length_mm })
    and (every it in @findings.found { it.stretch.to_mm <= length_mm })
    and (every it in register.defects {
      it.stretch.to_mm <= length_mm or not @findings.unreachable.has(it.number)
    })
}

// Whether all that this survey gives up of the defect was seen. That's all of it if it's repaired,
// and what its own measurement leaves out if it's measured.
spec fn Observations.see_what_they_give_up(self, defect: Defect) -> Bool {
  every mm in defect.stretch.from_mm..defect.stretch.to_mm {
    is_left_out = any it in @findings.measured {
      it.defect == defect.number and not it.stretch.covers(mm)
    }

    if @findings.repaired.has(defect.number) or is_left_out { is_covered(@seen, mm) }
  }
}

// Whether some part of the defect's last stretch is given up, but wasn't seen.
fn Observations.give_up_unseen(self, defect: Defect) -> Bool {
  claim result == not @see_what_they_give_up(defect)

  given_up: List<Stretch> = if @findings.repaired.has(defect.number) {
    [defect.stretch]
  } else {
    own = @findings.measured.filter(it => it.defect == defect.number)
    own.flat_map(it => defect.stretch.without(it.stretch))
  }

  given_up.any(part => not part.is_covered_by(@seen))
}

// The number of a defect of which some part is given up unseen. Repairs come first.
fn Observations.first_given_up_unseen(self, register: Register) -> Int? {
  claim (result is none) == every defect in register.defects { @see_what_they_give_up(defect) }
  claim if result is some(number) {
    any defect in register.defects {
      defect.number == number and not @see_what_they_give_up(defect)
    }
  }

  claim every defect in register.defects {
    if @findings.repaired.has(defect.number) and not @see_what_they_give_up(defect) {
      result is some(number) and @findings.repaired.has(number)
    }
  }

  repaired = register.defects.filter(defect => @findings.repaired.has(defect.number))
  others = register.defects.filter(defect => not @findings.repaired.has(defect.number))
  (repaired + others).first_where(defect => @give_up_unseen(defect))?.number
}

// A survey that's valid has to be accepted. One that has more defects may be too, if enough merge.
// The 500 is the limit that README.md promises. It isn't `max_defects`, so that lowering that would
// break the proof, and not quietly weaken it.
pub spec fn Observations.are_valid(self, register: Register, length_mm: Int) -> Bool {
  unrepaired = register.defects.count(defect => not @findings.repaired.has(defect.number))
  @findings.account_for(register.defects)
    and @lie_within(register, length_mm)
    and (every defect in register.defects { @see_what_they_give_up(defect) })
    and unrepaired + @findings.found.size <= 500
}

// Whether each millimeter of each known defect was seen, or is still a defect of its kind `after`.
spec fn Observations.lose_no_damage_unseen(self, known: Register, after: Register) -> Bool {
  every defect in known.defects {
    every mm in defect.stretch.from_mm..defect.stretch.to_mm {
      is_covered(@seen, mm) or is_damaged(after.defects, defect.kind, mm)
    }
  }
}

// All that has to be true of a survey that's accepted, given the defects that were `known` before.
pub spec fn Assessment.follows_from(
  self,
  sent: Observations,
  known: Register,
  length_mm: Int,
) -> Bool {
  opaque

  sent.findings.account_for(known.defects)
    and sent.lie_within(known, length_mm)
    and (every defect in known.defects { sent.see_what_they_give_up(defect) })
    and sent.lose_no_damage_unseen(known, @register)
    and @condition.adds_up_to(length_mm)
    and sent.rates(known, length_mm, @condition)
    and @register.forgets_nothing(known, sent.findings)
    and @register.has_nothing_else(known, sent.findings)
    and (@register.is_numbered() or not known.is_numbered())
    and every limit_mm: Millimeters {
      @has_growth_beyond(limit_mm) == has_grown_beyond(known, sent.findings, limit_mm)
        and (@has_growth_beyond(limit_mm)
          or not must_count_as_growth(known, sent.findings, limit_mm))
    }
}

// `register` has the defects that the member was known to have before this visit.
pub fn Observations.assess(self, register: Register, length_mm: Length) -> Assessment {
  claim if @are_valid(register, length_mm) { succeeds }
  claim if succeeds { result.follows_from(self, register, length_mm) }

  if @findings.mismatch(register.defects) is some(mismatch) { fail mismatch_refusal(mismatch) }
  evidence = @evidence(register)
  if not evidence.fits(length_mm) {
    fail error.new(422, "a stretch runs past the member's end at {length_mm} mm", code: "past_end")
  }

  if @first_given_up_unseen(register) is some(number) {
    fail unseen_refusal(number, is_repaired: @findings.repaired.has(number))
  }

  after = register.after(@findings)
  if after.defects.size > max_defects {
    fail error.conflict("a member can have at most {max_defects} defects", code: "over_quota")
  }

  proof counts_agree(self, register, evidence, length_mm)
  Assessment {
    condition: evidence.condition(length_mm),
    events: list_events(register, @findings),
    register: after,
  }
}

fn mismatch_refusal(mismatch: Mismatch) -> error.Error {
  match mismatch {
    :unknown(number) =>
      error.new(422, "this member has no old defect {number}", code: "unknown_defect")
    :repeated(number) =>
      error.new(422, "defect {number} is listed more than once", code: "defect_repeated")
    :left_out(number) => error.new(
      422,
      "defect {number} must be measured, declared repaired or marked unreachable",
      code: "defect_left_out",
    )
  }
}

fn unseen_refusal(number: Int, is_repaired: Bool) -> error.Error {
  if is_repaired {
    error.new(
      422,
      "defect {number} can't be declared repaired unless all of it was seen, but it can be marked unreachable instead",
      code: "repair_unseen",
    )
  } else {
    error.new(
      422,
      "defect {number}'s measurement can't leave out a part of it that wasn't seen, but it can be marked unreachable instead",
      code: "measurement_unseen",
    )
  }
}

proof fn counts_agree(
  observations: Observations,
  register: Register,
  evidence: Evidence,
  end: Millimeters,
) {
  require every mm: Int {
    rating_at(evidence, mm) == observations.rating_at(register, mm)
  }

  claim every rating: Rating {
    count_rated(evidence, rating, end) == observations.count_rated(register, rating, end)
  }

  if end > 0 { counts_agree(observations, register, evidence, end - 1) }
}

// The grade that each millimeter of a member stands at, as one survey follows another.
part proofs/standing

import json { Json }
import ./condition { Condition, Damage, Evidence, Grade, graded, has_grade, Rating }
import ./cover { are_apart, Cover }
import ./findings { Register }
import ./layout { Length }
import ./stretches { is_covered, max_mm, Millimeters, Stretch }
import ./surveys { Observations }

// `last_seen` is the number of the latest inspection that graded the millimeter.
pub data Standing { grade: Rating, last_seen: Int }
pub Standing is Json

pub const never_seen = Standing { grade: :unseen, last_seen: 0 }

// The rule for a single millimeter, straight from what was sent in inspection `number`. `known` has
// the defects that the inspector was shown.
pub spec fn Standing.after_survey(
  self,
  sent: Observations,
  known: Register,
  number: Int,
  mm: Int,
) -> Standing {
  rating = sent.rating_at(known, mm)
  if rating is not :unseen { return Standing { grade: rating, last_seen: number } }
  if @grade is :severe or sent.has_damage(:severe, mm) {
    return Standing { ..self, grade: :severe }
  }

  if @grade is :poor or sent.has_damage(:poor, mm) { return Standing { ..self, grade: :poor } }
  if sent.has_damage(:fair, mm) { Standing { ..self, grade: :fair } } else { self }
}

// ## What a survey says of one place

// How bad some damage is, from 0 for none to 3 for severe.
type Severity = Int where 0 <= it <= 3

table severity(rating: Rating) -> Severity {
  :good or :unseen => 0
  :fair            => 1
  :poor            => 2
  :severe          => 3
}

// `damage` is the worst that was measured or found there, and `unreachable` is the worst last grade
// of the defects there that nobody reached. Each is good if there's none.
data Look { is_seen: Bool, damage: Rating, unreachable: Rating }

fn Standing.after_look(self, look: Look, number: Int) -> Standing {
  is_graded = (look.is_seen or look.damage is not :good)
    and severity(look.damage) >= severity(look.unreachable)
  if is_graded { return Standing { grade: look.damage, last_seen: number } }
  if severity(look.damage) > severity(@grade) {
    Standing { ..self, grade: look.damage }
  } else {
    self
  }
}

data Layers { fair: Cover, poor: Cover, severe: Cover }

fn Layers.new(damage: [Damage]) -> Layers {
  claim every mm: Int { result.worst_at(mm) == worst_of(damage, mm) }

  Layers {
    fair: Cover(graded(damage, :fair)),
    poor: Cover(graded(damage, :poor)),
    severe: Cover(graded(damage, :severe)),
  }
}

spec fn worst_of(damage: [Damage], mm: Int) -> Rating {
  if has_grade(damage, :severe, mm) { return :severe }
  if has_grade(damage, :poor, mm) { return :poor }
  if has_grade(damage, :fair, mm) { :fair } else { :good }
}

spec fn Layers.worst_at(self, mm: Int) -> Rating {
  if is_covered(@severe.stretches, mm) { return :severe }
  if is_covered(@poor.stretches, mm) { return :poor }
  if is_covered(@fair.stretches, mm) { :fair } else { :good }
}

// The worst grade at `start`, and a place up to which that stays the same.
fn Layers.look_from(self, start: Millimeters) -> (Rating, Millimeters) {
  proved require start < max_mm
  claim start < result.1 and every mm in start..result.1 { @worst_at(mm) == result.0 }

  (is_severe, severe_end) = @severe.look_from(start)
  if is_severe { return (:severe, severe_end) }
  (is_poor, poor_end) = @poor.look_from(start)
  if is_poor { return (:poor, min(severe_end, poor_end)) }
  (is_fair, fair_end) = @fair.look_from(start)
  (if is_fair { :fair } else { :good }, min(min(severe_end, poor_end), fair_end))
}

// A survey's evidence, laid out so that it can be read from one end of the member to the other.
data Chart { seen: Cover, damage: Layers, unreachable: Layers }

fn Chart.new(sent: Observations, known: Register) -> Chart {
  claim every mm: Int {
    every standing: Standing {
      every number: Int {
        standing.after_look(result.look_at(mm), number)
          == standing.after_survey(sent, known, number, mm)
      }
    }
  }

  Evidence { seen, damage, unreachable } = sent.evidence(known)
  Chart { seen: Cover(seen), damage: Layers(damage), unreachable: Layers(unreachable) }
}

spec fn Chart.look_at(self, mm: Int) -> Look {
  Look {
    is_seen: is_covered(@seen.stretches, mm),
    damage: @damage.worst_at(mm),
    unreachable: @unreachable.worst_at(mm),
  }
}

// What the survey says at `start`, and a place up to which that stays the same.
fn Chart.look_from(self, start: Millimeters) -> (Look, Millimeters) {
  proved require start < max_mm
  claim start < result.1 and every mm in start..result.1 { @look_at(mm) == result.0 }

  (is_seen, seen_end) = @seen.look_from(start)
  (damage, damage_end) = @damage.look_from(start)
  (unreachable, unreachable_end) = @unreachable.look_from(start)
  (Look { is_seen, damage, unreachable }, min(min(seen_end, damage_end), unreachable_end))
}

// ## A whole member

// A stretch whose millimeters all have one standing.
pub data Segment { stretch: Stretch, standing: Standing }

// The segments go from 0 to `length_mm`, end to end, and no two neighbors are alike.
pub type Strip {
  pub readonly segments: List<Segment> = [],
  pub readonly length_mm: Millimeters = 0,
}
  claim (@segments.first()?.stretch.from_mm else 0) == 0
  claim (@segments.last()?.stretch.to_mm else 0) == @length_mm
  claim every i in 1..@segments.size {
    @segments[i - 1].stretch.to_mm == @segments[i].stretch.from_mm
      and @segments[i - 1].standing != @segments[i].standing
  }

spec fn Strip.has(self, mm: Int, standing: Standing) -> Bool {
  any segment in @segments { segment.stretch.covers(mm) and segment.standing == standing }
}

// A member that has had no survey.
pub fn Strip.unseen(length_mm: Length) -> Strip {
  claim result.length_mm == length_mm
    and every segment in result.segments { segment.standing == never_seen }

  Strip {
    segments: [Segment { stretch: Stretch { from_mm: 0, to_mm: length_mm }, standing: never_seen }],
    length_mm,
  }
}

fn Strip.extend(edit self, to_mm: Millimeters, standing: Standing) {
  proved require @length_mm < to_mm
  claim @length_mm == to_mm
  claim every segment in @segments {
    every mm in segment.stretch.from_mm..segment.stretch.to_mm {
      if mm < old @length_mm {
        (old self).has(mm, segment.standing)
      } else {
        segment.standing == standing
      }
    }
  }

  if @segments.last() is some(last) and last.standing == standing {
    @segments[@segments.size - 1].stretch = Stretch { ..last.stretch, to_mm }
  } else {
    @segments.push(Segment { stretch: Stretch { from_mm: @length_mm, to_mm }, standing })
  }

  @length_mm = to_mm
}

// Whether each millimeter is what the survey makes of that millimeter in `before`.
pub spec fn Strip.follows(
  self,
  before: Strip,
  sent: Observations,
  known: Register,
  number: Int,
) -> Bool {
  every segment in @segments {
    every mm in segment.stretch.from_mm..segment.stretch.to_mm {
      any was in before.segments {
        was.stretch.covers(mm)
          and segment.standing == was.standing.after_survey(sent, known, number, mm)
      }
    }
  }
}

// What the survey says past the strip's end is left out, as the member may be shorter now.
pub fn Strip.after_survey(self, sent: Observations, known: Register, number: Int) -> Strip {
  claim result.length_mm == @length_mm and result.follows(self, sent, known, number)

  chart = Chart(sent, known)

  // A strip may have far more segments than a survey has stretches, so one look serves until it
  // ends.
  var after = Strip {}, ahead = chart.look_from(0)
  after.segments.reserve(@segments.size)
  for at, segment in @segments {
    invariant after.length_mm == if at == 0 { 0 } else { @segments[at - 1].stretch.to_mm }
    invariant after.follows(self, sent, known, number)

    while after.length_mm < segment.stretch.to_mm {
      invariant segment.stretch.from_mm <= after.length_mm <= segment.stretch.to_mm
      invariant after.follows(self, sent, known, number)
      invariant after.length_mm <= ahead.1
        and every mm in after.length_mm..ahead.1 { chart.look_at(mm) == ahead.0 }

      if after.length_mm == ahead.1 { ahead = chart.look_from(after.length_mm) }
      (look, end) = ahead
      after.extend(min(end, segment.stretch.to_mm), segment.standing.after_look(look, number))
    }
  }

  after
}

// ## Lengths

// The number of an inspection, which needn't have been opened yet.
pub type Since = Int where 1 <= it

fn Standing.is_overdue(self, since: Since) -> Bool { @last_seen < since }

pub data StandingTotals { length_mm: Int, condition: Condition, overdue_mm: Int }
pub StandingTotals is Json

// Whether each length is the number of millimeters that stand that way.
pub spec fn StandingTotals.counts(self, strip: Strip, since: Int) -> Bool {
  @condition.good_mm == strip.count_graded(:good, @length_mm)
    and @condition.fair_mm == strip.count_graded(:fair, @length_mm)
    and @condition.poor_mm == strip.count_graded(:poor, @length_mm)
    and @condition.severe_mm == strip.count_graded(:severe, @length_mm)
    and @condition.unseen_mm == strip.count_graded(:unseen, @length_mm)
    and @overdue_mm == strip.count_overdue(since, @length_mm)
}

spec fn Strip.count_graded(self, grade: Rating, end: Int) -> Int {
  if end <= 0 { return 0 }
  @count_graded(grade, end - 1) + if @at(end - 1).grade == grade { 1 } else { 0 }
}

spec fn Strip.count_overdue(self, since: Int, end: Int) -> Int {
  if end <= 0 { return 0 }
  @count_overdue(since, end - 1) + if @at(end - 1).last_seen < since { 1 } else { 0 }
}

// The standing of a millimeter that's on the strip.
pub spec fn Strip.at(self, mm: Int) -> Standing {
  claim if 0 <= mm < @length_mm { @has(mm, result) }

  @segments.first_where(segment => mm < segment.stretch.to_mm)?.standing else never_seen
}

pub fn Strip.totals(self, since: Since) -> StandingTotals {
  claim result.length_mm == @length_mm and result.condition.adds_up_to(@length_mm)
  claim result.counts(self, since)

  var totals = StandingTotals { length_mm: 0, condition: Condition {}, overdue_mm: 0 }
  for at, segment in @segments {
    invariant totals.length_mm == if at == 0 { 0 } else { @segments[at - 1].stretch.to_mm }
    invariant totals.condition.adds_up_to(totals.length_mm)

    // The totals so far are right for the part of the member that they cover.
    invariant totals.counts(self, since)

    proof each_segment_is_alone(self)
    proof count_over_segment(
      self, segment.stretch.from_mm, segment.stretch.to_mm, segment.standing, since,
    )
    segment_mm = segment.stretch.to_mm - segment.stretch.from_mm
    totals.length_mm += segment_mm
    if segment.standing.is_overdue(since) { totals.overdue_mm += segment_mm }
    match segment.standing.grade {
      :good => totals.condition.good_mm += segment_mm
      :fair => totals.condition.fair_mm += segment_mm
      :poor => totals.condition.poor_mm += segment_mm
      :severe => totals.condition.severe_mm += segment_mm
      :unseen => totals.condition.unseen_mm += segment_mm
    }
  }

  totals
}

// The overdue stretches, in order, and joined where they meet.
pub fn Strip.overdue(self, since: Since) -> List<Stretch> {
  claim are_apart(result)
  claim every mm: Int {
    is_covered(result, mm) == (0 <= mm < @length_mm and @at(mm).last_seen < since)
  }

  proof each_segment_is_alone(self)
  Cover(
    @segments.filter(segment => segment.standing.is_overdue(since)).map(segment => segment.stretch)
  ).stretches
}

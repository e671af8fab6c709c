// How much of a member's length is in each condition grade.
import json { Json }
import ./stretches { count_covered, covered_length, is_covered, Millimeters, Stretch }

// A defect's grade, from best to worst. A length that was seen and has no defect is good.
pub type Grade = fair | poor | severe
pub Grade is Json

pub data Damage { stretch: Stretch, grade: Grade }
pub Damage is Json

pub data Condition {
  good_mm: Size = 0,
  fair_mm: Size = 0,
  poor_mm: Size = 0,
  severe_mm: Size = 0,
  unseen_mm: Size = 0,
}

pub Condition is Json

// What one visit learned about a member. Any of the stretches may overlap.
pub data Evidence {
  seen: List<Stretch>,
  damage: List<Damage>,
  unreachable: List<Stretch>,  // where the old defects that couldn't be reached were last measured
}

pub fn Evidence.fits(self, length_mm: Int) -> Bool {
  @seen.all(stretch => stretch.to_mm <= length_mm)
    and @damage.all(damage => damage.stretch.to_mm <= length_mm)
    and @unreachable.all(stretch => stretch.to_mm <= length_mm)
}

pub type Rating = good | fair | poor | severe | unseen

spec fn has_damage(evidence: Evidence, grade: Grade, mm: Int) -> Bool {
  any damage in evidence.damage {
    damage.grade == grade and damage.stretch.from_mm <= mm < damage.stretch.to_mm
  }
}

// The rule for a single millimeter. The place of a defect that couldn't be reached is never good.
pub spec fn rating_at(evidence: Evidence, mm: Int) -> Rating {
  if has_damage(evidence, :severe, mm) { return :severe }
  if has_damage(evidence, :poor, mm) { return :poor }
  if has_damage(evidence, :fair, mm) { return :fair }
  if is_covered(evidence.seen, mm) and not is_covered(evidence.unreachable, mm) { return :good }
  :unseen
}

pub spec fn count_rated(evidence: Evidence, rating: Rating, end: Int) -> Int {
  claim result >= 0

  if end <= 0 { return 0 }
  count_rated(evidence, rating, end - 1)
    + if rating_at(evidence, end - 1) == rating { 1 } else { 0 }
}

pub spec fn Condition.adds_up_to(self, length_mm: Int) -> Bool {
  @good_mm + @fair_mm + @poor_mm + @severe_mm + @unseen_mm == length_mm
}

// Whether each length is the number of millimeters that have its rating.
pub spec fn Condition.follows_from(self, evidence: Evidence, length_mm: Int) -> Bool {
  @good_mm == count_rated(evidence, :good, length_mm)
    and @fair_mm == count_rated(evidence, :fair, length_mm)
    and @poor_mm == count_rated(evidence, :poor, length_mm)
    and @severe_mm == count_rated(evidence, :severe, length_mm)
    and @unseen_mm == count_rated(evidence, :unseen, length_mm)
}

// Lays the stretches down from the worst to the best. Each layer gets just the length that it adds
// to those before it.
pub fn Evidence.condition(self, length_mm: Millimeters) -> Condition {
  require @fits(length_mm)
  claim result.adds_up_to(length_mm)
  claim result.follows_from(self, length_mm)

  severe = @graded(:severe)
  with_poor = severe + @graded(:poor)
  with_fair = with_poor + @graded(:fair)
  with_unreachable = with_fair + @unreachable
  with_seen = with_unreachable + @seen
  proof layers_match_ratings(
    self, severe, with_poor, with_fair, with_unreachable, with_seen, length_mm,
  )

  severe_mm = covered_length(severe, length_mm)
  poor_or_worse_mm = covered_length(with_poor, length_mm)
  damaged_mm = covered_length(with_fair, length_mm)
  good_mm = covered_length(with_seen, length_mm) - covered_length(with_unreachable, length_mm)
  Condition {
    good_mm,
    fair_mm: damaged_mm - poor_or_worse_mm,
    poor_mm: poor_or_worse_mm - severe_mm,
    severe_mm,
    unseen_mm: length_mm - damaged_mm - good_mm,
  }
}

fn Evidence.graded(self, grade: Grade) -> List<Stretch> {
  claim every mm: Int { is_covered(result, mm) == has_damage(self, grade, mm) }

  @damage.filter(damage => damage.grade == grade).map(damage => damage.stretch)
}

proof fn layers_match_ratings(
  evidence: Evidence,
  severe: [Stretch],
  with_poor: [Stretch],
  with_fair: [Stretch],
  with_unreachable: [Stretch],
  with_seen: [Stretch],
  end: Int,
) {
  require end >= 0
  require every mm: Int {
    is_covered(severe, mm) == has_damage(evidence, :severe, mm)
      and is_covered(with_poor, mm) == (is_covered(severe, mm) or has_damage(evidence, :poor, mm))
      and is_covered(with_fair, mm)
        == (is_covered(with_poor, mm) or has_damage(evidence, :fair, mm))
      and is_covered(with_unreachable, mm)
        == (is_covered(with_fair, mm) or is_covered(evidence.unreachable, mm))
      and is_covered(with_seen, mm)
        == (is_covered(with_unreachable, mm) or is_covered(evidence.seen, mm))
  }

  claim count_rated(evidence, :severe, end) == count_covered(severe, end)
  claim count_rated(evidence, :poor, end)
    == count_covered(with_poor, end) - count_covered(severe, end)
  claim count_rated(evidence, :fair, end)
    == count_covered(with_fair, end) - count_covered(with_poor, end)
  claim count_rated(evidence, :good, end)
    == count_covered(with_seen, end) - count_covered(with_unreachable, end)
  claim count_rated(evidence, :unseen, end)
    == end - count_covered(with_fair, end) - count_rated(evidence, :good, end)

  if end > 0 {
    layers_match_ratings(
      evidence,
      severe,
      with_poor,
      with_fair,
      with_unreachable,
      with_seen,
      end - 1,
    )
  }
}

// How much of a member's length is in each condition grade.
import json { Json }
import ./stretches { count_covered, covered_length, is_covered, Millimeters, Stretch }

// A defect's grade, from best to worst. A length that was seen and has no defect is good.
pub type Grade = fair | poor | severe
pub Grade is Json

pub data Damage { stretch: Stretch, grade: Grade }
pub Damage is Json

pub data Condition {
  good_mm: Size = 0,
  fair_mm: Size = 0,
  poor_mm: Size = 0,
  severe_mm: Size = 0,
  unseen_mm: Size = 0,
}

pub Condition is Json

// What one visit learned about a member. Any of the stretches may overlap.
pub data Evidence {
  seen: List<Stretch>,
  damage: List<Damage>,
  unreachable: List<Damage>,  // the old defects that couldn't be reached, as last measured
}

pub fn Evidence.fits(self, length_mm: Int) -> Bool {
  @seen.all(stretch => stretch.to_mm <= length_mm)
    and @damage.all(damage => damage.stretch.to_mm <= length_mm)
    and @unreachable.all(damage => damage.stretch.to_mm <= length_mm)
}

pub type Rating = good | fair | poor | severe | unseen
pub Rating is Json

pub spec fn has_grade(damage: [Damage], grade: Grade, mm: Int) -> Bool {
  any it in damage {
    it.grade == grade and it.stretch.from_mm <= mm < it.stretch.to_mm
  }
}

// The rule for a single millimeter. A defect that couldn't be reached hides any better grade.
pub spec fn rating_at(evidence: Evidence, mm: Int) -> Rating {
  if has_grade(evidence.damage, :severe, mm) { return :severe }
  if has_grade(evidence.unreachable, :severe, mm) { return :unseen }
  if has_grade(evidence.damage, :poor, mm) { return :poor }
  if has_grade(evidence.unreachable, :poor, mm) { return :unseen }
  if has_grade(evidence.damage, :fair, mm) { return :fair }
  if has_grade(evidence.unreachable, :fair, mm) { return :unseen }
  if is_covered(evidence.seen, mm) { :good } else { :unseen }
}

pub spec fn count_rated(evidence: Evidence, rating: Rating, end: Int) -> Int {
  claim result >= 0

  if end <= 0 { return 0 }
  count_rated(evidence, rating, end - 1)
    + if rating_at(evidence, end - 1) == rating { 1 } else { 0 }
}

pub spec fn Condition.adds_up_to(self, length_mm: Int) -> Bool {
  @good_mm + @fair_mm + @poor_mm + @severe_mm + @unseen_mm == length_mm
}

// Whether each length is the number of millimeters that have its rating.
pub spec fn Condition.follows_from(self, evidence: Evidence, length_mm: Int) -> Bool {
  @good_mm == count_rated(evidence, :good, length_mm)
    and @fair_mm == count_rated(evidence, :fair, length_mm)
    and @poor_mm == count_rated(evidence, :poor, length_mm)
    and @severe_mm == count_rated(evidence, :severe, length_mm)
    and @unseen_mm == count_rated(evidence, :unseen, length_mm)
}

// Lays the stretches down from the worst to the best, with each grade's unreachable defects just
// after its damage. Each layer gets just the length that it adds to those before it.
pub fn Evidence.condition(self, length_mm: Millimeters) -> Condition {
  require @fits(length_mm)
  claim result.adds_up_to(length_mm)
  claim result.follows_from(self, length_mm)

  severe = graded(@damage, :severe)
  before_poor = severe + graded(@unreachable, :severe)
  with_poor = before_poor + graded(@damage, :poor)
  before_fair = with_poor + graded(@unreachable, :poor)
  with_fair = before_fair + graded(@damage, :fair)
  before_seen = with_fair + graded(@unreachable, :fair)
  with_seen = before_seen + @seen
  proof layer_has_rating(self, :severe, [], severe, length_mm)
  proof layer_has_rating(self, :poor, before_poor, with_poor, length_mm)
  proof layer_has_rating(self, :fair, before_fair, with_fair, length_mm)
  proof layer_has_rating(self, :good, before_seen, with_seen, length_mm)
  proof ratings_add_up(self, length_mm)

  severe_mm = covered_length(severe, length_mm)
  poor_mm = covered_length(with_poor, length_mm) - covered_length(before_poor, length_mm)
  fair_mm = covered_length(with_fair, length_mm) - covered_length(before_fair, length_mm)
  good_mm = covered_length(with_seen, length_mm) - covered_length(before_seen, length_mm)
  unseen_mm = length_mm - severe_mm - poor_mm - fair_mm - good_mm
  Condition { good_mm, fair_mm, poor_mm, severe_mm, unseen_mm }
}

pub fn graded(damage: [Damage], grade: Grade) -> List<Stretch> {
  claim every mm: Int { is_covered(result, mm) == has_grade(damage, grade, mm) }

  damage.filter(it => it.grade == grade).map(it => it.stretch)
}

proof fn layer_has_rating(
  evidence: Evidence,
  rating: Rating,
  before: [Stretch],
  after: [Stretch],
  end: Millimeters,
) {
  require every mm: Int { is_covered(after, mm) or not is_covered(before, mm) }
  require every mm: Int {
    (rating_at(evidence, mm) == rating) == (is_covered(after, mm) and not is_covered(before, mm))
  }

  claim count_rated(evidence, rating, end) == count_covered(after, end) - count_covered(before, end)
  claim before.size > 0 or count_covered(before, end) == 0

  if end > 0 { layer_has_rating(evidence, rating, before, after, end - 1) }
}

proof fn ratings_add_up(evidence: Evidence, end: Millimeters) {
  claim end
    == count_rated(evidence, :good, end)
      + count_rated(evidence, :fair, end)
      + count_rated(evidence, :poor, end)
      + count_rated(evidence, :severe, end)
      + count_rated(evidence, :unseen, end)

  if end > 0 { ratings_add_up(evidence, end - 1) }
}

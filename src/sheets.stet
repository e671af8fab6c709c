// An inspection, and its sheet for each member.
import server/store
import ./condition { Condition }
import ./findings { Register }
import ./layout { Member }
import ./stretches { Millimeters, Stretch }
import ./surveys { Assessment }

// A bridge's inspections are numbered from 1, and only the latest can be open.
pub data Inspection { growth_limit_mm: Millimeters, opened_at: Moment, closed_at: Moment? = none }

pub fn Inspection.is_open(self) -> Bool { @closed_at is none }

// An inspection has a sheet for every member, as it was described then. Those that the crew has to
// visit are its stops.
//
// `widened_by` has the labels of the neighbors whose growth made it a stop. A neighbor is added
// when its survey shows that growth. If none of the member is seen, its next sheet starts with this
// list.
pub type Sheet {
  pub readonly member: Member,
  pub readonly is_planned: Bool,
  pub readonly defects_due: Size,  // how many defects it was known to have
  pub readonly widened_by: List<Text> = [],
  pub readonly condition: Condition? = none,  // from the member's survey, once it has one
  pub readonly overdue: List<Stretch> = [],   // when the inspection opened, if it planned for that
}
  claim if @condition is some(it) { it.adds_up_to(@member.length_mm) }

pub Sheet is store.Row
pub Sheet is Equal

pub fn Sheet.new(
  member: Member,
  is_planned: Bool,
  register: Register,
  take overdue: List<Stretch> = [],
  take widened_by: List<Text> = [],
) -> Sheet {
  claim result.is_stop()
    == (is_planned or not register.defects.is_empty() or not widened_by.is_empty())

  Sheet { member, is_planned, defects_due: register.defects.size, widened_by, overdue }
}

pub fn Sheet.is_surveyed(self) -> Bool { @condition is not none }

pub fn Sheet.is_stop(self) -> Bool {
  @is_planned or @defects_due > 0 or not @widened_by.is_empty() or @is_surveyed()
}

// Whether it's a stop for more than the lead's choice, and so can't be dropped.
//
// An overdue member is always planned, and it's `is_planned` that makes it a stop. A drop would
// clear that and leave `overdue` as it was. So if `overdue` counted by itself, such a sheet would
// still pass for required once it was off the route, and rules.stet wouldn't notice the drop.
pub fn Sheet.is_required(self) -> Bool {
  claim if result { @is_stop() }

  @is_surveyed()
    or @defects_due > 0
    or not @widened_by.is_empty()
    or (@is_planned and not @overdue.is_empty())
}

pub fn Sheet.dropped(self) -> Sheet { Sheet { ..self, is_planned: false } }

pub fn Sheet.surveyed(self, assessment: Assessment) -> Sheet {
  proved require assessment.condition.adds_up_to(@member.length_mm)

  Sheet { ..self, condition: assessment.condition }
}

pub fn Sheet.widened(self, by: Str) -> Sheet {
  claim result.is_required() and result.widened_by.has(by)

  var labels = copy @widened_by
  labels.push_unique(by)
  Sheet { ..self, widened_by: labels }
}

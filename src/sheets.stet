// An inspection, and its sheet for each member.
import ./layout { Member }
import ./stretches { Millimeters }

// A bridge's inspections are numbered from 1, and only the latest can be open.
pub data Inspection { growth_limit_mm: Millimeters, opened_at: Moment, closed_at: Moment? = none }

pub fn Inspection.is_open(self) -> Bool { @closed_at is none }

// An inspection has a sheet for every member, as it was described then. Those that the crew has to
// visit are its stops.
pub data Sheet { member: Member, is_planned: Bool }

pub fn Sheet.is_stop(self) -> Bool { @is_planned }

// Adds up members' lengths by span, for an inspection's report and for the bridge as it stands.
part proofs/spans

import json { Json }
import ./condition { Condition }

pub data Totals { length_mm: Int, condition: Condition }
pub Totals is Json

pub spec fn Totals.adds_up(self) -> Bool { @condition.adds_up_to(@length_mm) }

// A line of a reply that has the lengths of one member, or of one span.
pub trait Line {
  span_number(self) -> Int
  lengths(self) -> Totals
}

pub spec fn Totals.is_sum_of<L: Line>(self, lines: [L]) -> Bool {
  @length_mm == lines.sum(line => line.lengths().length_mm)
    and @condition.good_mm == lines.sum(line => line.lengths().condition.good_mm)
    and @condition.fair_mm == lines.sum(line => line.lengths().condition.fair_mm)
    and @condition.poor_mm == lines.sum(line => line.lengths().condition.poor_mm)
    and @condition.severe_mm == lines.sum(line => line.lengths().condition.severe_mm)
    and @condition.unseen_mm == lines.sum(line => line.lengths().condition.unseen_mm)
}

pub fn sum_lengths<L: Line>(lines: [L]) -> Totals {
  claim result.is_sum_of(lines)
  claim if every line in lines { line.lengths().adds_up() } { result.adds_up() }

  Totals {
    length_mm: lines.sum(line => line.lengths().length_mm),
    condition: Condition {
      good_mm: lines.sum(line => line.lengths().condition.good_mm),
      fair_mm: lines.sum(line => line.lengths().condition.fair_mm),
      poor_mm: lines.sum(line => line.lengths().condition.poor_mm),
      severe_mm: lines.sum(line => line.lengths().condition.severe_mm),
      unseen_mm: lines.sum(line => line.lengths().condition.unseen_mm),
    },
  }
}

pub data SpanLines<L> { span: Int, totals: Totals, members: List<L> }

// A span is a line of the bridge's totals, as a member is of a span's.
pub SpanLines<L> is Line {
  fn span_number(self) -> Int { @span }
  fn lengths(self) -> Totals { @totals }
}

pub spec fn SpanLines.is_drawn_from<L: Line + Equal>(self, lines: [L]) -> Bool {
  @members == lines.filter(line => line.span_number() == @span) and @totals.is_sum_of(@members)
}

// The spans go by number, and each keeps its lines in the order that they were given.
pub fn group_by_span<L: Line + Copy + Equal>(lines: [L]) -> List<SpanLines<L>> {
  claim result.all_distinct(span => span.span)
  claim every line in lines { result.any(span => span.span == line.span_number()) }
  claim every span in result { span.is_drawn_from(lines) }
  claim if every line in lines { line.lengths().adds_up() } {
    every span in result { span.totals.adds_up() }
  }

  // No length is lost or counted twice.
  claim every totals: Totals {
    if totals.is_sum_of(lines) { totals.is_sum_of(result) }
  }

  groups = lines.group_by(line => line.span_number())
  var spans =
    groups.map((span, members) => SpanLines { span, totals: sum_lengths(members), members })
  spans.sort_by(span => span.span)
  prove every totals: Totals {
    if totals.is_sum_of(lines) { totals.is_sum_of(spans) }
  } by {
    spans_add_up(lines, spans, totals)
  }

  spans
}

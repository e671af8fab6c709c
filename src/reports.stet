// The route for an inspection's lengths in each grade, span by span.
part proofs/reports

import format
import json { Json }
import server/http { Request, SignedIn }
import server/verbs { Verbs }
import ./stored/access { Viewer }
import ./condition { Condition }
import ./inspections { heading, Heading }
import ./layout { MemberKind }
import ./sheets { Sheet }
import ./stored/state { database, State }

pub fn add_routes(edit router: http.Router<Text>) {
  router.read("GET /bridges/:bridge/inspections/:number/report", report)
}

data MemberLine {
  member: Text,
  kind: MemberKind,
  span: Int,
  length_mm: Int,
  is_surveyed: Bool,
  condition: Condition,
  unreachable_defects: Int,
}

data Totals { length_mm: Int, condition: Condition }
data SpanReport { span: Int, totals: Totals, members: List<MemberLine> }
data Report is Json { heading: format.Flat<Heading>, totals: Totals, spans: List<SpanReport> }

// A member that this inspection hasn't surveyed is all unseen, whatever an earlier one found. A
// rule in rules.stet says that a sheet's lengths are those of its latest survey.
spec fn MemberLine.shows(self, sheet: Sheet) -> Bool {
  @span == sheet.member.span and @length_mm == sheet.member.length_mm and match sheet.condition {
    some(surveyed) => @is_surveyed and @condition == surveyed
    none => not @is_surveyed and @condition == Condition { unseen_mm: sheet.member.length_mm }
  }
}

fn member_line(label: Str, sheet: Sheet, unreachable_defects: Int) -> MemberLine {
  claim result.length_mm == sheet.member.length_mm and result.condition.adds_up_to(result.length_mm)
  claim result.member == label and result.shows(sheet)

  MemberLine {
    member: label,
    kind: sheet.member.kind,
    span: sheet.member.span,
    length_mm: sheet.member.length_mm,
    is_surveyed: sheet.is_surveyed(),
    condition: sheet.condition else Condition { unseen_mm: sheet.member.length_mm },
    unreachable_defects,
  }
}

spec fn Totals.are_of_members(self, lines: [MemberLine]) -> Bool {
  @length_mm == lines.sum(line => line.length_mm)
    and @condition.good_mm == lines.sum(line => line.condition.good_mm)
    and @condition.fair_mm == lines.sum(line => line.condition.fair_mm)
    and @condition.poor_mm == lines.sum(line => line.condition.poor_mm)
    and @condition.severe_mm == lines.sum(line => line.condition.severe_mm)
    and @condition.unseen_mm == lines.sum(line => line.condition.unseen_mm)
}

spec fn Totals.are_of_spans(self, spans: [SpanReport]) -> Bool {
  @length_mm == spans.sum(span => span.totals.length_mm)
    and @condition.good_mm == spans.sum(span => span.totals.condition.good_mm)
    and @condition.fair_mm == spans.sum(span => span.totals.condition.fair_mm)
    and @condition.poor_mm == spans.sum(span => span.totals.condition.poor_mm)
    and @condition.severe_mm == spans.sum(span => span.totals.condition.severe_mm)
    and @condition.unseen_mm == spans.sum(span => span.totals.condition.unseen_mm)
}

fn add_up(lines: [MemberLine]) -> Totals {
  claim result.are_of_members(lines)
  claim if every line in lines { line.condition.adds_up_to(line.length_mm) } {
    result.condition.adds_up_to(result.length_mm)
  }

  Totals {
    length_mm: lines.sum(line => line.length_mm),
    condition: Condition {
      good_mm: lines.sum(line => line.condition.good_mm),
      fair_mm: lines.sum(line => line.condition.fair_mm),
      poor_mm: lines.sum(line => line.condition.poor_mm),
      severe_mm: lines.sum(line => line.condition.severe_mm),
      unseen_mm: lines.sum(line => line.condition.unseen_mm),
    },
  }
}

fn member_lines(state: State, viewer: Viewer, number: Int) -> List<MemberLine> {
  claim result.all_distinct(line => line.member)
  claim every line in result {
    viewer.sheet_row(state, number, line.member) is some(sheet)
      and line.shows(sheet)
      and line.condition.adds_up_to(line.length_mm)
  }

  claim every label: Text {
    if viewer.sheet_row(state, number, label) is not none {
      result.any(line => line.member == label)
    }
  }

  viewer.sheets(state, number).map(((label, sheet)) => {
    member_line(label, sheet, viewer.count_unreachable(state, number, label))
  })
}

spec fn SpanReport.is_drawn_from(self, lines: [MemberLine]) -> Bool {
  @members == lines.filter(line => line.span == @span) and @totals.are_of_members(@members)
}

fn group_by_span(lines: [MemberLine]) -> List<SpanReport> {
  claim result.all_distinct(span => span.span)
  claim every line in lines { result.any(span => span.span == line.span) }
  claim every span in result { span.is_drawn_from(lines) }
  claim every totals: Totals {
    if totals.are_of_members(lines) { totals.are_of_spans(result) }
  }

  by_span = lines.group_by(line => line.span)
  spans = by_span.map((span, members) => SpanReport { span, totals: add_up(members), members })
  prove every totals: Totals {
    if totals.are_of_members(lines) { totals.are_of_spans(spans) }
  } by {
    spans_add_up(lines, by_span, spans, totals)
  }

  spans
}

fn view(state: State, viewer: Viewer, number: Int) -> Report {
  claim succeeds == (viewer.inspection_row(state, number) is not none)

  // Each member is listed once, under its own span, with its sheet's lengths.
  claim if succeeds {
    every label: Text {
      if viewer.sheet_row(state, number, label) is not none {
        any span in result.spans {
          any line in span.members { line.member == label }
        }
      }
    }
  }

  claim if succeeds {
    result.spans.all_distinct(span => span.span) and every span in result.spans {
      span.members.all_distinct(line => line.member) and every line in span.members {
        line.span == span.span
          and viewer.sheet_row(state, number, line.member) is some(sheet)
          and line.shows(sheet)
      }
    }
  }

  // No length is lost or counted twice, in a span or in the bridge.
  claim if succeeds {
    result.totals.are_of_spans(result.spans)
      and result.totals.condition.adds_up_to(result.totals.length_mm)
      and every span in result.spans {
        span.totals.are_of_members(span.members)
          and span.totals.condition.adds_up_to(span.totals.length_mm)
      }
  }

  inspection = viewer.inspection(state, number)
  lines = member_lines(state, viewer, number).sorted_by(line => line.span)
  spans = group_by_span(lines)
  proof spans_hold_the_lines(lines, spans)
  Report { heading: format.Flat(heading(number, inspection)), totals: add_up(lines), spans }
}

fn report(caller: SignedIn<Text>, request: Request, bridge: Str, number: Int) -> Report {
  database.read(request, state => view(state, access.viewer_for(state, caller, bridge), number))
}

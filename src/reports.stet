// The route for an inspection's lengths in each grade, span by span.
import format
import json { Json }
import server/http { Request, SignedIn }
import server/verbs { Verbs }
import ./stored/access { Viewer }
import ./condition { Condition }
import ./inspections { heading, Heading }
import ./layout { MemberKind }
import ./sheets { Sheet }
import ./spans { group_by_span, Line, SpanLines, sum_lengths, Totals }
import ./stored/state { database, State }

pub fn add_routes(edit router: http.Router<Text>) {
  router.read("GET /bridges/:bridge/inspections/:number/report", report)
}

data ReportLine {
  member: Text,
  kind: MemberKind,
  span: Int,
  length_mm: Int,
  is_surveyed: Bool,
  condition: Condition,
  unreachable_defects: Int,
}

ReportLine is Line {
  fn span_number(self) -> Int { @span }
  fn lengths(self) -> Totals {
    // The sums and their claims both call this, so only this claim would notice a mistake in it.
    claim result.length_mm == @length_mm and result.condition == @condition

    Totals { length_mm: @length_mm, condition: @condition }
  }
}

data Report is Json {
  heading: format.Flat<Heading>,
  totals: Totals,
  spans: List<SpanLines<ReportLine>>,
}

// A member that this inspection hasn't surveyed is all unseen, whatever an earlier one found. A
// rule in rules.stet says that a sheet's lengths are those of its latest survey.
spec fn ReportLine.shows(self, sheet: Sheet) -> Bool {
  @span == sheet.member.span and @length_mm == sheet.member.length_mm and match sheet.condition {
    some(surveyed) => @is_surveyed and @condition == surveyed
    none => not @is_surveyed and @condition == Condition { unseen_mm: sheet.member.length_mm }
  }
}

fn member_line(label: Str, sheet: Sheet, unreachable_defects: Int) -> ReportLine {
  claim result.length_mm == sheet.member.length_mm and result.condition.adds_up_to(result.length_mm)
  claim result.member == label and result.shows(sheet)

  ReportLine {
    member: label,
    kind: sheet.member.kind,
    span: sheet.member.span,
    length_mm: sheet.member.length_mm,
    is_surveyed: sheet.is_surveyed(),
    condition: sheet.condition else Condition { unseen_mm: sheet.member.length_mm },
    unreachable_defects,
  }
}

fn member_lines(state: State, viewer: Viewer, number: Int) -> List<ReportLine> {
  claim result.all_distinct(line => line.member)
  claim every line in result {
    viewer.sheet_row(state, number, line.member) is some(sheet)
      and line.shows(sheet)
      and line.condition.adds_up_to(line.length_mm)
  }

  claim every label: Text {
    if viewer.sheet_row(state, number, label) is not none {
      result.any(line => line.member == label)
    }
  }

  viewer.sheets(state, number).map(((label, sheet)) => {
    member_line(label, sheet, viewer.count_unreachable(state, number, label))
  })
}

fn view(state: State, viewer: Viewer, number: Int) -> Report {
  claim succeeds == (viewer.inspection_row(state, number) is not none)

  // Each member is listed once, under its own span, with its sheet's lengths.
  claim if succeeds {
    every label: Text {
      if viewer.sheet_row(state, number, label) is not none {
        any span in result.spans {
          any line in span.members { line.member == label }
        }
      }
    }
  }

  claim if succeeds {
    result.spans.all_distinct(span => span.span) and every span in result.spans {
      span.members.all_distinct(line => line.member) and every line in span.members {
        line.span == span.span
          and viewer.sheet_row(state, number, line.member) is some(sheet)
          and line.shows(sheet)
      }
    }
  }

  // No length is lost or counted twice, in a span or in the bridge.
  claim if succeeds {
    result.totals.is_sum_of(result.spans)
      and result.totals.adds_up()
      and every span in result.spans {
        span.totals.is_sum_of(span.members) and span.totals.adds_up()
      }
  }

  inspection = viewer.inspection(state, number)
  lines = member_lines(state, viewer, number)
  Report {
    heading: format.Flat(heading(number, inspection)),
    totals: sum_lengths(lines),
    spans: group_by_span(lines),
  }
}

fn report(caller: SignedIn<Text>, request: Request, bridge: Str, number: Int) -> Report {
  database.read(request, state => view(state, access.viewer_for(state, caller, bridge), number))
}

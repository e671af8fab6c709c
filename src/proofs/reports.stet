// Lemmas for the proof that grouping members by span loses none, and repeats none.
part of reports

proof fn spans_add_up(
  lines: [MemberLine],
  groups: Map<Int, List<MemberLine>>,
  spans: [SpanReport],
  totals: Totals,
) {
  require every line in lines { groups.has(line.span) }
  require every span, group in groups { identical(group, lines.filter(line => line.span == span)) }
  require spans.size == groups.size
  require every at, group in groups.entry_list() { spans[at].totals.are_of_members(group.value) }
  require totals.are_of_members(lines)
  claim totals.are_of_spans(spans)

  sum_by_groups(lines, line => line.span, groups, line => line.length_mm)
  sum_by_groups(lines, line => line.span, groups, line => line.condition.good_mm)
  sum_by_groups(lines, line => line.span, groups, line => line.condition.fair_mm)
  sum_by_groups(lines, line => line.span, groups, line => line.condition.poor_mm)
  sum_by_groups(lines, line => line.span, groups, line => line.condition.severe_mm)
  sum_by_groups(lines, line => line.span, groups, line => line.condition.unseen_mm)
}

proof fn spans_hold_the_lines(lines: [MemberLine], spans: [SpanReport]) {
  require lines.all_distinct(line => line.member)
  require every line in lines { line.condition.adds_up_to(line.length_mm) }
  require every line in lines { spans.any(span => span.span == line.span) }
  require every span in spans { span.is_drawn_from(lines) }
  claim every line in lines {
    any span in spans { span.members.has(line) }
  }

  claim every span in spans {
    every line in span.members { line.span == span.span and lines.has(line) }
  }

  claim every span in spans { span.members.all_distinct(line => line.member) }
  claim every span in spans { span.totals.condition.adds_up_to(span.totals.length_mm) } by {
    totals_add_up(span.members, span.totals)
  }
}

proof fn totals_add_up(lines: [MemberLine], totals: Totals) {
  require every line in lines { line.condition.adds_up_to(line.length_mm) }
  require totals.are_of_members(lines)
  claim totals.condition.adds_up_to(totals.length_mm)
}

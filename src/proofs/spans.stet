// A lemma for the proof that grouping members by span loses no length, and repeats none.
part of spans

proof fn spans_add_up<L: Line>(
  lines: [L],
  groups: Map<Int, List<L>>,
  spans: [SpanLines<L>],
  totals: Totals,
) {
  require every line in lines { groups.has(line.span_number()) }
  require every span, group in groups {
    identical(group, lines.filter(line => line.span_number() == span))
  }

  require spans.size == groups.size
  require every at, group in groups.entry_list() { spans[at].totals.is_sum_of(group.value) }
  require totals.is_sum_of(lines)
  claim totals.is_sum_of(spans)

  sum_by_groups(lines, it => it.span_number(), groups, it => it.lengths().length_mm)
  sum_by_groups(lines, it => it.span_number(), groups, it => it.lengths().condition.good_mm)
  sum_by_groups(lines, it => it.span_number(), groups, it => it.lengths().condition.fair_mm)
  sum_by_groups(lines, it => it.span_number(), groups, it => it.lengths().condition.poor_mm)
  sum_by_groups(lines, it => it.span_number(), groups, it => it.lengths().condition.severe_mm)
  sum_by_groups(lines, it => it.span_number(), groups, it => it.lengths().condition.unseen_mm)
}

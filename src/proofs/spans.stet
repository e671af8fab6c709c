// Lemmas for the proof that grouping members by span loses no length, and repeats none.
part of spans

proof fn spans_add_up<L: Line + Equal>(lines: [L], spans: [SpanLines<L>], totals: Totals) {
  require spans.all_distinct(span => span.span)
  require every line in lines { spans.any(span => span.span == line.span_number()) }
  require every span in spans {
    span.totals.is_sum_of(lines.filter(line => line.span_number() == span.span))
  }

  require totals.is_sum_of(lines)
  claim totals.is_sum_of(spans)

  length_adds_up(lines, spans, it => it.length_mm)
  length_adds_up(lines, spans, it => it.condition.good_mm)
  length_adds_up(lines, spans, it => it.condition.fair_mm)
  length_adds_up(lines, spans, it => it.condition.poor_mm)
  length_adds_up(lines, spans, it => it.condition.severe_mm)
  length_adds_up(lines, spans, it => it.condition.unseen_mm)
}

// The same, for any one of the six lengths. Take a table with a row for each span and a column for
// each line, whose length is in its own span's row. The rows add up to what the columns do.
proof fn length_adds_up<L: Line>(lines: [L], spans: [SpanLines<L>], pick: fn(Totals) -> Int) {
  require spans.all_distinct(span => span.span)
  require every line in lines { spans.any(span => span.span == line.span_number()) }
  require every span in spans {
    pick(span.totals)
      == lines.filter(line => line.span_number() == span.span).sum(line => pick(line.lengths()))
  }

  claim spans.sum(span => pick(span.lengths())) == lines.sum(line => pick(line.lengths()))

  // A row adds up to its span's total.
  prove every span in spans {
    pick(span.totals)
      == lines.sum(line => share(span.span, line.span_number(), pick(line.lengths())))
  } by {
    filter_sum(lines, line => line.span_number() == span.span, line => pick(line.lengths()))
  }

  // A column adds up to its line's length.
  prove every line in lines {
    pick(line.lengths())
      == spans.sum(span => share(span.span, line.span_number(), pick(line.lengths())))
  } by {
    one_span_has_it(spans, line.span_number(), pick(line.lengths()))
  }

  sum_by_rows_or_columns(
    spans,
    lines,
    (span, line) => share(span.span, line.span_number(), pick(line.lengths())),
    span => pick(span.lengths()),
    line => pick(line.lengths()),
  )
}

spec fn share(span: Int, own_span: Int, length_mm: Int) -> Int {
  if own_span == span { length_mm } else { 0 }
}

proof fn one_span_has_it<L>(spans: [SpanLines<L>], own_span: Int, length_mm: Int) {
  require spans.all_distinct(span => span.span)
  claim spans.sum(span => share(span.span, own_span, length_mm))
    == if spans.any(span => span.span == own_span) { length_mm } else { 0 }

  if spans.size > 0 {
    one_span_has_it(spans[..spans.size - 1], own_span, length_mm)
  }
}

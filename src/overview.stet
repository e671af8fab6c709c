// The routes that show a bridge as it stands, from all of its closed inspections.
import format
import json { Json }
import server/http { Request, SignedIn }
import server/verbs { Verbs }
import ./stored/access { Viewer }
import ./layout { Label, Member, MemberKind }
import ./lookback
import ./spans { group_by_span, Line, sum_lengths, Totals }
import ./standing { Since, Standing, Strip, StandingTotals }
import ./stretches { Stretch }
import ./stored/state { database, State }
import ./stored/visits

pub fn add_routes(edit router: http.Router<Text>) {
  router.read("GET /bridges/:bridge/condition", show_bridge)
  router.read("GET /bridges/:bridge/condition/:label", show_member)
}

data StandingLine { member: Text, kind: MemberKind, span: Int, totals: format.Flat<StandingTotals> }
data SpanView { span: Int, totals: StandingTotals, members: List<StandingLine> }
data BridgeView is Json { as_of: Int, totals: StandingTotals, spans: List<SpanView> }

StandingLine is Line {
  fn span_number(self) -> Int { @span }
  fn lengths(self) -> Totals {
    // The sums and their claims both call this, so only this claim would notice a mistake in it.
    claim result.length_mm == @totals.value.length_mm
      and result.condition == @totals.value.condition

    Totals { length_mm: @totals.value.length_mm, condition: @totals.value.condition }
  }
}

// Whether the line is for one of today's members, and counts each of its millimeters as it stands.
spec fn StandingLine.is_right(self, state: State, viewer: Viewer, as_of: Int, since: Int) -> Bool {
  member = viewer.member_row(state, @member) else return false
  @span == member.span and @totals.value.length_mm == member.length_mm and any strip: Strip {
    strip.length_mm == member.length_mm
      and lookback.shows(strip, state, viewer, @member, as_of)
      and @totals.value.counts(strip, since)
  }
}

fn member_line(
  state: State,
  viewer: Viewer,
  label: Str,
  member: Member,
  as_of: Size,
  since: Since,
) -> StandingLine {
  proved require viewer.member_row(state, label) == member
  claim result.member == label and result.is_right(state, viewer, as_of, since)
  claim result.lengths().adds_up()

  totals = lookback.strip_of(state, viewer, label, member, as_of).totals(since)
  StandingLine { member: label, kind: member.kind, span: member.span, totals: format.Flat(totals) }
}

// One line for each member, in the order of their labels.
fn member_lines(state: State, viewer: Viewer, as_of: Size, since: Since) -> List<StandingLine> {
  claim result.all_distinct(line => line.member)
  claim every line in result {
    line.is_right(state, viewer, as_of, since) and line.lengths().adds_up()
  }

  claim every label: Text {
    if viewer.member_row(state, label) is not none { result.any(line => line.member == label) }
  }

  viewer.all_members(state)
    .map(((label, member)) => member_line(state, viewer, label, member, as_of, since))
}

// Whether these are the sums of the lines' lengths and of what's overdue, and they add up.
spec fn are_totals_of(totals: StandingTotals, lines: [StandingLine]) -> Bool {
  lengths = Totals { length_mm: totals.length_mm, condition: totals.condition }
  lengths.is_sum_of(lines)
    and lengths.adds_up()
    and totals.overdue_mm == lines.sum(line => line.totals.value.overdue_mm)
}

fn with_overdue(lengths: Totals, lines: [StandingLine]) -> StandingTotals {
  overdue_mm = lines.sum(line => line.totals.value.overdue_mm)
  StandingTotals { length_mm: lengths.length_mm, condition: lengths.condition, overdue_mm }
}

// Each line is under its own span, and the totals are those of a span's lines, and of them all.
fn sum_up(lines: [StandingLine], as_of: Int) -> BridgeView {
  proved require every line in lines { line.lengths().adds_up() }
  claim result.as_of == as_of and are_totals_of(result.totals, lines)
  claim result.spans.all_distinct(span => span.span)
  claim every line in lines { result.spans.any(span => span.span == line.span) }
  claim every span in result.spans {
    span.members == lines.filter(line => line.span == span.span)
      and are_totals_of(span.totals, span.members)
  }

  by_span = group_by_span(lines).map(it => SpanView {
    span: it.span,
    totals: with_overdue(it.totals, it.members),
    members: it.members,
  })

  BridgeView { as_of, totals: with_overdue(sum_lengths(lines), lines), spans: by_span }
}

data Cutoff is http.Query { since: Since = 1 }

fn show_bridge(
  caller: SignedIn<Text>,
  request: Request,
  bridge: Str,
  cutoff: Cutoff,
) -> BridgeView {
  database.read(request, state => {
    viewer = access.viewer_for(state, caller, bridge)
    as_of = visits.latest_closed(state, viewer)
    sum_up(member_lines(state, viewer, as_of, cutoff.since), as_of)
  })
}

data StretchView { stretch: format.Flat<Stretch>, standing: format.Flat<Standing> }
data MemberView is Json { stretches: List<StretchView> }

fn member_view(state: State, viewer: Viewer, label: Str) -> MemberView {
  member = viewer.member(state, label)
  as_of = visits.latest_closed(state, viewer)
  strip = lookback.strip_of(state, viewer, label, member, as_of)
  MemberView {
    stretches: strip.segments.map(segment => StretchView {
      stretch: format.Flat(segment.stretch),
      standing: format.Flat(segment.standing),
    }),
  }
}

fn show_member(caller: SignedIn<Text>, request: Request, bridge: Str, label: Label) -> MemberView {
  database.read(
    request,
    state => member_view(state, access.viewer_for(state, caller, bridge), label),
  )
}

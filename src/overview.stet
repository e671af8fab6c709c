// The routes that show a bridge as it stands, from all of its closed inspections.
import format
import json { Json }
import server/http { Request, SignedIn }
import server/verbs { Verbs }
import ./stored/access { Viewer }
import ./condition { Condition }
import ./layout { Label, Member, MemberKind }
import ./lookback
import ./standing { Since, Standing, Strip, Totals }
import ./stretches { Stretch }
import ./stored/state { database, State }
import ./stored/visits

pub fn add_routes(edit router: http.Router<Text>) {
  router.read("GET /bridges/:bridge/condition", show_bridge)
  router.read("GET /bridges/:bridge/condition/:label", show_member)
}

data MemberLine { member: Text, kind: MemberKind, span: Int, lengths: format.Flat<Totals> }
data SpanView { span: Int, totals: Totals, members: List<MemberLine> }
data BridgeView is Json { as_of: Int, totals: Totals, spans: List<SpanView> }

spec fn adds_up(totals: Totals) -> Bool { totals.condition.adds_up_to(totals.length_mm) }

// Whether the line is for one of today's members, and counts each of its millimeters as it stands.
spec fn MemberLine.is_right(self, state: State, viewer: Viewer, as_of: Int, since: Int) -> Bool {
  member = viewer.member_row(state, @member) else return false
  @span == member.span and @lengths.value.length_mm == member.length_mm and any strip: Strip {
    strip.length_mm == member.length_mm
      and lookback.shows(strip, state, viewer, @member, as_of)
      and @lengths.value.counts(strip, since)
  }
}

fn member_line(
  state: State,
  viewer: Viewer,
  label: Str,
  member: Member,
  as_of: Size,
  since: Since,
) -> MemberLine {
  proved require viewer.member_row(state, label) == member
  claim result.member == label and result.is_right(state, viewer, as_of, since)
  claim adds_up(result.lengths.value)

  totals = lookback.strip_of(state, viewer, label, member, as_of).totals(since)
  MemberLine { member: label, kind: member.kind, span: member.span, lengths: format.Flat(totals) }
}

spec fn is_sum_of(totals: Totals, lines: [MemberLine]) -> Bool {
  totals.length_mm == lines.sum(line => line.lengths.value.length_mm)
    and totals.condition.good_mm == lines.sum(line => line.lengths.value.condition.good_mm)
    and totals.condition.fair_mm == lines.sum(line => line.lengths.value.condition.fair_mm)
    and totals.condition.poor_mm == lines.sum(line => line.lengths.value.condition.poor_mm)
    and totals.condition.severe_mm == lines.sum(line => line.lengths.value.condition.severe_mm)
    and totals.condition.unseen_mm == lines.sum(line => line.lengths.value.condition.unseen_mm)
    and totals.overdue_mm == lines.sum(line => line.lengths.value.overdue_mm)
}

fn add_up(lines: [MemberLine]) -> Totals {
  claim is_sum_of(result, lines)
  claim if every line in lines { adds_up(line.lengths.value) } { adds_up(result) }

  parts = lines.map(line => line.lengths.value)
  Totals {
    length_mm: parts.sum(part => part.length_mm),
    condition: Condition {
      good_mm: parts.sum(part => part.condition.good_mm),
      fair_mm: parts.sum(part => part.condition.fair_mm),
      poor_mm: parts.sum(part => part.condition.poor_mm),
      severe_mm: parts.sum(part => part.condition.severe_mm),
      unseen_mm: parts.sum(part => part.condition.unseen_mm),
    },
    overdue_mm: parts.sum(part => part.overdue_mm),
  }
}

// One line for each member, by span and then by label.
fn member_lines(state: State, viewer: Viewer, as_of: Size, since: Since) -> List<MemberLine> {
  claim result.all_distinct(line => line.member)
  claim every line in result {
    line.is_right(state, viewer, as_of, since) and adds_up(line.lengths.value)
  }

  claim every label: Text {
    if viewer.member_row(state, label) is not none { result.any(line => line.member == label) }
  }

  lines = viewer.all_members(state)
    .map(((label, member)) => { member_line(state, viewer, label, member, as_of, since) })

  lines.sorted_by(line => line.span)
}

// Each line is under its own span, and the totals are those of a span's lines, and of them all.
fn sum_up(lines: [MemberLine], as_of: Int) -> BridgeView {
  proved require every line in lines { adds_up(line.lengths.value) }
  claim result.as_of == as_of and is_sum_of(result.totals, lines) and adds_up(result.totals)
  claim result.spans.all_distinct(span => span.span)
  claim every line in lines { result.spans.any(span => span.span == line.span) }
  claim every span in result.spans {
    span.members == lines.filter(line => line.span == span.span)
      and is_sum_of(span.totals, span.members)
      and adds_up(span.totals)
  }

  by_span = lines.group_by(line => line.span)
  spans = by_span.map((span, members) => SpanView { span, totals: add_up(members), members })
  BridgeView { as_of, totals: add_up(lines), spans }
}

data Cutoff is http.Query { since: Since = 1 }

fn show_bridge(
  caller: SignedIn<Text>,
  request: Request,
  bridge: Str,
  cutoff: Cutoff,
) -> BridgeView {
  database.read(request, state => {
    viewer = access.viewer_for(state, caller, bridge)
    as_of = visits.latest_closed(state, viewer)
    sum_up(member_lines(state, viewer, as_of, cutoff.since), as_of)
  })
}

data StretchView { stretch: format.Flat<Stretch>, standing: format.Flat<Standing> }
data MemberView is Json { stretches: List<StretchView> }

fn member_view(state: State, viewer: Viewer, label: Str) -> MemberView {
  member = viewer.member(state, label)
  as_of = visits.latest_closed(state, viewer)
  strip = lookback.strip_of(state, viewer, label, member, as_of)
  MemberView {
    stretches: strip.segments.map(segment => StretchView {
      stretch: format.Flat(segment.stretch),
      standing: format.Flat(segment.standing),
    }),
  }
}

fn show_member(caller: SignedIn<Text>, request: Request, bridge: Str, label: Label) -> MemberView {
  database.read(
    request,
    state => member_view(state, access.viewer_for(state, caller, bridge), label),
  )
}

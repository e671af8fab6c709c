// The route for an inspection's lengths in each grade, span by span.
import format
import json { Json }
import server/http { Request, SignedIn }
import server/verbs { Verbs }
import ./access
import ./condition { Condition }
import ./inspections { heading, Heading }
import ./layout { MemberKind }
import ./sheets { Sheet }
import ./state { database }

pub fn add_routes(edit router: http.Router<Text>) {
  router.read("GET /bridges/:bridge/inspections/:number/report", report)
}

data MemberLine {
  member: Text,
  kind: MemberKind,
  span: Int,
  length_mm: Int,
  is_surveyed: Bool,
  condition: Condition,
  unreachable_defects: Int,
}

data Totals { length_mm: Int, condition: Condition }
data SpanReport { span: Int, totals: Totals, members: List<MemberLine> }
data Report is Json { heading: format.Flat<Heading>, totals: Totals, spans: List<SpanReport> }

// A member that this inspection hasn't surveyed is all unseen, whatever an earlier one found.
fn member_line(label: Str, sheet: Sheet, unreachable_defects: Int) -> MemberLine {
  claim result.length_mm == sheet.member.length_mm and result.condition.adds_up_to(result.length_mm)

  MemberLine {
    member: label,
    kind: sheet.member.kind,
    span: sheet.member.span,
    length_mm: sheet.member.length_mm,
    is_surveyed: sheet.is_surveyed(),
    condition: sheet.condition else Condition { unseen_mm: sheet.member.length_mm },
    unreachable_defects,
  }
}

fn add_up(lines: [MemberLine]) -> Totals {
  Totals {
    length_mm: lines.sum(line => line.length_mm),
    condition: Condition {
      good_mm: lines.sum(line => line.condition.good_mm),
      fair_mm: lines.sum(line => line.condition.fair_mm),
      poor_mm: lines.sum(line => line.condition.poor_mm),
      severe_mm: lines.sum(line => line.condition.severe_mm),
      unseen_mm: lines.sum(line => line.condition.unseen_mm),
    },
  }
}

fn report(caller: SignedIn<Text>, request: Request, bridge: Str, number: Int) -> Report {
  database.read(request, state => {
    viewer = access.viewer_for(state, caller, bridge)
    inspection = viewer.inspection(state, number)
    lines = viewer.sheets(state, number).map(((label, sheet)) => {
      unreachable_defects = state.surveys.read((bridge, label, number), stored => {
        viewer.open(stored).observations.findings.unreachable.size
      })

      member_line(label, sheet, unreachable_defects else 0)
    })

    by_span = lines.sorted_by(line => line.span).group_by(line => line.span)
    Report {
      heading: format.Flat(heading(number, inspection)),
      totals: add_up(lines),
      spans: by_span.map((span, members) => SpanReport { span, totals: add_up(members), members }),
    }
  })
}

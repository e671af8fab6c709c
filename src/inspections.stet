// The routes that open and close an inspection, and show the crew where to go.
import error
import format
import json { Json }
import server/http { Created, Reply, Request, Response, SignedIn }
import server/verbs { Verbs }
import ./stored/access { Viewer }
import ./api { check_room, Paging }
import ./layout { Access, Label, MemberKind }
import ./stored/planning { Plan }
import ./sheets { Inspection, Sheet }
import ./standing { Since }
import ./stored/state { database, State }
import ./stored/visits

const max_inspections = 10_000

pub fn add_routes(edit router: http.Router<Text>) {
  // A plan may name every member, or have to read every survey to find what's overdue. Each
  // stop may also carry 200 labels over, and no plan can leave those out.
  router.with(http.Options { max_body: 1 << 19, cpu: 10s, memory: 1 << 30 }, group => {
    group.write("POST /bridges/:bridge/inspections", open)
  })

  router.read("GET /bridges/:bridge/inspections", list)
  router.read("GET /bridges/:bridge/inspections/:number", show)
  router.write("DELETE /bridges/:bridge/inspections/:number", cancel)
  router.write("POST /bridges/:bridge/inspections/:number/close", close)
}

type Status = open | closed

pub data Heading {
  inspection: Int,
  status: Status,
  growth_limit_mm: Int,
  opened_at: Moment,
  closed_at: Moment?,
}

pub Heading is Json

pub fn heading(number: Int, inspection: Inspection) -> Heading {
  Inspection { growth_limit_mm, opened_at, closed_at } = inspection
  status: Status = if inspection.is_open() { :open } else { :closed }
  Heading { inspection: number, status, growth_limit_mm, opened_at, closed_at }
}

pub data StopLine {
  member: Text,
  kind: MemberKind,
  span: Int,
  length_mm: Int,
  is_planned: Bool,
  defects_due: Int,
  widened_by: List<Text>,
  is_surveyed: Bool,
}

pub StopLine is Json

pub fn stop_line(label: Str, sheet: Sheet) -> StopLine {
  StopLine {
    member: label,
    kind: sheet.member.kind,
    span: sheet.member.span,
    length_mm: sheet.member.length_mm,
    is_planned: sheet.is_planned,
    defects_due: sheet.defects_due,
    widened_by: sheet.widened_by,
    is_surveyed: sheet.is_surveyed(),
  }
}

data Leg { access: Access, stops: List<StopLine> }
data RouteView is Json { heading: format.Flat<Heading>, route: List<Leg> }

// Whether it has just the stops that are reached its way.
spec fn Leg.is_drawn_from(self, stops: [(Text, Sheet)]) -> Bool {
  (every (label, sheet) in stops {
    sheet.member.access != @access or any line in @stops { line.member == label }
  })
    and (every line in @stops {
      any (label, sheet) in stops { line.member == label and sheet.member.access == @access }
    })
}

fn leg_by(way_in: Access, stops: [(Text, Sheet)]) -> Leg {
  claim result.access == way_in and result.is_drawn_from(stops)

  reached = stops.filter(((_, sheet)) => sheet.member.access == way_in)
  lines = reached.map(((label, sheet)) => stop_line(label, sheet))
  Leg { access: way_in, stops: lines.sorted_by(line => line.span) }
}

// Groups the stops by access, so that a boat or a lift is only needed once. Each group goes span by
// span.
fn route_view(state: State, viewer: Viewer, number: Int) -> RouteView {
  claim succeeds == (viewer.inspection_row(state, number) is not none)

  // The crew is shown every stop, and nothing else, under the way that it's reached.
  claim if succeeds {
    every label: Text {
      if viewer.sheet_row(state, number, label) is some(sheet) and sheet.is_stop() {
        any leg in result.route {
          any line in leg.stops { line.member == label }
        }
      }
    }
  }

  claim if succeeds {
    result.route.all_distinct(leg => leg.access) and every leg in result.route {
      every line in leg.stops {
        viewer.sheet_row(state, number, line.member) is some(sheet)
          and sheet.is_stop()
          and sheet.member.access == leg.access
      }
    }
  }

  inspection = viewer.inspection(state, number)
  stops = viewer.sheets(state, number).filter(((_, sheet)) => sheet.is_stop())
  legs = Access.all.map(way_in => leg_by(way_in, stops))
  prove every way_in: Access {
    any leg in legs { leg.access == way_in and leg.is_drawn_from(stops) }
  }

  route = legs.filter(leg => not leg.stops.is_empty())
  prove every leg in route { leg.is_drawn_from(stops) }
  prove every stop in stops {
    any leg in route {
      any line in leg.stops { line.member == stop.0 }
    }
  }

  RouteView { heading: format.Flat(heading(number, inspection)), route }
}

// `overdue_since` tells a null from a missing field, so that a null can be refused.
data PlanForm is Json { members: List<Label>?, overdue_since: Since?? }

fn open(caller: SignedIn<Text>, request: Request, bridge: Str, form: PlanForm) -> Response {
  overdue_since =
    form.overdue_since.map(it => error.check_field("overdue_since", it, "can't be null"))
  access.write(request, caller, bridge, (state, tx) => {
    lead = access.lead_for(state, tx, bridge)
    check_room(visits.latest_number(state, lead), max_inspections, "inspections of a bridge")
    if form.members?.find_where(label => not lead.has_member(state, label)) is some(at) {
      fail error.new(422, "members[{at}] isn't a member of this bridge", code: "unknown_member")
    }

    plan = Plan { members: form.members.map(labels => Set<Text>.of(labels)), overdue_since }

    number = visits.begin(edit state, lead, plan, tx.now)
    Created(route_view(state, lead, number)).respond()
  })
}

data InspectionList is Json { inspections: List<Heading>, next: Text? }

fn list(caller: SignedIn<Text>, request: Request, bridge: Str, paging: Paging) -> InspectionList {
  database.read(request, state => {
    page = access.viewer_for(state, caller, bridge).inspections(state, paging)
    headings = page.items.map(((number, inspection)) => heading(number, inspection))
    InspectionList { inspections: headings, next: page.next }
  })
}

fn show(caller: SignedIn<Text>, request: Request, bridge: Str, number: Int) -> RouteView {
  database.read(
    request,
    state => route_view(state, access.viewer_for(state, caller, bridge), number),
  )
}

fn cancel(caller: SignedIn<Text>, request: Request, bridge: Str, number: Int) -> Response {
  access.write(request, caller, bridge, (state, tx) => {
    visits.cancel(edit state, access.lead_for(state, tx, bridge), number)
    http.empty(204)
  })
}

fn close(caller: SignedIn<Text>, request: Request, bridge: Str, number: Int) -> Response {
  access.write(request, caller, bridge, (state, tx) => {
    lead = access.lead_for(state, tx, bridge)
    visits.close(edit state, lead, number, tx.now)
    http.json_of(200, heading(number, lead.inspection(state, number)))
  })
}

// The routes that show a bridge as it stands, from all of its closed inspections.
import format
import json { Json }
import server/http { Request, SignedIn }
import server/verbs { Verbs }
import ./stored/access { Viewer }
import ./layout { Label }
import ./lookback
import ./standing { Standing }
import ./stretches { Stretch }
import ./stored/state { database, State }
import ./stored/visits

pub fn add_routes(edit router: http.Router<Text>) {
  router.read("GET /bridges/:bridge/condition/:label", show_member)
}

data StretchView { stretch: format.Flat<Stretch>, standing: format.Flat<Standing> }
data MemberView is Json { stretches: List<StretchView> }

fn member_view(state: State, viewer: Viewer, label: Str) -> MemberView {
  member = viewer.member(state, label)
  as_of = visits.latest_closed(state, viewer)
  strip = lookback.strip_of(state, viewer, label, member.length_mm, as_of)
  MemberView {
    stretches: strip.runs.map(run => StretchView {
      stretch: format.Flat(run.stretch),
      standing: format.Flat(run.standing),
    }),
  }
}

fn show_member(caller: SignedIn<Text>, request: Request, bridge: Str, label: Label) -> MemberView {
  database.read(
    request,
    state => member_view(state, access.viewer_for(state, caller, bridge), label),
  )
}

// The route for what has happened to a bridge's defects, member by member and oldest visit first.
import error
import json { Json }
import server/http { Request, SignedIn }
import server/verbs { Verbs }
import ./stored/access
import ./api { PageSize, Paging }
import ./events { Change, Event }
import ./layout { Label }
import ./stored/state { database }
import ./stretches { Millimeters }
import ./surveys { Assessment }

pub fn add_routes(edit router: http.Router<Text>) {
  router.read("GET /bridges/:bridge/history", list)
}

data Search is http.Query {
  member: Label?,
  defect: Int?,
  change: List<Change> = [],
  from: Text = "",
  limit: PageSize = 50,
}

fn Search.matches(self, event: Event) -> Bool {
  has_change = @change.has(event.change) or (@change.has(:grew) and event.growth_mm > 0)
  (@defect is none or @defect == event.defect) and (@change.is_empty() or has_change)
}

fn Search.events_in(self, assessment: Assessment) -> List<Event> {
  // Whoever asks what grew is shown any growth that could widen an inspection.
  claim if @defect is none and @change.has(:grew) {
    every limit_mm: Millimeters {
      result.any(event => event.growth_mm > limit_mm) == assessment.has_growth_beyond(limit_mm)
    }
  }

  assessment.events.filter(event => @matches(event))
}

data Visit { member: Text, inspection: Int, recorded_at: Moment, events: List<Event> }
data History is Json { history: List<Visit>, next: Text? }

// An open inspection is left out, since its surveys may still be corrected.
fn list(caller: SignedIn<Text>, request: Request, bridge: Str, search: Search) -> History {
  if search.defect is not none and search.member is none {
    fail error.bad_request("each member numbers its own defects, so name the member too")
  }

  database.read(request, state => {
    viewer = access.viewer_for(state, caller, bridge)
    paging = Paging { from: search.from, limit: search.limit }
    page = viewer.surveys(state, search.member, paging, (member, inspection, survey) => {
      if viewer.inspection(state, inspection).is_open() { return none }
      matching = search.events_in(survey.assessment)
      if matching.is_empty() { return none }
      Visit { member, inspection, recorded_at: survey.recorded_at, events: matching }
    })

    History { history: page.items, next: page.next }
  })
}

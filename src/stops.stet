// The routes for one stop, which the crew surveys or a lead drops.
import format
import json { Json }
import server/http { Request, Response, SignedIn }
import server/verbs { Verbs }
import ./stored/access { Viewer }
import ./condition { Condition }
import ./defects { Defect }
import ./events { Event }
import ./findings { Findings, Measurement, NewDefect }
import ./inspections { stop_line, StopLine }
import ./layout { Access, Label }
import ./stored/state { database, State }
import ./stretches { Stretch }
import ./surveys { max_defects, Observations, Survey }
import ./stored/visits

pub fn add_routes(edit router: http.Router<Text>) {
  router.read("GET /bridges/:bridge/inspections/:number/stops/:label", show)
  router.with(http.Options { max_body: 1 << 19 }, group => {
    group.write("PUT /bridges/:bridge/inspections/:number/stops/:label", record)
  })

  router.write("DELETE /bridges/:bridge/inspections/:number/stops/:label", drop)
}

const max_seen_stretches = 500

type SeenStretches = List<Stretch> where it.size <= max_seen_stretches
type Measurements = List<Measurement> where it.size <= max_defects
type NewDefects = List<NewDefect> where it.size <= max_defects
type Numbers = List<Int> where it.size <= max_defects
type Note = Text where it.char_count() <= 2_000

// `seen` has no default, so that nothing is called good or unseen by accident. `revision` is that
// of the survey which this one corrects.
data SurveyForm is Json {
  seen: SeenStretches,
  measured: Measurements = [],
  repaired: Numbers = [],
  unreachable: Numbers = [],
  found: NewDefects = [],
  note: Note = "",
  revision: Int = 0,
}

data SurveyView is Json {
  revision: Int,
  inspector: Text,
  recorded_at: Moment,
  seen: List<Stretch>,
  findings: format.Flat<Findings>,
  note: Text,
  condition: Condition,
  events: List<Event>,
}

data StopView is Json {
  line: format.Flat<StopLine>,
  access: Access,
  old_defects: List<Defect>,
  overdue: List<Stretch>,
  survey: SurveyView?,
}

fn survey_view(survey: Survey) -> SurveyView {
  SurveyView {
    revision: survey.revision,
    inspector: survey.inspector,
    recorded_at: survey.recorded_at,
    seen: survey.observations.seen,
    findings: format.Flat(survey.observations.findings),
    note: survey.observations.note,
    condition: survey.assessment.condition,
    events: survey.assessment.events,
  }
}

fn view(state: State, viewer: Viewer, number: Int, label: Str) -> StopView {
  // The inspector is shown the defects that their survey will have to account for.
  claim if succeeds {
    result.old_defects == viewer.register_before(state, number, label).defects
  }

  claim if succeeds {
    viewer.sheet_row(state, number, label)?.overdue == result.overdue
  }

  sheet = viewer.sheet(state, number, label)
  StopView {
    line: format.Flat(stop_line(label, sheet)),
    access: sheet.member.access,
    old_defects: viewer.register_before(state, number, label).defects,
    overdue: sheet.overdue,
    survey: viewer.survey(state, number, label).map(survey => survey_view(survey)),
  }
}

fn show(
  caller: SignedIn<Text>,
  request: Request,
  bridge: Str,
  number: Int,
  label: Label,
) -> StopView {
  database.read(
    request,
    state => view(state, access.viewer_for(state, caller, bridge), number, label),
  )
}

data Recorded is Json { stop: format.Flat<StopView>, widened_to: List<Text> }

fn record(
  caller: SignedIn<Text>,
  request: Request,
  bridge: Str,
  number: Int,
  label: Label,
  form: SurveyForm,
) -> Response {
  SurveyForm { seen, measured, repaired, unreachable, found, note, revision } = form
  observations = Observations {
    seen,
    findings: Findings { measured, repaired, unreachable, found },
    note,
  }

  access.write(request, caller, bridge, (state, tx) => {
    viewer = access.writer_for(state, tx, bridge)
    account = tx.members.get(tx.user_id) else panic("accounts are never removed")
    submission = visits.Submission { observations, corrects: revision, inspector: account.name }
    widened_to = visits.record(edit state, viewer, number, label, submission, tx.now)
    http.json_of(200, Recorded {
      stop: format.Flat(view(state, viewer, number, label)),
      widened_to,
    })
  })
}

fn drop(
  caller: SignedIn<Text>,
  request: Request,
  bridge: Str,
  number: Int,
  label: Label,
) -> Response {
  access.write(request, caller, bridge, (state, tx) => {
    visits.drop_stop(edit state, access.lead_for(state, tx, bridge), number, label)
    http.empty(204)
  })
}

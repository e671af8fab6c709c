// The route for the defects that closed inspections have left for the next visit.
import error
import format
import json { Json }
import server/http { Request, SignedIn }
import server/verbs { Verbs }
import ./stored/access { Viewer }
import ./api { Paging }
import ./condition { Grade }
import ./defects { Defect }
import ./stored/state { database, State }
import ./stretches { Stretch }
import ./stored/visits

pub fn add_routes(edit router: http.Router<Text>) {
  router.read("GET /bridges/:bridge/defects", list)
}

data Entry { member: Text, defect: Defect }

// Where a defect comes in the list.
data Place { grade: Grade, member: Text, number: Int }

fn Place.is_before(self, member: Str, defect: Defect) -> Bool {
  (-Int(@grade), @member[..], @number) < (-Int(defect.grade), member, defect.number)
}

// The place of a page's last defect, in the list as inspection `as_of` left it. An earlier
// version's cursor doesn't say which inspection that was.
data Cursor { as_of: Int?, place: Place }

fn Entry.cursor(self, bridge: Str, as_of: Int) -> Text {
  "{bridge}.{as_of}.{@defect.grade.name}.{@member}.{@defect.number}"
}

fn read_place(parts: [Str]) -> Place? {
  [grade, member, number] = parts else return none
  Place { grade: try Grade.from_name(grade), member, number: try number.to_int() }
}

// As in the other lists, anything but one of this list's cursors asks for the first page.
fn read_cursor(cursor: Str, bridge: Str) -> Cursor? {
  parts = (try cursor.strip_prefix("{bridge}.")).split('.').list()
  match parts.first()?.to_int() {
    some(as_of) => Cursor { as_of, place: try read_place(parts[1..]) }
    none => Cursor { as_of: none, place: try read_place(parts) }
  }
}

// The first `count` defects that come after `start`. A bridge can have millions, so this makes a
// pass for each grade in place of sorting them all. A register is in the order of its numbers.
fn entries_after(
  state: State,
  viewer: Viewer,
  as_of: Int,
  start: Place?,
  count: Int,
) -> List<Entry> {
  members = viewer.all_members(state)
  var entries = List<Entry>()
  for grade in Grade.all.reversed() {
    for (member, _) in members {
      for defect in viewer.register_before(state, as_of + 1, member).defects {
        if defect.grade != grade { continue }
        if start is some(place) and not place.is_before(member, defect) { continue }
        entries.push(Entry { member, defect })
        if entries.size == count { return entries }
      }
    }
  }

  entries
}

pub data Past { found_in: Int, first_stretch: Stretch, measured_in: Int }

// The past of each defect that the member has had, by its number. A number is never used twice.
fn pasts_of(state: State, viewer: Viewer, label: Str, as_of: Int) -> Map<Int, Past> {
  var pasts = Map<Int, Past>()
  for number in viewer.surveyed_in(state, label, as_of) {
    survey = viewer.survey(state, number, label) else panic("it was surveyed then")
    for defect in survey.assessment.register.defects {
      if pasts.has(defect.number) { continue }
      pasts[defect.number] = Past {
        found_in: number,
        first_stretch: defect.stretch,
        measured_in: number,
      }
    }

    for measurement in survey.observations.findings.measured {
      edit past = pasts.get(measurement.defect) else panic("only an old defect is measured")
      past.measured_in = number
    }
  }

  pasts
}

pub data DefectLine { member: Text, defect: format.Flat<Defect>, past: format.Flat<Past> }
pub data DefectList is Json { defects: List<DefectLine>, next: Text? }

pub fn page(state: State, viewer: Viewer, paging: Paging) -> DefectList {
  as_of = visits.latest_closed(state, viewer)
  start = read_cursor(paging.from, viewer.bridge_id())

  // A close can move a defect to a page that has already been read.
  if start is some(cursor) and cursor.as_of != as_of {
    fail error.conflict(
      "the list may have changed since its first page was read, so start again from there",
      code: "list_changed",
    )
  }

  entries = entries_after(state, viewer, as_of, start?.place, paging.limit + 1)
  var lines = List<DefectLine>()
  for of_member in entries.first_items(paging.limit).chunks_by(entry => entry.member) {
    pasts = pasts_of(state, viewer, of_member[0].member, as_of)
    for entry in of_member {
      past = pasts.get(entry.defect.number) else panic("a survey left this defect")
      lines.push(DefectLine {
        member: entry.member,
        defect: format.Flat(entry.defect),
        past: format.Flat(past),
      })
    }
  }

  has_more = entries.size > paging.limit
  next = if has_more {
    some(entries[paging.limit - 1].cursor(viewer.bridge_id(), as_of))
  } else {
    none
  }

  DefectList { defects: lines, next }
}

fn list(caller: SignedIn<Text>, request: Request, bridge: Str, paging: Paging) -> DefectList {
  database.read(request, state => page(state, access.viewer_for(state, caller, bridge), paging))
}

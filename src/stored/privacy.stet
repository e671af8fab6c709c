// Proves that what a route is given, for someone who isn't on a bridge's crew, doesn't depend on
// that bridge. Nothing calls this code. Add a claim here for each new way to read the tables.
import error
import server/http { SignedIn }
import server/saved_state { Tx }
import ../layout { Member }
import ../sheets { Inspection, Sheet }
import ../surveys { Survey }
import ./access { Viewer }
import ./planning
import ./state { Bridge, Role, State }

// An outsider gets no Viewer, and their refusal is the same whatever is stored.
pub proof fn outsiders_get_a_plain_404(state: State, caller: SignedIn<Text>, tx: Tx, bridge: Str) {
  claim if state.crew.row((bridge, caller.id)) is none {
    access.viewer_for(state, caller, bridge) fails refusal and identical(refusal, error.not_found())
  }

  claim if state.crew.row((bridge, tx.user_id)) is none {
    access.writer_for(state, tx, bridge) fails refusal and identical(refusal, error.not_found())
  }

  claim if state.crew.row((bridge, tx.user_id)) is none {
    access.lead_for(state, tx, bridge) fails refusal and identical(refusal, error.not_found())
  }
}

// Whether two stores have the same rows for this bridge, however they differ on the others.
spec fn agree_on(one: State, other: State, bridge: Str) -> Bool {
  identical(one.bridges.row(bridge), other.bridges.row(bridge))
    and (every key: (Text, Text) {
      key.0 != bridge or identical(one.crew.row(key), other.crew.row(key))
    })
    and (every key: (Text, Text) {
      key.0 != bridge or identical(one.members.row(key), other.members.row(key))
    })
    and (every key: (Text, Text, Text) {
      key.0 != bridge or identical(one.links.row(key), other.links.row(key))
    })
    and (every key: (Text, Int) {
      key.0 != bridge or identical(one.inspections.row(key), other.inspections.row(key))
    })
    and (every key: (Text, Int, Text) {
      key.0 != bridge or identical(one.sheets.row(key), other.sheets.row(key))
    })
    and (every key: (Text, Text, Int) {
      key.0 != bridge or identical(one.surveys.row(key), other.surveys.row(key))
    })
}

// Nor does a Viewer for a bridge of their own tell them anything of another's, whatever they look
// up.
pub fn lookups_ignore_other_bridges(
  one: State,
  other: State,
  viewer: Viewer,
  question: Question,
) -> ProofOnly<Bool> fails nothing {
  claim result

  (first, second) = (look_up(one, viewer, question), look_up(other, viewer, question))
  proof_only(identical(first, second) or not agree_on(one, other, viewer.bridge_id()))
}

// The same goes for what's in each whole list. A proof can't compare two counts or two pages, so
// the function that makes each of those claims that it covers only the viewer's bridge.
pub fn lists_ignore_other_bridges(
  one: State,
  other: State,
  viewer: Viewer,
  number: Int,
  label: Str,
) -> ProofOnly<Bool> fails nothing {
  claim result

  crews = (viewer.crew(one), viewer.crew(other))
  members = (viewer.all_members(one), viewer.all_members(other))
  links = (viewer.adjoining(one, label), viewer.adjoining(other, label))
  sheets = (viewer.sheets(one, number), viewer.sheets(other, number))
  known = (viewer.register_before(one, number, label), viewer.register_before(other, number, label))
  visits = (viewer.surveyed_in(one, label, number), viewer.surveyed_in(other, label, number))
  spec agree = agree_on(one, other, viewer.bridge_id())
  prove if agree { same_items(crews.0, crews.1) }
  prove if agree { same_items(links.0, links.1) }
  proof_only(
    not agree
      or (same_items(crews.0, crews.1)
        and same_items(members.0, members.1)
        and same_items(links.0, links.1)
        and same_items(sheets.0, sheets.1)
        and same_items(visits.0, visits.1)
        and known.0 == known.1)
  )
}

spec fn same_items<T: Exact + Equal>(one: [T], other: [T]) -> Bool {
  one.all(item => other.has(item)) and other.all(item => one.has(item))
}

pub data Question { person: Text, label: Text, neighbor: Text, number: Int, member: Member }

// A refusal could give a secret away too, so it's compared as well.
type Outcome<T> = found(T) | refused(error.Error)

data Answers {
  bridge: Bridge,
  role: Role?,
  has_member: Bool,
  member: Outcome<Member>,
  adjoins: Bool,
  inspection: Outcome<Inspection>,
  sheet: Outcome<Sheet>,
  survey: Survey?,
  unreachable: Int,
  missed_widening: List<Text>,
}

fn look_up(state: State, viewer: Viewer, question: Question) -> Answers {
  Question { person, label, neighbor, number, member } = question
  Answers {
    bridge: viewer.bridge(state),
    role: viewer.role_of(state, person),
    has_member: viewer.has_member(state, label),
    member: outcome(() => viewer.member(state, label)),
    adjoins: viewer.adjoins(state, label, neighbor),
    inspection: outcome(() => viewer.inspection(state, number)),
    sheet: outcome(() => viewer.sheet(state, number, label)),
    survey: viewer.survey(state, number, label),
    unreachable: viewer.count_unreachable(state, number, label),
    missed_widening: planning.missed_widening(state, viewer, number, label, member),
  }
}

fn outcome<T>(find: fn() -> T fails error.Error) -> Outcome<T> {
  :found(find() catch refusal { return :refused(refusal) })
}

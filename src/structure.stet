// The routes by which the lead engineer describes a bridge's members, and which ones adjoin.
import error
import json { Json }
import server/http { Request, Response, SignedIn }
import server/verbs { Verbs }
import ./stored/access { Viewer }
import ./api { check_room, Paging }
import ./layout { Access, Label, Length, Member, MemberKind, Span }
import ./stored/state { database, State }
import ./stored/visits

const max_members = 5_000
const max_adjoining = 200

pub fn add_routes(edit router: http.Router<Text>) {
  router.read("GET /bridges/:bridge/members", list)
  router.read("GET /bridges/:bridge/members/:label", show)
  router.write("PUT /bridges/:bridge/members/:label", describe)
  router.write("DELETE /bridges/:bridge/members/:label", remove)
}

// `adjoins` has no default, so that a form that leaves it out can't unlink a member.
data MemberForm is Json {
  kind: MemberKind,
  span: Span,
  length_mm: Length,
  access: Access,
  adjoins: List<Label>,
}

data MemberView is Json {
  member: Text,
  kind: MemberKind,
  span: Int,
  length_mm: Int,
  access: Access,
  adjoins: List<Text>,
}

data MemberList is Json { members: List<MemberView>, next: Text? }

fn view(state: State, viewer: Viewer, label: Str, member: Member) -> MemberView {
  Member { kind, span, length_mm, access: way_in, .. } = member
  adjoins = viewer.adjoining(state, label)
  MemberView { member: label, kind, span, length_mm, access: way_in, adjoins }
}

fn list(caller: SignedIn<Text>, request: Request, bridge: Str, paging: Paging) -> MemberList {
  database.read(request, state => {
    viewer = access.viewer_for(state, caller, bridge)
    page = viewer.members(state, paging, (label, member) => view(state, viewer, label, member))
    MemberList { members: page.items, next: page.next }
  })
}

fn show(caller: SignedIn<Text>, request: Request, bridge: Str, label: Label) -> MemberView {
  database.read(request, state => {
    viewer = access.viewer_for(state, caller, bridge)
    view(state, viewer, label, viewer.member(state, label))
  })
}

fn describe(
  caller: SignedIn<Text>,
  request: Request,
  bridge: Str,
  label: Label,
  form: MemberForm,
) -> Response {
  access.write(request, caller, bridge, (state, tx) => {
    lead = access.lead_for(state, tx, bridge)
    visits.check_none_open(state, lead)
    is_new = not lead.has_member(state, label)
    if is_new {
      check_room(lead.count_members(state), max_members, "members in a bridge")
    }

    if visits.known_defects(state, lead, label).any(it => it.stretch.to_mm > form.length_mm) {
      fail error.conflict("a known defect would run past the member's end", code: "has_defects")
    }

    added_after = if is_new {
      visits.latest_number(state, lead)
    } else {
      lead.member(state, label).added_after
    }

    member = Member {
      kind: form.kind,
      span: form.span,
      length_mm: form.length_mm,
      access: form.access,
      added_after,
    }

    lead.put_member(edit state, label, member)
    relink(edit state, lead, label, form.adjoins)
    http.json_of(if is_new { 201 } else { 200 }, view(state, lead, label, member))
  })
}

fn remove(caller: SignedIn<Text>, request: Request, bridge: Str, label: Label) -> Response {
  access.write(request, caller, bridge, (state, tx) => {
    lead = access.lead_for(state, tx, bridge)
    visits.check_none_open(state, lead)
    _ = lead.member(state, label)
    if not visits.known_defects(state, lead, label).is_empty() {
      fail error.conflict("its defects have to be declared repaired first", code: "has_defects")
    }

    relink(edit state, lead, label, [])
    lead.remove_member(edit state, label)
    http.empty(204)
  })
}

// Makes `adjoins` the whole list of the member's neighbors.
fn relink(edit state: State, lead: Viewer, label: Str, adjoins: [Label]) {
  claim if succeeds {
    every other: Text {
      lead.adjoins(state, label, other) == adjoins.any(it => it == other)
    }
  }

  // No two other members lose their link, or growth in one would no longer add the other.
  claim every one: Text {
    every other: Text {
      one == label
        or other == label
        or lead.adjoins(state, one, other) == lead.adjoins(old state, one, other)
    }
  }

  claim state.is_only_relinked(old state, lead.bridge_id())

  for other in lead.adjoining(state, label) { lead.unlink(edit state, label, other) }

  for at, other in adjoins {
    if other == label or not lead.has_member(state, other) {
      fail error.new(
        422,
        "adjoins[{at}] isn't another member of this bridge",
        code: "unknown_member",
      )
    }

    if lead.adjoins(state, label, other) { continue }
    for end in [label, other] {
      check_room(lead.count_adjoining(state, end), max_adjoining, "members that adjoin one")
    }

    lead.link(edit state, label, other)
  }
}

import random
import server/scenarios { kill, start, TestClient }
import ./findings { Findings }
import ./sample_bridges {
  add_inspected_span, add_mill_road, begin_first_visit, finish_third_visit, miss_merged_crack,
  visit_twice,
}
import ./samples { between, measured, new_crack }
import ./scenes {
  finish_inspection, hire_inspector, open_inspection, save_survey, sign_up, with_server,
}

with scenarios

fn get_page(lead: TestClient, bridge: Str, query: Str = "") -> DefectList {
  reply = lead.get("{bridge}/defects{query}")
  json.decode_strict<DefectList>(reply.body) catch _ { panic("the reply is a list of defects") }
}

// Each defect in short, as in "D1 1 fair 0-545, 0-500 in 1, measured in 2".
fn DefectList.described(self) -> List<Text> {
  @defects.map(line => {
    (defect, past) = (line.defect.value, line.past.value)
    now = "{defect.grade.name} {defect.stretch.from_mm}-{defect.stretch.to_mm}"
    first = "{past.first_stretch.from_mm}-{past.first_stretch.to_mm} in {past.found_in}"
    "{line.member} {defect.number} {now}, {first}, measured in {past.measured_in}"
  })
}

fn DefectList.names(self) -> Text {
  @defects.map(line => "{line.member}/{line.defect.value.number}").join(" ")
}

// The names on each page, from the first to the last.
fn all_pages(lead: TestClient, bridge: Str, limit: Int) -> List<Text> {
  var pages = List<Text>(), cursor = ""
  loop {
    reply = get_page(lead, bridge, "?limit={limit}&from={cursor}")
    pages.push(reply.names())
    cursor = reply.next else return pages
  }
}

test "the whole crew can list the defects, once their inspection has closed" {
  with_server(() => {
    ann = sign_up("ann")
    bridge = add_mill_road(ann)
    bob = hire_inspector(ann, bridge, "bob")
    expect bob.get("{bridge}/defects").body == `{"defects":[]}`
    expect sign_up("eve").get("{bridge}/defects").status() == 404

    first = begin_first_visit(ann, bridge)
    expect bob.get("{bridge}/defects").body == `{"defects":[]}`
    finish_inspection(ann, first)
    expect bob.get("{bridge}/defects").json_at("defects.1")
      == `{"member":"D1","number":1,"kind":"corrosion","stretch":{"from_mm":0,"to_mm":500},"grade":"fair","found_in":1,"first_stretch":{"from_mm":0,"to_mm":500},"measured_in":1}`
  })
}

test "the list shows slow creep, and defects that nobody reaches" {
  with_server(() => {
    ann = sign_up("ann")
    bridge = add_mill_road(ann)
    visit_twice(ann, bridge)
    expect get_page(ann, bridge).described() == [
      "G1 1 severe 1000-1400, 1000-1400 in 1, measured in 1",
      "D1 1 fair 0-545, 0-500 in 1, measured in 2",
      "G1 2 fair 1200-1600, 1200-1600 in 2, measured in 2",
    ]

    expect all_pages(ann, bridge, limit: 1) == ["G1/1", "D1/1", "G1/2"]

    before = get_page(ann, bridge)
    third = open_inspection(ann, bridge, [])
    save_survey(ann, third, "G2", [], Findings { found: [new_crack(0, 10)] })
    save_survey(ann, third, "D1", [], Findings { measured: [measured(1, 0, 550, :severe)] })
    expect get_page(ann, bridge) == before
  })
}

test "a repaired defect leaves the list, and a cursor that points at it is refused" {
  with_server(() => {
    ann = sign_up("ann")
    bridge = add_mill_road(ann)
    visit_twice(ann, bridge)
    cursor = get_page(ann, bridge, "?limit=1").next else ""
    finish_third_visit(ann, open_inspection(ann, bridge, []))
    expect is_told_to_start_again(ann, bridge, cursor)
    expect get_page(ann, bridge).described() == [
      "G1 2 poor 1200-1600, 1200-1600 in 2, measured in 3",
      "D1 1 fair 0-300, 0-500 in 1, measured in 3",
    ]
  })
}

test "a merged defect has the past of the number that it kept" {
  with_server(() => {
    ann = sign_up("ann")
    bridge = add_mill_road(ann)
    miss_merged_crack(ann, bridge)
    expect get_page(ann, bridge).described() == [
      "G1 1 severe 0-5100, 0-5100 in 1, measured in 1",
      "G1 3 poor 0-2000, 0-2000 in 2, measured in 2",
    ]

    third = open_inspection(ann, bridge, [])
    save_survey(ann, third, "G1", [], Findings {
      measured: [measured(1, 0, 5_100)],
      unreachable: [3],
      found: [new_crack(5_100, 5_120)],
    })

    finish_inspection(ann, third)
    expect get_page(ann, bridge).described() == [
      "G1 3 poor 0-2000, 0-2000 in 2, measured in 2",
      "G1 1 fair 0-5120, 0-5100 in 1, measured in 3",
    ]
  })
}

test "pages of any size go by grade, then label, then number" {
  with_server(() => {
    ann = sign_up("ann")
    bridge = add_mill_road(ann)
    first = open_inspection(ann, bridge, [])
    for (label, count) in [("G2", 2), ("G1", 11), ("D1", 3)] {
      found = List.filled_by(count, i => new_crack(20 * i, 20 * i + 10, Grade.all[i % 3]))
      save_survey(ann, first, label, [], Findings { found })
    }

    finish_inspection(ann, first)
    severe = "D1/3 G1/3 G1/6 G1/9"
    poor = "D1/2 G1/2 G1/5 G1/8 G1/11 G2/2"
    fair = "D1/1 G1/1 G1/4 G1/7 G1/10 G2/1"
    for limit in 1..=17 {
      pages = all_pages(ann, bridge, limit)
      expect pages.join(" ") == "{severe} {poor} {fair}" and pages.size == 16.ceil_div(limit)
    }
  })
}

fn is_told_to_start_again(lead: TestClient, bridge: Str, cursor: Str) -> Bool {
  reply = lead.get("{bridge}/defects?from={cursor}")
  reply.status() == 409
    and reply.text_at("error") == "list_changed"
    and reply.text_at("message").contains("start again")
}

test "the next page is refused once one of the bridge's inspections has closed" {
  with_server(() => {
    ann = sign_up("ann")
    bridge =
      add_inspected_span(ann, [new_crack(100, 110), new_crack(200, 210), new_crack(300, 310)])
    first_page = get_page(ann, bridge, "?limit=2")
    expect first_page.names() == "G1/1 G1/2"
    cursor = first_page.next else ""

    second = open_inspection(ann, bridge, [])
    save_survey(ann, second, "G1", [], Findings {
      measured: [measured(1, 100, 110), measured(2, 200, 210), measured(3, 300, 310, :severe)],
    })

    _ = add_inspected_span(ann, [])
    kill()
    start([])
    expect get_page(ann, bridge, "?from={cursor}").described()
      == ["G1 3 fair 300-310, 300-310 in 1, measured in 1"]

    finish_inspection(ann, second)
    expect is_told_to_start_again(ann, bridge, cursor)
    expect all_pages(ann, bridge, limit: 2) == ["G1/3 G1/1", "G1/2"]
  })
}

test "an earlier version's cursor is refused, since an inspection may have closed after it" {
  with_server(() => {
    ann = sign_up("ann")
    bridge = add_mill_road(ann)
    visit_twice(ann, bridge)
    expect is_told_to_start_again(ann, bridge, "{bridge.trim_prefix("/bridges/")}.severe.G1.1")
  })
}

// Regrades each of G1's defects or repairs it, and finds one more, in a place of its own.
fn survey_at_random(
  lead: TestClient,
  bridge: Str,
  inspection: Str,
  place: Int,
  edit rng: random.Rng,
) {
  var findings = Findings { found: [new_crack(20 * place, 20 * place + 10)] }
  for line in get_page(lead, bridge).defects {
    Defect { number, stretch, .. } = line.defect.value
    match Grade.all.get(rng.below(4)) {
      some(grade) => findings.measured.push(measured(number, stretch.from_mm, stretch.to_mm, grade))
      none => findings.repaired.push(number)
    }
  }

  save_survey(lead, inspection, "G1", [between(0, 12_000)], findings)
}

test "whatever happens between pages, they make up one whole list, or say to start again" (
  seed: u64,
) {
  set_time_limit(2m)
  with_server(() => {
    ann = sign_up("ann")
    bridge = add_inspected_span(ann, List.filled_by(6, i => new_crack(20 * i, 20 * i + 10)))
    var rng = random.new(seed), surveyed: Text? = none
    var unread = List<DefectLine>(), cursor = "", has_closed = false
    for step in 6..36 {
      if rng.below(3) == 0 {
        if surveyed.take() is some(inspection) {
          finish_inspection(ann, inspection)
          has_closed = true
        } else {
          inspection = open_inspection(ann, bridge, [])
          survey_at_random(ann, bridge, inspection, step, edit rng)
          surveyed = inspection
        }
      }

      if cursor != "" and has_closed {
        expect is_told_to_start_again(ann, bridge, cursor)
        cursor = ""
      }

      if cursor == "" { unread = get_page(ann, bridge).defects }
      has_closed = false
      limit = 1 + rng.below(3)
      reply = get_page(ann, bridge, "?limit={limit}&from={cursor}")
      expect reply.defects == unread.first_items(limit)
      unread.remove_range(0, reply.defects.size)
      cursor = reply.next else ""
      expect (cursor == "") == unread.is_empty()
    }
  })
}

test "any other cursor gets the first page, as in the other lists" {
  with_server(() => {
    (ann, bob) = (sign_up("ann"), sign_up("bob"))
    (bridge, other) = (add_mill_road(ann), add_mill_road(bob))
    visit_twice(ann, bridge)
    visit_twice(bob, other)
    foreign = get_page(bob, other, "?limit=1").next else ""
    own = get_page(ann, bridge, "?limit=1").next else ""
    for cursor in [foreign, "zz", "{own}x", "{own}.1", own.replace("severe", "good")] {
      expect get_page(ann, bridge, "?from={cursor}") == get_page(ann, bridge)
    }

    expect ann.get("{bridge}/defects?limit=0").status() == 400
  })
}

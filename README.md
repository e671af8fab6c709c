# Bridge Defects, Span by Span

An HTTP service for bridge inspections. It brings every known crack and patch of corrosion back at
the next visit, adds the adjoining members when one has grown, and totals each member's length by
condition grade without counting overlaps twice.

## Running it
    stet build
    tmp/main

It listens on 127.0.0.1:8080 and keeps its data in data/. `HOST`, `PORT` and `DATA` change those.

## Two visits
Positions are whole millimeters from a member's start. A defect is a `crack` or `corrosion`, and is
`fair`, `poor` or `severe`. What was seen and has no defect is `good`, and the rest is `unseen`.

```sh
field() { sed -E "s/.*\"$1\":\"([^\"]*)\".*/\1/"; }
token=$(curl -s 127.0.0.1:8080/join --json '{"name":"ann","password":"a long password"}' | field token)
api() { curl -s -w '\n' -H "Authorization: Bearer $token" -X "$1" "127.0.0.1:8080$2" --json "$3"; }

# The lead engineer describes the bridge.
bridge=/bridges/$(api POST /bridges '{"name":"Mill Road","growth_limit_mm":50}' | field id)
api PUT $bridge/members/D1 '{"kind":"deck","span":1,"length_mm":12000,"access":"foot","adjoins":[]}'
api PUT $bridge/members/G1 '{"kind":"beam","span":1,"length_mm":12000,"access":"boat","adjoins":["D1"]}'

# The first visit finds a crack.
api POST $bridge/inspections '{"members":["G1"]}'
api PUT $bridge/inspections/1/stops/G1 '{"seen":[{"from_mm":0,"to_mm":12000}],
  "found":[{"kind":"crack","stretch":{"from_mm":1000,"to_mm":1400},"grade":"fair"}]}'
api POST $bridge/inspections/1/close

# The second plans nothing, but has to measure the crack. It has grown by 200 mm, which adds D1.
api POST $bridge/inspections '{"members":[]}'
api GET $bridge/inspections/2/stops/G1
api PUT $bridge/inspections/2/stops/G1 '{"seen":[{"from_mm":0,"to_mm":9000}],
  "measured":[{"defect":1,"stretch":{"from_mm":1000,"to_mm":1600},"grade":"poor"}]}'
api PUT $bridge/inspections/2/stops/D1 '{"seen":[{"from_mm":0,"to_mm":12000}]}'
api POST $bridge/inspections/2/close

api GET $bridge/inspections/2/report  # G1 has 8400 mm good, 600 poor and 3000 unseen.
api GET "$bridge/history?change=grew"
```

## Routes
Sign up with `POST /join` or log in with `POST /login`, and send the token as above. `POST /logout`
ends the session. `POST /bridges` adds a bridge, with you as its lead, and `GET /bridges` lists
yours. The rest are under `/bridges/:id`. A bridge's whole crew can read them.

| Route | Who writes | What it's for |
|-|-|-|
| `GET`, `PUT` the bridge itself | lead | Its `name` and `growth_limit_mm` |
| `GET /crew`; `PUT`, `DELETE /crew/:name` | lead | An account's `role`: `lead` or `inspector` |
| `GET /members`; `GET`, `PUT`, `DELETE /members/:label` | lead | A `beam`, `joint` or `deck`, reached by `foot`, `boat` or `lift` |
| `GET`, `POST /inspections` | lead | Opens one. Leave out `members` to visit them all |
| `GET`, `DELETE /inspections/:n` | lead | Its stops, grouped by access. `DELETE` cancels one that has no surveys |
| `GET`, `PUT /inspections/:n/stops/:label` | crew | The member's `old_defects`, and its survey |
| `POST /inspections/:n/close` | lead | Closes it, once every stop has a survey |
| `GET /inspections/:n/report` | | Lengths in each grade, by member, by span and in all |
| `GET /history` | | What happened to each defect. Filter by `member`, `defect` and `change` |

A survey has `seen`, and may have `found`, `measured`, `repaired`, `unreachable` and a `note`.
`repaired` and `unreachable` are lists of defect numbers. To correct a survey, send all of it again
with its current `revision`. A `change` is `found`, `measured`, `grew`, `merged`, `repaired` or
`unreachable`.

A list with more pages has `next`, which you pass as `?from=`. An error has a code in `error`, and a
`message`. A write that repeats an `idempotency-key` header gets the first reply. NOTES.md has the
finer rules and the limits.

## How it's checked
**Proved**
- Each member's graded and unseen lengths in a report add up to its full length.
- Each length that a survey works out is the number of millimeters in that grade, where each takes
  the worst grade that lies over it. Gathering the survey's stretches for that count, and adding
  members up into spans, are only tested.
- A survey is only accepted if each old defect is exactly one of measured, repaired and unreachable.
  It then leaves every new or unrepaired defect for the next visit, by itself or inside a merged one.
  Looking up the last visit's defects is only tested, and so is accepting a good survey.
- When a survey measures an old defect as having spread beyond the limit, every adjoining member
  becomes a stop. Growth that comes from merging, or from a new defect, is only tested.
- An inspection only closes when every stop has a survey.
- A route can only look inside a bridge's members, inspections and surveys for someone on its crew.
  That leaves out members' labels, which ones adjoin and who is on the crew, whose privacy is tested.

**Checked on every change, before it's saved.** A closed inspection never changes. None closes with a
known defect left out. Recorded growth beyond the limit has its adjoining members on the route, and
no stop leaves it. Only the crew records, and only a lead manages the bridge.

**Only tested.** Merging, growth and the history's events, against a model that looks at each
millimeter. The order of stops. Inspectors who act at once, and crashes and disk faults during a
survey. The largest bridge and survey, on the built program.

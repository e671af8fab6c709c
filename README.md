# Bridge Defects, Span by Span

An HTTP service for bridge inspections. It brings every known crack and patch of corrosion back at
the next visit, adds the adjoining members when one has grown, and totals each member's length by
condition grade without counting overlaps twice. It shows the bridge as it stands after all of its
inspections, and plans a visit for what is overdue.

## Running it
    stet build
    tmp/main

It listens on 127.0.0.1:8080 and keeps its data in data/. `HOST`, `PORT` and `DATA` change those.

Anyone who can reach it can sign up, unless you start it with a `JOIN_CODE` that isn't empty:

    export JOIN_CODE=$(openssl rand -hex 16)  # Give this to your crews.
    tmp/main

`POST /join` then answers 403 unless its `join-code` header is exactly that value. Choose a long
random code, since guesses aren't limited, and put no space at either end, since a header can't carry
that. Existing accounts log in and work without it. There's no quota, so anyone with an account can
still fill the server, and other crews' surveys are then refused.

An account's name may be an e-mail address, but that's only a name: nobody checks whose address it is.
So before you add one to a crew, ask its owner whether the account is theirs.

## Two visits
Positions are whole millimeters from a member's start. A defect is a `crack` or `corrosion`, and is
`fair`, `poor` or `severe`. What was seen and has no defect is `good`, and the rest is `unseen`.

```sh
field() { sed -E "s/.*\"$1\":\"([^\"]*)\".*/\1/"; }
token=$(curl -s 127.0.0.1:8080/join -H "join-code: $JOIN_CODE" \
  --json '{"name":"ann","password":"a long password"}' | field token)
api() { curl -s -w '\n' -H "Authorization: Bearer $token" -X "$1" "127.0.0.1:8080$2" --json "$3"; }

# The lead engineer describes the bridge.
bridge=/bridges/$(api POST /bridges '{"name":"Mill Road","growth_limit_mm":50}' | field id)
api PUT $bridge/members/D1 '{"kind":"deck","span":1,"length_mm":12000,"access":"foot","adjoins":[]}'
api PUT $bridge/members/G1 '{"kind":"beam","span":1,"length_mm":12000,"access":"boat","adjoins":["D1"]}'

# The first visit finds a crack.
api POST $bridge/inspections '{"members":["G1"]}'
api PUT $bridge/inspections/1/stops/G1 '{"seen":[{"from_mm":0,"to_mm":12000}],
  "found":[{"kind":"crack","stretch":{"from_mm":1000,"to_mm":1400},"grade":"fair"}]}'
api POST $bridge/inspections/1/close

# The second plans nothing, but has to measure the crack. It has grown by 200 mm, which adds D1.
api POST $bridge/inspections '{"members":[]}'
api GET $bridge/inspections/2/stops/G1
api PUT $bridge/inspections/2/stops/G1 '{"seen":[{"from_mm":0,"to_mm":9000}],
  "measured":[{"defect":1,"stretch":{"from_mm":1000,"to_mm":1600},"grade":"poor"}]}'
api PUT $bridge/inspections/2/stops/D1 '{"seen":[{"from_mm":0,"to_mm":12000}]}'
api POST $bridge/inspections/2/close

api GET $bridge/inspections/2/report  # G1 has 8400 mm good, 600 poor and 3000 unseen.
api GET "$bridge/history?change=grew"
```

Had the crew not reached D1, it would still need a survey, of `{"seen":[]}`. It would then be a stop in
each later inspection, with the same `widened_by`, until some of it is seen or it's removed.

## The bridge as it stands
A report covers one visit. A millimeter's *standing grade* comes from all of the closed inspections:
it's the last grade that a survey gave it, or that of worse damage found there since. Its `last_seen`
is the inspection that last graded it, or 0, and it's *overdue since* inspection N if that's below N.
A member that's added starts unseen, even if a removed one had its label.

```sh
api GET $bridge/condition/G1         # 0-1000 good, 1000-1600 poor and 1600-9000 good, last seen in 2,
                                     # and 9000-12000 good, last seen in 1.
api GET "$bridge/condition?since=2"  # 23400 mm good and 600 poor, of which 3000 are overdue.
api GET $bridge/defects              # G1's crack, at 1000-1600. It was found in 1, at 1000-1400.

# The third visit plans for whatever the second didn't see.
api POST $bridge/inspections '{"overdue_since":2}'
api GET $bridge/inspections/3/stops/G1  # Its `overdue` is 9000-12000.
```

With 5,000 members, each surveyed ten times, these take about 0.1 s if each member has one defect,
and about 1 s if each has 50 defects and 500 separate gaps. With three times that, `/condition` takes
4 s, and a plan that would have to save all 7 million gaps gets 413.

## Dropping a stop
When the lift doesn't turn up, a lead can drop a stop from the open inspection, and closing no longer
waits for it. The report lists the member as all unseen, and its standing grades stay as they were. A
survey, or a neighbor's growth, makes it a stop again.

```sh
api DELETE $bridge/inspections/3           # Cancel the third visit, and plan for every member.
api POST $bridge/inspections '{}'
api DELETE $bridge/inspections/3/stops/D1  # 204
api DELETE $bridge/inspections/3/stops/G1  # 409, since its crack has to be accounted for.
```

A drop gets 409 if the stop has a survey (`has_survey`), has known defects (`has_defects`), was added
by a neighbor's growth (`widened`) or was planned by `overdue_since` (`overdue`), or if the inspection
is closed (`inspection_closed`). A member that isn't a stop gets 404.

## Routes
Sign up with `POST /join` or log in with `POST /login`, and send the token as above. `POST /logout`
ends the session. `POST /bridges` adds a bridge, with you as its lead, and `GET /bridges` lists
yours. The rest are under `/bridges/:id`. A bridge's whole crew can read them.

| Route | Who writes | What it's for |
|-|-|-|
| `GET`, `PUT` the bridge itself | lead | Its `name` and `growth_limit_mm` |
| `GET /crew`; `PUT`, `DELETE /crew/:name` | lead | An account's `role`: `lead` or `inspector` |
| `GET /members`; `GET`, `PUT`, `DELETE /members/:label` | lead | A `beam`, `joint` or `deck`, reached by `foot`, `boat` or `lift` |
| `GET`, `POST /inspections` | lead | Opens one, for its `members` and whatever is `overdue_since` an inspection. With neither, it visits them all |
| `GET`, `DELETE /inspections/:n` | lead | Its stops, grouped by access. `DELETE` cancels one that has no surveys |
| `GET`, `PUT /inspections/:n/stops/:label` | crew | The member's `old_defects`, what was `overdue` if the plan asked, and its survey |
| `DELETE /inspections/:n/stops/:label` | lead | Drops that stop from the route |
| `POST /inspections/:n/close` | lead | Closes it, once every stop has a survey |
| `GET /inspections/:n/report` | | Lengths in each grade, by member, by span and in all |
| `GET /history` | | What happened to each defect. Filter by `member`, `defect` and `change` |
| `GET /condition` | | Standing lengths `as_of` the latest closed inspection, by member, by span and in all. `overdue_mm` goes by `since`, which is 1 if left out |
| `GET /condition/:label` | | A member's `stretches`, each with its standing `grade` and `last_seen` |
| `GET /defects` | | The defects left for the next visit, worst first, with `found_in`, `first_stretch` and `measured_in` |

A survey has `seen`, and may have `found`, `measured`, `repaired`, `unreachable` and a `note`.
`repaired` and `unreachable` are lists of defect numbers. A repair gets 422 unless `seen` covers the
defect's whole last stretch. So does a measurement, unless `seen` covers whatever it leaves out of that
stretch. To correct a survey, send all of it again with its current `revision`.

In the history, a `change` is `found`, `measured`, `grew`, `merged`, `repaired` or `unreachable`.
Filtering by `grew` gives every event that has some `growth_mm`, such as that of a defect that grew
and then merged, or of a repaired one whose old tip new damage has passed. A defect is `merged` when
an older one absorbs it.

A list with more pages has `next`, which you pass as `?from=`. For `/defects`, that gets 409
(`list_changed`) if one of the bridge's inspections has closed since the first page, and you start again.

An error has a code in `error`, and a `message`. A write that repeats an `idempotency-key` header within
a day gets the first reply, as long as you're still on that bridge's crew. If that reply was over 1 MiB,
it gets 409 (`already_done`) instead. Sign-ups and logins ignore the header. NOTES.md has the finer
rules and the limits.

## How it's checked
**Proved**
- **Lengths.** A survey counts each millimeter once, at the worst grade that the inspector recorded
  over it. A millimeter under an unreachable defect is never reported as better than that defect's last
  grade: it's unseen, unless the survey grades it at least as badly.
- **Reports.** Each member of an inspection is listed once, with the lengths from its survey as last
  corrected, or as all unseen if it has none. A span's totals are the sums of its members', and the
  bridge's are the sums of its spans'. At each level, graded and unseen lengths add up to the whole.
- **Standing grades.** A member's stretches run from 0 to its end, with no two neighbors alike, and
  each millimeter has the grade and `last_seen` that its surveys give it, oldest first. A grade only
  gets better, and `last_seen` only changes, where a survey graded that millimeter. A known defect's
  stretch never stands as good or unseen, as long as all of its member's surveys kept the rule under
  "The next visit", and no member was removed while it had defects.
- **New members.** A member that's added stands as unseen, with `last_seen` 0, until it's surveyed in a
  later inspection. Earlier surveys under its label never count, and an edit doesn't change which do.
- **Standing lengths.** Each of today's members has one line, under its span, which counts its
  millimeters in each standing grade and those that are overdue. A span's totals and the bridge's are
  the sums of their members'. At each level, the lengths add up to the whole.
- **Opening.** An inspection takes the bridge's growth limit, and keeps it. Its first stops are just
  the members that are planned, have known defects or were missed.
- **Missed neighbors.** Growth marks each neighbor in `widened_by`, and that list never empties again
  during the inspection. If none of a marked member is in its survey's `seen`, and it isn't removed, it
  starts the next inspection as a stop with the same `widened_by`. Every other member starts with none.
  That no label is listed twice is only tested.
- **Overdue plans.** With `overdue_since`, the planned members are just those that are named or have an
  overdue millimeter. A stop's `overdue` has exactly the stretches that were overdue then, in order and
  joined, and never changes. Without `overdue_since`, it's empty.
- **The route** shows every stop and nothing else, in one group for each kind of access. Only a lead
  can take a stop off it, by a drop or by canceling the inspection.
- **Drops.** A stop is never dropped if it has a survey or known defects, if it's marked in
  `widened_by`, or if `overdue_since` planned it. In an open inspection, any other stop can be, even one
  that `/condition` shows as overdue. A drop takes off that stop alone, leaves its member in the report
  and changes no survey. A refused one changes nothing, though which error it gets is only tested.
- **Old defects.** A stop shows the defects that the member's latest earlier survey left. A survey is
  only saved if each is exactly one of measured, repaired and unreachable, and if all of each repaired
  one's last stretch was seen, as was all that each measurement leaves out of its own defect's. So each
  millimeter of a known defect was seen, or is still a defect of that kind at the next visit.
- **The next visit** gets every new or unrepaired defect as it was last measured, by itself or inside a
  merged one, and nothing else. So a repaired defect is gone, and so is any part of a defect that its
  measurement left out. A survey never gives two defects one number.
- **Widening.** Growth beyond the limit since the last measurement makes every adjoining member a stop,
  whether one defect spread, several merged, or a new one was recorded on the end of an old one. Fresh
  damage of the same kind that runs on from an old defect's tips counts in full, with both ends added
  up, whether that defect is measured, repaired or unreachable. Without such growth, a survey adds no
  other stop. src/growth.stet defines growth.
- **The history's `grew` filter** shows every defect that grew, but only this much is proved: it keeps
  each survey's largest growth. That it keeps the rest, and finds every survey, is only tested.
- **Good work is accepted.** A survey of an open inspection is, if it has the right revision, accounts
  for the old defects, saw what it gives up of them, lies on its member, and has at most 500 new and
  unrepaired defects. An open inspection closes if, and only if, every stop has a survey.
- **No route** can change a closed inspection, or members during an open one. Only the crew records on
  a bridge, only a lead manages it, and it always keeps a lead.
- **Sign-up.** While a code is set, `POST /join` only makes an account for a request that has that
  code, and no other route signs anyone up by name and password. That `JOIN_CODE` sets the code, and
  that the right one is let in, is only tested.
- **Privacy.** A route can only reach a bridge's rows, labels, links and crew for someone on that
  crew. Anyone else gets the same 404, whatever is stored. What a route looks up, lists or counts for
  one bridge comes from that bridge alone.

**Where the proofs stop**
- They take the store and sign-in on trust, and say nothing of a call that panics.
- They begin once a request has been read, and end before the reply is written as JSON. That each
  handler passes on what was sent, and that a valid request gets through all of it, is only tested.
- The rules about saved data cover each change, and don't look again at rows that are already saved. So
  they don't vouch for a survey that an earlier version saved.
- That the two `/condition` routes show the proved grades and lengths, as of the latest closed
  inspection, is only tested.
- That a change to a crew finds the account that the lead named is only tested, with e-mail
  addresses and other odd names.
- For privacy, the compiler keeps routes away from the tables, and the claims cover the reads that
  src/stored/ offers today. That one bridge makes no difference to another's writes, the order of its
  lists or where its pages end is only tested. So is the 404 for someone who repeats a write after
  leaving the crew. Timing isn't covered, and account names aren't secret.

**Checked on every change, before it's saved, but not proved.** No inspection closes with a known
defect left out. No member is removed, or made too short, while it has defects.

**Only tested**
- The history's events with their exact growth and which defect shows it, and a merged defect's exact
  number and grade, against a model that looks at each millimeter.
- Routes, drops, reports, standing lengths and overdue plans over a dozen inspections with restarts
  and replaced members, against a plain model.
- The list of defects: what's in it, its order, its pages and each defect's past. So is that the
  pages make up one whole list, or get 409 after a close.
- An outsider's replies, byte for byte, with and without another bridge's members, links and crew.
- The order of stops, spans and members, the history's other filters, and the limits on bridges, crew,
  members, neighbors, inspections and defects.
- That no reply, log or stored data shows the join code.
- That a repair or a shorter measurement which an earlier version saved unseen stays as it was, and its
  inspection still closes. Such a repair's damage still stands.
- Retries after a dismissal, on that bridge and on others.
- Inspectors who act at once, a drop that races a survey, and crashes and disk faults during either.
- The largest bridge and survey, on the built program. So is that the standing routes and an overdue
  plan answer within two seconds, for 5,000 members with five defects and ten surveys each.
- That an inspection opens after 5,000 members have each grown beside 200 neighbors, with nothing seen.
  That takes minutes, so it's run by hand, after `stet build`:

      DATA=$(mktemp -d) PROGRAM=$PWD/tmp/main PORT=8091 URL=http://127.0.0.1:8091 \
        stet run slow/dense_bridge.stet

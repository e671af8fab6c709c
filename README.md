# Bridge Defects, Span by Span

This is an HTTP service for the engineers and crews who inspect bridges. It brings every known crack
and patch of corrosion back at the next visit, widens the search when one has grown, and totals each
member's length by condition grade without counting overlaps twice. It also shows the bridge as it
stands after all of its inspections, and plans a visit for what is overdue.

## How an inspection works
The lead engineer describes a bridge as *members*, which are its beams, joints and decks. Each has a
label such as G1, a span and a length, is reached by foot, boat or lift, and may adjoin others.

A *defect* is a `crack` or `corrosion` along a stretch of one member, in whole millimeters from that
member's start. It's graded `fair`, `poor` or `severe`, and where defects overlap, the worse grade
counts. What was seen and has no defect is `good`, and the rest is `unseen`.

An *inspection* is one visit to the bridge. A *stop* is a member that the crew has to visit in it,
because the lead planned that or the member has known defects, for example. The stops make up the
*route*, which is grouped by access so that a boat or a lift is only needed once.

A *survey* is the crew's record of one stop. It says which stretches they saw and what new defects they
found. It also has to account for each known defect, as measured, repaired or unreachable. The lead can
close the inspection once every stop has a survey, and it then never changes.

If a survey shows that a defect has grown by more than the bridge's growth limit, every adjoining
member becomes a stop too. That is called *widening*, and such a stop's `widened_by` names the
neighbors that caused it.

## Running it
Build the service and start it:

    stet build
    tmp/main

It listens on 127.0.0.1:8080 and keeps its data in data/. `HOST`, `PORT` and `DATA` change those.

Anyone who can reach it can sign up, unless you start it with a `JOIN_CODE` that isn't empty:

    export JOIN_CODE=$(openssl rand -hex 16)  # Give this to your crews.
    tmp/main

`POST /join` then answers 403 unless its `join-code` header is exactly that value. Choose a long
random code, since guesses aren't limited, and put no space at either end, since a header can't carry
that. Existing accounts log in and work without it.

## An example: two visits
Run this in a second terminal, against a service that has no data yet. If you started it with a
`JOIN_CODE`, set the same one here.

```sh
field() { sed -E "s/.*\"$1\":\"([^\"]*)\".*/\1/"; }
token=$(curl -s 127.0.0.1:8080/join -H "join-code: $JOIN_CODE" \
  --json '{"name":"ann","password":"a long password"}' | field token)
api() { curl -s -w '\n' -H "Authorization: Bearer $token" -X "$1" "127.0.0.1:8080$2" --json "$3"; }

# The lead engineer describes the bridge.
bridge=/bridges/$(api POST /bridges '{"name":"Mill Road","growth_limit_mm":50}' | field id)
api PUT $bridge/members/D1 '{"kind":"deck","span":1,"length_mm":12000,"access":"foot","adjoins":[]}'
api PUT $bridge/members/G1 '{"kind":"beam","span":1,"length_mm":12000,"access":"boat","adjoins":["D1"]}'

# The first visit finds a crack.
api POST $bridge/inspections '{"members":["G1"]}'
api PUT $bridge/inspections/1/stops/G1 '{"seen":[{"from_mm":0,"to_mm":12000}],
  "found":[{"kind":"crack","stretch":{"from_mm":1000,"to_mm":1400},"grade":"fair"}]}'
api POST $bridge/inspections/1/close

# The second plans nothing, but has to measure the crack. It has grown by 200 mm, which adds D1.
api POST $bridge/inspections '{"members":[]}'
api GET $bridge/inspections/2/stops/G1
api PUT $bridge/inspections/2/stops/G1 '{"seen":[{"from_mm":0,"to_mm":9000}],
  "measured":[{"defect":1,"stretch":{"from_mm":1000,"to_mm":1600},"grade":"poor"}]}'
api PUT $bridge/inspections/2/stops/D1 '{"seen":[{"from_mm":0,"to_mm":12000}]}'
api POST $bridge/inspections/2/close

api GET $bridge/inspections/2/report  # G1 has 8400 mm good, 600 poor and 3000 unseen.
api GET "$bridge/history?change=grew"
```

A stop that the crew can't reach still needs a survey, with `{"seen":[]}` and any known defects listed
as `unreachable`. Had that happened to D1, it would be a stop in each later inspection, with the same
`widened_by`, until some of it is seen or it's removed.

### The bridge as it stands
A report covers one visit, so a member that wasn't surveyed then is all unseen in it. A millimeter's
*standing grade* comes from all of the closed inspections: it's the last grade that a survey gave it,
or that of worse damage found there since. Its `last_seen` is the inspection that last graded it, or 0,
and it's *overdue since* inspection N if that's below N. A member that's added starts unseen, even if a
removed one had its label.

```sh
api GET $bridge/condition/G1         # 0-1000 good, 1000-1600 poor and 1600-9000 good, last seen in 2,
                                     # and 9000-12000 good, last seen in 1.
api GET "$bridge/condition?since=2"  # 23400 mm good and 600 poor, of which 3000 are overdue.
api GET $bridge/defects              # G1's crack, at 1000-1600. It was found in 1, at 1000-1400.

# The third visit plans for whatever the second didn't see.
api POST $bridge/inspections '{"overdue_since":2}'
api GET $bridge/inspections/3/stops/G1  # Its `overdue` is 9000-12000.
```

### Dropping a stop
When the lift doesn't turn up, a lead can drop a stop from the open inspection, and closing no longer
waits for it. The report lists the member as all unseen, and its standing grades stay as they were. A
survey, or a neighbor's growth, makes it a stop again.

```sh
api DELETE $bridge/inspections/3           # Cancel the third visit, and plan for every member.
api POST $bridge/inspections '{}'
api DELETE $bridge/inspections/3/stops/D1  # This succeeds, with an empty reply.
api DELETE $bridge/inspections/3/stops/G1  # This is refused, since G1 has a known crack.
```

A drop gets 409 if the stop has a survey (`has_survey`), has known defects (`has_defects`), was added
by a neighbor's growth (`widened`) or was planned by `overdue_since` (`overdue`), or if the inspection
is closed (`inspection_closed`). A member that isn't a stop gets 404.

## The API
Sign up with `POST /join` or log in with `POST /login`, and send the token as above. `POST /logout`
ends that session, and `GET /healthz` needs no token. `POST /bridges` adds a bridge, with you as its
lead, and `GET /bridges` lists yours. The rest are under `/bridges/:id`, and a bridge's whole crew can
read them.

| Request | Who writes | What it's for |
|-|-|-|
| `GET`, `PUT` the bridge itself | lead | Its `name` and `growth_limit_mm` |
| `GET /crew`; `PUT`, `DELETE /crew/:name` | lead | An account's `role`: `lead` or `inspector` |
| `GET /members`; `GET`, `PUT`, `DELETE /members/:label` | lead | A `beam`, `joint` or `deck`, reached by `foot`, `boat` or `lift` |
| `GET`, `POST /inspections` | lead | Opens one, for its `members` and whatever is `overdue_since` an inspection. With neither, it visits them all |
| `GET`, `DELETE /inspections/:n` | lead | Its route. `DELETE` cancels one that has no surveys |
| `GET`, `PUT /inspections/:n/stops/:label` | crew | The member's `old_defects`, what was `overdue` if the plan asked, and its survey |
| `DELETE /inspections/:n/stops/:label` | lead | Drops that stop from the route |
| `POST /inspections/:n/close` | lead | Closes it, once every stop has a survey |
| `GET /inspections/:n/report` | | Lengths in each grade, by member, by span and in all |
| `GET /history` | | What happened to each defect. Filter by `member`, `defect` and `change` |
| `GET /condition` | | Standing lengths `as_of` the latest closed inspection, by member, by span and in all. `overdue_mm` goes by `since`, which is 1 if left out |
| `GET /condition/:label` | | A member's `stretches`, each with its standing `grade` and `last_seen` |
| `GET /defects` | | The defects left for the next visit, worst first, with `found_in`, `first_stretch` and `measured_in` |

A survey has `seen`, and may have `found`, `measured`, `repaired`, `unreachable` and a `note`.
`repaired` and `unreachable` are lists of defect numbers. A repair gets 422 unless `seen` covers the
defect's whole last stretch. So does a measurement, unless `seen` covers whatever it leaves out of that
stretch. To correct a survey, send all of it again with its current `revision`.

In the history, a `change` is `found`, `measured`, `grew`, `merged`, `repaired` or `unreachable`.
Filtering by `grew` gives every event that has some `growth_mm`, such as that of a defect that grew
and then merged, or of a repaired one whose old tip new damage has passed. A defect is `merged` when
an older one absorbs it.

A list with more pages has `next`, which you pass as `?from=`. A page has 50 items, unless `?limit=`
asks for 1 to 200. For `/defects`, the next page gets 409 (`list_changed`) if one of the bridge's
inspections has closed since the first, and you start again.

An error has a code in `error`, and a `message`. A write that repeats an `idempotency-key` header within
a day gets the first reply, as long as you're still on that bridge's crew. If that reply was over 1 MiB,
it gets 409 (`already_done`) instead. Sign-ups and logins ignore the header. NOTES.md has the finer
rules.

## Limits and warnings
- One person can add 10,000 bridges. A bridge can have 200 crew, 5,000 members and 10,000 inspections.
  A member can be 100 km long, with 200 neighbors and 500 known defects. A survey can have 500 items in
  each list, and a note of 2,000 characters.
- Those limits don't protect the server. Anyone with an account can fill it, and other crews' surveys
  are then refused.
- An account's name may be an e-mail address, but nobody checks whose address it is. So before you add
  one to a crew, ask its owner whether the account is theirs.
- With 5,000 members, each surveyed ten times, `/condition`, `/defects` and an overdue plan take about
  0.1 s if each member has one defect, and about 1 s if each has 50 defects and 500 separate gaps in what
  was seen. With three times that, `/condition` takes 4 s, and a plan that would have to save all 7
  million gaps gets 413.

## How it's checked
A test tries some inputs, while a proof covers them all. `stet prove` checks the proofs, and
`stet test --scripts` runs the tests.

### What is proved
**The lengths add up.** A survey counts each millimeter once, at the worst grade recorded over it, and
never rates an unreachable defect's stretch as better than its last grade. A report lists each member
once, with the lengths from its survey as last corrected. For every member, every span and the bridge,
the graded and unseen lengths add up to the whole, and each total is the sum of its parts.

**No defect is forgotten.** A stop shows the defects that the member's last survey left. A new survey is
only saved if it accounts for each of them, and saw whatever it gives up of them. The next visit then
gets every new or unrepaired defect, by itself or inside a merged one, and nothing else.

**Growth widens the search.** Growth beyond the limit that the inspection opened with makes every
adjoining member a stop, and a survey without such growth adds no neighbor. Fresh damage of the same
kind that runs on from an old defect's tips always counts in full, even if that defect is called
repaired or unreachable. A widened stop of which nothing was seen starts the next inspection as one
too, unless the member is removed.

**The route is complete.** An inspection starts with just the stops that are planned, have known defects
or were missed in that way. An overdue plan includes every member with an overdue millimeter, and gives
exactly those stretches. The route shows every stop, and only a lead can take one off it. A drop changes
no other stop and no survey, and a lead's is refused in just the cases given above.

**Standing grades follow the surveys.** A grade only gets better, and a millimeter only stops being
overdue, where a survey graded that millimeter. A new member is unseen until it has a survey of its own.
The standing and overdue lengths count each millimeter of today's members once, and add up as a report's
do. As long as a member's surveys left the defects as described above, a known defect's stretch never
stands as good or unseen.

**Good work is accepted.** A survey of an open inspection is saved if it has the right revision, keeps
the rules above, lies on its member and has at most 500 new and unrepaired defects. An open inspection
can be closed if, and only if, every stop has a survey.

**A bridge belongs to its crew.** Only the crew can see it or record on it, and anyone else gets the same
404 whatever is stored. Only a lead manages it, and it always keeps a lead. Nobody can change a closed
inspection, or change the members during an open one. While a join code is set, nobody signs up without
it.

### Where the proofs stop
The proofs take the libraries for storage and sign-in on trust, and say nothing of a request that
crashes. They begin once a request has been read, and end before the reply is written. They cover each
change as it's saved, so they don't vouch for a survey that an earlier version saved. They don't cover
what a reply's timing might reveal, or any way to read the data that's added later. Account names aren't
secret.

Two rules aren't proved, but are checked on every change before it's saved. No inspection closes with a
known defect left out, and no member is removed, or made too short, while it has defects.

### What is only tested
- Each request reaches the proved rules with what was sent, and its reply shows what they worked out.
  That includes the two `/condition` replies being as of the latest closed inspection, and which error a
  refusal gets. A plain model of a bridge checks the replies over a dozen inspections, with restarts.
- The history has the right events and filters, and gives the right growth to the right defect. A merged
  defect gets the right number and grade. The events and merges are compared with a plain model that
  looks at each millimeter.
- The list of defects has the right entries, each with its past, and its pages make up one whole list.
- Stops, spans and members come in the right order, and `widened_by` names no neighbor twice.
- A change to a crew finds the account that the lead named, and someone who has left a crew can't repeat
  a write there. One bridge makes no difference to another's writes, or to the order and pages of its
  lists.
- `JOIN_CODE` sets the code, the right code is let in, and no reply, log or stored data shows it.
- Inspectors can work at the same time. A survey or a drop that was answered outlasts a crash or a disk
  fault, and is safe to send again.
- A survey that an earlier version saved stays as it was, and its inspection still closes.
- The limits on bridges, crew, members, neighbors, inspections and defects are kept, and the largest
  bridge and survey work on the built program. The standing grades and an overdue plan take under two
  seconds for 5,000 members with five defects and ten surveys each.
- An inspection still opens after 5,000 members have each grown beside 200 neighbors, with nothing seen.
  That test takes minutes, so it's run by hand, as slow/dense_bridge.stet describes.

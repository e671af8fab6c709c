# Notes

## Open questions about the spec
- Should a widened stop that nobody saw come back, if an earlier version has already opened the next
  inspection without it? Only the latest closed inspection counts, so it doesn't. An `overdue_since`
  plan still finds it.

## Rules that must always hold
1. A member's graded and unseen lengths add up to its full length, as do a span's and a bridge's.
2. No millimeter is counted twice, and where defects overlap, it takes the worse grade.
3. Every old defect is measured, declared repaired or marked unreachable before an inspection closes.
4. A defect is never forgotten. Until it's declared repaired, it comes back at the next visit, by
   itself or as part of the defect that it merged into.
5. Growth beyond the engineer's limit always adds the adjoining members to the inspection. That
   includes damage that runs on from an old defect of its kind, whatever the survey says of that defect.
6. What a closed inspection found never changes.
7. Only a bridge's crew can see it or record on it, and only a lead engineer can describe it.
8. A new survey never gives up any part of a known defect without seeing that part. So `seen` covers
   all of a repaired defect's last stretch, and all of a measured one's that its measurement leaves out.
9. A new survey never grades an unreachable defect's stretch as better than its last grade.
10. While a join code is set, no account is made without it. No reply, log or stored data shows it.
11. A member's standing lengths add up to its full length, as do a span's and a bridge's.
12. A standing grade only gets better where a closed survey graded that millimeter, and a known
    defect's stretch never stands as good or unseen.
13. An inspection opened with `overdue_since` leaves out no member that has an overdue millimeter.
14. A stop's `overdue` never changes once its inspection has opened.
15. A stop only leaves a route when a lead drops that very stop, or cancels the inspection.
16. A drop never removes or changes a survey.
17. A member that's added stands as unseen until a survey of its own closes.
18. A member that growth added stays a stop, from one inspection to the next, until some of it is seen
    or it's removed.

## Other rules
- A member that an inspection didn't survey is all unseen in its report. Older grades aren't
  carried over, and nor is an unreachable defect's last grade.
- A millimeter under unreachable defects is unseen, unless the survey grades it at least as badly as
  the last grade of every one of them, of either kind.
- A defect is graded wherever it's measured, even outside `seen`. What its measurement leaves out has
  to be in `seen` even if other damage is measured or found there.
- A saved survey keeps its answers when the rules change, and its inspection can still close. A
  correction follows today's rules.
- A millimeter's standing grade starts `unseen`, with `last_seen` 0, and follows its member's surveys
  in closed inspections, oldest first. One that grades it gives it that grade, better or worse, and its
  inspection's number as `last_seen`. One that leaves it unseen changes neither, except that worse
  damage measured or found there worsens the grade.
- Standing grades follow today's rules, even for a survey that an earlier version saved. So damage
  that it gave up unseen, by a repair or a measurement, still stands, though it's no longer listed.
- Standing grades go by position, and are shown for today's members, lengths and spans. So an edit
  keeps them, and they come back if a member is made longer again.
- A member that an earlier version added keeps the standing grades of all of its label's surveys, since
  nothing says when it was added.
- A millimeter is overdue since inspection N if its `last_seen` is below N. N is a whole number from 1
  up, even one that no inspection has yet. Anything else gets 400, even a null, an empty value or a
  number beyond 64 bits.
- With `overdue_since`, the planned stops are the members that have an overdue millimeter and those in
  `members`, and leaving out `members` names none. What the crew doesn't see stays overdue.
- The list of defects has those that closed inspections have left: the worst grade first, and then by
  label and number. A merged defect has the `found_in` and `first_stretch` of the number that it kept.
- An earlier version's cursor for that list gets 409, since it doesn't say when it was read.
- Growth is the length that a defect covers now and didn't at its last measurement, so one that spreads
  at one end and recedes at the other has still grown. The limit applies to each visit.
- A worse grade isn't growth. Nor is a new defect that stands alone, however long it is.
- When defects merge, growth is the new length that none of them covered, or any one's own measured
  growth if that's more. So a "new" crack on the end of an old one counts.
- Old defects as last measured, even repaired or unreachable ones, form runs with the damage of their
  kind that a survey measures and finds. In a run with an old defect's last stretch, the length that no
  old defect covered is growth. The lowest-numbered of those defects shows it as `growth_mm`, unless
  another rule gives it more. That turns `measured` into `grew`, and any other `change` stays.
- Defects of one kind on one member merge when they overlap or meet. The whole takes the oldest number
  and the worst grade, but that visit's lengths use each part's own grade.
- An unreachable defect stays as it was last measured, and doesn't merge until it's measured again.
  Its `growth_mm` is at least the new damage that runs on from it, at both ends together.
- Each member numbers its own defects. A new one's number is final once its inspection closes.
- Widening goes one member out from each that grew. A neighbor that already has a survey is marked in
  `widened_by`, and needn't be surveyed again. A correction never takes a stop away.
- A widened stop whose survey, as last corrected, has an empty `seen` starts the next inspection with
  the same `widened_by`, even if damage was recorded on it, or those members no longer adjoin it or
  exist.
- A stop can't be dropped if it has a survey, has known defects (rules 3 and 4), is marked in
  `widened_by` (rule 5) or has `overdue` stretches (rule 13). That holds even if it was also planned by
  name, or a correction has taken the growth back.
- A stop that can't be reached or dropped still needs a survey, with nothing `seen` and its defects
  unreachable.
- Any member can be surveyed in an open inspection, and so becomes a stop.
- A drop is for one inspection. The member becomes a stop again, though not a planned one, if it's
  surveyed or a neighbor grows beyond the limit.
- In a closed inspection, a drop gets 409 even for an unknown member, or one that isn't a stop.
- Stops go by foot, then boat, then lift, and within each by span and then label.
- A bridge has one open inspection at a time. Its members and growth limit can't change meanwhile.
- A canceled inspection's number is given to the next one.
- An open inspection's report shows the surveys so far. The history has only closed inspections.
- Adjoining is mutual. A member's `adjoins` replaces all of its links, and names members that exist.
- A member with known defects can't be removed, or made too short for them. If its label is used
  again after it's removed, that's a different member, though the history and defect numbers go on.
- A label is 1 to 40 ASCII letters, digits, `-` or `_`, and case matters.
- Without the right join code, a sign-up gets the same 403 whether or not its name is taken.
- Wrong join codes aren't slowed down. Each gets 403, however many are tried.
- A lead adds and removes crew without their consent, and only a lead can take someone off a crew.
- A lead can't change their own role. Bridges and accounts are never deleted.
- Limits: 10,000 bridges added by one person; for a bridge, 200 crew, 5,000 members and 10,000
  inspections; for a member, 100 km, 200 neighbors and 500 known defects; for a survey, 500 items in
  each list and a note of 2,000 characters.

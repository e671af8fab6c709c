# Notes

## Rules that must always hold
1. A member's graded and unseen lengths add up to its full length, as do a span's and a bridge's, both
   in a report and as the bridge stands.
2. No millimeter is counted twice, and where defects overlap, it takes the worse grade.
3. Every old defect is measured, declared repaired or marked unreachable before an inspection closes.
4. A defect is never forgotten. Until it's declared repaired, it comes back at the next visit, by
   itself or as part of the defect that it merged into.
5. A new survey never gives up any part of a known defect without seeing that part. So `seen` covers
   all of a repaired defect's last stretch, and all of a measured one's that its measurement leaves out,
   even if other damage is measured or found there.
6. A new survey never grades an unreachable defect's stretch as better than its last grade. A millimeter
   there is unseen, unless it's graded at least as badly as every unreachable defect over it, of either
   kind.
7. Growth beyond the engineer's limit always adds the adjoining members to the inspection. That
   includes damage that runs on from an old defect of its kind, whatever the survey says of that defect.
   Each stays a stop, from one inspection to the next, until some of it is seen or it's removed.
8. A member that's added stands as unseen until a survey of its own closes. A standing grade only gets
   better where a closed survey graded that millimeter, and a known defect's stretch never stands as
   good or unseen.
9. An inspection opened with `overdue_since` leaves out no member that has an overdue millimeter, and a
   stop's `overdue` never changes afterward.
10. A stop only leaves a route when a lead drops that very stop, or cancels the inspection. A drop never
    removes or changes a survey.
11. What a closed inspection found never changes.
12. Only a bridge's crew can see it or record on it, and only a lead engineer can describe it.
13. While a join code is set, no account is made without it. No reply, log or stored data shows it.

## Other rules

### Members
- A label is 1 to 40 ASCII letters, digits, `-` or `_`, and case matters.
- Adjoining is mutual. A member's `adjoins` replaces all of its links, and names members that exist.
- If a removed member's label is used again, the label's history and defect numbers go on.

### Inspections and stops
- A bridge has one open inspection at a time, and its growth limit can't change meanwhile. A canceled
  inspection's number is given to the next one.
- An open inspection's report shows the surveys so far. The history has only closed inspections.
- Stops go by foot, then boat, then lift, and within each by span and then label.
- Any member can be surveyed in an open inspection, and so becomes a stop.
- `since` and `overdue_since` are whole numbers from 1 up, even one that no inspection has yet. Anything
  else gets 400, even a null, an empty value or a number beyond 64 bits.
- A stop with several reasons to stay refuses a drop with the first of `has_survey`, `has_defects`,
  `widened` and `overdue`, even if it was also planned by name. In a closed inspection, a drop gets 409
  even for an unknown member, or one that isn't a stop.
- A drop is for one inspection. A dropped member that becomes a stop again isn't a planned one.

### Surveys and defects
- A survey with several mistakes is refused for the first of these: its `revision`, the outcomes of its
  old defects, a stretch past the member's end, an unseen repair and an unseen part that a measurement
  leaves out.
- A defect is graded wherever it's measured, even outside `seen`.
- Each member numbers its own defects. A new one's number is final once its inspection closes.
- Defects of one kind on one member merge when they overlap or meet. The whole takes the oldest number,
  with that number's `found_in` and `first_stretch`, and the worst grade. That visit's lengths use each
  part's own grade. An unreachable defect stays as it was, and doesn't merge until it's measured again.
- The list of defects has those that closed inspections have left: the worst grade first, and then by
  label and number.

### Growth and widening
- Growth is new length since the last measurement, and the limit applies to each visit. A worse grade
  isn't growth, and nor is a new defect that stands alone, however long it is. A defect's `growth_mm` is
  the largest that it has of these four kinds, of which src/growth.stet gives examples:
  - *By spreading:* the length that a measured defect covers now and didn't before, even if it has
    receded at the other end.
  - *By merging:* the length of a merged defect that none of its old parts covered, nor an unreachable
    defect that it meets. So a "new" crack on the end of an old one counts. The number that's kept shows
    it.
  - *Around an unreachable defect:* the new damage that runs on from it, at both ends together.
  - *Past old tips:* all the old defects as last measured, even repaired ones, form runs with the damage
    of their kind that's measured and found. The length of a run that none of them covered is shown by
    the lowest-numbered one whose last stretch is in it.
- Any growth turns a defect's `measured` into `grew`, and any other `change` stays.
- Widening goes one member out from each that grew. A neighbor that already has a survey is marked in
  `widened_by`, and needn't be surveyed again. A correction never takes a stop or its mark away.
- A widened stop carries over if its survey, as last corrected, has an empty `seen`. It does even if
  damage was recorded on it, or the members in its `widened_by` no longer adjoin it or exist.

### Standing grades
- A millimeter starts `unseen`, with `last_seen` 0, and follows its member's surveys in closed
  inspections, oldest first. One that grades it gives it that grade, better or worse, and its
  inspection's number as `last_seen`. One that leaves it unseen changes neither, except that worse damage
  measured or found there worsens the grade. Grades go by position, and are shown for today's members,
  lengths and spans. So an edit keeps them, and they come back if a member is made longer again.

### Crews and accounts
- A lead adds and removes crew without their consent, and only a lead can take someone off a crew.
- A lead can't change their own role. Bridges and accounts are never deleted.
- Without the right join code, a sign-up gets the same 403 whether or not its name is taken.

### What an earlier version saved
- It keeps its answers, and its open inspection can still close, but whatever is worked out from it or
  sent afterward follows today's rules, including a correction. So:
  - Damage that a survey gave up unseen, by a repair or a measurement, still stands, though it's no
    longer listed.
  - A member keeps the standing grades of all of its label's surveys, since nothing says when it was
    added.
  - A widened stop that nobody saw doesn't come back if the next inspection was opened without it, since
    only the latest closed inspection counts. An `overdue_since` plan still finds it.
  - A cursor for the list of defects gets 409, since it doesn't say when it was read.

# Notes

## Open questions about the spec
- **What is growth?** Here it's the length that a defect covers now and didn't at its last
  measurement, so one that spreads at one end and recedes at the other has still grown. The limit
  applies to each visit, and a worse grade alone isn't growth. Should slow growth add up over visits?
- **Is merging growth?** When defects merge, growth is the new length that none of them covered, or
  any one's own measured growth if that's more. So a "new" crack on the end of an old one counts,
  even if the old one is unreachable. A new defect that stands alone doesn't, however long it is.
  Should it?
- **What grade has an unreachable defect?** Here its stretch is unseen, except where a defect that
  was measured on this visit lies over it. It could keep its last grade instead.
- **Who uses the service?** The spec names a lead engineer and inspectors, so each bridge has a crew
  with those two roles. Anyone who can reach the service may sign up and add bridges of their own.

## Rules that must always hold
1. A member's graded and unseen lengths add up to its full length.
2. No millimeter is counted twice, and where defects overlap, it takes the worse grade.
3. Every old defect is measured, declared repaired or marked unreachable before an inspection closes.
4. A defect is never forgotten. Until it's declared repaired, it comes back at the next visit, by
   itself or as part of the defect that it merged into.
5. Growth beyond the engineer's limit always adds the adjoining members to the inspection.
6. What a closed inspection found never changes.
7. Only a bridge's crew can see it or record on it, and only a lead engineer can describe it.

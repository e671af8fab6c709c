# Reviews

## 2027-01-07, of d72e2f9

### Bug
**An account that's named with an e-mail address can't be added to a crew, or taken off one.** It's
the same with or without `JOIN_CODE`. A restart doesn't help, and no route confirms or renames an account.

1. `ann` signs up and adds bridge A. `POST /join` with
   `{"name":"bo@example.com","password":"a long password"}` gets 200, and so does that login.
2. Ann sends `PUT /bridges/A/crew/bo@example.com` with `{"role":"inspector"}`.
   - Right answer: 200, and Bo can survey. NOTES.md says that a lead adds and removes crew, and neither
     it nor README.md rules out such a name. If it isn't allowed, the sign-up should have said so.
   - It gave 404, "nobody has signed up by that name", as did `bo%40example.com`. Bo gets 404 for the
     bridge, and signing up again by that name gets 409 `taken`.
3. Bo adds bridge B, and makes Ann a lead of it. `GET /bridges/B/crew` lists `bo@example.com`. Ann sends
   `DELETE /bridges/B/crew/bo@example.com`, and a `PUT` there with `{"role":"inspector"}`.
   - Right answer: the `DELETE` gets 204 and Bo loses the bridge, or the `PUT` gets 200 and demotes him.
   - Both gave the same 404. Bo stays a lead, and nobody can take that away, even if he leaves the firm.

### For the owner to decide
Each was tried, and none breaks a written rule. The growth limit is 50 mm.
- **A measurement can drop most of a defect that nobody saw.** A severe crack at 1000-3000 was measured
  as fair at 1000-1001 with `seen` empty, and then declared repaired with just that millimeter seen.
  `/defects` is then empty and no stop is forced, while 1001-3000 stands as severe. One slip does it
  too: measured at 9000-9040, the crack moved there. Should the part that a measurement gives up have
  to be in `seen`, as a repair does?
- **A new member under an old label stands as good before anyone has seen it.** Beam G1 was surveyed
  good and removed, and a joint in another span was then named G1. It stands as good, last seen in 1,
  and `overdue_since` 1 leaves it out. Should a removal clear the standing grades?
- **A widened stop that nobody saw isn't carried over.** G1's crack grew 1,000 mm, which added D1. D1
  got `{"seen":[]}` and the inspection closed. The next, with `{"members":[]}`, has no stop at D1, which
  still stands as good from an earlier visit. Should it stay a stop until it's seen?
- **Serious damage may not widen.** A crack that grew 50 mm at each of three visits added nothing. Nor
  did its going from fair to severe, a new severe crack of 7 m that starts 1 mm past its tip, or 1 m of
  severe corrosion that meets it. Should any of those add the neighbors?
- **The ticket's problem remains in an overdue plan.** Once it has a survey, an overdue lift stop can't
  be dropped, and the inspection can't be canceled or closed. The only way out is an empty survey, which
  reports the member as surveyed. This is NOTES.md's first open question.
- **A correction leaves no copy of what it replaced.** One person's severe crack was corrected away by
  another, and isn't in the history. Should earlier revisions be kept?
- **Names can look alike.** `ann`, `ＡＮＮ` and `аnn` (with a Cyrillic а) are three accounts, and a crew
  list shows only names. Should sign-up refuse those?

### What was tried, with nothing else found
All of it was on the built server.
- 2,000 random inspections, with 26,000 surveys and corrections, drops, resized members and 39 kills,
  against a separate model of each millimeter. It covered routes, reports, standing grades, overdue
  plans, the least growth that must count, the list of defects, the history's filters and paging.
- Odd numbers, nulls, repeated fields, paths, account names and notes.
- A stranger, an outsider and an inspector on 20 routes. Repeats, with replies of up to 670 KB, across a
  restart and after a dismissal.
- 200 races of a drop, two surveys that widen and a close, and 200 of two leads dismissing each other.
- A kill during writes, which lost nothing that was acknowledged. A second server on the same data, and
  a journal that was cut in half, are both refused at startup.
- 5,000 members with 500 defects each over two visits, and one member with 10,000 surveys. Nothing took
  more than a few seconds. An overdue plan of 7.5 million gaps gets 413, as README.md says.

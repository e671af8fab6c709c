# Reviews

## 2027-01-07, of d72e2f9

### Bug
**An account that's named with an e-mail address can't be added to a crew, or taken off one.** It's
the same with or without `JOIN_CODE`. A restart doesn't help, and no route confirms or renames an account.

1. `ann` signs up and adds bridge A. `POST /join` with
   `{"name":"bo@example.com","password":"a long password"}` gets 200, and so does that login.
2. Ann sends `PUT /bridges/A/crew/bo@example.com` with `{"role":"inspector"}`.
   - Right answer: 200, and Bo can survey. NOTES.md says that a lead adds and removes crew, and neither
     it nor README.md rules out such a name. If it isn't allowed, the sign-up should have said so.
   - It gave 404, "nobody has signed up by that name", as did `bo%40example.com`. Bo gets 404 for the
     bridge, and signing up again by that name gets 409 `taken`.
3. Bo adds bridge B, and makes Ann a lead of it. `GET /bridges/B/crew` lists `bo@example.com`. Ann sends
   `DELETE /bridges/B/crew/bo@example.com`, and a `PUT` there with `{"role":"inspector"}`.
   - Right answer: the `DELETE` gets 204 and Bo loses the bridge, or the `PUT` gets 200 and demotes him.
   - Both gave the same 404. Bo stays a lead, and nobody can take that away, even if he leaves the firm.

### For the owner to decide
Each was tried, and none breaks a written rule. The growth limit is 50 mm.
- **A measurement can drop most of a defect that nobody saw.** A severe crack at 1000-3000 was measured
  as fair at 1000-1001 with `seen` empty, and then declared repaired with just that millimeter seen.
  `/defects` is then empty and no stop is forced, while 1001-3000 stands as severe. One slip does it
  too: measured at 9000-9040, the crack moved there. Should the part that a measurement gives up have
  to be in `seen`, as a repair does?
- **A new member under an old label stands as good before anyone has seen it.** Beam G1 was surveyed
  good and removed, and a joint in another span was then named G1. It stands as good, last seen in 1,
  and `overdue_since` 1 leaves it out. Should a removal clear the standing grades?
- **A widened stop that nobody saw isn't carried over.** G1's crack grew 1,000 mm, which added D1. D1
  got `{"seen":[]}` and the inspection closed. The next, with `{"members":[]}`, has no stop at D1, which
  still stands as good from an earlier visit. Should it stay a stop until it's seen?
- **Serious damage may not widen.** A crack that grew 50 mm at each of three visits added nothing. Nor
  did its going from fair to severe, a new severe crack of 7 m that starts 1 mm past its tip, or 1 m of
  severe corrosion that meets it. Should any of those add the neighbors?
- **The ticket's problem remains in an overdue plan.** Once it has a survey, an overdue lift stop can't
  be dropped, and the inspection can't be canceled or closed. The only way out is an empty survey, which
  reports the member as surveyed. This is NOTES.md's first open question.
- **A correction leaves no copy of what it replaced.** One person's severe crack was corrected away by
  another, and isn't in the history. Should earlier revisions be kept?
- **Names can look alike.** `ann`, `ＡＮＮ` and `аnn` (with a Cyrillic а) are three accounts, and a crew
  list shows only names. Should sign-up refuse those?

### What was tried, with nothing else found
All of it was on the built server.
- 2,000 random inspections, with 26,000 surveys and corrections, drops, resized members and 39 kills,
  against a separate model of each millimeter. It covered routes, reports, standing grades, overdue
  plans, the least growth that must count, the list of defects, the history's filters and paging.
- Odd numbers, nulls, repeated fields, paths, account names and notes.
- A stranger, an outsider and an inspector on 20 routes. Repeats, with replies of up to 670 KB, across a
  restart and after a dismissal.
- 200 races of a drop, two surveys that widen and a close, and 200 of two leads dismissing each other.
- A kill during writes, which lost nothing that was acknowledged. A second server on the same data, and
  a journal that was cut in half, are both refused at startup.
- 5,000 members with 500 defects each over two visits, and one member with 10,000 surveys. Nothing took
  more than a few seconds. An overdue plan of 7.5 million gaps gets 413, as README.md says.

## 2027-01-07, a second review, of ee7c9c8
This looked where the first didn't. The code is the same, and the bug above is still there.

### Bug
**A repeated survey gets 409 in place of its first reply, if that reply was over 1 MiB.** It's minor:
it takes a very large member, and the survey is saved, just once.

1. Add a member D of 100,000,000 mm.
2. For each n from 1 to 56, open an inspection with `{"overdue_since":1}`, and survey D with 500 `seen`
   stretches. For i from 0 to 499, each is 1,000 mm long and starts at 200000i + 3000n. Send that `PUT`
   twice with `idempotency-key: k<n>`, and close the inspection.
   - Right answer: each repeat gets the first reply, with 200. README.md says so of any write that's
     repeated within a day, and gives no limit on size.
   - That held up to 55. In 56, the first reply had 27,501 `overdue` stretches in 1,058,251 bytes, and
     the repeat got 409 `already_done`.

README.md's sentence doesn't hold for accounts either, if it's meant to. Under one key, a repeated
`POST /join` gets 409 `taken`, and a repeated `POST /login` gets a new token.

### For the owner to decide
Each was tried, and none breaks a written rule.
- **One account can stop every crew's surveys for good.** README.md names this gap. With 256 MB of memory,
  an outsider filled the server in 33 s, with members and empty inspections. Another crew's 100 surveys
  all got 507, as did 100 more after a restart. No route removes a bridge, a closed inspection or an
  account. Should there be a quota, or a way to remove those?
- **One bridge's overdue plan holds up everyone's surveys and logins.** An outsider took 30 s to give 8
  members 900 surveys each, with 500 new gaps in each. `/condition` then took 27 s, and each overdue plan
  ran for 10 s and got 422. Meanwhile, another crew's survey and a login waited 10 s. A real bridge is
  unlikely to get there: with 5,000 members, 50 defects each and 60 visits, a plan took 1.6 s. Should a
  plan be able to hold up other bridges?
- **Damage that an earlier version missed gets no visit.** On 100a423, an open inspection declared a severe
  crack repaired without seeing it, and found 2 m of new crack on the tip of another that it declared
  repaired. After the upgrade, the neighbor could be dropped, and the inspection closed. The unseen
  crack stands as severe but isn't in `/defects`, and `change=grew` is empty. NOTES.md allows all that,
  but nothing points the lead to such surveys. Should an upgrade list them?
- **Paging through `/defects` can miss the worst one.** After the first page was read, an inspection closed
  in which a fair crack became severe. It was on neither that page nor the next, which was the last, and
  the list has no `as_of` to show the change. Should such a cursor start again?
- **An outsider can put a look-alike bridge in someone's list.** Eve gave her bridge the name of Ann's, and
  added Ann as an inspector. Ann's list has both, and leaving gets 403. A survey sent to the wrong one
  would go to Eve. Should people be able to leave a crew?
- **A password can't be changed or reset.** A logout ends one session, and the others go on. So a leaked
  password works for good, and a bridge whose only lead forgets theirs can't open or close an inspection.
  Should there be a way to do either?

### What was tried, with nothing else found
All of it was on built servers.
- Upgrades from 98d83e8, 100a423, 1ad4fc9 and b592612, and through all four in turn, on 150 random
  bridges that each had an open inspection. Replies, sessions and repeats were kept. Drops, standing
  grades and each defect's past were then right. Going back to b592612 works, and 98d83e8 refuses to start.
- 27,000 events, against a separate model of their exact growth, `change`, merges and grades.
- README.md's examples as written, with and without a join code. Fifteen odd join codes, of which only the
  empty one left sign-up open. Names with punctuation on a crew, wrong passwords, and a logout before a kill.
- Writes that fail for lack of disk, and a data folder that's linked, moved or replaced while in use.
  Nothing that was acknowledged was lost, and nothing that was refused was saved.
- 5,000 members with up to 200 neighbors each, all grown. Overdue plans of up to 5 million gaps open and
  cancel in under a second each, and one of 5.5 million gets 413.

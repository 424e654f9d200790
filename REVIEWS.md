# Reviews

## 2027-01-08, at 6686e56

All of this was run against the built server. Two bugs were found.

Tried, with nothing else wrong:
- About 4,900 random tournaments, with groups, ties, orders, open choices, corrections, withdrawals and new draws. Each step was checked for grace that was missing, cut short or started again. A few hundred moved a deadline, and those that I read follow NOTES.md's rules on overlapping mistakes and on new draws. All 42,000 previews matched the real result.
- About 5,400 tournaments played twice, with one mistake and without. They differed from the rules only as in bug 1.
- Removals by each role and by a stranger, with another delegation's ids, repeated, after a kill and restart, and at the same time as a ranking, a transfer and an edit. Transfers were followed through a real changeover.
- Odd member names, partial settings, misspelled fields, and dates in the years 0 and 9999.
- 250 groups of 4 with 1,000 staff, and 4 groups of 32. The slowest request that was timed, a preview of 200 teams, took 0.3 s.

Not tried: full memory, a full disk, and waiting for grace to run out. The deadlines below are read from each door's `until`.

### Bug 1: swapping a group match's home and away before correcting its result gives wrong deadlines

An organizer who had the sides the wrong way round would mend both. In each case, group g has teams a, b and c, with one athlete each, and matches ab, ac and bc. The points and grace are the defaults. The scale gives 1 staff pass for one athlete, and 2 for two. The times t1 to t5 are in order.

**A team and its staff are locked out early.** Norway has b and one of the staff. The final is g's first place against team d.
1. At t1, a beats b. At t2, c is wrongly entered as beating b, so b is out. At t3, a beats c.
2. At t4, `PATCH /matches` sends bc with `home` c and `away` b, and all else the same.
3. At t5, bc is corrected to b beating c.

Right: b's athlete and staff have the village until t3 + 48 h, since b could have come first until t3. NOTES.md says "If a mistake put a team out sooner than the right result or order would have, correcting it gives the team that later time", and SPEC.md that a correction restores exactly what the mistake removed. Without step 2, the program gives that.

Seen: both have it until t2 + 48 h.

**Staff who were already out get new grace.** Norway has a and c, and staff s1 and s2. The final is g's first place against its second.
1. At t1, a and b tie. At t2, b beats c. At t3, a is wrongly entered as beating c, so c and s2 are out.
2. At t4, `PATCH /matches` swaps ac's `home` and `away`.
3. At t5, ac is corrected to c beating a.

Right: s2 keeps t3 + 48 h. Norway has had one athlete in since t3, with either result, and rule 3 starts no grace for a place that was already out. Without step 2, the program gives that.

Seen: s2 has the village until t4 + 48 h, however long after t3 that is.

The random runs showed such differences too when the mistake was put back or withdrawn after the swap.

### Bug 2: a new team starts as eliminated if a deleted team had its code

This can happen when a team was entered under the wrong delegation, since moving it means deleting it.
1. Draw group g with matches ab, ac, bc and ax, and a final for its first two places. Team x is Sweden's.
2. Enter a beating b, and correct that to b beating a.
3. Draw again without ax. Delete x's athlete, and then team x.
4. Enter a team x for Norway, housed in the village, with one athlete.

Right: the athlete is `active`. NOTES.md says "A team that has never been drawn counts as competing", and a new team y that's entered beside it is.

Seen: the athlete is in `grace` at once, and the village shuts 48 h after step 2's correction.

### For the owner to decide

README.md or NOTES.md gives each of these, and each was seen. They aren't bugs, but they could hurt someone.
- **During play, a manager often can't remove someone who has gone home.** With three passes and five staff, removing the second gets 409 `needs_transfer`, and the gate still admits that pass. That's the case that the ticket was written for. It's refused with no reserves too, if someone lower on the list is out, even once their grace has ended. This is the open question in NOTES.md.
- **A second group stage can't be drawn ahead.** A group match can't take a place (400 `bad_group`). So unless some other match takes the places, even the first group's winner is out after its last match, and its grace runs down until the next group is drawn.
- **Putting back a result gives no notice.** The team that it puts out goes from `active` straight to its old deadlines, which may have passed.
- **Withdrawing a result and entering it again gives the loser fresh grace,** however long ago it went out.
- **Deleting an athlete can shut staff out of their housing at once.** With two athletes and three passes, deleting one made the third pass `inactive`, with no grace.
- **A transfer's giver gets no warning from their pass.** Its village door shows no `until` while the transfer waits. If the receiver was a reserve, the giver is `inactive` from the changeover, which is 04:00 by default.

# Reviews

Bugs 1, 2, 3 and 5 below have been fixed, and so have two of the second review's points for the owner: a staff member's new name keeps their transfer, and a group's new code keeps its order. The owner has chosen to leave the rest as they are, including bugs 4 and 6, and the refusal of a manager's removal that would hand on a pass.

## 2027-01-08, at 6686e56

All of this was run against the built server. Two bugs were found.

Tried, with nothing else wrong:
- About 4,900 random tournaments, with groups, ties, orders, open choices, corrections, withdrawals and new draws. Each step was checked for grace that was missing, cut short or started again. A few hundred moved a deadline, and those that I read follow NOTES.md's rules on overlapping mistakes and on new draws. All 42,000 previews matched the real result.
- About 5,400 tournaments played twice, with one mistake and without. They differed from the rules only as in bug 1.
- Removals by each role and by a stranger, with another delegation's ids, repeated, after a kill and restart, and at the same time as a ranking, a transfer and an edit. Transfers were followed through a real changeover.
- Odd member names, partial settings, misspelled fields, and dates in the years 0 and 9999.
- 250 groups of 4 with 1,000 staff, and 4 groups of 32. The slowest request that was timed, a preview of 200 teams, took 0.3 s.

Not tried: full memory, a full disk, and waiting for grace to run out. The deadlines below are read from each door's `until`.

### Bug 1: swapping a group match's home and away before correcting its result gives wrong deadlines

An organizer who had the sides the wrong way round would mend both. In each case, group g has teams a, b and c, with one athlete each, and matches ab, ac and bc. The points and grace are the defaults. The scale gives 1 staff pass for one athlete, and 2 for two. The times t1 to t5 are in order.

**A team and its staff are locked out early.** Norway has b and one of the staff. The final is g's first place against team d.
1. At t1, a beats b. At t2, c is wrongly entered as beating b, so b is out. At t3, a beats c.
2. At t4, `PATCH /matches` sends bc with `home` c and `away` b, and all else the same.
3. At t5, bc is corrected to b beating c.

Right: b's athlete and staff have the village until t3 + 48 h, since b could have come first until t3. NOTES.md says "If a mistake put a team out sooner than the right result or order would have, correcting it gives the team that later time", and SPEC.md that a correction restores exactly what the mistake removed. Without step 2, the program gives that.

Seen: both have it until t2 + 48 h.

**Staff who were already out get new grace.** Norway has a and c, and staff s1 and s2. The final is g's first place against its second.
1. At t1, a and b tie. At t2, b beats c. At t3, a is wrongly entered as beating c, so c and s2 are out.
2. At t4, `PATCH /matches` swaps ac's `home` and `away`.
3. At t5, ac is corrected to c beating a.

Right: s2 keeps t3 + 48 h. Norway has had one athlete in since t3, with either result, and rule 3 starts no grace for a place that was already out. Without step 2, the program gives that.

Seen: s2 has the village until t4 + 48 h, however long after t3 that is.

The random runs showed such differences too when the mistake was put back or withdrawn after the swap.

### Bug 2: a new team starts as eliminated if a deleted team had its code

This can happen when a team was entered under the wrong delegation, since moving it means deleting it.
1. Draw group g with matches ab, ac, bc and ax, and a final for its first two places. Team x is Sweden's.
2. Enter a beating b, and correct that to b beating a.
3. Draw again without ax. Delete x's athlete, and then team x.
4. Enter a team x for Norway, housed in the village, with one athlete.

Right: the athlete is `active`. NOTES.md says "A team that has never been drawn counts as competing", and a new team y that's entered beside it is.

Seen: the athlete is in `grace` at once, and the village shuts 48 h after step 2's correction.

### For the owner to decide

README.md or NOTES.md gives each of these, and each was seen. They aren't bugs, but they could hurt someone.
- **During play, a manager often can't remove someone who has gone home.** With three passes and five staff, removing the second gets 409 `needs_transfer`, and the gate still admits that pass. That's the case that the ticket was written for. It's refused with no reserves too, if someone lower on the list is out, even once their grace has ended. This is the open question in NOTES.md.
- **A second group stage can't be drawn ahead.** A group match can't take a place (400 `bad_group`). So unless some other match takes the places, even the first group's winner is out after its last match, and its grace runs down until the next group is drawn.
- **Putting back a result gives no notice.** The team that it puts out goes from `active` straight to its old deadlines, which may have passed.
- **Withdrawing a result and entering it again gives the loser fresh grace,** however long ago it went out.
- **Deleting an athlete can shut staff out of their housing at once.** With two athletes and three passes, deleting one made the third pass `inactive`, with no grace.
- **A transfer's giver gets no warning from their pass.** Its village door shows no `until` while the transfer waits. If the receiver was a reserve, the giver is `inactive` from the changeover, which is 04:00 by default.

## 2027-01-08, a second review, at d8f4dd9

This looked where the first review didn't, again on the built server. Four more bugs were found, numbered on from its two, which are still open.

Tried, with nothing else wrong:
- A real hour of grace, in a knockout and in a group, with the server down over a transfer's changeover. Gates admitted a second before the end and refused a second after. A correction then restored the passes.
- 600 championships that three earlier releases had saved. Each kept its passes, transfers and results, and then took corrections and a group.
- About 2,300 tournaments played twice, with harmless new draws and without. New start times, listing a group's matches in another order, and swapping sides (outside bug 1's case) changed nothing. A new code for an unplayed match moved one staff deadline in 778 runs, among overlapping corrections, and I didn't judge that one. A new code for a group gave bug 3.
- 45,000 random steps that moved matches between groups, changed the points, deleted teams and previewed. None got a 5xx.
- Full memory. Disk writes that fail, by a limit on file size, which lost nothing that had been accepted. Data files cut short, damaged or missing, a linked folder, and two servers on one folder.
- Look-alikes of a founder's name. The next changeover in about 600 time zones. It matched Python's except in parts of Canada, Cuba, Morocco and Western Sahara. The program's zone data is newer (2026f against 2025b), so I couldn't check those.
- 50 gates at once on the largest groups, at 210 checks a second or more, and a championship with 300,000 people.

Not tried: a disk that's really full, and a clock that's set back.

### Bug 3: changing a group's code before correcting its result gives wrong deadlines

These are bug 1's two cases, with no sides swapped. In each, replace step 2 with this: at t4, `PUT /matches` sends the same draw, with `h` for `g` in the group's matches and in the final's places.

| Case | Right, for the reasons in bug 1, and given without step 2 | Seen |
|-|-|-|
| A team and its staff are locked out early | b's athlete and staff have the village until t3 + 48 h | t2 + 48 h |
| Staff who were already out get new grace | s2 keeps t3 + 48 h | t4 + 48 h |

155 of 752 random tournaments differed after such a draw. So a cure for swapped sides alone won't be enough.

### Bug 4: results are refused when memory is nearly full

1. Start with `STET_MEMORY=512M` and no `FOUNDERS`. Found a championship with 200 matches.
2. As other members, fill the memory as test/full.stet does: give each of many championships the largest draw that's accepted, with 32 sources a side. I used team codes of 40 characters.
3. In the first championship, enter the 200 results and then correct each, one request after another.

Right: each gets 200. NOTES.md says that "a small reserve still lets organizers enter, correct and withdraw results and orders".

Seen: 160 of the 400 got 507. It varies from run to run, and others at 512M and 256M had no refusal. With a championship of 2,000 matches:
- At 64M, the size in test/full.stet, 40 of 50 results sent a second apart got 503 or 500, as did all five withdrawals. A restart didn't help. Every login got 503 too.
- At 256M, a result got 500 after about 1,100 had been entered, and again 10 s later. It worked after 20 s.

### Bug 5: deleting one delegation's team moves another's deadline

Group g has matches ab, ac, bc and ax, and the final is its first place against d. Norway has b, with one athlete and one of the staff. Sweden has x.
1. At t1, a beats b. At t2, b beats c. At t3, a beats x, so b is out. At t4, a beats c.
2. Draw ax again with no `group`, withdraw its result, and draw again without it. b still has the village until t3 + 48 h.
3. Delete x's athlete, and then team x.

Right: step 3 changes nothing for Norway. NOTES.md counts grace "from the result, the order or the change to the draw that put a team out", and deleting a team that isn't drawn changes none of those.

Seen: b's athlete and staff now have the village until t4 + 48 h.

### Bug 6: a very large championship can't be deleted

Right: its organizer's `DELETE` gets 204, since it's within the quotas. Both cases are far larger than a real event.
- **Many people.** With 300 delegations, each of about 500 athletes and 500 staff, all three tries got 422 `over_cpu`. With half as many people it worked, in 0.85 s.
- **The one that filled the memory.** At `STET_MEMORY=256M`, filled as in bug 4, deleting a championship with 1,000 or 2,000 of those matches got 507 `memory`, even after a restart. So did emptying the largest one's draw. It worked once the smaller ones were deleted, or with more memory.

### For the owner to decide

Each was seen. They aren't bugs, but they could hurt someone.
- **Clearing a draft draw eliminates its teams.** After `PUT /matches` with no matches, before any play, they and their staff are in `grace`, and their housing shuts in 48 h unless they're drawn again.
- **Mending a staff member's name can drop their transfer.** `PUT D/staff/ID` with only `name` makes the pass not transferable, and the waiting transfer is gone, with no word of it in the reply.
- **Changing a group's code drops its order.** A team that the order had put out is `active` again.
- **More than 20 gates can't share an account.** Each further login ends another's session, and that one gets 401. It's the server library's default, which README.md doesn't mention.
- **A data file that's cut short after a crash can bring back someone who was removed.** The server starts without the lost changes, and says so only in its log. After a clean shutdown, it refuses such a file.

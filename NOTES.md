# Notes

## Open questions
- **Should a knockout match that no longer leads on keep the deadlines from its last correction?** Suppose that a semifinal is corrected, and a team that was already out keeps its old deadline. A new draw then cancels the final and moves the semifinal into a group, and it's corrected again, to a tie. That team's grace now counts from the first correction, which is against rule 3. A group's match keeps such deadlines. It's left as it is, since the ticket that found it was to change no answer. To mend it, have `dated_as` in src/core/corrections.stet always keep `exits`, and drop `Result.is_for_group`.

## Rules that must always hold
1. Nobody is treated as eliminated while a placement match, or any other, remains possible for them.
2. Outside grace periods, a delegation never has more working staff passes than its allowance. The staff who stay are those at the top of its list.
3. Correcting a result or a group's order restores exactly the access that the mistake removed. It starts grace only for a team that it puts out and a staff place that it takes outside the allowance, and never for a team or a place that was already out.
4. Once play has begun, a delegation moves a pass only by a transfer. That moves only transferable passes, only overnight, and never makes an extra pass.
5. A preview shows what the result would really do, and changes nothing.
6. Only organizers run a championship. No delegation sees or changes another's people, so a manager removes only their own staff.
7. With `FOUNDERS` set, nobody else founds a championship.
8. However a group's remaining matches and its order turn out, each team finishes between its best and worst place, and no two teams fill one place.
9. A removed person's pass never opens a door again, even after a restart or a correction.
10. Swapping a match's sides, or changing a group's code, never changes anyone's access, then or later. Changing only a person's name changes nothing else.
11. Deleting a team changes nobody else's access, then or later, except that its delegation's staff lose a site that only it had. A new team with its code starts afresh.

## Other rules
A *staff place* is a position on a delegation's ranked list. README.md explains *leads on*, *put back* and *suspended*.

### Going out
- A team with no match left is out, whether it won or lost, so the champion's access winds down like any other's. A team that has never been drawn counts as competing.
- Grace counts from the result, the order or the draw that put a team out, even if that's a result between two other teams of its group. So enter the later rounds before the results that lead to them.
- A result can be entered before its match starts, as for a walkover. One that's withdrawn and entered again gives fresh grace, even if it was withdrawn by mistake.
- An athlete in several teams counts once, until the last of them is out. With no athletes competing, the allowance is 0.
- Changes to the scale, the grace hours or the athletes apply at once, with no grace of their own.

### Corrections
These apply to a result, and to an order that counts. In a group, a correction is one for all of its teams and their staff. An order that replaces one that doesn't count is a new one, and gives fresh grace.
- A team or a staff place that a correction puts out gets its full grace from then. One that was already out keeps its time, or gets the time that the right result or order would have given it, if that's later.
- Putting back a result, or correcting one that doesn't lead on, goes back to old deadlines for athletes and staff, even if those have passed.
- Where mistakes overlap, a staff place counts from the last time that it was within the allowance, either as the results really stood then, or if all of them had been right in the first place. A team that a withdrawal or a new draw brings back counts as if it hadn't left. A team that's in only by one mistake is dated by a second correction in its group, even after the first is put back.
- A suspended result is shown with `"counts":false`, and its teams are in again. If the correction is undone, it counts again, and athletes and staff go back to its time. It ends if its match is canceled. If a new draw makes it count again, grace counts from that draw for the teams that are left with no match.
- A suspended result or an order that names a deleted team is still shown with its code, but never counts again, even for a new team with that code.
- A correction doesn't undo rankings or transfers that were made meanwhile. The restored places go to whoever holds them now.

### Draws and groups
- A new draw is refused if it would undo a result that counts. That includes taking a tie out of every group, and leaving a team unsure of the place that it played a match in.
- If a new draw passes over a match's winner or loser, that applies to whichever team it turns out to be after a correction. If it passes over a place, that applies to whichever teams could still take it then. A side that was settled by naming a team keeps that team, until it's drawn again.
- A draw that takes a new place, or changes a group's matches, leaves the deadlines of those who stay out.
- A group's teams are those in its matches, and a match can take only a place that the group has.
- A match may take the winner or loser of a group match. After a tie, that source gives nobody, and keeps nobody in.
- An order is kept until it's withdrawn or replaced, or its group has no matches.
- Sending the same `points` again is no change, so it's accepted after a result too.

### Staff lists
- New staff join the bottom of the list.
- Once play has begun, a manager can only reorder staff who stand alike: those who are active, those whose places went out at the same time, or those whom even the full delegation's allowance doesn't reach. A manager's removal can't move anyone between those either, even into a place whose grace has ended. An organizer can rank and remove freely.
- A transfer can be booked at any hour, and its time is fixed then. At that changeover the two people swap places on the list, unless the receiver already ranks higher. If the giver's place has gone out meanwhile, the receiver gets what's left of its grace. A transfer is dropped if either person stops being transferable.

### The rest
- A preview plays a match even against an unknown opponent, as if the result came at its start. The real deadlines are later by the length of the match.
- A site can't change its kind. Sites and delegations can't be deleted while they're in use. Team codes are unique in a championship.
- A member has one role in a championship. A member's name can't be an email address. Someone who isn't a founder gets 403 for founding a championship even if its settings are invalid.
- A member founds at most 50 championships. Each has at most 5,000 roles, 100 sites, 300 delegations, 1,000 steps in its scale and 2,000 matches, with 32 sources a side. A delegation has at most 200 teams, 1,000 athletes and 1,000 staff. A team has at most 10 sites, and an athlete 20 teams. Grace is at most a year.

# Notes

## Open questions
- **When a team is deleted, should its own delegation's staff keep a site that only that team had?** The ticket says that deleting a team must change nobody's pass. But staff get every site that one of their delegation's teams has, even a team with no athletes, and the ticket doesn't name that rule. So here they lose that site with the team, as they did before, and nothing else changes. The alternatives are to give staff no site from a team without athletes, which would shut out staff who arrive first, or to let them keep a site that none of their teams has.
- **Should a knockout match that no longer leads on keep the deadlines from its last correction?** Suppose that a semifinal is corrected, and a team that was already out keeps its old deadline. A new draw then cancels the final and moves the semifinal into a group, and it's corrected again, to a tie. That team's grace now counts from the first correction, which is against rule 3. A group's match keeps such deadlines. It's left as it is, since the ticket that found it was to change no answer. To mend it, have `dated_as` in src/core/corrections.stet always keep `exits`, and drop `Result.is_for_group`.

## Rules that must always hold
1. Nobody is treated as eliminated while a placement match, or any other, remains possible for them.
2. Outside grace periods, a delegation never has more working staff passes than its allowance.
3. Correcting a result or a group's order restores exactly the access that the mistake removed. It starts grace only for a team that it puts out and a staff place that it takes outside the allowance, and never for a team or a place that was already out.
4. The staff who stay are those at the top of their delegation's list.
5. Once play has begun, a delegation moves a pass only by a transfer. That moves only transferable passes, only overnight, and never makes an extra pass.
6. A preview shows what the result would really do, and changes nothing.
7. Only organizers run a championship, and no delegation sees or changes another's people.
8. With `FOUNDERS` set, nobody else founds a championship.
9. However a group's remaining matches and its order turn out, each team finishes between its best and worst place.
10. No two teams fill one place in a group.
11. A removed person's pass never opens a door again, even after a restart or a correction.
12. A manager removes only their own delegation's staff.
13. Swapping a match's sides, or changing a group's code, never changes anyone's access, then or later.
14. Deleting a team changes nobody else's access, then or later, and a new team with its code starts afresh. Its delegation's staff do lose a site that only it had.
15. Changing only a person's name changes nothing else.

## Other rules
- A venue opens to a team once it's sure to play a particular match there, and stays open until the team is out. Staff get every site that one of their delegation's teams has.
- Grace counts from the result, the order or the change to the draw that put a team out, even if that's a result between two other teams of its group. So enter the later rounds before the results that lead to them. A team that has never been drawn counts as competing.
- A team with no match left is out, whether it won or lost. So the champion's access winds down like any other's.
- An athlete in several teams counts once, until the last of them is out. With no athletes competing, the allowance is 0.
- Changes to the scale, the grace hours or the athletes apply at once, with no grace of their own.
- A result can be entered before its match starts, as for a walkover. Only a group match can end in a tie.
- A team that a correction puts out gets its full grace from then, and one that was already out keeps the deadlines that it had.
- A staff place that a correction takes outside the allowance gets its grace from then too. One that was already outside counts from the later of the time that it had, and the time that it would have had if the right result had been entered in the first place.
- Where mistakes overlap, a staff place counts from the last time that it was within the allowance, either as the results really stood then, or if all of them had been right in the first place. So two teams count together only if they were in together, or should have been. A team that a withdrawal or a new draw brings back counts as if it hadn't left.
- A correction that an earlier release saved keeps the staff deadlines that it had.
- Two corrections go back to old deadlines, for athletes and staff, even if those have passed: reversing a match that leads nowhere, such as a final, and putting back the result that the last correction replaced.
- A result that's withdrawn and entered again gives fresh grace, even if it was withdrawn by mistake.
- If a correction puts another team in a later match, that match's result is kept but doesn't count (`"counts":false`), so its teams are in again. It counts again if the correction is undone, unless its match was canceled meanwhile. If that match is drawn again meanwhile, grace counts from the new draw for the teams that this leaves with no match.
- When a suspended result counts again, staff go back to its time with their athletes, though they were active just before.
- If a new draw passes over a match's winner or loser, that applies to whichever team it turns out to be after a correction. A side that was settled by naming a team keeps that team, until it's drawn again.
- A new draw is refused if it would undo a result that counts.
- New staff join the bottom of the list. Deleting someone ends their pass at once, and moves up those below.
- Once the first match has started or has a result, a manager can only reorder staff within a group: those who are active, those whose places went out at the same time, or those whom even the full delegation's allowance doesn't reach. An organizer can rank freely.
- From then on, a manager's removal is refused too if it would move anyone up into another of those groups. That includes a place whose grace has ended, since a correction may restore it. An organizer can remove anyone.
- Organizers mark staff passes as transferable. A delegation asks for a transfer at any hour, and at the next nightly changeover two such people swap places on its ranked list.
- A transfer goes from an active pass to one that isn't, and each person can have one waiting. Its time is fixed when it's booked. It's dropped if either person is deleted or stops being transferable, and does nothing if the receiver ranks higher by then. If the giver's place has gone out meanwhile, the receiver gets what's left of its grace.
- A correction doesn't undo rankings or transfers that were made meanwhile. The restored places go to whoever holds them now.
- A preview plays each team's earliest unplayed match, even against an unknown opponent, as if the result came at its start. The real deadlines are later by the length of the match.
- A site can't change its kind. Sites, teams and delegations can't be deleted while in use. Team codes are unique in a championship.
- A suspended result or an order that names a deleted team is still shown with its code, but never counts again, even for a new team with that code.
- Someone who isn't a founder gets 403 for founding a championship even if its settings are invalid.
- A member has one role in a championship, and a championship always has an organizer. A member's name can't be an email address.
- When the server's memory is nearly full, other changes get 507, but a small reserve still lets organizers enter, correct and withdraw results and orders, and delete people and roles, and lets managers remove staff. The reserve can run out, and then those are refused too, and so may a login be.
- Quotas: a member founds 50 championships. Each has 5,000 roles, 100 sites, 300 delegations, 1,000 steps in its scale and 2,000 matches, with 32 sources a side and 32 teams a group. A delegation has 200 teams, 1,000 athletes and 1,000 staff. A team has 10 sites, and an athlete 20 teams. Grace is at most a year.

### Groups
- A group's teams are those in its matches, each of whose sides is one named team. A match can take only a place that a group has, and is listed after all of that group's matches.
- A team is in while an undecided match takes any place from its best to its worst. It fills a place once that's both, and only then is it sure to play there.
- A match may take the winner or loser of a group match. After a tie, that source gives nobody, and keeps nobody in.
- The points can't change while a group match has a result. Sending the same ones again is no change.
- An order is kept until it's withdrawn or replaced, or its group has no matches. It counts only while the group is finished, with the teams and points that it was given for.
- A new draw undoes a result, and so is refused, if it takes a tie out of every group, or leaves a team unsure of the place that it played a match in.
- Changing a group result, or an order that counts, is a correction for all of the group's teams and their staff, and every rule above applies to it. It leads somewhere if any match takes one of the group's places. An order that replaces one that doesn't count is a new one, and gives fresh grace.
- If a mistake put a team out sooner than the right result or order would have, correcting it gives the team that later time.
- A team that's in only by one mistake is dated by a second correction in its group, even after the first is put back.
- If a new draw passes over a place, that applies to whichever teams could still take it then, even after a correction. A draw that takes a new place, or changes a group's matches, leaves the deadlines of those who stay out.

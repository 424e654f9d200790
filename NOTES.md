# Notes

## Open questions
- **When does grace begin after a correction?** A team that a correction puts out gets its full grace from then. A team that is out either way, as after a final, keeps its deadlines. Going back to an earlier result brings back that result's deadlines, even if they have passed, since the spec says "exactly". To give fresh grace instead, withdraw the result and enter it again.
- **What does "transfer certain passes overnight" mean?** Here organizers mark staff passes as transferable. A delegation asks at any hour, and at the next nightly changeover two such people swap places on its ranked list.
- **Does the champion stay?** Here a team with no match left is out, whether it won or lost, and its access winds down like any other's.

## Rules that must always hold
1. Nobody is treated as eliminated while a placement match, or any other, remains possible for them.
2. Outside grace periods, a delegation never has more working staff passes than its allowance.
3. Correcting a result restores exactly the access that the mistaken result removed.
4. The staff who stay are those at the top of their delegation's list.
5. A transfer moves only transferable passes, only overnight, and never makes an extra pass.
6. A preview shows what the result would really do, and changes nothing.
7. Only organizers run a championship, and no delegation sees or changes another's people.

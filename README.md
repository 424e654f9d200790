# Accreditation Until Elimination

An HTTP service for championship passes. Organizers enter the groups and the bracket, the results and a scale that links staff to athletes. Venues open as teams advance, access winds down after elimination, and each delegation's ranked list decides which staff stay. Delegations can remove their own staff, transfer passes overnight, and preview a win, a loss or a tie. [NOTES.md](NOTES.md) has the finer rules.

## Running it

    stet build && tmp/main

It listens on `HOST` (127.0.0.1) and `PORT` (8080), and saves to the folder `DATA` (data). Anyone who can reach it can sign up.

`FOUNDERS` names the members who may found a championship, with commas between them, as in `FOUNDERS="olga, petra"`. Spaces around a name are ignored, and so is its case, as at login. Anyone else gets 403 `not_allowed`, and if it's set but names nobody, everyone does. If it's unset, any member may, and one of them can then fill the server's memory in seconds. **Have the founders sign up before anyone else can reach the server,** since a name goes to whoever takes it first.

When memory is nearly full, most changes get 507. A small reserve is kept for results, orders and removing people and roles, but **the reserve can run out.** On a 64M server that another member had filled, 160 of 200 corrections got 507, and a login got 503.

With it running:

```sh
field() { python3 -c "import json,sys; print(json.load(sys.stdin)['$1'])"; }
api() { curl -s -X "$1" "127.0.0.1:8080$2" -H "Authorization: Bearer $TOKEN" ${3:+--json "$3"}; echo; }
TOKEN=$(curl -s 127.0.0.1:8080/join --json '{"name":"olga","password":"a long password"}' | field token)
C=/championships/$(api POST /championships '{"name":"Worlds","scale":[{"athletes":1,"staff":2}]}' | field id)

api PUT $C/sites/arena '{"name":"Arena","kind":"venue"}'
api PUT $C/sites/village '{"name":"Village","kind":"housing"}'
for d in nor den; do
  api PUT $C/delegations/$d "{\"name\":\"$d\"}"
  api PUT $C/delegations/$d/teams/$d-women '{"name":"Women","sites":["village"]}'
done
api POST $C/delegations/nor/athletes '{"name":"Ada","teams":["nor-women"]}'
COACH=$(api POST $C/delegations/nor/staff '{"name":"Kari"}' | field id)
api PUT $C/matches '{"matches":[{"code":"final","venue":"arena","starts":"2030-06-01T18:00:00Z",
  "home":[{"team":"nor-women"}],"away":[{"team":"den-women"}]}]}'

api GET "$C/delegations/nor/preview?lose=nor-women"
api PUT $C/matches/final/result '{"winner":"den-women","loser":"nor-women"}'
api GET $C/sites/village/passes/$COACH
# {"admit":true,"name":"Kari","delegation":"nor","status":"grace"}
```

## The API

`POST /join` and `/login` take a `name` and a `password`, and give a bearer token, which `POST /logout` ends. `GET /championships` lists yours (send its `next` as `?from=` for more). `POST /championships` founds one with you as its organizer, from these settings:

| Setting | Default | Meaning |
|-|-|-|
| `name` | | |
| `scale` | `[]` | Rising steps. `{"athletes":4,"staff":3}` allows 3 staff while at least 4 athletes compete |
| `grace_hours` | `{"venue":4,"training_hall":24,"housing":48}` | How long each kind of site stays open after elimination |
| `time_zone`, `changeover_hour` | `"UTC"`, `4` | When transfers take effect each night |
| `points` | `{"win":3,"tie":1}` | What a group match gives: whole numbers, with 0 ≤ tie < win ≤ 100. They can't change while a group match has a result (409 `in_use`) |

The other routes are below `/championships/ID`, and `D` stands for `/delegations/CODE`. Organizers may use them all. You choose each code, from lower-case letters, digits, `-` and `_`. A person's id is their pass.

| Route | Body or purpose | Also open to |
|-|-|-|
| `GET`, `PATCH`, `DELETE` the championship | The settings | any role, to read |
| `GET /roles`; `PUT`, `DELETE /roles/NAME` | `role`: `"organizer"`, `"gate"` or `{"manager":"nor"}` | |
| `GET /sites`; `PUT`, `DELETE /sites/CODE` | `name`, and `kind`: `venue`, `training_hall` or `housing` | any role, to read |
| `GET /delegations`; `PUT`, `DELETE D` | `name` | its managers, to read |
| `PUT`, `DELETE D/teams/CODE` | `name`, and `sites`: its training halls and housing | |
| `GET`, `POST D/athletes`; `PUT`, `DELETE D/athletes/ID` | `name`, `teams` | its managers, to read |
| `GET`, `POST D/staff`; `PUT`, `DELETE D/staff/ID` | `name`, `transferable`. If that's left out, new staff aren't, and a PUT leaves it as it was | its managers, to read and to delete |
| `GET`, `PUT`, `PATCH /matches` | `matches`. PUT replaces the draw; PATCH replaces or appends some | any role, to read |
| `PUT`, `DELETE /matches/CODE/result` | `winner` and `loser`, or in a group, two teams that `tied`. PUT again to correct it | |
| `GET /groups/CODE` | Its `table`, and any `order` | any role |
| `PUT`, `DELETE /groups/CODE/order` | `teams`: the final order. PUT again to correct it | |
| `GET D/passes` | The allowance, and each pass's `status` (`active`, `grace`, `inactive`) and `doors` | its managers |
| `PUT D/ranking` | `staff`: every id, with those who stay longest first | its managers |
| `GET`, `POST D/transfers`; `DELETE D/transfers/ID` | `from`, `to` | its managers |
| `GET D/preview?win=TEAM&lose=TEAM&tie=TEAM` | The passes `before` and `after` those teams' next matches, and which `changed` | its managers |
| `GET /sites/CODE/passes/ID` | Whether to `admit` the holder now | gates |

A match's `home` and `away` each list sources: `{"team":CODE}`, or `{"winner_of":CODE}` or `{"loser_of":CODE}` for a match listed earlier. So a bronze match takes the `loser_of` each semifinal. Several sources on a side are an open choice, such as a lucky loser. They all stay in until you PATCH that side down to one.

A refusal is `{"error":CODE,"message":TEXT}`.

A team can be deleted once it's out of the draw and has no athletes. That moves nobody's deadline, though its delegation's staff lose any site that only it had. A new team with its code starts afresh, so that's how to move a team to another delegation.

### Removing staff

A manager may remove their own delegation's staff, transferable or not, by `DELETE D/staff/ID`. As with an organizer's removal, the answer is 204, the pass ends at once with no grace, any transfer waiting for that person is dropped, and those below move up. An id that isn't on that staff list gets 404. Adding or changing staff, and any change to athletes, are for organizers only.

**Once the first match has started or has a result, a manager's removal can't hand a pass to someone else.** It gets 409 `needs_transfer`, and changes nothing, if moving up would give anyone an active pass, longer grace, or a better place in case of a correction. So with three passes and five staff, a manager can remove the fourth or the fifth, but not the second. For that, ask an organizer, or transfer the pass first.

### Groups

A match with `"group":"g"` is in group g, and names one team on each side. A group has up to 32 teams. A match that's listed after all of the group's can take a source such as `{"place":{"group":"g","rank":2}}`, which is whoever finishes second. A draw that breaks those rules gets 400 `bad_group`, and a tie outside a group gets 409 `no_tie`.

**To change a group's code,** draw exactly its matches, with the same match codes and teams, under the new code, and use that in the places too. It's then the same group: it keeps its order and its deadlines, and later corrections go as if it had always had that code. Two groups can exchange codes in this way, and whatever else the draw changes counts as it would without the new code. **Any other move of matches between groups isn't a change of code,** even if it only adds, drops or renames one match in the same draw. The order doesn't move with the matches, so a team that it put out may be in again. And a later correction doesn't reach the time that a match spent in its old group, so a deadline may come early or late. Change the code in a draw of its own.

The table has each `team`, with `played`, `points`, and its `best` and `worst` place. One team is surely above another if it has more points than the other would have by winning all its remaining group matches. `best` is 1 plus the number surely above the team, and `worst` is the group's size less the number that it's surely above. A team is in while an undecided match takes any place from its best to its worst, and gets that match's venue once the place is both. **This can keep a hopeless team in a little longer,** since teams are compared two at a time, and the points that its rivals have yet to share between them aren't counted.

Level teams share their places until an organizer gives the final order. That needs a result for every match in the group (409 `group_unfinished`), and each team once, with none above one that has more points (409 `wrong_order`). The group shows it as `order`, with `teams` and `counts`. It counts only while the group is finished with the teams and points that it was given for.

## What's proved, and what isn't

[REVIEWS.md](REVIEWS.md) lists the known bugs, and says which have been fixed.

Some words used below:
- A *staff place* is a position on a delegation's ranked list.
- A match *leads on* if another match takes its winner, its loser or a place in its group.
- To *put back* a result is to enter the one that the last correction replaced.
- A result is *suspended* while a correction has put another team in its match.

### Proved of the rules

These are proved of the functions in src/core. Two gaps run through them all:
- **The routes are only tested.** That covers giving those functions the right data, making their checks, and saving and sending their answers.
- **The time at which a team loses its last chance of a place in a group is only tested.** The proofs take that time as given, with a mistake and without. So they don't show that grace starts at the right time for such a team, or for its staff.

**Who is in.** A team is never out while any run of results and choices could still give it a match. For a place in a group, that goes by its best and worst. Once it has no match left, it's out from the latest of its last result, a new draw that passed it over, and the time that its groups give it. A result counts just if its two teams are the ones in its match, and it isn't a tie outside a group. A new draw that's accepted undoes no result that counts. Which draws are accepted is only tested.

**Groups.** However a group's remaining matches and its order turn out, each team finishes between its best and worst place, as defined above. No two teams fill one place, and no other team can reach a place that's filled. An order counts just while the group is finished with the same teams and points, and then fixes every place. One is accepted only if it lists each team once, and none above one with more points. Only tested: finding a group's matches and the points that each gives, the `played` column, the order of the rows, and that a good order is accepted.

**Athletes.** A pass is active just while one of its holder's teams is in. It opens a site just if one of those teams has that site, and is in or within that site's grace. A team has its own housing and training halls, and the venue of each match that it has played or is sure to.

**Staff.** The allowance is the scale's number for the athletes still competing. The active passes are exactly that many from the top of the list, or all of a shorter one. A pass opens a site just if the site is open to one of the delegation's teams, and the staff place is within the allowance or left it less than that site's grace ago. After a correction, the place left at the later of two times: when it really did, and when it would have if each corrected result had been right when first entered. Once the athletes' grace at a site has ended, that site admits no staff below the allowance.

**Gates.** Each door's `until` is exactly when it shuts, unless a transfer or another change comes first. An inactive pass opens nothing. Looking up a pass in its delegation finds it, with the same doors as the delegation's list shows. It's only tested that a pass changes from `grace` to `inactive` on time.

**Corrections, for teams.**
- A result that counts can always be reversed.
- Correcting a result, to or from a tie too, leaves the same teams in, with the same venues, as if only the right one had been entered. If the match doesn't lead on, the right result is dated at the mistake. If it does, it's dated at the correction, or for a team that was already out, at the time that it went out. So how late a correction comes makes no difference to such a team.
- Putting back a result that was wrongly changed, or withdrawing one that was wrongly entered, leaves every team as if there had been no mistake.
- The last two rules hold with any number of other results, corrections, withdrawals and new draws in between, if each would be accepted both with the mistake and without. There's one exception: if the mistake changed when a team went out, a second correction meanwhile goes by how that team really stood. No other team is affected.
- The proof doesn't cover these coming in between: a group's order, **any new draw in a championship that has groups,** a draw that changes a played match or makes a suspended result count, and a result that only the mistake made possible. Those are only tested.

**Corrections in a group.** Correcting a group's result shortens the grace of none of its teams that stays out. A team that it puts out gets all of its grace, unless it has a suspended result. Neither applies to putting a result back, or to a match that doesn't lead on. An order that's wrongly changed and put back, with nothing in between, leaves every team as it was. What other corrections of an order do, to teams and to staff, is only tested.

**Corrections, for staff.** However many mistakes overlap, correcting a result makes no staff place last longer than it would have without the correction, unless the right results give it that long. The proof leaves out putting a result back, and a clock that has been set back. If a result or an order is wrongly changed and put back with nothing in between, each team counts toward staff passes as it did up to the mistake. It's only tested that each place gets all the time that NOTES.md says it's due.

**Transfers.** They add and lose nobody, move only transferable passes, and move nobody before their transfer is due. One is booked only from a transferable pass within the allowance to one outside it, and only if neither has another waiting. Only tested: that a fair one is booked, that it's due at the changeover, and that the two then swap.

**Rankings.** Play has begun just if a match has started or has a result. A ranking adds and loses nobody. One that passes the check for managers changes nobody's doors, and takes nobody across the allowance, as it is now or as it was before any staff place went out. Only tested: that a harmless ranking is accepted, and that the list ends up in the order that was sent.

**Removals.** Removing one of the staff takes just that person and their waiting transfers off the list, and the rest keep their order. Looking up the pass in that delegation then finds nothing, whatever the results and the time, so long as no athlete has the same id. A removal that passes the check for managers changes nobody else's doors, apart from dropping those transfers. Only tested: that a harmless removal is accepted, and that no later request or restart puts the person back.

**Previews.** A team's next match is the earliest undecided one that it's sure to play. A preview is as of the start of the last match that it plays, or now if that's later. That it shows what the results would do is only tested.

### Proved of the server

- With `FOUNDERS` set, no route founds a championship for a member who isn't named in it. Only tested: reading the setting, matching a name as login does, and that a founder is let through.
- A championship's settings, sites, delegations, people and matches can be opened only for someone with a role in it. The proof doesn't cover its list of roles. That only organizers can read that list is only tested.
- No route lets anyone but its organizers change a championship, apart from managers changing their own delegation. It's only tested, on every route, that a manager can do no more there than rank and remove staff, and book and cancel transfers.
- Only organizers and a delegation's own managers can look it up. When a manager looks up a delegation or a pass, neither the answer nor a refusal depends on what's saved for another delegation. For whole replies that's only tested, by running the server with another delegation's people and without. Neither covers how long a reply takes.

### Not proved

Checked on every write: a championship keeps an organizer, and the quotas on championships, roles, sites and delegations.

Only tested: the other quotas, surviving crashes and simultaneous requests, and taking a few results, orders and a manager's removals from the reserve when memory is nearly full. The core is also compared with a plain model on random tournaments, which have several delegations, wide steps in the scale, groups, ties, orders, corrections, new draws, rankings, transfers and previews.

It's also only tested that swapping sides, changing a group's code or deleting a team changes nobody else's access, and that a new team takes nothing from a deleted one. For those, random tournaments are played with the edits and without. That changing a person's name changes nothing else is tested on the routes.

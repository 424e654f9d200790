# Accreditation Until Elimination

This is an HTTP service that decides who may enter the venues, training halls and housing of an international championship.

Organizers enter the delegations, the draw, the results, and a scale that says how many staff a delegation may have for the athletes who are still competing. The service opens venues as teams advance. When a team is out, its doors close after a grace period, and its delegation's allowance of staff shrinks. Each delegation's ranked list decides which staff stay. Its managers can transfer passes overnight, remove their own staff, and preview a win, a loss or a tie. A gate asks the service whether to admit a pass.

[SPEC.md](SPEC.md) is the owner's brief, [NOTES.md](NOTES.md) has the finer rules, and [AGENTS.md](AGENTS.md) says how the code is laid out.

## Running it

Build the server and start it:

    stet build && tmp/main

It listens on `HOST` (127.0.0.1) and `PORT` (8080), and saves to the folder `DATA` (data). Anyone who can reach it can sign up.

With the server running on an empty folder, paste this into another shell, which needs curl and Python 3. It founds a championship with one match, previews a loss for Norway, enters that loss, and asks whether Norway's coach may still enter the village.

```sh
field() { python3 -c "import json,sys; print(json.load(sys.stdin)['$1'])"; }
api() { curl -s -X "$1" "127.0.0.1:8080$2" -H "Authorization: Bearer $TOKEN" ${3:+--json "$3"}; echo; }
TOKEN=$(curl -s 127.0.0.1:8080/join --json '{"name":"olga","password":"a long password"}' | field token)
C=/championships/$(api POST /championships '{"name":"Worlds","scale":[{"athletes":1,"staff":2}]}' | field id)

api PUT $C/sites/arena '{"name":"Arena","kind":"venue"}'
api PUT $C/sites/village '{"name":"Village","kind":"housing"}'
for d in nor den; do
  api PUT $C/delegations/$d "{\"name\":\"$d\"}"
  api PUT $C/delegations/$d/teams/$d-women '{"name":"Women","sites":["village"]}'
done
api POST $C/delegations/nor/athletes '{"name":"Ada","teams":["nor-women"]}'
COACH=$(api POST $C/delegations/nor/staff '{"name":"Kari"}' | field id)
api PUT $C/matches '{"matches":[{"code":"final","venue":"arena","starts":"2030-06-01T18:00:00Z",
  "home":[{"team":"nor-women"}],"away":[{"team":"den-women"}]}]}'

api GET "$C/delegations/nor/preview?lose=nor-women"
api PUT $C/matches/final/result '{"winner":"den-women","loser":"nor-women"}'
api GET $C/sites/village/passes/$COACH
# {"admit":true,"name":"Kari","delegation":"nor","status":"grace"}
```

The last answer shows that the coach is admitted, but only until the grace period ends.

### Who may found a championship

`FOUNDERS` names the members who may found a championship, with commas between them, as in `FOUNDERS="olga, petra"`. Spaces around a name are ignored, and so is its case, as at login. Anyone else gets 403 `not_allowed`, and if it's set but names nobody, everyone does. If it's unset, any member may, and one of them can then fill the server's memory in seconds. **Have the founders sign up before anyone else can reach the server,** since a name goes to whoever takes it first.

## The API

`POST /join` and `/login` take a `name` and a `password`, and give a bearer token, which `POST /logout` ends. `GET /championships` lists yours (send its `next` as `?from=` for more). `POST /championships` founds one with you as its organizer, from these settings:

| Setting | Default | Meaning |
|-|-|-|
| `name` | | |
| `scale` | `[]` | Rising steps. `{"athletes":4,"staff":3}` allows 3 staff while at least 4 athletes compete |
| `grace_hours` | `{"venue":4,"training_hall":24,"housing":48}` | How long each kind of site stays open after elimination |
| `time_zone`, `changeover_hour` | `"UTC"`, `4` | When transfers take effect each night |
| `points` | `{"win":3,"tie":1}` | What a group match gives: whole numbers, with 0 ≤ tie < win ≤ 100. They can't change while a group match has a result (409 `in_use`) |

The other routes are below `/championships/ID`, and `D` stands for `/delegations/CODE`. Organizers may use them all. You choose each code, from lower-case letters, digits, `-` and `_`. A person's id is their pass.

| Route | Body or purpose | Also open to |
|-|-|-|
| `GET`, `PATCH`, `DELETE` the championship | The settings | any role, to read |
| `GET /roles`; `PUT`, `DELETE /roles/NAME` | `role`: `"organizer"`, `"gate"` or `{"manager":"nor"}` | |
| `GET /sites`; `PUT`, `DELETE /sites/CODE` | `name`, and `kind`: `venue`, `training_hall` or `housing` | any role, to read |
| `GET /delegations`; `PUT`, `DELETE D` | `name` | its managers, to read |
| `PUT`, `DELETE D/teams/CODE` | `name`, and `sites`: its training halls and housing | |
| `GET`, `POST D/athletes`; `PUT`, `DELETE D/athletes/ID` | `name`, `teams` | its managers, to read |
| `GET`, `POST D/staff`; `PUT`, `DELETE D/staff/ID` | `name`, `transferable`. If that's left out, new staff aren't, and a PUT leaves it as it was | its managers, to read and to delete |
| `GET`, `PUT`, `PATCH /matches` | `matches`. PUT replaces the draw; PATCH replaces or appends some | any role, to read |
| `PUT`, `DELETE /matches/CODE/result` | `winner` and `loser`, or in a group, two teams that `tied`. PUT again to correct it | |
| `GET /groups/CODE` | Its `table`, and any `order` | any role |
| `PUT`, `DELETE /groups/CODE/order` | `teams`: the final order. PUT again to correct it | |
| `GET D/passes` | The allowance, and each pass's `status` (`active`, `grace`, `inactive`) and `doors` | its managers |
| `PUT D/ranking` | `staff`: every id, with those who stay longest first | its managers |
| `GET`, `POST D/transfers`; `DELETE D/transfers/ID` | `from`, `to` | its managers |
| `GET D/preview?win=TEAM&lose=TEAM&tie=TEAM` | The passes `before` and `after` those teams' next matches, and which `changed` | its managers |
| `GET /sites/CODE/passes/ID` | Whether to `admit` the holder now | gates |

A match's `home` and `away` each list sources: `{"team":CODE}`, or `{"winner_of":CODE}` or `{"loser_of":CODE}` for a match listed earlier. So a bronze match takes the `loser_of` each semifinal. Several sources on a side are an open choice, such as a lucky loser. They all stay in until you PATCH that side down to one.

A refusal is `{"error":CODE,"message":TEXT}`.

A team can be deleted once it's out of the draw and has no athletes. That moves nobody's deadline, though its delegation's staff lose any site that only it had. A new team with its code starts afresh, so that's how to move a team to another delegation.

### Removing staff

A manager may remove their own delegation's staff, transferable or not, by `DELETE D/staff/ID`. As with an organizer's removal, the answer is 204, the pass ends at once with no grace, any transfer waiting for that person is dropped, and those below move up. An id that isn't on that staff list gets 404. Adding or changing staff, and any change to athletes, are for organizers only.

**Once the first match has started or has a result, a manager's removal can't hand a pass to someone else.** It gets 409 `needs_transfer`, and changes nothing, if moving up would give anyone an active pass, longer grace, or a better place in case of a correction. So with three passes and five staff, a manager can remove the fourth or the fifth, but not the second. For that, ask an organizer, or transfer the pass first.

### Groups

A match with `"group":"g"` is in group g, and names one team on each side. A group has up to 32 teams. A match that's listed after all of the group's can take a source such as `{"place":{"group":"g","rank":2}}`, which is whoever finishes second. A draw that breaks those rules gets 400 `bad_group`, and a tie outside a group gets 409 `no_tie`.

**To change a group's code,** draw exactly its matches, with the same match codes and teams, under the new code, and use that in the places too. It's then the same group: it keeps its order and its deadlines, and later corrections go as if it had always had that code. Two groups can exchange codes in this way, and whatever else the draw changes counts as it would without the new code. **Any other move of matches between groups isn't a change of code,** even if it only adds, drops or renames one match in the same draw. The order doesn't move with the matches, so a team that it put out may be in again. And a later correction doesn't reach the time that a match spent in its old group, so a deadline may come early or late. Change the code in a draw of its own.

The table has each `team`, with `played`, `points`, and its `best` and `worst` place. One team is surely above another if it has more points than the other would have by winning all its remaining group matches. `best` is 1 plus the number surely above the team, and `worst` is the group's size less the number that it's surely above. A team is in while an undecided match takes any place from its best to its worst, and gets that match's venue once the place is both. **This can keep a hopeless team in a little longer,** since teams are compared two at a time, and the points that its rivals have yet to share between them aren't counted.

Level teams share their places until an organizer gives the final order. That needs a result for every match in the group (409 `group_unfinished`), and each team once, with none above one that has more points (409 `wrong_order`). The group shows it as `order`, with `teams` and `counts`. It counts only while the group is finished with the teams and points that it was given for.

## Limits

These are known, and the owner has chosen to leave them.

Some changes affect passes in ways that an organizer may not expect:
- Leaving a team out of a draw starts its grace, even before play has begun.
- A second group stage can't be drawn ahead, since a group match has to name its teams. Unless some other match takes the first stage's places, even its winners are out until the second is drawn.
- A transfer, putting back a result or deleting an athlete can shut someone out with no grace.

The others concern the server:
- When memory is nearly full, most changes get 507. A small reserve is kept for results, orders and removing people and roles, but **the reserve can run out.** On a 64M server that another member had filled, results were refused, and so were logins.
- A championship of 300,000 people can't be deleted (422), nor can the largest one on a server whose memory is full (507).
- An account has 20 sessions, so more gates than that can't share one. Each further login ends another session.
- A data file that's cut short after a crash can bring back someone who was removed. The server starts without the lost changes, and says so only in its log.

The server opens data that an earlier release saved, but an earlier release may refuse it afterward. So take a backup before you upgrade.

## What's proved, and what's only tested

`stet prove --thorough` checks the proofs, and `stet test --thorough --scripts` runs the tests.

The rules are proved of the functions in src/core. **The routes around them are only tested,** which covers giving those functions the right data, making their checks, and saving and sending their answers. It's also only tested when a team loses its last chance of a place in a group. The proofs take that time as given, so they don't show that grace starts at the right time for such a team or its staff.

### The brief's three promises

**1. Nobody is treated as eliminated while a placement match remains possible for them.** This is proved. A team is never out while any run of results and choices could still give it a match, and an athlete's pass is active just while one of their teams is in. However a group turns out, each team finishes between the best and the worst place that keep it in. Finding a group's matches, and the points that each gives, is only tested.

**2. Outside grace periods, active staff passes never exceed the allowance.** This is proved. The allowance is the scale's number for the athletes who are still competing. The active passes are exactly that many from the top of the list, or all of a shorter list. Once the athletes' grace at a site has ended, that site admits none of the other staff.

**3. Correcting a result restores exactly the access that the mistake removed.** This is largely proved for teams and their athletes, and only partly for staff.

For teams, it's proved that a correction leaves the same teams in, with the same venues, as if only the right result had been entered. Putting back a result that was wrongly changed, or withdrawing one that was wrongly entered, restores their deadlines too. Both hold with any number of other results in between, and with most new draws if there are no groups.

For staff, it's proved that a correction gives no place on the list more time than it would have had without the correction, or with the right results. It's only tested that each place gets all the time that it's due.

The next section says exactly where these proofs stop.

### More about corrections

A match *leads on* if another match takes its winner, its loser or a place in its group. To *put back* a result is to enter the one that the last correction replaced. A result is *suspended* while a correction has put another team in its match.

These are proved too:
- A result that counts can always be corrected to a win for the other team.
- If the match doesn't lead on, correcting its first result dates the right one at the mistake. If it does, the right one is dated at the correction, or for a team that was already out, at the time that it went out.
- Correcting a group's result shortens the grace of none of its teams that stays out. A team that it puts out gets all of its grace, unless it has a suspended result. This leaves out putting a result back, and a match that doesn't lead on.
- If a result or a group's order is wrongly changed and put back with nothing in between, every team is as it was, and counts toward staff passes as it did up to the mistake.

The proofs for teams assume that each change in between would be accepted both with the mistake and without. They make one exception: if the mistake changed when a team went out, a second correction meanwhile goes by how that team really stood. The proof for staff leaves out putting a result back, and a clock that has been set back.

Other corrections of an order are only tested. So is a correction when one of these has come since the mistake:
- a group's order, or **any new draw in a championship that has groups**
- a draw that changes a played match, or makes a suspended result count
- a result that only the mistake made possible

### The other rules

| Subject | What's proved | What's only tested |
|-|-|-|
| Results and draws | A result counts just if its two teams are the ones in its match, and it isn't a tie outside a group. An accepted draw undoes no result that counts. A team with no match left is out from the latest of its last result, a draw that passed it over, and the time that its groups give it. | Which draws are accepted. |
| Groups | No other team can reach a place that's filled. An order counts just while its group is finished with the same teams and points, and then fixes every place. An order is accepted only if it lists each team once, and none above one with more points. | That a good order is accepted, the `played` column, and the order of the rows. |
| Athletes' doors | A pass opens a site just if one of its holder's teams has that site, and is in or within that site's grace. A team has its own housing and training halls, and the venue of each match that it has played or is sure to. | |
| Staff's doors | A pass opens a site just if that's open to one of the delegation's teams, and its place on the list is within the allowance or left it less than that site's grace ago. After a correction, the place left when it really did or when it would have with the right results, whichever is later. | |
| Gates | Each door's `until` is exactly when it shuts, unless a transfer or another change comes first. An inactive pass opens nothing. Looking up one pass gives the same doors as its delegation's list. | That a pass changes from `grace` to `inactive` on time. |
| Transfers | They add and lose nobody, move only transferable passes, and move nobody early. One is booked only from a transferable pass within the allowance to one outside it, and only if neither has another waiting. | That a fair one is booked, that it's due at the changeover, and that the two then swap. |
| Rankings | Play has begun just if a match has started or has a result. A ranking adds and loses nobody. One that passes the check for managers changes nobody's doors, and takes nobody across the allowance, as it is now or as it was before any place went out. | That a harmless ranking is accepted, and that the list ends up as it was sent. |
| Removals | Only that person and their waiting transfers go, and the rest keep their order. Their delegation then has no such pass, whatever the results and the time, unless an athlete has the same id. A removal that passes the check for managers changes nobody else's doors, apart from dropping those transfers. | That a harmless removal is accepted, and that no later request or restart puts the person back. |
| Previews | A team's next match is the earliest undecided one that it's sure to play. A preview is as of the start of the last match that it plays, or now if that's later. | That it shows what the results would do. |
| Small edits | | That swapping sides, changing a name or a group's code, or deleting a team changes no more than this page and NOTES.md say. |

### The server

| What's proved | What's only tested |
|-|-|
| With `FOUNDERS` set, no route founds a championship for a member who isn't named in it. | Reading that setting, matching a name as login does, and that a founder is let through. |
| A championship's settings, sites, delegations, people and matches can be opened only for someone with a role in it. | That only organizers can read its list of roles. |
| No route lets anyone but its organizers change a championship, apart from managers changing their own delegation. | That a manager can do no more there than rank and remove staff, and book and cancel transfers. |
| Only organizers and a delegation's own managers can look it up. When a manager looks up a delegation or a pass, neither the answer nor a refusal depends on what's saved for another delegation. | That whole replies don't depend on it either. How long a reply takes isn't checked at all. |

Every write is checked to leave a championship an organizer, and to keep within the quotas on championships, roles, sites and delegations. The other quotas are only tested. So are crashes, simultaneous requests and the reserve of memory.

The tests also play random tournaments. Some compare the rules with a plain model, and others play each tournament twice, with a mistake or an edit and without.

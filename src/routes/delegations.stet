// Organizers enter delegations and their teams.
import error
import json { Json }
import server/http { Request, Response, SignedIn }
import server/verbs { Verbs }
import ../access
import ../core/delegation { Delegation, Team, max_teams }
import ../core/names { Code, Name }
import ../state { database }

pub fn add_routes(edit router: http.Router<Text>) {
  router.read("GET /championships/:championship/delegations", list)
  router.write("PUT /championships/:championship/delegations/:delegation", put)
  router.write("DELETE /championships/:championship/delegations/:delegation", delete)
  router.write("PUT /championships/:championship/delegations/:delegation/teams/:team", put_team)
  router.write(
    "DELETE /championships/:championship/delegations/:delegation/teams/:team",
    delete_team,
  )
}

data TeamView is Json { code: Text, name: Text, sites: List<Text> }
data DelegationView is Json { code: Text, name: Text, teams: List<TeamView> }
data DelegationList is Json { delegations: List<DelegationView> }

fn view(code: Str, entry: Delegation) -> DelegationView {
  teams = entry.teams.map((id, team) => TeamView { code: id, name: team.name, sites: team.sites })
  DelegationView { code, name: entry.name, teams }
}

fn list(caller: SignedIn<Text>, request: Request, championship: Str) -> DelegationList {
  database.read(request, state => {
    viewer = access.viewer(state, caller, championship)
    codes = viewer.delegation_codes(state)
    DelegationList { delegations: codes.map(code => view(code, viewer.delegation(state, code))) }
  })
}

data SentDelegation is Json { name: Name }

fn put(
  caller: SignedIn<Text>,
  request: Request,
  championship: Str,
  delegation: Code,
  sent: SentDelegation,
) -> Response {
  database.write(request, caller, (state, tx) => {
    organizer = access.organizer(state, tx, championship)
    entry = if state.delegations.has((championship, delegation)) {
      Delegation { ..organizer.delegation(state, delegation), name: sent.name }
    } else {
      Delegation { name: sent.name }
    }

    state.save_delegation(championship, delegation, entry)
    http.json_of(200, view(delegation, entry))
  })
}

fn delete(
  caller: SignedIn<Text>,
  request: Request,
  championship: Str,
  delegation: Code,
) -> Response {
  database.write(request, caller, (state, tx) => {
    entry = access.organizer(state, tx, championship).delegation(state, delegation)
    has_managers = state.roles.all().under(championship).values().has(:manager(delegation))
    if has_managers or entry.teams.size > 0 or not entry.staff.ids().is_empty() {
      fail error.conflict("the delegation still has teams, staff or managers", code: "in_use")
    }

    state.delegations.remove((championship, delegation))
    http.empty(204)
  })
}

type SiteCodes = List<Code> where it.size <= 10, "can have at most 10 sites"
data SentTeam is Json { name: Name, sites: SiteCodes }

fn put_team(
  caller: SignedIn<Text>,
  request: Request,
  championship: Str,
  delegation: Code,
  team: Code,
  sent: SentTeam,
) -> Response {
  database.write(request, caller, (state, tx) => {
    organizer = access.organizer(state, tx, championship)
    var entry = organizer.delegation(state, delegation)
    sites = organizer.sites(state)
    error.check(
      sent.sites.all(code => sites.get(code) is some(site) and site.kind is not :venue),
      "a team's sites have to be the championship's training halls or housing",
      code: "unknown_site",
    )

    if not entry.teams.has(team) {
      if organizer.has_team(state, team) {
        fail error.conflict("another delegation has a team with that code", code: "taken")
      }

      // Earlier releases left a deleted team's code in the bracket.
      var bracket = organizer.bracket(state)
      bracket.free_team_code(team, tx.new_id())
      if bracket != organizer.bracket(state) { state.save_bracket(championship, bracket) }
    }

    entry.teams[team] = Team { name: sent.name, sites: sent.sites }
    if entry.teams.size > max_teams {
      fail error.conflict("a delegation has at most {max_teams} teams", code: "full")
    }

    state.save_delegation(championship, delegation, entry)
    http.json_of(200, view(delegation, entry))
  })
}

fn delete_team(
  caller: SignedIn<Text>,
  request: Request,
  championship: Str,
  delegation: Code,
  team: Code,
) -> Response {
  database.write(request, caller, (state, tx) => {
    organizer = access.organizer(state, tx, championship)
    var entry = organizer.delegation(state, delegation)
    _ = error.found(entry.teams.get(team))
    if entry.athletes.any(athlete => athlete.teams.has(team)) {
      fail error.conflict("the team still has athletes", code: "in_use")
    }

    var bracket = organizer.bracket(state)
    if bracket.has_team(team) {
      fail error.conflict("the team is in the draw", code: "in_use")
    }

    bracket.free_team_code(team, tx.new_id())
    state.save_bracket(championship, bracket)
    entry.teams.retain((code, _) => code != team)
    state.save_delegation(championship, delegation, entry)
    http.empty(204)
  })
}

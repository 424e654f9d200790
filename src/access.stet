// Who may do what. Handlers look inside rows only through a Viewer, and don't test roles
// themselves.
part privacy

import error
import server/http { SignedIn }
import server/private_rows { Private, Reader }
import server/saved_state { Tx }
import ./core/bracket { Bracket }
import ./core/delegation { Delegation }
import ./core/passes { Pass, Situation }
import ./core/site { Site }
import ./founders { may_found }
import ./state { Championship, Role, State }

// Someone who has a role in one championship.
pub check Viewer { reader: Reader, role: Role }

// Someone who has no role gets 404, as if the championship didn't exist.
fn admit(state: State, championship: Str, member: Str) -> Viewer {
  claim if succeeds {
    result.reader.owner == championship and state.roles.get((championship, member)) == result.role
  }

  role = error.found(state.roles.get((championship, member)))
  Viewer { reader: private_rows.read_as(championship), role }
}

pub fn viewer(state: State, caller: SignedIn<Text>, championship: Str) -> Viewer {
  claim if succeeds {
    state.roles.get((result.reader.owner, caller.id)) == result.role
  }

  admit(state, championship, caller.id)
}

// Whoever a change is made for.
pub fn writer(state: State, tx: Tx, championship: Str) -> Viewer {
  claim if succeeds {
    state.roles.get((result.reader.owner, tx.user_id)) == result.role
  }

  admit(state, championship, tx.user_id)
}

pub fn organizer(state: State, tx: Tx, championship: Str) -> Viewer {
  found = writer(state, tx, championship)
  found.permit(:organize)
  found
}

pub fn permit_founding(tx: Tx) {
  if not may_found(tx.members, tx.user_id) {
    fail error.forbidden("you aren't one of this server's founders", code: "not_allowed")
  }
}

pub type Action = organize | check_passes

table allows(role: Role, action: Action) -> Bool {
  :organizer | _             => true
  :gate      | :check_passes => true
  _          | _             => false
}

pub fn Viewer.may(self, action: Action) -> Bool { allows(@role, action) }

pub fn Viewer.permit(self, action: Action) {
  if not @may(action) { fail not_allowed() }
}

fn not_allowed() -> error.Error {
  error.forbidden("your role can't do that", code: "not_allowed")
}

fn Viewer.open<T: Copy + Owned>(self, stored: Private<T>) -> T {
  stored.read(@reader) else panic("a row is owned by the championship in its key")
}

pub fn Viewer.championship(self, state: State) -> Championship {
  @open(state.championships.get(@reader.owner) else panic("roles end with their championship"))
}

pub fn Viewer.site(self, state: State, code: Str) -> Site {
  @open(error.found(state.sites.get((@reader.owner, code))))
}

pub fn Viewer.sites(self, state: State) -> Map<Text, Site> {
  var sites = Map<Text, Site>()
  for row in state.sites.all().under(@reader.owner) { sites[row.key().1] = @open(row.value()) }
  sites
}

pub fn Viewer.bracket(self, state: State) -> Bracket {
  @open(state.brackets.get(@reader.owner) else panic("a championship is founded with its bracket"))
}

pub fn Viewer.has_team(self, state: State, team: Str) -> Bool {
  state.delegations.count_by(it => it.team, (@reader.owner, team)) > 0
}

fn Viewer.speaks_for(self, delegation: Str) -> Bool {
  match @role {
    :organizer => true
    :manager(own) => own == delegation
    :gate => false
  }
}

// The codes of the delegations that the viewer may open.
pub fn Viewer.delegation_codes(self, state: State) -> List<Text> {
  codes = state.delegations.all().under(@reader.owner).keys().map(key => key.1)
  codes.filter(code => @speaks_for(code))
}

pub fn Viewer.delegation(self, state: State, code: Str) -> Delegation {
  claim if succeeds {
    @role is :organizer or (@role is :manager(own) and own == code)
  }

  if not @speaks_for(code) { fail not_allowed() }
  @open(error.found(state.delegations.get((@reader.owner, code))))
}

pub fn Viewer.situation(self, state: State, now: Moment) -> Situation {
  settings = @championship(state).settings
  drawn = @bracket(state)
  Situation {
    progress: drawn.progress(),
    absences: drawn.absences,
    sites: @sites(state),
    scale: settings.scale,
    grace: settings.grace_hours,
    now,
  }
}

// A pass and its delegation's code. That's all that a gate may see of a delegation.
pub fn Viewer.pass(self, state: State, id: Str, now: Moment) -> (Text, Pass) {
  @permit(:check_passes)
  ((_, code), stored) = error.found(state.delegations.find(it => it.pass, (@reader.owner, id)))
  found = @situation(state, now).pass(@open(stored), id) else panic("the index found it there")
  (code, found)
}

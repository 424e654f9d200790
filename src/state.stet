// The stored data, and the rules that every change to it has to pass.
import json { Json }
import time
import server/private_rows { Private }
import server/saved_state { Tx }
import server/store
import ./core/bracket { Bracket }
import ./core/changeover { ZoneName }
import ./core/delegation { Delegation }
import ./core/group_table { Points }
import ./core/names { Code, Name }
import ./core/scale { Scale }
import ./core/site { GraceHours, Site }
import ./founders { may_found }

pub data Settings is Json {
  name: Name,
  scale: Scale = [],
  grace_hours: GraceHours = GraceHours {},
  time_zone: ZoneName = "UTC",
  changeover_hour: time.Hour = 4,
  points: Points = Points {},  // The bracket has these too, and changes with them.
}

pub data Championship { founder: Text, settings: Settings }
pub data ChampionshipIndexes { founder: store.Index<Text> }

pub ChampionshipIndexes is store.Indexes<Text, Private<Championship>> {
  fn add_keys(edit self, _id: Text, stored: Private<Championship>) {
    @founder.add(stored.read_for_index(@founder).founder)
  }
}

// A manager speaks for one delegation, and a gate checks passes.
pub type Role = organizer | manager(Code) | gate
pub Role is Json

pub data RoleIndexes { member: store.Index<Text>, organizes: store.Index<Text> }

pub RoleIndexes is store.Indexes<(Text, Text), Role> {
  fn add_keys(edit self, key: (Text, Text), role: Role) {
    (championship, member) = key
    @member.add(member)
    if role is :organizer { @organizes.add(championship) }
  }
}

// Each is by championship and code.
pub data DelegationIndexes {
  team: store.Index<(Text, Text)>,
  site: store.Index<(Text, Text)>,
  pass: store.Index<(Text, Text)>,
}

pub DelegationIndexes is store.Indexes<(Text, Text), Private<Delegation>> {
  fn add_keys(edit self, key: (Text, Text), stored: Private<Delegation>) {
    (championship, _) = key
    delegation = stored.read_for_index(@team)
    for athlete in delegation.athletes { @pass.add_unique((championship, athlete.id)) }
    for id in delegation.staff.ids() { @pass.add_unique((championship, id)) }
    for code, team in delegation.teams {
      @team.add_unique((championship, code))
      for site in team.sites { @site.add((championship, site)) }
    }
  }
}

// Each key begins with a championship's id, which is also the owner of each `Private` row. Only
// access.stet can look inside those.
pub type State {
  pub championships: store.Table<Text, Private<Championship>, store.InMemory, ChampionshipIndexes> =
    store.Table(),
  // By championship and member.
  pub roles: store.Table<(Text, Text), Role, store.InMemory, RoleIndexes> = store.Table(),
  pub sites: store.Table<(Text, Text), Private<Site>> = store.Table(),
  pub delegations: store.Table<(
    Text,
    Text,
  ), Private<Delegation>, store.InMemory, DelegationIndexes> = store.Table(),
  pub brackets: store.Table<Text, Private<Bracket>> = store.Table(),
}

pub State is store.Tables

pub const database = saved_state.Database<State>.new()

pub fn State.save_bracket(edit self, championship: Str, take bracket: Bracket) {
  @brackets.put(championship, Private(championship, bracket))
}

pub fn State.save_delegation(edit self, championship: Str, code: Str, take delegation: Delegation) {
  @delegations.put((championship, code), Private(championship, delegation))
}

pub fn State.remove_championship(edit self, id: Str) {
  // A new table won't compile until it's listed here.
  State { championships: _, roles: _, sites: _, delegations: _, brackets: _ } = self
  @championships.remove(id)
  _ = @roles.remove_range(:under(id))
  _ = @sites.remove_range(:under(id))
  _ = @delegations.remove_range(:under(id))
  @brackets.remove(id)
}

// Whoever founds a championship writes its first rows before they have a role.
fn State.may_organize(self, championship: Str, member: Str) -> Bool {
  not @championships.has(championship) or @roles.get((championship, member)) == :organizer
}

pub State is saved_state.Stored {
  keeps_members = true

  fn rules(before: State, after: State, edit tx: Tx) {
    // A new table won't compile until it's listed here.
    State { championships, roles, sites, delegations, brackets } = after

    by_founder = championships.all_changes(
      before.championships,
      (id, _, _) => before.championships.has(id) or may_found(tx.members, tx.user_id),
    )

    kept_by_founder = tx.keeps_rule("only the founders found a championship", by_founder)
    proved require kept_by_founder

    by_organizer = championships.all_changes(
      before.championships,
      (id, _, _) => before.may_organize(id, tx.user_id),
    )
      and roles.all_changes(before.roles, ((id, _), _, _) => before.may_organize(id, tx.user_id))
      and sites.all_changes(before.sites, ((id, _), _, _) => before.may_organize(id, tx.user_id))
      and brackets.all_changes(before.brackets, (id, _, _) => before.may_organize(id, tx.user_id))
    kept_by_organizer = tx.keeps_rule("only its organizers change a championship", by_organizer)
    proved require kept_by_organizer

    by_manager = delegations.all_changes(before.delegations, ((id, code), _, _) => {
      before.may_organize(id, tx.user_id)
        or (before.roles.get((id, tx.user_id)) is some(:manager(own)) and own == code)
    })

    kept_by_manager =
      tx.keeps_rule("only organizers and its own managers change a delegation", by_manager)
    proved require kept_by_manager

    has_organizer = roles.all_changes(before.roles, ((id, _), _, _) => {
      not championships.has(id) or roles.count_by(it => it.organizes, id) > 0
    })

    tx.guard_rule(
      "a championship keeps an organizer",
      has_organizer,
      message: "A championship needs an organizer.",
    )

    tx.guard_rule(
      "a championship has at most 5,000 roles",
      roles.all_changes(before.roles, ((id, _), _, _) => roles.count_under(id) <= 5_000),
      message: "The championship has too many roles.",
    )

    tx.guard_rule(
      "a championship has at most 100 sites",
      sites.all_changes(before.sites, ((id, _), _, _) => sites.count_under(id) <= 100),
      message: "The championship has too many sites.",
    )

    tx.guard_rule(
      "a championship has at most 300 delegations",
      delegations.all_changes(
        before.delegations,
        ((id, _), _, _) => delegations.count_under(id) <= 300,
      ),
      message: "The championship has too many delegations.",
    )

    tx.guard_rule(
      "a member founds at most 50 championships",
      championships.count_by(it => it.founder, tx.user_id) <= 50,
      message: "You have too many championships.",
    )
  }
}

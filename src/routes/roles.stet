// Organizers give members their roles in a championship.
import error
import json { Json }
import server/http { Request, Response, SignedIn }
import server/verbs { Verbs }
import ../access
import ../state { Role, database }

pub fn add_routes(edit router: http.Router<Text>) {
  router.read("GET /championships/:championship/roles", list)
  router.write("PUT /championships/:championship/roles/:member", grant)
  router.write("DELETE /championships/:championship/roles/:member", revoke)
}

data Grant is Json { role: Role }
data RoleView is Json { member: Text, role: Role }
data RoleList is Json { roles: List<RoleView> }

fn list(caller: SignedIn<Text>, request: Request, championship: Str) -> RoleList {
  rows = database.read(request, state => {
    access.viewer(state, caller, championship).permit(:organize)
    state.roles.all().under(championship).to_list()
  })

  accounts = database.members()
  RoleList {
    roles: rows.map((((_, id), role)) => {
      account = accounts.get(id) else panic("accounts are never removed")
      RoleView { member: account.name, role }
    }),
  }
}

fn grant(
  caller: SignedIn<Text>,
  request: Request,
  championship: Str,
  member: Str,
  body: Grant,
) -> Response {
  database.write(request, caller, (state, tx) => {
    _ = access.organizer(state, tx, championship)
    account = error.found(tx.members.by_name(member))
    if body.role is :manager(delegation) {
      exists = state.delegations.has((championship, delegation))
      error.check(exists, "there's no such delegation", code: "unknown_delegation")
    }

    key = (championship, account.id)
    if state.roles.get(key) is some(was) and was != body.role {
      tx.withhold_stored_responses(account.id)
    }

    state.roles.put(key, body.role)
    http.json_of(200, RoleView { member: account.name, role: body.role })
  })
}

fn revoke(caller: SignedIn<Text>, request: Request, championship: Str, member: Str) -> Response {
  database.write(request, caller, (state, tx) => {
    _ = access.organizer(state, tx, championship)
    account = error.found(tx.members.by_name(member))
    _ = error.found(state.roles.get((championship, account.id)))
    state.roles.remove((championship, account.id))
    tx.withhold_stored_responses(account.id)
    tx.allow_when_full()
    http.empty(204)
  })
}

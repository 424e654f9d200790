// Everyone with a role can read a group's table.
import error
import json { Json }
import server/http { Request, SignedIn }
import server/verbs { Verbs }
import ../access
import ../core/bracket { Bracket }
import ../core/group_table { Row }
import ../core/names { Code }
import ../state { database }

pub fn add_routes(edit router: http.Router<Text>) {
  router.read("GET /championships/:championship/groups/:group", show)
}

data GroupView is Json { table: List<Row> }

fn view(drawn: Bracket, group: Str) -> GroupView {
  GroupView { table: error.found(drawn.table(group)).ranked() }
}

fn show(caller: SignedIn<Text>, request: Request, championship: Str, group: Code) -> GroupView {
  database.read(request, state => {
    view(access.viewer(state, caller, championship).bracket(state), group)
  })
}

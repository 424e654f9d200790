// Everyone with a role can read a group's table, and organizers give its final order.
import error
import json { Json }
import server/http { Request, Response, SignedIn }
import server/verbs { Verbs }
import ../access
import ../core/bracket { Bracket }
import ../core/group_table { OrderRefusal, Row }
import ../core/names { Code, shown_code }
import ../state { database }

pub fn add_routes(edit router: http.Router<Text>) {
  router.read("GET /championships/:championship/groups/:group", show)
  router.write("PUT /championships/:championship/groups/:group/order", give_order)
  router.write("DELETE /championships/:championship/groups/:group/order", withdraw_order)
}

data OrderView { teams: List<Text>, counts: Bool }
data GroupView is Json { table: List<Row>, order: OrderView? }

fn view(drawn: Bracket, group: Str) -> GroupView {
  table = error.found(drawn.table(group))
  given = drawn.groups.orders.get(group)
  GroupView {
    table: table.ranked(),
    order: given.map(it => OrderView {
      teams: it.teams.map(team => shown_code(team)),
      counts: table.is_ordered,
    }),
  }
}

fn show(caller: SignedIn<Text>, request: Request, championship: Str, group: Code) -> GroupView {
  database.read(request, state => {
    view(access.viewer(state, caller, championship).bracket(state), group)
  })
}

data SentOrder is Json { teams: List<Text> }

fn give_order(
  caller: SignedIn<Text>,
  request: Request,
  championship: Str,
  group: Code,
  sent: SentOrder,
) -> Response {
  database.write(request, caller, (state, tx) => {
    var drawn = access.organizer(state, tx, championship).bracket(state)
    _ = error.found(drawn.table(group))
    drawn.give_order(group, sent.teams, tx.now) catch refusal { fail explain(refusal) }
    state.save_bracket(championship, drawn)
    tx.allow_when_full()
    http.json_of(200, view(drawn, group))
  })
}

fn explain(refusal: OrderRefusal) -> error.Error {
  match refusal {
    :group_unfinished =>
      error.conflict("a match in the group has no result", code: "group_unfinished")
    :wrong_order => error.conflict(
      "list each team once, and none above one with more points",
      code: "wrong_order",
    )
  }
}

fn withdraw_order(
  caller: SignedIn<Text>,
  request: Request,
  championship: Str,
  group: Code,
) -> Response {
  database.write(request, caller, (state, tx) => {
    var drawn = access.organizer(state, tx, championship).bracket(state)
    _ = error.found(drawn.table(group))
    drawn.withdraw_order(group)
    state.save_bracket(championship, drawn)
    tx.allow_when_full()
    http.empty(204)
  })
}

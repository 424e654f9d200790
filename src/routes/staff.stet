// Organizers accredit a delegation's staff, and the delegation ranks and removes them.
import error
import json { Json }
import server/http { Created, Reply, Request, Response, SignedIn }
import server/verbs { Verbs }
import ../access { Viewer }
import ../core/delegation { Delegation, max_staff }
import ../core/names { Code, Name }
import ../core/staff_list { Staffer }
import ../state { State, database }

pub fn add_routes(edit router: http.Router<Text>) {
  router.read("GET /championships/:championship/delegations/:delegation/staff", list)
  router.write("POST /championships/:championship/delegations/:delegation/staff", add)
  router.write("PUT /championships/:championship/delegations/:delegation/staff/:id", change)
  router.write("DELETE /championships/:championship/delegations/:delegation/staff/:id", delete)
  router.write("PUT /championships/:championship/delegations/:delegation/ranking", rank)
}

data StafferView is Json { id: Text, name: Text, transferable: Bool }
data RankingView is Json { staff: List<StafferView> }

fn view(staffer: Staffer) -> StafferView {
  StafferView { id: staffer.id, name: staffer.name, transferable: staffer.transferable }
}

fn list(
  caller: SignedIn<Text>,
  request: Request,
  championship: Str,
  delegation: Code,
) -> RankingView {
  now = Clock.now()
  database.read(request, state => {
    entry = access.viewer(state, caller, championship).delegation(state, delegation)
    RankingView { staff: entry.staff.ranking(now).map(view) }
  })
}

data SentStaffer { name: Name, transferable: Bool? }
SentStaffer is Json { null_is_none = false }

fn add(
  caller: SignedIn<Text>,
  request: Request,
  championship: Str,
  delegation: Code,
  sent: SentStaffer,
) -> Response {
  database.write(request, caller, (state, tx) => {
    var entry = access.organizer(state, tx, championship).delegation(state, delegation)
    if entry.staff.ids().size >= max_staff {
      fail error.conflict("a delegation has at most {max_staff} staff", code: "full")
    }

    transferable = sent.transferable else false
    staffer = Staffer { id: tx.new_id(), name: sent.name, transferable }
    entry.staff.put(staffer, tx.now)
    state.save_delegation(championship, delegation, entry)
    Created(view(staffer)).respond()
  })
}

fn change(
  caller: SignedIn<Text>,
  request: Request,
  championship: Str,
  delegation: Code,
  id: Str,
  sent: SentStaffer,
) -> Response {
  database.write(request, caller, (state, tx) => {
    var entry = access.organizer(state, tx, championship).delegation(state, delegation)
    was = error.found(entry.staff.get(id))
    staffer = Staffer { id, name: sent.name, transferable: sent.transferable else was.transferable }
    entry.staff.put(staffer, tx.now)
    state.save_delegation(championship, delegation, entry)
    http.json_of(200, view(staffer))
  })
}

fn delete(
  caller: SignedIn<Text>,
  request: Request,
  championship: Str,
  delegation: Code,
  id: Str,
) -> Response {
  database.write(request, caller, (state, tx) => {
    writer = access.writer(state, tx, championship)
    before = writer.delegation(state, delegation)
    _ = error.found(before.staff.get(id))
    var entry = before
    entry.staff.remove(id, tx.now)
    if needs_transfer(state, writer, before, entry.staff.ranking(tx.now), tx.now) {
      fail error.conflict(
        "once play has begun, only an organizer's removal can hand one person's pass to another",
        code: "needs_transfer",
      )
    }

    state.save_delegation(championship, delegation, entry)
    tx.allow_when_full()
    http.empty(204)
  })
}

data SentRanking is Json { staff: List<Text> }

fn rank(
  caller: SignedIn<Text>,
  request: Request,
  championship: Str,
  delegation: Code,
  sent: SentRanking,
) -> Response {
  database.write(request, caller, (state, tx) => {
    writer = access.writer(state, tx, championship)
    before = writer.delegation(state, delegation)
    var entry = before
    error.check(
      entry.staff.reorder(sent.staff, tx.now),
      "list each of the staff once",
      code: "incomplete_ranking",
    )

    order = entry.staff.ranking(tx.now)
    if needs_transfer(state, writer, before, order, tx.now) {
      fail error.conflict(
        "once play has begun, a ranking can't hand one person's pass to another",
        code: "needs_transfer",
      )
    }

    state.save_delegation(championship, delegation, entry)
    http.json_of(200, RankingView { staff: order.map(view) })
  })
}

// Whether the writer is barred from leaving the staff in this order. Without this check, a ranking
// or a removal would let a manager transfer any pass, at any hour.
fn needs_transfer(
  state: State,
  writer: Viewer,
  before: Delegation,
  order: [Staffer],
  now: Moment,
) -> Bool {
  is_free = writer.may(:organize) or not writer.bracket(state).has_begun(now)
  not is_free and writer.situation(state, now).moves_passes(before, order)
}

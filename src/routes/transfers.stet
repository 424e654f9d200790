// A delegation hands a staff pass to someone else overnight.
import error
import json { Json }
import server/http { Created, Reply, Request, Response, SignedIn }
import server/verbs { Verbs }
import ../access
import ../core/changeover
import ../core/names { Code }
import ../core/staff_list { Transfer, TransferRefusal }
import ../state { database }

pub fn add_routes(edit router: http.Router<Text>) {
  router.read("GET /championships/:championship/delegations/:delegation/transfers", list)
  router.write("POST /championships/:championship/delegations/:delegation/transfers", book)
  router.write("DELETE /championships/:championship/delegations/:delegation/transfers/:id", cancel)
}

data TransferList is Json { transfers: List<Transfer> }

fn list(
  caller: SignedIn<Text>,
  request: Request,
  championship: Str,
  delegation: Code,
) -> TransferList {
  now = Clock.now()
  database.read(request, state => {
    entry = access.viewer(state, caller, championship).delegation(state, delegation)
    TransferList { transfers: entry.staff.pending(now) }
  })
}

data SentTransfer is Json { from: Text, to: Text }

fn book(
  caller: SignedIn<Text>,
  request: Request,
  championship: Str,
  delegation: Code,
  sent: SentTransfer,
) -> Response {
  database.write(request, caller, (state, tx) => {
    writer = access.writer(state, tx, championship)
    var entry = writer.delegation(state, delegation)
    settings = writer.championship(state).settings
    due = changeover.next(settings.time_zone, settings.changeover_hour, tx.now)
    transfer = Transfer { id: tx.new_id(), from: sent.from, to: sent.to, due }
    allowance = writer.situation(state, tx.now).allowance(entry)
    entry.staff.book(transfer, allowance, tx.now) catch refusal { fail explain(refusal) }
    state.save_delegation(championship, delegation, entry)
    Created(transfer).respond()
  })
}

fn explain(refusal: TransferRefusal) -> error.Error {
  match refusal {
    :unknown_staff => error.bad_request("both have to be on the staff list", code: "unknown_staff")
    :not_transferable =>
      error.conflict("both passes have to be transferable", code: "not_transferable")
    :not_active => error.conflict("only an active pass can be given", code: "not_active")
    :already_active => error.conflict("the receiver's pass is active", code: "already_active")
    :already_booked => error.conflict("one of them has a transfer waiting", code: "already_booked")
  }
}

fn cancel(
  caller: SignedIn<Text>,
  request: Request,
  championship: Str,
  delegation: Code,
  id: Str,
) -> Response {
  database.write(request, caller, (state, tx) => {
    var entry = access.writer(state, tx, championship).delegation(state, delegation)
    if not entry.staff.cancel(id, tx.now) { fail error.not_found() }
    state.save_delegation(championship, delegation, entry)
    http.empty(204)
  })
}

// A delegation's passes, and the check at a gate.
import json { Json }
import server/http { Request, SignedIn }
import server/verbs { Verbs }
import ../access
import ../core/names { Code }
import ../core/passes { Passes, Status }
import ../state { database }

pub fn add_routes(edit router: http.Router<Text>) {
  router.read("GET /championships/:championship/delegations/:delegation/passes", list)
  router.read("GET /championships/:championship/sites/:site/passes/:id", check_at_gate)
}

fn list(caller: SignedIn<Text>, request: Request, championship: Str, delegation: Code) -> Passes {
  now = Clock.now()
  database.read(request, state => {
    viewer = access.viewer(state, caller, championship)
    viewer.situation(state, now).passes(viewer.delegation(state, delegation))
  })
}

data Verdict is Json { admit: Bool, name: Text, delegation: Text, status: Status }

fn check_at_gate(
  caller: SignedIn<Text>,
  request: Request,
  championship: Str,
  site: Code,
  id: Code,
) -> Verdict {
  now = Clock.now()
  database.read(request, state => {
    viewer = access.viewer(state, caller, championship)
    (delegation, pass) = viewer.pass(state, id, now)
    _ = viewer.site(state, site)
    Verdict { admit: pass.opens(site), name: pass.name, delegation, status: pass.status }
  })
}

// Founding a championship, and its settings.
import error
import format { Flat }
import json { Json }
import server/http { Created, Reply, Request, Response, SignedIn }
import server/private_rows { Private }
import server/verbs { Verbs }
import ../access
import ../core/bracket { Bracket, PointsInUse }
import ../state { Championship, Role, Settings, database }

pub fn add_routes(edit router: http.Router<Text>) {
  router.write("POST /championships", create)
  router.read("GET /championships", list)
  router.read("GET /championships/:championship", show)
  router.write("PATCH /championships/:championship", change)
  router.write("DELETE /championships/:championship", delete)
}

data ChampionshipView is Json { id: Text, settings: Flat<Settings> }

fn view(id: Str, settings: Settings) -> ChampionshipView {
  ChampionshipView { id, settings: Flat(settings) }
}

fn create(caller: SignedIn<Text>, request: Request, sent: http.Later<Settings>) -> Response {
  database.write(request, caller, (state, tx) => {
    access.permit_founding(tx)
    settings = sent.read()
    id = tx.new_id()
    state.championships.insert(id, Private(id, Championship { founder: tx.user_id, settings }))
    state.save_bracket(id, Bracket(settings.points))
    state.roles.insert((id, tx.user_id), :organizer)
    Created(view(id, settings)).respond()
  })
}

data Wanted is http.Query { from: Text = "" }
data Membership is Json { id: Text, name: Text, role: Role }
data Memberships is Json { championships: List<Membership>, next: Text? }

fn list(caller: SignedIn<Text>, request: Request, wanted: Wanted) -> Memberships {
  database.read(request, state => {
    roles = state.roles.all_with_key(it => it.member, caller.id)
    page = roles.page(wanted.from, 100, ((id, _), role) => {
      name = access.viewer(state, caller, id).championship(state).settings.name
      Membership { id, name, role }
    })

    Memberships { championships: page.items, next: page.next }
  })
}

fn show(caller: SignedIn<Text>, request: Request, championship: Str) -> ChampionshipView {
  database.read(request, state => {
    view(championship, access.viewer(state, caller, championship).championship(state).settings)
  })
}

fn change(
  caller: SignedIn<Text>,
  request: Request,
  championship: Str,
  patch: http.Patch<Settings>,
) -> Response {
  database.write(request, caller, (state, tx) => {
    organizer = access.organizer(state, tx, championship)
    current = organizer.championship(state)
    settings = patch.applied_to(current.settings)
    if settings.points != current.settings.points {
      var drawn = organizer.bracket(state)
      drawn.change_points(settings.points) catch PointsInUse(_) {
        fail error.conflict(
          "the points can't change while a group match has a result",
          code: "in_use",
        )
      }

      state.save_bracket(championship, drawn)
    }

    state.championships.put(championship, Private(championship, Championship {
      ..current,
      settings,
    }))

    http.json_of(200, view(championship, settings))
  })
}

fn delete(caller: SignedIn<Text>, request: Request, championship: Str) -> Response {
  database.write(request, caller, (state, tx) => {
    _ = access.organizer(state, tx, championship)
    state.remove_championship(championship)
    http.empty(204)
  })
}

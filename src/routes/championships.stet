// Founding a championship, and its settings.
import json { Json }
import server/http { Created, Reply, Request, Response, SignedIn }
import server/private_rows { Private }
import server/verbs { Verbs }
import ../core/names { Name }
import ../state { Championship, database }

pub fn add_routes(edit router: http.Router<Text>) { router.write("POST /championships", create) }

data Settings is Json { name: Name }
data ChampionshipView is Json { id: Text, name: Text }

fn create(caller: SignedIn<Text>, request: Request, settings: Settings) -> Response {
  database.write(request, caller, (state, tx) => {
    id = tx.new_id()
    founded = Championship { founder: tx.user_id, name: settings.name }
    state.championships.insert(id, Private(id, founded))
    Created(ChampionshipView { id, name: founded.name }).respond()
  })
}

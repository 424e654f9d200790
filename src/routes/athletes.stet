// Organizers accredit a delegation's athletes.
import error
import json { Json }
import server/http { Created, Reply, Request, Response, SignedIn }
import server/verbs { Verbs }
import ../access
import ../core/delegation { Athlete, Delegation, max_athletes }
import ../core/names { Code, Name }
import ../state { database }

pub fn add_routes(edit router: http.Router<Text>) {
  router.read("GET /championships/:championship/delegations/:delegation/athletes", list)
  router.write("POST /championships/:championship/delegations/:delegation/athletes", add)
  router.write("PUT /championships/:championship/delegations/:delegation/athletes/:id", change)
  router.write("DELETE /championships/:championship/delegations/:delegation/athletes/:id", delete)
}

data AthleteView is Json { id: Text, name: Text, teams: List<Text> }
data AthleteList is Json { athletes: List<AthleteView> }

fn view(athlete: Athlete) -> AthleteView {
  AthleteView { id: athlete.id, name: athlete.name, teams: athlete.teams }
}

fn list(
  caller: SignedIn<Text>,
  request: Request,
  championship: Str,
  delegation: Code,
) -> AthleteList {
  database.read(request, state => {
    entry = access.viewer(state, caller, championship).delegation(state, delegation)
    AthleteList { athletes: entry.athletes.map(view) }
  })
}

type TeamCodes = List<Code> where 1 <= it.size <= 20, "must have 1 to 20 teams"
data SentAthlete is Json { name: Name, teams: TeamCodes }

fn SentAthlete.checked(self, id: Str, entry: Delegation) -> Athlete {
  are_own = @teams.all(team => entry.teams.has(team))
  error.check(are_own, "an athlete's teams have to be the delegation's", code: "unknown_team")
  Athlete { id, name: @name, teams: @teams }
}

fn add(
  caller: SignedIn<Text>,
  request: Request,
  championship: Str,
  delegation: Code,
  sent: SentAthlete,
) -> Response {
  database.write(request, caller, (state, tx) => {
    var entry = access.organizer(state, tx, championship).delegation(state, delegation)
    if entry.athletes.size >= max_athletes {
      fail error.conflict("a delegation has at most {max_athletes} athletes", code: "full")
    }

    athlete = sent.checked(tx.new_id(), entry)
    entry.athletes.push(athlete)
    state.save_delegation(championship, delegation, entry)
    Created(view(athlete)).respond()
  })
}

fn change(
  caller: SignedIn<Text>,
  request: Request,
  championship: Str,
  delegation: Code,
  id: Str,
  sent: SentAthlete,
) -> Response {
  database.write(request, caller, (state, tx) => {
    var entry = access.organizer(state, tx, championship).delegation(state, delegation)
    at = error.found(entry.athletes.find_where(other => other.id == id))
    athlete = sent.checked(id, entry)
    entry.athletes[at] = athlete
    state.save_delegation(championship, delegation, entry)
    http.json_of(200, view(athlete))
  })
}

fn delete(
  caller: SignedIn<Text>,
  request: Request,
  championship: Str,
  delegation: Code,
  id: Str,
) -> Response {
  database.write(request, caller, (state, tx) => {
    var entry = access.organizer(state, tx, championship).delegation(state, delegation)
    _ = entry.athletes.remove(error.found(entry.athletes.find_where(other => other.id == id)))
    state.save_delegation(championship, delegation, entry)
    tx.allow_when_full()
    http.empty(204)
  })
}

// Organizers enter, correct and withdraw results.
import error
import json { Json }
import server/http { Request, Response, SignedIn }
import server/verbs { Verbs }
import ../access
import ../core/bracket { WrongTeams }
import ../core/names { Code }
import ../state { database }
import ./matches

pub fn add_routes(edit router: http.Router<Text>) {
  router.write("PUT /championships/:championship/matches/:code/result", record)
  router.write("DELETE /championships/:championship/matches/:code/result", withdraw)
}

// The loser is named too, so that a result can't land on a team that a correction has just put in
// the match.
data SentResult is Json { winner: Code, loser: Code }

fn record(
  caller: SignedIn<Text>,
  request: Request,
  championship: Str,
  code: Code,
  sent: SentResult,
) -> Response {
  database.write(request, caller, (state, tx) => {
    var drawn = access.organizer(state, tx, championship).bracket(state)
    at = error.found(drawn.position(code))
    drawn.record(at, sent.winner, sent.loser, tx.now) catch WrongTeams(_) {
      fail error.conflict("the match isn't between those two teams", code: "wrong_teams")
    }

    state.save_bracket(championship, drawn)
    tx.allow_when_full()
    http.json_of(200, matches.view(drawn.matches[at], drawn.progress()))
  })
}

fn withdraw(caller: SignedIn<Text>, request: Request, championship: Str, code: Code) -> Response {
  database.write(request, caller, (state, tx) => {
    var drawn = access.organizer(state, tx, championship).bracket(state)
    drawn.withdraw(error.found(drawn.position(code)))
    state.save_bracket(championship, drawn)
    tx.allow_when_full()
    http.empty(204)
  })
}

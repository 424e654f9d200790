// Organizers enter, correct and withdraw results.
import error
import json { Json }
import server/http { Request, Response, SignedIn }
import server/verbs { Verbs }
import ../access
import ../core/bracket { ResultRefusal }
import ../core/names { Code }
import ../state { database }
import ./matches

pub fn add_routes(edit router: http.Router<Text>) {
  // A correction plays every group again, several times.
  router.with(http.Options { cpu: 2s }, group => {
    group.write("PUT /championships/:championship/matches/:code/result", record)
  })

  router.write("DELETE /championships/:championship/matches/:code/result", withdraw)
}

// The loser is named too, so that a result can't land on a team that a correction has just put in
// the match.
data SentResult is Json { winner: Code?, loser: Code?, tied: (Code, Code)? }

fn SentResult.teams(self) -> (Code, Code) {
  if @tied is some(teams) {
    error.check(@winner is none and @loser is none, "a tie has no winner or loser")
    return teams
  }

  (
    error.check_field("winner", @winner, "is needed"),
    error.check_field("loser", @loser, "is needed"),
  )
}

fn record(
  caller: SignedIn<Text>,
  request: Request,
  championship: Str,
  code: Code,
  sent: SentResult,
) -> Response {
  (winner, loser) = sent.teams()
  database.write(request, caller, (state, tx) => {
    var drawn = access.organizer(state, tx, championship).bracket(state)
    at = error.found(drawn.position(code))
    drawn.record(at, winner, loser, tx.now, is_tie: sent.tied is not none) catch refusal {
      fail explain(refusal)
    }

    state.save_bracket(championship, drawn)
    tx.allow_when_full()
    http.json_of(200, matches.view(drawn.matches[at], drawn.decided()))
  })
}

fn explain(refusal: ResultRefusal) -> error.Error {
  match refusal {
    :wrong_teams => error.conflict("the match isn't between those two teams", code: "wrong_teams")
    :no_tie => error.conflict("only a group match can end in a tie", code: "no_tie")
  }
}

fn withdraw(caller: SignedIn<Text>, request: Request, championship: Str, code: Code) -> Response {
  database.write(request, caller, (state, tx) => {
    var drawn = access.organizer(state, tx, championship).bracket(state)
    drawn.withdraw(error.found(drawn.position(code)))
    state.save_bracket(championship, drawn)
    tx.allow_when_full()
    http.empty(204)
  })
}

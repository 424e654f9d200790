// What a win, a loss or a tie would do to a delegation's passes.
import codec
import error
import json { Json }
import server/http { Request, SignedIn }
import server/verbs { Verbs }
import ../access
import ../core/delegation { max_teams }
import ../core/names { Code }
import ../core/passes { Pass, Passes, Situation }
import ../core/preview { Guess, PreviewRefusal }
import ../state { database }

pub fn add_routes(edit router: http.Router<Text>) {
  router.read("GET /championships/:championship/delegations/:delegation/preview", show)
}

// The teams that win their next match, those that lose it and those that tie it.
data Guesses is http.Query { win: List<Code> = [], lose: List<Code> = [], tie: List<Code> = [] }

// Both sets of passes are as of `at`, so both have the transfers that are due by then.
data Preview is Json {
  matches: List<Text>,
  at: Moment,
  changed: List<Text>,  // the ids of the passes that differ
  before: Passes,
  after: Passes,
}

fn show(
  caller: SignedIn<Text>,
  request: Request,
  championship: Str,
  delegation: Code,
  sent: Guesses,
) -> Preview {
  now = Clock.now()
  stand_in: Code = codec.hex(Random.bytes(16))
  guesses = sent.win.map(team => Guess { team, ending: :win })
    + sent.lose.map(team => Guess { team, ending: :loss })
    + sent.tie.map(team => Guess { team, ending: :tie })
  database.read(request, state => {
    viewer = access.viewer(state, caller, championship)
    entry = viewer.delegation(state, delegation)
    error.check(
      1 <= guesses.size <= max_teams,
      "name 1 to {max_teams} teams with win=, lose= or tie=",
    )
    are_own = guesses.all(guess => entry.teams.has(guess.team))
    error.check(are_own, "the teams have to be the delegation's", code: "unknown_team")

    outlook = preview.play(viewer.bracket(state), guesses, stand_in, now) catch refusal {
      fail explain(refusal)
    }

    unplayed = viewer.situation(state, outlook.at)
    before = unplayed.passes(entry)
    after = Situation { ..unplayed, progress: outlook.bracket.progress() }.passes(entry)
    changed = differing(before.athletes, after.athletes) + differing(before.staff, after.staff)
    Preview { matches: outlook.matches, at: outlook.at, changed, before, after }
  })
}

fn differing(before: [Pass], after: [Pass]) -> List<Text> {
  require before.size == after.size

  var ids = List<Text>()
  for at, pass in after {
    if pass != before[at] { ids.push(pass.id) }
  }

  ids
}

fn explain(refusal: PreviewRefusal) -> error.Error {
  match refusal {
    :no_next_match =>
      error.conflict("a team has no match that it's sure to play", code: "no_next_match")
    :contradiction => error.bad_request("those results can't all happen", code: "contradiction")
  }
}

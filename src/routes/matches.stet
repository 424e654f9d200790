// Organizers draw the bracket, and everyone with a role can read it.
import error
import format { Flat }
import json { Json }
import server/http { Request, Response, SignedIn }
import server/verbs { Verbs }
import ../access { Viewer }
import ../core/bracket { Bracket, DrawRefusal, max_matches }
import ../core/draw { Fixture, max_group_size }
import ../core/match_result { Match, Result }
import ../core/names { shown_code }
import ../core/progress { Decided, seated }
import ../state { State, database }

pub fn add_routes(edit router: http.Router<Text>) {
  router.read("GET /championships/:championship/matches", list)
  router.with(http.Options { max_body: 8_000_000, cpu: 2s }, group => {
    // allow(mass-assignment): organizers set every field of a fixture
    group.write("PUT /championships/:championship/matches", draw_all)

    // allow(mass-assignment): the same
    group.write("PATCH /championships/:championship/matches", draw_some)
  })
}

data ResultView {
  winner: Text? = none,
  loser: Text? = none,
  tied: (Text, Text)? = none,
  at: Moment,
  counts: Bool,
}

pub data MatchView is Json {
  fixture: Flat<Fixture>,
  home_team: Text?,
  away_team: Text?,
  result: ResultView?,
}

data MatchList is Json { matches: List<MatchView> }

pub fn view(game: Match, decided: Decided) -> MatchView {
  counts = decided.has(game.fixture.code)
  MatchView {
    fixture: Flat(game.fixture),
    home_team: seated(game.fixture.home, decided),
    away_team: seated(game.fixture.away, decided),
    result: game.result.map(played => view_result(played, counts)),
  }
}

fn view_result(played: Result, counts: Bool) -> ResultView {
  (winner, loser) = (shown_code(played.winner), shown_code(played.loser))
  if played.is_tie {
    ResultView { tied: (winner, loser), at: played.at, counts }
  } else {
    ResultView { winner, loser, at: played.at, counts }
  }
}

fn view_all(drawn: Bracket) -> MatchList {
  decided = drawn.decided()
  MatchList { matches: drawn.matches.map(game => view(game, decided)) }
}

fn list(caller: SignedIn<Text>, request: Request, championship: Str) -> MatchList {
  database.read(
    request,
    state => view_all(access.viewer(state, caller, championship).bracket(state)),
  )
}

data SentDraw is Json { matches: List<Fixture> }

fn draw_all(
  caller: SignedIn<Text>,
  request: Request,
  championship: Str,
  sent: SentDraw,
) -> Response {
  database.write(request, caller, (state, tx) => {
    next = checked_draw(state, access.organizer(state, tx, championship), sent.matches, tx.now)
    state.save_bracket(championship, next)
    http.json_of(200, view_all(next))
  })
}

// Replaces the matches that have these codes, and adds the rest at the end.
fn draw_some(
  caller: SignedIn<Text>,
  request: Request,
  championship: Str,
  sent: SentDraw,
) -> Response {
  database.write(request, caller, (state, tx) => {
    organizer = access.organizer(state, tx, championship)
    codes = Set.of(sent.matches.map(fixture => fixture.code))
    error.check(codes.size == sent.matches.size, "a match is listed twice", code: "repeated_code")

    var fixtures = Map.of(organizer.bracket(state).fixtures(), fixture => (fixture.code, fixture))
    for fixture in sent.matches { fixtures[fixture.code] = fixture }
    next = checked_draw(state, organizer, fixtures.values(), tx.now)
    state.save_bracket(championship, next)
    http.json_of(200, view_all(next))
  })
}

fn checked_draw(state: State, organizer: Viewer, fixtures: [Fixture], now: Moment) -> Bracket {
  sites = organizer.sites(state)
  for at, fixture in fixtures {
    is_venue = sites.get(fixture.venue)?.kind == :venue
    error.check(is_venue, "matches[{at}] isn't at one of the venues", code: "unknown_site")
    if fixture.has_source(source => source is :team(team) and not organizer.has_team(state, team)) {
      fail error.bad_request("matches[{at}] has a team that isn't entered", code: "unknown_team")
    }
  }

  organizer.bracket(state).redrawn(fixtures, now) catch refusal { fail explain(refusal) }
}

fn explain(refusal: DrawRefusal) -> error.Error {
  match refusal {
    :flawed(at, :repeated_code) =>
      error.bad_request("matches[{at}] repeats a code", code: "repeated_code")
    :flawed(at, :unknown_match) => error.bad_request(
      "matches[{at}] takes a team from a match that isn't listed before it",
      code: "unknown_match",
    )
    :flawed(at, :plays_itself) =>
      error.bad_request("matches[{at}] has one team on both sides", code: "plays_itself")
    :flawed(at, :unnamed_in_group) => error.bad_request(
      "matches[{at}] is in a group, so each side has to be one named team",
      code: "bad_group",
    )
    :flawed(at, :group_too_large) => error.bad_request(
      "matches[{at}] gives its group more than {max_group_size} teams",
      code: "bad_group",
    )
    :flawed(at, :unknown_place) => error.bad_request(
      "matches[{at}] takes a place that no group listed before it has",
      code: "bad_group",
    )
    :flawed(at, :late_for_group) => error.bad_request(
      "matches[{at}] is listed after a match that takes one of its group's places",
      code: "bad_group",
    )
    :too_many_matches =>
      error.conflict("a championship has at most {max_matches} matches", code: "full")
    :undoes_result => error.conflict(
      "that would undo a result, so withdraw the result first",
      code: "undoes_result",
    )
  }
}

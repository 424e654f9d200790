// A championship's matches and results, and the ways that they can change.
import server/store
import ./draw { Fixture, Flaw, first_flaw }
import ./progress { Match, Progress }

pub type Bracket {
  pub readonly matches: List<Match> = [],
  dropped: Map<Text, Moment> = Map(),  // by team, when a new draw left it with no match
}

pub Bracket is store.Row

pub const max_matches = 2_000

pub type DrawRefusal = flawed(Int, Flaw) | too_many_matches | undoes_result

pub fn Bracket.new() -> Bracket { Bracket {} }

pub fn Bracket.progress(self) -> Progress { Progress(@matches, @dropped) }

pub fn Bracket.fixtures(self) -> List<Fixture> { @matches.map(game => game.fixture) }

pub fn Bracket.position(self, code: Str) -> Size? {
  @matches.find_where(game => game.fixture.code == code)
}

// Returns this bracket with another draw. Each match keeps the result that its code had.
pub fn Bracket.redrawn(self, fixtures: [Fixture], now: Moment) -> Bracket {
  if fixtures.size > max_matches { fail DrawRefusal.too_many_matches }
  if first_flaw(fixtures) is some((at, flaw)) { fail DrawRefusal.flawed(at, flaw) }

  earlier = Map.of(@matches, game => (game.fixture.code, game))
  matches = fixtures.map(fixture => Match { fixture, result: earlier.get(fixture.code)?.result })
  var next = Bracket { ..self, matches }
  (before, after) = (@progress(), next.progress())
  if before.decided.any((code, _) => not after.decided.has(code)) { fail DrawRefusal.undoes_result }

  for team in before.contenders {
    if not after.contenders.has(team) { next.dropped[team] = now }
  }

  next
}

pub fn Bracket.has_team(self, team: Str) -> Bool {
  @matches.any(game => game.fixture.has_source(source => source is :team(code) and code == team))
}

// For a team that's deleted, so that a new one with its code doesn't start as out.
pub fn Bracket.forget_team(edit self, team: Str) { @dropped.swap_remove(team) }

// A championship's matches and results, and the ways that they can change.
part corrections, drops, old_brackets
part proofs/group_grace, proofs/late_mistakes, proofs/mistakes

import server/store
import ./absences { Absences, note_absences, was_in }
import ./draw { Fixture, Flaw, Side, Source, first_flaw, is_in_order, max_sources }
import ./group_codes { follow_new_codes }
import ./group_table { Points, Table }
import ./groups { Groups, has_groups }
import ./match_result { Match, Result }
import ./progress { Decided, Progress, Standing, decide, is_between, seated }
import ./names { Code, deleted_name }

pub type Bracket {
  pub readonly matches: List<Match> = [],
  // When a new draw last took each source out of an undecided match. It isn't kept by team, since
  // a correction may change which team that was.
  dropped: Map<Source, Moment> = Map(),
  corrections: Map<Text, Correction<Result>> = Map(),  // by match, its last one
  pub readonly absences: Absences = Map(),
  pub readonly groups: Groups = Groups {},
}

pub const max_matches = 2_000

pub type DrawRefusal = flawed(Int, Flaw) | too_many_matches | undoes_result
pub type ResultRefusal = wrong_teams | no_tie
pub data PointsInUse {}

pub fn Bracket.new(points: Points = Points {}) -> Bracket { Bracket { groups: Groups { points } } }

pub fn Bracket.progress(self) -> Progress { Progress(@matches, @dropped, @groups) }

pub fn Bracket.decided(self) -> Decided { decide(@matches, @groups) }

pub fn Bracket.fixtures(self) -> List<Fixture> { @matches.map(game => game.fixture) }

pub fn Bracket.position(self, code: Str) -> Size? {
  @matches.find_where(game => game.fixture.code == code)
}

pub fn Bracket.table(self, group: Str) -> Table? {
  copy try @groups.tables(@groups.games(@matches)).get(group)
}

pub fn Bracket.change_points(edit self, points: Points) {
  if @matches.any(game => game.fixture.group is not none and game.result is not none) {
    fail PointsInUse {}
  }

  @groups.points = points
}

// Returns this bracket with another draw. Each match keeps the result that its code had.
pub fn Bracket.redrawn(self, fixtures: [Fixture], now: Moment) -> Bracket {
  claim if succeeds { is_in_order(fixtures) and @carries_over(result, fixtures) }
  claim if succeeds {
    every code, _ in @decided().results { result.decided().has(code) }
  }

  claim if succeeds {
    every code, _ in result.corrections {
      any fixture in fixtures { fixture.code == code }
    }
  }

  claim if succeeds and not has_groups(@matches) and not has_groups(result.matches) {
    identical(result.groups, @groups)
  }

  // Grace begins now for each source that an undecided match has lost, and for no other. That
  // leaves out places in groups.
  claim if succeeds {
    every source: Source {
      is_lost = loses(@matches, @decided(), fixtures, result.decided(), source)
      result.dropped.get(source)
        == if source is :place(_) {
          none
        } else if is_lost {
          now
        } else if is_drawn(source, fixtures) {
          @dropped.get(source)
        } else {
          none
        }
    }
  }

  if fixtures.size > max_matches { fail DrawRefusal.too_many_matches }
  if first_flaw(fixtures) is some((at, flaw)) { fail DrawRefusal.flawed(at, flaw) }

  earlier = Map.of(@matches, game => (game.fixture.code, game))
  matches = fixtures.map(fixture => Match { fixture, result: earlier.get(fixture.code)?.result })
  var next = Bracket { ..copy self, matches }
  recoded = follow_new_codes(edit next.groups, @matches, next.matches)
  was: [Match] = if recoded is some(games) { games } else { @matches }
  next.groups.end_orders(was, next.matches, now)
  (before, after) = (@decided(), next.decided())
  if before.results.any((code, _) => not after.has(code)) { fail DrawRefusal.undoes_result }

  note_drops(edit next.dropped, was, before, fixtures, after, now)

  // Whom a place kept in depends on the table at the time, so its group keeps track of that.
  passed_over = Set.of(next.dropped.keys().filter_map(source => source.as_place()))
  next.dropped.retain((source, _) => source is not :place(_))
  next.groups.note_draw(was, before, next.matches, passed_over, now)

  next.corrections.retain((code, _) => fixtures.any(fixture => fixture.code == code))
  next
}

// Whether `next` has these fixtures, each with the result and the history that its code has here.
spec fn Bracket.carries_over(self, next: Bracket, fixtures: [Fixture]) -> Bool {
  next.matches.size == fixtures.size and every at, game in next.matches {
    code = game.fixture.code
    is_kept = any was in @matches {
      was.fixture.code == code and identical(was.result, game.result)
    }

    is_new = game.result is none and every was in @matches { was.fixture.code != code }
    game.fixture == fixtures[at]
      and (is_kept or is_new)
      and identical(next.corrections.get(code), @corrections.get(code))
  }
}

// Enters or corrects the result of the match at this position.
pub fn Bracket.record(
  edit self,
  at: Size,
  winner: Str,
  loser: Str,
  now: Moment,
  is_tie: Bool = false,
) {
  require at < @matches.size

  claim if succeeds {
    @matches[at].result is some(saved)
      and saved.is_tie == is_tie
      and ((saved.winner == winner and saved.loser == loser)
        or (is_tie and saved.winner == loser and saved.loser == winner))
  }

  claim succeeds
    == (winner != loser
      and not (is_tie and old @matches[at].fixture.group is none)
      and is_between(old @matches[at].fixture, (old self).decided(), winner, loser))
  claim if fails { identical(self, old self) }

  // No other match changes, and nor does what's known of the draw.
  claim identical(@dropped, old @dropped) and identical(@groups, old @groups)
  claim @matches.size == old @matches.size and every i, game in @matches {
    game.fixture == (old @matches)[i].fixture
      and (i == at or identical(game.result, (old @matches)[i].result))
  }

  game = @matches[at]
  if is_tie and game.fixture.group is none { fail ResultRefusal.no_tie }
  if winner == loser or not is_between(game.fixture, @decided(), winner, loser) {
    fail ResultRefusal.wrong_teams
  }

  fresh = Result { winner, loser, at: now, is_tie }
  if game.result is none {
    @corrections.swap_remove(game.fixture.code)  // A withdrawn result's history is over.
    @matches[at].result = fresh
  } else if game.result is some(current) and not fresh.repeats(current) {
    @correct_result(at, current, fresh)
  }
}

// Makes the match at this position unplayed again.
pub fn Bracket.withdraw(edit self, at: Size) {
  require at < @matches.size

  @matches[at].result = none
}

// Gives or corrects the final order of a group that's in the draw.
pub fn Bracket.give_order(edit self, group: Str, teams: [Text], now: Moment) {
  table = @table(group) else panic("the group is in the draw")
  fresh = table.order(teams, now)
  if not table.is_ordered {
    if @groups.orders.get(group) is some(stale) { @groups.histories[group].retire(stale, now) }
    @groups.corrections.swap_remove(group)
    @groups.orders[group] = fresh
  } else if @groups.orders[group].teams != teams {
    @correct_order(group, teams, now)
  }
}

pub fn Bracket.withdraw_order(edit self, group: Str) { @groups.orders.swap_remove(group) }

pub fn Bracket.has_team(self, team: Str) -> Bool {
  @matches.any(game => game.fixture.has_source(source => source is :team(code) and code == team))
}

// Frees a deleted team's code, so that a new team with it takes nothing from the old one. Its own
// times go. Its results, group matches and orders stay under an alias, since they date other teams.
// Each call needs a new `id`.
pub fn Bracket.free_team_code(edit self, team: Code, id: Str) {
  // A new field won't compile until it's listed here.
  Bracket { matches: _, dropped: _, corrections: _, absences: _, groups: _ } = self
  alias = deleted_name(team, id)
  for edit game in @matches {
    if edit game.result is some(played) { played.free_team_code(team, alias) }
  }

  for _, edit last in @corrections { last.replaced.free_team_code(team, alias) }
  @dropped.swap_remove(:team(team))
  @absences.swap_remove(team)
  @groups.free_team_code(team, alias)
}

pub fn Bracket.has_begun(self, now: Moment) -> Bool {
  claim result == any game in @matches { game.fixture.starts <= now or game.result is not none }

  // A ranking is never free once a result may have put someone out.
  claim if @decided() returns decided {
    every code: Text { result or not decided.has(code) }
  }

  @matches.any(game => game.fixture.starts <= now or game.result is not none)
}

// For a preview. Puts a stand-in opposite `team` in the match at this position. Those who might
// have been there get a match of their own against it, so that they stay in.
internal fn Bracket.seat_stand_in(edit self, at: Size, stand_in: Code, team: Str) {
  require at < @matches.size

  decided = @decided()
  edit fixture = @matches[at].fixture
  alone: Side = [:team(stand_in)]
  displaced = if seated(fixture.home, decided) == team {
    replace(edit fixture.away, alone)
  } else {
    replace(edit fixture.home, alone)
  }

  waiting = Fixture { ..fixture, code: stand_in, home: alone }
  others = Set.of(displaced.flat_map(source => rivals(source, decided, team))).keys()
  for away in others.chunks(max_sources) {
    @matches.push(Match { fixture: Fixture { ..waiting, away }, result: none })
  }
}

// A source may give the team itself, but that can't be its own opponent.
fn rivals(source: Source, decided: Decided, team: Str) -> List<Source> {
  if source is :place(place)
      and decided.tables.get(place.group) is some(table)
      and table.rows.get(team) is some(own)
      and own.may_finish(place.rank) {
    others = table.rows.values().filter(row => row.team != team and row.may_finish(place.rank))
    return others.map(row => Source.team(row.team))
  }

  if seated([source], decided) == team { [] } else { [source] }
}

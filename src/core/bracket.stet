// A championship's matches and results, and the ways that they can change.
part corrections, drops, old_brackets, redraw, stand_ins
part proofs/group_grace, proofs/late_mistakes, proofs/mistakes

import server/store
import ./absences { Absences, note_absences, was_in }
import ./draw { Fixture, Flaw, Side, Source, first_flaw, is_in_order, max_sources }
import ./group_codes { new_codes, recode_groups, recoded_matches }
import ./group_table { Points, Table }
import ./groups { Groups, has_groups }
import ./match_result { Match, Result }
import ./progress { Decided, Progress, Standing, decide, is_between, seated }
import ./names { Code, deleted_name }

pub type Bracket {
  pub readonly matches: List<Match> = [],
  // When a new draw last took each source out of an undecided match. It isn't kept by team, since
  // a correction may change which team that was. Places are left to `groups`.
  dropped: Map<Source, Moment> = Map(),
  corrections: Map<Text, Correction<Result>> = Map(),  // by match, its last one
  pub readonly absences: Absences = Map(),
  pub readonly groups: Groups = Groups {},
}

pub const max_matches = 2_000

pub type DrawRefusal = flawed(Int, Flaw) | too_many_matches | undoes_result
pub type ResultRefusal = wrong_teams | no_tie
pub data PointsInUse {}

pub fn Bracket.new(points: Points = Points {}) -> Bracket { Bracket { groups: Groups { points } } }

pub fn Bracket.progress(self) -> Progress { Progress(@matches, @dropped, @groups) }

pub fn Bracket.decided(self) -> Decided { decide(@matches, @groups) }

pub fn Bracket.fixtures(self) -> List<Fixture> { @matches.map(game => game.fixture) }

pub fn Bracket.position(self, code: Str) -> Size? {
  @matches.find_where(game => game.fixture.code == code)
}

pub fn Bracket.table(self, group: Str) -> Table? {
  copy try @groups.tables(@groups.games(@matches)).get(group)
}

pub fn Bracket.change_points(edit self, points: Points) {
  if @matches.any(game => game.fixture.group is not none and game.result is not none) {
    fail PointsInUse {}
  }

  @groups.points = points
}

// Enters or corrects the result of the match at this position.
pub fn Bracket.record(
  edit self,
  at: Size,
  winner: Str,
  loser: Str,
  now: Moment,
  is_tie: Bool = false,
) {
  require at < @matches.size

  claim if succeeds {
    @matches[at].result is some(saved)
      and saved.is_tie == is_tie
      and ((saved.winner == winner and saved.loser == loser)
        or (is_tie and saved.winner == loser and saved.loser == winner))
  }

  claim succeeds
    == (winner != loser
      and not (is_tie and old @matches[at].fixture.group is none)
      and is_between(old @matches[at].fixture, (old self).decided(), winner, loser))
  claim if fails { identical(self, old self) }

  // No other match changes, and nor does what's known of the draw.
  claim identical(@dropped, old @dropped) and identical(@groups, old @groups)
  claim @matches.size == old @matches.size and every i, game in @matches {
    game.fixture == (old @matches)[i].fixture
      and (i == at or identical(game.result, (old @matches)[i].result))
  }

  game = @matches[at]
  if is_tie and game.fixture.group is none { fail ResultRefusal.no_tie }
  if winner == loser or not is_between(game.fixture, @decided(), winner, loser) {
    fail ResultRefusal.wrong_teams
  }

  fresh = Result { winner, loser, at: now, is_tie }
  if game.result is none {
    @corrections.swap_remove(game.fixture.code)  // A withdrawn result's history is over.
    @matches[at].result = fresh
  } else if game.result is some(current) and not fresh.repeats(current) {
    @correct_result(at, current, fresh)
  }
}

// Makes the match at this position unplayed again.
pub fn Bracket.withdraw(edit self, at: Size) {
  require at < @matches.size

  @matches[at].result = none
}

// Gives or corrects the final order of a group that's in the draw.
pub fn Bracket.give_order(edit self, group: Str, teams: [Text], now: Moment) {
  table = @table(group) else panic("the group is in the draw")
  fresh = table.order(teams, now)
  if not table.is_ordered {
    if @groups.orders.get(group) is some(stale) { @groups.histories[group].retire(stale, now) }
    @groups.corrections.swap_remove(group)
    @groups.orders[group] = fresh
  } else if @groups.orders[group].teams != teams {
    @correct_order(group, teams, now)
  }
}

pub fn Bracket.withdraw_order(edit self, group: Str) { @groups.orders.swap_remove(group) }

pub fn Bracket.has_team(self, team: Str) -> Bool {
  @matches.any(game => game.fixture.has_source(source => source is :team(code) and code == team))
}

// Frees a deleted team's code, so that a new team with it takes nothing from the old one. Its own
// times go. Its results, group matches and orders stay under an alias, since they date other teams.
// Each call needs a new `id`.
pub fn Bracket.free_team_code(edit self, team: Code, id: Str) {
  // A new field won't compile until it's listed here.
  Bracket { matches: _, dropped: _, corrections: _, absences: _, groups: _ } = self
  alias = deleted_name(team, id)
  for edit game in @matches {
    if edit game.result is some(played) { played.free_team_code(team, alias) }
  }

  for _, edit last in @corrections { last.replaced.free_team_code(team, alias) }
  @dropped.swap_remove(:team(team))
  @absences.swap_remove(team)
  @groups.free_team_code(team, alias)
}

pub fn Bracket.has_begun(self, now: Moment) -> Bool {
  claim result == any game in @matches { game.fixture.starts <= now or game.result is not none }

  // A ranking is never free once a result may have put someone out.
  claim if @decided() returns decided {
    every code: Text { result or not decided.has(code) }
  }

  @matches.any(game => game.fixture.starts <= now or game.result is not none)
}

// What a championship's groups need, apart from their matches.
import ./group_table { Award, Game, Outcome, Points, Scores, Table, add_game }
import ./progress { Match, Result }

pub data Groups { points: Points = Points {} }

// The matches that are in groups. These name their teams, so no other result affects them.
pub fn Groups.games(self, matches: [Match]) -> List<Game> {
  matches.filter_map(game => as_game(game, @points))
}

fn as_game(game: Match, points: Points) -> Game? {
  group = try game.fixture.group
  (home, away) = try game.fixture.named_teams()
  outcome: Outcome? = if game.result is some(played) and played.has_teams(home, away) {
    at = played.first_entered else played.at
    Outcome { home: award(played, home, points), away: award(played, away, points), at }
  } else {
    none
  }

  Game { group, code: game.fixture.code, home, away, outcome }
}

fn award(played: Result, team: Str, points: Points) -> Award {
  if played.is_tie { points.tie } else if played.winner == team { points.win } else { 0 }
}

// By group. One that has no matches has no table.
pub fn Groups.tables(self, games: [Game]) -> Map<Text, Table> {
  var all = Map<Text, Scores>()
  for game in games { add_game(edit all.get_or_insert(game.group, Map()), game) }

  var tables = Map<Text, Table>()
  for group, scores in all { tables[group] = Table(scores, @points) }
  tables
}

// What a championship's groups need, apart from their matches.
import ./draw { Place, Source }
import ./group_history { History }
import ./group_table { Award, Game, Order, Outcome, Points, Scores, Table, add_game }
import ./progress { Decided, Match, Result, with_later }

pub data Groups {
  points: Points = Points {},
  // The rest are by group.
  histories: Map<Text, History> = Map(),
  orders: Map<Text, Order> = Map(),
  overturned: Map<Text, Overturned> = Map(),
}

// The order that a group's last correction replaced, and when.
pub data Overturned { order: Order, at: Moment }

// The matches that are in groups. These name their teams, so no other result affects them.
pub fn Groups.games(self, matches: [Match]) -> List<Game> {
  matches.filter_map(game => as_game(game, @points))
}

fn as_game(game: Match, points: Points) -> Game? {
  group = try game.fixture.group
  (home, away) = try game.fixture.named_teams()
  outcome: Outcome? = if game.result is some(played) and played.has_teams(home, away) {
    at = played.first_entered else played.at
    Outcome { home: award(played, home, points), away: award(played, away, points), at }
  } else {
    none
  }

  Game { group, code: game.fixture.code, home, away, outcome }
}

fn award(played: Result, team: Str, points: Points) -> Award {
  if played.is_tie { points.tie } else if played.winner == team { points.win } else { 0 }
}

// By group. One that has no matches has no table.
pub fn Groups.tables(self, games: [Game]) -> Map<Text, Table> {
  var all = Map<Text, Scores>()
  for game in games { add_game(edit all.get_or_insert(game.group, Map()), game) }

  var tables = Map<Text, Table>()
  for group, scores in all { tables[group] = Table(scores, @points, @orders.get(group)) }
  tables
}

// By team, when it last lost its chance of a place, if every result had been right in the first
// place.
pub fn Groups.due_ends(self, games: [Game]) -> Map<Text, Moment> {
  var ends = Map<Text, Moment>()
  by_group = games.group_by(game => game.group)
  for group, history in @histories {
    ends = with_later(ends, history.ends(by_group.get(group) else [], @points, @orders.get(group)))
  }

  ends
}

// By team, the time that it has from corrected orders that count.
pub fn Groups.order_exits(self, tables: Map<Text, Table>) -> Map<Text, Moment> {
  var exits = Map<Text, Moment>()
  for group, order in @orders {
    if tables.get(group)?.is_ordered == true { exits = with_later(exits, order.exits) }
  }

  exits
}

// A new draw replaces the matches in `was`, of which `decided` had been. `dropped` already has the
// places that it passes over.
pub fn Groups.note_draw(
  edit self,
  was: [Match],
  decided: Decided,
  matches: [Match],
  dropped: Map<Source, Moment>,
  now: Moment,
) {
  before = @games(was).group_by(game => game.group)
  after = @games(matches).group_by(game => game.group)
  if before.is_empty() and after.is_empty() { return }

  awaited = last_awaited(was, decided, dropped)
  taken = Set.of(matches.flat_map(game => game.fixture.places()))
    .keys()
    .group_by(place => Text(place.group))
  for group in Set.of(before.keys() + after.keys()) {
    @histories.get_or_insert(group, History()).note_draw(
      before.get(group) else [],
      after.get(group) else [],
      (taken.get(group) else []).map(place => place.rank),
      rank => awaited.get((group, rank))
        else panic("a place that's let go was played or passed over"),
      now,
    )
  }

  @histories.retain((_, history) => not history.is_empty())
  @orders.retain((group, _) => @histories.has(group))
  @overturned.retain((group, _) => @histories.has(group))
}

// By group and rank, when a match that took the place was last played, or passed it over.
fn last_awaited(
  matches: [Match],
  decided: Decided,
  dropped: Map<Source, Moment>,
) -> Map<(Text, Int), Moment> {
  var times = Map<(Text, Int), Moment>()
  for game in matches {
    played = decided.get(game.fixture.code).map(it => it.first_entered else it.at)
    for place in game.fixture.places() {
      for time in [played, dropped.get(:place(place))] {
        at = time else continue
        edit latest = times.get_or_insert((place.group, place.rank), at)
        latest = max(latest, at)
      }
    }
  }

  times
}

pub fn Groups.forget_team(edit self, team: Str) {
  for _, edit history in @histories { history.forget_team(team) }
}

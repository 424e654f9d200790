// What a championship's groups need, apart from their matches.
import server/store
import ./bracket { Correction }
import ./draw { Place }
import ./group_history { History }
import ./group_table { Award, Game, Order, Outcome, Points, Table, scores }
import ./latest_times { keep_all_latest }
import ./match_result { Match, Result }
import ./progress { Decided, awaited_places }

pub data Groups {
  points: Points = Points {},
  // By team, the time that it had from a corrected order when a new draw stopped that counting.
  kept_exits: Map<Text, Moment> = Map(),
  // The rest are by group.
  histories: Map<Text, History> = Map(),
  orders: Map<Text, Order> = Map(),
  corrections: Map<Text, Correction<Order>> = Map(),
}

// Saved brackets have `corrections` under its earlier name.
pub Groups is store.Row { corrections as "overturned" }

pub fn has_groups(matches: [Match]) -> Bool { matches.any(game => game.fixture.group is not none) }

// The matches that are in groups. These name their teams, so no other result affects them.
pub fn Groups.games(self, matches: [Match]) -> List<Game> {
  matches.filter_map(game => as_game(game, @points))
}

fn as_game(game: Match, points: Points) -> Game? {
  group = try game.fixture.group
  (home, away) = try game.fixture.named_teams()
  (first, second) = if home < away { (home, away) } else { (away, home) }
  outcome: Outcome? = if game.result is some(played) and played.has_teams(first, second) {
    at = played.first_entered else played.at
    Outcome { first: award(played, first, points), second: award(played, second, points), at }
  } else {
    none
  }

  Game { group, code: game.fixture.code, first, second, outcome }
}

fn award(played: Result, team: Str, points: Points) -> Award {
  if played.is_tie { points.tie } else if played.winner == team { points.win } else { 0 }
}

// By group. One that has no matches has no table.
pub fn Groups.tables(self, games: [Game]) -> Map<Text, Table> {
  var tables = Map<Text, Table>()
  for group, own in games.group_by(game => game.group) {
    tables[group] = Table(scores(own), @points, @orders.get(group))
  }

  tables
}

// By team, when it last lost its chance of a place, if every result had been right in the first
// place.
pub fn Groups.due_ends(self, games: [Game]) -> Map<Text, Moment> {
  var ends = Map<Text, Moment>()
  by_group = games.group_by(game => game.group)
  for group, history in @histories {
    keep_all_latest(
      edit ends,
      history.ends(by_group.get(group) else [], @points, @orders.get(group)),
    )
  }

  ends
}

// By team, the time that it has from corrected orders that count, or did until a new draw.
pub fn Groups.order_exits(self, tables: Map<Text, Table>) -> Map<Text, Moment> {
  var exits = copy @kept_exits
  for group, order in @orders {
    if is_ordered(tables, group) { keep_all_latest(edit exits, order.exits) }
  }

  exits
}

fn is_ordered(tables: Map<Text, Table>, group: Str) -> Bool {
  tables.get(group)?.is_ordered == true
}

// A new draw may stop an order counting, or leave its group with no matches.
pub fn Groups.end_orders(edit self, was: [Match], matches: [Match], now: Moment) {
  claim if not has_groups(was) { identical(self, old self) }

  if not has_groups(was) { return }

  (before, after) = (@tables(@games(was)), @tables(@games(matches)))
  for group, order in @orders {
    if is_ordered(before, group) and not is_ordered(after, group) {
      keep_all_latest(edit @kept_exits, order.exits)
    }

    if not after.has(group) { @histories[group].retire(order, now) }
  }

  @orders.retain((group, _) => after.has(group))
  @corrections.retain((group, _) => after.has(group))
}

// A new draw replaces the matches in `was`, which had left things as `decided`.
pub fn Groups.note_draw(
  edit self,
  was: [Match],
  decided: Decided,
  matches: [Match],
  take passed_over: Set<Place>,
  now: Moment,
) {
  claim identical(self, Groups { ..old self, histories: @histories })
  claim if not has_groups(was) and not has_groups(matches) { identical(self, old self) }

  if not has_groups(was) and not has_groups(matches) { return }

  before = @games(was).group_by(game => game.group)
  after = @games(matches).group_by(game => game.group)

  // Moving a played match in or out can put a team in quite another place, so the places that
  // undecided matches were waiting for are taken afresh.
  reshuffled = Set.of(
    before.keys()
      .filter(group => played_games(before[group]) != played_games(after.get(group) else []))
  )
  passed_over.extend(
    awaited_places(was, decided).keys().filter(place => reshuffled.has(place.group))
  )

  taken = Set.of(matches.flat_map(game => game.fixture.places()))
  for place in passed_over { @histories[place.group].release(place.rank, now) }

  // Any others that are let go were only in matches that have been played.
  for place in Set.of(was.flat_map(game => game.fixture.places())) {
    if not taken.has(place) and not passed_over.has(place) {
      @histories[place.group].release(place.rank, now, was_played: true)
    }
  }

  for group in Set.of(before.keys() + after.keys()) {
    edit history = @histories.get_or_insert(group, History())
    history.change_games(before.get(group) else [], after.get(group) else [], now)
  }

  for place in taken { @histories[place.group].offer(place.rank, now) }
  @histories.retain((_, history) => not history.is_empty())
}

fn played_games(games: [Game]) -> List<Game> {
  games.filter(game => game.outcome is not none).sorted_by(game => game.code[..])
}

pub fn Groups.free_team_code(edit self, team: Str, alias: Str) {
  @kept_exits.swap_remove(team)
  for _, edit history in @histories { history.free_team_code(team, alias) }
  for _, edit order in @orders { order.free_team_code(team, alias) }
  for _, edit last in @corrections { last.replaced.free_team_code(team, alias) }
}

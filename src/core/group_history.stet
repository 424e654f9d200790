// Works out when each of a group's teams lost its last chance of a place, by playing the group
// again in order of time. Only how it was drawn is saved, so a mistaken result leaves no time
// behind.
import server/store
import ./group_table { Game, Order, Points, Row, Scores, Table, add_game, remove_game }

data Spell<T> { item: T, from: Moment, until: Moment }

// A place that a draw let go. If its match had been played, that put nobody out.
data Release { rank: Int, was_played: Bool }

pub type History {
  joined: Map<Text, Moment> = Map(),  // when each of its matches was drawn, by code
  former: List<Spell<Game>> = [],  // the matches that have left it, as they were then
  taken: Map<Int, Moment> = Map(),  // since when a match has taken each place, by rank
  released: List<Spell<Release>> = [],  // the earlier times that a place was taken
  replaced: List<Spell<Order>> = [],  // the orders that had stopped counting when another was given
}

pub History is store.Row

pub fn History.new() -> History { History {} }

// A match takes the place at this rank, if none did already.
pub fn History.offer(edit self, rank: Int, now: Moment) { _ = @taken.get_or_insert(rank, now) }

pub fn History.release(edit self, rank: Int, until: Moment, was_played: Bool = false) {
  from = @taken.swap_remove(rank) else panic("only a place that was taken is released")
  @released.push(Spell { item: Release { rank, was_played }, from, until })
}

pub fn History.retire(edit self, order: Order, now: Moment) {
  @replaced.push(Spell { item: order, from: order.at, until: now })
}

pub fn History.change_games(edit self, was: [Game], games: [Game], now: Moment) {
  drawn = Map.of(games, game => (game.code, game))
  for game in was {
    if drawn.get(game.code) == game { continue }
    from = @joined.swap_remove(game.code) else panic("each match joins its group by a draw")
    @former.push(Spell { item: game, from, until: now })
  }

  @joined = Map.of(games, game => (game.code, @joined.get(game.code) else now))

  // Until there's a result, each team is in for its own matches, and the places don't matter.
  if games.all(game => game.outcome is none) and @former.all(it => it.item.outcome is none) {
    @former.clear()
    @released.clear()
    @replaced.clear()
  }
}

pub fn History.is_empty(self) -> Bool { @joined.is_empty() and @former.is_empty() }

// The team's matches and orders stay, under `alias`, since they date the others.
pub fn History.free_team_code(edit self, team: Str, alias: Str) {
  for edit spell in @former {
    if spell.item.first == team { spell.item.first = alias }
    if spell.item.second == team { spell.item.second = alias }
  }

  for edit spell in @replaced { spell.item.free_team_code(team, alias) }
}

type Step = add(Game) | remove(Game) | open(rank: Int) | close(Release) | give(Order?)

// By team, the last time that it was in line for a place that a match took, with none of its own
// group matches left, and then lost its last such place or had one passed over.
pub fn History.ends(self, games: [Game], points: Points, order: read Order?) -> Map<Text, Moment> {
  var ends = Map<Text, Moment>()
  var scores: Scores = Map(), ranks = List<Int>(), given: Order? = none, in_line = Map<Text, Row>()
  steps = @steps(games, order)
  for together in steps.chunks_by(step => step.0) {
    for (_, step) in together {
      match step {
        :add(game) => add_game(edit scores, game)
        :remove(game) => remove_game(edit scores, game)
        :open(rank) => ranks.push(rank)
        :close(it) => _ = ranks.remove(ranks.find(it.rank) else panic("a place opens first"))
        :give(next) => given = next
      }
    }

    still = teams_in_line(scores, ranks, points, given)
    closed = together.filter_map(((_, step)) => if step is :close(it) { it } else { none })
    for team, row in in_line {
      is_passed_over = closed.any(it => not it.was_played and row.may_finish(it.rank))
      has_played = closed.any(it => it.was_played and row.best == it.rank and row.worst == it.rank)
      if is_passed_over or not (still.has(team) or has_played) { ends[team] = together[0].0 }
    }

    in_line = still
  }

  ends
}

fn teams_in_line(
  scores: Scores,
  ranks: [Int],
  points: Points,
  order: read Order?,
) -> Map<Text, Row> {
  if ranks.is_empty() or scores.all((_, score) => score.left > 0) { return Map() }

  var rows = copy Table(scores, points, order).rows
  rows.retain((team, row) => scores[team].left == 0 and ranks.any(rank => row.may_finish(rank)))
  rows
}

// In order of time. Nothing ends before it begins, even if the clock has been set back.
fn History.steps(self, games: [Game], order: read Order?) -> List<(Moment, Step)> {
  var steps = List<(Moment, Step)>()
  for game in games { _ = add_steps(edit steps, game, @joined[game.code]) }
  for spell in @former {
    latest = add_steps(edit steps, spell.item, spell.from)
    steps.push((max(latest, spell.until), :remove(spell.item)))
  }

  for rank, from in @taken { steps.push((from, :open(rank))) }
  for spell in @released {
    steps.push((spell.from, :open(spell.item.rank)))
    steps.push((max(spell.from, spell.until), :close(spell.item)))
  }

  for spell in @replaced {
    steps.push((spell.from, :give(spell.item)))
    steps.push((max(spell.from, spell.until), :give(none)))
  }

  if order is some(latest) { steps.push((latest.at, :give(latest))) }
  steps.sort_by(step => step.0)
  steps
}

// The match joins the group, and then gets its outcome. Returns the time of the last step.
fn add_steps(edit steps: List<(Moment, Step)>, game: Game, joined: Moment) -> Moment {
  unplayed = Game { ..game, outcome: none }
  steps.push((joined, :add(unplayed)))
  played = max(joined, (game.outcome else return joined).at)
  steps.push((played, :add(game)))
  steps.push((played, :remove(unplayed)))
  played
}

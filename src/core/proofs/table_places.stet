// The terms that a table's claims use, and why they hold. No route calls any of this.
part of group_table

spec fn outranks(one: Score, other: Score, points: Points) -> Bool {
  one.points > most_points(other, points)
}

// What the team would have by winning all of its remaining matches.
spec fn most_points(score: Score, points: Points) -> Int {
  claim result >= score.points

  score.points + score.left * points.win
}

spec fn count_above(own: Score, all: [Score], points: Points) -> Int {
  all.count(other => outranks(other, own, points))
}

spec fn count_below(own: Score, all: [Score], points: Points) -> Int {
  all.count(other => outranks(own, other, points))
}

spec fn is_row_of(row: Row, team: Text, own: Score) -> Bool {
  row.team == team and row.played == own.played and row.points == own.points
}

spec fn has_span(row: Row, own: Score, all: [Score], points: Points) -> Bool {
  row.best == 1 + count_above(own, all, points)
    and row.worst == all.size - count_below(own, all, points)
}

spec fn position(teams: [Text], team: Text) -> Int { teams.find(team) else -1 }

// A team whose place is sure is surely above or below each of the others.
proof fn sure_place_is_unshared(all: [Score], i: Int, j: Int, points: Points) {
  claim if 0 <= i < all.size
      and 0 <= j < all.size
      and i != j
      and 1 + count_above(all[i], all, points) + count_below(all[i], all, points) == all.size {
    count_above(all[i], all, points) < count_above(all[j], all, points)
      or count_below(all[i], all, points) < count_below(all[j], all, points)
  }

  if 0 <= i < all.size and 0 <= j < all.size and i != j {
    (own, rival) = (all[i], all[j])
    fewer_pass(all, i, it => outranks(it, own, points), it => outranks(it, rival, points))
  }
}

proof fn fewer_pass(all: [Score], at: Int, strict: fn(Score) -> Bool, loose: fn(Score) -> Bool) {
  require 0 <= at < all.size
  claim if loose(all[at])
      and not strict(all[at])
      and every it in all { loose(it) or not strict(it) } {
    all.count(strict) < all.count(loose)
  }
}

spec fn Game.points_for(self, team: Text) -> Int {
  outcome = @outcome else return 0
  (if @first == team { outcome.first } else { 0 })
    + (if @second == team { outcome.second } else { 0 })
}

spec fn Game.left_for(self, team: Text) -> Int {
  if @outcome is none { Int(@first == team) + Int(@second == team) } else { 0 }
}

spec fn score_in(all: Scores, team: Text) -> Score { all.get(team) else Score {} }

spec fn total(games: [Game], team: Text) -> Int { games.sum(game => game.points_for(team)) }

spec fn remaining(games: [Game], team: Text) -> Int { games.sum(game => game.left_for(team)) }

spec fn is_score_of(all: Scores, team: Text, games: [Game]) -> Bool {
  score_in(all, team).points == total(games, team)
    and score_in(all, team).left == remaining(games, team)
}

// Whether `finished` has these matches and their outcomes, and any outcomes for the rest.
spec fn plays_out(games: [Game], finished: [Game], points: Points) -> Bool {
  games.size == finished.size and every at, game in games {
    end = finished[at]
    end.first == game.first
      and end.second == game.second
      and (game.outcome is none or game.outcome == end.outcome)
      and end.outcome is some(outcome)
      and outcome.first <= points.win
      and outcome.second <= points.win
  }
}

// However the remaining matches and the order turn out, the team that ends up at position `at`
// finishes between the best and the worst place that the table gives it now.
pub fn every_team_finishes_within_its_places(
  games: [Game],
  finished: [Game],
  points: Points,
  order: [Text],
  at: Size,
) -> Table {
  require at < order.size
  claim if plays_out(games, finished, points)
      and is_final_order(order, result.rows.keys(), finished) {
    result.rows.get(order[at]) is some(row) and row.best <= at + 1 <= row.worst
  }

  all = scores(games)
  table = Table(all, points, none)
  spec is_possible =
    plays_out(games, finished, points) and is_final_order(order, table.rows.keys(), finished)
  spec ranked = order.map(team => score_in(all, team))
  prove is_permutation(table.rows.keys(), all.keys())
  prove identical(all.keys().map(team => score_in(all, team)), all.values())
  prove if is_possible { is_permutation(ranked, all.values()) } by {
    permutation_transitive(order, table.rows.keys(), all.keys())
    permutation_map(order, all.keys(), team => score_in(all, team))
  }

  prove every team: Text {
    if is_possible {
      score_in(all, team).points
        <= total(finished, team)
        <= most_points(score_in(all, team), points)
    }
  } by {
    total_is_bounded(games, finished, points, team)
  }

  prove if is_possible {
    every i in 0..ranked.size {
      every j in 0..i { not outranks(ranked[i], ranked[j], points) }
    }
  }

  proof position_is_bounded(ranked, all.values(), at, points)
  table
}

spec fn is_final_order(order: [Text], teams: [Text], finished: [Game]) -> Bool {
  is_permutation(order, teams) and every i in 0..order.size {
    every j in 0..i { total(finished, order[i]) <= total(finished, order[j]) }
  }
}

proof fn total_is_bounded(games: [Game], finished: [Game], points: Points, team: Text) {
  claim if plays_out(games, finished, points) {
    total(games, team)
      <= total(finished, team)
      <= total(games, team) + remaining(games, team) * points.win
  }

  if games.size > 0 and finished.size > 0 {
    total_is_bounded(games[..games.size - 1], finished[..finished.size - 1], points, team)
  }
}

// Those who are surely above a team come before it, and those surely below come after.
proof fn position_is_bounded(ranked: [Score], all: [Score], at: Int, points: Points) {
  require 0 <= at < ranked.size
  claim if is_permutation(ranked, all) and every i in 0..ranked.size {
    every j in 0..i { not outranks(ranked[i], ranked[j], points) }
  } {
    count_above(ranked[at], all, points) <= at < all.size - count_below(ranked[at], all, points)
  }

  own = ranked[at]
  count_join(ranked[..at], ranked[at..], other => outranks(other, own, points))
  count_join(ranked[..at + 1], ranked[at + 1..], other => outranks(own, other, points))
}

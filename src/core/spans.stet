// The terms that a table's claims use, and why they hold. Nothing here runs.
part of group_table

spec fn outranks(one: Score, other: Score, points: Points) -> Bool {
  one.points > most_points(other, points)
}

// What the team would have by winning all of its remaining matches.
spec fn most_points(score: Score, points: Points) -> Int {
  claim result >= score.points

  score.points + score.left * points.win
}

spec fn count_above(own: Score, all: [Score], points: Points) -> Int {
  all.count(other => outranks(other, own, points))
}

spec fn count_below(own: Score, all: [Score], points: Points) -> Int {
  all.count(other => outranks(own, other, points))
}

spec fn is_row_of(row: Row, team: Text, own: Score) -> Bool {
  row.team == team and row.played == own.played and row.points == own.points
}

spec fn has_span(row: Row, own: Score, all: [Score], points: Points) -> Bool {
  row.best == 1 + count_above(own, all, points)
    and row.worst == all.size - count_below(own, all, points)
}

spec fn position(teams: [Text], team: Text) -> Int { teams.find(team) else -1 }

// A team whose place is sure is surely above or below each of the others.
proof fn sure_place_is_unshared(all: [Score], i: Int, j: Int, points: Points) {
  claim if 0 <= i < all.size
      and 0 <= j < all.size
      and i != j
      and 1 + count_above(all[i], all, points) + count_below(all[i], all, points) == all.size {
    count_above(all[i], all, points) < count_above(all[j], all, points)
      or count_below(all[i], all, points) < count_below(all[j], all, points)
  }

  if 0 <= i < all.size and 0 <= j < all.size and i != j {
    (own, rival) = (all[i], all[j])
    fewer_pass(all, i, it => outranks(it, own, points), it => outranks(it, rival, points))
    fewer_pass(all, i, it => outranks(own, it, points), it => outranks(rival, it, points))
    two_pass_neither(all, i, j, it => outranks(it, own, points), it => outranks(own, it, points))
  }
}

proof fn fewer_pass(all: [Score], at: Int, strict: fn(Score) -> Bool, loose: fn(Score) -> Bool) {
  require 0 <= at < all.size
  claim if loose(all[at])
      and not strict(all[at])
      and every it in all { loose(it) or not strict(it) } {
    all.count(strict) < all.count(loose)
  }
}

proof fn two_pass_neither(
  all: [Score],
  i: Int,
  j: Int,
  one: fn(Score) -> Bool,
  other: fn(Score) -> Bool,
) {
  claim if i != j
      and every at, it in all { Int(one(it)) + Int(other(it)) + Int(at == i or at == j) <= 1 } {
    all.count(one) + all.count(other) + Int(0 <= i < all.size) + Int(0 <= j < all.size) <= all.size
  }

  if all.size > 0 { two_pass_neither(all[..all.size - 1], i, j, one, other) }
}

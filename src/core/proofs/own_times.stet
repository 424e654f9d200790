// Proves that a team's standing doesn't depend on the times that results have for other teams.
part of progress

// Whether these have the same outcome, first entered together, and the same time for this team.
spec fn agree_for(team: Text, one: Result?, other: Result?) -> Bool {
  first = one else return other is none
  second = other else return false
  first.winner == second.winner
    and first.loser == second.loser
    and first.is_tie == second.is_tie
    and (first.first_entered else first.at) == (second.first_entered else second.at)
    and time_for(first, team) == time_for(second, team)
}

pub spec fn all_agree_for(team: Text, one: [Match], other: [Match]) -> Bool {
  one.size == other.size and every at, game in one {
    game.fixture == other[at].fixture and agree_for(team, game.result, other[at].result)
  }
}

pub proof fn only_own_times_matter(
  team: Text,
  one: [Match],
  other: [Match],
  dropped: Map<Source, Moment>,
  also_dropped: Map<Source, Moment>,
  stage: Groups,
) {
  require is_in_order(one.map(game => game.fixture)) and all_agree_for(team, one, other)
  require every source: Source { dropped.get(source) == also_dropped.get(source) }
  claim if Progress(one, dropped, stage) returns first
      and Progress(other, also_dropped, stage) returns second {
    first.standing(team) == second.standing(team)
  }

  if Progress(one, dropped, stage) returns reached
      and Progress(other, also_dropped, stage) returns also_reached {
    same_games(team, one, other, stage)
    (first, second) = (reached.decided, also_reached.decided)
    prove is_in_order(other.map(game => game.fixture))
    same_results_count(team, one, other, first, second, one.size)
    prove every code: Text {
      if first.has(code) or second.has(code) {
        any at in 0..one.size { one[at].fixture.code == code }
      }
    }

    prove every code: Text { agree_for(team, first.get(code), second.get(code)) }
    prove every source: Source { sends(source, first, team) == sends(source, second, team) }
    prove every source: Source {
      may_send(source, first, team) == may_send(source, second, team)
    }

    prove is_awaited(one, first, team) == is_awaited(other, second, team)
    same_last_end(team, first, second, dropped, also_dropped)
  }
}

proof fn same_games(team: Text, one: [Match], other: [Match], stage: Groups) {
  require all_agree_for(team, one, other)
  claim stage.games(one) == stage.games(other)
}

pub proof fn order_of_drops_is_ignored(
  matches: [Match],
  dropped: Map<Source, Moment>,
  also_dropped: Map<Source, Moment>,
  stage: Groups,
  team: Text,
) {
  require every source: Source { dropped.get(source) == also_dropped.get(source) }
  claim if Progress(matches, dropped, stage) returns first
      and Progress(matches, also_dropped, stage) returns second {
    first.standing(team) == second.standing(team)
      and first.due_standing(team) == second.due_standing(team)
  }

  if Progress(matches, dropped, stage) returns reached
      and Progress(matches, also_dropped, stage) returns also_reached {
    same_last_end(team, reached.decided, also_reached.decided, dropped, also_dropped)
    same_last_end(
      team,
      backdated(reached.decided),
      backdated(also_reached.decided),
      dropped,
      also_dropped,
    )
  }
}

proof fn same_last_end(
  team: Text,
  first: Decided,
  second: Decided,
  dropped: Map<Source, Moment>,
  also_dropped: Map<Source, Moment>,
) {
  require identical(first.tables, second.tables)
  require every code: Text {
    agree_for(team, first.results.get(code), second.results.get(code))
  }

  require every source: Source { dropped.get(source) == also_dropped.get(source) }
  claim every unplaced: Moment?, one: Moment?, other: Moment? {
    if is_last_end(first, dropped, unplaced, team, one)
        and is_last_end(second, also_dropped, unplaced, team, other) {
      one == other
    }
  }

  prove every source: Source { sends(source, first, team) == sends(source, second, team) }
  prove every end: Moment {
    is_end(first, dropped, team, end) == is_end(second, also_dropped, team, end)
  }
}

spec fn are_counted(decided: Decided, matches: [Match]) -> Bool {
  are_drawn = every code, _ in decided.results {
    any game in matches { game.fixture.code == code }
  }

  are_drawn and every game in matches {
    identical(
      decided.results.get(game.fixture.code),
      if has_fitting_result(game, decided) { game.result } else { none },
    )
  }
}

proof fn same_results_count(
  team: Text,
  one: [Match],
  other: [Match],
  first: Decided,
  second: Decided,
  count: Int,
) {
  require is_in_order(one.map(game => game.fixture)) and all_agree_for(team, one, other)
  require are_counted(first, one) and are_counted(second, other) and count <= one.size
  require identical(first.tables, second.tables)
  claim every at in 0..count {
    agree_for(team, first.get(one[at].fixture.code), second.get(one[at].fixture.code))
  }

  if count > 0 {
    same_results_count(team, one, other, first, second, count - 1)
    fixture = one[count - 1].fixture
    prove every source: Source {
      if fixture.takes(source) and source.feeder() is some(code) {
        agree_for(team, first.get(code), second.get(code))
      }
    }

    prove has_fitting_result(one[count - 1], first) == has_fitting_result(other[count - 1], second)
  }
}

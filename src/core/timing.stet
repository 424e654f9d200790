// Proves that a team's standing doesn't depend on the times that results have for other teams.
part of progress

// Whether these have the same outcome, and the same time for this team.
spec fn agree_for(team: Text, one: Result?, other: Result?) -> Bool {
  first = one else return other is none
  second = other else return false
  first.winner == second.winner
    and first.loser == second.loser
    and first.is_tie == second.is_tie
    and (first.winner != team
      or (first.winner_exit else first.at) == (second.winner_exit else second.at))
    and (first.loser != team
      or (first.loser_exit else first.at) == (second.loser_exit else second.at))
}

pub spec fn all_agree_for(team: Text, one: [Match], other: [Match]) -> Bool {
  one.size == other.size and every at, game in one {
    game.fixture == other[at].fixture and agree_for(team, game.result, other[at].result)
  }
}

pub proof fn only_own_times_matter(
  team: Text,
  one: [Match],
  other: [Match],
  dropped: Map<Source, Moment>,
  also_dropped: Map<Source, Moment>,
  stage: Groups,
) {
  require is_in_order(one.map(game => game.fixture)) and all_agree_for(team, one, other)
  require every source: Source { dropped.get(source) == also_dropped.get(source) }
  claim Progress(one, dropped, stage).standing(team)
    == Progress(other, also_dropped, stage).standing(team)

  (first, second) = (decide(one, stage), decide(other, stage))
  prove is_in_order(other.map(game => game.fixture))
  same_results_count(team, one, other, first, second, one.size)
  prove every code: Text { agree_for(team, first.get(code), second.get(code)) }
  prove every source: Source { sends(source, first, team) == sends(source, second, team) }
  prove is_awaited(one, first, team) == is_awaited(other, second, team)
  prove every end: Moment {
    is_end(first, dropped, team, end) == is_end(second, also_dropped, team, end)
  }
}

pub proof fn order_of_drops_is_ignored(
  matches: [Match],
  dropped: Map<Source, Moment>,
  also_dropped: Map<Source, Moment>,
  stage: Groups,
  team: Text,
) {
  require every source: Source { dropped.get(source) == also_dropped.get(source) }
  claim Progress(matches, dropped, stage).standing(team)
    == Progress(matches, also_dropped, stage).standing(team)
  claim Progress(matches, dropped, stage).due_standing(team)
    == Progress(matches, also_dropped, stage).due_standing(team)

  decided = decide(matches, stage)
  prove every end: Moment {
    is_end(decided, dropped, team, end) == is_end(decided, also_dropped, team, end)
  }

  dated = backdated(decided)
  prove every end: Moment {
    is_end(dated, dropped, team, end) == is_end(dated, also_dropped, team, end)
  }
}

spec fn are_counted(decided: Decided, matches: [Match]) -> Bool {
  are_drawn = every code, _ in decided.results {
    any game in matches { game.fixture.code == code }
  }

  are_drawn and every game in matches {
    decided.get(game.fixture.code)
      == if has_fitting_result(game, decided) { game.result } else { none }
  }
}

proof fn same_results_count(
  team: Text,
  one: [Match],
  other: [Match],
  first: Decided,
  second: Decided,
  count: Int,
) {
  require is_in_order(one.map(game => game.fixture)) and all_agree_for(team, one, other)
  require are_counted(first, one) and are_counted(second, other) and count <= one.size
  claim every at in 0..count {
    agree_for(team, first.get(one[at].fixture.code), second.get(one[at].fixture.code))
  }

  if count > 0 {
    same_results_count(team, one, other, first, second, count - 1)
    fixture = one[count - 1].fixture
    prove every source: Source {
      if fixture.takes(source) and source.feeder() is some(code) {
        agree_for(team, first.get(code), second.get(code))
      }
    }

    prove has_fitting_result(one[count - 1], first) == has_fitting_result(other[count - 1], second)
  }
}

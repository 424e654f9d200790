// A group's final order, and how a correction dates all of a group's teams.
part of bracket

// Gives or corrects the final order of a group that's in the draw.
pub fn Bracket.give_order(edit self, group: Str, teams: [Text], now: Moment) {
  table = @table(group) else panic("the group is in the draw")
  fresh = table.order(teams, now)
  if not table.is_ordered {
    if @groups.orders.get(group) is some(stale) { @groups.histories[group].retire(stale, now) }
    @groups.overturned.swap_remove(group)
    @groups.orders[group] = fresh
  } else if @groups.orders[group].teams != teams {
    @correct_order(group, teams, now)
  }
}

pub fn Bracket.withdraw_order(edit self, group: Str) { @groups.orders.swap_remove(group) }

// This follows the same rules as the correction of a result.
fn Bracket.correct_order(edit self, group: Str, teams: [Text], now: Moment) {
  (current, mistaken) = (copy @groups.orders[group], @progress())
  var began: Moment? = none
  if @groups.overturned.get(group) is some(earlier) and earlier.order.teams == teams {
    began = earlier.at
    @groups.orders[group] = earlier.order
  } else {
    @groups.orders[group].teams = teams
    if @takes_place_in(group) {
      @groups.orders[group].exits = group_exits(@matches, group, mistaken, @progress(), now)
    }
  }

  note_absences(edit @absences, mistaken, @progress(), began, now)
  @groups.overturned[group] = Overturned { order: current, at: now }
}

fn Bracket.takes_place_in(self, group: Str) -> Bool {
  @matches.any(
    game => game.fixture.has_source(source => source is :place(it) and it.group == group)
  )
}

// The times that this correction of the result at this position gives its group's teams, if any.
fn Bracket.result_exits(self, at: Size, fresh: Result, mistaken: Progress) -> Map<Text, Moment> {
  require at < @matches.size
  claim every team: Text {
    if mistaken.exit(team) is some(since) {
      is_member = @matches[at].fixture.group is some(group) and is_in_group(mistaken, group, team)
      result.get(team) == if is_member { since } else { none }
    }
  }

  claim every team: Text {
    if @matches[at].fixture.group is some(group)
        and is_in_group(mistaken, group, team)
        and not is_suspended(@matches, mistaken.decided, team) {
      result.get(team) == (mistaken.exit(team) else fresh.at)
    }
  }

  group = @matches[at].fixture.group else return Map()
  group_exits(@matches, group, mistaken, @progress_with(at, fresh), fresh.at)
}

// A team that's out keeps its exit, and the others count from now. But one with a suspended result
// goes back to that when it counts again, unless this puts it out first.
fn group_exits(
  matches: [Match],
  group: Str,
  mistaken: Progress,
  corrected: Progress,
  now: Moment,
) -> Map<Text, Moment> {
  claim every team: Text {
    if mistaken.exit(team) is some(since) {
      result.get(team) == if is_in_group(mistaken, group, team) { since } else { none }
    }
  }

  claim every team: Text {
    if is_in_group(mistaken, group, team) and not is_suspended(matches, mistaken.decided, team) {
      result.get(team) == (mistaken.exit(team) else now)
    }
  }

  var exits = Map<Text, Moment>()
  for team, _ in mistaken.decided.tables[group].rows {
    if mistaken.exit(team) is some(since) {
      exits[team] = since
    } else if not is_suspended(matches, mistaken.decided, team)
        or (is_suspended(matches, corrected.decided, team) and corrected.exit(team) is not none) {
      exits[team] = now
    }
  }

  exits
}

// Whether the team has a result that doesn't count.
fn is_suspended(matches: [Match], decided: Decided, team: Str) -> Bool {
  matches.any(game => {
    game.result is some(played)
      and (played.winner == team or played.loser == team)
      and not decided.has(game.fixture.code)
  })
}

spec fn is_in_group(reached: Progress, group: Str, team: Text) -> Bool {
  reached.decided.tables.get(group) is some(table) and table.rows.has(team)
}

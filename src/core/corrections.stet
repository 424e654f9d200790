// Correcting a result or a group's order. Who is in follows from the new one alone, so what's left
// to decide here is each team's exit, which is the time that its grace counts from:
// - A correction that puts back what the last one replaced goes back to its old exits.
// - One in a match or a group that doesn't lead on keeps the times of what it replaces.
// - Otherwise a team that was already out keeps its exit, and any other counts from the correction.
//
// Fresh grace would reopen doors that the mistake never closed. For the staff's sake, a correction
// also notes whom the mistake had out, as absences.stet explains.
part of bracket

// The last correction of a match's result or a group's order. `at` is none only if an early release
// saved it, since that didn't keep the time.
pub data Correction<T> { replaced: T, at: Moment? }

// Orders' corrections were saved with this field as `order`, so that stays its saved name.
pub Correction<T: store.Row> is store.Row { replaced as "order" }

// `current` is the result at this position. It may be a suspended one, between other teams.
fn Bracket.correct_result(edit self, at: Size, take current: Result, fresh: Result) {
  require at < @matches.size

  code = @matches[at].fixture.code
  (entered, began): (Result, Moment?) = if @puts_back(code, fresh) {
    (@corrections[code].replaced, @corrections[code].at)
  } else {
    (@dated_result(at, current, fresh), none)
  }

  if fresh.corrects(current) {
    note_absences(edit @absences, @progress(), @progress_with(at, entered), began, fresh.at)
  }

  @corrections[code] = Correction { replaced: current, at: fresh.at }
  @matches[at].result = entered
}

// The group has an order that counts, and `teams` is another.
fn Bracket.correct_order(edit self, group: Str, teams: [Text], now: Moment) {
  (current, mistaken) = (copy @groups.orders[group], @progress())
  var began: Moment? = none
  if @groups.corrections.get(group) is some(last) and last.replaced.teams == teams {
    began = last.at
    @groups.orders[group] = last.replaced
  } else {
    @groups.orders[group].teams = teams
    if @takes_place_in(group) {
      @groups.orders[group].exits = group_exits(@matches, group, mistaken, @progress(), now)
    }
  }

  note_absences(edit @absences, mistaken, @progress(), began, now)
  @groups.corrections[group] = Correction { replaced: current, at: now }
}

// Whether this is the result that the match's last correction replaced.
pub fn Bracket.puts_back(self, code: Str, entered: Result) -> Bool {
  @corrections.get(code) is some(last) and entered.repeats(last.replaced)
}

// `fresh` with the times that it gets for replacing `current`, if it doesn't put a result back.
fn Bracket.dated_result(self, at: Size, current: Result, fresh: Result) -> Result {
  require at < @matches.size

  if not fresh.corrects(current) { return fresh }
  if not @leads_on(@matches[at].fixture) { return dated_as(fresh, current) }

  Result {
    ..fresh,
    first_entered: current.first_entered else current.at,
    exits: @result_exits(at, fresh, @progress()),
    is_for_group: @matches[at].fixture.group is not none,
  }
}

// This outcome, with the times of the result that it corrects. Exits that weren't worked out for a
// group are lost, which is an open question in NOTES.md.
fn dated_as(fresh: Result, current: Result) -> Result {
  Result {
    ..fresh,
    at: current.at,
    first_entered: current.first_entered,
    exits: if current.is_for_group { current.exits } else { Map() },
    is_for_group: current.is_for_group,
  }
}

// Whether another match takes this one's winner or loser, or a place in its group.
pub fn Bracket.leads_on(self, feeder: Fixture) -> Bool {
  claim result == any game in @matches {
    game.fixture.has_source(
      source => source is :winner_of(fed) | :loser_of(fed) and fed == feeder.code
    ) or game.fixture.has_source(source => source is :place(place) and feeder.group == place.group)
  }

  @fixtures().any(fixture => fixture.has_source(source => source.feeder() == feeder.code))
    or (feeder.group is some(group) and @takes_place_in(group))
}

fn Bracket.takes_place_in(self, group: Str) -> Bool {
  @matches.any(
    game => game.fixture.has_source(source => source is :place(it) and it.group == group)
  )
}

fn Bracket.progress_with(self, at: Size, entered: Result) -> Progress {
  require at < @matches.size

  var corrected = copy @matches
  corrected[at].result = entered
  Progress(corrected, @dropped, @groups)
}

// The times that this correction of the result at this position gives its teams and its group's.
fn Bracket.result_exits(self, at: Size, fresh: Result, mistaken: Progress) -> Map<Text, Moment> {
  require at < @matches.size
  claim every team: Text {
    if mistaken.exit(team) is some(since) {
      is_member = @matches[at].fixture.group is some(group) and is_in_group(mistaken, group, team)
      is_own = team == fresh.winner or team == fresh.loser
      result.get(team) == if is_member or is_own { since } else { none }
    }
  }

  claim every team: Text {
    if @matches[at].fixture.group is some(group)
        and is_in_group(mistaken, group, team)
        and not is_suspended(@matches, mistaken.decided, team) {
      result.get(team) == (mistaken.exit(team) else fresh.at)
    }
  }

  var exits = match @matches[at].fixture.group {
    some(group) => group_exits(@matches, group, mistaken, @progress_with(at, fresh), fresh.at)
    none => Map<Text, Moment>()
  }

  if mistaken.exit(fresh.winner) is some(since) { exits[fresh.winner] = since }
  if mistaken.exit(fresh.loser) is some(since) { exits[fresh.loser] = since }
  exits
}

// A team that's out keeps its exit, and the others count from now. But one with a suspended result
// goes back to that when it counts again, unless this puts it out first.
fn group_exits(
  matches: [Match],
  group: Str,
  mistaken: Progress,
  corrected: Progress,
  now: Moment,
) -> Map<Text, Moment> {
  claim every team: Text {
    if mistaken.exit(team) is some(since) {
      result.get(team) == if is_in_group(mistaken, group, team) { since } else { none }
    }
  }

  claim every team: Text {
    if is_in_group(mistaken, group, team) and not is_suspended(matches, mistaken.decided, team) {
      result.get(team) == (mistaken.exit(team) else now)
    }
  }

  var exits = Map<Text, Moment>()
  for team, _ in mistaken.decided.tables[group].rows {
    if mistaken.exit(team) is some(since) {
      exits[team] = since
    } else if not is_suspended(matches, mistaken.decided, team)
        or (is_suspended(matches, corrected.decided, team) and corrected.exit(team) is not none) {
      exits[team] = now
    }
  }

  exits
}

// Whether the team has a result that doesn't count.
fn is_suspended(matches: [Match], decided: Decided, team: Str) -> Bool {
  matches.any(game => {
    game.result is some(played)
      and (played.winner == team or played.loser == team)
      and not decided.has(game.fixture.code)
  })
}

spec fn is_in_group(reached: Progress, group: Str, team: Text) -> Bool {
  reached.decided.tables.get(group) is some(table) and table.rows.has(team)
}

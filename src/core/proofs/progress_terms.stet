// The terms that the claims of progress.stet use. They share no code with what they describe.
part of progress

spec fn sends(source: Source, decided: Decided, team: Text) -> Bool {
  match source {
    :team(code) => code == team
    :winner_of(code) =>
      decided.get(code) is some(played) and not played.is_tie and played.winner == team
    :loser_of(code) =>
      decided.get(code) is some(played) and not played.is_tie and played.loser == team
    :place(place) => decided.tables.get(place.group) is some(table)
      and table.rows.get(team) is some(row)
      and row.best == place.rank
      and row.worst == place.rank
  }
}

spec fn may_take(place: Place, decided: Decided, team: Text) -> Bool {
  table = decided.tables.get(place.group) else return false
  table.rows.get(team) is some(row) and row.best <= place.rank <= row.worst
}

spec fn may_send(source: Source, decided: Decided, team: Text) -> Bool {
  if source is :place(place) {
    may_take(place, decided, team)
  } else {
    sends(source, decided, team)
  }
}

spec fn lists(side: [Source], decided: Decided, team: Text) -> Bool {
  any source in side { sends(source, decided, team) }
}

spec fn seats(side: [Source], decided: Decided, team: Text) -> Bool {
  side.size == 1 and sends(side[0], decided, team)
}

spec fn has_fitting_result(game: Match, decided: Decided) -> Bool {
  entered = game.result else return false
  if entered.is_tie and game.fixture.group is none { return false }
  (home, away) = (game.fixture.home, game.fixture.away)
  (seats(home, decided, entered.winner) and seats(away, decided, entered.loser))
    or (seats(away, decided, entered.winner) and seats(home, decided, entered.loser))
}

spec fn plays_at(matches: [Match], decided: Decided, team: Text, venue: Text) -> Bool {
  any game in matches {
    game.fixture.venue == venue
      and (seats(game.fixture.home, decided, team) or seats(game.fixture.away, decided, team))
  }
}

spec fn is_awaited(matches: [Match], decided: Decided, team: Text) -> Bool {
  any game in matches {
    not decided.has(game.fixture.code) and any source: Source {
      game.fixture.takes(source) and may_send(source, decided, team)
    }
  }
}

// The time that a result gives a team, if any.
spec fn time_for(played: Result, team: Text) -> Moment? {
  if played.exits.get(team) is some(exit) { return exit }
  if team == played.winner or team == played.loser { played.at } else { none }
}

// Whether `end` is the last time that the team had a result, was passed over or was `unplaced` in a
// group, or none if it never has.
spec fn is_last_end(
  decided: Decided,
  dropped: Map<Source, Moment>,
  unplaced: Moment?,
  team: Text,
  end: Moment?,
) -> Bool {
  follows_results = every _, played in decided.results { later(end, time_for(played, team)) == end }

  follows_drops = every source, at in dropped {
    if sends(source, decided, team) { end is some(last) and at <= last }
  }

  follows_results
    and follows_drops
    and later(end, unplaced) == end
    and not (end is some(last) and end != unplaced and not is_end(decided, dropped, team, last))
}

spec fn is_end(decided: Decided, dropped: Map<Source, Moment>, team: Text, end: Moment) -> Bool {
  is_result = any _, played in decided.results { time_for(played, team) == end }
  is_result or any source, at in dropped { sends(source, decided, team) and end == at }
}

spec fn stays_until(exits: Map<Text, Moment>, team: Str, at: Moment) -> Bool {
  exits.get(team) is some(last) and at <= last
}

spec fn outlasts(exits: Map<Text, Moment>, played: Result) -> Bool {
  every team: Text {
    if time_for(played, team) is some(at) { stays_until(exits, team, at) }
  }
}

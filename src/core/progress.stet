// How far each team has come. It's worked out from the results every time and never stored, so a
// mistaken result leaves nothing behind.
part proofs/own_times, proofs/progress_terms

import ./draw { Fixture, Place, Source, is_in_order }
import ./group_table { Table }
import ./groups { Groups }
import ./latest_times { keep_all_latest, keep_latest, later }
import ./match_result { Match, Result }

pub type Standing = competing | out(since: Moment)

pub data Decided {
  // The results that count, by match. One doesn't while a correction further up has put another
  // team in its match.
  results: Map<Text, Result>,
  tables: Map<Text, Table>,  // by group
}

pub fn Decided.has(self, code: Str) -> Bool { @results.has(code) }

pub fn Decided.get(self, code: Str) -> read Result? { @results.get(code) }

pub type Progress {
  pub readonly decided: Decided,
  pub readonly contenders: Set<Text>,
  pub readonly exits: Map<Text, Moment>,  // which only apply to teams that aren't contenders
  due_exits: Map<Text, Moment>,
  venues: Set<(Text, Text)>,  // team and venue
}

// `dropped` says when a change to the draw took each source out of a match.
pub fn Progress.new(matches: [Match], dropped: Map<Source, Moment>, stage: Groups) -> Progress {
  claim covers(result.contenders, matches, result.decided)
  claim identical(result.decided, decide(matches, stage))

  // A team has a venue just if it's sure to play there, or has.
  claim every team: Text, venue: Text {
    result.has_reached(team, venue) == plays_at(matches, result.decided, team, venue)
  }

  // A team with no match left is out from its latest result, from when it was last passed over, or
  // from when it lost its chance of a place in a group.
  claim every team: Text {
    unplaced = later(
      stage.due_ends(stage.games(matches)).get(team),
      stage.order_exits(result.decided.tables).get(team),
    )
    match result.standing(team) {
      :competing => is_awaited(matches, result.decided, team)
        or is_last_end(result.decided, dropped, unplaced, team, none)
      :out(since) => not is_awaited(matches, result.decided, team)
        and is_last_end(result.decided, dropped, unplaced, team, since)
    }
  }

  // Its due exit is worked out in the same way, from when each result was first entered.
  claim every team: Text {
    unplaced = stage.due_ends(stage.games(matches)).get(team)
    is_last_end(backdated(result.decided), dropped, unplaced, team, result.due_exits.get(team))
  }

  decided = decide(matches, stage)
  due_ends = stage.due_ends(stage.games(matches))
  var exits = exit_times(decided, dropped), due_exits = exit_times(backdated(decided), dropped)
  keep_all_latest(edit exits, stage.order_exits(decided.tables))
  keep_all_latest(edit exits, due_ends)
  keep_all_latest(edit due_exits, due_ends)
  Progress {
    decided,
    contenders: find_contenders(matches, decided),
    exits,
    due_exits,
    venues: venues_reached(matches, decided),
  }
}

// A team that has never been drawn is still waiting for its first match.
pub fn Progress.standing(self, team: Str) -> Standing {
  if not @contenders.has(team) and @exits.get(team) is some(since) {
    :out(since)
  } else {
    :competing
  }
}

// The team's standing if every result had been right in the first place. Its exit is never later
// for that, even if the clock has been set back.
pub fn Progress.due_standing(self, team: Str) -> Standing {
  match (@standing(team), @due_exits.get(team)) {
    (:out(since), some(due)) => :out(min(since, due))
    (standing, _) => standing
  }
}

fn backdated(decided: Decided) -> Decided {
  var results = Map<Text, Result>()
  results.reserve(decided.results.size)
  for code, played in decided.results { results[code] = played.backdated() }
  Decided { results, tables: decided.tables }
}

pub fn Progress.exit(self, team: Str) -> Moment? {
  if @standing(team) is :out(since) { since } else { none }
}

pub fn Progress.has_reached(self, team: Str, venue: Str) -> Bool { @venues.has((team, venue)) }

fn entrant(source: Source, decided: Decided) -> Str? {
  claim every team: Text { (result == team) == sends(source, decided, team) }

  match source {
    :team(team) => team
    :winner_of(code) | :loser_of(code) => {
      played = try decided.get(code)
      if played.is_tie { return none }
      if source is :winner_of(_) { played.winner } else { played.loser }
    }
    :place(place) => (try decided.tables.get(place.group)).holder(place.rank)
  }
}

// The team that is sure to play on this side, if that's known yet.
pub fn seated(side: [Source], decided: Decided) -> Str? {
  if side is [only] { entrant(only, decided) } else { none }
}

// Whether the match is known to be between these two teams, on either side.
pub fn is_between(fixture: Fixture, decided: Decided, one: Str, other: Str) -> Bool {
  (home, away) = (seated(fixture.home, decided), seated(fixture.away, decided))
  (home == one and away == other) or (home == other and away == one)
}

pub fn decide(matches: [Match], stage: Groups) -> Decided {
  counted_results(matches, stage.tables(stage.games(matches)))
}

fn counted_results(matches: [Match], take tables: Map<Text, Table>) -> Decided {
  claim identical(result.tables, old tables)

  // A result counts just if the results that count have put its two teams in its match.
  claim every code, counted in result.results {
    any game in matches {
      game.fixture.code == code and game.result is some(saved) and identical(saved, counted)
    }
  }

  claim if is_in_order(matches.map(game => game.fixture)) {
    every game in matches {
      result.has(game.fixture.code) == has_fitting_result(game, result)
    }
  }

  var decided = Decided { results: Map(), tables }
  for at, game in matches {
    invariant every code, counted in decided.results {
      any i in 0..at {
        matches[i].fixture.code == code
          and matches[i].result is some(saved)
          and identical(saved, counted)
      }
    }

    invariant if is_in_order(matches.map(it => it.fixture)) {
      every i in 0..at {
        decided.has(matches[i].fixture.code) == has_fitting_result(matches[i], decided)
      }
    }

    entered = game.result else continue
    if entered.is_tie and game.fixture.group is none { continue }
    if is_between(game.fixture, decided, entered.winner, entered.loser) {
      decided.results[game.fixture.code] = entered
    }
  }

  decided
}

// The teams that an undecided match has or may choose. Any way to a later match leads through one
// of those, so there's no need to look further ahead.
fn find_contenders(matches: [Match], decided: Decided) -> Set<Text> {
  claim covers(result, matches, decided)
  claim every team in result { is_awaited(matches, decided, team) }

  var contenders = Set<Text>()
  for at, game in matches {
    invariant every earlier in matches[..at] {
      decided.has(earlier.fixture.code)
        or (has_entrants(contenders, earlier.fixture.home, decided)
          and has_entrants(contenders, earlier.fixture.away, decided))
    }

    if decided.has(game.fixture.code) { continue }
    add_entrants(edit contenders, game.fixture.home, decided)
    add_entrants(edit contenders, game.fixture.away, decided)
  }

  if decided.tables.is_empty() { return contenders }
  add_candidates(edit contenders, awaited_places(matches, decided), decided)
  contenders
}

pub fn awaited_places(matches: [Match], decided: Decided) -> Set<Place> {
  claim every place: Place {
    result.has(place) == any game in matches {
      not decided.has(game.fixture.code) and game.fixture.takes(:place(place))
    }
  }

  var places = Set<Place>()
  for game in matches {
    if not decided.has(game.fixture.code) { places.extend(game.fixture.places()) }
  }

  places
}

fn add_candidates(edit teams: Set<Text>, places: Set<Place>, decided: Decided) {
  claim every team: Text {
    teams.has(team)
      == ((old teams).has(team) or any place in places { may_take(place, decided, team) })
  }

  for place in places {
    invariant every team: Text {
      teams.has(team)
        == ((old teams).has(team)
          or any done in places { not _rest.has(done) and may_take(done, decided, team) })
    }

    if decided.tables.get(place.group) is some(table) {
      table.add_candidates(edit teams, place.rank)
    }
  }
}

fn add_entrants(edit teams: Set<Text>, side: [Source], decided: Decided) {
  claim every team in old teams { teams.has(team) }
  claim has_entrants(teams, side, decided)
  claim every team in teams { (old teams).has(team) or lists(side, decided, team) }

  for source in side {
    if entrant(source, decided) is some(team) { teams.add(team) }
  }
}

// When each team went out, if it has: at its latest result, or when it was dropped.
fn exit_times(decided: Decided, dropped: Map<Source, Moment>) -> Map<Text, Moment> {
  claim every team, at in result { is_end(decided, dropped, team, at) }
  claim every source, at in dropped {
    if entrant(source, decided) is some(team) { stays_until(result, team, at) }
  }

  claim every _, played in decided.results { outlasts(result, played) }

  var exits = Map<Text, Moment>()
  for source, at in dropped {
    if entrant(source, decided) is some(team) { keep_latest(edit exits, team, at) }
  }

  spec from_drops = exits
  for _, played in decided.results {
    invariant every team, at in from_drops { stays_until(exits, team, at) }
    invariant every other, done in decided.results { _rest.has(other) or outlasts(exits, done) }

    if not played.exits.has(played.winner) { keep_latest(edit exits, played.winner, played.at) }
    if not played.exits.has(played.loser) { keep_latest(edit exits, played.loser, played.at) }
    keep_all_latest(edit exits, played.exits)
  }

  exits
}

fn venues_reached(matches: [Match], decided: Decided) -> Set<(Text, Text)> {
  claim every team: Text, venue: Text {
    result.has((team, venue)) == plays_at(matches, decided, team, venue)
  }

  var reached = Set<(Text, Text)>()
  for game in matches {
    Fixture { venue, home, away, .. } = game.fixture
    if seated(home, decided) is some(team) { reached.add((team, venue)) }
    if seated(away, decided) is some(team) { reached.add((team, venue)) }
  }

  reached
}

spec fn has_entrants(teams: Set<Text>, side: [Source], decided: Decided) -> Bool {
  every source in side {
    if entrant(source, decided) is some(team) { teams.has(team) }
  }
}

spec fn covers(teams: Set<Text>, matches: [Match], decided: Decided) -> Bool {
  every game in matches {
    decided.has(game.fixture.code) or every source: Source, team: Text {
      if game.fixture.takes(source) and may_send(source, decided, team) { teams.has(team) }
    }
  }
}

// Whether some run of results and choices could still have the team play the match at this
// position.
pub spec fn may_play(matches: [Match], decided: Decided, at: Int, team: Text) -> Bool {
  decreases max(at, 0)

  if not (0 <= at < matches.size) or decided.has(matches[at].fixture.code) { return false }
  any source in matches[at].fixture.home + matches[at].fixture.away {
    may_send(source, decided, team) or any earlier in 0..at {
      source.feeder() == matches[earlier].fixture.code and may_play(matches, decided, earlier, team)
    }
  }
}

pub proof fn nobody_is_out_while_a_match_is_possible(
  matches: [Match],
  dropped: Map<Source, Moment>,
  stage: Groups,
  at: Int,
  team: Text,
) {
  claim if Progress(matches, dropped, stage) returns reached {
    if may_play(matches, reached.decided, at, team) { reached.standing(team) is :competing }
  }

  if Progress(matches, dropped, stage) returns reached {
    possible_teams_contend(reached.contenders, matches, reached.decided, at + 1, team)
  }
}

proof fn possible_teams_contend(
  teams: Set<Text>,
  matches: [Match],
  decided: Decided,
  count: Int,
  team: Text,
) {
  require covers(teams, matches, decided)
  claim every at in 0..count {
    if may_play(matches, decided, at, team) { teams.has(team) }
  }

  if count > 0 {
    possible_teams_contend(teams, matches, decided, count - 1, team)
  }
}

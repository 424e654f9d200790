// Proofs about a mistake that's found only after other changes. Each makes those changes to
// brackets with the mistake and without, and fails if any refuses one. Only tests call these.
part of bracket

pub type Change =
  | entry(at: Size, winner: Text, loser: Text, now: Moment)
  | tie(at: Size, one: Text, other: Text, now: Moment)
  | withdrawal(at: Size)
  | draw(fixtures: List<Fixture>, now: Moment)

// A change that these proofs don't cover.
pub data NotCovered {}

// `mended` has the mistake, in the match at `at`, and the other two don't. If a second result is
// corrected, its teams and its group's keep the exits that they really have, which the mistake may
// have changed. `clean` is given those exits. `plain` isn't, and `kept` has the teams for which
// they differ.
data Twins { clean: Bracket, mended: Bracket, plain: Bracket, kept: Set<Text>, at: Size }

// How far the teams have come in each of the Twins.
pub data Outcomes { clean: Progress, mended: Progress, plain: Progress, kept: Set<Text> }

fn Twins.new(start: Bracket, at: Size) -> Twins {
  Twins { clean: start, mended: start, plain: start, kept: Set(), at }
}

// A wrong result is entered, and put right after any number of other changes. That's
// as if the right one had been entered, except that it's `heard_late` if the match leads on.
pub fn correcting_late_leaves_no_trace(
  start: Bracket,
  at: Size,
  wrong: Result,
  right: Result,
  changes: [Change],
  corrected: Moment,
) -> Outcomes {
  require at < start.matches.size and start.matches[at].result is none and right.corrects(wrong)
  claim if succeeds and start.has_unique_codes() { give_same_access(result.clean, result.mended) }
  claim if succeeds and is_in_order(start.fixtures()) { result.spare_other_teams() }

  var twins = Twins(start, at)
  twins.clean.enter(at, right, right.at)
  twins.plain = twins.clean
  twins.mended.enter(at, wrong, right.at)
  twins.make_all(changes)
  if twins.mended.leads_on(twins.mended.matches[twins.at].fixture) {
    heard = twins.mended.heard_late(twins.at, right, right.at, corrected)
    twins.clean.matches[twins.at].result = heard
    twins.plain.matches[twins.at].result = heard
  }

  twins.mended.enter(twins.at, right, corrected)
  prove if start.has_unique_codes() { have_same_records(twins.clean, twins.mended) }
  prove if start.has_unique_codes() { identical(twins.clean.matches, twins.mended.matches) }
  twins.outcomes()
}

// A right result is changed by mistake, and put back after any number of other changes.
pub fn putting_back_late_leaves_no_trace(
  start: Bracket,
  at: Size,
  right: Result,
  wrong: Result,
  mistaken: Moment,
  changes: [Change],
  corrected: Moment,
) -> Outcomes {
  require at < start.matches.size and start.matches[at].result == right and wrong.corrects(right)
  claim if succeeds and start.has_unique_codes() { give_same_access(result.clean, result.mended) }
  claim if succeeds and is_in_order(start.fixtures()) { result.spare_other_teams() }

  var twins = Twins(start, at)
  twins.mended.enter(at, wrong, mistaken)
  twins.make_all(changes)
  twins.mended.enter(twins.at, right, corrected)
  prove if start.has_unique_codes() { have_same_records(twins.clean, twins.mended) }
  prove if start.has_unique_codes() { identical(twins.clean.matches, twins.mended.matches) }
  twins.outcomes()
}

// A result is entered for an unplayed match, and withdrawn after any number of other changes.
pub fn withdrawing_late_leaves_no_trace(
  start: Bracket,
  at: Size,
  wrong: Result,
  changes: [Change],
) -> Outcomes {
  require at < start.matches.size and start.matches[at].result is none
  claim if succeeds and start.has_unique_codes() { give_same_access(result.clean, result.mended) }
  claim if succeeds and is_in_order(start.fixtures()) { result.spare_other_teams() }

  var twins = Twins(start, at)
  twins.mended.enter(at, wrong, wrong.at)
  twins.make_all(changes)
  twins.mended.withdraw(twins.at)
  prove if start.has_unique_codes() { have_same_records(twins.clean, twins.mended) }
  prove if start.has_unique_codes() { identical(twins.clean.matches, twins.mended.matches) }
  twins.outcomes()
}

spec fn give_same_access(one: Progress, other: Progress) -> Bool {
  every team: Text, venue: Text {
    one.standing(team) == other.standing(team)
      and one.due_standing(team) == other.due_standing(team)
      and one.has_reached(team, venue) == other.has_reached(team, venue)
  }
}

spec fn Outcomes.spare_other_teams(self) -> Bool {
  every team: Text {
    @kept.has(team) or @clean.standing(team) == @plain.standing(team)
  }
}

fn Twins.outcomes(self) -> Outcomes {
  claim if identical(@clean.matches, @mended.matches) and have_same_records(@clean, @mended) {
    give_same_access(result.clean, result.mended)
  }

  claim if @differ_only_in_kept_exits() { result.spare_other_teams() }

  (clean, mended, plain) = (@clean.progress(), @mended.progress(), @plain.progress())
  prove every team: Text {
    if identical(@clean.matches, @mended.matches) and have_same_records(@clean, @mended) {
      clean.standing(team) == mended.standing(team)
        and clean.due_standing(team) == mended.due_standing(team)
    }
  } by {
    progress.order_of_drops_is_ignored(
      @clean.matches, @clean.dropped, @mended.dropped, @clean.groups, team,
    )
  }

  prove every team: Text {
    if @differ_only_in_kept_exits() and not @kept.has(team) {
      clean.standing(team) == plain.standing(team)
    }
  } by {
    progress.only_own_times_matter(
      team, @clean.matches, @plain.matches, @clean.dropped, @plain.dropped, @clean.groups,
    )
  }

  Outcomes { clean, mended, plain, kept: @kept }
}

spec fn have_same_records(one: Bracket, other: Bracket) -> Bool {
  identical(one.groups, other.groups)
    and every source: Source { one.dropped.get(source) == other.dropped.get(source) }
}

spec fn Bracket.has_unique_codes(self) -> Bool {
  every i, one in @matches {
    every j, other in @matches { i == j or one.fixture.code != other.fixture.code }
  }
}

spec fn Twins.differ_only_in_mistake(self) -> Bool {
  @at < @clean.matches.size
    and @clean.matches.size == @mended.matches.size
    and @clean.has_unique_codes()
    and have_same_records(@clean, @mended)
    and every code: Text {
      code == @clean.matches[@at].fixture.code
        or identical(@clean.replaced(code), @mended.replaced(code))
    }
    and every at, game in @clean.matches {
      game.fixture == @mended.matches[at].fixture
        and (at == @at or same_history(@clean, at, @mended, at))
    }
}

// The result that the match's last correction replaced.
spec fn Bracket.replaced(self, code: Text) -> Result? { @corrections.get(code)?.replaced }

// Whether these are the same match, with the same result and the same one before it.
spec fn same_history(one: Bracket, i: Int, other: Bracket, j: Int) -> Bool {
  first = one.matches.get(i) else return false
  second = other.matches.get(j) else return false
  code = first.fixture.code
  code == second.fixture.code
    and identical(first.result, second.result)
    and identical(one.replaced(code), other.replaced(code))
}

spec fn Twins.differ_only_in_kept_exits(self) -> Bool {
  is_in_order(@clean.matches.map(game => game.fixture))
    and @clean.matches.size == @plain.matches.size
    and have_same_records(@clean, @plain)
    and every code: Text { @agree(@clean.replaced(code), @plain.replaced(code)) }
    and every at, game in @clean.matches {
      game.fixture == @plain.matches[at].fixture and @agree(game.result, @plain.matches[at].result)
    }
}

// Whether these are the same, apart from the exits of the teams in `kept`.
spec fn Twins.agree(self, one: Result?, other: Result?) -> Bool {
  first = one else return other is none
  second = other else return false
  (first.winner, first.loser, first.is_tie) == (second.winner, second.loser, second.is_tie)
    and first.at == second.at
    and first.first_entered == second.first_entered
    and first.is_for_group == second.is_for_group
    and have_same_exits(@kept, first, second)
}

spec fn have_same_exits(except: Set<Text>, one: Result, other: Result) -> Bool {
  every team: Text {
    except.has(team) or one.exits.get(team) == other.exits.get(team)
  }
}

spec fn Twins.follow(self, earlier: Twins) -> Bool {
  @differ_only_in_mistake()
    and same_history(@clean, @at, earlier.clean, earlier.at)
    and same_history(@mended, @at, earlier.mended, earlier.at)
}

fn Twins.make_all(edit self, changes: [Change]) {
  claim if succeeds and (old self).differ_only_in_mistake() { @follow(old self) }
  claim if succeeds and (old self).differ_only_in_kept_exits() { @differ_only_in_kept_exits() }

  for change in changes {
    // After each change, the mistake is still all that tells the two apart.
    invariant if (old self).differ_only_in_mistake() { @follow(old self) }

    match change {
      :entry(at, winner, loser, now) => @record(at, Result { winner, loser, at: now })
      :tie(at, winner, loser, now) => @record(at, Result { winner, loser, at: now, is_tie: true })
      :withdrawal(at) => @withdraw(at)
      :draw(fixtures, now) => self = @redrawn(fixtures, now)
    }
  }
}

fn Twins.record(edit self, at: Size, fresh: Result) {
  claim if succeeds and (old self).differ_only_in_mistake() { @follow(old self) }
  claim if succeeds and (old self).differ_only_in_kept_exits() { @differ_only_in_kept_exits() }

  if at == @at { fail NotCovered {} }

  is_heard_late = @clean.is_heard_late(at, fresh)
  real = @mended.record_hearing(at, fresh)
  plain = @plain.record_hearing(at, fresh)
  @clean.record_keeping_exits(at, real)
  if is_heard_late { add_differing(edit @kept, real, plain) }

  prove if (old self).differ_only_in_kept_exits() {
    (old self).clean.leads_on((old self).clean.matches[at].fixture)
      == (old self).plain.leads_on((old self).plain.matches[at].fixture)
  }

  prove if (old self).differ_only_in_mistake() {
    (old self).clean.leads_on((old self).clean.matches[at].fixture)
      == (old self).mended.leads_on((old self).mended.matches[at].fixture)
  }

  prove if (old self).differ_only_in_kept_exits() {
    @agree((old self).clean.matches[at].result, (old self).plain.matches[at].result)
  }

  prove every i, game in @clean.matches {
    game.fixture == (old self).clean.matches[i].fixture
      and (i == at or identical(game.result, (old self).clean.matches[i].result))
  }

  prove every i, game in @plain.matches {
    game.fixture == (old self).plain.matches[i].fixture
      and (i == at or identical(game.result, (old self).plain.matches[i].result))
  }

  prove if (old self).differ_only_in_kept_exits() {
    every code: Text { @agree(@clean.replaced(code), @plain.replaced(code)) }
  }

  prove if (old self).differ_only_in_kept_exits() {
    @agree(@clean.matches[at].result, @plain.matches[at].result)
  }

  prove if (old self).differ_only_in_mistake() { same_history(@clean, at, @mended, at) }
}

// Whether this corrects a result, and doesn't go back to old deadlines.
fn Bracket.is_heard_late(self, at: Size, fresh: Result) -> Bool {
  Match { fixture, result: entered } = @matches[at]
  entered is some(was)
    and fresh.corrects(was)
    and @leads_on(fixture)
    and not @puts_back(fixture.code, fresh)
}

// Returns the result with the exits that it has if it's heard late.
fn Bracket.record_hearing(edit self, at: Size, fresh: Result) -> Result {
  claim if succeeds { @has_entered(old self, at, result) }
  claim if succeeds {
    (result.winner, result.loser, result.is_tie, result.at)
      == (fresh.winner, fresh.loser, fresh.is_tie, fresh.at)
  }

  heard = @heard_late(at, fresh, fresh.at, fresh.at)
  @enter(at, fresh, fresh.at)
  heard
}

fn Bracket.record_keeping_exits(edit self, at: Size, real: Result) {
  claim if succeeds { @has_entered(old self, at, real) }

  is_heard_late = @is_heard_late(at, real)
  @enter(at, real, real.at)
  if is_heard_late and edit @matches[at].result is some(saved) { saved.exits = real.exits }
}

// Whether this is `earlier` with that result entered.
spec fn Bracket.has_entered(self, earlier: Bracket, at: Int, heard: Result) -> Bool {
  game = earlier.matches.get(at) else return false
  saved = @matches.get(at)?.result else return false
  code = game.fixture.code
  is_repeat = game.result is some(was) and heard.repeats(was)
  identical(saved, earlier.saved_as(game, heard))
    and identical(@dropped, earlier.dropped)
    and identical(@groups, earlier.groups)
    and @matches.size == earlier.matches.size
    and every i, other in @matches {
      other.fixture == earlier.matches[i].fixture
        and (i == at or identical(other.result, earlier.matches[i].result))
    }
    and every other: Text {
      identical(
        @replaced(other),
        if other == code and not is_repeat { game.result } else { earlier.replaced(other) },
      )
    }
}

spec fn Bracket.saved_as(self, game: Match, heard: Result) -> Result {
  fresh = Result { winner: heard.winner, loser: heard.loser, at: heard.at, is_tie: heard.is_tie }
  was = game.result else return fresh
  if heard.repeats(was) { return was }
  if @replaced(game.fixture.code) is some(earlier) and heard.repeats(earlier) { return earlier }

  if not heard.corrects(was) { return fresh }
  if not @leads_on(game.fixture) { return dated_as(fresh, was) }
  Result {
    ..heard,
    first_entered: was.first_entered else was.at,
    is_for_group: game.fixture.group is not none,
  }
}

// Adds the teams to which these give different exits.
fn add_differing(edit teams: Set<Text>, one: Result, other: Result) {
  claim every team in old teams { teams.has(team) }
  claim have_same_exits(teams, one, other)

  dated = one.exits.keys() + other.exits.keys()
  teams.extend(dated.filter(team => one.exits.get(team) != other.exits.get(team)))
}

fn Twins.withdraw(edit self, at: Size) {
  claim if succeeds and (old self).differ_only_in_mistake() { @follow(old self) }
  claim if succeeds and (old self).differ_only_in_kept_exits() { @differ_only_in_kept_exits() }

  if at == @at { fail NotCovered {} }
  @clean.withdraw(at)
  @mended.withdraw(at)
  @plain.withdraw(at)
}

// The draw may add, move, settle or cancel any unplayed match. It has to leave alone those whose
// results count in either bracket, and can't make a suspended result count. Draws with groups are
// only tested.
fn Twins.redrawn(self, fixtures: [Fixture], now: Moment) -> Twins {
  claim if succeeds and @differ_only_in_mistake() { result.follow(self) }
  claim if succeeds and @differ_only_in_kept_exits() { result.differ_only_in_kept_exits() }

  (clean, mended) = (@clean.redrawn(fixtures, now), @mended.redrawn(fixtures, now))
  plain = @plain.redrawn(fixtures, now)
  if not (@clean.is_spared(fixtures, clean.decided())
      and @mended.is_spared(fixtures, mended.decided())
      and @plain.is_spared(fixtures, plain.decided())) {
    fail NotCovered {}
  }

  if has_groups(@clean.matches) or has_groups(clean.matches) { fail NotCovered {} }

  at = clean.position(@clean.matches[@at].fixture.code) else fail NotCovered {}
  prove if @differ_only_in_mistake() {
    every source: Source {
      is_removed(@clean.matches, fixtures, source) == is_removed(@mended.matches, fixtures, source)
    }
  }

  prove if @differ_only_in_mistake() { have_same_records(clean, mended) }
  prove if @differ_only_in_kept_exits() {
    every source: Source {
      is_removed(@clean.matches, fixtures, source) == is_removed(@plain.matches, fixtures, source)
    }
  }

  prove if @differ_only_in_kept_exits() { have_same_records(clean, plain) }
  Twins { clean, mended, plain, kept: copy @kept, at }
}

fn Bracket.is_spared(self, fixtures: [Fixture], after: Decided) -> Bool {
  // So which sources the draw drops doesn't depend on the results.
  claim if result {
    every source: Source {
      loses(@matches, @decided(), fixtures, after, source) == is_removed(@matches, fixtures, source)
    }
  }

  before = @decided()
  @matches.all(game => if before.has(game.fixture.code) {
    fixtures.has(game.fixture)
  } else {
    not after.has(game.fixture.code)
  })
}

spec fn is_removed(was: [Match], fixtures: [Fixture], source: Source) -> Bool {
  any game in was {
    game.fixture.takes(source) and not any fixture in fixtures {
      fixture.code == game.fixture.code and fixture.takes(source)
    }
  }
}

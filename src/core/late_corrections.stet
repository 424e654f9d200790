// Proofs about a mistake that's found only after other changes. Each makes those changes to two
// brackets, with the mistake and without, and fails if either refuses one. Only tests call these.
part of bracket

pub type Change =
  | entry(at: Size, winner: Text, loser: Text, now: Moment)
  | withdrawal(at: Size)
  | draw(fixtures: List<Fixture>, now: Moment)

// A change that these proofs don't cover.
pub data NotCovered {}

// The bracket without the mistake in the match at `at`, and the one with it.
pub data Twins { clean: Bracket, mended: Bracket, at: Size }

// A result is entered the wrong way round, and put right after any number of other changes. That's
// as if the right one had been entered, except that it's `heard_late` if the match leads on.
pub fn correcting_late_leaves_no_trace(
  start: Bracket,
  at: Size,
  right: Result,
  changes: [Change],
  corrected: Moment,
) -> (Progress, Progress) {
  require at < start.matches.size and start.matches[at].result is none
  claim if succeeds and start.has_unique_codes() { give_same_access(result.0, result.1) }

  var twins = Twins { clean: start, mended: start, at }
  twins.clean.record(at, right.winner, right.loser, right.at)
  twins.mended.record(at, right.loser, right.winner, right.at)
  twins.make_all(changes)
  if twins.mended.leads_on(start.matches[at].fixture.code) {
    twins.clean.matches[twins.at].result =
      heard_late(right.winner, right.loser, twins.mended.progress(), corrected)
  }

  twins.mended.record(twins.at, right.winner, right.loser, corrected)
  prove if start.has_unique_codes() { have_same_drops(twins.clean, twins.mended) }
  prove if start.has_unique_codes() { twins.clean.matches == twins.mended.matches }
  twins.outcomes()
}

// A right result is reversed by mistake, and put back after any number of other changes.
pub fn reinstating_late_leaves_no_trace(
  start: Bracket,
  at: Size,
  right: Result,
  mistaken: Moment,
  changes: [Change],
  corrected: Moment,
) -> (Progress, Progress) {
  require at < start.matches.size and start.matches[at].result == right
  claim if succeeds and start.has_unique_codes() { give_same_access(result.0, result.1) }

  var twins = Twins { clean: start, mended: start, at }
  twins.mended.record(at, right.loser, right.winner, mistaken)
  twins.make_all(changes)
  twins.mended.record(twins.at, right.winner, right.loser, corrected)
  prove if start.has_unique_codes() { have_same_drops(twins.clean, twins.mended) }
  prove if start.has_unique_codes() { twins.clean.matches == twins.mended.matches }
  twins.outcomes()
}

// A result is entered for an unplayed match, and withdrawn after any number of other changes.
pub fn withdrawing_late_leaves_no_trace(
  start: Bracket,
  at: Size,
  wrong: Result,
  changes: [Change],
) -> (Progress, Progress) {
  require at < start.matches.size and start.matches[at].result is none
  claim if succeeds and start.has_unique_codes() { give_same_access(result.0, result.1) }

  var twins = Twins { clean: start, mended: start, at }
  twins.mended.record(at, wrong.winner, wrong.loser, wrong.at)
  twins.make_all(changes)
  twins.mended.withdraw(twins.at)
  prove if start.has_unique_codes() { have_same_drops(twins.clean, twins.mended) }
  prove if start.has_unique_codes() { twins.clean.matches == twins.mended.matches }
  twins.outcomes()
}

spec fn give_same_access(one: Progress, other: Progress) -> Bool {
  every team: Text, venue: Text {
    one.standing(team) == other.standing(team)
      and one.has_reached(team, venue) == other.has_reached(team, venue)
  }
}

// How far the teams have come without the mistake, and with it.
fn Twins.outcomes(self) -> (Progress, Progress) {
  claim if @clean.matches == @mended.matches and have_same_drops(@clean, @mended) {
    give_same_access(result.0, result.1)
  }

  (@clean.progress(), @mended.progress())
}

spec fn have_same_drops(one: Bracket, other: Bracket) -> Bool {
  every source: Source { one.dropped.get(source) == other.dropped.get(source) }
}

spec fn Bracket.has_unique_codes(self) -> Bool {
  every i, one in @matches {
    every j, other in @matches { i == j or one.fixture.code != other.fixture.code }
  }
}

spec fn Twins.differ_only_in_mistake(self) -> Bool {
  @at < @clean.matches.size
    and @clean.matches.size == @mended.matches.size
    and @clean.has_unique_codes()
    and have_same_drops(@clean, @mended)
    and every code: Text {
      code == @clean.matches[@at].fixture.code
        or @clean.overturned.get(code) == @mended.overturned.get(code)
    }
    and every at, game in @clean.matches {
      game.fixture == @mended.matches[at].fixture
        and (at == @at or same_history(@clean, at, @mended, at))
    }
}

// Whether these are the same match, with the same result and the same one before it.
spec fn same_history(one: Bracket, i: Int, other: Bracket, j: Int) -> Bool {
  first = one.matches.get(i) else return false
  second = other.matches.get(j) else return false
  code = first.fixture.code
  code == second.fixture.code
    and first.result == second.result
    and one.overturned.get(code) == other.overturned.get(code)
}

spec fn Twins.follow(self, earlier: Twins) -> Bool {
  @differ_only_in_mistake()
    and same_history(@clean, @at, earlier.clean, earlier.at)
    and same_history(@mended, @at, earlier.mended, earlier.at)
}

fn Twins.make_all(edit self, changes: [Change]) {
  claim if succeeds and (old self).differ_only_in_mistake() { @follow(old self) }

  for change in changes {
    // After each change, the mistake is still all that tells the two apart.
    invariant if (old self).differ_only_in_mistake() { @follow(old self) }

    match change {
      :entry(at, winner, loser, now) => @record(at, winner, loser, now)
      :withdrawal(at) => @withdraw(at)
      :draw(fixtures, now) => self = @redrawn(fixtures, now)
    }
  }
}

fn Twins.record(edit self, at: Size, winner: Str, loser: Str, now: Moment) {
  claim if succeeds and (old self).differ_only_in_mistake() { @follow(old self) }

  if at == @at { fail NotCovered {} }

  // A reversal keeps its teams' exits, even those that the mistake gave them.
  if @clean.matches[at].result is some(was) and was.says(loser, winner) {
    (clean, mended) = (@clean.progress(), @mended.progress())
    if clean.exit(winner) != mended.exit(winner) or clean.exit(loser) != mended.exit(loser) {
      fail NotCovered {}
    }
  }

  @clean.record(at, winner, loser, now)
  @mended.record(at, winner, loser, now)
}

fn Twins.withdraw(edit self, at: Size) {
  claim if succeeds and (old self).differ_only_in_mistake() { @follow(old self) }

  if at == @at { fail NotCovered {} }
  @clean.withdraw(at)
  @mended.withdraw(at)
}

// The draw may add, move, settle or cancel any unplayed match. It has to leave alone those whose
// results count in either bracket, and can't make a suspended result count.
fn Twins.redrawn(self, fixtures: [Fixture], now: Moment) -> Twins {
  claim if succeeds and @differ_only_in_mistake() { result.follow(self) }

  (clean, mended) = (@clean.redrawn(fixtures, now), @mended.redrawn(fixtures, now))
  if not (@clean.is_spared(fixtures, clean.decided())
      and @mended.is_spared(fixtures, mended.decided())) {
    fail NotCovered {}
  }

  at = clean.position(@clean.matches[@at].fixture.code) else fail NotCovered {}
  prove if @differ_only_in_mistake() {
    every source: Source {
      is_removed(@clean.matches, fixtures, source) == is_removed(@mended.matches, fixtures, source)
    }
  }

  prove if @differ_only_in_mistake() { have_same_drops(clean, mended) }
  Twins { clean, mended, at }
}

fn Bracket.is_spared(self, fixtures: [Fixture], after: Map<Text, Result>) -> Bool {
  // So which sources the draw drops doesn't depend on the results.
  claim if result {
    every source: Source {
      loses(@matches, @decided(), fixtures, after, source) == is_removed(@matches, fixtures, source)
    }
  }

  before = @decided()
  @matches.all(game => if before.has(game.fixture.code) {
    fixtures.has(game.fixture)
  } else {
    not after.has(game.fixture.code)
  })
}

spec fn is_removed(was: [Match], fixtures: [Fixture], source: Source) -> Bool {
  any game in was {
    game.fixture.takes(source) and not any fixture in fixtures {
      fixture.code == game.fixture.code and fixture.takes(source)
    }
  }
}

// Proofs that a corrected mistake leaves no trace. Nothing calls these. Athletes' passes depend on
// a bracket only through its Progress, so the same Progress means the same doors and deadlines.
// Staff passes also depend on its absences.
part of bracket

fn Bracket.enter(edit self, at: Size, outcome: Result, now: Moment) {
  require at < @matches.size

  @record(at, outcome.winner, outcome.loser, now, outcome.is_tie)
}

// A wrong result is entered, and then put right. That's as if only the right one had been entered,
// except that it's `heard_late` if the match leads on.
pub fn correcting_leaves_no_trace(
  start: Bracket,
  at: Size,
  wrong: Result,
  right: Result,
  mistaken: Moment,
  corrected: Moment,
) -> (Bracket, Bracket) {
  require at < start.matches.size and start.matches[at].result is none and right.corrects(wrong)
  claim if succeeds { identical(result.0.progress(), result.1.progress()) }

  var mended = copy start, clean = copy start
  mended.enter(at, wrong, mistaken)
  clean.enter(at, right, mistaken)
  if start.leads_on(start.matches[at].fixture) {
    clean.matches[at].result = mended.heard_late(at, right, mistaken, corrected)
  }

  mended.enter(at, right, corrected)
  (mended, clean)
}

// A result whose grace counts from the correction, or for a team that was out by then, from its
// exit.
fn Bracket.heard_late(self, at: Size, right: Result, first: Moment, corrected: Moment) -> Result {
  require at < @matches.size

  Result { winner, loser, is_tie, .. } = right
  fresh = Result { winner, loser, at: corrected, is_tie }
  Result {
    ..fresh,
    first_entered: first,
    exits: @result_exits(at, fresh, @progress()),
    is_for_group: @matches[at].fixture.group is not none,
  }
}

// A result is corrected at one time or at another. That makes no difference to a team that was
// already out, so a late correction can't let it in again. Returns its standing before, and after
// each.
pub fn correcting_restarts_no_grace(
  start: Bracket,
  at: Size,
  right: Result,
  one_time: Moment,
  other_time: Moment,
  team: Text,
) -> (Standing, Standing, Standing) {
  require at < start.matches.size
    and start.matches[at].result is some(wrong)
    and right.corrects(wrong)
  claim if succeeds and is_in_order(start.fixtures()) and result.0 is :out(_) {
    result.1 == result.2
  }

  var one = copy start, other = copy start
  one.enter(at, right, one_time)
  other.enter(at, right, other_time)
  before = start.progress().standing(team)
  (first, second) = (one.progress().standing(team), other.progress().standing(team))
  prove one.matches[at].result is some(a)
    and other.matches[at].result is some(b)
    and (a.first_entered else a.at) == (b.first_entered else b.at)
  prove if before is :out(_) {
    one.matches[at].result is some(a)
      and other.matches[at].result is some(b)
      and a.exits.get(team) == b.exits.get(team)
  }

  prove if is_in_order(start.fixtures()) and before is :out(_) { first == second } by {
    progress.only_own_times_matter(
      team, one.matches, other.matches, start.dropped, start.dropped, start.groups,
    )
  }

  (before, first, second)
}

// A right result is changed by mistake, and then put back.
pub fn putting_back_leaves_no_trace(
  start: Bracket,
  at: Size,
  right: Result,
  wrong: Result,
  mistaken: Moment,
  corrected: Moment,
) -> Bracket {
  require at < start.matches.size and start.matches[at].result == right and wrong.corrects(right)
  claim if succeeds { identical(result.progress(), start.progress()) }

  // For staff, each team counts just as it did at every time up to the mistake.
  claim if succeeds {
    every team: Text, time: Moment {
      time > mistaken
        or was_in(start.progress(), result.absences, team, time)
          == was_in(start.progress(), start.absences, team, time)
    }
  }

  var mended = copy start
  mended.enter(at, wrong, mistaken)
  mended.enter(at, right, corrected)
  mended
}

// A result is entered for a match that hasn't been played, and then withdrawn.
pub fn withdrawing_leaves_no_trace(
  start: Bracket,
  at: Size,
  wrong: Result,
  mistaken: Moment,
) -> Bracket {
  require at < start.matches.size and start.matches[at].result is none
  claim if succeeds { identical(result.progress(), start.progress()) }
  claim if succeeds { identical(result.absences, start.absences) }

  var mended = copy start
  mended.enter(at, wrong, mistaken)
  mended.withdraw(at)
  mended
}

// However far the bracket has gone since, a result that counts can be reversed.
pub fn reversing_is_never_refused(
  take cup: Bracket,
  at: Size,
  wrong: Result,
  now: Moment,
) -> Bracket {
  require at < cup.matches.size and cup.matches[at].result == wrong and wrong.winner != wrong.loser
  claim if is_in_order((old cup).fixtures())
      and (old cup).decided().has((old cup).matches[at].fixture.code) {
    succeeds
  }

  cup.record(at, wrong.loser, wrong.winner, now)
  cup
}

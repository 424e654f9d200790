// Proofs of what a correction does to all of a group's teams. Nothing calls these.
part of bracket

// A group's result is corrected, and that doesn't go back to old deadlines. Returns how one of the
// group's teams stands before and after, whether or not it played in that match.
pub fn correcting_a_group_cuts_no_grace(
  start: Bracket,
  at: Size,
  right: Result,
  now: Moment,
  group: Text,
  team: Text,
) -> (Progress, Progress) {
  require at < start.matches.size and start.matches[at].fixture.group == group
  require start.is_heard_late(at, right)
  claim if succeeds
      and is_in_order(start.fixtures())
      and result.1.decided.has(start.matches[at].fixture.code) {
    start.keeps_grace(result.0, result.1, group, team, now)
  }

  var cup = copy start
  cup.enter(at, right, now)
  (before, after) = (start.progress(), cup.progress())
  prove if is_in_group(before, group, team)
      and (before.exit(team) is not none or not is_suspended(start.matches, before.decided, team)) {
    cup.matches[at].result is some(saved) and saved.exits.get(team) == (before.exit(team) else now)
  }

  proof exit_follows_result(cup, at, team)
  (before, after)
}

// A team is out no sooner than a result that counts says.
proof fn exit_follows_result(cup: Bracket, at: Size, team: Text) {
  require at < cup.matches.size
  claim if is_in_order(cup.fixtures())
      and cup.progress() returns reached
      and reached.decided.has(cup.matches[at].fixture.code)
      and cup.matches[at].result is some(saved)
      and saved.exits.get(team) is some(given)
      and reached.exit(team) is some(exit) {
    given <= exit
  }

  if is_in_order(cup.fixtures())
      and cup.progress() returns reached
      and reached.decided.get(cup.matches[at].fixture.code) is some(counted) {
    prove cup.matches[at].result is some(saved) and identical(saved, counted)
  }
}

// A team that was out loses none of its grace. One that's put out gets all of it, unless it goes
// back to a suspended result.
spec fn Bracket.keeps_grace(
  self,
  before: Progress,
  after: Progress,
  group: Text,
  team: Text,
  now: Moment,
) -> Bool {
  exit = after.exit(team) else return true
  if not is_in_group(before, group, team) { return true }
  if before.exit(team) is some(had) {
    had <= exit
  } else {
    now <= exit or is_suspended(@matches, before.decided, team)
  }
}

// An order that counts is changed by mistake, and then put back.
pub fn putting_back_an_order_leaves_no_trace(
  start: Bracket,
  group: Text,
  wrong: [Text],
  mistaken: Moment,
  corrected: Moment,
) -> Bracket {
  require start.groups.orders.has(group)
  claim identical(result.progress(), start.progress())

  // For staff, each team counts just as it did at every time up to the mistake.
  claim every team: Text, time: Moment {
    time > mistaken
      or was_in(start.progress(), result.absences, team, time)
        == was_in(start.progress(), start.absences, team, time)
  }

  proof maps_go_by_entries()
  var mended = copy start
  mended.correct_order(group, wrong, mistaken)
  mended.correct_order(group, start.groups.orders[group].teams, corrected)
  prove identical(mended.groups.orders[group], start.groups.orders[group])
  prove identical(mended.groups.orders.entry_list(), start.groups.orders.entry_list())
  mended
}

// Proofs of what a correction can do to a staff place, whatever other mistakes there have been.
// Nothing calls these.
part of passes

// A result is corrected, and that doesn't put back the one before. Returns how things stand before
// and after.
pub fn correcting_starts_no_staff_grace(
  start: Bracket,
  at: Size,
  right: Result,
  setting: Situation,
  athletes: [Athlete],
) -> (Situation, Situation) {
  require at < start.matches.size
    and start.matches[at].result is some(wrong)
    and right.corrects(wrong)
  require not start.puts_back(start.matches[at].fixture.code, right)

  // With any length of grace, a place is held afterward only if it would have been without the
  // correction, or if the right results give it.
  claim if succeeds and result.1.has_no_exit_ahead() {
    every rank: Int, grace: Duration, time: Moment {
      if result.1.holds_place(athletes, rank, grace, time) {
        result.0.holds_place(athletes, rank, grace, time)
          or rank < allowance(setting.scale, result.1.count_due(athletes, grace, time))
      }
    }
  }

  var cup = copy start
  cup.record(at, right.winner, right.loser, setting.now, right.is_tie)
  before = Situation { ..setting, progress: start.progress(), absences: start.absences }
  after = Situation { ..setting, progress: cup.progress(), absences: cup.absences }
  prove every team: Text, end: Moment {
    if end <= setting.now and was_in(after.progress, after.absences, team, end) {
      was_in(before.progress, before.absences, team, end)
    }
  }

  prove every end: Moment {
    end > setting.now or after.count_real(athletes, end) <= before.count_real(athletes, end)
  }

  prove every end: Moment, grace: Duration, time: Moment {
    if after.has_no_exit_ahead() and end > setting.now {
      after.count_real(athletes, end) <= after.count_due(athletes, grace, time)
    }
  } by {
    only_competitors_count_ahead(after, athletes, end, grace, time)
  }

  (before, after)
}

// Whoever counts at a time that's still to come is competing now.
proof fn only_competitors_count_ahead(
  situation: Situation,
  athletes: [Athlete],
  end: Moment,
  grace: Duration,
  time: Moment,
) {
  claim if situation.has_no_exit_ahead() and end > situation.now {
    situation.count_real(athletes, end) <= situation.count_due(athletes, grace, time)
  }
}

// This is so unless the clock has been set back.
spec fn Situation.has_no_exit_ahead(self) -> Bool {
  every team: Text {
    not (@progress.standing(team) is :out(since) and @now < since)
  }
}

// When mistakes had teams out. Once a correction has brought a team back, the results no longer
// show that it was ever away, and it would count toward staff passes along with its replacement.
import ./progress { Progress }

pub data Absence { from: Moment, until: Moment }

pub type Absences = Map<Text, List<Absence>>  // by team

// Whether the team really counted as competing just before this time.
pub fn was_in(reached: Progress, absences: Absences, team: Str, time: Moment) -> Bool {
  not (reached.exit(team) is some(since) and since < time) and not is_absent(absences, team, time)
}

fn is_absent(absences: Absences, team: Str, time: Moment) -> Bool {
  absences.get(team) is some(own) and own.any(absence => absence.from < time <= absence.until)
}

// Notes the teams that a correction has brought back, or given a later exit. If the mistake was
// only made at `began`, they were in until then, whatever exits it gave them.
pub fn note_absences(
  edit absences: Absences,
  mistaken: Progress,
  corrected: Progress,
  began: Moment?,
  now: Moment,
) {
  claim every team: Text, time: Moment {
    is_new = was_kept_out(mistaken, corrected, began, team, time) and time <= now
    is_absent(absences, team, time) == (is_new or is_absent(old absences, team, time))
  }

  for team, _ in mistaken.exits {
    invariant every other: Text, time: Moment {
      is_new = was_kept_out(mistaken, corrected, began, other, time) and time <= now
      is_absent(absences, other, time)
        == ((is_new and not _rest.has(other)) or is_absent(old absences, other, time))
    }

    since = mistaken.exit(team) else continue
    if corrected.exit(team) is some(exit) and exit <= since { continue }
    from = max(since, began else since)
    absences.get_or_insert(team, []).push(Absence { from, until: now })
  }
}

spec fn was_kept_out(
  mistaken: Progress,
  corrected: Progress,
  began: Moment?,
  team: Text,
  time: Moment,
) -> Bool {
  since = mistaken.exit(team) else return false
  since < time
    and not (corrected.exit(team) is some(exit) and exit <= since)
    and not (began is some(start) and time <= start)
}

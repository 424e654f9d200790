// How many athletes a delegation really had competing while its results were wrong.
part of passes

// This many were competing just before `end`.
data Tally { end: Moment, athletes: Size }

// Has a Tally for each time that the number may have fallen. It has none if no correction has
// delayed one of the teams' exits, since the right results then give as many at any time.
fn Situation.tallies(self, athletes: [Athlete]) -> List<Tally> {
  claim @are_tallies_of(result, athletes)

  var teams = Set<Text>()
  for athlete in athletes { teams.extend(athlete.teams) }
  prove every athlete in athletes {
    every team in athlete.teams { teams.has(team) }
  }

  if teams.all(team => @progress.due_standing(team) == @progress.standing(team)) { return [] }

  times = @departures(teams)
  prove every end: Moment { @is_covered(athletes, times, end) } by {
    nobody_leaves_between_departures(self, athletes, times, end)
  }

  times.keys().map(end => @tally(athletes, teams, end))
}

// Each time that one of these teams went out, rightly or not.
fn Situation.departures(self, teams: Set<Text>) -> Set<Moment> {
  claim every team in teams { @has_departures(result, team) }

  var times = Set<Moment>()
  for team in teams {
    if @progress.exit(team) is some(since) { times.add(since) }
    if @absences.get(team) is some(own) { times.extend(own.map(absence => absence.from)) }
  }

  times
}

fn Situation.tally(self, athletes: [Athlete], teams: Set<Text>, end: Moment) -> Tally {
  claim result.end == end
  claim if every athlete in athletes {
    every team in athlete.teams { teams.has(team) }
  } {
    result.athletes == @count_real(athletes, end)
  }

  present = teams.filter(team => was_in(@progress, @absences, team, end))
  Tally { end, athletes: athletes.count(athlete => athlete.teams.any(team => present.has(team))) }
}

spec fn Situation.has_departures(self, times: Set<Moment>, team: Text) -> Bool {
  has_exit = not (@progress.exit(team) is some(since) and not times.has(since))
  has_exit and not (@absences.get(team) is some(own) and any it in own { not times.has(it.from) })
}

// Whether as many athletes as were in just before `end` are still in, or were at one of these
// times.
spec fn Situation.is_covered(self, athletes: [Athlete], times: Set<Moment>, end: Moment) -> Bool {
  count = @count_real(athletes, end)
  count <= athletes.count(athlete => @is_competing(athlete))
    or any next in times { end <= next and count <= @count_real(athletes, next) }
}

proof fn nobody_leaves_between_departures(
  situation: Situation,
  athletes: [Athlete],
  times: Set<Moment>,
  end: Moment,
) {
  require every athlete in athletes {
    every team in athlete.teams { situation.has_departures(times, team) }
  }

  claim situation.is_covered(athletes, times, end)

  Situation { progress: reached, absences: away, .. } = situation
  if times.keys().filter(time => end <= time).min() is some(next) {
    prove every time in times { time < end or next <= time }
    prove every athlete in athletes {
      every team in athlete.teams {
        if was_in(reached, away, team, end) { was_in(reached, away, team, next) }
      }
    }

    prove situation.count_real(athletes, end) <= situation.count_real(athletes, next)
  } else {
    prove every time in times { time < end }
  }
}

// Maps that keep the latest of each team's times.

pub fn keep_all_latest(edit times: Map<Text, Moment>, others: Map<Text, Moment>) {
  claim every team: Text {
    times.get(team) == later((old times).get(team), others.get(team))
  }

  for team, at in others { keep_latest(edit times, team, at) }
}

pub fn keep_latest(edit times: Map<Text, Moment>, team: Str, at: Moment) {
  if edit times.get(team) is some(latest) { latest = max(latest, at) } else { times[team] = at }
}

pub spec fn later(one: Moment?, other: Moment?) -> Moment? {
  first = one else return other
  second = other else return one
  max(first, second)
}

// Which doors a pass opens, and until when, in the spec's terms. Nothing here runs.
part of passes

// Whether someone with this standing is in at this time, or still has some of this much grace.
spec fn lasts(standing: Standing?, grace: Duration, time: Moment) -> Bool {
  standing is some(:competing) or (standing is some(:out(since)) and time < since + grace)
}

spec fn Situation.is_site_of(
  self,
  delegation: Delegation,
  team: Text,
  code: Text,
  site: Site,
) -> Bool {
  if site.kind is :venue { return @progress.has_reached(team, code) }
  delegation.teams.get(team) is some(entry) and entry.sites.has(code)
}

// Whether one of these teams has the site, and is in or within that site's grace.
spec fn Situation.is_open_to(
  self,
  delegation: Delegation,
  teams: [Text],
  code: Text,
  time: Moment,
) -> Bool {
  site = @sites.get(code) else return false
  any team in teams {
    @is_site_of(delegation, team, code, site)
      and lasts(@progress.standing(team), @grace.at(site.kind), time)
  }
}

// How many athletes would be in or within this much grace, if every result had been right in the
// first place.
spec fn Situation.count_due(self, athletes: [Athlete], grace: Duration, time: Moment) -> Int {
  athletes.count(athlete => any team in athlete.teams {
    lasts(@progress.due_standing(team), grace, time)
  })
}

// How many athletes really counted as competing just before this time.
spec fn Situation.count_real(self, athletes: [Athlete], time: Moment) -> Int {
  athletes.count(athlete => any team in athlete.teams { was_in(@progress, @absences, team, time) })
}

// Whether the allowance reached this rank less than `grace` before `time`, by the right results or
// as they really stood.
spec fn Situation.holds_place(
  self,
  athletes: [Athlete],
  rank: Int,
  grace: Duration,
  time: Moment,
) -> Bool {
  rank < allowance(@scale, @count_due(athletes, grace, time)) or any end: Moment {
    time < end + grace and rank < allowance(@scale, @count_real(athletes, end))
  }
}

// Whether both of these places are held or neither, however long grace is.
spec fn Situation.last_alike(self, athletes: [Athlete], one: Int, other: Int) -> Bool {
  every grace: Duration, time: Moment {
    @holds_place(athletes, one, grace, time) == @holds_place(athletes, other, grace, time)
  }
}

spec fn Situation.is_open_to_rank(
  self,
  delegation: Delegation,
  rank: Int,
  code: Text,
  time: Moment,
) -> Bool {
  site = @sites.get(code) else return false
  @holds_place(delegation.athletes, rank, @grace.at(site.kind), time)
    and @is_open_to(delegation, delegation.teams.keys(), code, time)
}

// Whether the pass says that it will still open the site at this time.
spec fn Pass.promises(self, code: Text, time: Moment) -> Bool {
  any door in @doors {
    door.site == code and not (door.until is some(until) and until <= time)
  }
}

spec fn Situation.has_athlete_doors(
  self,
  pass: Pass,
  delegation: Delegation,
  athlete: Athlete,
) -> Bool {
  every code: Text {
    pass.opens(code) == @is_open_to(delegation, athlete.teams, code, @now) and every time: Moment {
      time < @now or pass.promises(code, time) == @is_open_to(delegation, athlete.teams, code, time)
    }
  }
}

spec fn Situation.has_staff_doors(self, pass: Pass, delegation: Delegation, rank: Int) -> Bool {
  every code: Text {
    pass.opens(code) == @is_open_to_rank(delegation, rank, code, @now) and every time: Moment {
      time < @now or pass.promises(code, time) == @is_open_to_rank(delegation, rank, code, time)
    }
  }
}

// The harms that must never happen, stated without the definitions above.
pub proof fn no_athlete_is_locked_out_or_let_in_elsewhere(
  situation: Situation,
  delegation: Delegation,
  at: Size,
  code: Text,
) {
  require at < delegation.athletes.size
  require situation.sites.get(code) is some(site) and site.kind is not :venue

  claim every team in delegation.athletes[at].teams {
    if situation.progress.standing(team) is :competing and lodges_at(delegation, team, code) {
      situation.passes(delegation).athletes[at].opens(code)
    }
  }

  claim if situation.passes(delegation).athletes[at].opens(code) {
    any team in delegation.athletes[at].teams { lodges_at(delegation, team, code) }
  }
}

spec fn lodges_at(delegation: Delegation, team: Text, code: Text) -> Bool {
  delegation.teams.has(team) and delegation.teams[team].sites.has(code)
}

// `later` has any results, corrections, settings and time.
pub fn no_gate_finds_a_removed_pass(
  edit delegation: Delegation,
  id: Str,
  now: Moment,
  later: Situation,
) -> Bool {
  require not delegation.athletes.any(athlete => athlete.id == id)
  claim result

  delegation.staff.remove(id, now)
  later.pass(delegation, id) is none
}

// This holds once the site's own grace has ended, even if another kind of site's hasn't.
pub proof fn no_site_admits_staff_beyond_the_allowance(
  situation: Situation,
  delegation: Delegation,
  code: Text,
  site: Site,
) {
  require situation.sites.get(code) == site
  require every athlete in delegation.athletes {
    every team in athlete.teams {
      if situation.progress.standing(team) is :out(since) {
        since + situation.grace.at(site.kind) <= situation.now
      }
    }
  }

  claim if situation.passes(delegation) returns all {
    every rank, pass in all.staff { rank < all.allowance or not pass.opens(code) }
  }

  grace = situation.grace.at(site.kind)
  places_end_with_their_athletes(situation, delegation.athletes, grace)
}

// Once every athlete's grace has ended, only the places within the allowance are held.
proof fn places_end_with_their_athletes(
  situation: Situation,
  athletes: [Athlete],
  grace: Duration,
) {
  require every athlete in athletes {
    every team in athlete.teams {
      if situation.progress.standing(team) is :out(since) { since + grace <= situation.now }
    }
  }

  claim every rank: Int {
    if situation.holds_place(athletes, rank, grace, situation.now) {
      rank < allowance(situation.scale, athletes.count(athlete => situation.is_competing(athlete)))
    }
  }

  competing = athletes.count(athlete => situation.is_competing(athlete))
  prove situation.count_due(athletes, grace, situation.now) <= competing
}

spec fn is_latest_first(times: [Moment]) -> Bool {
  every i in 0..times.size {
    every j in i..times.size { times[j] <= times[i] }
  }
}

spec fn Strength.with_grace(self, grace: Duration, time: Moment) -> Int {
  @competing + @exits.count(since => time < since + grace)
}

spec fn Situation.has_place(
  self,
  strength: Strength,
  rank: Int,
  grace: Duration,
  time: Moment,
) -> Bool {
  rank < allowance(@scale, strength.with_grace(grace, time)) or any tally in strength.tallies {
    time < tally.end + grace and rank < allowance(@scale, tally.athletes)
  }
}

spec fn Situation.gives_places(self, strength: Strength, athletes: [Athlete]) -> Bool {
  is_true = every rank: Int, grace: Duration, time: Moment {
    @has_place(strength, rank, grace, time) == @holds_place(athletes, rank, grace, time)
  }

  is_true
    and strength.allowance == allowance(@scale, strength.competing)
    and is_latest_first(strength.exits)
}

proof fn strength_gives_places(situation: Situation, strength: Strength, athletes: [Athlete]) {
  require situation.are_tallies_of(strength.tallies, athletes)
  require every grace: Duration, time: Moment {
    strength.with_grace(grace, time) == situation.count_due(athletes, grace, time)
  }

  claim every rank: Int, grace: Duration, time: Moment {
    situation.has_place(strength, rank, grace, time)
      == situation.holds_place(athletes, rank, grace, time)
  }
}

// Whether these are true, and cover every time that the right results don't.
spec fn Situation.are_tallies_of(self, tallies: [Tally], athletes: [Athlete]) -> Bool {
  are_true = every tally in tallies { tally.athletes == @count_real(athletes, tally.end) }
  are_true and every end: Moment, grace: Duration, time: Moment {
    if time < end + grace {
      @count_real(athletes, end) <= @count_due(athletes, grace, time) or any tally in tallies {
        end <= tally.end and @count_real(athletes, end) <= tally.athletes
      }
    }
  }
}

// Those who are still within their grace are the first on the list.
proof fn latest_exits_last_longest(exits: [Moment], grace: Duration, time: Moment) {
  require is_latest_first(exits)
  claim every at, exit in exits {
    (time < exit + grace) == (at < exits.count(since => time < since + grace))
  }

  if exits.size > 0 {
    latest_exits_last_longest(exits[..exits.size - 1], grace, time)
  }
}

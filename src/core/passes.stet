// What each pass opens. This is worked out whenever it's asked for, so no job has to close a door,
// and nothing has to be undone after a correction.
part tallies, proofs/doors, proofs/staff_grace

import json { Json }
import ./absences { Absences, was_in }
import ./bracket { Bracket }
import ./delegation { Athlete, Delegation }
import ./match_result { Result }
import ./progress { Progress, Standing }
import ./scale { Headcount, Scale, allowance, athletes_needed }
import ./site { GraceHours, Kind, Site }
import ./staff_list { Staffer }

// All that passes depend on, apart from their delegation.
pub data Situation {
  progress: Progress,
  absences: Absences,
  sites: Map<Text, Site>,
  scale: Scale,
  grace: GraceHours,
  now: Moment,
}

pub type Status = active | grace | inactive

// A site that a pass opens now. It has an `until` once it's winding down.
pub data Door { site: Text, until: Moment? }

pub data Pass { id: Text, name: Text, status: Status, doors: List<Door> }

pub data Passes is Json {
  athletes_competing: Int,
  allowance: Int,
  athletes: List<Pass>,
  staff: List<Pass>,  // by rank
}

pub fn Pass.opens(self, site: Str) -> Bool { @doors.any(door => door.site == site) }

spec fn Situation.is_competing(self, athlete: Athlete) -> Bool {
  athlete.teams.any(team => @progress.standing(team) is :competing)
}

spec fn Situation.is_past_grace(self, athletes: [Athlete]) -> Bool {
  every athlete in athletes {
    every team in athlete.teams {
      if @progress.standing(team) is :out(since) { since + @grace.longest() <= @now }
    }
  }
}

pub fn Situation.passes(self, delegation: Delegation) -> Passes {
  claim result.athletes_competing == delegation.athletes.count(athlete => @is_competing(athlete))
  claim result.allowance == allowance(@scale, result.athletes_competing)

  // An athlete's pass is active just while one of their teams is in.
  claim result.athletes.size == delegation.athletes.size
  claim every at, athlete in delegation.athletes {
    (result.athletes[at].status is :active) == @is_competing(athlete)
  }

  // The staff with active passes are exactly those at the top of the list.
  claim result.staff.map(pass => pass.id)
    == delegation.staff.ranking(@now).map(staffer => staffer.id)
  claim every rank, pass in result.staff { (pass.status is :active) == (rank < result.allowance) }

  // Outside grace periods, nobody below them gets through any door.
  claim if @is_past_grace(delegation.athletes) {
    every rank, pass in result.staff { rank < result.allowance or pass.doors.is_empty() }
  }

  // Each pass opens exactly the doors that proofs/doors.stet gives it, and says truly when they
  // shut.
  claim every at, athlete in delegation.athletes {
    @has_athlete_doors(result.athletes[at], delegation, athlete)
  }

  claim every rank, pass in result.staff { @has_staff_doors(pass, delegation, rank) }

  // A pass that's shown as inactive opens nothing.
  claim every pass in result.athletes + result.staff {
    pass.status is not :inactive or pass.doors.is_empty()
  }

  strength = @strength(delegation.athletes)
  proof strength_gives_places(self, strength, delegation.athletes)
  prove @gives_places(strength, delegation.athletes)
  prove every rank: Int, kind: Kind {
    if @is_past_grace(delegation.athletes) and rank >= strength.allowance {
      not @holds_place(delegation.athletes, rank, @grace.at(kind), @now)
    }
  } by {
    places_end_with_their_athletes(self, delegation.athletes, @grace.at(kind))
  }

  staff = @staff_passes(delegation, strength)
  prove every rank, pass in staff {
    if pass.doors is [first, ..] { @is_open_to_rank(delegation, rank, first.site, @now) }
  }

  Passes {
    athletes_competing: strength.competing,
    allowance: strength.allowance,
    athletes: delegation.athletes.map(athlete => @athlete_pass(delegation, athlete)),
    staff,
  }
}

fn Situation.staff_passes(self, delegation: Delegation, strength: Strength) -> List<Pass> {
  claim if @gives_places(strength, delegation.athletes) {
    every rank, pass in result { @has_staff_doors(pass, delegation, rank) }
  }

  reach = @reach(delegation, delegation.teams.keys())
  ranking = delegation.staff.ranking(@now)
  List.filled_by(ranking.size, rank => @staff_pass(ranking[rank], rank, strength, reach))
}

pub fn Situation.allowance(self, delegation: Delegation) -> Int {
  @strength(delegation.athletes).allowance
}

// One of `passes`, without the work of making the rest.
pub fn Situation.pass(self, delegation: Delegation, id: Str) -> Pass? {
  claim if result is some(pass) {
    pass.id == id
      and (@passes(delegation).athletes.has(pass) or @passes(delegation).staff.has(pass))
  }

  claim (result is not none)
    == (delegation.athletes.any(it => it.id == id) or delegation.staff.ids().has(id))

  if delegation.athletes.first_where(it => it.id == id) is some(athlete) {
    return @athlete_pass(delegation, athlete)
  }

  ranking = delegation.staff.ranking(@now)
  rank = try ranking.find_where(staffer => staffer.id == id)
  reach = @reach(delegation, delegation.teams.keys())
  @staff_pass(ranking[rank], rank, @strength(delegation.athletes), reach)
}

// Whether this new order for the staff would put anyone in a place with another standing. Shut
// places differ too, since a correction may open them again.
pub fn Situation.moves_passes(self, delegation: Delegation, order: [Staffer]) -> Bool {
  // If not, nobody crosses the allowance, as it is now or as it was before any team went out.
  claim result or every rank, staffer in order {
    any was, same in delegation.staff.ranking(@now) {
      same.id == staffer.id and @last_alike(delegation.athletes, was, rank)
    }
  }

  // So nobody gains or loses a door, now or later.
  claim result or every rank, staffer in order {
    any was, same in delegation.staff.ranking(@now) {
      same.id == staffer.id and every code: Text, time: Moment {
        @is_open_to_rank(delegation, was, code, time)
          == @is_open_to_rank(delegation, rank, code, time)
      }
    }
  }

  strength = @strength(delegation.athletes)
  proof strength_gives_places(self, strength, delegation.athletes)
  ranking = delegation.staff.ranking(@now)
  for rank, staffer in order {
    invariant every at in 0..rank {
      ranking.find_where(same => same.id == order[at].id) is some(place)
        and @last_alike(delegation.athletes, place, at)
    }

    was = ranking.find_where(same => same.id == staffer.id) else panic("a ranking adds nobody")
    if @staff_standing(was, strength) != @staff_standing(rank, strength) { return true }
  }

  false
}

fn Situation.athlete_pass(self, delegation: Delegation, athlete: Athlete) -> Pass {
  claim @has_athlete_doors(result, delegation, athlete)

  @issue(
    athlete.id,
    athlete.name,
    last_standing(athlete.teams, team => @progress.standing(team)),
    @reach(delegation, athlete.teams),
  )
}

fn Situation.staff_pass(
  self,
  staffer: Staffer,
  rank: Int,
  strength: Strength,
  reach: [Reach],
) -> Pass {
  @issue(staffer.id, staffer.name, @staff_standing(rank, strength), reach)
}

// The standing of whichever of these teams lasts longest.
fn last_standing(teams: [Text], standing: pure fn(Str) -> Standing) -> Standing? {
  claim (result is some(:competing)) == teams.any(team => standing(team) is :competing)
  claim if result is some(:out(since)) { teams.any(team => standing(team) == :out(since)) }

  claim every grace: Duration, time: Moment {
    lasts(result, grace, time) == any team in teams { lasts(standing(team), grace, time) }
  }

  var latest: Moment? = none
  for team in teams {
    :out(since) = standing(team) else return :competing
    latest = max(latest else since, since)
  }

  :out(try latest)
}

// How many of a delegation's athletes are competing, and when the others would have gone out if
// every result had been right in the first place, latest first.
data Strength { competing: Size, allowance: Headcount, exits: List<Moment>, tallies: List<Tally> }

fn Situation.strength(self, athletes: [Athlete]) -> Strength {
  claim result.competing == athletes.count(athlete => @is_competing(athlete))
  claim result.allowance == allowance(@scale, result.competing)
  claim is_latest_first(result.exits) and @are_tallies_of(result.tallies, athletes)
  claim every grace: Duration, time: Moment {
    result.with_grace(grace, time) == @count_due(athletes, grace, time)
  }

  var competing: Size = 0, exits = List<Moment>()
  for at, athlete in athletes {
    // Each athlete so far is counted as competing, or by their exit.
    invariant every grace: Duration, time: Moment {
      competing + exits.count(since => time < since + grace)
        == @count_due(athletes[..at], grace, time)
    }

    match last_standing(athlete.teams, team => @progress.due_standing(team)) {
      some(:competing) => competing += 1
      some(:out(since)) => exits.push(since)
      none => {}
    }
  }

  Strength {
    competing,
    allowance: allowance(@scale, competing),
    exits: exits.sorted().reversed(),
    tallies: @tallies(athletes),
  }
}

// A place on the staff list goes out with the athlete whose exit took the allowance below it, by
// the right results or as they really stood, whichever is later. It has no standing if even the
// whole delegation's allowance doesn't reach it. The top rank is 0.
fn Situation.staff_standing(self, rank: Int, strength: Strength) -> Standing? {
  claim if rank >= 0
      and strength.allowance == allowance(@scale, strength.competing)
      and is_latest_first(strength.exits) {
    every grace: Duration, time: Moment {
      lasts(result, grace, time) == @has_place(strength, rank, grace, time)
    }
  }

  // The nth latest exit is within its grace just while n exits are, so one lookup does for a count.
  prove every grace: Duration, time: Moment {
    if is_latest_first(strength.exits) {
      every at, since in strength.exits {
        (time < since + grace) == (strength.competing + at < strength.with_grace(grace, time))
      }
    }
  } by {
    latest_exits_last_longest(strength.exits, grace, time)
  }

  if rank < strength.allowance { return :competing }
  needed = try athletes_needed(@scale, rank)
  due = strength.exits.get(needed - strength.competing - 1)
  held = strength.tallies.filter(tally => needed <= tally.athletes).map(tally => tally.end).max()
  match (due, held) {
    (some(one), some(other)) => :out(max(one, other))
    else => :out(try (due else held))
  }
}

// A site that some teams use, with the standing of the one that lasts longest.
data Reach { site: Text, grace: Duration, standing: Standing }

fn Situation.reach(self, delegation: Delegation, teams: [Text]) -> List<Reach> {
  claim every place in result {
    @sites.get(place.site) is some(site) and place.grace == @grace.at(site.kind)
  }

  claim every code: Text, time: Moment {
    @is_open_to(delegation, teams, code, time) == any place in result {
      place.site == code and lasts(place.standing, place.grace, time)
    }
  }

  @sites.filter_map((code, site) => @reach_at(delegation, teams, code, site))
}

fn Situation.reach_at(
  self,
  delegation: Delegation,
  teams: [Text],
  code: Text,
  site: Site,
) -> Reach? {
  claim if result is some(place) { place.site == code and place.grace == @grace.at(site.kind) }
  claim every time: Moment {
    (result is some(place) and lasts(place.standing, place.grace, time)) == any team in teams {
      @is_site_of(delegation, team, code, site)
        and lasts(@progress.standing(team), @grace.at(site.kind), time)
    }
  }

  users = teams.filter(team => match site.kind {
    :venue => @progress.has_reached(team, code)
    :training_hall | :housing => delegation.teams.get(team) is some(entry) and entry.sites.has(code)
  })

  Reach {
    site: code,
    grace: @grace.at(site.kind),
    standing: try last_standing(users, team => @progress.standing(team)),
  }
}

fn Situation.issue(self, id: Str, name: Str, standing: Standing?, reach: [Reach]) -> Pass {
  claim every code: Text { result.opens(code) == result.promises(code, @now) }
  claim if every place in reach { place.grace <= @grace.longest() } {
    every code: Text, time: Moment {
      if time >= @now {
        result.promises(code, time) == any place in reach {
          place.site == code
            and lasts(place.standing, place.grace, time)
            and lasts(standing, place.grace, time)
        }
      }
    }
  }

  holder = standing else return Pass { id, name, status: :inactive, doors: [] }
  if holder is :out(since) and @now >= since + @grace.longest() {
    return Pass { id, name, status: :inactive, doors: [] }
  }

  status: Status = if holder is :competing { :active } else { :grace }
  Pass { id, name, status, doors: reach.filter_map(place => @door(holder, place)) }
}

// A door starts to close when its holder goes out, or the last team that uses it does.
fn Situation.door(self, holder: Standing, place: Reach) -> Door? {
  since = match (holder, place.standing) {
    (:competing, :competing) => return Door { site: place.site, until: none }
    (:out(at), :competing) | (:competing, :out(at)) => at
    (:out(one), :out(other)) => min(one, other)
  }

  until = since + place.grace
  if @now < until { Door { site: place.site, until } } else { none }
}

// The bracket as organizers draw it, before any result.
import json { Json }
import ./names { Code }

// Where a match gets a team from. A placement match is one that takes losers.
pub type Source = team(Code) | winner_of(Code) | loser_of(Code) | place(Place)

// Whoever finishes at this rank in a group, where the top one is 1.
pub data Place is Json { group: Code, rank: Int }

// One side of a match. With several sources it's still a choice, as for a lucky loser or a
// repechage. Organizers settle it by drawing the match again with just one.
pub type Side = List<Source> where 1 <= it.size <= max_sources, "must have 1 to 32 sources"

pub data Fixture is Json {
  code: Code,
  venue: Code,
  starts: Moment,
  home: Side,
  away: Side,
  group: Code? = none,
}

pub const max_sources = 32
pub const max_group_size = 32

pub type Flaw =
  | repeated_code
  | unknown_match
  | plays_itself
  | unnamed_in_group
  | group_too_large
  | unknown_place
  | late_for_group

// The match that has to be decided before this source has a team.
pub fn Source.feeder(self) -> Str? {
  match self {
    :team(_) | :place(_) => none
    :winner_of(code) | :loser_of(code) => code
  }
}

pub fn Source.as_place(self) -> Place? {
  if self is :place(place) { place } else { none }
}

pub fn Fixture.has_source(self, is_wanted: fn(Source) -> Bool) -> Bool {
  @home.any(is_wanted) or @away.any(is_wanted)
}

pub fn Fixture.takes(self, source: Source) -> Bool { @home.has(source) or @away.has(source) }

// The places in groups that the match takes or may choose.
pub fn Fixture.places(self) -> List<Place> {
  claim every place: Place { result.has(place) == @takes(:place(place)) }

  @home.filter_map(source => source.as_place()) + @away.filter_map(source => source.as_place())
}

// The home and away teams, if each side names one.
pub fn Fixture.named_teams(self) -> (Str, Str)? {
  if @home is [:team(home)] and @away is [:team(away)] { (home, away) } else { none }
}

// Returns the first flaw, with the position of its match. A match can only take teams from those
// that are listed before it, so a draw has no cycles.
pub fn first_flaw(fixtures: [Fixture]) -> (Int, Flaw)? {
  claim if result is none { is_in_order(fixtures) }

  if first_group_flaw(fixtures) is some(found) { return found }

  var earlier = Set<Text>()
  for at, fixture in fixtures {
    invariant every i in 0..at { earlier.has(fixtures[i].code) }
    invariant every i in 0..at {
      not fixtures[i].has_source(source => source.feeder() is some(code) and not earlier.has(code))
    }

    invariant is_in_order(fixtures[..at])

    if earlier.has(fixture.code) { return (at, :repeated_code) }
    if fixture.has_source(source => source.feeder() is some(code) and not earlier.has(code)) {
      return (at, :unknown_match)
    }

    if fixture.home.size == 1 and fixture.home == fixture.away { return (at, :plays_itself) }
    earlier.add(fixture.code)
  }

  none
}

fn first_group_flaw(fixtures: [Fixture]) -> (Int, Flaw)? {
  var members = Map<Text, Set<Text>>(), closed = Set<Text>()
  for at, fixture in fixtures {
    for place in fixture.places() {
      if not (members.get(place.group) is some(teams) and 1 <= place.rank <= teams.size) {
        return (at, :unknown_place)
      }

      closed.add(place.group)
    }

    group = fixture.group else continue
    (home, away) = fixture.named_teams() else return (at, :unnamed_in_group)
    if closed.has(group) { return (at, :late_for_group) }

    edit teams = members.get_or_insert(group, Set())
    teams.add(home)
    teams.add(away)
    if teams.size > max_group_size { return (at, :group_too_large) }
  }

  none
}

// Whether no two matches share a code, and none takes a team from itself or a later one.
pub spec fn is_in_order(fixtures: [Fixture]) -> Bool {
  every at, fixture in fixtures {
    every later in at..fixtures.size {
      code = fixtures[later].code
      (later == at or fixture.code != code)
        and not fixture.has_source(source => source.feeder() == code)
    }
  }
}

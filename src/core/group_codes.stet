// A draw that has exactly one group's matches under another code has the same group.
import ./draw { Fixture, Place, Side, Source }
import ./groups { Groups, has_groups }
import ./match_result { Match }
import ./names { Code }

pub type NewCodes = Map<Text, Code>  // by the code that the group had

// The groups in `was` that have another code in `matches`.
pub fn new_codes(stage: Groups, was: [Match], matches: [Match]) -> NewCodes {
  claim if not has_groups(was) { result.is_empty() }

  var codes: NewCodes = Map()
  if not has_groups(was) { return codes }

  drawn = by_lineup(stage, matches)
  for lineup, group in by_lineup(stage, was) {
    if drawn.get(lineup) is some(code) and code != group { codes[group] = code }
  }

  // A group that has ended, or ends with this draw, may lose its code to one of those. Its history
  // still dates its teams, so that moves to a spare code.
  var used = Set.of(stage.histories.keys() + drawn.values()), spare = 0
  for code in codes.values() {
    if not stage.histories.has(code) or codes.has(code) { continue }
    while used.has("{spare}") { spare += 1 }
    codes[code] = "{spare}"
    used.add("{spare}")
  }

  codes
}

// Each group's code, by its matches' codes and teams.
fn by_lineup(stage: Groups, matches: [Match]) -> Map<List<(Text, Text, Text)>, Text> {
  by_group = stage.games(matches).group_by(game => game.group)
  Map.of_pairs(by_group.map((group, games) => {
    (games.map(game => (game.code, game.first, game.second)).sorted(), group)
  }))
}

// Moves all that's saved for each group to its new code.
pub fn recode_groups(edit stage: Groups, codes: NewCodes) {
  stage = Groups {
    points: stage.points,
    kept_exits: stage.kept_exits,
    histories: rekeyed(stage.histories, codes),
    orders: rekeyed(stage.orders, codes),
    corrections: rekeyed(stage.corrections, codes),
  }
}

// The old draw, as if its groups had always had their new codes.
pub fn recoded_matches(was: [Match], codes: NewCodes) -> List<Match> {
  claim result.size == was.size
    and every at, game in result { differ_only_in_groups(game.fixture, was[at].fixture) }

  was.map(game => Match { ..game, fixture: recoded(game.fixture, codes) })
}

spec fn differ_only_in_groups(one: Fixture, other: Fixture) -> Bool {
  one.code == other.code and every source: Source {
    source is :place(_) or one.takes(source) == other.takes(source)
  }
}

fn recoded(fixture: Fixture, codes: NewCodes) -> Fixture {
  Fixture {
    ..fixture,
    home: recoded_side(fixture.home, codes),
    away: recoded_side(fixture.away, codes),
    group: fixture.group.map(group => codes.get(group) else group),
  }
}

fn recoded_side(side: Side, codes: NewCodes) -> Side {
  side.map(source => if source is :place(place) and codes.get(place.group) is some(group) {
    Source.place(Place { ..place, group })
  } else {
    source
  })
}

fn rekeyed<T: Copy>(by_group: Map<Text, T>, codes: NewCodes) -> Map<Text, T> {
  Map.of_pairs(by_group.map((group, item) => (Text(codes.get(group) else group), item)))
}

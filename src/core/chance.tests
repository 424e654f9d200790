// Random championships. They're small, so that their parts often overlap.
import random { Rng }
import ./bracket { Bracket }
import ./delegation { Athlete, Team }
import ./draw { Fixture, Side, Source }
import ./model { Party }
import ./names { Code }
import ./progress { seated }
import ./samples { fixture, place }
import ./scale { Scale, Step }
import ./staff_list { Staffer }

pub const teams: List<Code> = ["nor1", "nor2", "nor3", "den1", "den2", "fra"]
pub const venues: List<Code> = ["hall", "annex", "arena"]
pub const training_halls: List<Text> = ["gym", "pool"]
pub const housing: List<Text> = ["village", "hotel"]

pub fn one_of<T: Copy>(edit rng: Rng, choices: [T]) -> T { choices[rng.below(choices.size)] }

// A step may be several athletes wide, and add several staff or none.
pub fn random_scale(edit rng: Rng) -> Scale {
  var steps = List<Step>(), athletes = 0, staff = 0
  for _ in 0..=rng.below(3) {
    athletes += 1 + rng.below(3)
    staff += rng.below(4)
    steps.push(Step { athletes, staff })
  }

  steps
}

pub fn random_staffer(edit rng: Rng, id: Str) -> Staffer {
  Staffer { id, name: id, transferable: rng.below(4) > 0 }
}

pub fn random_party(edit rng: Rng, codes: [Code]) -> Party {
  var party = Party { teams: Map(), athletes: [], staff: [] }
  for code in codes {
    sites = (training_halls + housing).filter(_ => rng.below(2) == 0)
    party.teams[code] = Team { name: code, sites }
  }

  for n in 0..rng.below(8) {
    own: List<Text> = List.filled_by(1 + rng.below(2), _ => one_of(edit rng, codes))
    party.athletes.push(Athlete { id: "a{n}", name: "a{n}", teams: own })
  }

  for n in 0..rng.below(8) { party.staff.push(random_staffer(edit rng, "s{n}")) }
  party
}

fn random_source(edit rng: Rng, earlier: Int) -> Source {
  if earlier == 0 or rng.below(2) == 0 { return :team(one_of(edit rng, teams)) }
  code: Code = "m{rng.below(earlier)}"
  if rng.below(2) == 0 { :winner_of(code) } else { :loser_of(code) }
}

fn random_side(edit rng: Rng, earlier: Int) -> Side {
  first = random_source(edit rng, earlier)
  if rng.below(5) == 0 { [first, random_source(edit rng, earlier)] } else { [first] }
}

// Matches needn't start in the order that they're listed, and may start together.
fn random_fixture(edit rng: Rng, at: Int) -> Fixture {
  (home, away) = (random_side(edit rng, at), random_side(edit rng, at))
  fixture("m{at}", one_of(edit rng, venues), rng.below(6) * 30, home, away)
}

pub fn random_draw(edit rng: Rng) -> List<Fixture> {
  size = 1 + rng.below(6)
  var draw = List<Fixture>()
  while draw.size < size {
    game = random_fixture(edit rng, draw.size)
    if game.home != game.away { draw.push(game) }
  }

  draw
}

// Adds, cancels or replaces a match, or settles a choice. The new draw may have to be refused.
pub fn changed_draw(edit rng: Rng, take draw: List<Fixture>) -> List<Fixture> {
  at = rng.below(draw.size)
  match rng.below(6) {
    0 if draw.size < 7 => draw.push(random_fixture(edit rng, draw.size))
    1 if draw.size > 1 => draw.truncate(draw.size - 1)
    2 => draw[at] = random_fixture(edit rng, at)
    3 => draw[at].home = [:team(one_of(edit rng, teams))]
    else => if edit draw.first_where(game => game.home.size + game.away.size > 2) is some(game) {
      game.home = [one_of(edit rng, game.home)]
      game.away = [one_of(edit rng, game.away)]
    }
  }

  draw
}

pub fn with_random_sides(edit rng: Rng, take draw: List<Fixture>) -> List<Fixture> {
  for edit game in draw {
    if rng.below(2) == 0 { swap(edit game.home, edit game.away) }
  }

  draw
}

// A winner and a loser for the match at this position, if its teams are known.
pub fn pick_result(edit rng: Rng, cup: Bracket, at: Size) -> (Text, Text)? {
  (game, decided) = (cup.matches[at].fixture, cup.decided())
  (home, away) = (try seated(game.home, decided), try seated(game.away, decided))
  if home == away { return none }
  if rng.below(2) == 0 { (home, away) } else { (away, home) }
}

pub const groups: List<Code> = ["g", "h"]

// The groups share a team.
fn random_game(edit rng: Rng, code: Code) -> Fixture {
  is_main = rng.below(5) > 0
  var pool = copy if is_main { teams[1..5] } else { teams[4..] }
  rng.shuffle(edit pool)
  game =
    fixture(code, one_of(edit rng, venues), rng.below(6) * 30, [:team(pool[0])], [:team(pool[1])])
  Fixture { ..game, group: if is_main { groups[0] } else { groups[1] } }
}

// Mostly a place near the top of one of these matches' groups.
fn source_after(edit rng: Rng, earlier: [Fixture]) -> Source {
  feeder = one_of(edit rng, earlier)
  match (rng.below(8), feeder.group) {
    (0 | 1, _) => :team(one_of(edit rng, [teams[0], teams[0], teams[1]]))
    (3..=7, some(group)) => {
      sides = earlier.filter(it => it.group == group).flat_map(it => it.home + it.away)
      size = Set.of(sides).size
      place(1 + min(rng.below(size), rng.below(size)), group)
    }
    else => if rng.below(2) == 0 { :winner_of(feeder.code) } else { :loser_of(feeder.code) }
  }
}

fn match_after(edit rng: Rng, earlier: [Fixture], code: Code) -> Fixture {
  var sides = List<Side>()
  for _ in 0..2 {
    sides.push(
      List.filled_by(if rng.below(6) == 0 { 2 } else { 1 }, _ => source_after(edit rng, earlier))
    )
  }

  fixture(code, one_of(edit rng, venues), rng.below(6) * 30, sides[0], sides[1])
}

pub fn random_group_draw(edit rng: Rng) -> List<Fixture> {
  var draw = List.filled_by(2 + rng.below(4), at => random_game(edit rng, "m{at}"))
  size = draw.size + 1 + rng.below(2)
  while draw.size < size {
    game = match_after(edit rng, draw, "m{draw.size}")
    if game.home != game.away { draw.push(game) }
  }

  draw
}

// Adds, cancels, replaces or regroups a match, or settles a choice. It may have to be refused.
pub fn changed_group_draw(edit rng: Rng, take draw: List<Fixture>) -> List<Fixture> {
  at = rng.below(draw.size)
  code: Code = "n{rng.below(1 << 40)}"
  match rng.below(7) {
    0 if draw.size < 8 => draw.insert(0, random_game(edit rng, code))
    1 if draw.size < 8 => draw.push(match_after(edit rng, draw, code))
    2 | 3 if draw.size > 2 => _ = draw.remove(at)
    4 if at > 0 => draw[at] = match_after(edit rng, draw[..at], draw[at].code)
    5 => draw[at].group = groups.get(rng.below(3))
    else => if edit draw.first_where(game => game.home.size + game.away.size > 2) is some(game) {
      game.home = [one_of(edit rng, game.home)]
      game.away = [one_of(edit rng, game.away)]
    }
  }

  draw
}

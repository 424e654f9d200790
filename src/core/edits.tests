// Plays each random tournament twice, with edits that should be harmless and without, and compares
// the two after every step. This knows nothing of how the times are worked out.
import random { Rng }
import ./bracket { Bracket }
import ./chance {
  changed_draw, changed_group_draw, groups, one_of, random_draw, random_group_draw, teams, venues,
  with_random_sides,
}
import ./draw { Fixture, Source }
import ./names { Code }
import ./nations { Nation, random_nation }
import ./progress { Standing }
import ./samples { drawn, with_codes }
import ./twins { Change, Twins, random_order, random_result }

// A Change calls each group and team by its name. A twin may have its own code for that.
type Codes = Map<Text, Code>

fn coded(name: Code, codes: Codes) -> Code { codes.get(name) else name }

fn Change.with_codes(self, codes: Codes) -> Change {
  match self {
    :result(at, winner, loser, is_tie) =>
      :result(at, coded(winner, codes), coded(loser, codes), is_tie)
    :withdrawal(_) => self
    :order(group, order) => :order(coded(group, codes), order.map(team => Text(coded(team, codes))))
    :no_order(group) => :no_order(coded(group, codes))
    :draw(draw) => :draw(with_codes(draw, codes))
  }
}

// Each team's standing and venues, each staff place's standing, and each group's order.
data Access { teams: List<(Standing, List<Bool>)>, places: List<Standing>, orders: List<Moment?> }

fn access(cup: Bracket, codes: Codes, nation: Nation, now: Moment) -> Access {
  reached = cup.progress()
  var own = copy nation
  for edit athlete in own.delegation.athletes {
    athlete.teams = athlete.teams.map(team => Text(coded(team, codes)))
  }

  Access {
    teams: teams
      .map(team => coded(team, codes))
      .map(team => (reached.standing(team), venues.map(venue => reached.has_reached(team, venue)))),
    places: own.places(cup, now),
    orders: groups.map(group => cup.groups.orders.get(coded(group, codes))?.at),
  }
}

// The real twin gets the edits. `draw` is the one that both have, by name.
data Trial {
  twins: Twins,
  clean_codes: Codes = Map(),
  real_codes: Codes = Map(),
  draw: List<Fixture>,
  nation: Nation,
  has_groups: Bool,
}

fn random_trial(edit rng: Rng, has_groups: Bool) -> Trial {
  draw = if has_groups { random_group_draw(edit rng) } else { random_draw(edit rng) }
  Trial { twins: Twins(drawn(draw)), draw, nation: random_nation(edit rng), has_groups }
}

fn Trial.random_change(self, edit rng: Rng) -> Change? {
  cup = @twins.clean
  (at, group) = (rng.below(cup.matches.size), one_of(edit rng, groups))
  by_code: Codes = Map.of_pairs(@clean_codes.map((name, code) => (Text(code), Code(name))))
  match rng.below(20) {
    0..=2 if @has_groups => :draw(changed_group_draw(edit rng, @draw))
    0..=2 => :draw(changed_draw(edit rng, @draw))
    3 => :withdrawal(at)
    4 => :no_order(group)
    5..=9 => random_order(edit rng, cup, group)?.with_codes(by_code)
    else => random_result(edit rng, cup, at, may_tie: @has_groups)?.with_codes(by_code)
  }
}

// Makes each twin's change, an hour after the last. Returns false if they're refused.
fn Trial.make(edit self, clean: Change?, real: Change) -> Bool {
  @twins.now += 1h
  answer = @twins.make_each(clean?.with_codes(@clean_codes), real.with_codes(@real_codes))
  expect answer is :made | :refused_by_both
  if answer is :made and clean is some(:draw(draw)) { @draw = draw }
  answer is :made
}

fn Trial.expect_same_access(self) {
  Twins { clean, real, now } = @twins
  expect access(real, @real_codes, @nation, now) == access(clean, @clean_codes, @nation, now)
}

// Makes random changes in both. `redraw` makes each draw, and also some that change nothing, which
// the clean twin doesn't get.
fn Trial.play(edit self, edit rng: Rng, redraw: fn(edit Trial, edit Rng, Change?, List<Fixture>)) {
  for _ in 0..80 {
    if rng.below(5) == 0 {
      redraw(edit self, edit rng, none, @draw)
    } else if @random_change(edit rng) is some(change) {
      if change is :draw(draw) {
        redraw(edit self, edit rng, change, draw)
      } else {
        _ = @make(change, change)
      }
    }

    @expect_same_access()
  }
}

fn Trial.swap_sides(edit self, edit rng: Rng, clean: Change?, draw: List<Fixture>) {
  _ = @make(clean, :draw(with_random_sides(edit rng, draw)))
}

test "which side is home never changes anyone's access" (seed: u64) {
  var rng = random.new(seed)
  var trial = random_trial(edit rng, has_groups: rng.below(4) > 0)
  trial.play(edit rng, (both, dice, clean, draw) => both.swap_sides(edit dice, clean, draw))
}

fn lineup(draw: [Fixture], group: Str) -> Map<Text, Set<Source>> {
  games = draw.filter(game => game.group == group)
  Map.of(games, game => (game.code, Set.of(game.home + game.away)))
}

// If the draw leaves a group's matches alone, that group exchanges codes with another. That may be
// one that the draw leaves alone too, begins or ends, or that it doesn't have.
fn Trial.change_codes(edit self, edit rng: Rng, clean: Change?, draw: List<Fixture>) {
  (one, other) = (one_of(edit rng, groups), one_of(edit rng, groups + ["k", "0"]))
  (before, after) = (lineup(@draw, other), lineup(draw, other))
  codes = copy @real_codes
  if not lineup(draw, one).is_empty()
      and lineup(@draw, one) == lineup(draw, one)
      and (before == after or before.is_empty() or after.is_empty()) {
    (@real_codes[one], @real_codes[other]) = (coded(other, codes), coded(one, codes))
  }

  if not @make(clean, :draw(with_random_sides(edit rng, draw))) { @real_codes = codes }
}

test "a group's code never changes anyone's access, whatever else its draw changes" (seed: u64) {
  var rng = random.new(seed)
  var trial = random_trial(edit rng, has_groups: true)
  trial.play(edit rng, (both, dice, clean, draw) => both.change_codes(edit dice, clean, draw))
}

fn Trial.make_both(edit self, change: Change) { _ = @make(change, change) }

fn names(game: Fixture, team: Code) -> Bool { game.takes(:team(team)) }

// Tries to take the team out of the draw. Its matches may leave their group first, with their
// results, and are then canceled or given to a substitute.
fn Trial.leave_out(edit self, edit rng: Rng, team: Code) {
  if rng.below(2) == 0 {
    @make_both(:draw(@draw.map(it => if names(it, team) {
      Fixture { ..it, group: none }
    } else {
      it
    })))
  }

  for at, game in copy @draw {
    if names(game, team) { @make_both(:withdrawal(at)) }
  }

  if rng.below(2) == 0 {
    @make_both(:draw(@draw.filter(game => not names(game, team))))
  }

  @make_both(:draw(with_codes(@draw, Map.of_pairs([(Text(team), "substitute")]))))
}

// Makes random changes in both, and now and then leaves a team out. `replace_team` then enters
// another by that name, which may be drawn just as the old one was.
fn Trial.play_with_new_teams(edit self, edit rng: Rng, replace_team: fn(edit Trial, Code, Code)) {
  for round in 0..4 {
    for _ in 0..25 {
      if @random_change(edit rng) is some(change) { @make_both(change) }
      @expect_same_access()
    }

    (team, draw) = (one_of(edit rng, teams), copy @draw)
    @leave_out(edit rng, team)
    if not @draw.any(game => names(game, team)) { replace_team(edit self, team, "{team}-{round}") }
    @expect_same_access()
    if @draw.size < 2 or rng.below(3) > 0 { @make_both(:draw(draw)) }
  }
}

// Only the real twin deletes it.
fn Trial.delete(edit self, team: Code) {
  @twins.real.free_team_code(coded(team, @real_codes), "{@twins.now}")
}

test "deleting a team changes nobody else's access, then or later" (seed: u64) {
  var rng = random.new(seed)
  for _ in 0..5 {
    var trial = random_trial(edit rng, has_groups: rng.below(4) > 0)
    trial.play_with_new_teams(edit rng, (both, team, new_code) => {
      both.delete(team)
      both.real_codes[team] = new_code
      both.clean_codes[team] = new_code
    })
  }
}

test "a new team fares the same with a deleted team's code as with a code of its own" (seed: u64) {
  var rng = random.new(seed)
  for _ in 0..5 {
    var trial = random_trial(edit rng, has_groups: rng.below(4) > 0)
    trial.play_with_new_teams(edit rng, (both, team, new_code) => {
      both.delete(team)
      both.clean_codes[team] = new_code
    })
  }
}

// Plays each random tournament twice, with edits that should be harmless and without, and compares
// the two after every step. This knows nothing of how the times are worked out.
import random { Rng }
import ./bracket { Bracket }
import ./chance {
  changed_draw, changed_group_draw, groups, one_of, pick_result, random_draw, random_group_draw,
  teams, venues, with_random_sides,
}
import ./draw { Fixture, Source }
import ./names { Code }
import ./nations { Nation, random_nation }
import ./progress { Standing }
import ./samples { drawn, hour, with_codes }

type Change =
  | result(at: Size, winner: Text, loser: Text, is_tie: Bool)
  | withdrawal(at: Size)
  | order(group: Code, List<Text>)
  | no_order(group: Code)
  | draw(List<Fixture>)

// One of the twins, which may have its own code for a group or team that a Change names. A team's
// is that name with a dash and a number.
data Twin { cup: Bracket, codes: Map<Text, Code> = Map() }

fn Twin.code(self, code: Code) -> Code { @codes.get(code) else code }

fn name_of(team: Str) -> Text { team.cut('-').0 }

// Returns false if the change is refused.
fn Twin.make(edit self, change: Change, now: Moment) -> Bool {
  match change {
    :result(at, winner, loser, is_tie) => @cup.record(
      at,
      @code(winner),
      @code(loser),
      now,
      is_tie,
    ) catch _ {
      return false
    }
    :withdrawal(at) => @cup.withdraw(at)
    :order(group, order) => @cup.give_order(
      @code(group),
      order.map(team => Text(@code(team))),
      now,
    ) catch _ {
      return false
    }
    :no_order(group) => @cup.withdraw_order(@code(group))
    :draw(draw) => @cup = @cup.redrawn(with_codes(draw, @codes), now) catch _ { return false }
  }

  true
}

// Each team's standing and venues, each staff place's standing, and each group's order.
data Access { teams: List<(Standing, List<Bool>)>, places: List<Standing>, orders: List<Moment?> }

fn Twin.access(self, nation: Nation, now: Moment) -> Access {
  reached = @cup.progress()
  var own = copy nation
  for edit athlete in own.delegation.athletes {
    athlete.teams = athlete.teams.map(team => Text(@code(team)))
  }

  Access {
    teams: teams
      .map(team => @code(team))
      .map(team => (reached.standing(team), venues.map(venue => reached.has_reached(team, venue)))),
    places: own.places(@cup, now),
    orders: groups.map(group => @cup.groups.orders.get(@code(group))?.at),
  }
}

data Twins {
  plain: Twin,
  edited: Twin,
  draw: List<Fixture>,
  nation: Nation,
  has_groups: Bool,
  now: Moment = hour(0),
}

fn random_twins(edit rng: Rng, has_groups: Bool) -> Twins {
  draw = if has_groups { random_group_draw(edit rng) } else { random_draw(edit rng) }
  start = Twin { cup: drawn(draw) }
  Twins { plain: start, edited: start, draw, nation: random_nation(edit rng), has_groups }
}

fn Twins.random_change(self, edit rng: Rng) -> Change? {
  (at, group) = (rng.below(@plain.cup.matches.size), one_of(edit rng, groups))
  match rng.below(20) {
    0..=2 if @has_groups => :draw(changed_group_draw(edit rng, @draw))
    0..=2 => :draw(changed_draw(edit rng, @draw))
    3 => :withdrawal(at)
    4 => :no_order(group)
    5..=9 => {
      var rows = (try @plain.cup.table(group)).ranked()
      rng.shuffle(edit rows)
      :order(group, rows.sorted_by(row => -row.points).map(row => name_of(row.team)))
    }
    else => {
      (winner, loser) = try pick_result(edit rng, @plain.cup, at)
      :result(at, name_of(winner), name_of(loser), @has_groups and rng.below(3) == 0)
    }
  }
}

// Makes each twin's change, an hour after the last. Returns false if they're refused.
fn Twins.make(edit self, plain: Change?, edited: Change) -> Bool {
  @now += 1h
  is_accepted = if plain is some(change) { @plain.make(change, @now) } else { true }
  expect @edited.make(edited, @now) == is_accepted
  if is_accepted and plain is some(:draw(draw)) { @draw = draw }
  is_accepted
}

fn Twins.expect_same_access(self) {
  expect @edited.access(@nation, @now) == @plain.access(@nation, @now)
}

// Makes random changes in both. `redraw` makes each draw, and also some that change nothing, which
// the plain twin doesn't get.
fn Twins.play(edit self, edit rng: Rng, redraw: fn(edit Twins, edit Rng, Change?, List<Fixture>)) {
  for _ in 0..80 {
    if rng.below(5) == 0 {
      redraw(edit self, edit rng, none, @draw)
    } else if @random_change(edit rng) is some(change) {
      if change is :draw(draw) {
        redraw(edit self, edit rng, change, draw)
      } else {
        _ = @make(change, change)
      }
    }

    @expect_same_access()
  }
}

fn Twins.swap_sides(edit self, edit rng: Rng, plain: Change?, draw: List<Fixture>) {
  _ = @make(plain, :draw(with_random_sides(edit rng, draw)))
}

test "which side is home never changes anyone's access" (seed: u64) {
  var rng = random.new(seed)
  var twins = random_twins(edit rng, has_groups: rng.below(4) > 0)
  twins.play(edit rng, (both, dice, plain, draw) => both.swap_sides(edit dice, plain, draw))
}

fn lineup(draw: [Fixture], group: Str) -> Map<Text, Set<Source>> {
  games = draw.filter(game => game.group == group)
  Map.of(games, game => (game.code, Set.of(game.home + game.away)))
}

// If the draw leaves a group's matches alone, that group exchanges codes with another. That may be
// one that the draw leaves alone too, begins or ends, or that it doesn't have.
fn Twins.change_codes(edit self, edit rng: Rng, plain: Change?, draw: List<Fixture>) {
  (one, other) = (one_of(edit rng, groups), one_of(edit rng, groups + ["k", "0"]))
  (before, after) = (lineup(@draw, other), lineup(draw, other))
  codes = copy @edited.codes
  if not lineup(draw, one).is_empty()
      and lineup(@draw, one) == lineup(draw, one)
      and (before == after or before.is_empty() or after.is_empty()) {
    (@edited.codes[one], @edited.codes[other]) = (@edited.code(other), @edited.code(one))
  }

  if not @make(plain, :draw(with_random_sides(edit rng, draw))) { @edited.codes = codes }
}

test "a group's code never changes anyone's access, whatever else its draw changes" (seed: u64) {
  var rng = random.new(seed)
  var twins = random_twins(edit rng, has_groups: true)
  twins.play(edit rng, (both, dice, plain, draw) => both.change_codes(edit dice, plain, draw))
}

fn Twins.make_both(edit self, change: Change) { _ = @make(change, change) }

fn names(game: Fixture, team: Code) -> Bool { game.takes(:team(team)) }

// Tries to take the team out of the draw. Its matches may leave their group first, with their
// results, and are then canceled or given to a substitute.
fn Twins.leave_out(edit self, edit rng: Rng, team: Code) {
  if rng.below(2) == 0 {
    @make_both(:draw(@draw.map(it => if names(it, team) {
      Fixture { ..it, group: none }
    } else {
      it
    })))
  }

  for at, game in copy @draw {
    if names(game, team) { @make_both(:withdrawal(at)) }
  }

  if rng.below(2) == 0 {
    @make_both(:draw(@draw.filter(game => not names(game, team))))
  }

  @make_both(:draw(with_codes(@draw, Map.of_pairs([(Text(team), "substitute")]))))
}

// Makes random changes in both, and now and then leaves a team out. `replace_team` then enters
// another by that name, which may be drawn just as the old one was.
fn Twins.play_with_new_teams(edit self, edit rng: Rng, replace_team: fn(edit Twins, Code, Code)) {
  for round in 0..4 {
    for _ in 0..25 {
      if @random_change(edit rng) is some(change) { @make_both(change) }
      @expect_same_access()
    }

    (team, draw) = (one_of(edit rng, teams), copy @draw)
    @leave_out(edit rng, team)
    if not @draw.any(game => names(game, team)) { replace_team(edit self, team, "{team}-{round}") }
    @expect_same_access()
    if @draw.size < 2 or rng.below(3) > 0 { @make_both(:draw(draw)) }
  }
}

fn Twin.delete(edit self, team: Code, now: Moment) { @cup.free_team_code(@code(team), "{now}") }

test "deleting a team changes nobody else's access, then or later" (seed: u64) {
  var rng = random.new(seed)
  for _ in 0..5 {
    var twins = random_twins(edit rng, has_groups: rng.below(4) > 0)
    twins.play_with_new_teams(edit rng, (both, team, new_code) => {
      both.edited.delete(team, both.now)
      both.edited.codes[team] = new_code
      both.plain.codes[team] = new_code
    })
  }
}

test "a new team fares the same with a deleted team's code as with a code of its own" (seed: u64) {
  var rng = random.new(seed)
  for _ in 0..5 {
    var twins = random_twins(edit rng, has_groups: rng.below(4) > 0)
    twins.play_with_new_teams(edit rng, (both, team, new_code) => {
      both.edited.delete(team, both.now)
      both.plain.codes[team] = new_code
    })
  }
}

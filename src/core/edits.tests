// Plays each random tournament twice, with edits that should be harmless and without, and compares
// the two after every step. This knows nothing of how the times are worked out.
import random { Rng }
import ./bracket { Bracket }
import ./chance {
  changed_draw, changed_group_draw, groups, one_of, pick_result, random_draw, random_group_draw,
  teams, venues, with_random_sides,
}
import ./draw { Fixture }
import ./progress { Standing }
import ./samples { drawn, hour }
import ./staff_grace { Nation, random_nation }

type Change =
  | result(at: Size, winner: Text, loser: Text, is_tie: Bool)
  | withdrawal(at: Size)
  | order(group: Text, List<Text>)
  | no_order(group: Text)
  | draw(List<Fixture>)

// Returns false if the change is refused.
fn make(edit cup: Bracket, change: Change, now: Moment) -> Bool {
  match change {
    :result(at, winner, loser, is_tie) => cup.record(at, winner, loser, now, is_tie) catch _ {
      return false
    }
    :withdrawal(at) => cup.withdraw(at)
    :order(group, order) => cup.give_order(group, order, now) catch _ { return false }
    :no_order(group) => cup.withdraw_order(group)
    :draw(draw) => cup = cup.redrawn(draw, now) catch _ { return false }
  }

  true
}

data Twins { plain: Bracket, edited: Bracket, nation: Nation, has_groups: Bool, now: Moment }

fn random_twins(edit rng: Rng) -> Twins {
  has_groups = rng.below(4) > 0
  start = drawn(if has_groups { random_group_draw(edit rng) } else { random_draw(edit rng) })
  Twins { plain: start, edited: start, nation: random_nation(edit rng), has_groups, now: hour(0) }
}

fn Twins.random_change(self, edit rng: Rng) -> Change? {
  (at, group) = (rng.below(@plain.matches.size), one_of(edit rng, groups))
  match rng.below(20) {
    0..=2 if @has_groups => :draw(changed_group_draw(edit rng, @plain.fixtures()))
    0..=2 => :draw(changed_draw(edit rng, @plain.fixtures()))
    3 => :withdrawal(at)
    4 => :no_order(group)
    5..=9 => {
      var rows = (try @plain.table(group)).ranked()
      rng.shuffle(edit rows)
      :order(group, rows.sorted_by(row => -row.points).map(row => row.team))
    }
    else => {
      (winner, loser) = try pick_result(edit rng, @plain, at)
      :result(at, winner, loser, @has_groups and rng.below(3) == 0)
    }
  }
}

// Each team's standing and venues, and each staff place's standing.
data Access { teams: List<(Standing, List<Bool>)>, places: List<Standing> }

fn Twins.access(self, cup: Bracket) -> Access {
  reached = cup.progress()
  Access {
    teams: teams.map(
      team => (reached.standing(team), venues.map(venue => reached.has_reached(team, venue)))
    ),
    places: @nation.places(cup, @now),
  }
}

// Makes the change in each, an hour after the last.
fn Twins.make_both(edit self, plain: Change?, edited: Change) {
  @now += 1h
  is_accepted = if plain is some(change) { make(edit @plain, change, @now) } else { true }
  expect make(edit @edited, edited, @now) == is_accepted
  expect @access(@edited) == @access(@plain)
}

test "which side is home never changes anyone's access" (seed: u64) {
  var rng = random.new(seed)
  var twins = random_twins(edit rng)
  for _ in 0..60 {
    match twins.random_change(edit rng) {
      some(:draw(draw)) => twins.make_both(:draw(draw), :draw(with_random_sides(edit rng, draw)))
      some(change) => twins.make_both(change, change)
      none => {}
    }

    if rng.below(4) == 0 {
      twins.make_both(none, :draw(with_random_sides(edit rng, twins.edited.fixtures())))
    }
  }
}

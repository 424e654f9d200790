// When grace begins in random tournaments with groups. These compare how things stood before and
// after a change, or with a mistake and without, and know nothing of how the times are worked out.
import random { Rng }
import ./bracket { Bracket }
import ./chance { changed_group_draw, random_group_draw, teams }
import ./draw { Fixture }
import ./nations { Nation, after_correction, random_nation }
import ./progress { Standing }
import ./samples { drawn, hour }
import ./twins { Change, Mistake, Twins, random_order, random_result }

fn Bracket.random_change(self, edit rng: Rng) -> Change? {
  match rng.below(6) {
    0 => :draw(changed_group_draw(edit rng, @fixtures()))
    1 => random_order(edit rng, self, "g")
    else => {
      at = rng.below(@matches.size)
      random_result(edit rng, self, at, may_tie: true)
    }
  }
}

// Whether the change would repeat or replace a result, or an order that counts.
fn Bracket.has_had(self, change: Change) -> Bool {
  match change {
    :result(at, _, _, _) => @matches[at].result is not none
    :order(_, _) => @table("g")?.is_ordered == true
    :withdrawal(_) | :no_order(_) | :draw(_) => false
  }
}

// Whether a suspended result of the team's counts again in `next`.
fn Bracket.revives(self, next: Bracket, team: Str) -> Bool {
  @matches.any(game => {
    (game.result?.winner == team or game.result?.loser == team)
      and not @decided().has(game.fixture.code)
      and next.decided().get(game.fixture.code) == game.result
  })
}

test "grace counts from what put a team out, and no change starts it for anyone who was out" (
  seed: u64,
) {
  var rng = random.new(seed)
  nation = random_nation(edit rng)
  var cup = drawn(random_group_draw(edit rng))
  for step in 1..50 {
    now = hour(step)
    if rng.below(6) == 0 { cup.withdraw(rng.below(cup.matches.size)) }
    change = cup.random_change(edit rng) else continue
    next = change.made_in(cup, now) else continue
    (before, after) = (cup.progress(), next.progress())
    for team in teams {
      exit = after.exit(team) else continue
      match (before.exit(team), cup.has_had(change)) {
        (some(had), false) => expect exit == had or (exit < now and cup.revives(next, team))
        (some(_), true) => expect exit < now
        (none, false) => expect exit == now or cup.revives(next, team)
        (none, true) => {}  // The next test has these.
      }
    }

    // For staff, a team that a draw brings back counts as if it hadn't left.
    places = nation.places(cup, now)
    for rank, place in nation.places(next, now) {
      expect places[rank] is :competing or place != :out(now) or change is :draw(_)
    }

    cup = next
  }
}

// Enters first results and orders, and changes the draw, so long as that can be done in both.
fn Twins.play(edit self, edit rng: Rng, steps: Int) {
  for _ in 0..steps {
    @now += 1h
    change = @real.random_change(edit rng) else continue
    if @real.has_had(change) or @clean.has_had(change) { continue }
    if change is :order(_, _) and @real.groups.orders.has("g") { continue }
    if change is :draw(draw) and @redraws_played(draw) { continue }

    // An order that was given for the mistaken points stops counting with them.
    if change is :order(_, _) and @real.table("g")?.ranked() != @clean.table("g")?.ranked() {
      continue
    }

    _ = @make(change)
  }

  @now += 1h
}

// Each team's standing, and then each staff place's.
fn standings(cup: Bracket, nation: Nation, now: Moment) -> List<Standing> {
  reached = cup.progress()
  teams.map(team => reached.standing(team)) + nation.places(cup, now)
}

fn try_mistake(edit rng: Rng, mistake: Mistake, is_order: Bool) {
  nation = random_nation(edit rng)
  var twins = Twins(drawn(random_group_draw(edit rng)))
  twins.play(edit rng, if is_order { 25 } else { rng.below(12) })

  at = rng.below(twins.real.matches.size)
  game = copy twins.real.matches[at].fixture
  picks = [0, 1].map(_ => if is_order {
    random_order(edit rng, twins.real, "g")
  } else {
    random_result(edit rng, twins.real, at, may_tie: true)
  })

  [some(right), some(wrong)] = picks else return
  if game.group != "g" or twins.real.has_had(right) { return }
  if is_order and twins.real.groups.orders.has("g") { return }

  rightly = right.made_in(twins.real, twins.now) else return
  if wrong.made_in(rightly, twins.now) == rightly { return }
  if mistake is not :entered_early { twins.clean = rightly }
  if mistake is :changed_later {
    twins.real = rightly
    twins.play(edit rng, rng.below(8))
    if is_order and not twins.real.has_had(wrong) { return }
  }

  twins.real = wrong.moved(twins.real, game).made_in(twins.real, twins.now) else return
  twins.play(edit rng, rng.below(12))
  twins.expect_mended(mistake, right.moved(twins.real, game), game, nation)
}

// A new draw may have listed the match elsewhere.
fn Change.moved(self, cup: Bracket, game: Fixture) -> Change {
  :result(_, winner, loser, is_tie) = self else return self
  :result(cup.position(game.code) else panic("a played match stays drawn"), winner, loser, is_tie)
}

fn Twins.expect_mended(self, mistake: Mistake, right: Change, game: Fixture, nation: Nation) {
  if not @real.has_had(right) { return }  // A new draw has ended the order.

  var mended = copy @real
  match (mistake, right) {
    (:entered_early, :result(at, _, _, _)) => mended.withdraw(at)
    (:entered_early, _) => mended.withdraw_order("g")
    else => mended = right.made_in(mended, @now) else panic("a correction is never refused")
  }

  (before, due) = (standings(@real, nation, @now), standings(@clean, nation, @now))
  for at, standing in standings(mended, nation, @now) {
    if mistake is :entered_wrongly and mended.leads_on(game) {
      expect standing == after_correction(before[at], due[at], @now)
    } else {
      expect standing == due[at]
    }
  }

  (reached, clean) = (mended.progress(), @clean.progress())
  for team in teams {
    expect chance.venues.all(it => reached.has_reached(team, it) == clean.has_reached(team, it))
  }
}

test "once a group's result or order is put right, everyone has the time that they had or were due" (
  seed: u64,
) {
  var rng = random.new(seed)
  for _ in 0..4 {
    for mistake in Mistake.all {
      for is_order in [false, true] { try_mistake(edit rng, mistake, is_order) }
    }
  }
}

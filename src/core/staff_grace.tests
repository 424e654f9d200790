// What corrections do to the time from which each staff place's grace counts. These read the times
// from the passes, and know nothing of how they're worked out.
import random { Rng }
import ./bracket { Bracket }
import ./chance { pick_result, random_draw }
import ./nations { Nation, after_correction, random_nation }
import ./samples { drawn, hour }
import ./twins { Twins }

// Enters a first result, in the real bracket and if it fits in the clean one, or changes the draw.
fn Twins.play(edit self, edit rng: Rng, spared: Size?) {
  @now += 10h
  (at, now) = (rng.below(@real.matches.size), @now)
  if rng.below(5) == 0 {
    @change_draw(edit rng)
  } else if at != spared and not @real.decided().has(@real.matches[at].fixture.code) {
    (winner, loser) = pick_result(edit rng, @real, at) else return
    if @clean.decided().has(@clean.matches[at].fixture.code) { return }
    @real.record(at, winner, loser, now)
    @clean.record(at, winner, loser, now) catch _ {}
  }
}

// Enters a result the wrong way round, plays on, and corrects it.
fn Twins.try_wrong_entry(edit self, edit rng: Rng, nation: Nation, at: Size) {
  (winner, loser) = pick_result(edit rng, @real, at) else return
  @clean.record(at, winner, loser, @now)
  @real.record(at, loser, winner, @now)
  for _ in 0..rng.below(8) { @play(edit rng, at) }

  @now += 10h
  before = nation.places(@real, @now)
  @real.record(at, winner, loser, @now)
  right = nation.places(@clean, @now)
  expect nation.places(@real, @now)
    == if @real.leads_on(@real.matches[at].fixture) {
      List.filled_by(right.size, rank => after_correction(before[rank], right[rank], @now))
    } else {
      right
    }
}

// Reverses a right result, and later puts it back.
fn Twins.try_wrong_change(edit self, edit rng: Rng, nation: Nation, at: Size) {
  right = @real.decided().get(@real.matches[at].fixture.code) else return
  @real.record(at, right.loser, right.winner, @now)
  @now += 10h * (1 + rng.below(3))
  @real.record(at, right.winner, right.loser, @now)
  expect nation.places(@real, @now) == nation.places(@clean, @now)
}

test "one mistake after another, staff get just the grace that they had or should have had" (
  seed: u64,
) {
  var rng = random.new(seed)
  for _ in 0..4 {
    nation = random_nation(edit rng)
    var twins = Twins(drawn(random_draw(edit rng)))
    for _ in 0..10 {
      twins = Twins { clean: twins.real, real: twins.real, now: twins.now + 10h }
      at = rng.below(twins.real.matches.size)
      if twins.real.matches[at].result is none {
        twins.try_wrong_entry(edit rng, nation, at)
      } else {
        twins.try_wrong_change(edit rng, nation, at)
      }
    }
  }
}

// The bracket, if each result that counts had been entered at the time that `first` has for it.
fn all_right(cup: Bracket, first: Map<Moment, Moment>) -> Bracket {
  var right = copy cup
  for at, game in cup.matches {
    played = cup.decided().get(game.fixture.code) else continue
    right.withdraw(at)
    right.record(at, played.winner, played.loser, first[played.at])
  }

  right
}

test "however mistakes overlap, staff who were out get no new grace, and lose none that was due" (
  seed: u64,
) {
  var rng = random.new(seed)
  nation = random_nation(edit rng)
  var cup = drawn(random_draw(edit rng))
  var first = Map<Moment, Moment>()  // for a result's time, when its match was first entered
  var corrected = Map<Size, (Text, Moment)>()  // the winner that was last replaced, and when
  for step in 1..60 {
    (at, now) = (rng.below(cup.matches.size), hour(step))
    (winner, loser) = pick_result(edit rng, cup, at) else continue
    (before, was) = (nation.places(cup, now), cup.decided().get(cup.matches[at].fixture.code))
    cup.record(at, winner, loser, now)
    first[now] = first.get(was?.at else now) else now
    if was?.winner != loser { continue }

    // Putting a result back may go back to deadlines from before the mistake.
    mistaken = if corrected.get(at) is some((team, time)) and team == winner {
      time
    } else {
      hour(0)
    }

    corrected[at] = (loser, now)
    right = nation.places(all_right(cup, first), now)
    for rank, place in nation.places(cup, now) {
      expect (place is :competing) == (right[rank] is :competing)
      (:out(since), :out(due)) = (place, right[rank]) else continue
      expect due <= since
      if before[rank] is :out(had) { expect since <= max(due, max(had, mistaken)) }
    }
  }
}

// Runs each tournament twice, with a mistaken result and without, and compares the two once it has
// been put right. Unlike the model, this knows nothing of how a correction is worked out.
import random { Rng }
import ./bracket { Bracket }
import ./chance { changed_draw, pick_result, random_draw, teams, venues }
import ./progress { Progress, Standing }
import ./samples { drawn, hour }

// If another result is reversed meanwhile, its teams keep the exits that they really have then,
// which the mistake may have changed. `reversals` has how they stood, by the time and the winner.
data Twins {
  clean: Bracket,
  mended: Bracket,
  now: Moment,
  reversals: Map<(Moment, Text), Progress> = Map(),
}

// Makes one random change in both, unless either refuses it or it's to the result at `spared`.
fn Twins.step(edit self, edit rng: Rng, spared: Size?) {
  @now += 20h
  (at, now) = (rng.below(@clean.matches.size), @now)
  var clean = copy @clean, mended = copy @mended
  if rng.below(3) == 0 {
    draw = changed_draw(edit rng, clean.fixtures())

    // Drawing a played match again starts grace periods of its own, as NOTES.md says.
    if mended.matches.any(game => game.result is not none and not draw.has(game.fixture)) { return }
    clean = clean.redrawn(draw, now) catch _ { return }
    mended = mended.redrawn(draw, now)
  } else if at == spared {
    return
  } else if rng.below(8) == 0 {
    clean.withdraw(at)
    mended.withdraw(at)
  } else {
    (winner, loser) = pick_result(edit rng, clean, at) else return
    clean.record(at, winner, loser, now)
    mended.record(at, winner, loser, now) catch _ { return }
    if @clean.matches[at].result is some(was) and was.winner == loser and was.loser == winner {
      @reversals[(now, winner)] = @mended.progress()
    }
  }

  self = Twins { ..self, clean, mended }
}

// The team's standing without the mistake, if each of its reversals is dated from the exit that it
// really had then, or from the reversal if it was still in.
fn Twins.expected(self, team: Str) -> Standing {
  var cup = copy @clean
  for code, played in @clean.decided().results {
    real = @reversals.get((played.at, played.winner)) else continue
    at = cup.position(code) else panic("a result that counts has a match")
    cup.withdraw(at)
    cup.record(at, played.winner, played.loser, real.exit(team) else played.at)
  }

  cup.progress().standing(team)
}

type Mistake = entered_backward | reversed_later | entered_unplayed

fn try_mistake(edit rng: Rng, mistake: Mistake) {
  start = drawn(random_draw(edit rng))
  var twins = Twins { clean: start, mended: start, now: hour(0) }
  for _ in 0..rng.below(10) { twins.step(edit rng, none) }
  twins.reversals.clear()  // No mistake has touched these.

  (at, played) = (rng.below(twins.clean.matches.size), twins.now)
  (winner, loser) = pick_result(edit rng, twins.clean, at) else return
  twins.clean.withdraw(at)
  twins.mended.withdraw(at)
  if mistake is not :entered_unplayed { twins.clean.record(at, winner, loser, played) }
  if mistake is :reversed_later {
    twins.mended.record(at, winner, loser, played)
    for _ in 0..=rng.below(6) { twins.step(edit rng, at) }
  }

  twins.mended.record(at, loser, winner, twins.now) catch _ { return }
  for _ in 0..rng.below(10) { twins.step(edit rng, at) }

  (mistaken, corrected) = (twins.mended.progress(), twins.now + 1h)
  if mistake is :entered_unplayed {
    twins.mended.withdraw(at)
  } else if twins.clean.decided().has(twins.clean.matches[at].fixture.code) {
    twins.mended.record(at, winner, loser, corrected)
  }

  (clean, mended) = (twins.clean.progress(), twins.mended.progress())
  for team in teams {
    expect venues.all(venue => mended.has_reached(team, venue) == clean.has_reached(team, venue))
    expected = twins.expected(team)
    if mended.standing(team) == expected { continue }

    // All else that may differ is that a team's grace begins when it first hears that it's out.
    heard = mistaken.exit(team) else corrected
    expect mistake is :entered_backward and (team == winner or team == loser)
    expect expected is :out(since) and since < heard and mended.standing(team) == :out(heard)
  }
}

test "a mistake leaves no trace, whatever was entered or settled before it was found" (seed: u64) {
  var rng = random.new(seed)
  for _ in 0..10 {
    for mistake in Mistake.all { try_mistake(edit rng, mistake) }
  }
}

test "however many mistakes overlap, a reversal starts no grace for a team that was out" (
  seed: u64,
) {
  var rng = random.new(seed)
  start = drawn(random_draw(edit rng))
  var twins = Twins { clean: start, mended: start, now: hour(0) }
  for _ in 0..20 {
    twins.step(edit rng, none)
    (before, corrected) = (twins.clean.progress(), twins.now + 1h)
    for at, game in twins.clean.matches {
      wrong = before.decided.get(game.fixture.code) else continue
      var cup = copy twins.clean
      cup.record(at, wrong.loser, wrong.winner, corrected)
      after = cup.progress()
      for team in teams {
        expect before.standing(team) is :competing or after.standing(team) != :out(corrected)
      }
    }
  }
}

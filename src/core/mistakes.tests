// Runs each tournament twice, with a mistaken result and without, and compares the two once it has
// been put right. Unlike the model, this knows nothing of how a correction is worked out.
import random { Rng }
import ./bracket { Bracket }
import ./chance { pick_result, random_draw, teams, venues }
import ./progress { Progress, Standing }
import ./samples { drawn }
import ./twins { Mistake, Twins }

// If another result is corrected meanwhile, its teams keep the exits that they really have then,
// which the mistake may have changed. This has how they stood, by the time and the new winner.
type Corrections = Map<(Moment, Text), Progress>

// Makes one random change in both, unless either refuses it or it's to the result at `spared`.
fn Twins.step(edit self, edit rng: Rng, spared: Size?, edit corrections: Corrections) {
  @now += 20h
  at = rng.below(@clean.matches.size)
  if rng.below(3) == 0 { return @change_draw(edit rng) }
  if at == spared { return }
  if rng.below(8) == 0 {
    expect @make(:withdrawal(at)) is :made
    return
  }

  (winner, loser) = pick_result(edit rng, @clean, at) else return
  was = copy @clean.matches[at].result
  stood = if was?.winner == loser and was?.loser == winner { some(@real.progress()) } else { none }
  answer = @make(:result(at, winner, loser, false))
  expect answer is :made | :refused_by_real
  if answer is :made and stood is some(real) { corrections[(@now, winner)] = real }
}

// The team's standing without the mistake, if each of its corrections is dated from the exit that
// it really had then, or from the correction if it was still in.
fn Twins.expected(self, team: Str, corrections: Corrections) -> Standing {
  var cup = copy @clean
  for code, played in @clean.decided().results {
    real = corrections.get((played.at, played.winner)) else continue
    at = cup.position(code) else panic("a result that counts has a match")
    cup.withdraw(at)
    cup.record(at, played.winner, played.loser, real.exit(team) else played.at)
  }

  cup.progress().standing(team)
}

fn try_mistake(edit rng: Rng, mistake: Mistake) {
  var twins = Twins(drawn(random_draw(edit rng))), corrections: Corrections = Map()
  for _ in 0..rng.below(10) { twins.step(edit rng, none, edit corrections) }
  corrections.clear()  // No mistake has touched these.

  (at, played) = (rng.below(twins.clean.matches.size), twins.now)
  (winner, loser) = pick_result(edit rng, twins.clean, at) else return
  twins.clean.withdraw(at)
  twins.real.withdraw(at)
  if mistake is not :entered_early { twins.clean.record(at, winner, loser, played) }
  if mistake is :changed_later {
    twins.real.record(at, winner, loser, played)
    for _ in 0..=rng.below(6) { twins.step(edit rng, at, edit corrections) }
  }

  twins.real.record(at, loser, winner, twins.now) catch _ { return }
  for _ in 0..rng.below(10) { twins.step(edit rng, at, edit corrections) }

  (mistaken, corrected) = (twins.real.progress(), twins.now + 1h)
  if mistake is :entered_early {
    twins.real.withdraw(at)
  } else if twins.clean.decided().has(twins.clean.matches[at].fixture.code) {
    twins.real.record(at, winner, loser, corrected)
  }

  (clean, mended) = (twins.clean.progress(), twins.real.progress())
  for team in teams {
    expect venues.all(venue => mended.has_reached(team, venue) == clean.has_reached(team, venue))
    expected = twins.expected(team, corrections)
    if mended.standing(team) == expected { continue }

    // All else that may differ is that a team's grace begins when it first hears that it's out.
    heard = mistaken.exit(team) else corrected
    expect mistake is :entered_wrongly and (team == winner or team == loser)
    expect expected is :out(since) and since < heard and mended.standing(team) == :out(heard)
  }
}

test "a mistake leaves no trace, whatever was entered or settled before it was found" (seed: u64) {
  var rng = random.new(seed)
  for _ in 0..10 {
    for mistake in Mistake.all { try_mistake(edit rng, mistake) }
  }
}

test "however many mistakes overlap, a correction starts no grace for a team that was out" (
  seed: u64,
) {
  var rng = random.new(seed)
  var twins = Twins(drawn(random_draw(edit rng))), corrections: Corrections = Map()
  for _ in 0..20 {
    twins.step(edit rng, none, edit corrections)
    (before, corrected) = (twins.clean.progress(), twins.now + 1h)
    for at, game in twins.clean.matches {
      wrong = before.decided.get(game.fixture.code) else continue
      var cup = copy twins.clean
      cup.record(at, wrong.loser, wrong.winner, corrected)
      after = cup.progress()
      for team in teams {
        expect before.standing(team) is :competing or after.standing(team) != :out(corrected)
      }
    }
  }
}

// Plays teams' next matches on a copy of the bracket.
import ./bracket { Bracket }
import ./draw { Fixture }
import ./match_result { Match, Result }
import ./names { Code }
import ./progress { Decided, seated }

pub type Ending = win | loss | tie
pub data Guess { team: Text, ending: Ending }

// `at` is when the last of `matches` is played.
pub data Outlook { bracket: Bracket, matches: List<Text>, at: Moment }

pub type PreviewRefusal = no_next_match | contradiction

// Each result is entered as its match starts, or now if that has passed. `stand_in` is a code that
// no team or match has, for an opponent who isn't known yet.
pub fn play(real: Bracket, guesses: [Guess], stand_in: Code, now: Moment) -> Outlook {
  // It's as of the start of the last of those matches, or now if that's later.
  claim if succeeds {
    now <= result.at and every guess in guesses {
      next_match(real.matches, real.decided(), guess.team) is some(at)
        and real.matches[at].fixture.starts <= result.at
    }
  }

  claim if succeeds {
    result.at == now or any guess in guesses {
      next_match(real.matches, real.decided(), guess.team) is some(at)
        and real.matches[at].fixture.starts == result.at
    }
  }

  decided = real.decided()
  var planned = List<(Size, Guess)>()
  for done, guess in guesses {
    invariant planned.size == done
    invariant every i in 0..done {
      next_match(real.matches, decided, guesses[i].team) == planned[i].0
    }

    at = next_match(real.matches, decided, guess.team) else fail PreviewRefusal.no_next_match
    planned.push((at, guess))
  }

  // In the bracket's order, since one guess may decide the opponent in another.
  var outlook = Outlook { bracket: real, matches: [], at: now }
  plans = planned.sorted_by(plan => plan.0)
  for done, (at, guess) in plans {
    invariant every i in 0..done { real.matches[plans[i].0].fixture.starts <= outlook.at }

    fixture = real.matches[at].fixture
    played = max(now, fixture.starts)
    enter(edit outlook.bracket, at, guess, stand_in, played)
    _ = outlook.matches.push_unique(fixture.code)
    outlook.at = max(outlook.at, played)
  }

  outlook
}

// The position of the earliest undecided match that the team is sure to play.
fn next_match(matches: [Match], decided: Decided, team: Str) -> Size? {
  claim if result is some(at) {
    at < matches.size and awaits(matches[at].fixture, decided, team)
  }

  claim every game in matches {
    if awaits(game.fixture, decided, team) {
      result is some(at) and matches[at].fixture.starts <= game.fixture.starts
    }
  }

  var earliest: Size? = none
  for at, game in matches {
    Fixture { code, starts, home, away, .. } = game.fixture
    if decided.has(code) or (seated(home, decided) != team and seated(away, decided) != team) {
      continue
    }

    if not (earliest is some(other) and matches[other].fixture.starts <= starts) { earliest = at }
  }

  earliest
}

spec fn awaits(fixture: Fixture, decided: Decided, team: Str) -> Bool {
  not decided.has(fixture.code)
    and (seated(fixture.home, decided) == team or seated(fixture.away, decided) == team)
}

fn enter(edit cup: Bracket, at: Size, guess: Guess, stand_in: Code, played: Moment) {
  decided = cup.decided()
  fixture = cup.matches[at].fixture
  if decided.get(fixture.code) is some(guessed) {
    ending: Ending = if guessed.is_tie {
      :tie
    } else if guessed.winner == guess.team {
      :win
    } else {
      :loss
    }

    if ending != guess.ending { fail PreviewRefusal.contradiction }
    return
  }

  is_home = seated(fixture.home, decided) == guess.team
  known = if is_home { seated(fixture.away, decided) } else { seated(fixture.home, decided) }
  opponent: Text = known else stand_in
  if known is none { cup.seat_stand_in(at, stand_in, guess.team) }

  (winner, loser) = if guess.ending is :loss {
    (opponent, guess.team)
  } else {
    (guess.team, opponent)
  }

  cup.record(at, winner, loser, played, is_tie: guess.ending is :tie) catch _ {
    // It can't be a tie, or the draw has the team playing itself.
    fail PreviewRefusal.contradiction
  }
}

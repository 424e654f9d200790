// Plays random tournaments, and compares the passes with a slow, plain reading of the spec.
import random
import ./bracket { Bracket }
import ./draw { Fixture, Side, Source }
import ./names { Code }
import ./preview { Guess }
import ./progress { Match }
import ./samples { drawn, fixture, hour, situation, union }

const teams: List<Code> = ["nor", "den", "fra", "swe"]

const grace_by_site: List<(Text, Int)> = [
  ("hall", 4),
  ("annex", 4),
  ("arena", 4),
  ("gym", 24),
  ("village", 48),
]

// The model reads only the draw and the results as they were entered.
data Model { games: List<Match>, now: Moment }

fn Model.is_played(self, game: Match) -> Bool {
  entered = game.result else return false
  players = @sure(game.fixture.home) + @sure(game.fixture.away)
  players.has(entered.winner) and players.has(entered.loser)
}

fn Model.game(self, code: Str) -> Match {
  @games.first_where(game => game.fixture.code == code) else panic("the draw is valid")
}

// The teams that a source gives. If it `looks_ahead`, that's in any future.
fn Model.gives(self, source: Source, looks_ahead: Bool) -> List<Text> {
  feeder = match source {
    :team(team) => return [team]
    :winner_of(code) | :loser_of(code) => @game(code)
  }

  if @is_played(feeder) and feeder.result is some(entered) {
    return [if source is :winner_of(_) { entered.winner } else { entered.loser }]
  }

  if looks_ahead { @possible(feeder) } else { [] }
}

fn Model.sure(self, side: [Source]) -> List<Text> {
  if side.size == 1 { @gives(side[0], false) } else { [] }
}

fn Model.possible(self, game: Match) -> List<Text> {
  game.fixture.home.flat_map(source => @gives(source, true))
    + game.fixture.away.flat_map(source => @gives(source, true))
}

// Whether the team is in, or went out less than this many hours ago.
fn Model.lingers(self, team: Str, hours: Int) -> Bool {
  if @games.any(game => not @is_played(game) and @possible(game).has(team)) { return true }
  results = @games.filter(game => @is_played(game)).filter_map(game => game.result)
  own = results.filter(entered => entered.winner == team or entered.loser == team)
  own.is_empty() or own.any(entered => @now < entered.at + 1h * hours)
}

fn Model.is_open_to(self, team: Str, site: Str, hours: Int) -> Bool {
  plays_there = @games.any(game => {
    game.fixture.venue == site and (@sure(game.fixture.home) + @sure(game.fixture.away)).has(team)
  })

  (plays_there or site == "gym" or site == "village") and @lingers(team, hours)
}

fn expect_agreement(cup: Bracket, at: Int) {
  (model, entry, real) = (Model { games: cup.matches, now: hour(at) }, union(), situation(cup, at))
  all = real.passes(entry)
  for pass in all.athletes + all.staff { expect real.pass(entry, pass.id) == pass }
  for (site, hours) in grace_by_site {
    welcome = entry.teams.keys().filter(team => model.is_open_to(team, site, hours))
    for i, athlete in entry.athletes {
      expect all.athletes[i].opens(site) == athlete.teams.any(team => welcome.has(team))
    }

    // The sample scale is one to one.
    allowed = entry.athletes.count(athlete => athlete.teams.any(team => model.lingers(team, hours)))
    for rank, pass in all.staff {
      expect pass.opens(site) == (rank < allowed and not welcome.is_empty())
    }
  }
}

fn random_source(edit rng: random.Rng, earlier: Int) -> Source {
  if earlier == 0 or rng.below(2) == 0 { return :team(teams[rng.below(teams.size)]) }
  code: Code = "m{rng.below(earlier)}"
  if rng.below(2) == 0 { :winner_of(code) } else { :loser_of(code) }
}

fn random_side(edit rng: random.Rng, earlier: Int) -> Side {
  first = random_source(edit rng, earlier)
  if rng.below(10) == 0 { [first, random_source(edit rng, earlier)] } else { [first] }
}

fn random_draw(edit rng: random.Rng) -> Bracket {
  venues: List<Code> = ["hall", "annex", "arena"]
  var fixtures = List<Fixture>()
  for at in 0..=rng.below(5) {
    (home, away) = (random_side(edit rng, at), random_side(edit rng, at))
    if home == away { break }
    fixtures.push(fixture("m{at}", venues[rng.below(3)], 0, home, away))
  }

  drawn(fixtures)
}

// Previews the team's next match, and compares that with entering the result.
fn expect_true_preview(cup: Bracket, guess: Guess, now: Int) {
  // A random draw may have the team playing itself.
  outlook = preview.play(cup, [guess], "x", hour(now)) catch :contradiction { return }
  at = cup.position(outlook.matches[0]) else panic("the match is real")
  for opponent in teams {
    var real = copy cup
    (winner, loser) = if guess.wins { (guess.team, opponent) } else { (opponent, guess.team) }
    real.record(at, winner, loser, hour(now)) catch _ { continue }
    expect outlook.bracket.matches == real.matches
  }
}

test "passes agree with the model through results, corrections and withdrawals" (seed: u64) {
  var rng = random.new(seed), now = 0
  var cup = random_draw(edit rng)
  for _ in 0..cup.matches.size * 4 {
    at = rng.below(cup.matches.size)
    model = Model { games: cup.matches, now: hour(now) }
    var players =
      model.sure(cup.matches[at].fixture.home) + model.sure(cup.matches[at].fixture.away)
    rng.shuffle(edit players)
    if rng.below(8) == 0 {
      cup.withdraw(at)
    } else if players is [winner, loser] and winner != loser {
      if not model.is_played(cup.matches[at]) {
        expect_true_preview(cup, Guess { team: winner, wins: rng.below(2) == 0 }, now)
      }

      cup.record(at, winner, loser, hour(now))
    }

    now += rng.below(6) * 4
    expect_agreement(cup, now)
  }
}

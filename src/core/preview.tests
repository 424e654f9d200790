import ./samples { drawn, fixture, hour, in_group, knockout, place, round_robin }

fn wins(team: Str) -> Guess { Guess { team, ending: :win } }
fn loses(team: Str) -> Guess { Guess { team, ending: :loss } }
fn ties(team: Str) -> Guess { Guess { team, ending: :tie } }

test "a guess is about the match that starts first, wherever it's listed" {
  group = drawn([
    fixture("late", "hall", 30, [:team("nor")], [:team("den")]),
    fixture("early", "hall", 20, [:team("fra")], [:team("nor")]),
  ])
  outlook = play(group, [loses("nor")], "x", hour(0))
  expect outlook.matches == ["early"] and outlook.at == hour(20)
  expect play(group, [loses("nor")], "x", hour(25)).at == hour(25)
}

test "a match can be previewed before its opponent is known, and the candidates stay in" {
  cup = drawn([fixture("playoff", "hall", 20, [:team("den"), :team("fra")], [:team("nor")])])
  after = play(cup, [loses("nor")], "x", hour(0)).bracket.progress()
  expect after.standing("nor") == :out(hour(20)) and after.contenders.has("fra")
}

test "one guess can decide another's opponent" {
  var cup = drawn(knockout())
  cup.record(0, "nor", "den", hour(11))
  outlook = play(cup, [wins("nor"), wins("fra")], "x", hour(11))
  expect outlook.bracket.matches[2].result == Result { winner: "nor", loser: "fra", at: hour(40) }
}

test "guesses have to be possible" {
  cup = drawn(knockout())
  expect play(cup, [wins("nor"), loses("den")], "x", hour(0)).matches == ["semi1"]
  expect play(cup, [wins("nor"), wins("den")], "x", hour(0)) fails :contradiction
  expect play(cup, [wins("nor"), loses("nor")], "x", hour(0)) fails :contradiction
  expect play(cup, [wins("isl")], "x", hour(0)) fails :no_next_match
}

test "a preview of several matches is as of the one that starts last, wherever it's listed" {
  late = fixture("late", "hall", 30, [:team("nor")], [:team("den")])
  early = fixture("early", "hall", 20, [:team("fra")], [:team("swe")])
  outlook =
    play(drawn(each([late, early], [early, late])), [loses("nor"), loses("fra")], "x", hour(0))
  expect outlook.at == hour(30)

  after = outlook.bracket.progress()
  expect after.standing("nor") == :out(hour(30)) and after.standing("fra") == :out(hour(20))
}

test "a team isn't kept in as a candidate to be its own opponent" {
  semis = knockout()[..2]
  lucky =
    fixture("lucky", "hall", 30, [:loser_of("semi1")], [:loser_of("semi1"), :loser_of("semi2")])
  var cup = drawn(semis + [lucky])
  cup.record(0, "den", "nor", hour(11))
  after = play(cup, [loses("nor")], "x", hour(11)).bracket.progress()
  expect after.standing("nor") == :out(hour(30))
}

test "a team isn't kept in as a candidate for its opponent's place, though the others are" {
  var cup = drawn([
    in_group("g1", 10, "nor", "den"),
    fixture("final", "arena", 30, [:team("nor")], [place(1)]),
  ])
  cup.record(0, "nor", "den", hour(10), is_tie: true)
  after = play(cup, [loses("nor")], "x", hour(11)).bracket.progress()
  expect after.standing("nor") == :out(hour(30)) and after.standing("den") == :competing
}

test "a tie has to be in a group, and for both teams" {
  cup = drawn(round_robin())
  expect play(cup, [ties("n"), ties("x")], "guest", hour(0)).matches == ["g1"]
  for other in [wins("x"), loses("x")] {
    expect play(
      cup,
      each([ties("n"), other], [other, ties("n")]),
      "guest",
      hour(0),
    ) fails :contradiction
  }

  expect play(drawn(knockout()), [ties("nor")], "guest", hour(0)) fails :contradiction
}

import ./samples { fixture, hour, knockout, with_bronze }

// Each result is a match, its winner and its loser, and is entered as the match starts.
fn after(fixtures: [Fixture], results: [(Str, Str, Str)]) -> Progress {
  matches = fixtures.map(drawn => {
    entered = results.first_where(((code, _, _)) => code == drawn.code)
    Match {
      fixture: drawn,
      result: entered.map(((_, winner, loser)) => Result { winner, loser, at: drawn.starts }),
    }
  })

  Progress(matches, Map(), Groups {})
}

test "the winner reaches the next venue, and the loser is out" {
  expect not after(knockout(), []).has_reached("nor", "arena")

  progress = after(knockout(), [("semi1", "nor", "den")])
  expect progress.standing("nor") == :competing and progress.has_reached("nor", "arena")
  expect progress.standing("den") == :out(hour(10)) and not progress.has_reached("den", "arena")
}

test "a loser stays in until its placement match is played" {
  expect after(with_bronze(), [("semi1", "nor", "den")]).standing("den") == :competing

  played = after(with_bronze(), [
    ("semi1", "nor", "den"),
    ("semi2", "fra", "swe"),
    ("bronze", "den", "swe"),
  ])
  expect played.standing("den") == :out(hour(36))
}

test "a loser who may yet be chosen stays in, but doesn't get the venue" {
  lucky = fixture("lucky", "dome", 30, [:team("isl")], [:loser_of("semi1"), :loser_of("semi2")])
  progress = after(knockout() + [lucky], [("semi1", "nor", "den")])
  expect progress.standing("den") == :competing and not progress.has_reached("den", "dome")
}

test "a result doesn't count if one of its teams isn't in the match" {
  progress =
    after(knockout(), [("semi1", "den", "nor"), ("semi2", "fra", "swe"), ("final", "nor", "fra")])
  expect not progress.decided.has("final") and progress.standing("fra") == :competing
}

test "a team that hasn't been drawn isn't out" {
  expect after(knockout(), []).standing("isl") == :competing
}

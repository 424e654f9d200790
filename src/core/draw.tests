import ./samples { fixture, in_group, knockout, round_robin, with_bronze }

expect first_flaw([]) is none
expect first_flaw(with_bronze()) is none
expect first_flaw(knockout() + knockout()) == (3, :repeated_code)
expect first_flaw(knockout().reversed()) == (0, :unknown_match)

expect first_flaw([fixture("a", "hall", 0, [:team("nor")], [:loser_of("a")])])
  == (0, :unknown_match)

expect first_flaw([fixture("a", "hall", 0, [:team("nor")], [:team("nor")])]) == (0, :plays_itself)

test "each side of a group match is one named team" {
  away: Side = each([:winner_of("g1")], [:team("y"), :team("z")])
  expect first_flaw(round_robin() + [Fixture { ..in_group("g7", 0, "x", "y"), away }])
    == (6, :unnamed_in_group)
}

test "a group has at most 32 teams" {
  chain = List.filled_by(32, i => in_group("g{i}", 0, "t{i}", "t{i + 1}"))
  expect first_flaw(chain[..31]) is none and first_flaw(chain) == (31, :group_too_large)
}

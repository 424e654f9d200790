import ./samples { fixture, knockout, with_bronze }

expect first_flaw([]) is none
expect first_flaw(with_bronze()) is none
expect first_flaw(knockout() + knockout()) == (3, :repeated_code)
expect first_flaw(knockout().reversed()) == (0, :unknown_match)

expect first_flaw([fixture("a", "hall", 0, [:team("nor")], [:loser_of("a")])])
  == (0, :unknown_match)

expect first_flaw([fixture("a", "hall", 0, [:team("nor")], [:team("nor")])]) == (0, :plays_itself)

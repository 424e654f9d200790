// Small tournaments that several modules' tests share.
import ./draw { Fixture, Side }
import ./names { Code }

pub fn hour(n: Int) -> Moment { Moment.epoch() + 1h * n }

pub fn fixture(code: Code, venue: Code, starts: Int, home: Side, away: Side) -> Fixture {
  Fixture { code, venue, starts: hour(starts), home, away }
}

// Two semifinals and a final.
pub fn knockout() -> List<Fixture> {
  [
    fixture("semi1", "hall", 10, [:team("nor")], [:team("den")]),
    fixture("semi2", "annex", 12, [:team("fra")], [:team("swe")]),
    fixture("final", "arena", 40, [:winner_of("semi1")], [:winner_of("semi2")]),
  ]
}

pub fn with_bronze() -> List<Fixture> {
  knockout() + [fixture("bronze", "annex", 36, [:loser_of("semi1")], [:loser_of("semi2")])]
}

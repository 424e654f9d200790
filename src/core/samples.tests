// Small tournaments that several modules' tests share.
import ./bracket { Bracket }
import ./draw { Fixture, Side }
import ./names { Code }

// Counts from 09:00 UTC on 2027-03-01, when a scene starts.
pub fn hour(n: Int) -> Moment { Moment.from_seconds(1_803_891_600) + 1h * n }

pub fn fixture(code: Code, venue: Code, starts: Int, home: Side, away: Side) -> Fixture {
  Fixture { code, venue, starts: hour(starts), home, away }
}

// Two semifinals and a final.
pub fn knockout() -> List<Fixture> {
  [
    fixture("semi1", "hall", 10, [:team("nor")], [:team("den")]),
    fixture("semi2", "annex", 12, [:team("fra")], [:team("swe")]),
    fixture("final", "arena", 40, [:winner_of("semi1")], [:winner_of("semi2")]),
  ]
}

pub fn with_bronze() -> List<Fixture> {
  knockout() + [fixture("bronze", "annex", 36, [:loser_of("semi1")], [:loser_of("semi2")])]
}

pub fn drawn(fixtures: [Fixture]) -> Bracket { Bracket().redrawn(fixtures, hour(0)) }

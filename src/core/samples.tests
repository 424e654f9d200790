// Small tournaments that several modules' tests share.
import ./bracket { Bracket }
import ./draw { Fixture, Place, Side, Source }
import ./names { Code }
import ./delegation { Athlete, Delegation, Team }
import ./passes { Situation }
import ./scale { Step }
import ./site { GraceHours, Site }
import ./staff_list { StaffList, Staffer }

// Counts from 09:00 UTC on 2027-03-01, when a scene starts.
pub fn hour(n: Int) -> Moment { Moment.from_seconds(1_803_891_600) + 1h * n }

pub fn fixture(code: Code, venue: Code, starts: Int, home: Side, away: Side) -> Fixture {
  Fixture { code, venue, starts: hour(starts), home, away }
}

// Two semifinals and a final.
pub fn knockout() -> List<Fixture> {
  [
    fixture("semi1", "hall", 10, [:team("nor")], [:team("den")]),
    fixture("semi2", "annex", 12, [:team("fra")], [:team("swe")]),
    fixture("final", "arena", 40, [:winner_of("semi1")], [:winner_of("semi2")]),
  ]
}

pub fn with_bronze() -> List<Fixture> {
  knockout() + [fixture("bronze", "annex", 36, [:loser_of("semi1")], [:loser_of("semi2")])]
}

// "a" has two ways to go on: by beating "b", and by beating "c" to meet "d" in the final.
pub fn two_ways() -> List<Fixture> {
  [
    fixture("heat", "hall", 0, [:team("a")], [:team("b")]),
    fixture("next", "hall", 900, [:winner_of("heat")], [:team("den")]),
    fixture("semi", "hall", 10, [:team("a")], [:team("c")]),
    fixture("final", "hall", 20, [:winner_of("semi")], [:team("d")]),
  ]
}

pub fn in_group(code: Code, starts: Int, home: Code, away: Code) -> Fixture {
  Fixture { ..fixture(code, "hall", starts, [:team(home)], [:team(away)]), group: "g" }
}

pub fn round_robin() -> List<Fixture> {
  [
    in_group("g1", 10, "x", "n"),
    in_group("g2", 20, "y", "z"),
    in_group("g3", 30, "n", "y"),
    in_group("g4", 40, "x", "z"),
    in_group("g5", 50, "n", "z"),
    in_group("g6", 60, "x", "y"),
  ]
}

pub fn place(rank: Int, group: Code = "g") -> Source { :place(Place { group, rank }) }

pub fn with_final() -> List<Fixture> {
  round_robin() + [fixture("final", "arena", 900, [place(1)], [place(2)])]
}

// The same draw, with another code for each group or team that's listed.
pub fn with_codes(take draw: List<Fixture>, codes: Map<Text, Code>) -> List<Fixture> {
  for edit game in draw {
    game.group = game.group.map(group => codes.get(group) else group)
    game.home = game.home.map(source => source_with_codes(source, codes))
    game.away = game.away.map(source => source_with_codes(source, codes))
  }

  draw
}

pub fn source_with_codes(source: Source, codes: Map<Text, Code>) -> Source {
  match source {
    :team(team) => :team(codes.get(team) else team)
    :place(it) => place(it.rank, codes.get(it.group) else it.group)
    :winner_of(_) | :loser_of(_) => source
  }
}

pub fn drawn(fixtures: [Fixture]) -> Bracket { Bracket().redrawn(fixtures, hour(0)) }

// One delegation with two of the teams. Ada plays for "nor", Bea for "fra" and Cleo for both. Of
// its staff, only the coach has a pass that can't be transferred.
pub fn union() -> Delegation {
  team = Team { name: "Team", sites: ["gym", "village"] }
  var staff = StaffList()
  for name in ["coach", "doctor", "physio", "cook"] {
    staff.put(Staffer { id: name, name, transferable: name != "coach" }, hour(0))
  }

  Delegation {
    name: "Union",
    teams: Map.of_pairs([("nor", team), ("fra", team)]),
    athletes: [
      Athlete { id: "ada", name: "Ada", teams: ["nor"] },
      Athlete { id: "bea", name: "Bea", teams: ["fra"] },
      Athlete { id: "cleo", name: "Cleo", teams: ["nor", "fra"] },
    ],
    staff,
  }
}

// The scale allows one of the staff for each athlete. Grace is 4, 24 and 48 hours.
pub fn situation(cup: Bracket, at: Int) -> Situation {
  var sites = Map<Text, Site>()
  for name in ["hall", "annex", "arena"] { sites[name] = Site { name, kind: :venue } }
  sites["gym"] = Site { name: "Gym", kind: :training_hall }
  sites["village"] = Site { name: "Village", kind: :housing }
  scale = [1, 2, 3].map(n => Step { athletes: n, staff: n })
  Situation {
    progress: cup.progress(),
    absences: cup.absences,
    sites,
    scale,
    grace: GraceHours {},
    now: hour(at),
  }
}

// The forms in which earlier releases saved a Bracket. Each is upgraded as it's read.
part of bracket

pub Bracket is store.Row {
  version = 3

  fn upgrade(take old: BracketV2) -> Bracket {
    corrections = old.overturned.map((code, replaced) => {
      (code, Correction { replaced, at: old.reversed.get(code) })
    })

    Bracket {
      matches: old.matches,
      dropped: old.dropped,
      corrections: Map.of_pairs(corrections),
      absences: old.absences,
      groups: old.groups,
    }
  }
}

// The second version kept a match's last correction in two maps: what it replaced, and when.
data BracketV2 {
  matches: List<Match> = [],
  dropped: Map<Source, Moment> = Map(),
  overturned: Map<Text, Result> = Map(),
  reversed: Map<Text, Moment> = Map(),
  absences: Absences = Map(),
  groups: Groups = Groups {},
}

pub BracketV2 is store.Row {
  version = 2

  fn upgrade(take old: BracketV1) -> BracketV2 {
    // Each of these teams came from a draw, so it has a Code.
    dropped = old.dropped.filter_map((team, at) => (Source.team(try Code.of(team)), at))
    BracketV2 { matches: old.matches, dropped: Map.of_pairs(dropped), overturned: old.overturned }
  }
}

// The first version kept `dropped` by team.
data BracketV1 {
  matches: List<Match> = [],
  dropped: Map<Text, Moment> = Map(),
  overturned: Map<Text, Result> = Map(),
}

pub BracketV1 is store.Row

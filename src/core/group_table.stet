// A group's table, and the places that each of its teams can still finish in.
import json { Json }

pub type Award = Int where 0 <= it <= 100

// What a group match gives. A loss gives nothing.
pub data Points is Json { win: Award = 3, tie: Award = 1 }
  where tie < win, "must give more for a win than for a tie"

// A group match. Its outcome has each side's points, and when its result was first entered.
pub data Game { group: Text, code: Text, home: Text, away: Text, outcome: Outcome? }
pub data Outcome { home: Award, away: Award, at: Moment }

// One team's matches, and its points from those that it has played.
pub data Score { played: Size = 0, left: Size = 0, points: Size = 0 }

pub type Scores = Map<Text, Score>  // by team

pub fn add_game(edit all: Scores, game: Game) {
  add_side(edit all, game.home, game.outcome?.home)
  add_side(edit all, game.away, game.outcome?.away)
}

fn add_side(edit all: Scores, team: Str, award: Award?) {
  edit score = all.get_or_insert(team, Score {})
  if award is some(points) {
    score.played += 1
    score.points += points
  } else {
    score.left += 1
  }
}

pub fn remove_game(edit all: Scores, game: Game) {
  remove_side(edit all, game.home, game.outcome?.home)
  remove_side(edit all, game.away, game.outcome?.away)
}

fn remove_side(edit all: Scores, team: Str, award: Award?) {
  edit score = all[team]
  if award is some(points) {
    score.played -= 1
    score.points -= points
  } else {
    score.left -= 1
  }

  if score.played + score.left == 0 { all.swap_remove(team) }
}

fn Score.is_surely_above(self, other: Score, points: Points) -> Bool {
  @points > other.points + other.left * points.win
}

pub data Row is Json { team: Text, played: Int, points: Int, best: Int, worst: Int }

pub type Table { pub readonly rows: Map<Text, Row> }  // by team

pub fn Table.new(all: Scores, points: Points) -> Table {
  var rows = Map<Text, Row>()
  others = all.values()
  for team, own in all {
    best = 1 + others.count(other => other.is_surely_above(own, points))
    worst = others.size - others.count(other => own.is_surely_above(other, points))
    rows[team] = Row { team, played: own.played, points: own.points, best, worst }
  }

  Table { rows }
}

pub fn Table.ranked(self) -> List<Row> {
  @rows.values().sorted_by(row => (-row.points, row.best, row.team[..]))
}

pub fn Row.may_finish(self, rank: Int) -> Bool { @best <= rank <= @worst }

// The team that's sure to finish at this rank.
pub fn Table.holder(self, rank: Int) -> Str? {
  for team, row in @rows {
    if row.best == rank and row.worst == rank { return team }
  }

  none
}

// A group's table, and the places that each of its teams can still finish in.
part proofs/table_places

import json { Json }
import server/store

pub type Award = Int where 0 <= it <= 100

// What a group match gives. A loss gives nothing.
pub data Points is Json { win: Award = 3, tie: Award = 1 }
  where tie < win, "must give more for a win than for a tie"

// A group match. Its teams are in the order of their codes, so a draw that swaps the sides has the
// same Game. Its outcome has each team's points, and when its result was first entered.
pub data Game { group: Text, code: Text, first: Text, second: Text, outcome: Outcome? }
pub data Outcome { first: Award, second: Award, at: Moment }

// Saved brackets have these fields under their earlier names.
pub Game is store.Row {
  first as "home"
  second as "away"
}

pub Outcome is store.Row {
  first as "home"
  second as "away"
}

// One team's matches, and its points from those that it has played.
pub data Score { played: Size = 0, left: Size = 0, points: Size = 0 }

pub type Scores = Map<Text, Score>  // by team

pub fn scores(games: [Game]) -> Scores {
  claim every team: Text { is_score_of(result, team, games) }

  var all: Scores = Map()
  for at, game in games {
    invariant every team: Text { is_score_of(all, team, games[..at]) }

    add_game(edit all, game)
  }

  all
}

pub fn add_game(edit all: Scores, game: Game) {
  claim every team: Text {
    (before, after) = (score_in(old all, team), score_in(all, team))
    after.points == before.points + game.points_for(team)
      and after.left == before.left + game.left_for(team)
  }

  add_team(edit all, game.first, game.outcome?.first)
  add_team(edit all, game.second, game.outcome?.second)
}

fn add_team(edit all: Scores, team: Str, award: Award?) {
  edit score = all.get_or_insert(team, Score {})
  if award is some(points) {
    score.played += 1
    score.points += points
  } else {
    score.left += 1
  }
}

pub fn remove_game(edit all: Scores, game: Game) {
  remove_team(edit all, game.first, game.outcome?.first)
  remove_team(edit all, game.second, game.outcome?.second)
}

fn remove_team(edit all: Scores, team: Str, award: Award?) {
  edit score = all[team]
  if award is some(points) {
    score.played -= 1
    score.points -= points
  } else {
    score.left -= 1
  }

  if score.played + score.left == 0 { all.swap_remove(team) }
}

fn Score.is_surely_above(self, other: Score, points: Points) -> Bool {
  @points > other.points + other.left * points.win
}

pub data Row is Json { team: Text, played: Int, points: Int, best: Int, worst: Int }

// The organizers' final order, with each team's points when they gave it.
pub data Order {
  teams: List<Text>,
  points: Map<Text, Int>,
  at: Moment,                        // when it was given, or the first one that it corrects
  exits: Map<Text, Moment> = Map(),  // if it's a correction, the time that it gives each team
}

pub fn Order.free_team_code(edit self, team: Str, alias: Str) {
  if @teams.find(team) is some(at) { @teams[at] = alias }
  if @points.swap_remove(team) is some(points) { @points[alias] = points }
  @exits.swap_remove(team)
}

pub type OrderRefusal = group_unfinished | wrong_order

pub type Table {
  pub readonly rows: Map<Text, Row>,  // by team
  is_finished: Bool,
  pub readonly is_ordered: Bool,  // whether the group's order counts
}
  // No two teams fill one place. In fact, a place that's filled is out of every other team's reach.
  claim every team, row in @rows {
    every other, rival in @rows {
      team == other or row.best != row.worst or not (rival.best <= row.best <= rival.worst)
    }
  }

pub fn Table.new(all: Scores, points: Points, order: read Order?) -> Table {
  claim every team: Text { result.rows.has(team) == all.has(team) }
  claim every team, row in result.rows {
    is_row_of(row, team, all[team])
      and if result.is_ordered {
        row.best == row.worst and order is some(given) and given.teams.get(row.best - 1) == team
      } else {
        has_span(row, all[team], all.values(), points)
      }
  }

  // An order counts just while the group is finished, with the same teams and points.
  claim result.is_ordered
    == (order is some(given) and every team: Text {
      given.points.get(team) == all.get(team)?.points
        and not (all.get(team) is some(own) and own.left > 0)
    })

  is_finished = all.all((_, score) => score.left == 0)
  fixed = if is_finished and order is some(given) and given.fits(all) { order } else { none }

  var rows = Map<Text, Row>()
  others = all.values()
  for team, own in all {
    invariant every code: Text { rows.has(code) == (all.has(code) and not _rest.has(code)) }
    invariant every code, row in rows {
      is_row_of(row, code, all[code])
        and if fixed is some(given) {
          row.best == row.worst and given.teams.get(row.best - 1) == code
        } else {
          has_span(row, all[code], others, points)
        }
    }

    (best, worst) = if fixed is some(given) {
      rank = 1 + (given.teams.find(team) else panic("an order lists each of its teams"))
      (rank, rank)
    } else {
      own.span(others, points)
    }

    rows[team] = Row { team, played: own.played, points: own.points, best, worst }
  }

  prove every team, row in rows {
    every other, rival in rows {
      if fixed is none and team != other and row.best == row.worst {
        not (rival.best <= row.best <= rival.worst)
      }
    }
  } by {
    sure_place_is_unshared(others, position(all.keys(), team), position(all.keys(), other), points)
  }

  Table { rows, is_finished, is_ordered: fixed is not none }
}

// The best and worst place among these scores, which include this one.
fn Score.span(self, all: [Score], points: Points) -> (Int, Int) {
  claim result.0 == 1 + count_above(self, all, points)
  claim result.1 == all.size - count_below(self, all, points)

  above = all.count(other => other.is_surely_above(self, points))
  below = all.count(other => @is_surely_above(other, points))
  (1 + above, all.size - below)
}

fn Order.fits(self, all: Scores) -> Bool {
  @points.all((team, _) => all.has(team))
    and all.all((team, score) => @points.get(team) == score.points)
}

// Checks an order against this table.
pub fn Table.order(self, teams: [Text], now: Moment) -> Order {
  claim if succeeds {
    @is_finished and result.teams == teams and teams.size == @rows.size
  }

  claim if succeeds {
    every team, _ in @rows { teams.has(team) }
  }

  claim if succeeds {
    every i in 0..teams.size {
      every j in 0..i { @rows[teams[i]].points <= @rows[teams[j]].points }
    }
  }

  if not @is_finished { fail OrderRefusal.group_unfinished }
  if teams.size != @rows.size or @rows.any((team, _) => not teams.has(team)) {
    fail OrderRefusal.wrong_order
  }

  if not teams.map(team => -@rows[team].points).is_sorted() { fail OrderRefusal.wrong_order }
  Order { teams, points: Map.of(teams, team => (team, @rows[team].points)), at: now }
}

pub fn Table.ranked(self) -> List<Row> {
  @rows.values().sorted_by(row => (-row.points, row.best, row.team[..]))
}

pub fn Row.may_finish(self, rank: Int) -> Bool { @best <= rank <= @worst }

// The team that's sure to finish at this rank.
pub fn Table.holder(self, rank: Int) -> Str? {
  claim every team: Text {
    (result == team) == (@rows.get(team) is some(row) and row.best == rank and row.worst == rank)
  }

  for team, row in @rows {
    if row.best == rank and row.worst == rank { return team }
  }

  none
}

// Adds the teams that may finish at this rank.
pub fn Table.add_candidates(self, edit teams: Set<Text>, rank: Int) {
  claim every team: Text {
    teams.has(team)
      == ((old teams).has(team) or (@rows.get(team) is some(row) and row.best <= rank <= row.worst))
  }

  for team, row in @rows {
    if row.may_finish(rank) { teams.add(team) }
  }
}

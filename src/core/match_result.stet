// A match's result, as it was entered. Whether it counts is worked out in progress.stet.
import server/store
import ./draw { Fixture }

pub data Result {
  winner: Text,
  loser: Text,
  at: Moment,  // Its teams' grace counts from this, unless `exits` lists them.
  is_tie: Bool = false,  // If so, `winner` and `loser` are just its two teams.
  // The rest are for a result that corrected another, and corrections.stet works them out.
  first_entered: Moment? = none,  // when it should have been entered in the first place
  exits: Map<Text, Moment> = Map(),  // by team, the time that its grace counts from
  is_for_group: Bool = false,  // whether `exits` was worked out for a whole group
}

pub data Match { fixture: Fixture, result: Result? }

// The same result, if it had been right when it was first entered.
pub fn Result.backdated(self) -> Result {
  at = @first_entered else return self
  Result { winner: @winner, loser: @loser, at, is_tie: @is_tie, exits: Map() }
}

// Whether the two say the same, whenever they were entered.
pub fn Result.repeats(self, other: Result) -> Bool {
  @has_teams(other.winner, other.loser)
    and @is_tie == other.is_tie
    and (@is_tie or @winner == other.winner)
}

// Whether this is another outcome for the same two teams.
pub fn Result.corrects(self, other: Result) -> Bool {
  @has_teams(other.winner, other.loser) and not @repeats(other)
}

pub fn Result.has_teams(self, one: Str, other: Str) -> Bool {
  (@winner == one and @loser == other) or (@winner == other and @loser == one)
}

pub fn Result.free_team_code(edit self, team: Str, alias: Str) {
  if @winner == team { @winner = alias }
  if @loser == team { @loser = alias }
  @exits.swap_remove(team)
}

pub Result is store.Row {
  version = 2

  fn upgrade(take old: ResultV1) -> Result {
    var exits = copy old.group_exits
    if old.winner_exit is some(since) { exits[old.winner] = since }
    if old.loser_exit is some(since) { exits[old.loser] = since }
    Result {
      winner: old.winner,
      loser: old.loser,
      at: old.at,
      is_tie: old.is_tie,
      first_entered: old.first_entered,
      exits,
      is_for_group: not old.group_exits.is_empty(),
    }
  }
}

// The first version kept its own teams' exits apart. In a group, it had them in `group_exits` too.
data ResultV1 {
  winner: Text,
  loser: Text,
  at: Moment,
  winner_exit: Moment? = none,
  loser_exit: Moment? = none,
  first_entered: Moment? = none,
  is_tie: Bool = false,
  group_exits: Map<Text, Moment> = Map(),
}

pub ResultV1 is store.Row

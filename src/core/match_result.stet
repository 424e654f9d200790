// A match's result, as it was entered. Whether it counts is worked out in progress.stet.
import ./draw { Fixture }

// Grace periods count from `at`, except for a team that was already out when this reversed another
// result. That team keeps the exit that it had. If this did reverse another, `first_entered` is
// when it should have been entered in the first place.
pub data Result {
  winner: Text,
  loser: Text,
  at: Moment,
  winner_exit: Moment? = none,
  loser_exit: Moment? = none,
  first_entered: Moment? = none,
  is_tie: Bool = false,  // If so, `winner` and `loser` are just its two teams.
  // If this corrected a group's result, the time that it gives each of the group's teams.
  group_exits: Map<Text, Moment> = Map(),
}

pub data Match { fixture: Fixture, result: Result? }

// The same result, if it had been right when it was first entered.
pub fn Result.backdated(self) -> Result {
  at = @first_entered else return self
  Result { winner: @winner, loser: @loser, at, is_tie: @is_tie, group_exits: Map() }
}

// Whether the two say the same, whenever they were entered.
pub fn Result.repeats(self, other: Result) -> Bool {
  @has_teams(other.winner, other.loser)
    and @is_tie == other.is_tie
    and (@is_tie or @winner == other.winner)
}

// Whether this is another outcome for the same two teams.
pub fn Result.corrects(self, other: Result) -> Bool {
  @has_teams(other.winner, other.loser) and not @repeats(other)
}

pub fn Result.has_teams(self, one: Str, other: Str) -> Bool {
  (@winner == one and @loser == other) or (@winner == other and @loser == one)
}

pub fn Result.free_team_code(edit self, team: Str, alias: Str) {
  if @winner == team { @winner = alias }
  if @loser == team { @loser = alias }
  @group_exits.swap_remove(team)
}

// What the random tests share to play one tournament twice, and compare the two.
import random { Rng }
import ./bracket { Bracket }
import ./chance { changed_draw, pick_result }
import ./draw { Fixture }
import ./names { Code }
import ./samples { hour }

// Something that an organizer does to a bracket.
pub type Change =
  | result(at: Size, winner: Text, loser: Text, is_tie: Bool)
  | withdrawal(at: Size)
  | order(group: Code, teams: List<Text>)
  | no_order(group: Code)
  | draw(List<Fixture>)

// Returns the changed bracket, or none if it refuses the change.
pub fn Change.made_in(self, start: Bracket, now: Moment) -> Bracket? {
  var cup = copy start
  match self {
    :result(at, winner, loser, is_tie) => cup.record(at, winner, loser, now, is_tie) catch _ {
      return none
    }
    :withdrawal(at) => cup.withdraw(at)
    :order(group, teams) => cup.give_order(group, teams, now) catch _ { return none }
    :no_order(group) => cup.withdraw_order(group)
    :draw(draw) => cup = cup.redrawn(draw, now) catch _ { return none }
  }

  cup
}

// A result for the match at this position, if its teams are known.
pub fn random_result(edit rng: Rng, cup: Bracket, at: Size, may_tie: Bool) -> Change? {
  (winner, loser) = try pick_result(edit rng, cup, at)
  :result(at, winner, loser, may_tie and rng.below(3) == 0)
}

// An order that fits the group's points, if it's in the draw.
pub fn random_order(edit rng: Rng, cup: Bracket, group: Code) -> Change? {
  var rows = (try cup.table(group)).ranked()
  rng.shuffle(edit rows)
  :order(group, rows.sorted_by(row => -row.points).map(row => row.team))
}

pub type Mistake =
  | entered_wrongly  // The first result or order is wrong, and is corrected.
  | changed_later    // A right one is changed, and put back.
  | entered_early    // One is entered before there is any, and withdrawn.

// One tournament, played twice. `real` has the mistakes or edits that a test is about, and `clean`
// doesn't.
pub data Twins { clean: Bracket, real: Bracket, now: Moment }

pub fn Twins.new(start: Bracket) -> Twins { Twins { clean: start, real: start, now: hour(0) } }

pub type Answer = made | refused_by_clean | refused_by_real | refused_by_both

// Makes the change in both, unless either refuses it.
pub fn Twins.make(edit self, change: Change) -> Answer { @make_each(change, change) }

// The same, with a change for each. There may be none for the clean twin.
pub fn Twins.make_each(edit self, for_clean: Change?, for_real: Change) -> Answer {
  clean: Bracket? = if for_clean is some(change) { change.made_in(@clean, @now) } else { @clean }
  match (clean, for_real.made_in(@real, @now)) {
    (some(one), some(other)) => {
      self = Twins { clean: one, real: other, now: @now }
      :made
    }
    (none, some(_)) => :refused_by_clean
    (some(_), none) => :refused_by_real
    (none, none) => :refused_by_both
  }
}

// Whether the draw changes a match that has a result. That starts grace periods of its own, as
// NOTES.md says, so the tests of mistakes leave it out.
pub fn Twins.redraws_played(self, draw: [Fixture]) -> Bool {
  @real.matches.any(game => game.result is not none and not draw.has(game.fixture))
}

// Tries a random change to a draw that has no groups. A mistake mustn't get it refused.
pub fn Twins.change_draw(edit self, edit rng: Rng) {
  draw = changed_draw(edit rng, @real.fixtures())
  if not @redraws_played(draw) { expect @make(:draw(draw)) is not :refused_by_real }
}

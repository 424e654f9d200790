// Plays random tournaments, and compares every pass with the model's after each step.
import random { Rng }
import ./bracket { Bracket }
import ./chance {
  changed_draw, changed_group_draw, one_of, random_draw, random_group_draw, random_party,
  random_scale, random_staffer, teams, with_random_sides,
}
import ./delegation { Delegation }
import ./draw { Fixture }
import ./group_table { Points }
import ./model { Model }
import ./passes { Situation }
import ./preview { Ending, Guess }
import ./samples { hour, with_codes }
import ./site { GraceHours, Kind, Site }
import ./staff_list { StaffList, Transfer }

// The real records, and the model that has been through the same steps.
data Tournament {
  cup: Bracket,
  delegations: List<Delegation>,
  sites: Map<Text, Site>,
  grace: GraceHours,
  model: Model,
  has_groups: Bool,
}

fn random_tournament(edit rng: Rng, has_groups: Bool) -> Tournament {
  venue = one_of(edit rng, [4, 4, 0, 30])
  training_hall = one_of(edit rng, [24, 24, 0, 30])
  housing = one_of(edit rng, [48, 48, 0, 30])
  places: List<(Text, Kind, Int)> = chance.venues.map(code => (Text(code), Kind.venue, venue))
    + chance.training_halls.map(code => (code, Kind.training_hall, training_hall))
    + chance.housing.map(code => (code, Kind.housing, housing))

  parties = [teams[..3], teams[3..5], teams[5..]].map(codes => random_party(edit rng, codes))
  delegations = parties.map(party => {
    var staff = StaffList()
    for staffer in party.staff { staff.put(staffer, hour(0)) }
    Delegation { name: "Nation", teams: party.teams, athletes: party.athletes, staff }
  })

  grace_by_site = places.map(((code, _, hours)) => (code, hours))
  points = one_of(edit rng, [Points {}, Points { win: 2 }, Points { win: 1, tie: 0 }])
  var tournament = Tournament {
    cup: Bracket(points),
    delegations,
    sites: Map.of(places, ((code, kind, _)) => (code, Site { name: code, kind })),
    grace: GraceHours { venue, training_hall, housing },
    model: Model { now: hour(0), scale: random_scale(edit rng), grace_by_site, parties, points },
    has_groups,
  }

  tournament.redraw(if has_groups { random_group_draw(edit rng) } else { random_draw(edit rng) })
  tournament
}

fn is_accepted<E>(change: fn() fails E) -> Bool {
  change() catch _ { return false }
  true
}

fn Tournament.situation(self) -> Situation {
  Situation {
    progress: @cup.progress(),
    absences: @cup.absences,
    sites: @sites,
    scale: @model.scale,
    grace: @grace,
    now: @model.now,
  }
}

fn Tournament.redraw(edit self, draw: List<Fixture>) {
  now = @model.now
  expect is_accepted(() => @cup = @cup.redrawn(draw, now)) == @model.redraw(draw)
}

fn Tournament.record(edit self, at: Size, winner: Str, loser: Str, is_tie: Bool = false) {
  (game, now) = (@model.draw[at], @model.now)
  expect is_accepted(() => @cup.record(at, winner, loser, now, is_tie))
    == @model.record(game, winner, loser, is_tie)
}

fn Tournament.withdraw(edit self, at: Size) {
  @cup.withdraw(at)
  @model.entered.swap_remove(@model.draw[at].code)
}

// Enters, repeats, corrects or withdraws a result. Sometimes it names the wrong teams.
fn Tournament.change_result(edit self, edit rng: Rng) {
  var at = rng.below(@model.draw.size)

  // Otherwise few groups would finish.
  if @has_groups and rng.below(2) == 0 {
    at = @model.draw.find_where(it => @model.outcome(it) is none) else at
  }

  var players = @model.players(@model.draw[at])
  rng.shuffle(edit players)
  match (rng.below(10), players) {
    (0, _) => @withdraw(at)
    (2..=9, [winner, loser]) => @record(at, winner, loser, @has_groups and rng.below(3) == 0)
    else => @record(at, one_of(edit rng, teams), one_of(edit rng, teams))
  }
}

// Gives, repeats, corrects or withdraws an order. Sometimes it ignores the points.
fn Tournament.change_order(edit self, edit rng: Rng, group: Str) {
  var rows = @model.table(group)
  if rows.is_empty() { return }
  if rng.below(10) == 0 {
    @cup.withdraw_order(group)
    @model.rulings.swap_remove(group)
    return
  }

  rng.shuffle(edit rows)
  if rng.below(8) > 0 { rows.sort_by(row => -row.points) }
  (order, now) = (rows.map(row => row.team), @model.now)
  expect is_accepted(() => @cup.give_order(group, order, now)) == @model.give_order(group, order)
}

// Most of the transfers that this asks for are refused, so it mostly asks for those.
fn Tournament.change_staff(edit self, edit rng: Rng, at: Size) {
  (id, other, now) = ("s{rng.below(8)}", "s{rng.below(8)}", @model.now)
  booking = "t{rng.below(2)}"  // so few that a cancellation often names a real one
  edit staff = @delegations[at].staff
  match rng.below(40) {
    0 | 1 => {
      staffer = random_staffer(edit rng, id)
      staff.put(staffer, now)
      @model.parties[at].put(staffer)
    }
    2 => @remove(at, id)
    3 | 4 => @rank(edit rng, at)
    5..=12 => {
      expect staff.cancel(booking, now) == @model.parties[at].waiting.any(it => it.id == booking)
      @model.parties[at].waiting.retain(it => it.id != booking)
    }
    else => if not @model.parties[at].waiting.any(it => it.id == booking) {
      @book(at, Transfer { id: booking, from: id, to: other, due: now + 4h * (1 + rng.below(6)) })
    }
  }
}

fn Tournament.remove(edit self, at: Size, id: Str) {
  (before, party) = (@delegations[at], @model.parties[at])
  @delegations[at].staff.remove(id, @model.now)
  @model.parties[at].remove(id)

  (real, order) = (@situation(), @model.parties[at].staff)
  moves_passes = real.moves_passes(before, order)
  expect moves_passes == @model.moves_passes(party, order)

  // A removal that a manager may make during play changes no other pass.
  others = real.passes(before).staff.filter(pass => pass.id != id)
  expect moves_passes or real.passes(@delegations[at]).staff == others
}

fn Tournament.rank(edit self, edit rng: Rng, at: Size) {
  (before, party) = (@delegations[at], @model.parties[at])
  rng.shuffle(edit @model.parties[at].staff)
  expect @delegations[at].staff.reorder(@model.parties[at].staff.map(it => it.id), @model.now)

  order = @model.parties[at].staff
  expect @situation().moves_passes(before, order) == @model.moves_passes(party, order)
}

fn Tournament.book(edit self, at: Size, transfer: Transfer) {
  (allowance, now) = (@situation().allowance(@delegations[at]), @model.now)
  expect is_accepted(() => @delegations[at].staff.book(transfer, allowance, now))
    == @model.book(at, transfer)
}

fn Tournament.step(edit self, edit rng: Rng) {
  for at in 0..@delegations.size {
    for _ in 0..rng.below(10) { @change_staff(edit rng, at) }
  }

  if rng.below(4) == 0 {
    draw = if @has_groups {
      changed_group_draw(edit rng, @model.draw)
    } else {
      changed_draw(edit rng, @model.draw)
    }

    is_exchange = rng.below(3) == 0
    codes = Map.of_pairs([(Text("g"), chance.groups[1]), (Text("h"), chance.groups[0])])
    @redraw(with_random_sides(edit rng, if is_exchange { with_codes(draw, codes) } else { draw }))
  } else if @has_groups and rng.below(3) == 0 {
    for group in chance.groups { @change_order(edit rng, group) }
  } else {
    @change_result(edit rng)
  }

  @model.wait(4h * rng.below(6))
}

fn Tournament.expect_agreement(self) {
  for group in chance.groups {
    expect (@cup.table(group)?.ranked() else []) == @model.table(group)
  }

  real = @situation()
  for at, entry in @delegations {
    all = real.passes(entry)
    expect all == @model.passes(@model.parties[at])
    expect entry.staff.pending(@model.now) == @model.parties[at].waiting
    for pass in all.athletes + all.staff { expect real.pass(entry, pass.id) == pass }
  }
}

test "passes agree with the model through results, corrections, new draws and transfers" (
  seed: u64,
) {
  compare_passes(seed, has_groups: false)
}

test "passes and tables agree with the model through groups, ties and orders" (seed: u64) {
  compare_passes(seed, has_groups: true)
}

fn compare_passes(seed: u64, has_groups: Bool) {
  var rng = random.new(seed)
  var tournament = random_tournament(edit rng, has_groups)
  for _ in 0..24 {
    tournament.step(edit rng)
    tournament.expect_agreement()
  }
}

// Waits for the match at this position to start, and enters the guess as its result. If the
// opponent isn't known, a guest is drawn in their place.
fn Tournament.play_out(edit self, at: Size, guess: Guess) {
  var draw = copy @model.draw
  @model.now = max(@model.now, draw[at].starts)
  if @model.sure(draw[at].home).is_empty() { draw[at].home = [:team("guest")] }
  if @model.sure(draw[at].away).is_empty() { draw[at].away = [:team("guest")] }
  @redraw(draw)

  opponent = @model.players(draw[at]).first_where(team => team != guess.team) else return
  if guess.ending is not :loss {
    @record(at, guess.team, opponent, guess.ending is :tie)
  } else {
    @record(at, opponent, guess.team)
  }
}

fn Tournament.next_match(self, team: Str) -> Size? {
  own = @model.unplayed().filter(game => @model.players(game).has(team))
  @model.draw.find(try own.min_by(game => game.starts))
}

// Previews the guesses, and compares that with really playing them.
fn Tournament.expect_true_preview(self, guesses: [Guess]) {
  plans =
    guesses.filter_map(guess => (try @next_match(guess.team), guess)).sorted_by(plan => plan.0)
  if plans.size < guesses.size {
    expect preview.play(@cup, guesses, "guest", @model.now) fails :no_next_match
    return
  }

  var real = copy self, times: List<Moment> = [@model.now]
  for (at, guess) in plans {
    real.model.now = @model.now
    if real.model.outcome(real.model.draw[at]) is none { real.play_out(at, guess) }
    times.push(@model.draw[at].starts)

    played = real.model.outcome(real.model.draw[at])
    is_as_guessed = played is some(it) and match guess.ending {
      :win => not it.is_tie and it.winner == guess.team
      :loss => not it.is_tie and it.loser == guess.team
      :tie => it.is_tie
    }

    if not is_as_guessed {
      expect preview.play(@cup, guesses, "guest", @model.now) fails :contradiction
      return
    }
  }

  outlook = preview.play(@cup, guesses, "guest", @model.now)
  expect outlook.at == times.max()
  expect Set.of(outlook.matches) == Set.of(plans.map(((at, _)) => Text(@model.draw[at].code)))
  expect outlook.bracket.decided() == real.cup.decided()

  (shown, actual) = (outlook.bracket.progress(), real.cup.progress())
  if real.model.draw == @model.draw {
    expect shown == actual and outlook.bracket.matches == real.cup.matches
  } else if guesses is [guess] {
    // The guest has really put the other candidates out, but a preview keeps them in.
    expect shown.standing(guess.team) == actual.standing(guess.team)
    expect chance.venues.all(
      it => shown.has_reached(guess.team, it) == actual.has_reached(guess.team, it)
    )
  }
}

test "a preview of one match or several shows what playing them does" (seed: u64) {
  compare_previews(seed, has_groups: false)
}

test "a preview with groups and ties shows what playing its matches does" (seed: u64) {
  compare_previews(seed, has_groups: true)
}

fn compare_previews(seed: u64, has_groups: Bool) {
  var rng = random.new(seed)
  var tournament = random_tournament(edit rng, has_groups)
  for _ in 0..16 {
    tournament.step(edit rng)
    guesses = teams.map(team => Guess {
      team,
      ending: Ending.all[rng.below(if has_groups { 3 } else { 2 })],
    })

    for guess in guesses { tournament.expect_true_preview([guess]) }

    var several =
      guesses.filter(it => tournament.next_match(it.team) is not none and rng.below(2) == 0)
    rng.shuffle(edit several)
    tournament.expect_true_preview(several)
  }
}

// A slow, plain reading of SPEC.md and NOTES.md. It keeps its own records, and calls none of the
// code that it checks. tournaments.tests compares the two.
import ./delegation { Athlete, Team }
import ./draw { Fixture, Source }
import ./passes { Door, Pass, Passes, Status }
import ./samples { hour }
import ./scale { Step }
import ./staff_list { Staffer, Transfer }

pub data Party {
  teams: Map<Text, Team>,
  athletes: List<Athlete>,
  staff: List<Staffer>,
  waiting: List<Transfer> = [],
}

// A result. `heard` is when each team's grace begins, if it has no more matches. `played` is when
// these two teams' result was first entered, whichever way round.
pub data Entry { winner: Text, loser: Text, heard: Map<Text, Moment>, played: Moment }

pub data Model {
  now: Moment,
  scale: List<Step>,
  grace_by_site: List<(Text, Int)>,  // in hours
  parties: List<Party>,
  draw: List<Fixture> = [],
  entered: Map<Text, List<Entry>> = Map(),  // by match, since it was last withdrawn
  passed_over: List<(Source, Moment)> = [],
  corrected: Map<Text, Moment> = Map(),            // by match, when its result was last reversed
  wrongly_out: List<(Text, Moment, Moment)> = [],  // a team, from when and until when
}

fn Model.game(self, code: Str) -> Fixture? { @draw.first_where(game => game.code == code) }

// The match's result, if it counts.
pub fn Model.outcome(self, game: Fixture) -> Entry? {
  entered = try (try @entered.get(game.code)).last()
  players = @players(game)
  if players.has(entered.winner) and players.has(entered.loser) { entered } else { none }
}

// The teams that a source gives. If it `looks_ahead`, that's in any future.
fn Model.gives(self, source: Source, looks_ahead: Bool) -> List<Text> {
  feeder = match source {
    :team(team) => return [team]
    :winner_of(code) | :loser_of(code) => @game(code) else return []
    :place(_) => panic("no random draw has groups yet")
  }

  if @outcome(feeder) is some(entered) {
    return [if source is :winner_of(_) { entered.winner } else { entered.loser }]
  }

  if looks_ahead { @possible(feeder) } else { [] }
}

pub fn Model.sure(self, side: [Source]) -> List<Text> {
  if side.size == 1 { @gives(side[0], false) } else { [] }
}

pub fn Model.players(self, game: Fixture) -> List<Text> { @sure(game.home) + @sure(game.away) }

fn Model.possible(self, game: Fixture) -> List<Text> {
  (game.home + game.away).flat_map(source => @gives(source, true))
}

pub fn Model.unplayed(self) -> List<Fixture> { @draw.filter(game => @outcome(game) is none) }

// This and the other changes return false if they're refused.
pub fn Model.record(edit self, game: Fixture, winner: Str, loser: Str) -> Bool {
  players = @players(game)
  if winner == loser or not players.has(winner) or not players.has(loser) { return false }

  history = copy @entered.get(game.code) else []
  leads_on = @draw.any(other => {
    sources = other.home + other.away
    sources.has(:winner_of(game.code)) or sources.has(:loser_of(game.code))
  })

  entered = match history.reversed() {
    [latest, ..] if latest.winner == winner and latest.loser == loser => return true
    [_, earlier, ..] if earlier.winner == winner and earlier.loser == loser => earlier
    [latest, ..] if latest.winner == loser and latest.loser == winner => Entry {
      winner,
      loser,
      heard: if leads_on {
        Map.of(players, team => (team, @exit(team) else @now))
      } else {
        latest.heard
      },
      played: latest.played,
    }
    else => Entry { winner, loser, heard: Map.of(players, team => (team, @now)), played: @now }
  }

  before = copy self
  @entered.get_or_insert(game.code, []).push(entered)
  if history.last()?.winner == loser and history.last()?.loser == winner {
    is_put_back = history.reversed() is [_, earlier, ..] and earlier == entered
    @note_returns(before, if is_put_back { @corrected.get(game.code) } else { none })
    @corrected[game.code] = @now
  }

  true
}

// A team that a correction gives more time was wrongly out until now, but not before a mistaken
// reversal was made.
fn Model.note_returns(edit self, before: Model, reversed: Moment?) {
  for team in @parties.flat_map(party => party.teams.keys()) {
    exit = before.exit(team) else continue
    if (@exit(team) else @now) > exit {
      @wrongly_out.push((team, max(exit, reversed else exit), @now))
    }
  }
}

// The same tournament, if every result had been right in the first place.
fn Model.all_right(self) -> Model {
  var right = copy self
  for code, history in @entered {
    right.entered[code] = history.map(it => Entry {
      ..it,
      heard: Map.of([it.winner, it.loser], team => (team, it.played)),
    })
  }

  right
}

pub fn Model.redraw(edit self, draw: List<Fixture>) -> Bool {
  if draw.any(game => game.home.size == 1 and game.home == game.away) { return false }

  var next = Model { ..self, draw }
  next.entered.retain((code, _) => draw.any(game => game.code == code))
  for game in @draw {
    if @outcome(game) is not none {
      if next.outcome(next.game(game.code) else return false) is none { return false }
      continue
    }

    kept = next.unplayed().filter(it => it.code == game.code).flat_map(it => it.home + it.away)
    for source in game.home + game.away {
      if not kept.has(source) { next.passed_over.push((source, @now)) }
    }
  }

  self = next
  true
}

// When the team went out, if it has.
pub fn Model.exit(self, team: Str) -> Moment? {
  if @unplayed().any(game => @possible(game).has(team)) { return none }
  results = @draw.filter_map(game => @outcome(game))
  own = results.filter(entered => entered.heard.has(team))
  drops = @passed_over.filter(((source, _)) => @gives(source, false).has(team))
  (own.map(entered => entered.heard[team]) + drops.map(((_, at)) => at)).max()
}

fn Party.strength(self, teams: [Text]) -> Int {
  @athletes.count(athlete => athlete.teams.any(team => teams.has(team)))
}

fn Model.allowance(self, athletes: Int) -> Int {
  @scale.last_where(step => step.athletes <= athletes)?.staff else 0
}

fn Party.rank(self, id: Str) -> Size? { @staff.find_where(staffer => staffer.id == id) }

fn Party.drop_transfers(edit self, id: Str) { @waiting.retain(it => it.from != id and it.to != id) }

pub fn Party.put(edit self, staffer: Staffer) {
  if @rank(staffer.id) is some(at) { @staff[at] = staffer } else { @staff.push(staffer) }
  if not staffer.transferable { @drop_transfers(staffer.id) }
}

pub fn Party.remove(edit self, id: Str) {
  @staff.retain(staffer => staffer.id != id)
  @drop_transfers(id)
}

pub fn Model.book(edit self, at: Size, transfer: Transfer) -> Bool {
  party = @parties[at]
  giver = party.rank(transfer.from) else return false
  receiver = party.rank(transfer.to) else return false
  busy = party.waiting.map(it => it.from) + party.waiting.map(it => it.to)
  are_free =
    [party.staff[giver], party.staff[receiver]].all(it => it.transferable and not busy.has(it.id))
  if not (are_free and giver < @passes(party).allowance <= receiver) { return false }

  @parties[at].waiting.push(transfer)
  true
}

// Makes each transfer as its time comes, as a nightly job would.
pub fn Model.wait(edit self, time: Duration) {
  @now += time
  now = @now
  for edit party in @parties {
    for transfer in party.waiting.filter(it => it.due <= now) {
      giver = party.rank(transfer.from) else panic("a transfer ends with its giver")
      receiver = party.rank(transfer.to) else panic("a transfer ends with its receiver")
      if giver < receiver { party.staff.swap(giver, receiver) }
    }

    party.waiting.retain(it => it.due > now)
  }
}

fn Model.uses(self, party: Party, team: Str, site: Str) -> Bool {
  party.teams[team].sites.has(site)
    or @draw.any(game => game.venue == site and @players(game).has(team))
}

// The teams that were still in at this time, or will be if nothing more happens.
fn teams_in(exits: [(Text, Moment?)], at: Moment) -> List<Text> {
  exits.filter_map(((team, exit)) => if exit is some(since) and since <= at { none } else { team })
}

// The allowance at each hour from now back to before the start, by the right results or as they
// really stood. Each is raised to any later one, since a place that's held later hasn't gone out.
fn Model.allowances(self, party: Party) -> List<Int> {
  right = @all_right()
  exits = party.teams.keys().map(team => (team, @exit(team)))
  due = party.teams.keys().map(team => (team, right.exit(team)))
  var hours = List<Int>(), time = @now, most = 0
  while time >= hour(-1) {
    real = teams_in(exits, time).filter(team => {
      not @wrongly_out.any(((code, from, until)) => code == team and from <= time < until)
    })

    most = max(most, @allowance(max(party.strength(real), party.strength(teams_in(due, time)))))
    hours.push(most)
    time -= 1h
  }

  hours
}

// Whether this order would have given the passes to other people, now or just before any exit.
pub fn Model.moves_passes(self, party: Party, order: [Staffer]) -> Bool {
  @allowances(party).any(allowed => {
    not order.first_items(allowed).all(staffer => party.staff.first_items(allowed).has(staffer))
  })
}

// A site admits those whom it would have admitted one grace period ago, if there were no grace.
// `is_entitled` says whether the holder had a place at that time.
fn Model.pass(
  self,
  id: Str,
  exits: [(Text, Moment?)],
  users: fn(Str) -> List<Text>,
  is_entitled: fn(Moment) -> Bool,
) -> Pass {
  var doors = List<Door>()
  var status: Status = :inactive
  for (site, hours) in @grace_by_site {
    if is_entitled(@now - 1h * hours) { status = :grace }

    own = users(site)
    var shuts: Moment? = none
    for ahead in reverse 0..=hours {
      time = @now + 1h * (ahead - hours)
      teams = teams_in(exits, time)
      if not (is_entitled(time) and own.any(team => teams.has(team))) { shuts = @now + 1h * ahead }
    }

    if shuts != @now { doors.push(Door { site, until: shuts }) }
  }

  if is_entitled(@now) { status = :active }
  Pass { id, name: id, status, doors }
}

pub fn Model.passes(self, party: Party) -> Passes {
  exits = party.teams.keys().map(team => (team, @exit(team)))
  users = Map.of(@grace_by_site, ((site, _)) => {
    (site, party.teams.keys().filter(team => @uses(party, team, site)))
  })

  athletes = party.athletes.map(
    athlete => @pass(
      athlete.id,
      exits,
      site => users[site].filter(team => athlete.teams.has(team)),
      time => teams_in(exits, time).any(team => athlete.teams.has(team)),
    )
  )

  allowances = @allowances(party)
  staff = List.filled_by(
    party.staff.size,
    rank => @pass(
      party.staff[rank].id,
      exits,
      site => users[site],
      time => rank < allowances[min((@now - time) / 1h, allowances.size - 1)],
    ),
  )

  athletes_competing = party.strength(teams_in(exits, @now))
  Passes { athletes_competing, allowance: @allowance(athletes_competing), athletes, staff }
}

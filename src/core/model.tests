// A slow, plain reading of SPEC.md and NOTES.md. It keeps its own records, and calls none of the
// code that it checks. tournaments.tests compares the two.
import ./delegation { Athlete, Team }
import ./draw { Fixture, Source }
import ./group_table { Points, Row }
import ./names { Code }
import ./passes { Door, Pass, Passes, Status }
import ./samples { hour, source_with_codes, with_codes }
import ./scale { Step }
import ./staff_list { Staffer, Transfer }

pub data Party {
  teams: Map<Text, Team>,
  athletes: List<Athlete>,
  staff: List<Staffer>,
  waiting: List<Transfer> = [],
}

// A result. `heard` is when each team's grace begins, if it has no more matches. `played` is when
// these two teams' result was first entered, whichever way round.
pub data Entry { winner: Text, loser: Text, is_tie: Bool, heard: Map<Text, Moment>, played: Moment }

fn Entry.teams(self) -> Set<Text> { Set.of([@winner, @loser]) }

fn Entry.score(self) -> (Set<Text>, Text?) {
  (@teams(), if @is_tie { none } else { @winner })
}

// A group's order, which has times as a result does.
pub data Ruling {
  teams: List<Text>,
  points: Map<Text, Int>,
  heard: Map<Text, Moment>,
  given: Moment,
}

// A draw that has been replaced, with the last results of the matches that have left its groups.
pub data OldDraw {
  draw: List<Fixture>,
  played: List<Fixture>,
  until: Moment,
  left: Map<Text, List<Entry>> = Map(),
}

pub data Model {
  now: Moment,
  scale: List<Step>,
  grace_by_site: List<(Text, Int)>,  // in hours
  parties: List<Party>,
  draw: List<Fixture> = [],
  entered: Map<Text, List<Entry>> = Map(),  // by match, since it was last withdrawn
  passed_over: List<(Source, Moment)> = [],
  corrected: Map<Text, Moment> = Map(),            // by match or group, its last correction
  wrongly_out: List<(Text, Moment, Moment)> = [],  // a team, from when and until when
  points: Points = Points {},
  rulings: Map<Text, List<Ruling>> = Map(),  // by group, an order and its corrections
  old_draws: List<OldDraw> = [],
  old_rulings: List<(Text, Ruling, Moment)> = [],  // a group, an order, and when it was replaced
}

fn Model.game(self, code: Str) -> Fixture? { @draw.first_where(game => game.code == code) }

// The match's result, if it counts.
pub fn Model.outcome(self, game: Fixture) -> Entry? {
  entered = try (try @entered.get(game.code)).last()
  if entered.is_tie and game.group is none { return none }
  players = @players(game)
  if players.has(entered.winner) and players.has(entered.loser) { entered } else { none }
}

// The teams that a source gives. If it `looks_ahead`, that's in any future.
fn Model.gives(self, source: Source, looks_ahead: Bool) -> List<Text> {
  feeder = match source {
    :team(team) => return [team]
    :winner_of(code) | :loser_of(code) => @game(code) else return []
    :place(place) => {
      rows = @table(place.group).filter(row => row.best <= place.rank <= row.worst)
      return rows.filter(row => looks_ahead or row.best == row.worst).map(row => row.team)
    }
  }

  if @outcome(feeder) is some(entered) {
    if entered.is_tie { return [] }
    return [if source is :winner_of(_) { entered.winner } else { entered.loser }]
  }

  if looks_ahead { @possible(feeder) } else { [] }
}

pub fn Model.sure(self, side: [Source]) -> List<Text> {
  if side.size == 1 { @gives(side[0], false) } else { [] }
}

pub fn Model.players(self, game: Fixture) -> List<Text> { @sure(game.home) + @sure(game.away) }

fn Model.possible(self, game: Fixture) -> List<Text> {
  (game.home + game.away).flat_map(source => @gives(source, true))
}

pub fn Model.unplayed(self) -> List<Fixture> { @draw.filter(game => @outcome(game) is none) }

fn Model.games(self, group: Str) -> List<Fixture> { @draw.filter(game => game.group == group) }

fn Model.played(self, group: Str) -> Map<Text, Set<Text>> {
  Map.of(
    @games(group).filter(game => @outcome(game) is not none),
    game => (game.code, Set.of(@players(game))),
  )
}

fn Model.members(self, group: Str) -> List<Text> {
  Set.of(@games(group).flat_map(game => @players(game))).keys()
}

fn Model.remaining(self, group: Str, team: Str) -> Int {
  @games(group).count(game => @players(game).has(team) and @outcome(game) is none)
}

fn Model.totals(self, group: Str) -> Map<Text, Int> {
  results = @games(group).filter_map(game => @outcome(game))
  Map.of(@members(group), team => {
    wins = results.count(it => not it.is_tie and it.winner == team)
    ties = results.count(it => it.is_tie and it.teams().has(team))
    (team, wins * @points.win + ties * @points.tie)
  })
}

fn Model.is_finished(self, group: Str) -> Bool {
  @games(group).all(game => @outcome(game) is not none)
}

// The group's order, if it counts.
fn Model.ruling(self, group: Str) -> Ruling? {
  latest = try (try @rulings.get(group)).last()
  if @is_finished(group) and latest.points == @totals(group) { latest } else { none }
}

pub fn Model.table(self, group: Str) -> List<Row> {
  (totals, ruling) = (@totals(group), @ruling(group))
  most = Map.of(totals.keys(), team => (team, totals[team] + @points.win * @remaining(group, team)))
  rows = totals.map((team, points) => {
    fixed = ruling?.teams.find(team).map(at => at + 1)
    Row {
      team,
      played: @games(group).count(game => @outcome(game)?.teams().has(team) == true),
      points,
      best: fixed else (1 + totals.count((_, other) => other > most[team])),
      worst: fixed else (totals.size - most.count((_, other) => points > other)),
    }
  })

  rows.sorted_by(row => (-row.points, row.best, row.team[..]))
}

fn Model.takes_place_in(self, group: Str?) -> Bool {
  @draw.any(game => (game.home + game.away).any(it => it is :place(place) and group == place.group))
}

fn Model.is_suspended(self, team: Str) -> Bool {
  @unplayed().any(game => @entered.get(game.code)?.last()?.teams().has(team) == true)
}

// The times that a correction gives these teams of a group, which leaves things as in `after`.
fn Model.hear(self, teams: [Text], after: Model) -> Map<Text, Moment> {
  Map.of_pairs(teams.filter_map(team => {
    is_left_out = after.is_suspended(team) and not after.is_in(team)
    goes_back = @is_in(team) and @is_suspended(team) and not is_left_out
    if goes_back { none } else { (team, @exit(team) else @now) }
  }))
}

// This and the other changes return false if they're refused.
pub fn Model.record(edit self, game: Fixture, winner: Str, loser: Str, is_tie: Bool) -> Bool {
  players = @players(game)
  if winner == loser or not players.has(winner) or not players.has(loser) { return false }
  if is_tie and game.group is none { return false }

  history = copy @entered.get(game.code) else []
  leads_on = @takes_place_in(game.group) or @draw.any(other => {
    sources = other.home + other.away
    sources.has(:winner_of(game.code)) or sources.has(:loser_of(game.code))
  })

  fresh = Entry {
    winner,
    loser,
    is_tie,
    heard: Map.of(players, team => (team, @now)),
    played: @now,
  }

  entered = match history.reversed() {
    [latest, ..] if latest.score() == fresh.score() => return true
    [_, earlier, ..] if earlier.score() == fresh.score() => earlier
    [latest, ..] if latest.teams() == fresh.teams() => Entry {
      ..fresh,
      heard: if leads_on { @hear_result(game, fresh) } else { latest.heard },
      played: latest.played,
    }
    else => fresh
  }

  before = copy self
  @entered.get_or_insert(game.code, []).push(entered)
  if history.last()?.teams() == fresh.teams() {
    is_put_back = history.reversed() is [_, earlier, ..] and earlier == entered
    @note_returns(before, if is_put_back { @corrected.get(game.code) } else { none })
    @corrected[game.code] = @now
  }

  true
}

fn Model.hear_result(self, game: Fixture, fresh: Entry) -> Map<Text, Moment> {
  var after = copy self
  after.entered[game.code].push(fresh)
  var heard = @hear(game.group.map(group => @members(group)) else [], after)
  for team in fresh.teams() { heard[team] = @exit(team) else @now }
  heard
}

pub fn Model.give_order(edit self, group: Str, teams: List<Text>) -> Bool {
  points = @totals(group)
  if not @is_finished(group) or teams.sorted() != points.keys().sorted() { return false }
  if not teams.reversed().map(team => points[team]).is_sorted() { return false }

  latest = @ruling(group) else {
    if @rulings.get(group)?.last() is some(stale) { @old_rulings.push((group, stale, @now)) }
    @rulings[group] = [Ruling { teams, points, heard: Map(), given: @now }]
    return true
  }

  if latest.teams == teams { return true }
  before = copy self
  if before.rulings[group].reversed() is [_, earlier, ..] and earlier.teams == teams {
    @rulings[group].push(earlier)
    @note_returns(before, @corrected.get(group))
  } else {
    var after = copy self
    after.rulings[group].push(Ruling { ..latest, teams })
    heard = if @takes_place_in(group) { @hear(teams, after) } else { latest.heard }
    @rulings[group].push(Ruling { ..latest, teams, heard })
    @note_returns(before, none)
  }

  @corrected[group] = @now
  true
}

// A team that a correction gives more time was wrongly out until now, but not before the mistake
// was made.
fn Model.note_returns(edit self, before: Model, mistaken: Moment?) {
  for team in @parties.flat_map(party => party.teams.keys()) {
    exit = before.exit(team) else continue
    if (@exit(team) else @now) > exit {
      @wrongly_out.push((team, max(exit, mistaken else exit), @now))
    }
  }
}

// The same tournament, if every result had been right in the first place.
fn Model.all_right(self) -> Model {
  var right = copy self
  for code, history in @entered {
    right.entered[code] = history.map(it => Entry {
      ..it,
      heard: Map.of([it.winner, it.loser], team => (team, it.played)),
    })
  }

  for _, edit history in right.rulings {
    for edit ruling in history { ruling.heard.clear() }
  }

  right
}

pub fn Model.redraw(edit self, draw: List<Fixture>) -> Bool {
  if draw.any(game => game.home.size == 1 and game.home == game.away) { return false }

  var next = Model { ..self, draw }
  if not next.is_well_drawn() { return false }

  var recoded = copy self
  recoded.take_codes(next)
  if not recoded.replace_draw(draw) { return false }
  self = recoded
  true
}

// Each of the group's matches, with its teams.
fn Model.lineup(self, group: Str) -> Map<Text, Set<Text>> {
  Map.of(@games(group), game => (game.code, Set.of(@players(game))))
}

// A group whose matches `next` has under another code has always had that code, and no other has.
fn Model.take_codes(edit self, next: Model) {
  var codes = Map<Text, Code>()
  for group in @draw.filter_map(game => game.group) {
    for code in next.draw.filter_map(game => game.group) {
      if @lineup(group) == next.lineup(code) { codes[group] = code }
    }
  }

  for code in codes.values() { _ = codes.get_or_insert(code, "{code}-{@old_draws.size}") }

  @draw = with_codes(@draw, codes)
  for edit earlier in @old_draws {
    earlier.draw = with_codes(earlier.draw, codes)
    earlier.played = with_codes(earlier.played, codes)
  }

  for edit drop in @passed_over { drop.0 = source_with_codes(drop.0, codes) }
  for edit ruling in @old_rulings { ruling.0 = codes.get(ruling.0) else ruling.0 }
  @rulings = Map.of_pairs(@rulings.map((key, it) => (Text(codes.get(key) else key), it)))
  @corrected = Map.of_pairs(@corrected.map((key, at) => (Text(codes.get(key) else key), at)))
}

fn Model.replace_draw(edit self, draw: List<Fixture>) -> Bool {
  var next = Model { ..self, draw }
  next.entered.retain((code, _) => draw.any(game => game.code == code))
  for game in @draw {
    if @outcome(game) is not none {
      if next.outcome(next.game(game.code) else return false) is none { return false }
      continue
    }

    kept = next.unplayed().filter(it => it.code == game.code).flat_map(it => it.home + it.away)
    for source in game.home + game.away {
      is_reshuffled = source is :place(place) and @played(place.group) != next.played(place.group)
      if is_reshuffled or not kept.has(source) { next.passed_over.push((source, @now)) }
    }
  }

  // Teams keep the times that they had from an order that the draw ends.
  for group in @rulings.keys().filter(it => next.ruling(it) is none) {
    ended = @ruling(group) else continue
    for team, at in ended.heard { next.passed_over.push((:team(team), at)) }
  }

  played = @draw.filter(game => @outcome(game) is not none)
  next.old_draws.push(OldDraw { draw: @draw, played, until: @now })
  for game in @draw.filter(it => it.group is not none) {
    if next.game(game.code) is some(it)
        and it.group == game.group
        and Set.of(it.home + it.away) == Set.of(game.home + game.away) {
      continue
    }

    for edit earlier in next.old_draws {
      _ = earlier.left.get_or_insert(game.code, @entered.get(game.code) else [])
    }
  }

  self = next
  true
}

// Whether each source comes from matches that are all listed earlier.
fn Model.is_well_drawn(self) -> Bool {
  for game in @draw {
    if game.group is not none and not (game.home is [:team(_)] and game.away is [:team(_)]) {
      return false
    }
  }

  for at, game in @draw {
    are_known = (game.home + game.away).all(source => match source {
      :team(_) => true
      :winner_of(code) | :loser_of(code) => @draw[..at].any(it => it.code == code)
      :place(place) =>
        place.rank <= @members(place.group).size and @draw[at..].all(it => it.group != place.group)
    })

    if not are_known { return false }
  }

  true
}

fn Model.is_in(self, team: Str) -> Bool { @unplayed().any(game => @possible(game).has(team)) }

// When the team went out, if it has.
pub fn Model.exit(self, team: Str) -> Moment? {
  if @is_in(team) { return none }
  results = @draw.filter_map(game => (try @outcome(game)).heard.get(team))
  orders = @rulings.keys().filter_map(group => (try @ruling(group)).heard.get(team))
  drops = @passed_over.filter(((source, at)) => if source is :place(place) {
    then = @as_at(at - 1ms)
    then.gives(source, true).has(team)
      and then.remaining(place.group, team) == 0
      and then.draw.any(game => (game.home + game.away).has(source))
  } else {
    @gives(source, false).has(team)
  })

  (results + orders + drops.map(((_, at)) => at) + @lost_places(team)).max()
}

// How the draw and the groups stood at this time, if their results and orders had all been right.
fn Model.as_at(self, time: Moment) -> Model {
  var then = Model {
    now: time,
    scale: [],
    grace_by_site: [],
    parties: [],
    draw: @draw,
    entered: @entered,
    points: @points,
    rulings: @rulings,
  }

  if @old_draws.first_where(it => time < it.until) is some(earlier) {
    then.draw = earlier.draw
    for code, history in earlier.left { then.entered[code] = history }
  }

  then.entered.retain((_, history) => history.last() is some(latest) and latest.played <= time)
  then.rulings.retain((_, history) => history[0].given <= time)
  for (group, ruling, until) in @old_rulings {
    if ruling.given <= time < until { then.rulings[group] = [ruling] }
  }

  then
}

// The matches that take a place that the team may finish in.
fn Model.takers(self, group: Str, team: Str) -> List<Fixture> {
  if not @members(group).has(team) { return [] }
  row = copy @table(group).first_where(it => it.team == team) else panic("a member has a row")
  @draw.filter(game => (game.home + game.away).any(source => {
    source is :place(place) and place.group == group and row.best <= place.rank <= row.worst
  }))
}

// Each time that the team had finished its matches in a group, and lost its last place there.
fn Model.lost_places(self, team: Str) -> List<Moment> {
  groups = Set.of((@draw + @old_draws.flat_map(it => it.draw)).filter_map(game => game.group))
  times = @entered.values().flat_map(history => history.map(it => it.played))
    + @rulings.values().map(history => history[0].given)
    + @old_rulings.map(((_, ruling, _)) => ruling.given)
    + @old_draws.map(it => it.until)
  Set.of(times).keys().filter(time => groups.any(group => {
    before = @as_at(time - 1ms)
    takers = before.takers(group, team)
    has_played = takers.any(game => {
      before.players(game).has(team)
        and @old_draws.any(it => it.until == time and it.played.has(game))
    })

    before.remaining(group, team) == 0
      and not takers.is_empty()
      and not has_played
      and @as_at(time).takers(group, team).is_empty()
  }))
}

fn Party.strength(self, teams: [Text]) -> Int {
  @athletes.count(athlete => athlete.teams.any(team => teams.has(team)))
}

fn Model.allowance(self, athletes: Int) -> Int {
  @scale.last_where(step => step.athletes <= athletes)?.staff else 0
}

fn Party.rank(self, id: Str) -> Size? { @staff.find_where(staffer => staffer.id == id) }

fn Party.drop_transfers(edit self, id: Str) { @waiting.retain(it => it.from != id and it.to != id) }

pub fn Party.put(edit self, staffer: Staffer) {
  if @rank(staffer.id) is some(at) { @staff[at] = staffer } else { @staff.push(staffer) }
  if not staffer.transferable { @drop_transfers(staffer.id) }
}

pub fn Party.remove(edit self, id: Str) {
  @staff.retain(staffer => staffer.id != id)
  @drop_transfers(id)
}

pub fn Model.book(edit self, at: Size, transfer: Transfer) -> Bool {
  party = @parties[at]
  giver = party.rank(transfer.from) else return false
  receiver = party.rank(transfer.to) else return false
  busy = party.waiting.map(it => it.from) + party.waiting.map(it => it.to)
  are_free =
    [party.staff[giver], party.staff[receiver]].all(it => it.transferable and not busy.has(it.id))
  if not (are_free and giver < @passes(party).allowance <= receiver) { return false }

  @parties[at].waiting.push(transfer)
  true
}

// Makes each transfer as its time comes, as a nightly job would.
pub fn Model.wait(edit self, time: Duration) {
  @now += time
  now = @now
  for edit party in @parties {
    for transfer in party.waiting.filter(it => it.due <= now) {
      giver = party.rank(transfer.from) else panic("a transfer ends with its giver")
      receiver = party.rank(transfer.to) else panic("a transfer ends with its receiver")
      if giver < receiver { party.staff.swap(giver, receiver) }
    }

    party.waiting.retain(it => it.due > now)
  }
}

fn Model.uses(self, party: Party, team: Str, site: Str) -> Bool {
  party.teams[team].sites.has(site)
    or @draw.any(game => game.venue == site and @players(game).has(team))
}

// The teams that were still in at this time, or will be if nothing more happens.
fn teams_in(exits: [(Text, Moment?)], at: Moment) -> List<Text> {
  exits.filter_map(((team, exit)) => if exit is some(since) and since <= at { none } else { team })
}

// The allowance at each hour from now back to before the start, by the right results or as they
// really stood. Each is raised to any later one, since a place that's held later hasn't gone out.
fn Model.allowances(self, party: Party) -> List<Int> {
  right = @all_right()
  exits = party.teams.keys().map(team => (team, @exit(team)))
  due = party.teams.keys().map(team => (team, right.exit(team)))
  var hours = List<Int>(), time = @now, most = 0
  while time >= hour(-1) {
    real = teams_in(exits, time).filter(team => {
      not @wrongly_out.any(((code, from, until)) => code == team and from <= time < until)
    })

    most = max(most, @allowance(max(party.strength(real), party.strength(teams_in(due, time)))))
    hours.push(most)
    time -= 1h
  }

  hours
}

// Whether this order would have given the passes to other people, now or just before any exit.
pub fn Model.moves_passes(self, party: Party, order: [Staffer]) -> Bool {
  @allowances(party).any(allowed => {
    not order.first_items(allowed).all(staffer => party.staff.first_items(allowed).has(staffer))
  })
}

// A site admits those whom it would have admitted one grace period ago, if there were no grace.
// `is_entitled` says whether the holder had a place at that time.
fn Model.pass(
  self,
  id: Str,
  exits: [(Text, Moment?)],
  users: fn(Str) -> List<Text>,
  is_entitled: fn(Moment) -> Bool,
) -> Pass {
  var doors = List<Door>()
  var status: Status = :inactive
  for (site, hours) in @grace_by_site {
    if is_entitled(@now - 1h * hours) { status = :grace }

    own = users(site)
    var shuts: Moment? = none
    for ahead in reverse 0..=hours {
      time = @now + 1h * (ahead - hours)
      teams = teams_in(exits, time)
      if not (is_entitled(time) and own.any(team => teams.has(team))) { shuts = @now + 1h * ahead }
    }

    if shuts != @now { doors.push(Door { site, until: shuts }) }
  }

  if is_entitled(@now) { status = :active }
  Pass { id, name: id, status, doors }
}

pub fn Model.passes(self, party: Party) -> Passes {
  exits = party.teams.keys().map(team => (team, @exit(team)))
  users = Map.of(@grace_by_site, ((site, _)) => {
    (site, party.teams.keys().filter(team => @uses(party, team, site)))
  })

  athletes = party.athletes.map(
    athlete => @pass(
      athlete.id,
      exits,
      site => users[site].filter(team => athlete.teams.has(team)),
      time => teams_in(exits, time).any(team => athlete.teams.has(team)),
    )
  )

  allowances = @allowances(party)
  staff = List.filled_by(
    party.staff.size,
    rank => @pass(
      party.staff[rank].id,
      exits,
      site => users[site],
      time => rank < allowances[min((@now - time) / 1h, allowances.size - 1)],
    ),
  )

  athletes_competing = party.strength(teams_in(exits, @now))
  Passes { athletes_competing, allowance: @allowance(athletes_competing), athletes, staff }
}

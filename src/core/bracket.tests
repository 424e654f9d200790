import ./samples { drawn, fixture, hour, knockout, two_ways, with_bronze }

test "a team that a new draw leaves out is out from then, until it's drawn again" {
  smaller = drawn(knockout()).redrawn(knockout()[..1], hour(3))
  expect smaller.progress().standing("nor") == :competing
  expect smaller.progress().standing("fra") == :out(hour(3))
  expect smaller.redrawn(knockout(), hour(4)).progress().standing("fra") == :competing
}

// Norway beats Denmark, and then France.
fn played_out() -> Bracket {
  var cup = drawn(knockout())
  cup.record(0, "nor", "den", hour(11))
  cup.record(1, "fra", "swe", hour(13))
  cup.record(2, "nor", "fra", hour(41))
  cup
}

test "a new draw keeps the results, and can't undo one" {
  cup = played_out()
  larger = cup.redrawn(with_bronze(), hour(50)).progress()
  expect larger.standing("fra") == :out(hour(41)) and larger.standing("den") == :competing
  expect cup.redrawn(knockout()[..2], hour(50)) fails :undoes_result
}

test "when a placement match is canceled, grace counts from the cancellation" {
  var cup = drawn(with_bronze())
  cup.record(0, "nor", "den", hour(11))
  expect cup.redrawn(knockout(), hour(30)).progress().standing("den") == :out(hour(30))
}

test "entering the same result again changes nothing" {
  var cup = played_out()
  cup.record(0, "nor", "den", hour(99))
  expect cup == played_out()
}

test "a team that a correction puts out is out from the correction" {
  var cup = drawn(knockout())
  cup.record(0, "den", "nor", hour(11))
  cup.record(0, "nor", "den", hour(20))
  expect cup.progress().standing("nor") == :competing
  expect cup.progress().standing("den") == :out(hour(20))
}

test "a team that went out in a later round keeps its grace if a correction puts it out earlier" {
  var cup = played_out()
  cup.record(1, "swe", "fra", hour(each(42, 500)))
  expect cup.progress().standing("fra") == :out(hour(41))

  cup.record(2, "nor", "swe", hour(600))
  expect cup.progress().standing("fra") == :out(hour(41))
}

test "a correction can start one team's grace and leave the other's ended" {
  var cup = played_out()
  cup.withdraw(1)
  cup.record(1, "swe", "fra", hour(50))
  cup.record(1, "fra", "swe", hour(500))
  expect cup.progress().standing("swe") == :out(hour(500))
  expect cup.progress().standing("fra") == :out(hour(50))
}

test "reversing a final lets neither team back in" {
  var cup = played_out()
  cup.record(2, "fra", "nor", hour(500))
  expect cup.progress().standing(each("nor", "fra")) == :out(hour(41))
}

test "a correction suspends later results, and undoing it brings them back" {
  var cup = played_out()
  cup.record(0, "den", "nor", hour(50))
  expect cup.progress().standing(each("den", "fra")) == :competing

  cup.record(0, "nor", "den", hour(60))
  expect cup.progress() == played_out().progress()
}

test "a suspended result ends with its match, even if that code is drawn again" {
  var cup = played_out()
  cup.record(0, "den", "nor", hour(50))
  cup = cup.redrawn(knockout()[..2], hour(51))
  cup.record(0, "nor", "den", hour(52))
  expect cup.redrawn(knockout(), hour(53)).progress().standing(each("nor", "fra")) == :competing
}

test "a result that was entered too early and withdrawn doesn't use up anyone's grace" {
  var cup = drawn(knockout())
  cup.record(0, "nor", "den", hour(1))
  cup.record(0, "den", "nor", hour(2))
  cup.withdraw(0)
  cup.record(0, "nor", "den", hour(11))
  expect cup.progress().standing("den") == :out(hour(11))
}

test "a deleted team's code starts afresh" {
  var cup = drawn(knockout()).redrawn([], hour(3))
  cup.free_team_code("nor", "1")
  expect cup.progress().standing("nor") == :competing
}

test "a draw has at most 2,000 matches" {
  many = List.filled_by(2_001, i => fixture("m{i}", "hall", 0, [:team("nor")], [:team("den")]))
  expect drawn(many) fails :too_many_matches
}

// The knockout, with a match for Iceland against one of these.
fn with_lucky_loser(candidates: Side) -> List<Fixture> {
  knockout() + [fixture("lucky", "hall", 36, [:team("isl")], candidates)]
}

test "a team that was passed over during a mistake gets its grace once that's put right" {
  var cup = drawn(with_lucky_loser([:loser_of("semi1"), :loser_of("semi2")]))
  cup.record(0, "nor", "den", hour(11))
  cup.record(0, "den", "nor", hour(20))
  cup = cup.redrawn(with_lucky_loser([:loser_of("semi2")]), hour(100))
  cup.record(0, "nor", "den", hour(101))
  expect cup.progress().standing("den") == :out(hour(100))
}

test "the real winner of a heat is out from when its winner was passed over" {
  heat = fixture("heat", "hall", 10, [:team("nor")], [:team("den")])
  open = fixture("final", "arena", 120, [:team("fra")], [:winner_of("heat"), :team("swe")])
  var cup = drawn([heat, open])
  cup.record(0, "den", "nor", hour(11))
  cup = cup.redrawn([heat, Fixture { ..open, away: [:team("swe")] }], hour(100))
  cup.record(0, "nor", "den", hour(101))
  expect cup.progress().standing("nor") == :out(hour(100))
  expect cup.progress().standing("den") == :out(hour(11))
}

test "a draw that makes a suspended result count again puts its teams out from then" {
  var cup = played_out()
  cup.record(0, "den", "nor", hour(50))
  final = Fixture { ..knockout()[2], home: [:team("nor")] }
  after = cup.redrawn(knockout()[..2] + [final], hour(100)).progress()
  expect after.standing(each("den", "fra")) == :out(hour(100))
}

test "a team that the first version dropped is still out" {
  saved = BracketV1 { dropped: Map.of_pairs([("nor", hour(3))]) }
  expect Bracket.upgrade(BracketV2.upgrade(saved)).progress().standing("nor") == :out(hour(3))
}

test "a correction that the second version saved can be put back, with its time or without" {
  var cup = played_out()
  cup.record(0, "den", "nor", hour(50))
  has_time = each(false, true)
  var upgraded = Bracket.upgrade(BracketV2 {
    matches: cup.matches,
    overturned: Map.of_pairs([("semi1", Result { winner: "nor", loser: "den", at: hour(11) })]),
    reversed: if has_time { Map.of_pairs([("semi1", hour(50))]) } else { Map() },
    absences: cup.absences,
  })

  expect (upgraded == cup) == has_time
  upgraded.record(0, "nor", "den", hour(60))
  expect upgraded.progress() == played_out().progress()
}

fn reversed(right: Result) -> Result {
  Result { ..right, winner: right.loser, loser: right.winner }
}

test "the proofs of late corrections cover other results and a settled choice" {
  var cup = drawn(with_lucky_loser([:loser_of("semi1"), :loser_of("semi2")]))
  right = Result { winner: "nor", loser: "den", at: hour(11) }
  changes: List<Change> = [
    :entry(1, "swe", "fra", hour(13)),
    :withdrawal(1),
    :entry(1, "fra", "swe", hour(14)),
    :draw(with_lucky_loser([:loser_of("semi2")]), hour(20)),
    :entry(3, "isl", "swe", hour(37)),
  ]

  corrected =
    correcting_late_leaves_no_trace(cup, 0, reversed(right), right, changes, hour(38)).mended
  expect corrected.standing("den") == :out(hour(38))
  expect withdrawing_late_leaves_no_trace(cup, 0, right, changes) succeeds

  cup.record(0, "nor", "den", hour(11))
  put_back = putting_back_late_leaves_no_trace(
    cup,
    0,
    right,
    reversed(right),
    hour(12),
    changes,
    hour(38),
  ).mended
  expect put_back.standing("den") == :out(hour(20))
}

test "a team that only a mistake kept in is out from when another of its results was corrected" {
  var cup = drawn(two_ways())
  cup.record(0, "b", "a", hour(0))
  cup.record(0, "a", "b", hour(5))
  cup.record(2, "a", "c", hour(10))
  cup.record(3, "d", "a", hour(20))
  cup.record(2, "c", "a", hour(30))
  cup.record(0, "b", "a", hour(40))
  expect cup.progress().standing("a") == :out(hour(30))
  expect cup.progress().standing(each("b", "c", "d")) == :competing
}

test "the proofs of late corrections make an exception only of a team that a mistake kept in" {
  var cup = drawn(two_ways())
  cup.record(0, "b", "a", hour(0))
  right = Result { winner: "b", loser: "a", at: hour(0) }
  changes: List<Change> = [
    :entry(2, "a", "c", hour(10)),
    :entry(3, "d", "a", hour(20)),
    :entry(2, "c", "a", hour(30)),
  ]

  outcomes =
    putting_back_late_leaves_no_trace(cup, 0, right, reversed(right), hour(5), changes, hour(40))
  expect outcomes.kept.keys() == ["a"]
  expect outcomes.clean.exit("a") == hour(30) and outcomes.plain.exit("a") == hour(20)
}

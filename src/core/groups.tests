import ./bracket { Bracket, Change }
import ./draw { Fixture, Source }
import ./samples { drawn, fixture, hour, in_group, place, round_robin, with_codes, with_final }

fn after_g5(draw: [Fixture]) -> Bracket {
  var cup = drawn(draw)
  cup.record(0, "x", "n", hour(10))
  cup.record(1, "y", "z", hour(20))
  cup.record(2, "n", "y", hour(30))
  cup.record(3, "x", "z", hour(40))
  cup.record(4, "n", "z", hour(50), is_tie: true)
  cup
}

// The hours at which n, x, y and z went out.
fn Bracket.exits(self) -> Text {
  reached = @progress()
  hours = ["n", "x", "y", "z"].map(
    team => reached.exit(team).map(at => "{(at - hour(0)) / 1h}") else "in"
  )
  hours.join(" ")
}

test "a final that's drawn late gives no grace to a team that can't reach it" {
  var cup = after_g5(round_robin())
  cup.record(5, "y", "x", hour(60))
  expect cup.exits() == "50 60 60 50"

  cup = cup.redrawn(with_final(), hour(70))
  expect cup.exits() == "50 in in 50"
  expect cup.redrawn(round_robin(), hour(80)).exits() == "50 80 80 50"
}

test "a place that's passed over before it's filled puts out all who could have filled it" {
  var cup = after_g5(with_final()).redrawn(round_robin(), hour(55))
  cup.record(5, "y", "x", hour(60))
  expect cup.exits() == "55 60 60 50"
  expect cup.redrawn(with_final(), hour(70)).exits() == "55 in in 50"
}

test "a new draw leaves the deadlines of those who stay out" {
  var cup = after_g5(with_final())
  cup.record(5, "y", "x", hour(60))
  replay = round_robin() + [in_group("g7", 80, "x", "y"), with_final()[6]]
  renamed = round_robin().map(game => Fixture { ..game, group: "h" })
    + [fixture("final", "arena", 900, [:team("x")], [:team("y")])]
  moved = [Fixture { ..in_group("g7", 80, "x", "y"), group: "h" }] + renamed
  expect cup.redrawn(each(replay, renamed, moved), hour(70)).exits() == "60 in in 50"
}

test "naming the teams of a final that has been played gives them no new grace" {
  var cup = after_g5(with_final())
  cup.record(5, "x", "y", hour(60))
  cup.record(6, "x", "n", hour(70))
  final = fixture("final", "arena", 900, [:team("x")], [:team("n")])
  expect cup.redrawn(round_robin() + [final], hour(200)).exits() == "70 70 60 50"
}

test "naming a played final's teams cuts no grace of a team that went out after it" {
  var cup = after_g5(with_final())
  cup.record(5, "x", "y", hour(60), is_tie: true)
  cup.give_order("g", ["x", "n", "y", "z"], hour(65))
  cup.record(6, "x", "n", hour(70))
  cup.withdraw_order("g")
  cup.give_order("g", ["x", "n", "y", "z"], hour(90))
  final = fixture("final", "arena", 900, [:team("x")], [:team("n")])
  expect cup.redrawn(round_robin() + [final], hour(100)).exits() == "70 70 90 50"
}

test "a withdrawn result puts nobody out, and gives fresh grace when it's entered again" {
  var cup = after_g5(with_final())
  cup.record(5, "y", "x", hour(60))
  cup.withdraw(5)
  expect cup.exits() == "in in in 50"

  cup.record(5, "y", "x", hour(80))
  expect cup.exits() == "80 in in 50"
}

test "a group leaves nothing behind if it's canceled unplayed, or for a deleted team" {
  expect drawn(with_final()).redrawn([], hour(1)).groups == Groups {}

  var cup = after_g5(with_final())
  pool = round_robin() + [in_group("g7", 80, "x", "y")][..each(0, 1)]
  cup = cup.redrawn(pool.map(game => Fixture { ..game, group: "h" }), hour(55))
  for at in 0..5 { cup.withdraw(at) }
  cup = cup.redrawn([], hour(56))
  cup.free_team_code("n", "1")
  expect cup.exits() == "in 56 56 56"
}

test "a team that a mistake put out too soon gets its right time, and one that it put out late keeps that" {
  var cup = drawn(round_robin() + [fixture("final", "arena", 900, [place(1)], [:team("w")])])
  cup.record(0, "x", "n", hour(10))
  cup.record(2, "n", "y", hour(20), is_tie: true)
  cup.record(4, "n", "z", hour(30))
  cup.record(3, "x", "z", hour(40))
  cup.record(5, "x", "y", hour(50))
  expect cup.exits() == "40 in in in"

  cup.record(2, "n", "y", hour(200))
  expect cup.exits() == "50 in in in"
  cup.record(2, "y", "n", hour(300))
  expect cup.exits() == "50 in in in"
}

test "a beaten finalist keeps its time if a result between two others takes its place away" {
  var cup = after_g5(with_final())
  cup.record(5, "x", "y", hour(60))
  cup.record(6, "x", "n", hour(70))
  cup.record(5, "y", "x", hour(200))
  expect cup.exits() == "70 in in 50"

  cup.record(5, "x", "y", hour(300))
  expect cup.exits() == "70 70 60 50"
}

test "a finalist goes back to the final's time when a corrected order makes it count again" {
  var cup = after_g5(with_final())
  cup.record(5, "x", "y", hour(60), is_tie: true)
  cup.give_order("g", ["x", "n", "y", "z"], hour(65))
  cup.record(6, "x", "n", hour(70))
  cup.withdraw_order("g")
  cup.give_order("g", ["x", "y", "n", "z"], hour(90))
  cup.give_order("g", ["x", "n", "y", "z"], hour(100))
  expect cup.exits() == "90 70 100 50"
}

test "correcting a group that leads nowhere lets nobody back in, even after an earlier correction" {
  var cup = after_g5(with_final())
  cup.record(5, "x", "y", hour(60))
  cup.record(1, "y", "z", hour(100), is_tie: true)
  cup = cup.redrawn(round_robin(), hour(110))
  cup.record(1, "z", "y", hour(120))
  expect cup.exits() == "110 110 60 110"

  cup.record(4, "n", "z", hour(130))
  expect cup.exits() == "110 110 60 50"
}

// This is how it is today. NOTES.md asks whether n should keep hour 20.
test "a knockout match's exits are lost if it's moved to a group that leads nowhere, and tied" {
  semi = Fixture { ..in_group("g1", 10, "n", "x"), group: none }
  var cup = drawn([semi, fixture("final", "arena", 20, [:winner_of("g1")], [:team("y")])])
  cup.record(0, "n", "x", hour(10))
  cup.record(1, "y", "n", hour(20))
  cup.record(0, "x", "n", hour(500))
  cup = cup.redrawn([Fixture { ..semi, group: "g" }], hour(510))
  expect cup.exits() == "20 510 510 in"

  cup.record(0, "n", "x", hour(520), is_tie: true)
  expect cup.exits() == "500 500 510 in"
}

test "a place that was passed over gives nothing to a team that a later draw moves into it" {
  var cup = after_g5(with_final())
  cup.record(5, "x", "y", hour(60))
  cup = cup.redrawn(round_robin(), hour(70))
  var split = round_robin().map(game => Fixture { ..game, group: "h" })
  split[1].group = "g"
  expect cup.redrawn(split, hour(80)).exits() == "70 70 60 50"
}

test "a team keeps the time that it had from an order, after a new draw ends that" {
  playoff = fixture("playoff", "arena", 900, [place(1)], [:team("w")])
  pool = [in_group("g1", 10, "x", "z"), in_group("g2", 20, "n", "x")]
  var cup = drawn(pool + [playoff])
  cup.record(0, "x", "z", hour(10))
  cup.record(1, "n", "x", hour(20))
  cup.give_order("g", ["n", "x", "z"], hour(30))
  cup.record(2, "w", "n", hour(40))
  cup.give_order("g", ["x", "n", "z"], hour(50))
  cup = cup.redrawn(pool + [in_group("g3", 70, "x", "z")], hour(60))
  expect cup.exits() == "40 in in in"

  cup.record(2, "x", "z", hour(70))
  cup.give_order("g", ["x", "n", "z"], hour(80))
  expect cup.exits() == "40 70 in 70"
}

test "an order that was replaced has no effect after that" {
  var cup = after_g5(with_final())
  cup.record(5, "x", "y", hour(60), is_tie: true)
  cup.give_order("g", ["x", "y", "n", "z"], hour(70))
  cup.record(1, "y", "z", hour(80), is_tie: true)
  cup.give_order("g", ["x", "n", "y", "z"], hour(85))
  cup.record(1, "y", "z", hour(90))
  if each(false, true) { cup.withdraw_order("g") }
  expect cup.exits() == "in in in 50"

  cup.give_order("g", ["x", "y", "n", "z"], hour(95))
  expect cup.exits() == "95 in in 50"
}

test "the proofs of late corrections cover ties, and date a group's teams by their real exits" {
  var cup = after_g5(with_final())
  cup.record(5, "y", "x", hour(60))
  right = Result { winner: "y", loser: "x", at: hour(60) }
  wrong = Result { ..right, is_tie: true }
  changes: List<Change> = [:tie(3, "x", "z", hour(75)), :entry(3, "x", "z", hour(76))]
  undone =
    bracket.putting_back_late_leaves_no_trace(cup, 5, right, wrong, hour(70), changes, hour(90))
  expect undone.mended.exit("n") == hour(60)

  // n was really in when another result was corrected, so that correction dates it.
  second: List<Change> = [:entry(4, "z", "n", hour(80))]
  kept = bracket.putting_back_late_leaves_no_trace(cup, 5, right, wrong, hour(70), second, hour(90))
  expect kept.kept.keys() == ["n"] and kept.mended.exit("n") == hour(80)
}

test "a tied match gives no winner and no loser, and so keeps neither team in" {
  source: Source = each(:winner_of("g1"), :loser_of("g1"))
  var cup =
    drawn([in_group("g1", 10, "x", "n"), fixture("next", "hall", 90, [source], [:team("y")])])
  cup.record(0, "x", "n", hour(10), is_tie: true)
  expect cup.exits() == "10 10 in in"
}

test "a draw puts a team out if it moves it to a place whose match has been played" {
  pool = [in_group("g1", 10, "x", "n"), in_group("g2", 20, "x", "n")]
  final = fixture("final", "arena", 900, [place(1)], [:team("w")])
  var cup = drawn(pool + [final])
  cup.record(0, "x", "n", hour(10))
  cup.record(1, "n", "x", hour(20))
  playoff = fixture("g2", "hall", 20, [place(1)], [place(2)])
  expect cup.redrawn([pool[0], playoff, final], hour(30)).exits() == "30 in in in"
}

test "a draw that swaps the places of two who have played the final gives them no new grace" {
  pool = [in_group("g1", 10, "x", "n"), Fixture { ..in_group("g2", 20, "x", "n"), group: "h" }]
  final = with_final()[6]

  // With a match that stays in h, the two groups don't just exchange codes.
  rest = [Fixture { ..in_group("g3", 20, "y", "z"), group: "h" }][..each(0, 1)]
  var cup = drawn(pool + rest + [final])
  cup.record(0, "x", "n", hour(10))
  cup.record(1, "n", "x", hour(20))
  cup.record(2 + rest.size, "n", "x", hour(30))
  swapped = [Fixture { ..pool[0], group: "h" }, Fixture { ..pool[1], group: "g" }]
  expect cup.redrawn(swapped + rest + [final], hour(200)).exits() == "30 30 in in"
}

// x and y tie at hour 60, and y is put above n at hour 70.
fn ordered() -> Bracket {
  var cup = after_g5(with_final())
  cup.record(5, "x", "y", hour(60), is_tie: true)
  cup.give_order("g", ["x", "y", "n", "z"], hour(70))
  cup
}

fn as_group_h(draw: List<Fixture>) -> List<Fixture> { with_codes(draw, Map.of_pairs([("g", "h")])) }

test "a group can get a new code after a final that its order filled" {
  var cup = ordered()
  cup.record(6, "x", "y", hour(80))
  expect cup.redrawn(as_group_h(with_final()), hour(90)).exits() == "70 80 80 50"
}

test "a group whose matches change along with its code is a new one, with no order" {
  cup = ordered().redrawn(as_group_h([in_group("g7", 80, "x", "z")] + with_final()), hour(80))
  expect cup.groups.orders.is_empty() and cup.exits() == "in in in in"
}

test "a group that loses its code to another still dates its teams" {
  other = Fixture { ..in_group("h1", 10, "v", "w"), group: "h" }
  var cup = after_g5(with_final() + [other])
  cup.record(5, "y", "x", hour(60))
  moved = round_robin().map(game => Fixture { ..game, group: "k" })
  split = [Fixture { ..moved[0], group: none }] + moved[1..]
  expect cup.redrawn(split + [Fixture { ..other, group: "g" }], hour(70)).exits() == "60 70 70 50"
}

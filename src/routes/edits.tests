// An organizer mends a slip, and nothing else changes. Every team has one athlete, housed in the
// village, and the scale gives one staff pass for each athlete.
import json
import server/scenarios { power_loss, start }
import ../core/draw { Fixture, Side }
import ../core/names { Code }
import ../core/samples { fixture, in_group, place }
import ../scenes {
  Desk, Squad, draw_body, enter_teams, open_cup, open_small_cup, wait_until, with_server,
}

// A match that's named for its home and away teams.
fn game(code: Code, group: Code = "g") -> Fixture {
  Fixture { ..in_group(code, 0, code[..1], code[1..]), group }
}

fn final(home: Side, away: Side) -> Fixture { fixture("final", "hall", 900, home, away) }

fn swapped(drawn: Fixture) -> Fixture { Fixture { ..drawn, home: drawn.away, away: drawn.home } }

// Three teams play each other, and the winner meets d.
fn one_goes_on(group: Code = "g") -> List<Fixture> {
  [game("ab", group), game("ac", group), game("bc", group), final([place(1, group)], [:team("d")])]
}

fn two_go_on(group: Code = "g") -> List<Fixture> {
  one_goes_on(group)[..3] + [final([place(1, group)], [place(2, group)])]
}

// A mistake puts b out at hour 2, though it could have come first until hour 3.
fn expect_right_time_after(draw: List<Fixture>) {
  cup = open_cup(one_goes_on(), ["b"], staff: 1)
  cup.enter_at(1, "ab", "a", "b")
  wait_until(2)
  is_put_back = each(false, true)
  if is_put_back { expect cup.enter("bc", "b", "c").status() == 200 }
  expect cup.enter("bc", "c", "b").status() == 200
  cup.enter_at(3, "ac", "a", "c")
  cup.draw_at(4, draw)
  cup.enter_at(5, "bc", "b", "c")
  expect cup.stays() == "b 51, s1 51"
}

// Norway has one athlete in from hour 3, with the mistake or without.
fn expect_no_new_grace_after(draw: List<Fixture>) {
  cup = open_cup(two_go_on(), ["a", "c"], staff: 2)
  cup.tie_at(1, "ab", "a", "b")
  cup.enter_at(2, "bc", "b", "c")
  cup.enter_at(3, "ac", "a", "c")
  cup.draw_at(4, draw)
  cup.enter_at(5, "ac", "c", "a")
  expect cup.stays() == "a 53, c active, s1 active, s2 51"
}

fn with_swap(draw: [Fixture], code: Str) -> List<Fixture> {
  draw.map(it => if it.code == code { swapped(it) } else { it })
}

test "swapping a match's sides before its correction cuts nobody's grace" with scenarios {
  with_server(() => expect_right_time_after(with_swap(one_goes_on(), each("none", "bc"))))
}

test "swapping a match's sides before its correction gives no new grace" with scenarios {
  with_server(() => expect_no_new_grace_after(with_swap(two_go_on(), each("none", "ac"))))
}

test "changing a group's code before a correction cuts nobody's grace" with scenarios {
  with_server(() => expect_right_time_after(with_swap(one_goes_on("h"), each("none", "bc"))))
}

test "changing a group's code before a correction gives no new grace" with scenarios {
  with_server(() => expect_no_new_grace_after(with_swap(two_go_on("h"), each("none", "ac"))))
}

fn two_groups(one: Code, other: Code) -> List<Fixture> {
  [game("ab", one), game("cd", other), final([place(1, one)], [place(1, other)])]
}

test "a group keeps its order under a new code, or under another group's" with scenarios {
  with_server(() => {
    cup = open_cup(two_groups("g", "k"), ["b"], staff: 1)
    cup.tie_at(1, "ab", "a", "b")
    cup.order_at(2, ["a", "b"])

    is_exchange = each(false, true)
    (code, other): (Code, Code) = if is_exchange { ("k", "g") } else { ("h", "k") }
    cup.draw_at(3, two_groups(code, other))
    expect cup.stays() == "b 50, s1 50"
    expect cup.get("/groups/{code}").json_at("order") == `{"teams":["a","b"],"counts":true}`
    expect not cup.get("/groups/{other}").body.contains("order")
    expect cup.get("/groups/g").status() == if is_exchange { 200 } else { 404 }
  })
}

fn Desk.delete_team(self, nation: Str, team: Str) {
  own = @below("/delegations/{nation}")
  expect own.delete("/athletes/{@ids[team]}").status() == 204
  expect own.delete("/teams/{team}").status() == 204
}

test "deleting one delegation's team leaves another's deadline" with scenarios {
  with_server(() => {
    cup = open_cup([game("ax")] + one_goes_on(), ["b"], staff: 1)
    cup.enter_at(1, "ab", "a", "b")
    cup.enter_at(2, "bc", "b", "c")
    cup.enter_at(3, "ax", "a", "x")
    cup.enter_at(4, "ac", "a", "c")
    cup.draw_at(5, [Fixture { ..game("ax"), group: none }] + one_goes_on())
    expect cup.delete("/matches/ax/result").status() == 204
    cup.draw_at(6, one_goes_on())
    expect cup.stays() == "b 51, s1 51"

    cup.delete_team("swe", "x")
    expect cup.stays() == "b 51, s1 51"

    _ = cup.add_team("swe", "x")
    expect cup.stays() == "b 51, s1 51" and cup.stays("swe").ends_with("x active")
  })
}

test "an order that has stopped counting still shows a deleted team" with scenarios {
  with_server(() => {
    cup = open_cup([game("ab"), game("ax")], ["b"], staff: 1)
    cup.enter_at(1, "ab", "a", "b")
    cup.enter_at(2, "ax", "a", "x")
    expect cup.order(["a", "x", "b"]).status() == 200
    expect cup.delete("/matches/ax/result").status() == 204
    cup.draw_at(3, [game("ab")])
    cup.delete_team("swe", "x")
    expect cup.get("/groups/g").json_at("order") == `{"teams":["a","x","b"],"counts":false}`
  })
}

test "staff lose a site that only a deleted team had, and keep the others" with scenarios {
  with_server(() => {
    cup = open_small_cup()
    s1 = cup.ids["s1"]
    cup.set("/sites/hotel", `{"name":"Hotel","kind":"housing"}`)
    cup.set("/delegations/nor/teams/spare", `{"name":"Spare","sites":["hotel"]}`)
    expect cup.admits(s1, "hotel") and not cup.admits(cup.ids["a"], "hotel")

    expect cup.delete("/delegations/nor/teams/spare").status() == 204
    expect not cup.admits(s1, "hotel") and cup.admits(s1, "village")
    expect cup.get("/sites/hotel/passes/{s1}").text_at("status") == "active"
  })
}

test "a team that's deleted and entered again isn't still out" with scenarios {
  with_server(() => {
    cup = enter_teams("olga")
    _ = cup.open_tournament()
    cup.set("/matches", draw_body([]))
    den = cup.below("/delegations/den")
    expect den.delete("/teams/den").status() == 204
    den.set("/teams/den", `{"name":"Denmark","sites":[]}`)
    _ = den.post("/athletes", `{"name":"Dora","teams":["den"]}`)
    expect den.get("/passes").text_at("athletes.0.status") == "active"
  })
}

test "a team that's moved to another delegation starts as competing" with scenarios {
  with_server(() => {
    cup = open_cup([game("ax")] + two_go_on(), [], staff: 1)
    cup.enter_at(1, "ab", "a", "b")
    cup.enter_at(2, "ab", "b", "a")
    cup.draw_at(3, two_go_on())
    cup.delete_team("swe", "x")
    _ = cup.add_team("nor", "x")
    expect cup.stays() == "x active, s1 active"

    power_loss()
    start([])
    expect cup.stays() == "x active, s1 active"
  })
}

test "a deleted team's suspended result never counts for a new one with its code" with scenarios {
  with_server(() => {
    heat = Fixture { ..game("ax"), group: none }
    last = final([:winner_of("ax")], [:team("d")])
    cup = open_cup([heat, last], [], staff: 1)
    _ = cup.add_team("swe", "b")
    cup.enter_at(1, "ax", "x", "a")
    cup.enter_at(2, "final", "d", "x")
    expect cup.delete("/matches/ax/result").status() == 204
    cup.draw_at(3, [Fixture { ..heat, away: [:team("b")] }, last])
    cup.delete_team("swe", "x")
    _ = cup.add_team("nor", "x")
    cup.draw_at(4, [heat, last])
    cup.enter_at(5, "ax", "x", "a")
    expect cup.stays() == "x active, s1 active"

    shown = cup.get("/matches")
    expect shown.text_at("matches.1.result.loser") == "x"
    expect shown.json_at("matches.1.result.counts") == "false"
  })
}

test "mending a staff member's name keeps their mark and their transfer" with scenarios {
  with_server(() => {
    cup = open_cup(two_go_on(), ["a"], staff: 2, transferable: ["s1", "s2"])
    nor = cup.below("/delegations/nor")
    expect cup.transfer(cup.ids["s1"], cup.ids["s2"]).status() == 201
    (s2, waiting) = ("/staff/{cup.ids["s2"]}", nor.get("/transfers").body)

    mended = nor.put(s2, `{"name":"Kari"}`)
    expect mended.status() == 200 and mended.json_at("transferable") == "true"
    expect nor.put(s2, `{"name":"Kari","transferable":null}`).status() == 400
    expect nor.get("/transfers").body == waiting

    nor.set(s2, `{"name":"Kari","transferable":false}`)
    expect nor.get("/transfers").int_at("transfers.size") == 0
    expect nor.put(s2, `{"name":"Kari N."}`).json_at("transferable") == "false"
    expect nor.post("/staff", `{"name":"Ola"}`).json_at("transferable") == "false"
  })
}

// All that's shown of Norway's people.
fn Desk.people(self) -> Text {
  lists = ["athletes", "staff", "transfers", "passes"]
  lists.map(list => @get("/delegations/nor/{list}").body).join("\n")
}

test "changing only a person's name changes nothing else" with scenarios {
  with_server(() => {
    cup = enter_teams("olga")
    Squad { athlete, coach, physio, cook } = cup.open_tournament()
    expect cup.transfer(physio, cook).status() == 201
    is_out = each(false, true)
    if is_out { cup.enter_at(10, "semi1", "den", "nor") }
    wait_until(each(11, 20))  // before the changeover, and after it

    people = [(athlete, "Ada"), (coach, "Coach"), (physio, "Physio"), (cook, "Cook")]
    for (id, name) in people {
      expected = cup.people().replace("\"{name}\"", "\"{name} N.\"")
      sent = json.object().put("name", "{name} N.")
      if id == athlete {
        teams: List<Text> = ["nor"]
        cup.set("/delegations/nor/athletes/{id}", sent.put("teams", teams).finish())
      } else {
        cup.set("/delegations/nor/staff/{id}", sent.finish())
      }

      expect cup.people() == expected
    }
  })
}

test "renaming a delegation keeps its teams, people, transfers and passes" with scenarios {
  with_server(() => {
    cup = open_small_cup()
    expect cup.transfer(cup.ids["s1"], cup.ids["s2"]).status() == 201
    before = cup.people()

    renamed = cup.put("/delegations/nor", `{"name":"Norge"}`)
    expect renamed.status() == 200 and renamed.text_at("name") == "Norge"
    expect renamed.json_at("teams") == `[{"code":"a","name":"Team","sites":["village"]}]`
    expect cup.people() == before
  })
}

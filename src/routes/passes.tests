import server/scenarios { move_clock }
import ../core/samples { fixture }
import ../scenes { draw_body, enter_teams, open_small_cup, with_server }

test "the gates follow a team through a win and a loss" with scenarios {
  with_server(() => {
    cup = enter_teams("olga")
    (squad, gate) = (cup.open_tournament(), cup.appoint("gus", `"gate"`))
    travelers = [squad.athlete, squad.coach, squad.physio]
    expect travelers.all(id => gate.admits(id, "hall") and not gate.admits(id, "arena"))
    expect not gate.admits(squad.cook, "village")

    _ = cup.enter("semi1", "nor", "den")
    expect travelers.all(id => gate.admits(id, "arena"))

    _ = cup.enter("semi2", "fra", "swe")
    _ = cup.enter("final", "fra", "nor")
    move_clock(47h)
    expect travelers.all(id => gate.admits(id, "village") and not gate.admits(id, "gym"))
    move_clock(1h)
    expect not travelers.any(id => gate.admits(id, "village"))
  })
}

test "a gate sees one pass at a time, and a manager only their own delegation's" with scenarios {
  with_server(() => {
    cup = enter_teams("olga")
    squad = cup.open_tournament()
    (gate, dane) = (cup.appoint("gus", `"gate"`), cup.appoint("dan", `{"manager":"den"}`))
    expect dane.get("/delegations/den/passes").int_at("allowance") == 0
    expect dane.get("/sites/hall/passes/{squad.coach}").status() == 403
    for part in ["passes", "athletes", "staff"] {
      expect [gate, dane].all(desk => desk.get("/delegations/nor/{part}").status() == 403)
    }

    _ = cup.delete("/delegations/nor/staff/{squad.coach}")
    expect gate.get("/sites/hall/passes/{squad.coach}").status() == 404
    expect gate.admits(squad.cook, "hall")
  })
}

test "a pass doesn't open another team's housing or training hall" with scenarios {
  with_server(() => {
    cup = enter_teams("olga")
    squad = cup.open_tournament()
    cup.set("/sites/hotel", `{"name":"Hotel","kind":"housing"}`)
    cup.set("/sites/pool", `{"name":"Pool","kind":"training_hall"}`)
    cup.set("/delegations/den/teams/den", `{"name":"Denmark","sites":["hotel","pool"]}`)
    for id in [squad.athlete, squad.coach] {
      expect cup.admits(id, "village") and cup.admits(id, "gym")
      expect not cup.admits(id, "hotel") and not cup.admits(id, "pool")
    }

    // Staff serve all of their delegation's teams, but an athlete has only their own.
    cup.set("/delegations/nor/teams/nor-b", `{"name":"Norway B","sites":["hotel"]}`)
    expect cup.admits(squad.coach, "hotel") and not cup.admits(squad.athlete, "hotel")
  })
}

test "changes to the scale, the athletes and the grace hours reach the gates at once"
    with scenarios {
  with_server(() => {
    cup = enter_teams("olga")
    squad = cup.open_tournament()
    staff = [squad.coach, squad.physio, squad.cook]
    expect cup.patch("", `{"scale":[{"athletes":1,"staff":1},{"athletes":2,"staff":3}]}`).status()
      == 200
    expect staff.map(id => cup.admits(id, "hall")) == [true, false, false]

    bea = cup.post("/delegations/nor/athletes", `{"name":"Bea","teams":["nor"]}`).text_at("id")
    expect staff.all(id => cup.admits(id, "hall"))
    expect cup.delete("/delegations/nor/athletes/{bea}").status() == 204
    expect cup.get("/sites/hall/passes/{bea}").status() == 404
    expect staff.map(id => cup.admits(id, "hall")) == [true, false, false]

    _ = cup.enter("semi1", "den", "nor")
    move_clock(5h)
    expect cup.admits(squad.coach, "village") and not cup.admits(squad.coach, "hall")
    expect cup.patch("", `{"grace_hours":{"venue":6,"housing":5}}`).status() == 200
    expect cup.admits(squad.coach, "hall") and not cup.admits(squad.coach, "village")
  })
}

test "a pass can't be checked at a site that the championship hasn't got" with scenarios {
  with_server(() => {
    cup = open_small_cup()
    cup.set("/matches", draw_body([fixture("ab", "hall", 10, [:team("a")], [:team("b")])]))
    cup.enter_at(10, "ab", "b", "a")
    expect cup.admits(cup.ids["s1"], "village")
    expect cup.get("/sites/moon/passes/{cup.ids["s1"]}").status() == 404
  })
}

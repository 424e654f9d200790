import server/scenarios { move_clock }
import ../core/samples { fixture }
import ../scenes { Squad, draw_body, enter_teams, with_server }

test "new staff join the bottom of the list, and an edit keeps their place" with scenarios {
  with_server(() => {
    nor = enter_teams("olga").below("/delegations/nor")
    coach = nor.post("/staff", `{"name":"Coach"}`).text_at("id")
    _ = nor.post("/staff", `{"name":"Cook"}`)
    nor.set("/staff/{coach}", `{"name":"Head coach"}`)
    expect nor.get("/staff").text_at("staff.0.name") == "Head coach"

    expect nor.delete("/staff/{coach}").status() == 204
    expect nor.put("/staff/{coach}", `{"name":"Coach"}`).status() == 404
    expect nor.get("/staff").text_at("staff.0.name") == "Cook"
  })
}

test "a delegation ranks freely until play begins, and after that can't let anyone in"
    with scenarios {
  with_server(() => {
    cup = enter_teams("olga")
    Squad { coach, physio, cook, .. } = cup.open_tournament()
    nina = cup.appoint("nina", `{"manager":"nor"}`)
    expect nina.rank([cook, coach, physio]).status() == 200
    expect cup.admits(cook, "hall") and not cup.admits(physio, "hall")

    move_clock(10h)
    expect nina.rank([coach, cook, physio]).status() == 200
    expect nina.rank([coach, physio, cook]).text_at("error") == "needs_transfer"
    expect cup.rank([coach, physio, cook]).status() == 200
  })
}

test "a ranking lists each of the staff once, and comes from their own delegation" with scenarios {
  with_server(() => {
    cup = enter_teams("olga")
    Squad { athlete, coach, physio, cook } = cup.open_tournament()
    expect cup.rank([coach, physio]).status() == 400
    expect cup.rank([coach, physio, coach]).status() == 400
    expect cup.rank([coach, physio, athlete]).status() == 400
    expect cup.appoint("dan", `{"manager":"den"}`).rank([cook, physio, coach]).status() == 403
  })
}

test "a walkover begins play, though no match has started" with scenarios {
  with_server(() => {
    cup = enter_teams("olga")
    Squad { coach, physio, cook, .. } = cup.open_tournament()
    nina = cup.appoint("nina", `{"manager":"nor"}`)
    expect cup.enter("semi2", "fra", "swe").status() == 200
    expect nina.rank([cook, coach, physio]).text_at("error") == "needs_transfer"
    expect not cup.admits(cook, "village")
  })
}

test "a ranking can't hand an active pass to someone who is in grace" with scenarios {
  with_server(() => {
    cup = enter_teams("olga")
    Squad { coach, physio, cook, .. } = cup.open_tournament()
    nina = cup.appoint("nina", `{"manager":"nor"}`)
    _ = cup.patch("", `{"scale":[{"athletes":1,"staff":1},{"athletes":2,"staff":2}]}`)
    cup.set("/delegations/nor/teams/nor-b", `{"name":"Norway B","sites":["village"]}`)
    _ = cup.post("/delegations/nor/athletes", `{"name":"Bea","teams":["nor-b"]}`)
    _ = cup.enter("semi1", "den", "nor")

    expect nina.transfer(coach, physio).text_at("error") == "not_transferable"
    expect nina.rank([physio, coach, cook]).status() == 409
    move_clock(48h)
    expect cup.admits(coach, "village") and not cup.admits(physio, "village")
  })
}

test "a ranking can't hand on a pass that has no doors yet" with scenarios {
  with_server(() => {
    cup = enter_teams("olga")
    Squad { coach, physio, cook, .. } = cup.open_tournament()
    nina = cup.appoint("nina", `{"manager":"nor"}`)
    cup.set("/delegations/nor/teams/nor", `{"name":"The hosts","sites":[]}`)
    open = fixture("playoff", "hall", 0, [:team("den")], [:team("nor"), :team("swe")])
    cup.set("/matches", draw_body([open]))
    expect nina.rank([cook, physio, coach]).status() == 409
  })
}

test "a ranking can't change whose passes a correction restores" with scenarios {
  with_server(() => {
    cup = enter_teams("olga")
    Squad { coach, physio, cook, .. } = cup.open_tournament()
    nina = cup.appoint("nina", `{"manager":"nor"}`)
    _ = cup.enter("semi1", "den", "nor")
    move_clock(48h)
    expect nina.rank([physio, coach, cook]).status() == 200
    expect nina.rank([physio, cook, coach]).status() == 409

    _ = cup.enter("semi1", "nor", "den")
    expect cup.admits(coach, "arena") and not cup.admits(cook, "arena")
  })
}

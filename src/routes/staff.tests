import server/scenarios { move_clock }
import ../scenes { Squad, enter_teams, with_server }

test "new staff join the bottom of the list, and an edit keeps their place" with scenarios {
  with_server(() => {
    nor = enter_teams("olga").below("/delegations/nor")
    coach = nor.post("/staff", `{"name":"Coach"}`).text_at("id")
    _ = nor.post("/staff", `{"name":"Cook"}`)
    nor.set("/staff/{coach}", `{"name":"Head coach"}`)
    expect nor.get("/staff").text_at("staff.0.name") == "Head coach"

    expect nor.delete("/staff/{coach}").status() == 204
    expect nor.put("/staff/{coach}", `{"name":"Coach"}`).status() == 404
    expect nor.get("/staff").text_at("staff.0.name") == "Cook"
  })
}

test "a delegation ranks freely until play begins, and after that can't let anyone in"
    with scenarios {
  with_server(() => {
    cup = enter_teams("olga")
    Squad { coach, physio, cook, .. } = cup.open_tournament()
    nina = cup.appoint("nina", `{"manager":"nor"}`)
    expect nina.rank([cook, coach, physio]).status() == 200
    expect cup.admits(cook, "hall") and not cup.admits(physio, "hall")

    move_clock(10h)
    expect nina.rank([coach, cook, physio]).status() == 200
    expect nina.rank([coach, physio, cook]).text_at("error") == "needs_transfer"
    expect cup.rank([coach, physio, cook]).status() == 200
  })
}

test "a ranking lists each of the staff once, and comes from their own delegation" with scenarios {
  with_server(() => {
    cup = enter_teams("olga")
    Squad { athlete, coach, physio, cook } = cup.open_tournament()
    expect cup.rank([coach, physio]).status() == 400
    expect cup.rank([coach, physio, coach]).status() == 400
    expect cup.rank([coach, physio, athlete]).status() == 400
    expect cup.appoint("dan", `{"manager":"den"}`).rank([cook, physio, coach]).status() == 403
  })
}

test "a walkover begins play, though no match has started" with scenarios {
  with_server(() => {
    cup = enter_teams("olga")
    Squad { coach, physio, cook, .. } = cup.open_tournament()
    nina = cup.appoint("nina", `{"manager":"nor"}`)
    expect cup.enter("semi2", "fra", "swe").status() == 200
    expect nina.rank([cook, coach, physio]).text_at("error") == "needs_transfer"
    expect not cup.admits(cook, "village")
  })
}

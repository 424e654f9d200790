import server/scenarios { move_clock }
import ../core/samples { fixture }
import ../scenes { draw_body, enter_teams, open_small_cup, refusal, with_server }

test "a preview of tomorrow's loss has tonight's transfer, and changes nothing" with scenarios {
  with_server(() => {
    cup = enter_teams("olga")
    squad = cup.open_tournament()
    nor = cup.appoint("nina", `{"manager":"nor"}`).below("/delegations/nor")
    _ = cup.enter("semi1", "nor", "den")
    _ = cup.transfer(squad.physio, squad.cook)
    real = (cup.get("/matches").body, nor.get("/passes").body)

    loss = nor.get("/preview?lose=nor")
    expect loss.json_at("matches") == `["final"]`
    expect (loss.int_at("before.allowance"), loss.int_at("after.allowance")) == (2, 0)
    expect loss.json_at("changed") == json.encode([squad.athlete, squad.coach, squad.cook])
    expect loss.json_at("after.staff.1.doors.3")
      == `{"site":"village","until":"2027-03-05T01:00:00.000Z"}`
    expect (cup.get("/matches").body, nor.get("/passes").body) == real
  })
}

test "a win does what its preview showed" with scenarios {
  with_server(() => {
    cup = enter_teams("olga")
    _ = cup.open_tournament()
    nor = cup.below("/delegations/nor")
    expect nor.get("/preview").status() == 400
    expect nor.get("/preview?win=den").status() == 400

    win = nor.get("/preview?win=nor")
    expect win.int_at("changed.size") == 3
    move_clock(10h)
    _ = cup.enter("semi1", "nor", "den")
    expect nor.get("/passes").body == win.json_at("after")
  })
}

test "a preview of two matches is as of the later, when the first loser's grace has partly run"
    with scenarios {
  with_server(() => {
    cup = enter_teams("olga")
    _ = cup.open_tournament()
    nor = cup.below("/delegations/nor")
    nor.set("/teams/nor-b", `{"name":"Norway B","sites":["village"]}`)
    _ = nor.post("/athletes", `{"name":"Bea","teams":["nor-b"]}`)
    opener = fixture("opener", "annex", 2, [:team("nor-b")], [:team("swe")])
    expect cup.patch("/matches", draw_body([opener])).status() == 200

    losses = nor.get("/preview?lose=nor&lose=nor-b")
    expect losses.text_at("at") == "2027-03-01T19:00:00.000Z"
    expect losses.json_at("after.athletes.1.doors")
      == `[{"site":"village","until":"2027-03-03T11:00:00.000Z"}]`
  })
}

test "a team with no match left can't be previewed" with scenarios {
  with_server(() => {
    cup = open_small_cup()
    cup.set("/matches", draw_body([fixture("ab", "hall", 10, [:team("a")], [:team("b")])]))
    cup.enter_at(10, "ab", "b", "a")
    expect refusal(cup.get("/delegations/nor/preview?win=a")) == "409 no_next_match"
  })
}

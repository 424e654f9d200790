// What a correction does to passes. groups.tests has the corrections that are in a group.
import json
import server/scenarios { move_clock, power_loss, start }
import ../core/draw { Fixture }
import ../core/names { Code }
import ../core/samples { fixture }
import ../scenes { draw_body, enter_teams, open_cup, stays_in, with_server }

test "a correction restores every pass, even after grace has run out and the power has failed"
    with scenarios {
  with_server(() => {
    cup = enter_teams("olga")
    squad = cup.open_tournament()
    _ = cup.below("/delegations/den").post("/athletes", `{"name":"Dan","teams":["den"]}`)
    _ = cup.enter("semi1", "nor", "den")
    move_clock(50h)
    before = ["nor", "den"].map(code => cup.get("/delegations/{code}/passes").body)

    _ = cup.enter("semi1", "den", "nor")
    move_clock(50h)
    expect not cup.admits(squad.coach, "village")
    power_loss()
    start([])

    _ = cup.enter("semi1", "nor", "den")
    expect ["nor", "den"].map(code => cup.get("/delegations/{code}/passes").body) == before
  })
}

test "a correction after a choice was settled gives the grace to the team that was passed over"
    with scenarios {
  with_server(() => {
    cup = enter_teams("olga")
    squad = cup.open_tournament()
    var final = fixture("final", "arena", 200, [:team("fra")], [:winner_of("semi1"), :team("swe")])
    expect cup.patch("/matches", draw_body([final])).status() == 200
    _ = cup.enter("semi1", "den", "nor")
    move_clock(100h)
    final.away = [:team("swe")]
    expect cup.patch("/matches", draw_body([final])).status() == 200
    expect not cup.admits(squad.coach, "village")
    power_loss()
    start([])

    _ = cup.enter("semi1", "nor", "den")
    move_clock(47h)
    expect cup.admits(squad.coach, "village")
    move_clock(1h)
    expect not cup.admits(squad.coach, "village")
  })
}

test "a correction doesn't let in a team that had already gone out in a later round"
    with scenarios {
  with_server(() => {
    cup = enter_teams("olga")
    squad = cup.open_tournament()
    _ = cup.enter("semi1", "nor", "den")
    _ = cup.enter("semi2", "fra", "swe")
    _ = cup.enter("final", "fra", "nor")
    move_clock(500h)
    expect cup.enter("semi1", "den", "nor").status() == 200
    power_loss()
    start([])

    for id in [squad.athlete, squad.coach] {
      expect not cup.admits(id, "hall") and not cup.admits(id, "village")
    }
  })
}

fn semifinal(home: Code, away: Code) -> List<Fixture> {
  [
    fixture("semi", "hall", 0, [:team(home)], [:team(away)]),
    fixture("final", "hall", 900, [:winner_of("semi")], [:team("den")]),
  ]
}

fn only_match() -> List<Fixture> { [fixture("only", "hall", 10, [:team("c")], [:team("swe")])] }

test "a correction that swaps two teams lets in no staff who had left" with scenarios {
  with_server(() => {
    cup = open_cup(semifinal("a", "b"), ["a", "b"], staff: 4)
    cup.enter_at(0, "semi", "b", "a")
    cup.enter_at(100, "semi", "a", "b")
    expect cup.stays(only: "athletes") == "a active, b 148"
    expect cup.stays(only: "staff") == "s1 active, s2 inactive, s3 inactive, s4 inactive"
    expect cup.admits(cup.ids["s1"], "village") and not cup.admits(cup.ids["s2"], "village")
  })
}

test "staff who are in grace when a correction swaps two teams keep their deadline" with scenarios {
  with_server(() => {
    cup = open_cup(semifinal("a", "b"), ["a", "b"], staff: 4)
    cup.enter_at(0, "semi", "b", "a")
    cup.enter_at(1, "semi", "a", "b")
    expect cup.stays(only: "athletes") == "a active, b 49"
    expect cup.stays(only: "staff") == "s1 active, s2 48, s3 inactive, s4 inactive"
  })
}

test "staff get the deadlines of the right result where those are later, even after a restart"
    with scenarios {
  with_server(() => {
    cup = open_cup(semifinal("a", "b") + only_match(), ["a", "a", "b", "c"], staff: 4)
    cup.enter_at(0, "semi", "b", "a")
    cup.enter_at(10, "only", "swe", "c")
    cup.enter_at(20, "semi", "a", "b")
    expect cup.stays(only: "staff") == "s1 active, s2 active, s3 58, s4 48"

    power_loss()
    start([])
    expect cup.stays(only: "staff") == "s1 active, s2 active, s3 58, s4 48"
  })
}

test "only a place that a correction puts out counts from it, in rankings and previews too"
    with scenarios {
  with_server(() => {
    cup = open_cup(semifinal("a", "b") + only_match(), ["a", "b", "b", "c"], staff: 4)
    nina = cup.appoint("nina", `{"manager":"nor"}`)
    cup.enter_at(0, "semi", "b", "a")
    cup.enter_at(10, "only", "swe", "c")
    cup.enter_at(20, "semi", "a", "b")
    expect cup.stays(only: "staff") == "s1 active, s2 68, s3 58, s4 48"

    move_clock(1h)
    refused = nina.rank(["s1", "s3", "s2", "s4"].map(name => cup.ids[name]))
    expect refused.status() == 409 and refused.text_at("error") == "needs_transfer"

    final = fixture("final", "hall", 30, [:winner_of("semi")], [:team("den")])
    expect cup.patch("/matches", draw_body([final])).status() == 200
    shown = json.parse(nina.get("/delegations/nor/preview?lose=a").body)
    expect stays_in(shown.at("before"), only: "staff") == "s1 active, s2 68, s3 58, s4 48"
    expect stays_in(shown.at("after"), only: "staff") == "s1 78, s2 68, s3 58, s4 48"
  })
}

test "a correction that brings a team back from a later round lets in no staff who had left"
    with scenarios {
  with_server(() => {
    draw = [
      fixture("quarter", "hall", 0, [:team("b")], [:team("fra")]),
      fixture("semi", "hall", 10, [:winner_of("quarter")], [:team("d")]),
      fixture("final", "hall", 900, [:winner_of("semi")], [:team("den")]),
    ]
    cup = open_cup(draw, ["b", "d"], staff: 4)
    cup.enter_at(0, "quarter", "b", "fra")
    cup.enter_at(10, "semi", "b", "d")
    cup.enter_at(100, "quarter", "fra", "b")
    expect cup.stays(only: "athletes") == "b 148, d active"
    expect cup.stays(only: "staff") == "s1 active, s2 inactive, s3 inactive, s4 inactive"
  })
}

test "a correction gives back the grace that the mistake cut short" with scenarios {
  with_server(() => {
    cup = open_cup(semifinal("a", "fra") + only_match(), ["a", "c"], staff: 4)
    cup.enter_at(0, "semi", "fra", "a")
    cup.enter_at(10, "only", "swe", "c")
    cup.enter_at(20, "semi", "a", "fra")
    expect cup.stays(only: "staff") == "s1 active, s2 58, s3 inactive, s4 inactive"
  })
}

test "changes to the scale and the athletes apply at once to a correction's deadlines"
    with scenarios {
  with_server(() => {
    cup = open_cup(semifinal("a", "b"), ["a", "b"], staff: 4)
    cup.enter_at(0, "semi", "b", "a")
    cup.enter_at(20, "semi", "a", "b")
    _ = cup.post("/delegations/nor/athletes", `{"name":"Bea","teams":["b"]}`)
    expect cup.stays(only: "staff") == "s1 active, s2 68, s3 48, s4 inactive"

    _ = cup.patch("", `{"scale":[{"athletes":1,"staff":1},{"athletes":3,"staff":4}]}`)
    expect cup.stays(only: "staff") == "s1 active, s2 48, s3 48, s4 48"
  })
}

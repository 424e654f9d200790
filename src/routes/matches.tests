import server/scenarios
import ../core/samples { fixture, knockout }
import ../scenes { draw_body, enter_teams, open_small_cup, refusal, with_server }

test "a draw is saved, and can be changed a match at a time" with scenarios {
  with_server(() => {
    cup = enter_teams("olga")
    cup.set("/matches", draw_body(knockout()))
    moved = fixture("semi1", "annex", 11, [:team("nor")], [:team("den")])
    bronze = fixture("bronze", "hall", 36, [:loser_of("semi1")], [:loser_of("semi2")])
    expect cup.patch("/matches", draw_body([bronze, moved])).status() == 200

    shown = cup.get("/matches")
    expect shown.text_at("matches.0.venue") == "annex"
    expect shown.text_at("matches.0.home_team") == "nor"
    expect shown.json_at("matches.3.home") == `[{"loser_of":"semi1"}]`
    expect cup.delete("/sites/arena").status() == 409
    expect cup.delete("/delegations/nor/teams/nor").status() == 409
  })
}

test "a draw can only name venues, teams and matches that exist" with scenarios {
  with_server(() => {
    cup = enter_teams("olga")
    for (bad, code) in [
      (fixture("a", "gym", 0, [:team("nor")], [:team("den")]), "unknown_site"),
      (fixture("a", "hall", 0, [:team("nor")], [:team("isl")]), "unknown_team"),
      (fixture("a", "hall", 0, [:team("nor")], [:loser_of("b")]), "unknown_match"),
    ] {
      expect cup.put("/matches", draw_body([bad])).text_at("error") == code
    }
  })
}

test "a draw can't list a match twice, or have a team play itself" with scenarios {
  with_server(() => {
    cup = open_small_cup()
    cup.set("/matches", draw_body([fixture("ab", "hall", 10, [:team("a")], [:team("b")])]))
    before = cup.get("/matches").body

    cd = fixture("cd", "hall", 10, [:team("c")], [:team("d")])
    cc = fixture("cc", "hall", 10, [:team("c")], [:team("c")])
    for (body, code) in [
      (draw_body([cd, cd]), "repeated_code"),
      (draw_body([cc]), "plays_itself"),
    ] {
      expect refusal(cup.put("/matches", body)) == "400 {code}"
      expect refusal(cup.patch("/matches", body)) == "400 {code}"
      expect cup.get("/matches").body == before
    }
  })
}

import tasks
import server/scenarios
import ../core/samples { in_group, knockout }
import ../scenes { draw_body, enter_teams, with_server }

test "a result moves its winner on, until it's corrected or withdrawn" with scenarios {
  with_server(() => {
    cup = enter_teams("olga")
    cup.set("/matches", draw_body(knockout()))
    expect cup.enter("final", "nor", "fra").text_at("error") == "wrong_teams"
    expect cup.enter("semi9", "nor", "den").status() == 404

    for (winner, loser) in [("nor", "den"), ("den", "nor")] {
      expect cup.enter("semi1", winner, loser).status() == 200
      expect cup.get("/matches").text_at("matches.2.home_team") == winner
    }

    expect cup.delete("/matches/semi1/result").status() == 204
    expect not cup.get("/matches").json_at("matches.2").contains("home_team")
  })
}

test "a group match can end in a tie, and no other can" with scenarios {
  with_server(() => {
    cup = enter_teams("olga")
    cup.set("/matches", draw_body([in_group("semi1", 0, "nor", "den")] + knockout()[1..]))
    expect cup.tie("semi2", "fra", "swe").text_at("error") == "no_tie"
    for other in ["nor", "fra"] {
      expect cup.tie("semi1", "nor", other).text_at("error") == "wrong_teams"
    }

    tie = cup.tie("semi1", "den", "nor")
    expect tie.json_at("result").starts_with(`{"tied":["den","nor"],"at":`)
    expect cup.tie("semi1", "nor", "den").body == tie.body
    expect not cup.get("/matches").json_at("matches.2").contains("home_team")
    expect cup.put("/matches", draw_body(knockout())).text_at("error") == "undoes_result"

    for bad in [
      `{}`,
      `{"winner":"nor"}`,
      `{"tied":["nor"]}`,
      `{"tied":["nor","den","fra"]}`,
      `{"tied":["nor","den"],"winner":"nor","loser":"den"}`,
    ] {
      expect cup.put("/matches/semi1/result", bad).status() == 400
    }

    expect cup.put("/matches/semi2/result", `{"winner":"fra"}`).text_at("field") == "loser"
  })
}

test "whatever fails, results that were entered together and acknowledged are kept" with scenarios {
  with_server(() => {
    cup = enter_teams("olga")
    cup.set("/matches", draw_body(knockout()))
    played = [("semi1", "nor", "den"), ("semi2", "fra", "swe")]
    replies =
      simulate(() => tasks.map_index(2, i => cup.enter(played[i].0, played[i].1, played[i].2)))

    saved = cup.get("/matches")
    for i, reply in replies {
      if reply.end is :status(200) {
        expect saved.text_at("matches.{i}.result.winner") == played[i].1
      }
    }
  })
}

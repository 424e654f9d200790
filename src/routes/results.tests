import tasks
import server/scenarios
import ../core/samples { knockout }
import ../scenes { draw_body, enter_teams, with_server }

test "a result moves its winner on, until it's corrected or withdrawn" with scenarios {
  with_server(() => {
    cup = enter_teams("olga")
    cup.set("/matches", draw_body(knockout()))
    expect cup.enter("final", "nor", "fra").text_at("error") == "wrong_teams"
    expect cup.enter("semi9", "nor", "den").status() == 404

    for (winner, loser) in [("nor", "den"), ("den", "nor")] {
      expect cup.enter("semi1", winner, loser).status() == 200
      expect cup.get("/matches").text_at("matches.2.home_team") == winner
    }

    expect cup.delete("/matches/semi1/result").status() == 204
    expect not cup.get("/matches").json_at("matches.2").contains("home_team")
  })
}

test "whatever fails, results that were entered together and acknowledged are kept" with scenarios {
  with_server(() => {
    cup = enter_teams("olga")
    cup.set("/matches", draw_body(knockout()))
    played = [("semi1", "nor", "den"), ("semi2", "fra", "swe")]
    replies =
      simulate(() => tasks.map_index(2, i => cup.enter(played[i].0, played[i].1, played[i].2)))

    saved = cup.get("/matches")
    for i, reply in replies {
      if reply.end is :status(200) {
        expect saved.text_at("matches.{i}.result.winner") == played[i].1
      }
    }
  })
}

import server/scenarios
import ../scenes { enter_teams, open_small_cup, refusal, sign_up, with_server }

test "a manager sees only their own delegation, and can't change its teams" with scenarios {
  with_server(() => {
    cup = enter_teams("olga")
    nina = cup.appoint("nina", `{"manager":"nor"}`)
    expect cup.get("/delegations").int_at("delegations.size") == 4
    expect nina.get("/delegations").int_at("delegations.size") == 1
    expect nina.get("/delegations").text_at("delegations.0.teams.0.code") == "nor"
    expect nina.delete("/delegations/nor/teams/nor").status() == 403

    _ = sign_up("max")
    expect cup.put("/roles/max", `{"role":{"manager":"atlantis"}}`).status() == 400
  })
}

test "a team has a code of its own, and can't be given a venue" with scenarios {
  with_server(() => {
    cup = enter_teams("olga")
    expect cup.put("/delegations/nor/teams/den", `{"name":"B","sites":[]}`).status() == 409
    expect cup.put("/delegations/nor/teams/b", `{"name":"B","sites":["arena"]}`).status() == 400
    expect cup.put("/delegations/nor/teams/b", `{"name":"B","sites":["moon"]}`).status() == 400
  })
}

test "nothing is deleted while it's in use" with scenarios {
  with_server(() => {
    cup = enter_teams("olga")
    expect cup.delete("/sites/gym").status() == 409
    expect cup.delete("/delegations/nor").status() == 409
    expect cup.delete("/delegations/nor/teams/nor").status() == 204

    _ = cup.appoint("nina", `{"manager":"nor"}`)
    expect cup.delete("/delegations/nor").status() == 409
    expect cup.delete("/roles/nina").status() == 204
    expect cup.delete("/delegations/nor").status() == 204
  })
}

test "a delegation that has only staff can't be deleted until they're removed" with scenarios {
  with_server(() => {
    iceland = open_small_cup().below("/delegations/isl")
    iceland.set("", `{"name":"Iceland"}`)
    id = iceland.add("/staff", `{"name":"Inga"}`)
    expect refusal(iceland.delete("")) == "409 in_use"

    expect iceland.delete("/staff/{id}").status() == 204
    expect iceland.delete("").status() == 204
  })
}

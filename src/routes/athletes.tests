import server/scenarios
import ../scenes { enter_teams, with_server }

test "an athlete belongs to teams of their own delegation" with scenarios {
  with_server(() => {
    nor = enter_teams("olga").below("/delegations/nor")
    expect nor.post("/athletes", `{"name":"Ada","teams":["den"]}`).status() == 400
    expect nor.post("/athletes", `{"name":"Ada","teams":[]}`).status() == 400

    id = nor.post("/athletes", `{"name":"Ada","teams":["nor"]}`).text_at("id")
    nor.set("/athletes/{id}", `{"name":"Ada H","teams":["nor"]}`)
    expect nor.get("/athletes").text_at("athletes.0.name") == "Ada H"
    expect nor.delete("/teams/nor").status() == 409

    expect nor.delete("/athletes/{id}").status() == 204
    expect nor.delete("/teams/nor").status() == 204
  })
}

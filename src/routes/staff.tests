import server/scenarios
import ../scenes { enter_teams, with_server }

test "new staff join the bottom of the list, and an edit keeps their place" with scenarios {
  with_server(() => {
    nor = enter_teams("olga").below("/delegations/nor")
    coach = nor.post("/staff", `{"name":"Coach"}`).text_at("id")
    _ = nor.post("/staff", `{"name":"Cook"}`)
    nor.set("/staff/{coach}", `{"name":"Head coach"}`)
    expect nor.get("/staff").text_at("staff.0.name") == "Head coach"

    expect nor.delete("/staff/{coach}").status() == 204
    expect nor.put("/staff/{coach}", `{"name":"Coach"}`).status() == 404
    expect nor.get("/staff").text_at("staff.0.name") == "Cook"
  })
}

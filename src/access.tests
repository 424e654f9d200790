import server/scenarios
import server/two_worlds
import ./core/samples { fixture }
import ./scenes { draw_body, found, with_server }

// Each word of this scene is tried in each input of each route, so it uses as few as it can.
test "a manager can't tell whom another delegation has brought" with scenarios {
  set_time_limit(5m)
  two_worlds.run(with_server, worlds => {
    cup = found("nor")
    expect cup.patch("", `{"scale":[{"athletes":1,"staff":1}]}`).status() == 200
    cup.set("/sites/nor", `{"name":"nor","kind":"venue"}`)
    for code in ["nor", "den"] {
      cup.set("/delegations/{code}", `{"name":"nor"}`)
      cup.set("/delegations/{code}/teams/{code}", `{"name":"nor","sites":[]}`)
    }

    cup.set("/matches", draw_body([fixture("nor", "nor", 10, [:team("nor")], [:team("den")])]))
    dane = cup.appoint("den", `{"manager":"den"}`)

    staffer = worlds.secretly(owner: cup.client, outsiders: [dane.client], () => {
      expect cup.post("/delegations/nor/athletes", `{"name":"nor","teams":["nor"]}`).status() == 201
      cup.post("/delegations/nor/staff", `{"name":"nor"}`)
    })

    expect dane.transfer(staffer.text_at("id"), staffer.text_at("id")).status() == 403
    expect dane.delete("/delegations/nor/staff/{staffer.text_at("id")}").status() == 403
    expect dane.delete("/delegations/den/staff/{staffer.text_at("id")}").status() == 404
    for path in ["/sites/nor", "/delegations/nor", "/delegations/nor/teams/nor"] {
      expect dane.delete(path).status() == 403
    }

    expect dane.enter("nor", "nor", "den").status() == 403 and dane.rank([]).status() == 403
    expect dane.put("/groups/nor/order", `{"teams":["nor"]}`).status() == 403
    worlds.also_get(["{cup.path}/delegations/den/preview?lose=den"])
  })
}

// Tests of the whole server. Each finds every route by itself.
import json
import server/access_test { Customer }
import server/request_search
import server/scenarios
import ./core/samples { fixture, place, with_bronze }
import ./scenes { draw_body, enter_teams, with_server }

// A customer is one championship. If a test can't make a route work, send that route a request
// here.
fn set_up_customer(name: Str) -> Customer {
  cup = enter_teams(name)
  manager = cup.appoint("{name}manager", `{"manager":"nor"}`).client
  gate = cup.appoint("{name}gate", `"gate"`).client
  spare = cup.appoint("{name}spare", `"organizer"`).client

  squad = cup.open_tournament()
  open = fixture(
    "fifth",
    "hall",
    50,
    [:team("nor"), :winner_of("semi2"), :loser_of("semi1"), place(1)],
    [:team("fra"), :winner_of("semi1"), :loser_of("semi2"), place(2)],
  )
  var draw = with_bronze()
  draw[0].group = "h"
  draw[1].group = "g"
  cup.set("/matches", draw_body(draw + [open]))
  expect cup.patch("/matches", draw_body([open] + draw)).status() == 200
  expect cup.tie("semi2", "fra", "swe").status() == 200
  expect cup.enter("semi2", "fra", "swe").status() == 200
  expect cup.order(["fra", "swe"]).status() == 200 and cup.get("/groups/g").status() == 200

  nor = cup.below("/delegations/nor")
  teams: List<Text> = ["nor"]
  nor.set("/athletes/{squad.athlete}", json.object().put("name", name).put("teams", teams).finish())
  nor.set("/staff/{squad.coach}", json.object().put("name", name).finish())
  expect cup.by(manager).rank([squad.physio, squad.coach, squad.cook]).status() == 200
  booked = cup.by(manager).transfer(squad.physio, squad.cook).text_at("id")
  expect nor.by(manager).delete("/transfers/{booked}").status() == 204
  expect cup.by(manager).transfer(squad.physio, squad.cook).status() == 201
  absent = nor.post("/staff", json.object().put("name", name).finish()).text_at("id")
  expect nor.by(manager).delete("/staff/{absent}").status() == 204
  for guess in ["win", "lose", "tie"] { expect nor.get("/preview?{guess}=nor").status() == 200 }

  // Only what isn't in use can be deleted.
  cup.set("/sites/spare", `{"name":"Spare","kind":"venue"}`)
  cup.set("/delegations/isl", `{"name":"Iceland"}`)
  cup.set("/delegations/isl/teams/isl", `{"name":"Iceland","sites":[]}`)
  for path in ["/sites/spare", "/delegations/isl/teams/isl", "/delegations/isl"] {
    expect cup.delete(path).status() == 204
  }

  below = "/championships/:championship"
  delegation = "{below}/delegations/:delegation"
  Customer {
    people: [cup.client, manager, gate],
    refused: [
      (gate, "POST PUT PATCH DELETE {below}/*"),
      (gate, "GET {delegation}/*"),
      (gate, "GET {below}/roles"),
      (manager, "POST PUT PATCH {below}/* except {delegation}/ranking {delegation}/transfers/*"),
      (manager, "DELETE {below}/* except {delegation}/staff/:id {delegation}/transfers/*"),
      (manager, "GET {below}/roles"),
    ],
    leavers: [(spare, cup.client.new_request("DELETE", "{cup.path}/roles/{name}spare", ""))],
  }
}

test "each route keeps championships apart" with scenarios {
  set_time_limit(20m)

  // Accounts belong to no championship. So an organizer may appoint any member by name, and someone
  // who loses a role still lists their other championships, which roles.tests checks.
  access_test.run(with_server, set_up_customer, [
    :shared_input("/championships/:championship/roles/:member", "member"),
    :outlives_removal("GET /championships"),
  ])
}

test "no sequence of requests breaks a rule" (seed: request_search.Seed) with scenarios {
  set_time_limit(5m)
  request_search.run(with_server, seed, set_up_customer)
}

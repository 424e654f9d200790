// Group g has n, which is Norway's, and x, y and z. Each team has one athlete, and the scale gives
// one staff pass for each athlete.
import json
import server/scenarios
import ../core/draw { Fixture }
import ../core/samples { round_robin }
import ../scenes { Desk, draw_body, enter_teams, wait_until, with_server }

// Denmark has the teams that Norway doesn't.
fn open_group(draw: List<Fixture>, norwegian: [Str] = ["n"]) -> Desk {
  cup = enter_teams("olga")
  expect cup.patch("", `{"scale":[{"athletes":1,"staff":1},{"athletes":2,"staff":2}]}`).status()
    == 200
  for team in ["n", "x", "y", "z", "w"] {
    nation = cup.below(if norwegian.has(team) { "/delegations/nor" } else { "/delegations/den" })
    nation.set("/teams/{team}", `{"name":"Team","sites":["village"]}`)
    expect nation.post("/athletes", "\{\"name\":\"{team}\",\"teams\":[\"{team}\"]}").status() == 201
  }

  for name in ["s1", "s2"] {
    expect cup.post("/delegations/nor/staff", "\{\"name\":\"{name}\"}").status() == 201
  }

  cup.set("/matches", draw_body(draw))
  cup
}

fn Desk.play_to_g4(self) {
  @enter_at(10, "g1", "x", "n")
  @enter_at(20, "g2", "y", "z")
  @enter_at(30, "g3", "n", "y")
  @enter_at(40, "g4", "x", "z")
}

fn Desk.tie_at(self, at: Int, code: Str, one: Str, other: Str) {
  wait_until(at)
  expect @tie(code, one, other).status() == 200
}

fn after_g5(draw: List<Fixture>, norwegian: [Str] = ["n"]) -> Desk {
  cup = open_group(draw, norwegian)
  cup.play_to_g4()
  cup.tie_at(50, "g5", "n", "z")
  cup
}

// Each row's team, played, points, best and worst.
fn Desk.rows(self) -> List<Text> {
  json.parse(@get("/groups/g").body).at("table").items().map(row => {
    numbers = ["played", "points", "best", "worst"].map(name => "{row.at(name).int()}")
    "{row.at("team").text()} {numbers.join(" ")}"
  })
}

test "any role can read a group's table" with scenarios {
  with_server(() => {
    cup = after_g5(round_robin())
    for desk in [cup, cup.appoint("gus", `"gate"`), cup.appoint("nina", `{"manager":"nor"}`)] {
      expect desk.rows() == ["x 2 6 1 2", "n 3 4 2 3", "y 2 3 1 3", "z 3 1 4 4"]
    }

    expect cup.get("/groups/h").status() == 404
  })
}

test "the points can be set until a group match has a result" with scenarios {
  with_server(() => {
    cup = open_group(round_robin())
    expect cup.get("").json_at("points") == `{"win":3,"tie":1}`
    for bad in [`{"win":1}`, `{"win":101}`, `{"tie":-1}`, `{"tie":0.5}`] {
      expect cup.patch("", "\{\"points\":{bad}}").status() == 400
    }

    expect cup.patch("", `{"points":{"win":2,"tie":1}}`).status() == 200
    cup.play_to_g4()
    cup.tie_at(50, "g5", "n", "z")
    cup.enter_at(60, "g6", "x", "y")
    refused = cup.patch("", `{"points":{"win":3}}`)
    expect refused.status() == 409 and refused.text_at("error") == "in_use"
    expect cup.patch("", `{"name":"Worlds","points":{"win":2,"tie":1}}`).status() == 200
    expect cup.rows() == ["x 3 6 1 1", "n 3 3 2 2", "y 3 2 3 3", "z 3 1 4 4"]
  })
}

// Group g has n, which is Norway's, and Sweden's x, y and z. Each team has one athlete, and the
// scale gives one staff pass for each athlete.
import json
import tasks
import server/scenarios { power_loss, start }
import ../core/draw { Fixture }
import ../core/samples { fixture, in_group, place, round_robin, with_final }
import ../scenes { Desk, draw_body, open_cup, refusal, stays_in, wait_until, with_server }

fn Desk.play_to_g4(self) {
  @enter_at(10, "g1", "x", "n")
  @enter_at(20, "g2", "y", "z")
  @enter_at(30, "g3", "n", "y")
  @enter_at(40, "g4", "x", "z")
}

fn after_g5(draw: List<Fixture>, norwegian: [Str] = ["n"]) -> Desk {
  cup = open_cup(draw, norwegian, staff: 2)
  cup.play_to_g4()
  cup.tie_at(50, "g5", "n", "z")
  cup
}

// Each row's team, played, points, best and worst.
fn Desk.rows(self) -> List<Text> {
  json.parse(@get("/groups/g").body).at("table").items().map(row => {
    numbers = ["played", "points", "best", "worst"].map(name => "{row.at(name).int()}")
    "{row.at("team").text()} {numbers.join(" ")}"
  })
}

// Those whom the site's gate admits.
fn Desk.admitted(self, site: Str) -> Text {
  var names = List<Text>()
  for nation in ["nor", "swe", "den"] {
    all = json.parse(@get("/delegations/{nation}/passes").body)
    for pass in all.at("athletes").items().list() + all.at("staff").items().list() {
      if @admits(pass.at("id").text(), site) { names.push(pass.at("name").text()) }
    }
  }

  names.sorted().join(" ")
}

test "any role can read a group's table" with scenarios {
  with_server(() => {
    cup = after_g5(round_robin())
    for desk in [cup, cup.appoint("gus", `"gate"`), cup.appoint("nina", `{"manager":"nor"}`)] {
      expect desk.rows() == ["x 2 6 1 2", "n 3 4 2 3", "y 2 3 1 3", "z 3 1 4 4"]
    }

    expect cup.get("/groups/h").status() == 404
  })
}

test "the points can be set until a group match has a result" with scenarios {
  with_server(() => {
    cup = open_cup(round_robin(), ["n"], staff: 2)
    expect cup.get("").json_at("points") == `{"win":3,"tie":1}`
    for bad in [`{"win":1}`, `{"win":101}`, `{"tie":-1}`, `{"tie":0.5}`] {
      expect cup.patch("", "\{\"points\":{bad}}").status() == 400
    }

    expect cup.patch("", `{"points":{"win":2,"tie":1}}`).status() == 200
    cup.play_to_g4()
    cup.tie_at(50, "g5", "n", "z")
    cup.enter_at(60, "g6", "x", "y")
    expect refusal(cup.patch("", `{"points":{"win":3}}`)) == "409 in_use"
    expect cup.patch("", `{"name":"Worlds","points":{"win":2,"tie":1}}`).status() == 200
    expect cup.rows() == ["x 3 6 1 1", "n 3 3 2 2", "y 3 2 3 3", "z 3 1 4 4"]
  })
}

test "a team is in while a match takes one of its places, and has the venue once it fills it"
    with scenarios {
  with_server(() => {
    cup = after_g5(with_final() + [fixture("bronze", "annex", 800, [place(3)], [place(4)])])
    expect cup.stays("nor") == "n active, s1 active, s2 inactive"
    expect cup.stays("swe") == "x active, y active, z active"
    expect cup.admitted("annex") == "z"

    cup.enter_at(60, "g6", "y", "x")
    expect cup.stays("nor") == "n active, s1 active, s2 inactive"
    expect cup.stays("swe") == "x active, y active, z active"
    expect cup.admitted("annex") == "n s1 z" and cup.admitted("arena") == ""
    expect refusal(cup.enter("final", "x", "y")) == "409 wrong_teams"
  })
}

test "a draw takes only places that a group has, after its matches, and can't unseat a finalist"
    with scenarios {
  with_server(() => {
    cup = after_g5(with_final())
    cup.enter_at(60, "g6", "x", "y")
    (pool, final) = (round_robin(), with_final()[6])
    for bad in [
      pool + [Fixture { ..final, away: [place(5)] }],
      pool + [Fixture { ..final, away: [place(0)] }],
      pool + [Fixture { ..final, away: [place(1, "h")] }],
      pool[..5] + [final, pool[5]],
      pool + [Fixture { ..in_group("g7", 70, "y", "z"), home: [:winner_of("g1")] }, final],
    ] {
      expect refusal(cup.put("/matches", draw_body(bad))) == "400 bad_group"
    }

    expect refusal(cup.tie("final", "x", "n")) == "409 no_tie"
    cup.enter_at(70, "final", "x", "n")
    longer = pool + [in_group("g7", 70, "y", "z"), final]
    expect refusal(cup.put("/matches", draw_body(longer))) == "409 undoes_result"
  })
}

test "grace counts from the result that leaves a team no place" with scenarios {
  with_server(() => {
    cup = after_g5(with_final())
    expect cup.stays("nor") == "n active, s1 active, s2 inactive"
    expect cup.stays("swe") == "x active, y active, z 98"
    expect cup.admitted("arena") == ""

    cup.enter_at(60, "g6", "x", "y")
    shown = cup.get("/matches")
    expect (shown.text_at("matches.6.home_team"), shown.text_at("matches.6.away_team"))
      == ("x", "n")
    expect cup.stays("nor") == "n active, s1 active, s2 inactive"
    expect cup.stays("swe") == "x active, y 108, z 98"
    expect cup.admitted("arena") == "n s1 x"
  })
}

test "a result between two other teams can leave a team no place, and start its grace"
    with scenarios {
  with_server(() => {
    cup = after_g5(with_final())
    cup.enter_at(60, "g6", "y", "x")
    expect cup.stays("nor") == "n 108, s1 108, s2 inactive"
    expect cup.stays("swe") == "x active, y active, z 98"
    expect cup.admitted("arena") == ""
    expect cup.rows()[..2] == ["x 3 6 1 2", "y 3 6 1 2"]
    expect refusal(cup.enter("final", "x", "y")) == "409 wrong_teams"
  })
}

test "a draw that cancels a group match can leave a team no place, and start its grace"
    with scenarios {
  with_server(() => {
    cup = after_g5(with_final())
    cup.draw_at(55, with_final().filter(game => game.code != "g6"))
    expect cup.stays("nor") == "n active, s1 active, s2 inactive"
    expect cup.stays("swe") == "x active, y 103, z 98"
    expect cup.admitted("arena") == "n s1 x"
  })
}

test "a place in an open choice keeps its team in until it's passed over" with scenarios {
  with_server(() => {
    playoff = fixture("playoff", "annex", 800, [:team("swe")], [place(3), :team("w")])
    cup = after_g5(with_final() + [playoff])
    cup.enter_at(60, "g6", "x", "y")
    expect cup.stays("nor") == "n active, s1 active, s2 inactive"
    expect cup.stays("swe") == "w active, x active, y active, z 98"
    expect cup.admitted("annex") == ""

    wait_until(70)
    expect cup.patch("/matches", draw_body([Fixture { ..playoff, away: [:team("w")] }])).status()
      == 200
    expect cup.stays("nor") == "n active, s1 active, s2 inactive"
    expect cup.stays("swe") == "w active, x active, y 118, z 98"
  })
}

test "an organizer orders level teams once their group has finished" with scenarios {
  with_server(() => {
    cup = after_g5(with_final())
    _ = cup.add_team("den", "w")
    wait_until(55)
    expect refusal(cup.order(["x", "y", "n", "z"])) == "409 group_unfinished"

    cup.tie_at(60, "g6", "x", "y")
    expect cup.rows() == ["x 3 7 1 1", "n 3 4 2 3", "y 3 4 2 3", "z 3 1 4 4"]
    expect cup.stays("nor") == "n active, s1 active, s2 inactive"
    expect cup.stays("swe") == "x active, y active, z 98"
    expect cup.admitted("arena") == "x"
    for bad in ["x z n y", "x y n", "x y y z", "x y n w", "x y n z z", ""] {
      expect refusal(cup.order(bad.words().map(team => Text(team)))) == "409 wrong_order"
    }

    nina = cup.appoint("nina", `{"manager":"nor"}`)
    expect nina.order(["x", "n", "y", "z"]).status() == 403
    expect cup.put("/groups/h/order", `{"teams":[]}`).status() == 404

    wait_until(70)
    expect cup.order(["x", "y", "n", "z"]).status() == 200
    for _ in 0..2 {
      expect cup.get("/groups/g").json_at("order") == `{"teams":["x","y","n","z"],"counts":true}`
      expect cup.rows() == ["x 3 7 1 1", "y 3 4 2 2", "n 3 4 3 3", "z 3 1 4 4"]
      expect cup.stays("nor") == "n 118, s1 118, s2 inactive"
      expect cup.stays("swe") == "x active, y active, z 98"
      expect cup.admitted("arena") == "x y"
      power_loss()
      start([])
    }
  })
}

// x and y tie at hour 60, and y is put above n at hour 70.
fn ordered(norwegian: [Str] = ["n"]) -> Desk {
  cup = after_g5(with_final(), norwegian)
  cup.tie_at(60, "g6", "x", "y")
  cup.order_at(70, ["x", "y", "n", "z"])
  cup
}

test "an order gives fresh grace only if it's withdrawn before it's given again" with scenarios {
  with_server(() => {
    cup = ordered()
    cup.order_at(75, ["x", "y", "n", "z"])
    expect cup.stays("nor") == "n 118, s1 118, s2 inactive"
    expect cup.stays("swe") == "x active, y active, z 98"

    expect cup.delete("/groups/g/order").status() == 204
      and not cup.get("/groups/g").body.contains("order")
    expect cup.stays("nor") == "n active, s1 active, s2 inactive"
    expect cup.stays("swe") == "x active, y active, z 98"
    expect cup.admitted("arena") == "x"

    cup.order_at(80, ["x", "y", "n", "z"])
    expect cup.stays("nor") == "n 128, s1 128, s2 inactive"
    expect cup.stays("swe") == "x active, y active, z 98"
  })
}

test "an order that's sent along with a correction never counts for the wrong points"
    with scenarios {
  with_server(() => {
    cup = after_g5(with_final())
    cup.tie_at(60, "g6", "x", "y")
    replies = simulate(() => tasks.map_index(2, i => {
      if i == 0 { cup.order(["x", "y", "n", "z"]) } else { cup.tie("g2", "y", "z") }
    }))

    is_corrected = cup.get("/matches").json_at("matches.1.result").contains("tied")
    counts = cup.get("/groups/g").body.contains(`"counts":true`)
    if replies[1].end is :status(200) { expect is_corrected }
    if is_corrected { expect not counts } else if replies[0].end is :status(200) { expect counts }
  })
}

test "a correction suspends an order, putting it back restores it, and an order can be corrected"
    with scenarios {
  with_server(() => {
    cup = ordered()
    cup.tie_at(80, "g2", "y", "z")
    expect cup.get("/groups/g").json_at("order") == `{"teams":["x","y","n","z"],"counts":false}`
    expect cup.stays("nor") == "n active, s1 active, s2 inactive"
    expect cup.stays("swe") == "x active, y 128, z 98"
    expect cup.admitted("arena") == "n s1 x"

    cup.enter_at(90, "g2", "y", "z")
    expect cup.get("/groups/g").json_at("order.counts") == "true"
    expect cup.stays("nor") == "n 118, s1 118, s2 inactive"
    expect cup.stays("swe") == "x active, y active, z 98"

    cup.order_at(95, ["x", "n", "y", "z"])
    expect cup.stays("nor") == "n active, s1 active, s2 inactive"
    expect cup.stays("swe") == "x active, y 143, z 98"

    power_loss()
    start([])
    expect cup.stays("nor") == "n active, s1 active, s2 inactive"
    expect cup.stays("swe") == "x active, y 143, z 98"
    cup.order_at(97, ["x", "y", "n", "z"])
    expect cup.stays("nor") == "n 118, s1 118, s2 inactive"
    expect cup.stays("swe") == "x active, y active, z 98"
  })
}

test "a late correction in a group lets in nobody who had left" with scenarios {
  with_server(() => {
    cup = after_g5(with_final(), ["n", "y"])
    _ = cup.add_team("den", "w")
    cup.enter_at(60, "g6", "y", "x")
    expect cup.stays("nor") == "n 108, y active, s1 active, s2 108"
    expect cup.stays("swe") == "x active, z 98"

    cup.enter_at(200, "g6", "x", "y")
    expect cup.stays("nor") == "n active, y 248, s1 active, s2 inactive"
    expect cup.stays("swe") == "x active, z inactive"
    expect cup.admitted("arena") == "n s1 x" and cup.admitted("village") == "n s1 w x y"
  })
}

test "a late correction of a group's order lets in nobody who had left" with scenarios {
  with_server(() => {
    cup = ordered(["n", "y"])
    cup.order_at(200, ["x", "n", "y", "z"])
    expect cup.stays("nor") == "n active, y 248, s1 active, s2 inactive"
    expect cup.stays("swe") == "x active, z inactive"
  })
}

test "a preview follows the table, and can be of a tie" with scenarios {
  with_server(() => {
    cup = open_cup(
      round_robin() + [fixture("final", "arena", 900, [place(1)], [:team("w")])],
      ["n"],
      staff: 2,
    )
    cup.play_to_g4()
    wait_until(45)
    for guess in ["lose", "tie"] {
      after = json.parse(cup.get("/delegations/nor/preview?{guess}=n").json_at("after"))
      expect stays_in(after.root()) == "n 98, s1 98, s2 inactive"
    }

    expect cup.get("/delegations/nor/preview?win=n").json_at("changed") == "[]"
    expect refusal(cup.get("/delegations/swe/preview?tie=w")) == "400 contradiction"
  })
}

test "a championship can be founded with its points" with scenarios {
  with_server(() => {
    client = scenes.sign_up("olga")
    id = client.post("/championships", `{"name":"Cup","points":{"win":5,"tie":0}}`).text_at("id")
    cup = Desk { client, path: "/championships/{id}" }
    cup.set("/sites/hall", `{"name":"Hall","kind":"venue"}`)
    cup.set("/delegations/nor", `{"name":"Norway"}`)
    for team in ["n", "x"] {
      cup.set("/delegations/nor/teams/{team}", `{"name":"Team","sites":[]}`)
    }

    cup.set("/matches", draw_body(round_robin()[..1]))
    cup.enter_at(10, "g1", "x", "n")
    expect cup.rows() == ["x 1 5 1 1", "n 1 0 2 2"]
  })
}

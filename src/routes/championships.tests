import json
import server/scenarios { TestClient, anonymous, as_user, start, stored_rows }
import ../main
import ../scenes { Desk, enter_teams, found, sign_up, with_server }

test "a championship is renamed, and deleted with all of its rows" with scenarios {
  with_server(() => {
    cup = enter_teams("olga")
    expect cup.patch("", `{"name":"Worlds"}`).status() == 200
    expect cup.get("").text_at("name") == "Worlds"

    expect cup.delete("").status() == 204
    expect cup.get("").status() == 404
    for name in ["championships", "roles", "sites", "delegations", "brackets"] {
      expect stored_rows(name).is_empty()
    }
  })
}

test "organizers set the scale and the grace periods" with scenarios {
  with_server(() => {
    cup = found("olga")
    expect cup.patch("", `{"scale":[{"athletes":1,"staff":2}]}`).status() == 200
    expect cup.patch("", `{"grace_hours":{"venue":1}}`).status() == 200
    expect cup.patch("", `{"grace_hours":{"housing":72}}`).status() == 200
    for bad in [
      `{"scale":[{"athletes":0,"staff":2}]}`,
      `{"scale":[{"athletes":1,"staff":2},{"athletes":2,"staff":1}]}`,
      `{"grace_hours":{"venue":-1}}`,
    ] {
      expect cup.patch("", bad).status() == 400
    }

    expect cup.get("").json_at("scale") == `[{"athletes":1,"staff":2}]`
    expect cup.get("").json_at("grace_hours") == `{"venue":1,"training_hall":24,"housing":72}`
  })
}

test "a member's championships are listed 100 at a time" with scenarios {
  with_server(() => {
    (gus, founders) = (sign_up("gus"), ["olga", "otto", "petra"].map(name => sign_up(name)))
    ids = List.filled_by(101, n => {
      all = Desk { client: founders[n % 3], path: "/championships" }
      id = all.add("", `{"name":"Cup"}`)
      all.set("/{id}/roles/gus", `{"role":"gate"}`)
      id
    })

    first = gus.get("/championships")
    expect first.int_at("championships.size") == 100
    second = gus.get("/championships?from={first.text_at("next").percent_encode()}")
    expect second.int_at("championships.size") == 1 and not second.body.contains(`"next"`)

    listed = List.filled_by(100, at => first.text_at("championships.{at}.id"))
    expect Set.of(listed + [second.text_at("championships.0.id")]) == Set.of(ids)
  })
}

fn with_founders(names: Str, scene: fn()) {
  scenarios.run(main.main, settings: ["FOUNDERS={names}"], scene)
}

fn founds(client: TestClient) -> Int { client.post("/championships", `{"name":"Cup"}`).status() }

test "only those named in FOUNDERS found a championship, whatever role others have" with scenarios {
  with_founders("olga, petra", () => {
    cup = enter_teams("olga")
    expect founds(cup.client) == 201 and founds(sign_up("petra")) == 201
    expect founds(anonymous()) == 401

    eve = sign_up("eve")
    for body in [`{"name":"Cup"}`, `{"name":""}`] {
      refused = eve.post("/championships", body)
      expect refused.status() == 403 and refused.text_at("error") == "not_allowed"
    }

    expect eve.get("/championships").int_at("championships.size") == 0
    expect stored_rows("championships").size == 3

    _ = cup.open_tournament()
    cup.set("/roles/eve", `{"role":"organizer"}`)
    expect cup.by(eve).enter("semi1", "nor", "den").status() == 200
    expect founds(eve) == 403
  })
}

test "if FOUNDERS names nobody, nobody founds one, and the others go on" with scenarios {
  with_server(() => {
    (cup, olga) = (enter_teams("eve"), sign_up("olga"))

    // A scene can't set it to "", so test/founders.stet does.
    start(["FOUNDERS={each(" ", " , ")}"])
    expect founds(cup.client) == 403 and founds(olga) == 403

    _ = cup.open_tournament()
    expect cup.enter("semi1", "nor", "den").status() == 200
    expect cup.delete("").status() == 204
  })
}

fn credentials(name: Str) -> Text {
  json.object().put("name", name).put("password", "a long password").finish()
}

test "a founder's name matches just if it would log in as that member" with scenarios {
  name = each("Åse Berg", "åSE BERG", " Åse Berg ", "Åse", "Ase Berg", "Åse Bergen", "Åse  Berg")
  with_founders("olga,{name},", () => {
    joined = anonymous().post("/join", credentials("Åse Berg"))
    logs_in = anonymous().post("/login", credentials(name.trim())).status() == 200
    expect logs_in == ["Åse Berg", "åSE BERG"].has(name.trim())
    expect founds(as_user("ase").with_login(joined)) == if logs_in { 201 } else { 403 }
  })
}

import server/scenarios { stored_rows }
import ../scenes { enter_teams, found, with_server }

test "a championship is renamed, and deleted with all of its rows" with scenarios {
  with_server(() => {
    cup = enter_teams("olga")
    expect cup.patch("", `{"name":"Worlds"}`).status() == 200
    expect cup.get("").text_at("name") == "Worlds"

    expect cup.delete("").status() == 204
    expect cup.get("").status() == 404
    for name in ["championships", "roles", "sites", "delegations", "brackets"] {
      expect stored_rows(name).is_empty()
    }
  })
}

test "organizers set the scale and the grace periods" with scenarios {
  with_server(() => {
    cup = found("olga")
    expect cup.patch("", `{"scale":[{"athletes":1,"staff":2}]}`).status() == 200
    expect cup.patch("", `{"grace_hours":{"venue":1}}`).status() == 200
    expect cup.patch("", `{"grace_hours":{"housing":72}}`).status() == 200
    for bad in [
      `{"scale":[{"athletes":0,"staff":2}]}`,
      `{"scale":[{"athletes":1,"staff":2},{"athletes":2,"staff":1}]}`,
      `{"grace_hours":{"venue":-1}}`,
    ] {
      expect cup.patch("", bad).status() == 400
    }

    expect cup.get("").json_at("scale") == `[{"athletes":1,"staff":2}]`
    expect cup.get("").json_at("grace_hours") == `{"venue":1,"training_hall":24,"housing":72}`
  })
}

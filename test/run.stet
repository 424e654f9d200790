// Runs the largest delegation, bracket and group through the built server, and kills it on the way.
import exec
import json
import settings
import unix
import web
import ./bodies { fixture, place, team, win, winner_of }
import ./driver { call, expect_status, sign_up, start }

const venues = 50
const lodgings = 50
const teams = 200
const people = 1_000
const matches = 2_000

fn named() -> json.Writer { json.object().put("name", "n".repeat(200)) }

// Returns the ids of the staff.
fn accredit(api: web.Client, cup: Str) -> List<Text> {
  for i in 0..venues {
    _ = call(api, "PUT", "/championships/{cup}/sites/v{i}", named().put("kind", "venue").finish())
  }

  for i in 0..lodgings {
    _ = call(api, "PUT", "/championships/{cup}/sites/h{i}", named().put("kind", "housing").finish())
  }

  _ = call(api, "PUT", "/championships/{cup}/delegations/big", named().finish())
  for i in 0..teams {
    sent = named().put("sites", List.filled_by(10, n => "h{(i + n) % lodgings}")).finish()
    _ = call(api, "PUT", "/championships/{cup}/delegations/big/teams/t{i}", sent)
  }

  var staff = List<Text>()
  for i in 0..people {
    athlete = named().put("teams", List.filled_by(20, n => "t{(i + n * 7) % teams}")).finish()
    _ = call(api, "POST", "/championships/{cup}/delegations/big/athletes", athlete)
    staffer = named().put("transferable", true).finish()
    staff.push(
      call(api, "POST", "/championships/{cup}/delegations/big/staff", staffer).at("id").text()
    )
  }

  expect_status(
    409,
    api,
    "PUT",
    "/championships/{cup}/delegations/big/teams/extra",
    `{"name":"n","sites":[]}`,
  )
  expect_status(
    409,
    api,
    "POST",
    "/championships/{cup}/delegations/big/athletes",
    `{"name":"n","teams":["t0"]}`,
  )
  expect_status(409, api, "POST", "/championships/{cup}/delegations/big/staff", `{"name":"n"}`)
  staff
}

// Each team has one sure match. Every side of the rest is a choice of `width` sources.
fn draw(width: Int) -> Text {
  bodies.draw(List.filled_by(matches, i => {
    sides = [0, 1].map(side => {
      List.filled_by(
        if i < teams / 2 { 1 } else { width },
        n => team("t{(i * 2 + side + n) % teams}"),
      )
    })

    fixture("m{i}", "v{i / 7 % venues}", sides[0], sides[1])
  }))
}

// Enters and then reverses a match for each team, and cancels the round that those led to. Every
// staff place has then gone out, in a delegation whose every team a correction has touched.
fn correct_every_team(api: web.Client, cup: Str) {
  heats = List.filled_by(teams / 2, i => {
    fixture("m{i}", "v0", [team("t{i * 2}")], [team("t{i * 2 + 1}")])
  })

  finals = List.filled_by(teams / 4, i => {
    fixture("f{i}", "v0", [winner_of("m{i * 2}")], [winner_of("m{i * 2 + 1}")])
  })

  path: Url = "/championships/{cup}/matches"
  _ = call(api, "PUT", path, bodies.draw(heats + finals))
  for side in [0, 1] {
    for i in 0..teams / 2 {
      sent = win("t{i * 2 + side}", "t{i * 2 + 1 - side}")
      _ = call(api, "PUT", "/championships/{cup}/matches/m{i}/result", sent)
    }
  }

  _ = call(api, "PUT", path, bodies.draw(heats))
  passes = call(api, "GET", "/championships/{cup}/delegations/big/passes")
  if passes.at("staff").item(0).at("status").text() != "grace" { panic("the staff have no grace") }
}

const group_size = 32

// Plays out a group of the largest size, in which every match is a tie, and orders it, changes
// its code and corrects it. The rest of the draw is filled with matches that take its first two
// places.
fn play_largest_group(api: web.Client, cup: Str) {
  for i in 0..teams / 2 {
    expect_status(204, api, "DELETE", "/championships/{cup}/matches/m{i}/result")
  }

  var pairs = List<(Text, Text)>()
  for i in 0..group_size {
    for j in 0..i { pairs.push(("t{j}", "t{i}")) }
  }

  drawn = bodies.draw(List.filled_by(matches, i => if pairs.get(i) is some((home, away)) {
    fixture("g{i}", "v0", [team(home)], [team(away)], group: "g")
  } else {
    fixture("f{i}", "v0", [place("g", 1)], [place("g", 2)])
  }))

  _ = call(api, "PUT", "/championships/{cup}/matches", drawn)
  _ = call(api, "GET", "/championships/{cup}/delegations/big/preview?tie=t0&win=t31")
  for i, (home, away) in pairs {
    _ = call(
      api,
      "PUT",
      "/championships/{cup}/matches/g{i}/result",
      "\{\"tied\":[\"{home}\",\"{away}\"]}",
    )
  }

  order = List.filled_by(group_size, i => "t{i}")
  for sent in [order, order.reversed()] {
    _ = call(
      api,
      "PUT",
      "/championships/{cup}/groups/g/order",
      json.object().put("teams", sent).finish(),
    )
  }

  _ = call(api, "PUT", "/championships/{cup}/matches", drawn.replace(`"group":"g"`, `"group":"h"`))
  recoded = call(api, "GET", "/championships/{cup}/groups/h")
  if not recoded.at("order").at("counts").bool() { panic("a new code ended the order") }

  _ = call(api, "PUT", "/championships/{cup}/matches/g0/result", win("t1", "t0"))
  top = call(api, "GET", "/championships/{cup}/groups/h")
  if top.at("table").item(0).at("team").text() != "t1" { panic("the winner doesn't lead") }

  passes = call(api, "GET", "/championships/{cup}/delegations/big/passes")
  if passes.at("staff").item(0).at("status").text() != "active" { panic("the staff are out") }
}

fn main() {
  url = settings.url("URL") else panic("URL isn't set")
  var server = start()
  api = sign_up(url, "olga")
  cup: Text = call(
    api,
    "POST",
    "/championships",
    `{"name":"Cup","scale":[{"athletes":1,"staff":999}]}`,
  )
    .at("id")
    .text()
  staff = accredit(api, cup).reversed()
  _ = call(
    api,
    "PUT",
    "/championships/{cup}/delegations/big/ranking",
    json.object().put("staff", staff).finish(),
  )

  for width in [1, 32] {
    _ = call(api, "PUT", "/championships/{cup}/matches", draw(width))
    _ = call(api, "PATCH", "/championships/{cup}/matches", draw(width))
    _ = call(api, "GET", "/championships/{cup}/delegations/big/preview?lose=t2&win=t4")
    _ = call(api, "PUT", "/championships/{cup}/matches/m0/result", win("t0", "t1"))
  }

  // Entering a team and deleting one both look through the whole bracket.
  _ = call(api, "PUT", "/championships/{cup}/delegations/small", named().finish())
  spare: Url = "/championships/{cup}/delegations/small/teams/spare"
  _ = call(api, "PUT", spare, `{"name":"n","sites":[]}`)
  expect_status(204, api, "DELETE", spare)

  var every_team: Url = "/championships/{cup}/delegations/big/preview"
  for i in 2..teams by 2 {
    every_team = every_team.add_query_param("win", "t{i}").add_query_param("lose", "t{i + 1}")
  }

  _ = call(api, "GET", every_team)

  before = call(api, "GET", "/championships/{cup}/delegations/big/passes")
  _ = exec.stop(server, :kill, 0s)
  server = start()
  after = call(api, "GET", "/championships/{cup}/delegations/big/passes")
  if after.root().json() != before.root().json() { panic("the passes changed in a restart") }

  (first, last) = (staff[0], staff[people - 1])
  for (id, is_welcome) in [(first, true), (last, false)] {
    verdict = call(api, "GET", "/championships/{cup}/sites/v0/passes/{id}")
    if verdict.at("admit").bool() != is_welcome { panic("the gate ignores the allowance") }
  }

  _ = call(
    api,
    "POST",
    "/championships/{cup}/delegations/big/transfers",
    json.object().put("from", first).put("to", last).finish(),
  )

  // A manager's ranking is checked against every place's standing, which an organizer's isn't.
  nina = sign_up(url, "nina")
  _ = call(api, "PUT", "/championships/{cup}/roles/nina", `{"role":{"manager":"big"}}`)
  _ = call(
    nina,
    "PUT",
    "/championships/{cup}/delegations/big/ranking",
    json.object().put("staff", staff).finish(),
  )

  correct_every_team(api, cup)
  expect_status(409, nina, "DELETE", "/championships/{cup}/delegations/big/staff/{staff[1]}")
  play_largest_group(api, cup)
  expect_status(409, nina, "DELETE", "/championships/{cup}/delegations/big/staff/{staff[1]}")

  // The changeover may have come while this ran, so ask who the one reserve is.
  ranking = call(nina, "GET", "/championships/{cup}/delegations/big/staff")
  expect_status(
    204,
    nina,
    "DELETE",
    "/championships/{cup}/delegations/big/staff/{ranking.at("staff").item(people - 1).at("id").text()}",
  )
  expect_status(204, nina, "DELETE", "/championships/{cup}/delegations/big/staff/{staff[1]}")
  expect_status(204, api, "DELETE", "/championships/{cup}")

  // On Windows, :term is a kill.
  stopped = exec.stop(server, :term, 10s)
  if stopped is not :exited(0) and Process.system() is not :windows {
    panic("the server didn't stop cleanly")
  }
}

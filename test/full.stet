// One member fills the built server's memory, and others' results, orders and removals still have
// to get through.
import exec
import settings
import web
import ./driver { call, sign_up, start }

// Returns the id of a new championship, which has a venue and two teams.
fn found(api: web.Client) -> Text {
  cup: Text = call(api, "POST", "/championships", `{"name":"Cup"}`).at("id").text()
  _ = call(api, "PUT", "/championships/{cup}/sites/hall", `{"name":"Hall","kind":"venue"}`)
  _ = call(api, "PUT", "/championships/{cup}/delegations/all", `{"name":"All"}`)
  for team in ["nor", "den"] {
    _ = call(
      api,
      "PUT",
      "/championships/{cup}/delegations/all/teams/{team}",
      `{"name":"Team","sites":[]}`,
    )
  }

  cup
}

// Draws this many matches, with `width` sources a side, and returns the reply's status. If the
// first can be, it's in a group.
fn draw(api: web.Client, cup: Str, matches: Size, width: Size) -> Int {
  home = List.filled(width, `{"team":"nor"}`).join(",")
  away = List.filled(width, `{"team":"den"}`).join(",")
  fixtures = List.filled_by(matches, i => {
    group = if i == 0 and width == 1 { `"group":"g",` } else { "" }
    """
      \{"code":"m{i}",{group}"venue":"hall","starts":"2020-01-01T00:00:00Z",
      "home":[{home}],"away":[{away}]}
      """
  })

  body = "\{\"matches\":[{fixtures.join(",")}]}"
  request = web.Request { method: "PUT", body: :bytes("application/json", body) }
  :response(reply) =
    api.send("/championships/{cup}/matches", request) else panic("there's no reply")
  reply.status
}

// Gives each of a member's championships about the largest draw that there's room for.
fn fill_memory(api: web.Client) {
  for cup in List.filled_by(50, _ => found(api)) {
    var matches: Size = 1_024
    while matches > 0 and draw(api, cup, matches, 32) != 200 { matches /= 2 }
  }
}

fn main() {
  url = settings.url("URL") else panic("URL isn't set")
  server = start([exec.Variable { name: "STET_MEMORY", value: "64M" }])
  olga = sign_up(url, "olga")
  cup = found(olga)
  if draw(olga, cup, 1, 1) != 200 { panic("the draw was refused") }

  nina = sign_up(url, "nina")
  _ = call(olga, "PUT", "/championships/{cup}/roles/nina", `{"role":{"manager":"all"}}`)
  cook = call(olga, "POST", "/championships/{cup}/delegations/all/staff", `{"name":"Cook"}`)

  fill_memory(sign_up(url, "eve"))

  // A smaller request needs less memory to run, so a little room may be left for one.
  var matches: Size = 2
  while draw(olga, cup, matches, 1) != 507 {
    if matches == 2_000 { panic("the memory didn't fill") }
    matches += 1
  }

  path: Url = "/championships/{cup}/matches/m0/result"
  _ = call(olga, "PUT", path, `{"winner":"den","loser":"nor"}`)
  _ = call(olga, "PUT", path, `{"winner":"nor","loser":"den"}`)
  order: Url = "/championships/{cup}/groups/g/order"
  _ = call(olga, "PUT", order, `{"teams":["nor","den"]}`)
  _ = olga.request(order, web.Request { method: "DELETE" })
  _ = olga.request(path, web.Request { method: "DELETE" })
  staffer: Url = "/championships/{cup}/delegations/all/staff/{cook.at("id").text()}"
  _ = nina.request(staffer, web.Request { method: "DELETE" })
  _ = exec.stop(server, :term, 10s)
}

// One member fills the built server's memory, and others' results, orders and removals still have
// to get through.
import exec
import settings
import web
import ./bodies { fixture, team, win }
import ./driver { call, expect_status, sign_up, start, status_of }

// Returns the id of a new championship, which has a venue and two teams.
fn found(api: web.Client) -> Text {
  cup: Text = call(api, "POST", "/championships", `{"name":"Cup"}`).at("id").text()
  _ = call(api, "PUT", "/championships/{cup}/sites/hall", `{"name":"Hall","kind":"venue"}`)
  _ = call(api, "PUT", "/championships/{cup}/delegations/all", `{"name":"All"}`)
  for code in ["nor", "den"] {
    _ = call(
      api,
      "PUT",
      "/championships/{cup}/delegations/all/teams/{code}",
      `{"name":"Team","sites":[]}`,
    )
  }

  cup
}

// Draws this many matches, with `width` sources a side, and returns the reply's status. If the
// first can be, it's in a group.
fn draw(api: web.Client, cup: Str, matches: Size, width: Size) -> Int {
  (home, away) = (List.filled(width, team("nor")), List.filled(width, team("den")))
  fixtures = List.filled_by(matches, i => {
    fixture("m{i}", "hall", home, away, group: if i == 0 and width == 1 { "g" } else { none })
  })

  status_of(api, "PUT", "/championships/{cup}/matches", bodies.draw(fixtures))
}

// Gives each of a member's championships about the largest draw that there's room for.
fn fill_memory(api: web.Client) {
  for cup in List.filled_by(50, _ => found(api)) {
    var matches: Size = 1_024
    while matches > 0 and draw(api, cup, matches, 32) != 200 { matches /= 2 }
  }
}

fn main() {
  url = settings.url("URL") else panic("URL isn't set")
  server = start([exec.Variable { name: "STET_MEMORY", value: "64M" }])
  olga = sign_up(url, "olga")
  cup = found(olga)
  if draw(olga, cup, 1, 1) != 200 { panic("the draw was refused") }

  nina = sign_up(url, "nina")
  _ = call(olga, "PUT", "/championships/{cup}/roles/nina", `{"role":{"manager":"all"}}`)
  cook = call(olga, "POST", "/championships/{cup}/delegations/all/staff", `{"name":"Cook"}`)

  fill_memory(sign_up(url, "eve"))

  // A smaller request needs less memory to run, so a little room may be left for one.
  var matches: Size = 2
  while draw(olga, cup, matches, 1) != 507 {
    if matches == 2_000 { panic("the memory didn't fill") }
    matches += 1
  }

  path: Url = "/championships/{cup}/matches/m0/result"
  _ = call(olga, "PUT", path, win("den", "nor"))
  _ = call(olga, "PUT", path, win("nor", "den"))
  order: Url = "/championships/{cup}/groups/g/order"
  _ = call(olga, "PUT", order, `{"teams":["nor","den"]}`)
  expect_status(204, olga, "DELETE", order)
  expect_status(204, olga, "DELETE", path)
  staffer: Url = "/championships/{cup}/delegations/all/staff/{cook.at("id").text()}"
  expect_status(204, nina, "DELETE", staffer)
  _ = exec.stop(server, :term, 10s)
}

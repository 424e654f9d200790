// Helpers for the tests that run the real server on a simulated network, disk and clock.
import json
import time
import server/scenarios { Reply, TestClient, anonymous, as_user, move_clock }
import ./core/draw { Fixture }
import ./core/samples { hour, knockout }
import ./main

pub fn with_server(scene: fn()) { scenarios.run(main.main, scene) }

pub fn sign_up(name: Str) -> TestClient {
  as_user(name).with_login(anonymous().post("/join", "name={name}&password={name}+password", :form))
}

// One member's calls to one championship. The paths that its methods take are below `path`.
pub data Desk { client: TestClient, path: Text }

// Signs someone up, and has them found a championship.
pub fn found(name: Str) -> Desk {
  client = sign_up(name)
  id = client.post("/championships", json.object().put("name", "{name} cup").finish()).text_at("id")
  Desk { client, path: "/championships/{id}" }
}

pub fn Desk.by(self, client: TestClient) -> Desk { Desk { client, path: @path } }
pub fn Desk.below(self, path: Str) -> Desk { Desk { ..self, path: @path + path } }
pub fn Desk.post(self, below: Str, body: Str) -> Reply { @client.post(@path + below, body) }
pub fn Desk.get(self, below: Str) -> Reply { @client.get(@path + below) }
pub fn Desk.put(self, below: Str, body: Str) -> Reply { @client.put(@path + below, body) }
pub fn Desk.patch(self, below: Str, body: Str) -> Reply { @client.patch(@path + below, body) }
pub fn Desk.delete(self, below: Str) -> Reply { @client.delete(@path + below) }

// A PUT that has to succeed.
pub fn Desk.set(self, below: Str, body: Str) { expect @put(below, body).status() == 200 }

// Signs someone up, and gives them a role, which is JSON.
pub fn Desk.appoint(self, name: Str, role: Str) -> Desk {
  client = sign_up(name)
  @set("/roles/{name}", "\{\"role\":{role}}")
  @by(client)
}

pub const nations: List<Text> = ["nor", "den", "fra", "swe"]

// A championship with its sites, and a delegation for each nation, whose one team has the same
// code.
pub fn enter_teams(organizer: Str) -> Desk {
  cup = found(organizer)
  for (code, kind) in [
    ("hall", "venue"),
    ("annex", "venue"),
    ("arena", "venue"),
    ("gym", "training_hall"),
    ("village", "housing"),
  ] {
    cup.set(
      "/sites/{code}",
      json.object().put("name", "{organizer} {code}").put("kind", kind).finish(),
    )
  }

  sites: List<Text> = ["gym", "village"]
  for code in nations {
    name = "{organizer} {code}"
    cup.set("/delegations/{code}", json.object().put("name", name).finish())
    cup.set(
      "/delegations/{code}/teams/{code}",
      json.object().put("name", name).put("sites", sites).finish(),
    )
  }

  cup
}

pub fn draw_body(fixtures: List<Fixture>) -> Text {
  json.object().put("matches", fixtures).finish()
}

pub fn Desk.enter(self, code: Str, winner: Str, loser: Str) -> Reply {
  @put("/matches/{code}/result", json.object().put("winner", winner).put("loser", loser).finish())
}

pub fn Desk.tie(self, code: Str, one: Str, other: Str) -> Reply {
  teams: List<Text> = [one, other]
  @put("/matches/{code}/result", json.object().put("tied", teams).finish())
}

// Gives group g's order.
pub fn Desk.order(self, teams: List<Text>) -> Reply {
  @put("/groups/g/order", json.object().put("teams", teams).finish())
}

// Goes to half past, clear of the hour's edges.
pub fn wait_until(at: Int) { move_clock(hour(at) + 30m - Clock.now()) }

pub fn Desk.enter_at(self, at: Int, code: Str, winner: Str, loser: Str) {
  wait_until(at)
  expect @enter(code, winner, loser).status() == 200
}

// Each pass's status, or for one in grace, the hour at which the village shuts.
pub fn stays(passes: json.Node) -> List<Text> {
  passes.items().map(pass => {
    (status, doors) = (pass.at("status").text(), pass.at("doors").items().list())
    village = doors.first_where(door => door.at("site").text() == "village")
    expect (status == "inactive") == doors.is_empty()
    if status == "grace" and village is some(door) {
      until = time.parse(door.at("until").text()) else panic("that isn't a time")
      "{(until - hour(0)) / 1h}"
    } else {
      Text(status)
    }
  })
}

// The ids of Norway's passes, with its staff in rank order.
pub data Squad { athlete: Text, coach: Text, physio: Text, cook: Text }

// Draws the knockout, and accredits Norway. Its allowance is two, so the cook waits. The coach's is
// the only staff pass that can't be transferred.
pub fn Desk.open_tournament(self) -> Squad {
  @set("/matches", draw_body(knockout()))
  expect @patch("", `{"scale":[{"athletes":1,"staff":2}]}`).status() == 200
  nor = @below("/delegations/nor")
  Squad {
    athlete: nor.post("/athletes", `{"name":"Ada","teams":["nor"]}`).text_at("id"),
    coach: nor.post("/staff", `{"name":"Coach"}`).text_at("id"),
    physio: nor.post("/staff", `{"name":"Physio","transferable":true}`).text_at("id"),
    cook: nor.post("/staff", `{"name":"Cook","transferable":true}`).text_at("id"),
  }
}

pub fn Desk.admits(self, pass: Str, site: Str) -> Bool {
  @get("/sites/{site}/passes/{pass}").json_at("admit") == "true"
}

// Ranks Norway's staff.
pub fn Desk.rank(self, ids: List<Text>) -> Reply {
  @put("/delegations/nor/ranking", json.object().put("staff", ids).finish())
}

// Books a transfer for Norway.
pub fn Desk.transfer(self, from: Str, to: Str) -> Reply {
  @post("/delegations/nor/transfers", json.object().put("from", from).put("to", to).finish())
}

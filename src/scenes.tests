// Helpers for the tests that run the real server on a simulated network, disk and clock.
import json
import time
import server/scenarios { Reply, TestClient, anonymous, as_user, move_clock }
import ./core/draw { Fixture }
import ./core/samples { hour, knockout }
import ./core/scale { Step }
import ./main

pub fn with_server(scene: fn()) { scenarios.run(main.main, scene) }

pub fn sign_up(name: Str) -> TestClient {
  as_user(name).with_login(anonymous().post("/join", "name={name}&password={name}+password", :form))
}

// One member's calls to one championship. The paths that its methods take are below `path`. `ids`
// has the passes that `open_cup` issued, by their holders' names.
pub data Desk { client: TestClient, path: Text, ids: Map<Text, Text> = Map() }

// Signs someone up, and has them found a championship.
pub fn found(name: Str) -> Desk {
  client = sign_up(name)
  id = client.post("/championships", json.object().put("name", "{name} cup").finish()).text_at("id")
  Desk { client, path: "/championships/{id}" }
}

pub fn Desk.by(self, client: TestClient) -> Desk { Desk { ..self, client } }
pub fn Desk.below(self, path: Str) -> Desk { Desk { ..self, path: @path + path } }
pub fn Desk.post(self, below: Str, body: Str) -> Reply { @client.post(@path + below, body) }
pub fn Desk.get(self, below: Str) -> Reply { @client.get(@path + below) }
pub fn Desk.put(self, below: Str, body: Str) -> Reply { @client.put(@path + below, body) }
pub fn Desk.patch(self, below: Str, body: Str) -> Reply { @client.patch(@path + below, body) }
pub fn Desk.delete(self, below: Str) -> Reply { @client.delete(@path + below) }

// A PUT that has to succeed.
pub fn Desk.set(self, below: Str, body: Str) { expect @put(below, body).status() == 200 }

// A POST that has to succeed. Returns the new id.
pub fn Desk.add(self, below: Str, body: Str) -> Text {
  reply = @post(below, body)
  expect reply.status() == 201
  reply.text_at("id")
}

// A reply's status and error, as in "409 in_use".
pub fn refusal(reply: Reply) -> Text { "{reply.status()} {reply.text_at("error")}" }

// Signs someone up, and gives them a role, which is JSON.
pub fn Desk.appoint(self, name: Str, role: Str) -> Desk {
  client = sign_up(name)
  @set("/roles/{name}", "\{\"role\":{role}}")
  @by(client)
}

pub const nations: List<Text> = ["nor", "den", "fra", "swe"]

// A championship with its sites, and a delegation for each nation, whose one team has the same
// code.
pub fn enter_teams(organizer: Str) -> Desk {
  cup = found(organizer)
  for (code, kind) in [
    ("hall", "venue"),
    ("annex", "venue"),
    ("arena", "venue"),
    ("gym", "training_hall"),
    ("village", "housing"),
  ] {
    cup.set(
      "/sites/{code}",
      json.object().put("name", "{organizer} {code}").put("kind", kind).finish(),
    )
  }

  sites: List<Text> = ["gym", "village"]
  for code in nations {
    name = "{organizer} {code}"
    cup.set("/delegations/{code}", json.object().put("name", name).finish())
    cup.set(
      "/delegations/{code}/teams/{code}",
      json.object().put("name", name).put("sites", sites).finish(),
    )
  }

  cup
}

// Enters a team that's housed in the village, or finds it, and gives it an athlete of the same
// name. Returns the athlete's id.
pub fn Desk.add_team(self, nation: Str, team: Str) -> Text {
  own = @below("/delegations/{nation}")
  own.set("/teams/{team}", `{"name":"Team","sites":["village"]}`)
  teams: List<Text> = [team]
  own.add("/athletes", json.object().put("name", team).put("teams", teams).finish())
}

// Adds to `enter_teams`, and makes the draw. Norway gets these teams, with an athlete for each time
// that one is listed, and staff who are named s1 and on. Sweden gets the draw's other new teams,
// with one athlete each. `allowances` is the scale: the staff for one athlete, for two, and so on.
pub fn open_cup(
  draw: List<Fixture>,
  norway: [Str],
  staff: Size,
  transferable: [Str] = [],
  allowances: [Int] = [1, 2, 3, 4],
) -> Desk {
  var cup = enter_teams("olga")
  scale = List.filled_by(allowances.size, at => Step { athletes: at + 1, staff: allowances[at] })
  expect cup.patch("", json.object().put("scale", scale).finish()).status() == 200
  for team in norway { cup.ids[team] = cup.add_team("nor", team) }

  sources = draw.flat_map(game => game.home + game.away)
  drawn =
    Set.of(sources.filter_map(source => if source is :team(team) { Text(team) } else { none }))
  for team in drawn.keys().sorted() {
    if not cup.ids.has(team) and not nations.has(team) { cup.ids[team] = cup.add_team("swe", team) }
  }

  for n in 1..=staff {
    staffer = json.object().put("name", "s{n}").put("transferable", transferable.has("s{n}"))
    cup.ids["s{n}"] = cup.add("/delegations/nor/staff", staffer.finish())
  }

  cup.set("/matches", draw_body(draw))
  cup
}

// Norway has just team a, and s1 and s2, who are both transferable and share one pass. Sweden has
// b, c and d. There's no draw yet.
pub fn open_small_cup() -> Desk {
  cup = open_cup([], ["a"], staff: 2, transferable: ["s1", "s2"], allowances: [1])
  for code in nations {
    expect cup.delete("/delegations/{code}/teams/{code}").status() == 204
  }

  for team in ["b", "c", "d"] { _ = cup.add_team("swe", team) }
  cup
}

pub fn draw_body(fixtures: List<Fixture>) -> Text {
  json.object().put("matches", fixtures).finish()
}

pub fn Desk.enter(self, code: Str, winner: Str, loser: Str) -> Reply {
  @put("/matches/{code}/result", json.object().put("winner", winner).put("loser", loser).finish())
}

pub fn Desk.tie(self, code: Str, one: Str, other: Str) -> Reply {
  teams: List<Text> = [one, other]
  @put("/matches/{code}/result", json.object().put("tied", teams).finish())
}

// Gives group g's order.
pub fn Desk.order(self, teams: List<Text>) -> Reply {
  @put("/groups/g/order", json.object().put("teams", teams).finish())
}

// Goes to half past, clear of the hour's edges.
pub fn wait_until(at: Int) { move_clock(hour(at) + 30m - Clock.now()) }

// Each of these waits until that hour, and has to succeed.
pub fn Desk.enter_at(self, at: Int, code: Str, winner: Str, loser: Str) {
  wait_until(at)
  expect @enter(code, winner, loser).status() == 200
}

pub fn Desk.tie_at(self, at: Int, code: Str, one: Str, other: Str) {
  wait_until(at)
  expect @tie(code, one, other).status() == 200
}

pub fn Desk.order_at(self, at: Int, teams: List<Text>) {
  wait_until(at)
  expect @order(teams).status() == 200
}

pub fn Desk.draw_at(self, at: Int, draw: List<Fixture>) {
  wait_until(at)
  @set("/matches", draw_body(draw))
}

// How long a delegation's people stay, as in "a active, s1 58". It lists the athletes and then the
// staff, or `only` one of those. Each has their status, or if in grace, the hour at which the
// village shuts.
pub fn Desk.stays(self, nation: Str = "nor", only: Str? = none) -> Text {
  passes = json.parse(@get("/delegations/{nation}/passes").body)

  // The staff list has to show the same people, in the same order.
  listed = json.parse(@get("/delegations/{nation}/staff").body)
  expect names_in(listed.at("staff")) == names_in(passes.at("staff"))
  stays_in(passes.root(), only)
}

// The same, for the passes in a reply, such as a preview.
pub fn stays_in(passes: json.Node, only: Str? = none) -> Text {
  lists = ["athletes", "staff"].filter(people => only is none or only == people)
  lists.flat_map(people => passes.at(people).items().map(pass => stay(pass))).join(", ")
}

fn names_in(people: json.Node) -> List<Text> {
  people.items().map(it => Text(it.at("name").text()))
}

fn stay(pass: json.Node) -> Text {
  (name, status) = (pass.at("name").text(), pass.at("status").text())
  doors = pass.at("doors").items().list()
  village = doors.first_where(door => door.at("site").text() == "village")
  expect (status == "inactive") == doors.is_empty()
  if status == "grace" and village is some(door) {
    until = time.parse(door.at("until").text()) else panic("that isn't a time")
    "{name} {(until - hour(0)) / 1h}"
  } else {
    "{name} {status}"
  }
}

// The ids of Norway's passes, with its staff in rank order.
pub data Squad { athlete: Text, coach: Text, physio: Text, cook: Text }

// Draws the knockout, and accredits Norway. Its allowance is two, so the cook waits. The coach's is
// the only staff pass that can't be transferred.
pub fn Desk.open_tournament(self) -> Squad {
  @set("/matches", draw_body(knockout()))
  expect @patch("", `{"scale":[{"athletes":1,"staff":2}]}`).status() == 200
  nor = @below("/delegations/nor")
  Squad {
    athlete: nor.post("/athletes", `{"name":"Ada","teams":["nor"]}`).text_at("id"),
    coach: nor.post("/staff", `{"name":"Coach"}`).text_at("id"),
    physio: nor.post("/staff", `{"name":"Physio","transferable":true}`).text_at("id"),
    cook: nor.post("/staff", `{"name":"Cook","transferable":true}`).text_at("id"),
  }
}

pub fn Desk.admits(self, pass: Str, site: Str) -> Bool {
  @get("/sites/{site}/passes/{pass}").json_at("admit") == "true"
}

// Ranks Norway's staff.
pub fn Desk.rank(self, ids: List<Text>) -> Reply {
  @put("/delegations/nor/ranking", json.object().put("staff", ids).finish())
}

// Books a transfer for Norway.
pub fn Desk.transfer(self, from: Str, to: Str) -> Reply {
  @post("/delegations/nor/transfers", json.object().put("from", from).put("to", to).finish())
}

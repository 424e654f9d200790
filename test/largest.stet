// A championship with the largest delegation that the quotas allow, on a server of its own. Each
// largest_ script starts from one of these.
import exec
import json
import settings
import unix
import web
import ./bodies { fixture, team, win, winner_of }
import ./driver { call, expect_status, sign_up, start }

const venues = 50
const lodgings = 50
pub const teams = 200
pub const people = 1_000
pub const matches = 2_000

pub data Event {
  server: exec.Child,
  api: web.Client,    // the organizer's
  cup: Url,           // the championship's path
  big: Url,           // the path of its delegation, whose teams are t0 and on
  staff: List<Text>,  // their ids, by rank. The scale allows all but the last.
}

pub fn named() -> json.Writer { json.object().put("name", "n".repeat(200)) }

fn join(name: Str) -> web.Client {
  sign_up(settings.url("URL") else panic("URL isn't set"), name)
}

pub fn open_event() -> Event {
  server = start()
  api = join("olga")
  sent = `{"name":"Cup","scale":[{"athletes":1,"staff":999}]}`
  cup: Url = "/championships/{call(api, "POST", "/championships", sent).at("id").text()}"
  var event = Event { server, api, cup, big: "{cup}/delegations/big", staff: [] }
  for i in 0..venues {
    event.put("{event.cup}/sites/v{i}", named().put("kind", "venue").finish())
  }

  for i in 0..lodgings {
    event.put("{event.cup}/sites/h{i}", named().put("kind", "housing").finish())
  }

  event.put(event.big, named().finish())
  for i in 0..teams {
    sites = List.filled_by(10, n => "h{(i + n) % lodgings}")
    event.put("{event.big}/teams/t{i}", named().put("sites", sites).finish())
  }

  for i in 0..people {
    athlete = named().put("teams", List.filled_by(20, n => "t{(i + n * 7) % teams}")).finish()
    _ = call(event.api, "POST", "{event.big}/athletes", athlete)
    staffer = named().put("transferable", true).finish()
    added = call(event.api, "POST", "{event.big}/staff", staffer)
    event.staff.push(added.at("id").text())
  }

  event
}

// Deletes the championship, and stops the server.
pub fn Event.close(take self) {
  expect_status(204, @api, "DELETE", @cup)

  // On Windows, :term is a kill.
  stopped = exec.stop(@server, :term, 10s)
  if stopped is not :exited(0) and Process.system() is not :windows {
    panic("the server didn't stop cleanly")
  }
}

pub fn Event.get(self, path: Url) -> json.Doc { call(@api, "GET", path) }

pub fn Event.put(self, path: Url, body: Str) { expect_status(200, @api, "PUT", path, body) }

// Returns the client of a new manager of the delegation.
pub fn Event.appoint_manager(self) -> web.Client {
  nina = join("nina")
  @put("{@cup}/roles/nina", `{"role":{"manager":"big"}}`)
  nina
}

pub fn Event.book_transfer(self, from: Str, to: Str) {
  sent = json.object().put("from", from).put("to", to).finish()
  expect_status(201, @api, "POST", "{@big}/transfers", sent)
}

// The status of the top staff pass.
pub fn Event.top_status(self) -> Text {
  @get("{@big}/passes").at("staff").item(0).at("status").text()
}

// Each team has one sure match. Every side of the rest is a choice of `width` sources.
pub fn largest_draw(width: Int) -> Text {
  bodies.draw(List.filled_by(matches, i => {
    size = if i < teams / 2 { 1 } else { width }
    sides = [0, 1].map(side => List.filled_by(size, n => team("t{(i * 2 + side + n) % teams}")))
    fixture("m{i}", "v{i / 7 % venues}", sides[0], sides[1])
  }))
}

// Makes the widest draw, and enters its first result.
pub fn Event.begin_play(self) {
  @put("{@cup}/matches", largest_draw(32))
  @put("{@cup}/matches/m0/result", win("t0", "t1"))
}

// Enters and then corrects a match for each team, and cancels the round that those led to. Every
// staff place has then gone out, in a delegation whose every team a correction has touched.
pub fn Event.correct_every_team(self) {
  heats = List.filled_by(teams / 2, i => {
    fixture("m{i}", "v0", [team("t{i * 2}")], [team("t{i * 2 + 1}")])
  })

  finals = List.filled_by(teams / 4, i => {
    fixture("f{i}", "v0", [winner_of("m{i * 2}")], [winner_of("m{i * 2 + 1}")])
  })

  @put("{@cup}/matches", bodies.draw(heats + finals))
  for side in [0, 1] {
    for i in 0..teams / 2 {
      @put("{@cup}/matches/m{i}/result", win("t{i * 2 + side}", "t{i * 2 + 1 - side}"))
    }
  }

  @put("{@cup}/matches", bodies.draw(heats))
}

// Plays out a group of the largest size, in which every match is a tie, and orders it, changes its
// code and corrects it. A manager then removes staff, whose passes all of that goes into.
import json
import ./bodies { fixture, place, team, win }
import ./driver { call, expect_status }
import ./largest { Event, matches, open_event, people, teams }

const group_size = 32

fn pairs() -> List<(Text, Text)> {
  var all = List<(Text, Text)>()
  for i in 0..group_size {
    for j in 0..i { all.push(("t{j}", "t{i}")) }
  }

  all
}

// The rest of the draw is filled with matches that take the group's first two places.
fn group_draw(group: Str) -> Text {
  games = pairs()
  bodies.draw(List.filled_by(matches, i => if games.get(i) is some((home, away)) {
    fixture("g{i}", "v0", [team(home)], [team(away)], group)
  } else {
    fixture("f{i}", "v0", [place(group, 1)], [place(group, 2)])
  }))
}

// Passes take longest to work out once a mistake has had every team out.
fn leave_mistakes_behind(event: Event) {
  event.correct_every_team()
  for i in 0..teams / 2 {
    expect_status(204, event.api, "DELETE", "{event.cup}/matches/m{i}/result")
  }
}

fn play_and_correct(event: Event) {
  event.put("{event.cup}/matches", group_draw("g"))
  _ = event.get("{event.big}/preview?tie=t0&win=t31")
  for i, (home, away) in pairs() {
    event.put("{event.cup}/matches/g{i}/result", json.object().put("tied", (home, away)).finish())
  }

  order = List.filled_by(group_size, i => "t{i}")
  for sent in [order, order.reversed()] {
    event.put("{event.cup}/groups/g/order", json.object().put("teams", sent).finish())
  }

  event.put("{event.cup}/matches", group_draw("h"))
  if not event.get("{event.cup}/groups/h").at("order").at("counts").bool() {
    panic("a new code ended the order")
  }

  event.put("{event.cup}/matches/g0/result", win("t1", "t0"))
  top = event.get("{event.cup}/groups/h")
  if top.at("table").item(0).at("team").text() != "t1" { panic("the winner doesn't lead") }
  if event.top_status() != "active" { panic("the staff are out") }
}

// An active pass can go only once there's no reserve to move up.
fn remove_staff(event: Event) {
  nina = event.appoint_manager()
  staff: Url = "{event.big}/staff"
  event.book_transfer(event.staff[0], event.staff[people - 1])
  expect_status(409, nina, "DELETE", "{staff}/{event.staff[1]}")

  // The changeover may have just come, so ask who the one reserve is.
  ranking = call(nina, "GET", staff)
  reserve = ranking.at("staff").item(people - 1).at("id").text()
  expect_status(204, nina, "DELETE", "{staff}/{reserve}")
  expect_status(204, nina, "DELETE", "{staff}/{event.staff[1]}")
}

fn main() {
  event = open_event()
  leave_mistakes_behind(event)
  play_and_correct(event)
  remove_staff(event)
  event.close()
}

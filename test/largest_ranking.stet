// The gates follow a ranking of the largest staff, also after the server is killed.
import exec
import json
import web
import ./driver { expect_status, start }
import ./largest { Event, open_event, people }

fn rank(event: Event, api: web.Client, staff: List<Text>) {
  sent = json.object().put("staff", staff).finish()
  expect_status(200, api, "PUT", "{event.big}/ranking", sent)
}

fn kill_and_restart(edit event: Event) {
  before = event.get("{event.big}/passes")
  _ = exec.stop(event.server, :kill, 0s)
  event.server = start()
  after = event.get("{event.big}/passes")
  if after.root().json() != before.root().json() { panic("the passes changed in a restart") }
}

fn main() {
  var event = open_event()
  order = event.staff.reversed()
  rank(event, event.api, order)
  event.begin_play()
  kill_and_restart(edit event)

  (first, last) = (order[0], order[people - 1])
  for (id, is_welcome) in [(first, true), (last, false)] {
    verdict = event.get("{event.cup}/sites/v0/passes/{id}")
    if verdict.at("admit").bool() != is_welcome { panic("the gate ignores the allowance") }
  }

  // A manager's ranking is checked against every place's standing, which an organizer's isn't.
  event.book_transfer(first, last)
  rank(event, event.appoint_manager(), order)
  event.close()
}

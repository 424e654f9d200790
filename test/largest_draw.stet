// The requests that go through the whole bracket are answered with the largest draw.
import ./bodies { win }
import ./driver { call, expect_status }
import ./largest { Event, largest_draw, named, open_event, teams }

fn draw_and_play(event: Event, width: Int) {
  event.put("{event.cup}/matches", largest_draw(width))
  expect_status(200, event.api, "PATCH", "{event.cup}/matches", largest_draw(width))
  _ = event.get("{event.big}/preview?lose=t2&win=t4")
  event.put("{event.cup}/matches/m0/result", win("t0", "t1"))
}

fn enter_and_delete_team(event: Event) {
  event.put("{event.cup}/delegations/small", named().finish())
  event.put("{event.cup}/delegations/small/teams/spare", `{"name":"n","sites":[]}`)
  expect_status(204, event.api, "DELETE", "{event.cup}/delegations/small/teams/spare")
}

// That's all but the two teams that have played.
fn preview_every_team(event: Event) {
  var path: Url = "{event.big}/preview"
  for i in 2..teams by 2 {
    path = path.add_query_param("win", "t{i}").add_query_param("lose", "t{i + 1}")
  }

  _ = call(event.api, "GET", path)
}

fn main() {
  event = open_event()
  for width in [1, 32] {
    draw_and_play(event, width)
    enter_and_delete_team(event)
    preview_every_team(event)
  }

  event.close()
}

// A full delegation takes no more teams, athletes or staff.
import ./driver { expect_status }
import ./largest { open_event }

fn main() {
  event = open_event()
  expect_status(409, event.api, "PUT", "{event.big}/teams/extra", `{"name":"n","sites":[]}`)
  expect_status(409, event.api, "POST", "{event.big}/athletes", `{"name":"n","teams":["t0"]}`)
  expect_status(409, event.api, "POST", "{event.big}/staff", `{"name":"n"}`)
  event.close()
}

// Once every team has been corrected and is out, the staff have their grace, and a manager's
// removal can't hand that on.
import ./driver { expect_status }
import ./largest { open_event, people }

fn main() {
  event = open_event()
  event.book_transfer(event.staff[0], event.staff[people - 1])
  event.correct_every_team()
  if event.top_status() != "grace" { panic("the staff have no grace") }

  second: Url = "{event.big}/staff/{event.staff[1]}"
  expect_status(409, event.appoint_manager(), "DELETE", second)
  event.close()
}

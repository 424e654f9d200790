import ./samples { hour, union }

// Books a transfer for hour 19, with an allowance of two.
fn StaffList.give(edit self, from: Str, to: Str) {
  @book(Transfer { id: from, from, to, due: hour(19) }, 2, hour(0))
}

fn StaffList.order(self, at: Int) -> Text {
  @ranking(hour(at)).map(staffer => staffer.id).join(" ")
}

fn booked() -> StaffList {
  var staff = union().staff
  staff.give("doctor", "cook")
  staff
}

test "the two swap places when a transfer is due" {
  expect booked().order(18) == "coach doctor physio cook"
  expect booked().order(19) == "coach cook physio doctor"
}

test "a transfer goes from an active pass to one that isn't, once a night" {
  var staff = booked()
  expect staff.give("doctor", "nobody") fails :unknown_staff
  expect staff.give("coach", "physio") fails :not_transferable
  expect staff.give("physio", "cook") fails :not_active
  expect staff.give("doctor", "doctor") fails :already_active
  expect staff.give("doctor", "physio") fails :already_booked
}

test "a transfer isn't made again after a later ranking" {
  var staff = booked()
  expect staff.reorder(["doctor", "coach", "physio", "cook"], hour(20))
  expect staff.order(21) == "doctor coach physio cook"
}

test "a transfer never moves its receiver down" {
  var staff = booked()
  expect staff.reorder(["cook", "coach", "physio", "doctor"], hour(1))
  expect staff.order(19) == "cook coach physio doctor"
}

test "a waiting transfer ends with either pass, but one that was made stays made" {
  var early = booked(), late = booked(), fixed = booked()
  early.remove("doctor", hour(1))
  expect early.order(19) == "coach physio cook" and early.pending(hour(1)).is_empty()

  late.remove("doctor", hour(20))
  expect late.order(20) == "coach cook physio"

  fixed.put(Staffer { id: "cook", name: "Cook", transferable: false }, hour(1))
  expect fixed.order(19) == "coach doctor physio cook" and fixed.pending(hour(1)).is_empty()
}

fn at(text: Str) -> Moment { time.parse(text) else panic("that's a time") }

expect next("UTC", 4, at("2027-03-01T03:59:59Z")) == at("2027-03-01T04:00:00Z")
expect next("UTC", 4, at("2027-03-01T04:00:00Z")) == at("2027-03-02T04:00:00Z")
expect next("Asia/Tokyo", 4, at("2027-03-01T20:00:00Z")) == at("2027-03-03T04:00:00+09:00")

test "a night when the clocks change has one changeover" {
  expect next("Europe/Oslo", 2, at("2027-03-27T22:00:00Z")) == at("2027-03-28T03:00:00+02:00")
  expect next("Europe/Oslo", 2, at("2027-10-30T22:00:00Z")) == at("2027-10-31T02:00:00+01:00")
  expect next("Europe/Oslo", 2, at("2027-10-31T01:00:00Z")) == at("2027-11-01T02:00:00+01:00")
}

test "every night of a year has one changeover, at the local hour or as the clocks skip it" {
  name: ZoneName = each("Europe/Oslo", "America/Havana", "America/Nuuk", "Australia/Lord_Howe")
  hour: time.Hour = each(0, 2, 23)
  local = tzdata.load(name) else panic("that's a zone")
  var last = next(name, hour, at("2027-01-01T00:00:00Z"))
  for _ in 0..365 {
    due = next(name, hour, last)
    expect 23h <= due - last <= 25h and next(name, hour, due - 1s) == due
    expect local.to_local(due).time.hour == hour
      or local.to_local(due - 1s).time.hour == (hour + 23) % 24
    last = due
  }
}

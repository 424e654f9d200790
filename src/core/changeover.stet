// The moment each night when transfers take effect.
import time
import tzdata
import zone { LocalTime, Zone }

pub type ZoneName = Text
  where tzdata.load(it) is not none, "must be a time zone, such as Europe/Oslo"

// The first changeover after `now`.
pub fn next(zone_name: ZoneName, hour: time.Hour, now: Moment) -> Moment {
  local = tzdata.load(zone_name) else panic("a ZoneName is a known zone")
  today = local.to_local(now).date
  todays = on(local, today, hour)
  if now < todays { return todays }
  on(local, today.plus_days(1) else panic("the calendar doesn't end today"), hour)
}

// If the clocks change at that hour, this takes the later reading, so each night has just one.
fn on(local: Zone, date: time.Date, hour: time.Hour) -> Moment {
  wall = LocalTime { date, time: time.TimeOfDay { hour, minute: 0, second: 0, ms: 0 } }
  match local.to_moment(wall) {
    :unique(at) | :ambiguous(_, at) | :skipped(_, at) => at
  }
}

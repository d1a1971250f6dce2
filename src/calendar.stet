// Which night of a week it is, where the subscriber lives.
import time { Date }
import tzdata

pub type Monday = Date where it.weekday() == 1, "must be a Monday"

// Returns the days from `start` to the local date at `now`, or none if there's no such zone.
pub fn days_since(start: Date, time_zone: Str, now: Moment) -> Int? {
  zone = try tzdata.load(time_zone)
  time.days_between(start, zone.to_local(now).date)
}

test "the day changes at the subscriber's own midnight" {
  monday = Date { year: 2027, month: 3, day: 1 }
  midnight = monday.start_of_day()
  expect days_since(monday, "UTC", midnight) == 0
  expect days_since(monday, "America/Los_Angeles", midnight) == -1
  expect days_since(monday, "America/Los_Angeles", midnight + 32h - 1s) == 0
  expect days_since(monday, "America/Los_Angeles", midnight + 32h) == 1
  expect days_since(monday, "Mars/Olympus", midnight) is none
}

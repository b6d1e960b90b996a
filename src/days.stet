// The advice line's calendar.
import error
import time { Date }

// Kenya is three hours ahead of UTC all year.
pub fn today(now: Moment) -> Date { time.date(now + 3h) }

// Returns the day that a request gave in `field`, or else today. Fails if it's in the future, or so
// long ago that its year must be mistyped.
pub fn given_or_today(field: Str, given: Date?, now: Moment) -> Date {
  day = given else today(now)
  if day.is_after(today(now)) {
    fail error.with_field(error.bad_request("is in the future", code: "future_day"), field)
  }

  if day.year < 2000 {
    fail error.with_field(error.bad_request("is before 2000", code: "distant_day"), field)
  }

  day
}

test "a day begins at midnight in Nairobi" {
  midnight = Date { year: 2027, month: 3, day: 1 }.start_of_day() + 21h
  expect today(midnight - 1ms).day == 1 and today(midnight).day == 2
}

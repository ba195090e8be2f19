// Days, and unbroken stretches of them.
import time

// A number of days since January 1, 1970.
pub type Day = time.DayNumber

// Both ends are included.
pub data Span { first: Day, last: Day } where first <= last

pub const end_of_time: Day = 2_932_896

// Returns none if `last` comes before `first`.
pub fn span(first: Day, last: Day) -> Span? {
  if first <= last { Span { first, last } } else { none }
}

pub fn date_of(day: Day) -> time.Date { time.Date.from_day_number(day) }

expect "{date_of(end_of_time)}" == "9999-12-31"

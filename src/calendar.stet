// The numbers that a date code can stand for.
import time
import ./days { Day }

// `week_year` is the year that a day's ISO week belongs to, which can differ around January 1.
pub type Unit = year | week_year | month | week | day | day_of_year

// January 1 of a year. Every fourth year has a leap day, but of the centuries only every fourth.
spec fn new_year(year: Int) -> Int {
  leap_days = (year + 3) / 4 - (year + 99) / 100 + (year + 399) / 400
  days.start_of_time + 365 * year + leap_days
}

// An ISO week runs from Monday to Sunday, and belongs to the year that its Thursday is in.
spec fn thursday_of(day: Day) -> Int { day + 3 - (day + 3).floor_mod(7) }

spec fn week_year_of(day: Day) -> Int {
  year = time.date_of_epoch_day(day).year
  if thursday_of(day) < new_year(year) { return year - 1 }
  if thursday_of(day) < new_year(year + 1) { year } else { year + 1 }
}

pub spec fn Unit.count_on(self, day: Day) -> Int {
  opaque

  claim match self {
    :year => 0 <= result <= 9999
    :week_year => -1 <= result <= 10_000
    :month => 1 <= result <= 12
    :week => 1 <= result <= 53
    :day => 1 <= result <= 31
    :day_of_year => 1 <= result <= 366
  } by {
    time.date_round_trip_from_day(day)
    cases self
  }

  date = time.date_of_epoch_day(day)
  match self {
    :year => date.year
    :week_year => week_year_of(day)
    :month => date.month
    :week => (thursday_of(day) - new_year(week_year_of(day))) / 7 + 1
    :day => date.day
    :day_of_year => day - new_year(date.year) + 1
  }
}

pub fn Unit.value_on(self, day: Day) -> Int {
  claim result == @count_on(day)

  date = days.date_of(day)
  proof time.date_round_trip_from_day(day)
  prove date.day_of_year() == day - new_year(date.year) + 1
  match self {
    :year => date.year
    :week_year => date.iso_week().0
    :month => date.month
    :week => date.iso_week().1
    :day => date.day
    :day_of_year => date.day_of_year()
  }
}

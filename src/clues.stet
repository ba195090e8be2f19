// What a technician knows about an appliance from somewhere other than its plate.
import time
import ./catalog { FactoryKey }
import ./days { Span }

// The key needn't be that of any factory in the catalog.
pub data Clues { built: Span = all_time, factory_key: FactoryKey? = none }

const all_time = Span { first: days.start_of_time, last: days.end_of_time }

// A year or a month stands for all of its days.
spec fn is_period_of(period: Span, typed: [u8]) -> Bool {
  opaque

  if time.parsed_date(typed) is some(day) { return runs_from(period, day, day.month, day.day) }
  if time.parsed_date(typed + "-01") is some(first) {
    return runs_from(period, first, first.month, time.month_length(first.year, first.month))
  }

  time.parsed_date(typed + "-01-01") is some(first) and runs_from(period, first, 12, 31)
}

// The period ends on that month and day of the year in which it begins.
spec fn runs_from(period: Span, first: time.Date, month: Int, day: Int) -> Bool {
  period.first == time.epoch_day(first) and any last: time.Date {
    last.year == first.year
      and last.month == month
      and last.day == day
      and period.last == time.epoch_day(last)
  }
}

spec fn value_in(words: [List<u8>], prefix: [u8]) -> [u8]? {
  at = try words.find_where(word => word.starts_with(prefix))
  words[at][prefix.size..]
}

// Each clue is what its word says, and one that has no word rules nothing out.
pub spec fn Clues.are_stated_by(self, words: [List<u8>]) -> Bool {
  (if value_in(words, "from=") is some(date) {
    any period: Span { is_period_of(period, date) and @built.first == period.first }
  } else {
    @built.first == days.start_of_time
  })
    and (if value_in(words, "to=") is some(date) {
      any period: Span { is_period_of(period, date) and @built.last == period.last }
    } else {
      @built.last == days.end_of_time
    })
    and if value_in(words, "factory=") is some(name) {
      @factory_key is some(key) and key == catalog.factory_key(name)
    } else {
      @factory_key is none
    }
}

// Returns none if a word isn't a clue or repeats one, or if no day could agree with the dates.
pub fn parse(words: [[u8]]) -> Clues? {
  claim if result is some(clues) { clues.are_stated_by(words) }

  from = value_after("from=", words)
  to = value_after("to=", words)
  factory = value_after("factory=", words)
  if Int(from is not none) + Int(to is not none) + Int(factory is not none) != words.size {
    return none
  }

  if factory is some(name) and name.is_empty() { return none }
  earliest = if from is some(date) { try parse_period(date) } else { all_time }
  latest = if to is some(date) { try parse_period(date) } else { all_time }
  built = try days.span(earliest.first, latest.last)
  Clues { built, factory_key: factory.map(name => catalog.factory_key(name)) }
}

fn value_after(prefix: [u8], words: [[u8]]) -> [u8]? {
  from words

  (try words.first_where(word => word.starts_with(prefix)))[prefix.size..]
}

// Reads a year, a month or a day, such as 2006, 2006-03 or 2006-03-15.
fn parse_period(typed: [u8]) -> Span? {
  claim if result is some(period) { is_period_of(period, typed) }

  if time.Date.parse(typed) is some(day) { return span_of(day, day) }
  if time.Date.parse(concat([typed, "-01"])) is some(first) {
    return span_of(first, first.year_month().last_day())
  }

  first = try time.Date.parse(concat([typed, "-01-01"]))
  span_of(first, time.Date { year: first.year, month: 12, day: 31 })
}

fn span_of(first: time.Date, last: time.Date) -> Span? {
  days.span(first.day_number(), last.day_number())
}

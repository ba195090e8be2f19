// What a technician knows about an appliance from somewhere other than its plate.
import time
import ./days { Span }

// `factory` is in lower case, and needn't be the key of any factory in the catalog.
pub data Clues { built: Span = all_time, factory: List<u8>? = none }

const all_time = Span { first: days.start_of_time, last: days.end_of_time }

// Returns none if a word isn't a clue or repeats one, or if no day could agree with the dates.
pub fn parse(words: [[u8]]) -> Clues? {
  from = value_after("from=", words)
  to = value_after("to=", words)
  factory = value_after("factory=", words)
  if Int(from is not none) + Int(to is not none) + Int(factory is not none) != words.size {
    return none
  }

  if factory is some(name) and name.is_empty() { return none }
  earliest = if from is some(date) { try parse_period(date) } else { all_time }
  latest = if to is some(date) { try parse_period(date) } else { all_time }
  built = try days.span(earliest.first, latest.last)
  Clues { built, factory: factory.map(name => name.lower_ascii()) }
}

fn value_after(prefix: [u8], words: [[u8]]) -> [u8]? {
  from words

  (try words.first_where(word => word.starts_with(prefix)))[prefix.size..]
}

// Reads a year, a month or a day, such as 2006, 2006-03 or 2006-03-15.
fn parse_period(typed: [u8]) -> Span? {
  if time.Date.parse(typed) is some(day) { return span_of(day, day) }
  if time.Date.parse(concat([typed, "-01"])) is some(first) {
    return span_of(first, first.year_month().last_day())
  }

  first = try time.Date.parse(concat([typed, "-01-01"]))
  span_of(first, time.Date { year: first.year, month: 12, day: 31 })
}

fn span_of(first: time.Date, last: time.Date) -> Span? {
  days.span(first.day_number(), last.day_number())
}

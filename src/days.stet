// Days, and unbroken stretches of them.
import time

// A number of days since January 1, 1970.
pub type Day = time.DayNumber

// Both ends are included.
pub data Span { first: Day, last: Day } where first <= last

pub spec fn covers(spans: [Span], day: Day) -> Bool {
  any span in spans { span.first <= day <= span.last }
}

pub spec fn total(spans: [Span]) -> Int {
  claim result >= 0

  spans.sum(span => span.last - span.first + 1)
}

pub fn count(spans: [Span]) -> Int {
  claim result == total(spans)

  spans.sum(span => span.last - span.first + 1)
}

pub const start_of_time: Day = -719_528
pub const end_of_time: Day = 2_932_896

// Returns none if `last` comes before `first`.
pub fn span(first: Day, last: Day) -> Span? {
  if first <= last { Span { first, last } } else { none }
}

pub fn Span.overlaps(self, other: Span) -> Bool { @first <= other.last and other.first <= @last }

pub fn Span.encloses(self, other: Span) -> Bool { @first <= other.first and other.last <= @last }

// Returns the parts of the spans that are inside `limits`.
pub fn within(spans: [Span], limits: Span) -> List<Span> {
  claim every day: Day {
    covers(result, day) == (covers(spans, day) and limits.first <= day <= limits.last)
  }

  spans.filter_map(it => span(max(it.first, limits.first), min(it.last, limits.last)))
}

// Adds a day at the end, and joins it to the last span if it's the very next one.
pub fn add(edit spans: List<Span>, day: Day) {
  claim every other: Day {
    covers(spans, other) == (covers(old spans, other) or other == day)
  }

  claim total(spans) == total(old spans) + 1

  if spans.last() is some(latest) and latest.last + 1 == day {
    spans[spans.size - 1] = Span { first: latest.first, last: day }
  } else {
    spans.push(Span { first: day, last: day })
  }
}

// Returns the same days, with none of them twice.
pub fn merged(spans: [Span]) -> List<Span> {
  claim every day: Day { covers(result, day) == covers(spans, day) }

  var joined = List<Span>()
  sorted = spans.sorted_by(it => it.first)
  for at, next in sorted {
    invariant every day: Day { covers(joined, day) == covers(sorted[..at], day) }

    if joined.last() is some(latest) and latest.first <= next.first <= latest.last {
      joined[joined.size - 1] = Span { first: latest.first, last: max(latest.last, next.last) }
    } else {
      joined.push(next)
    }
  }

  joined
}

pub fn date_of(day: Day) -> time.Date { time.Date.from_day_number(day) }

expect merged([(8, 9), (3, 6), (1, 4), (2, 3)].map(((first, last)) => Span { first, last }))
  == [Span { first: 1, last: 6 }, Span { first: 8, last: 9 }]

expect "{date_of(start_of_time)}" == "0000-01-01"
expect "{date_of(end_of_time)}" == "9999-12-31"

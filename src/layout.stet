// How one factory numbers its plates: what stands at each position of a serial number.
import time
import ./calendar { Unit }
import ./days { Day, Span, covers }
import ./sequence

// One character of a date code. Like the wheel of a date stamp, it shows its first character when
// its unit is `origin`, moves on after every `step` units, and comes around again.
pub data Wheel { unit: Unit, origin: time.Year, step: Step = 1, chars: List<u8> }
  where not chars.is_empty()

// The slowest wheel is the first of a year's four digits.
pub type Step = Int where 1 <= it <= 1000

pub type Slot = fixed(u8) | dated(Wheel) | digit | anything

// The sequence number is in the slots from `sequence_start` up to `sequence_end`.
pub data Layout { name: Text, slots: List<Slot>, sequence_start: Size, sequence_end: Size }
  where sequence_start <= sequence_end <= slots.size,
    sequence_end - sequence_start <= sequence.max_width,
    every at in sequence_start..sequence_end { slots[at] is :digit }

pub fn Layout.sequence_in(self, serial: [u8]) -> [u8] { serial[@sequence_start..@sequence_end] }

pub spec fn Wheel.shows_on(self, day: Day) -> u8 {
  claim @chars.has(result)

  @chars[(@unit.count_on(day) - @origin).floor_div(@step).floor_mod(@chars.size)]
}

fn Wheel.char_on(self, day: Day) -> u8 {
  claim never panics
  claim result == @shows_on(day)

  @chars[(@unit.value_on(day) - @origin).floor_div(@step).floor_mod(@chars.size)]
}

pub spec fn Slot.could_show(self, char: u8, day: Day) -> Bool {
  match self {
    :fixed(stamped) => char == stamped
    :dated(wheel) => wheel.shows_on(day) == char
    :digit => '0' <= char <= '9'
    :anything => true
  }
}

// The slot as it stands on one day, when a wheel shows just one character.
pub spec fn Slot.on(self, day: Day) -> Slot {
  claim every char: u8 { result.could_show(char, day) == @could_show(char, day) }

  if self is :dated(wheel) { :fixed(wheel.shows_on(day)) } else { self }
}

pub fn Slot.turns_slowly(self) -> Bool { self is :dated(wheel) and wheel.step > 1 }

// Returns the days of `spans` on which this slot could have been stamped with `char`.
pub fn Slot.days_showing(self, char: u8, spans: [Span]) -> List<Span> {
  claim every day: Day {
    covers(result, day) == (covers(spans, day) and @could_show(char, day))
  }

  claim days.total(result) <= days.total(spans)
  claim (days.total(result) == days.total(spans)) == every day: Day {
    if covers(spans, day) { @could_show(char, day) }
  }

  match self {
    :fixed(stamped) => if char == stamped { copy spans } else { [] }
    :dated(wheel) => if wheel.chars.has(char) { wheel.days_showing(char, spans) } else { [] }
    :digit => if char.is_digit() { copy spans } else { [] }
    :anything => copy spans
  }
}

pub fn Slot.always_shows(self, char: u8, spans: [Span]) -> Bool {
  claim result == every day: Day {
    if covers(spans, day) { @could_show(char, day) }
  }

  days.count(@days_showing(char, spans)) == days.count(spans)
}

fn Wheel.days_showing(self, char: u8, spans: [Span]) -> List<Span> {
  claim every day: Day {
    covers(result, day) == (covers(spans, day) and @shows_on(day) == char)
  }

  claim days.total(result) <= days.total(spans)
  claim (days.total(result) == days.total(spans)) == every day: Day {
    if covers(spans, day) { @shows_on(day) == char }
  }

  var kept = List<Span>()
  for at, span in spans {
    invariant days.total(kept) <= days.total(spans[..at])

    for day in span.first..span.last + 1 {
      invariant every other: Day {
        is_done = covers(spans[..at], other) or span.first <= other < day
        covers(kept, other) == (is_done and @shows_on(other) == char)
      }

      invariant days.total(kept) <= days.total(spans[..at]) + day - span.first
      invariant (days.total(kept) == days.total(spans[..at]) + day - span.first)
        == every other: Day {
          if covers(spans[..at], other) or span.first <= other < day { @shows_on(other) == char }
        }

      if @char_on(day) == char { days.add(edit kept, day) }
    }
  }

  kept
}

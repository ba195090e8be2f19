// Sequence numbers with unreadable digits. Those that a pattern such as 0?5?? could be are
// scattered, so its lowest and highest don't say whether any of them is in a range.
part proofs/sequence

import ./plate { blank }

pub const max_width = 15
pub const max_number = 999_999_999_999_999

pub type Number = Int where 0 <= it <= max_number

// Both ends are included.
pub data Range { first: Number, last: Number } where first <= last

// `number`, written with leading zeros, agrees with every legible character of the pattern.
pub spec fn spells(pattern: [u8], number: Int) -> Bool {
  last = pattern.last() else return number == 0
  number >= 0
    and (last == blank or Int(last) == '0' + number % 10)
    and spells(pattern[..pattern.size - 1], number / 10)
}

// All of their other digits are the same. The last digit is at place 0.
pub spec fn differ_only_at(place: Int, one: Int, other: Int) -> Bool {
  if place <= 0 { return one / 10 == other / 10 }
  one % 10 == other % 10 and differ_only_at(place - 1, one / 10, other / 10)
}

// The pattern could be two numbers that differ only at `at`, and just one of them is in the range.
pub spec fn Range.splits(self, pattern: [u8], at: Int) -> Bool {
  any inside: Int {
    any outside: Int {
      spells(pattern, inside)
        and spells(pattern, outside)
        and differ_only_at(pattern.size - 1 - at, inside, outside)
        and @first <= inside <= @last
        and not (@first <= outside <= @last)
    }
  }
}

pub proof fn fewer_blanks_spell_less(worn: [u8], fuller: [u8], number: Int) {
  require plate.fills_in(worn, fuller), spells(fuller, number)
  claim spells(worn, number)

  if worn.size > 0 {
    fewer_blanks_spell_less(worn[..worn.size - 1], fuller[..fuller.size - 1], number / 10)
  }
}

spec fn with_zeros(pattern: [u8]) -> Int {
  require every char in pattern { char == blank or '0' <= char <= '9' }
  claim spells(pattern, result) and 0 <= result < 10.power(pattern.size)

  last = pattern.last() else return 0
  10 * with_zeros(pattern[..pattern.size - 1]) + if last == blank { 0 } else { Int(last) - '0' }
}

pub proof fn digits_spell_a_number(pattern: [u8]) {
  require pattern.size <= max_width, every char in pattern { char == blank or '0' <= char <= '9' }
  claim any number: Int { spells(pattern, number) }

  prove 10.power(pattern.size) <= max_number + 1 by { cases pattern.size }
  prove spells(pattern, with_zeros(pattern))
}

pub fn Range.has_some(self, pattern: [u8]) -> Bool {
  require pattern.size <= max_width
  claim result == any number: Int { spells(pattern, number) and @first <= number <= @last }

  has_between(pattern, @first, @last)
}

pub fn Range.has_all(self, pattern: [u8]) -> Bool {
  require pattern.size <= max_width
  claim result == every number: Int {
    if spells(pattern, number) { @first <= number <= @last }
  }

  is_one_below = lowest_from(pattern, 0) is some(number) and number < @first
  is_one_above = lowest_from(pattern, @last + 1) is not none
  not is_one_below and not is_one_above
}

// Looks for a number in the range that would leave it if the blank at `at` were a 0 or a 9.
pub fn Range.depends_on(self, pattern: [u8], at: Size) -> Bool {
  require at < pattern.size <= max_width, pattern[at] == blank
  claim result == @splits(pattern, at)

  place = pattern.size - 1 - at
  step = 10.pow(place)
  proof splits_where_it_can_lose(self, pattern, at)
  for digit in 0..10 {
    invariant every number: Int {
      if spells(pattern, number) and digit_at(place, number) < digit {
        not @can_lose(place, number)
      }
    }

    var guess = copy pattern
    guess[at] = u8('0' + digit)
    prove every number: Int {
      spells(guess, number) == (spells(pattern, number) and digit_at(place, number) == digit)
    } by {
      guess_picks_a_digit(pattern, at, digit, number)
    }

    if has_between(guess, @first, min(@last, @first - 1 + digit * step)) { return true }
    if has_between(guess, max(@first, @last + 1 - (9 - digit) * step), @last) { return true }
  }

  false
}

fn has_between(pattern: [u8], low: Size, high: Int) -> Bool {
  require pattern.size <= max_width
  claim result == any number: Int { spells(pattern, number) and low <= number <= high }

  low <= high and lowest_from(pattern, low) is some(number) and number <= high
}

// Returns the lowest number that the pattern could be, of those that are at least `floor`.
// allow(deep-input): it recurses once for each digit, and a layout has at most `max_width`.
fn lowest_from(pattern: [u8], floor: Size) -> Int? {
  claim terminates
  claim if result is some(lowest) { lowest >= floor and spells(pattern, lowest) }
  claim every number: Int {
    if number >= floor and spells(pattern, number) { result is some(lowest) and lowest <= number }
  }

  last = pattern.last() else return if floor == 0 { 0 } else { none }
  leading = pattern[..pattern.size - 1]
  if last == blank {
    return max(10 * (try lowest_from(leading, floor / 10)), floor)
  }

  if not last.is_digit() { return none }

  digit = Int(last - '0')
  carry = if digit < floor % 10 { 1 } else { 0 }
  10 * (try lowest_from(leading, floor / 10 + carry)) + digit
}

// How a number changes with one of its digits.
part of sequence

spec fn digit_at(place: Int, number: Int) -> Int {
  claim if number >= 0 { 0 <= result <= 9 }

  if place <= 0 { number % 10 } else { digit_at(place - 1, number / 10) }
}

proof fn guess_picks_a_digit(pattern: [u8], at: Int, digit: Int, number: Int) {
  require 0 <= at < pattern.size, pattern[at] == blank, 0 <= digit <= 9
  claim spells(pattern.with_item_at(at, u8('0' + digit)), number)
    == (spells(pattern, number) and digit_at(pattern.size - 1 - at, number) == digit)

  leading = pattern[..pattern.size - 1]
  if at < leading.size { guess_picks_a_digit(leading, at, digit, number / 10) }
}

// `number` with another digit at `place`.
spec fn with_digit(place: Int, number: Int, digit: Int) -> Int {
  require place >= 0

  number + (digit - digit_at(place, number)) * 10.power(place)
}

proof fn blank_takes_any_digit(pattern: [u8], at: Int, number: Int, digit: Int) {
  require 0 <= at < pattern.size, pattern[at] == blank, 0 <= digit <= 9, spells(pattern, number)

  spec place = pattern.size - 1 - at
  claim spells(pattern, with_digit(place, number, digit))
  claim differ_only_at(place, number, with_digit(place, number, digit))
  claim digit_at(place, with_digit(place, number, digit)) == digit

  if place > 0 {
    blank_takes_any_digit(pattern[..pattern.size - 1], at, number / 10, digit)
  }
}

proof fn one_digit_changes(place: Int, one: Int, other: Int) {
  require place >= 0, one >= 0, other >= 0, differ_only_at(place, one, other)
  claim other == with_digit(place, one, digit_at(place, other))

  if place > 0 { one_digit_changes(place - 1, one / 10, other / 10) }
}

// The number is in the range, and would leave it with a 0 or a 9 at `place`.
spec fn Range.can_lose(self, place: Int, number: Int) -> Bool {
  require place >= 0

  @first <= number <= @last
    and (with_digit(place, number, 0) < @first or with_digit(place, number, 9) > @last)
}

proof fn splits_where_it_can_lose(range: Range, pattern: [u8], at: Int) {
  require 0 <= at < pattern.size <= max_width, pattern[at] == blank

  spec place = pattern.size - 1 - at
  claim range.splits(pattern, at)
    == any number: Int { spells(pattern, number) and range.can_lose(place, number) }

  prove 1 <= 10.power(place) <= max_number
  prove every number: Int {
    if spells(pattern, number) and range.can_lose(place, number) { range.splits(pattern, at) }
  } by {
    blank_takes_any_digit(pattern, at, number, 0)
    blank_takes_any_digit(pattern, at, number, 9)
  }

  prove every inside: Int {
    every outside: Int {
      if spells(pattern, inside)
          and spells(pattern, outside)
          and differ_only_at(place, inside, outside)
          and range.first <= inside <= range.last
          and not (range.first <= outside <= range.last) {
        range.can_lose(place, inside)
      }
    }
  } by {
    one_digit_changes(place, inside, outside)
  }
}

proof fn spelled_numbers_are_small(pattern: [u8], number: Int) {
  require spells(pattern, number)
  claim 0 <= number < 10.power(pattern.size)

  if pattern.size > 0 {
    spelled_numbers_are_small(pattern[..pattern.size - 1], number / 10)
  }
}

proof fn differing_is_mutual(place: Int, one: Int, other: Int) {
  claim differ_only_at(place, one, other) == differ_only_at(place, other, one)

  if place > 0 { differing_is_mutual(place - 1, one / 10, other / 10) }
}

// Reading digits that the range doesn't split on leaves a number on the same side of it. They're
// read one at a time, and those before `at` have been read already.
pub proof fn idle_digits_keep_a_side(
  range: Range,
  worn: [u8],
  reread: [u8],
  fuller: [u8],
  at: Int,
  number: Int,
) {
  require worn.size <= max_width, plate.fills_in(worn, reread), plate.fills_in(reread, fuller)
  require 0 <= at <= worn.size, every done in 0..at { reread[done] == fuller[done] }
  require every other in 0..worn.size {
    reread[other] == fuller[other] or '0' <= fuller[other] <= '9' and not range.splits(worn, other)
  }

  require spells(reread, number)
  claim any other: Int {
    spells(fuller, other)
      and (range.first <= other <= range.last) == (range.first <= number <= range.last)
  }

  decreases worn.size - at

  prove 10.power(worn.size) <= max_number + 1

  spelled_numbers_are_small(reread, number)
  if at == worn.size { return }
  if reread[at] == fuller[at] {
    idle_digits_keep_a_side(range, worn, reread, fuller, at + 1, number)
  } else {
    (place, digit) = (worn.size - 1 - at, Int(fuller[at]) - '0')
    moved = with_digit(place, number, digit)
    blank_takes_any_digit(reread, at, number, digit)
    guess_picks_a_digit(reread, at, digit, moved)
    spelled_numbers_are_small(reread, moved)
    fewer_blanks_spell_less(worn, reread, number)
    differing_is_mutual(place, number, moved)
    idle_digits_keep_a_side(range, worn, reread.with_item_at(at, fuller[at]), fuller, at + 1, moved)
  }
}

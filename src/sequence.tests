test "a range can fall between the numbers that a pattern could be" {
  expect not Range { first: 160, last: 249 }.has_some("?5?")
  expect Range { first: 159, last: 249 }.has_some("?5?")
  expect Range { first: 160, last: 250 }.has_some("?5?")
}

test "the widest pattern is settled without trying its numbers" {
  pattern = "?".repeat(max_width)
  expect Range { first: 0, last: max_number }.has_all(pattern)
  expect not Range { first: 0, last: max_number - 1 }.has_all(pattern)
  expect Range { first: max_number, last: max_number }.has_some(pattern)
}

test "ranges agree with trying every number" {
  chars = ["?", "0", "4", "9"]
  ends: [Number] = [0, 4, 5, 39, 40, 49, 50, 99, 100, 404, 449, 940, 999, 1000]
  pattern = "{each(chars)}{each(chars)}{each(chars)}"
  numbers = List.filled_by(1000, n => n).filter(n => plate.could_be(pattern, n.zero_pad(3)))
  for first in ends {
    for last in ends.filter(end => end >= first) {
      range = Range { first, last }
      expect range.has_some(pattern) == numbers.any(n => first <= n <= last)
      expect range.has_all(pattern) == numbers.all(n => first <= n <= last)
    }
  }
}

test "a range depends on a digit exactly when trying every pair of numbers says so" {
  chars = ["?", "0", "4", "9"]
  ends: [Number] = [0, 4, 5, 39, 40, 49, 50, 99, 100, 404, 449, 940, 999, 1000]
  rest = "{each(chars)}{each(chars)}"
  at = each(0..3)
  pattern = "{rest[..at]}?{rest[at..]}"
  numbers = List.filled_by(1000, n => n).filter(n => plate.could_be(pattern, n.zero_pad(3)))
  alike = numbers.group_by(n => "{n.zero_pad(3)[..at]}{n.zero_pad(3)[at + 1..]}")
  for first in ends {
    for last in ends.filter(end => end >= first) {
      is_split = alike.any((_, group) => 0 < group.count(n => first <= n <= last) < group.size)
      expect Range { first, last }.depends_on(pattern, at) == is_split
    }
  }
}

test "a range's last number can make every digit of the widest pattern matter" {
  pattern = "?".repeat(max_width)
  at = each(0..max_width)
  expect Range { first: 0, last: max_number - 1 }.depends_on(pattern, at)
  expect not Range { first: 0, last: max_number }.depends_on(pattern, at)
}

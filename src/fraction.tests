expect ratio(1, 3).plus(ratio(1, 3)).plus(ratio(1, 3)) == one
expect ratio(3, 4).minus(ratio(1, 4)) == ratio(1, 2)
expect ratio(2, 3).times(ratio(9, 4)) == ratio(3, 2)
expect one.divided_by(whole(8)) == ratio(1, 8)
expect ratio(9, 8).rounded_up() == whole(2) and whole(2).rounded_up() == whole(2)

test "numbers are read as cooks write them" {
  expect parse(each("1.5", "1.50", "3/2", "6/4", "1 1/2")) == ratio(3, 2)
  expect parse(".25") == ratio(1, 4)
}

test "anything else isn't a number" {
  expect parse(each("", "-1", "+1", "1/0", "1/", "/2", "1.", "1.2.3", "1 2", "1 3/2", "1e3"))
    is none
  expect parse(each("9223372036854775808", "0.0000000000000000001")) is none
}

test "what's written reads back the same" (top: Natural, bottom: Positive) {
  expect parse("{ratio(top, bottom)}") == ratio(top, bottom)
}

test "a result is refused only if it doesn't fit in lowest terms" {
  largest = whole(Int.max_value())
  tiny = one.divided_by(largest)
  expect largest.times(tiny) == one
  expect tiny.plus(tiny) == ratio(2, Int.max_value())
  expect largest.plus(one) fails Refusal { .. }
  expect tiny.times(ratio(1, 2)) fails Refusal { .. }
}

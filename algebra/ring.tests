import ./samples { Word }

test "a ring sees a whole number as that many ones" (n: Int) {
  expect from_int<Integer>(n) == Integer.from_int(n)
}

expect from_int<Integer>(Int.min_value()) == Integer.from_int(Int.min_value())

test "a power is a repeated product" (base: i16, exponent: u8) {
  found = power(Integer.from_int(base), exponent)
  expect found == Integer.from_int(base).pow(exponent)
}

test "a number that a bounded ring can hold doesn't overflow it" {
  n = each(5_000_000_000_000_000_000, Int.max_value(), Int.min_value())
  expect from_int<Word>(n).value == n
}

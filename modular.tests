test inverse {
  3, 7  => 5
  10, 7 => 5
  1, 2  => 1
  9, 1  => 0
}

expect inverse((1 << 60) - 1, 1 << 60) == (1 << 60) - 1
expect inverse(2, Int.max_value()) == 1 << 62

test "every small number with an inverse gets it" {
  for modulus in 2..60 {
    for number in 1..120 {
      if number.gcd(modulus) == 1 { expect inverse(number, modulus) * number % modulus == 1 }
    }
  }
}

test "a Divisor agrees with plain division" (number: Natural, value: Positive) {
  expect Divisor.new(value).divide(number) == (number / value, number % value)
}

// A reciprocal's error is largest for the largest numbers, and shows first just below a multiple.
test "a Divisor is exact at the last multiple that fits" {
  for bits in 0..63 {
    for value in [1 << bits, (1 << bits) + 1, Int.max_value() >> bits] {
      multiple = Int.max_value() / value * value
      for number in [0, value - 1, value, multiple - 1, multiple, Int.max_value()] {
        expect Divisor.new(value).divide(number) == (number / value, number % value)
      }
    }
  }
}

test "a Multiplier agrees with a wide product" (
  number: Natural,
  any_factor: Natural,
  modulus: Positive,
) {
  for factor in [any_factor % modulus, modulus - 1] {
    for n in [number, modulus, Int.max_value()] {
      expect Multiplier.new(factor, modulus).times(n) == i128(n) * factor % modulus
    }
  }
}

// Lemmas about multiples and remainders.

pub proof fn divide(number: Int, divisor: Int, quotient: Int, rest: Int) {
  require number == quotient * divisor + rest, 0 <= rest < divisor

  claim number.floor_div(divisor) == quotient and number.floor_mod(divisor) == rest
}

pub proof fn is_multiple(number: Int, times: Int, divisor: Int) {
  require divisor > 0, number == times * divisor

  claim number % divisor == 0 and number / divisor == times
}

pub proof fn same_remainder(a: Int, b: Int, divisor: Int) {
  require divisor > 0, (a - b) % divisor == 0

  claim a.floor_mod(divisor) == b.floor_mod(divisor)
}

pub proof fn scaled(number: Int, times: Int, divisor: Int) {
  require divisor > 0, number % divisor == 0

  claim number * times % divisor == 0
}

pub proof fn product_grows(small: Int, large: Int, times: Int) {
  require small <= large, times >= 0

  claim small * times <= large * times
}

pub proof fn product(number: Int, factor: Int, other: Int, divisor: Int) {
  require factor > 0, divisor > 0, number % factor == 0, other * factor % divisor == 0

  claim number * other % divisor == 0
}

// Windows end at `end`, give or take whole periods. A value is in one if it's close enough below an
// end, or just as well, if it's close enough above a start.
pub proof fn from_either_end(end: Int, low: Int, value: Int, period: Int, width: Int) {
  require 0 <= width < period

  spec start = low - width + (end - low).floor_mod(period)
  claim ((end - value).floor_mod(period) <= width) == ((value - start).floor_mod(period) <= width)

  periods = (end - low).floor_div(period) - (value - start).floor_div(period)
  rest = width - (value - start).floor_mod(period)
  if rest >= 0 {
    divide(end - value, period, periods, rest)
  } else {
    divide(end - value, period, periods - 1, rest + period)
  }
}

pub proof fn sum(a: Int, b: Int, divisor: Int) {
  require divisor > 0, a % divisor == 0, b % divisor == 0

  claim (a + b) % divisor == 0
}

pub proof fn coprime(a: Int, a_times: Int, b: Int, b_times: Int) {
  require 0 <= a <= Int.max_value(), 0 < b <= Int.max_value(), a * a_times + b * b_times == 1

  claim a.gcd(b) == 1

  scaled(a, a_times, a.gcd(b))
  sum(a * a_times, b * b_times, a.gcd(b))
}

pub proof fn coprime_without_gcd(a: Int, b: Int) {
  require 0 < a <= Int.max_value(), 0 < b <= Int.max_value()

  claim 1 <= a / a.gcd(b) <= a and 1 <= b / a.gcd(b) <= b
  claim (a / a.gcd(b)).gcd(b / a.gcd(b)) == 1

  shared = a.gcd(b)
  more = (a / shared).gcd(b / shared)
  is_multiple(a, a / shared / more, more * shared)
}

pub proof fn remainder_is_coprime(number: Int, undo: Int, modulus: Int) {
  require number >= 0, 0 < modulus <= Int.max_value(), (number * undo - 1) % modulus == 0

  claim (number % modulus).gcd(modulus) == 1

  coprime(number % modulus, undo, modulus, number / modulus * undo - (number * undo - 1) / modulus)
}

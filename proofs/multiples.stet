// Lemmas about multiples and remainders.

pub proof fn divide(number: Int, divisor: Int, quotient: Int, rest: Int) {
  require number == quotient * divisor + rest, 0 <= rest < divisor

  claim number.floor_div(divisor) == quotient and number.floor_mod(divisor) == rest
}

pub proof fn is_multiple(number: Int, times: Int, divisor: Int) {
  require divisor > 0, number == times * divisor

  claim number % divisor == 0 and number / divisor == times
}

pub proof fn same_remainder(a: Int, b: Int, divisor: Int) {
  require divisor > 0, (a - b) % divisor == 0

  claim a.floor_mod(divisor) == b.floor_mod(divisor)

  divide(a, divisor, b.floor_div(divisor) + (a - b) / divisor, b.floor_mod(divisor))
}

pub proof fn scaled(number: Int, times: Int, divisor: Int) {
  require divisor > 0, number % divisor == 0

  claim number * times % divisor == 0
}

pub proof fn transitive(number: Int, middle: Int, divisor: Int) {
  require middle > 0, divisor > 0, number % middle == 0, middle % divisor == 0

  claim number % divisor == 0
}

pub proof fn product_grows(small: Int, large: Int, times: Int) {
  require small <= large, times >= 0

  claim small * times <= large * times
}

pub proof fn product(number: Int, factor: Int, other: Int, divisor: Int) {
  require factor > 0, divisor > 0, number % factor == 0, other * factor % divisor == 0

  claim number * other % divisor == 0

  is_multiple(number * other, number / factor * (other * factor / divisor), divisor)
}

// Windows end at `end`, give or take whole periods. A value is in one if it's close enough below an
// end, or just as well, if it's close enough above a start.
pub proof fn from_either_end(end: Int, low: Int, value: Int, period: Int, width: Int) {
  require 0 <= width < period

  spec start = low - width + (end - low).floor_mod(period)
  claim ((end - value).floor_mod(period) <= width) == ((value - start).floor_mod(period) <= width)

  periods = (end - low).floor_div(period) - (value - start).floor_div(period)
  rest = width - (value - start).floor_mod(period)
  if rest >= 0 {
    divide(end - value, period, periods, rest)
  } else {
    divide(end - value, period, periods - 1, rest + period)
  }
}

// A value that's close above `start` can only be in the first window that doesn't end below that.
pub proof fn one_overlap(end: Int, start: Int, value: Int, period: Int, width: Int) {
  require 0 <= width, 0 <= value - start < period - width

  spec first_end = start + (end - start).floor_mod(period)
  claim ((end - value).floor_mod(period) <= width) == (first_end - width <= value <= first_end)

  periods = (end - start).floor_div(period)
  rest = first_end - value
  if rest >= 0 {
    divide(end - value, period, periods, rest)
  } else {
    divide(end - value, period, periods - 1, rest + period)
  }
}

// Takes the whole cycles out of a distance's count of periods.
pub proof fn in_repeat(distance: Int, period: Int, cycle: Int) {
  require period > 0, cycle > 0

  spec moved = distance - distance.floor_div(period).floor_mod(cycle) * period
  claim moved.floor_mod(cycle * period) == distance.floor_mod(period)
  claim if distance.floor_div(period) >= 0 { moved >= 0 }

  cycles = distance.floor_div(period).floor_div(cycle)
  prove period <= cycle * period
  divide(moved, cycle * period, cycles, distance.floor_mod(period))
}

pub proof fn sum(a: Int, b: Int, divisor: Int) {
  require divisor > 0, a % divisor == 0, b % divisor == 0

  claim (a + b) % divisor == 0
}

// Replacing a factor by its remainder changes a product by a multiple.
pub proof fn reduced_factor(number: Int, times: Int, divisor: Int) {
  require divisor > 0

  claim (number.floor_mod(divisor) - number) * times % divisor == 0
  claim if number * times % divisor == 0 { number.floor_mod(divisor) * times % divisor == 0 }

  is_multiple(
    (number.floor_mod(divisor) - number) * times,
    -number.floor_div(divisor) * times,
    divisor,
  )
  if number * times % divisor == 0 {
    sum(number * times, (number.floor_mod(divisor) - number) * times, divisor)
  }
}

pub proof fn coprime(a: Int, a_times: Int, b: Int, b_times: Int) {
  require 0 <= a <= Int.max_value(), 0 < b <= Int.max_value(), a * a_times + b * b_times == 1

  claim a.gcd(b) == 1

  scaled(a, a_times, a.gcd(b))
  scaled(b, b_times, a.gcd(b))
  sum(a * a_times, b * b_times, a.gcd(b))
  prove 1 % a.gcd(b) == 0
}

pub proof fn coprime_without_gcd(a: Int, b: Int) {
  require 0 < a <= Int.max_value(), 0 < b <= Int.max_value()

  claim 1 <= a / a.gcd(b) <= a and 1 <= b / a.gcd(b) <= b
  claim (a / a.gcd(b)).gcd(b / a.gcd(b)) == 1

  shared = a.gcd(b)
  prove a == a / shared * shared and b == b / shared * shared
  prove 1 <= a / shared <= a and 1 <= b / shared <= b
  more = (a / shared).gcd(b / shared)
  prove more >= 1
    and a / shared == a / shared / more * more
    and b / shared == b / shared / more * more
  product_grows(more, a / shared, shared)
  is_multiple(a, a / shared / more, more * shared)
  is_multiple(b, b / shared / more, more * shared)
  prove shared % (more * shared) == 0
  prove more * shared <= shared
}

pub proof fn is_zero_or_far(number: Int, divisor: Int) {
  require divisor > 0, number % divisor == 0

  claim number == 0 or number >= divisor or number <= -divisor
}

pub proof fn one_more(number: Int, divisor: Int) {
  require divisor > 0, number.floor_mod(divisor) + 1 < divisor

  claim (number + 1).floor_mod(divisor) == number.floor_mod(divisor) + 1

  divide(number + 1, divisor, number.floor_div(divisor), number.floor_mod(divisor) + 1)
}

pub proof fn inverses_multiply(a: Int, b: Int, modulus: Int) {
  require modulus > 0, (a - 1) % modulus == 0, (b - 1) % modulus == 0

  claim (a * b - 1) % modulus == 0

  is_multiple(a * b - 1, (a - 1) / modulus * b + (b - 1) / modulus, modulus)
}

pub proof fn remainder_is_coprime(number: Int, undo: Int, modulus: Int) {
  require number >= 0, 0 < modulus <= Int.max_value(), (number * undo - 1) % modulus == 0

  claim (number % modulus).gcd(modulus) == 1

  coprime(number % modulus, undo, modulus, number / modulus * undo - (number * undo - 1) / modulus)
}

pub proof fn mirror(number: Int, divisor: Int, width: Int) {
  require divisor > 0, width >= 0

  claim ((width - number).floor_mod(divisor) <= width) == (number.floor_mod(divisor) <= width)

  if width < divisor { from_either_end(width, 0, number, divisor, width) }
}

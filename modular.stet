// Arithmetic on remainders.

part proofs/modular

import ./proofs/multiples

pub type Natural = Int where it >= 0
pub type Positive = Int where it >= 1

// Returns the number that undoes a multiplication by `number`, modulo `modulus`.
pub fn inverse(number: Natural, modulus: Positive) -> Natural {
  require number.gcd(modulus) == 1

  claim result < modulus and (result * number - 1) % modulus == 0
  claim never panics
  claim terminates

  // This is the extended Euclidean algorithm. Each remainder is `number` times its factor, modulo
  // `modulus`.
  var remainder = number, factor = 1
  var next_remainder = modulus, next_factor = 0
  spec var wraps = (0, 1)
  while next_remainder > 0 {
    invariant remainder >= 0 and next_remainder >= 0
    invariant remainder == factor * number + wraps.0 * modulus
    invariant next_remainder == next_factor * number + wraps.1 * modulus
    invariant remainder.gcd(next_remainder) == 1
    invariant next_remainder * factor.abs() + remainder * next_factor.abs() == modulus
    invariant factor >= 0 >= next_factor or factor <= 0 <= next_factor
    decreases next_remainder

    proof stays_coprime(remainder, next_remainder)
    proof factor_is_small(remainder, next_remainder, factor, next_factor, modulus)
    quotient = remainder / next_remainder
    (remainder, next_remainder) = (next_remainder, remainder % next_remainder)
    (factor, next_factor) = (next_factor, factor - quotient * next_factor)
    spec wraps = (wraps.1, wraps.0 - quotient * wraps.1)
  }

  prove remainder % remainder == 0 and 1 % remainder == 0
  prove remainder == 1
  spec times = -wraps.0 - factor.floor_div(modulus) * number
  proof multiples.is_multiple(factor.floor_mod(modulus) * number - 1, times, modulus)
  factor.floor_mod(modulus)
}

// Divides by a fixed number with a multiplication, which is quicker than the processor's division.
pub type Divisor { pub readonly value: Positive, reciprocal: u64, shift: Shift }
  claim @value <= 1 << @shift
  claim 0 <= @reciprocal * @value - (1 << 63) * (1 << @shift) < @value

type Shift = Int where 0 <= it < 64

pub fn Divisor.new(value: Positive) -> Divisor {
  claim result.value == value
  claim never panics

  // The reciprocal is 2^(63 + shift) / value, rounded up. That adds less than 1 / value to the
  // quotient of a 63-bit number, so its whole part is still exact.
  shift = (value - 1).bit_width()
  power = u64(1) << shift
  Divisor { value, reciprocal: u64((i128(power) * (1 << 63) - 1) / value + 1), shift }
}

// Returns the quotient and the remainder.
pub inline fn Divisor.divide(self, number: Natural) -> (Natural, Natural) {
  claim result.0 == number / @value and result.1 == number % @value

  quotient = Int((2 * u64(number)).mul_high(@reciprocal) >> @shift)
  proof reciprocal_is_exact(number, @value, @reciprocal, 1 << @shift, quotient)
  (quotient, number - quotient * @value)
}

// Multiplies by a fixed factor, modulo a fixed modulus, without dividing (Shoup's method).
pub type Multiplier { pub readonly factor: Natural, pub readonly modulus: Positive, fraction: u64 }
  where factor < modulus
  claim @fraction == @factor * (1 << 64) / @modulus

pub fn Multiplier.new(factor: Natural, modulus: Positive) -> Multiplier {
  require factor < modulus

  claim result.factor == factor and result.modulus == modulus

  Multiplier { factor, modulus, fraction: u64((i128(factor) << 64) / modulus) }
}

pub inline fn Multiplier.times(self, number: Natural) -> Natural {
  claim result == number * @factor % @modulus

  // The quotient is at most 1 too small. So although the two products may not fit in 64 bits, their
  // difference does, and their low bits are enough to find it.
  quotient = u64(number).mul_high(@fraction)
  proof quotient_is_close(number, @factor, @modulus, @fraction, quotient)
  rest = u64(number) *% u64(@factor) -% quotient *% u64(@modulus)
  prove rest == number * @factor - quotient * @modulus
  Int(if rest >= u64(@modulus) { rest - u64(@modulus) } else { rest })
}

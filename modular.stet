// Arithmetic on remainders.

// Returns the number that undoes a multiplication by `number`, modulo `modulus`.
pub fn inverse(number: Int, modulus: Int) -> Int {
  require number >= 0, modulus >= 1, number.gcd(modulus) == 1

  tested claim 0 <= result < modulus and (result * number - 1) % modulus == 0

  // This is the extended Euclidean algorithm. Each remainder is `number` times its factor, modulo
  // `modulus`.
  var remainder = number, factor = 1
  var next_remainder = modulus, next_factor = 0
  while next_remainder > 0 {
    quotient = remainder / next_remainder
    (remainder, next_remainder) = (next_remainder, remainder % next_remainder)
    (factor, next_factor) = (next_factor, factor - quotient * next_factor)
  }

  factor.floor_mod(modulus)
}

// Divides by a fixed number with a multiplication, which is quicker than the processor's division.
pub type Divisor { pub readonly value: Int, reciprocal: u64, shift: Shift }

type Shift = Int where 0 <= it < 64

pub fn Divisor.new(value: Int) -> Divisor {
  require value >= 1

  // The reciprocal is 2^(63 + shift) / value, rounded up. That adds less than 1 / value to the
  // quotient of a 63-bit number, so its whole part is still exact.
  shift = (value - 1).bit_width()
  Divisor { value, reciprocal: u64(((i128(1) << (63 + shift)) - 1) / value + 1), shift }
}

// Returns the quotient and the remainder.
pub inline fn Divisor.divide(self, number: Int) -> (Int, Int) {
  require number >= 0

  quotient = Int((2 * u64(number)).mul_high(@reciprocal) >> @shift)
  (quotient, number - quotient * @value)
}

// Multiplies by a fixed factor, modulo a fixed modulus, without dividing (Shoup's method).
pub type Multiplier { pub readonly factor: Int, pub readonly modulus: Int, fraction: u64 }

pub fn Multiplier.new(factor: Int, modulus: Int) -> Multiplier {
  require 0 <= factor < modulus

  Multiplier { factor, modulus, fraction: u64((i128(factor) << 64) / modulus) }
}

pub inline fn Multiplier.times(self, number: Int) -> Int {
  require number >= 0

  // The quotient is at most 1 too small. So although the two products may not fit in 64 bits, their
  // difference does, and their low bits are enough to find it.
  quotient = u64(number).mul_high(@fraction)
  rest = u64(number) *% u64(@factor) -% quotient *% u64(@modulus)
  Int(if rest >= u64(@modulus) { rest - u64(@modulus) } else { rest })
}

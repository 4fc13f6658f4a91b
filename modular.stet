// Arithmetic on remainders.

// Returns the number that undoes a multiplication by `number`, modulo `modulus`.
pub fn inverse(number: Int, modulus: Int) -> Int {
  require number >= 0, modulus >= 1, number.gcd(modulus) == 1

  tested claim 0 <= result < modulus and (result * number - 1) % modulus == 0

  // This is the extended Euclidean algorithm. Each remainder is `number` times its factor, modulo
  // `modulus`.
  var remainder = number, factor = 1
  var next_remainder = modulus, next_factor = 0
  while next_remainder > 0 {
    quotient = remainder / next_remainder
    (remainder, next_remainder) = (next_remainder, remainder % next_remainder)
    (factor, next_factor) = (next_factor, factor - quotient * next_factor)
  }

  factor.floor_mod(modulus)
}

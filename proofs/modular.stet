// Why Euclid's algorithm can't overflow, and a multiplication can stand in for a division.

part of modular

// Rounding the reciprocal up never carries the product past the next whole quotient.
proof fn reciprocal_is_exact(number: Int, value: Int, reciprocal: Int, power: Int, quotient: Int) {
  require 0 <= number < 1 << 63, 1 <= value <= power
  require 0 <= reciprocal * value - (1 << 63) * power < value
  require quotient == 2 * number * reciprocal / (1 << 64) / power

  claim quotient == number / value

  scale = (1 << 63) * power
  error = reciprocal * value - scale
  prove quotient * scale <= number * reciprocal < (quotient + 1) * scale
  prove 0 <= number * error < scale
}

// Rounding the fraction down, and then the product, each lose less than one modulus.
proof fn quotient_is_close(number: Int, factor: Int, modulus: Int, fraction: Int, quotient: Int) {
  require 0 <= number < 1 << 63, 0 <= factor < modulus
  require fraction == factor * (1 << 64) / modulus, quotient == number * fraction / (1 << 64)

  claim 0 <= number * factor - quotient * modulus < 2 * modulus
  claim (number * factor - quotient * modulus) % modulus == number * factor % modulus

  error = factor * (1 << 64) - fraction * modulus
  dropped = number * fraction - quotient * (1 << 64)
  prove 0 <= number * error < modulus * (1 << 64) and 0 <= dropped * modulus < modulus * (1 << 64)
}

// The factors alternate in sign, so they only grow, and they never pass the modulus.
proof fn factor_is_small(a: Natural, b: Positive, factor: Int, next_factor: Int, modulus: Int) {
  require b * factor.abs() + a * next_factor.abs() == modulus
  require factor >= 0 >= next_factor or factor <= 0 <= next_factor

  spec step = a / b * next_factor
  claim a % b * next_factor.abs() + b * (factor - step).abs() == modulus
  claim step.abs() <= (factor - step).abs() <= modulus
  claim next_factor >= 0 >= factor - step or next_factor <= 0 <= factor - step
}

proof fn stays_coprime(a: Natural, b: Positive) {
  require a <= Int.max_value(), b <= Int.max_value(), a.gcd(b) == 1

  claim b.gcd(a % b) == 1
}

test inverse {
  3, 7  => 5
  10, 7 => 5
  1, 2  => 1
  9, 1  => 0
}

expect inverse((1 << 60) - 1, 1 << 60) == (1 << 60) - 1
expect inverse(2, Int.max_value()) == 1 << 62

test "every small number with an inverse gets it" {
  for modulus in 2..60 {
    for number in 1..120 {
      if number.gcd(modulus) == 1 { expect inverse(number, modulus) * number % modulus == 1 }
    }
  }
}

// Lemmas about multiples and remainders.

pub proof fn divide(number: Int, divisor: Int, quotient: Int, rest: Int) {
  require number == quotient * divisor + rest, 0 <= rest < divisor

  claim number.floor_div(divisor) == quotient and number.floor_mod(divisor) == rest
}

pub proof fn is_multiple(number: Int, times: Int, divisor: Int) {
  require divisor > 0, number == times * divisor

  claim number % divisor == 0 and number / divisor == times
}

pub proof fn same_remainder(a: Int, b: Int, divisor: Int) {
  require divisor > 0, (a - b) % divisor == 0

  claim a.floor_mod(divisor) == b.floor_mod(divisor)

  divide(a, divisor, b.floor_div(divisor) + (a - b) / divisor, b.floor_mod(divisor))
}

pub proof fn scaled(number: Int, times: Int, divisor: Int) {
  require divisor > 0, number % divisor == 0

  claim number * times % divisor == 0
}

pub proof fn transitive(number: Int, middle: Int, divisor: Int) {
  require middle > 0, divisor > 0, number % middle == 0, middle % divisor == 0

  claim number % divisor == 0
}

pub proof fn product_grows(small: Int, large: Int, times: Int) {
  require small <= large, times >= 0

  claim small * times <= large * times
}

// What claims mean by a rounded figure. The code never calls these.

// Whether `rounded` is a nearest whole number to `numerator / denominator`.
pub spec fn is_nearest(rounded: Int, numerator: Int, denominator: Int) -> Bool {
  -denominator <= 2 * (rounded * denominator - numerator) <= denominator
}

// The same, and a tie goes up.
pub spec fn is_half_up(rounded: Int, numerator: Int, denominator: Int) -> Bool {
  -denominator < 2 * (rounded * denominator - numerator) <= denominator
}

// The same, and a tie goes to the even number.
pub spec fn is_half_even(rounded: Int, numerator: Int, denominator: Int) -> Bool {
  is_nearest(rounded, numerator, denominator)
    and (rounded % 2 == 0 or -denominator < 2 * (rounded * denominator - numerator) < denominator)
}

// If `a / b` and `c / d` are equal, they round to the same number.
pub proof fn equal_ratios_round_alike(x: Int, a: Int, b: Int, y: Int, c: Int, d: Int) {
  require b >= 1, d >= 1, a * d == c * b

  claim if is_half_up(x, a, b) and is_half_up(y, c, d) { x == y }
  claim if is_half_even(x, a, b) and is_half_even(y, c, d) { x == y }
}

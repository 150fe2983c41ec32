import ./notation { spaces }

test "the balance point is the center of mass, in lowest terms" {
  expect balance_point(spaces("1 . 2")) == Fraction { numerator: 7, denominator: 3 }
  expect balance_point(spaces("6 2 x")) == Fraction { numerator: 5, denominator: 4 }
  expect balance_point(spaces(". . 9")) == Fraction { numerator: 3, denominator: 1 }
}

test "an empty line balances nowhere" {
  expect balance_point(spaces(". x .")) is none
  expect not is_balanced(spaces(". x ."), Fraction { numerator: 2, denominator: 1 })
}

test "a near miss isn't balanced" {
  // This line balances at 1 9/19, which is within 1/300 of 1 8/17.
  expect is_balanced(spaces("10 9"), Fraction { numerator: 28, denominator: 19 })
  expect not is_balanced(spaces("10 9"), Fraction { numerator: 25, denominator: 17 })
}

test "a light wheel far out outweighs a heavy one close in" {
  mark = Fraction { numerator: 3, denominator: 2 }
  expect torque(spaces("4 . . 1"), mark) == 1
  expect torque(spaces("4 . 1 ."), mark) == -1
}

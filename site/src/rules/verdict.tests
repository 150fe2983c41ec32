import ./notation { spaces }

const two_and_a_third = Fraction { numerator: 7, denominator: 3 }

test "a line is possible only while the wheel that it needs is spare" {
  expect judge(spaces("1 . ."), two_and_a_third, [2, 5]) == :possible
  expect judge(spaces("1 . ."), two_and_a_third, [4, 5]) == :impossible
}

test "a line that could tip either way may still have no exact balance" {
  // The 1 leaves it down on the left, and the 9 brings it down on the right.
  expect judge(spaces("2 3 ."), two_and_a_third, [1, 9]) == :impossible
}

test "a line may need several more wheels" {
  expect judge(spaces("1 . ."), two_and_a_third, [5, 6]) == :possible
}

test "a spare wheel counts only once" {
  expect judge(spaces(". ."), Fraction { numerator: 3, denominator: 2 }, [4]) == :impossible
}

test "a line that needs a crossed space is blocked, and not impossible" {
  expect judge(spaces("1 . x"), two_and_a_third, [2]) == :blocked
  expect judge(spaces("x x x"), two_and_a_third, [1, 2]) == :blocked
  expect judge(spaces("1 . x"), two_and_a_third, [3]) == :impossible
}

test "a line at its mark is balanced, with or without crosses" {
  expect judge(spaces("1 . 2"), two_and_a_third, [3]) == :balanced
  expect judge(spaces("1 x 2"), two_and_a_third, []) == :balanced
}

test "an empty line with no wheels to come is impossible" {
  expect judge(spaces(". . ."), Fraction { numerator: 2, denominator: 1 }, []) == :impossible
}

import ./balance { is_balanced, total_weight }
import ./notation { spaces }
import ./plan { Side }

test "each side's pull is its weights times their distances" {
  mark = Fraction { numerator: 7, denominator: 3 }
  expect total_pull(spaces("1 5 2 3"), mark, :near) == Fraction { numerator: 4 + 5, denominator: 3 }
  expect total_pull(spaces("1 5 2 3"), mark, :far) == Fraction { numerator: 4 + 15, denominator: 3 }
}

test "the working and the tilt agree with the balance" (
  longest: [Space; 6],
  side: Side,
  parts: u16,
  per_space: u8,
) {
  // The heaviest load is 55 kg, so no mark has a larger denominator.
  denominator = Int(per_space) % 55 + 1
  numerator = denominator + Int(parts) % ((side - 1) * denominator + 1)
  mark = Fraction { numerator, denominator }
  line = longest[..side]
  near = total_pull(line, mark, :near).numerator
  far = total_pull(line, mark, :far).numerator
  expect is_balanced(line, mark) == (near == far and total_weight(line) > 0)
  expect (tilt(line, mark) <= -0.3) == (near > far)
  expect (tilt(line, mark) >= 0.3) == (far > near)
}

test "the smallest miss of a mark in seventeenths tips the line enough to see" {
  expect tilt(spaces("8 . . . . 9"), Fraction { numerator: 62, denominator: 17 }) == 0.0
  expect tilt(spaces(". . . . 1 ."), Fraction { numerator: 84, denominator: 17 }) > 0.3
  expect tilt(spaces(". . . . 1 ."), Fraction { numerator: 86, denominator: 17 }) < -0.3
}

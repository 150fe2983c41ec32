import ./balance { is_balanced, total_weight }
import ./notation { spaces }

test "each side's pull is its weights times their distances" {
  mark = Fraction { numerator: 7, denominator: 3 }
  expect total_pull(spaces("1 5 2 3"), mark, :near) == Fraction { numerator: 4 + 5, denominator: 3 }
  expect total_pull(spaces("1 5 2 3"), mark, :far) == Fraction { numerator: 4 + 15, denominator: 3 }
}

test "the working and the tilt agree with the balance" (
  line: [Space; 4],
  parts: u8,
  per_space: u8,
) {
  denominator = Int(per_space) % 12 + 1
  mark = Fraction { numerator: denominator + Int(parts) % (3 * denominator + 1), denominator }
  near = total_pull(line, mark, :near).numerator
  far = total_pull(line, mark, :far).numerator
  expect is_balanced(line, mark) == (near == far and total_weight(line) > 0)
  expect (tilt(line, mark) <= -0.3) == (near > far)
  expect (tilt(line, mark) >= 0.3) == (far > near)
}

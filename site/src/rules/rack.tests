import ./fraction { Fraction }
import ./notation { spaces }
import ./plan { with_wheels }
import ./samples { answer, sample }

test "a plan has the load's wheels and balance points" {
  plan = sample(answer).plan
  expect plan.wheels == [1, 2, 3, 4, 5]
  expect plan.row_marks.map(Fraction.mixed) == ["2 1/3", "2", "2 5/9"]
  expect plan.column_marks.map(Fraction.mixed) == ["1", "2 4/7", "2 3/7"]
}

test "a load with an empty line, a repeated weight or the wrong shape has no plan" {
  expect Plan.for_load(spaces("1 . 2 / . . . / . 4 5")) is none
  expect Plan.for_load(spaces("1 . . / . 1 . / . . 5")) is none
  expect Plan.for_load(spaces("1 . . / . 2 . / . . 5 .")) is none
  expect Plan.for_load([]) is none
}

test "a rack is solved when every wheel is in and every line balances" {
  expect sample(answer).is_solved()
  expect sample("1 x 2 / x 3 . / . 4 5").is_solved()
  expect not sample("1 . 2 / . 4 . / . 3 5").is_solved()
}

test "balanced lines aren't enough while a wheel is left on the dock" {
  plan = Plan.for_load(spaces("1 . . / . 2 . / . . 3")) else panic("it has a plan")
  rack = Rack.loaded(with_wheels(plan, [1, 2, 3, 4]), spaces("1 . . / . 2 . / . . 3"))
  expect rack.plan.lines().all(line => rack.verdict(line) == :balanced)
  expect not rack.is_solved()
}

test "a wheel moves, trades places, or sends another back to the dock" {
  var rack = sample("1 x 2 / . . . / . . .")
  rack.put(1, :wheel(1))
  expect rack.spaces[..3] == spaces(". 1 2")
  rack.put(1, :wheel(2))
  expect rack.spaces[..3] == spaces(". 2 1")
  rack.put(2, :wheel(5))
  expect rack.spare() == [1, 3, 4]
  rack.put(2, :wheel(9))
  expect rack.spaces[..3] == spaces(". 2 5")
}

test "a wheel in another line isn't counted as remaining" {
  top = Line { axis: :row, index: 0 }
  expect sample("1 . . / . . . / . 4 5").verdict(top) == :possible
  expect sample("1 . . / . 2 . / . 4 5").verdict(top) == :impossible
}

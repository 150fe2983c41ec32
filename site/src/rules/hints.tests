import ./notation { spaces, write }
import ./samples { answer, part_way, sample }
import ./timetable { runs }

test "a hint starts with a line that has only one way" {
  :deduction(step) = hint_for(sample(". . . / . . . / . . ."), spaces(answer)) else panic("no step")
  expect step.line == Line { axis: :row, index: 1 } and step.totals == [3]
  expect step.ways.map(way => write(way.spaces)) == ["x 3 x"]
  expect step.moves.map(move => move.spot) == [3, 4, 5]
}

test "a wrong wheel or a wrong cross comes before any deduction" {
  expect hint_for(sample("1 x . / . 4 . / . . ."), spaces(answer)) == :mistake(4)
  expect hint_for(sample("1 x x / . 3 . / . . ."), spaces(answer)) == :mistake(2)
  expect hint_for(sample("1 2 . / . . . / . . ."), spaces(answer)) == :mistake(1)
}

test "a solved rack needs no hint" { expect hint_for(sample(answer), spaces(answer)) is none }

test "a plan with several solutions can't be reasoned out" {
  expect solve(Plan.for_load(spaces("1 . . / . 2 . / . . 3")) else panic("no plan")) is none
  expect solve(sample(answer).plan) is not none
}

test "the hints don't run out, whichever part of a run the player has done" (seed: u16) {
  set_time_limit(120s)
  run = runs[seed % runs.size]
  var rack = part_way(run, seed)
  while not rack.is_solved() {
    hint = hint_for(rack, run.answer) else panic("there's no hint")
    given_for = copy rack
    expect hint.is_pending(given_for, rack)
    hint.apply(edit rack)
    expect not hint.is_pending(given_for, rack)
  }
}

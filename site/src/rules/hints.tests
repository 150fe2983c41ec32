import ./brute_force { level_fillings }
import ./notation { spaces, write }
import ./samples { answer, part_way, sample }
import ./timetable { runs }

test "once the end marks are done, a hint starts with a line that has only one way" {
  :deduction(step) = hint_for(sample(". . . / x . . / x . ."), spaces(answer)) else panic("no step")
  :ways(totals, ways) = step.reason else panic("no ways")
  expect step.line == Line { axis: :row, index: 1 } and totals == [3]
  expect ways.map(way => write(way.spaces)) == ["x 3 x"]
  expect step.moves.map(move => move.spot) == [4, 5]
}

// Works from the answer and not the marks: a mark is on an end just when a lone wheel stands there.
fn first_lone_end(rack: Rack, load: [Space]) -> (Line, List<Move>)? {
  side = rack.plan.side
  for axis in [Axis.row, :column] {
    for index in 0..side {
      spots = List.filled_by(side, step => if axis == :row {
        index * side + step
      } else {
        step * side + index
      })

      [lone] = spots.filter(spot => load[spot] != :open) else continue
      open = spots.filter(spot => spot != lone and rack.spaces[spot] == :open)
      if (lone == spots[0] or lone == spots[side - 1]) and not open.is_empty() {
        return (Line { axis, index }, open.map(spot => Move { spot, space: :crossed }))
      }
    }
  }

  none
}

test "a hint takes the first end mark that has work left, or else compares ways" (seed: u16) {
  set_time_limit(120s)
  run = runs[seed % runs.size]
  var rack = part_way(run, seed)
  while hint_for(rack, run.answer) is some(:deduction(step)) {
    (line, moves) = first_lone_end(rack, run.answer) else {
      expect step == next_deduction(rack)
      return
    }

    expect step == Deduction { line, reason: :end_mark, moves }
    Hint.deduction(step).apply(edit rack)
  }
}

test "a wrong wheel or a wrong cross comes before any deduction" {
  expect hint_for(sample("1 x . / . 4 . / . . ."), spaces(answer)) == :mistake(4)
  expect hint_for(sample("1 x x / . 3 . / . . ."), spaces(answer)) == :mistake(2)
  expect hint_for(sample("1 2 . / . . . / . . ."), spaces(answer)) == :mistake(1)
}

test "a solved rack needs no hint" { expect hint_for(sample(answer), spaces(answer)) is none }

test "a plan with several solutions can't be reasoned out" {
  expect solve(Plan.for_load(spaces("1 . . / . 2 . / . . 3")) else panic("no plan")) is none
  expect solve(sample(answer).plan) is not none
}

test "the hints don't run out, whichever part of a run the player has done" (seed: u16) {
  set_time_limit(120s)
  run = runs[seed % runs.size]
  var rack = part_way(run, seed)
  while not rack.is_solved() {
    hint = hint_for(rack, run.answer) else panic("there's no hint")
    given_for = copy rack
    expect hint.is_pending(given_for, rack)
    hint.apply(edit rack)
    expect not hint.is_pending(given_for, rack)
  }
}

test "what a way is said to spoil is where the trouble is" (seed: u16) {
  set_time_limit(120s)
  rack = part_way(runs[seed % runs.size], seed)
  for line in rack.plan.lines() {
    ways = ways_to_finish(rack, line, most_ways) else continue
    for way in ways {
      var trial = copy rack
      for step, space in way { trial.put(line.spot(step, rack.plan.side), space) }
      match spoiled_by(rack, line, way) else continue {
        :line(other) => expect other != line and is_at_fault(trial, other)
        :total(axis) =>
          expect not can_weigh(trial, rack.plan.lines_of(axis), rack.plan.whole_load())
      }
    }
  }
}

// The line can't balance at all, or else the others leave it some weights and it can't at those.
fn is_at_fault(rack: Rack, line: Line) -> Bool {
  fillings = level_fillings(rack.along(line), rack.plan.mark(line), rack.spare())
  totals = possible_totals(rack, line)
  fillings.is_empty()
    or (not totals.is_empty() and not fillings.any(weights => totals.has(weights.sum())))
}

// Whether these lines could weigh this much between them, going by their denominators.
fn can_weigh(rack: Rack, lines: [Line], kilograms: Int) -> Bool {
  line = lines.first() else return kilograms == 0
  loaded = rack.along(line).sum(Space.weight)
  if not rack.along(line).has(:open) { return can_weigh(rack, lines[1..], kilograms - loaded) }
  for share in max(loaded, 1)..=kilograms {
    if share % rack.plan.mark(line).denominator != 0 { continue }
    if can_weigh(rack, lines[1..], kilograms - share) { return true }
  }

  false
}

import ./brute_force { level_fillings }
import ./notation { write }
import ./samples { part_way, sample }
import ./timetable { runs }

const empty = ". . . / . . . / . . ."

fn column(index: Size) -> Line { Line { axis: :column, index } }

test "the denominators and the whole load settle what a line weighs" {
  // Two columns weigh multiples of 7, and the load is 15.
  rack = sample(empty)
  expect [0, 1, 2].map(index => possible_totals(rack, column(index))) == [[1], [7], [7]]
}

test "the ways to finish a line are those of a weight that it can have" {
  ways = ways_to_finish(sample(empty), column(2), 9) else panic("there are few")
  expect ways.map(way => write(way)) == ["x 4 3", "1 2 4", "2 x 5"]
}

test "the ways leave out crossed spaces, and wheels that are elsewhere" {
  ways = ways_to_finish(sample("1 . . / . . x / . . ."), column(2), 9) else panic("there are few")
  expect ways.map(way => write(way)) == ["2 x 5"]
}

test "too many ways aren't passed off as all of them" {
  expect ways_to_finish(sample(empty), column(2), 2) is none
  expect ways_to_finish(sample(empty), column(2), 3) is not none
}

test "the ways are just those found by trial, each once" (seed: u16) {
  set_time_limit(120s)
  rack = part_way(runs[seed % runs.size], seed)
  for line in rack.plan.lines() {
    totals = possible_totals(rack, line)
    expected = level_fillings(rack.along(line), rack.plan.mark(line), rack.spare())
      .filter(weights => totals.has(weights.sum()))
    ways = ways_to_finish(rack, line, expected.size) else panic("it found too many")
    expect ways.map(way => way.map(Space.weight)).sorted() == expected.sorted()
    expect ways_to_finish(rack, line, expected.size - 1) is none
  }
}

// The ways to finish one line, found as a player would: first what it can weigh, and then which
// wheels could go where. Unlike a verdict, this trusts the crosses and looks at the other lines.
import ./balance { Space, Weight, is_balanced, is_past_saving, total_weight }
import ./fraction { Fraction }
import ./plan { Line }
import ./rack { Rack }

// What this line can weigh once it's finished, given that it shares the whole load with the lines
// that run beside it.
pub fn possible_totals(rack: Rack, line: Line) -> List<Int> {
  whole_load = rack.plan.whole_load()
  var taken_by_others = Set.of([0])
  for other in rack.plan.lines_of(line.axis) {
    if other == line { continue }
    var sums = Set<Int>()
    for total in totals_by_mark(rack, other, whole_load) {
      for taken in taken_by_others {
        if taken + total <= whole_load { sums.add(taken + total) }
      }
    }

    taken_by_others = sums
  }

  totals_by_mark(rack, line, whole_load).filter(total => taken_by_others.has(whole_load - total))
}

// A mark is a moment over a weight in lowest terms, so the weight is a multiple of its denominator.
fn totals_by_mark(rack: Rack, line: Line, whole_load: Int) -> List<Int> {
  spaces = rack.along(line)
  loaded = total_weight(spaces)
  if not spaces.has(:open) { return [loaded] }

  step = rack.plan.mark(line).denominator
  List.filled_by(whole_load / step, times => (times + 1) * step).filter(total => total >= loaded)
}

type Goal { mark: Fraction, spare: List<Weight>, totals: List<Int>, most_ways: Int }

// Every way to balance the line at a weight that it can have, each with its empty spaces crossed
// out. Returns none if there are more than `most_ways`.
pub fn ways_to_finish(rack: Rack, line: Line, most_ways: Int) -> List<List<Space>>? {
  totals = possible_totals(rack, line)
  goal = Goal { mark: rack.plan.mark(line), spare: rack.spare(), totals, most_ways }
  var spaces = rack.along(line), found = List<List<Space>>()
  collect(goal, edit spaces, edit found)
  if found.size <= most_ways { found } else { none }
}

// Tries each choice for the first open space, and leaves `spaces` as it was.
fn collect(goal: Goal, edit spaces: List<Space>, edit found: List<List<Space>>) {
  loaded = total_weight(spaces)
  if found.size > goal.most_ways or goal.totals.all(total => total < loaded) { return }
  step = spaces.find(:open) else {
    if goal.totals.has(loaded) and is_balanced(spaces, goal.mark) { found.push(copy spaces) }
    return
  }

  if is_past_saving(spaces, goal.mark, step) { return }
  spaces[step] = :crossed
  collect(goal, edit spaces, edit found)
  for weight in goal.spare {
    if spaces.has(:wheel(weight)) { continue }
    spaces[step] = :wheel(weight)
    collect(goal, edit spaces, edit found)
  }

  spaces[step] = :open
}

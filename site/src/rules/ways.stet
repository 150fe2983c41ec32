// The ways to finish one line, found as a player would: first what it can weigh, and then which
// wheels could go where. Unlike a verdict, this trusts the crosses and looks at the other lines.
import ./balance { Space, Weight, agrees, is_balanced, is_past_saving, total_weight }
import ./fraction { Fraction }
import ./plan { Line, Plan, the_lines_share_the_load }
import ./rack { Rack }

part proofs/ways

// What this line can weigh once it's finished, given that it shares the whole load with the lines
// that run beside it.
pub fn possible_totals(rack: Rack, line: Line) -> List<Int> {
  require line.index < rack.plan.side
  claim every solution: List<Space> {
    if rack.leads_to(solution) { result.has(rack.plan.weight_of(solution, line)) }
  }

  whole_load = rack.plan.whole_load()
  var taken_by_others = Set.of([0])
  prove every solution: List<Space> {
    if rack.leads_to(solution) {
      weight_beside(rack.plan, solution, line, rack.plan.side)
          == whole_load - rack.plan.weight_of(solution, line)
        and every count in 0..=rack.plan.side {
          weight_beside(rack.plan, solution, line, count) <= whole_load
        }
    }
  } by {
    the_others_take_the_rest(rack.plan, solution, line)
  }

  for done, other in rack.plan.lines_of(line.axis) {
    invariant every solution: List<Space> {
      if rack.leads_to(solution) {
        taken_by_others.has(weight_beside(rack.plan, solution, line, done))
      }
    }

    if other == line { continue }
    taken_by_others =
      sums_within(whole_load, taken_by_others, totals_by_mark(rack, other, whole_load))
  }

  totals_by_mark(rack, line, whole_load).filter(total => taken_by_others.has(whole_load - total))
}

fn sums_within(limit: Int, so_far: Set<Int>, totals: [Int]) -> Set<Int> {
  claim every total in totals {
    every taken in so_far {
      if 0 <= taken + total <= limit { result.has(taken + total) }
    }
  }

  var sums = Set<Int>()
  for total in totals {
    for taken in so_far {
      if taken + total <= limit { sums.add(taken + total) }
    }
  }

  sums
}

// A mark is a moment over a weight in lowest terms, so the weight is a multiple of its denominator.
fn totals_by_mark(rack: Rack, line: Line, whole_load: Int) -> List<Int> {
  require line.index < rack.plan.side
  claim every solution: List<Space> {
    if rack.leads_to(solution) and rack.plan.weight_of(solution, line) <= whole_load {
      result.has(rack.plan.weight_of(solution, line))
    }
  }

  spaces = rack.along(line)
  loaded = total_weight(spaces)
  step = rack.plan.mark(line).denominator
  prove every solution: List<Space> {
    if rack.leads_to(solution) {
      could_weigh(spaces, step, rack.plan.weight_of(solution, line))
    }
  } by {
    what_a_finished_line_weighs(spaces, rack.plan.line_of(solution, line), rack.plan.mark(line))
  }

  if not spaces.has(:open) { return [loaded] }
  multiples_within(whole_load, step).filter(total => total >= loaded)
}

fn multiples_within(limit: Int, step: Int) -> List<Int> {
  require step >= 1
  claim every total in 1..=limit {
    if total % step == 0 { result.has(total) }
  }

  multiples = List.filled_by(limit / step, times => (times + 1) * step)
  prove every total in 1..=limit {
    if total % step == 0 { multiples.get(total / step - 1) == total }
  }

  multiples
}

type Goal { mark: Fraction, spare: List<Weight>, totals: List<Int>, most_ways: Int }

// Every way to balance the line at a weight that it can have, each with its empty spaces crossed
// out. Returns none if there are more than `most_ways`.
pub fn ways_to_finish(rack: Rack, line: Line, most_ways: Int) -> List<List<Space>>? {
  totals = possible_totals(rack, line)
  goal = Goal { mark: rack.plan.mark(line), spare: rack.spare(), totals, most_ways }
  var spaces = rack.along(line), found = List<List<Space>>()
  collect(goal, edit spaces, edit found)
  if found.size <= most_ways { found } else { none }
}

// Tries each choice for the first open space, and leaves `spaces` as it was.
fn collect(goal: Goal, edit spaces: List<Space>, edit found: List<List<Space>>) {
  loaded = total_weight(spaces)
  if found.size > goal.most_ways or goal.totals.all(total => total < loaded) { return }
  step = spaces.find(:open) else {
    if goal.totals.has(loaded) and is_balanced(spaces, goal.mark) { found.push(copy spaces) }
    return
  }

  if is_past_saving(spaces, goal.mark, step) { return }
  spaces[step] = :crossed
  collect(goal, edit spaces, edit found)
  for weight in goal.spare {
    if spaces.has(:wheel(weight)) { continue }
    spaces[step] = :wheel(weight)
    collect(goal, edit spaces, edit found)
  }

  spaces[step] = :open
}

// The ways to finish one line, found as a player would: first what it can weigh, and then which
// wheels could go where. Unlike a verdict, this trusts the crosses and looks at the other lines.
import ./balance { Space, Weight, agrees, balances, is_balanced, is_past_saving, total_weight }
import ./fraction { Fraction }
import ./plan { Line, Plan, the_lines_share_the_load }
import ./rack { Rack }

part proofs/ways

// What this line can weigh once it's finished, given that it shares the whole load with the lines
// that run beside it.
pub fn possible_totals(rack: Rack, line: Line) -> List<Int> {
  require line.index < rack.plan.side
  claim every solution: List<Space> {
    if rack.leads_to(solution) { result.has(rack.plan.weight_of(solution, line)) }
  }

  // A hint lists these as they come.
  claim is_rising(result)

  whole_load = rack.plan.whole_load()
  var taken_by_others = Set.of([0])
  prove every solution: List<Space> {
    if rack.leads_to(solution) {
      weight_beside(rack.plan, solution, line, rack.plan.side)
          == whole_load - rack.plan.weight_of(solution, line)
        and every count in 0..=rack.plan.side {
          weight_beside(rack.plan, solution, line, count) <= whole_load
        }
    }
  } by {
    the_others_take_the_rest(rack.plan, solution, line)
  }

  for done, other in rack.plan.lines_of(line.axis) {
    invariant every solution: List<Space> {
      if rack.leads_to(solution) {
        taken_by_others.has(weight_beside(rack.plan, solution, line, done))
      }
    }

    if other == line { continue }
    taken_by_others =
      sums_within(whole_load, taken_by_others, totals_by_mark(rack, other, whole_load))
  }

  totals_by_mark(rack, line, whole_load).filter(total => taken_by_others.has(whole_load - total))
}

pub spec fn is_rising(totals: [Int]) -> Bool {
  every later in 0..totals.size {
    every earlier in 0..later { totals[earlier] < totals[later] }
  }
}

fn sums_within(limit: Int, so_far: Set<Int>, totals: [Int]) -> Set<Int> {
  claim every total in totals {
    every taken in so_far {
      if 0 <= taken + total <= limit { result.has(taken + total) }
    }
  }

  var sums = Set<Int>()
  for total in totals {
    for taken in so_far {
      if taken + total <= limit { sums.add(taken + total) }
    }
  }

  sums
}

// A mark is a moment over a weight in lowest terms, so the weight is a multiple of its denominator.
fn totals_by_mark(rack: Rack, line: Line, whole_load: Int) -> List<Int> {
  require line.index < rack.plan.side
  claim every solution: List<Space> {
    if rack.leads_to(solution) and rack.plan.weight_of(solution, line) <= whole_load {
      result.has(rack.plan.weight_of(solution, line))
    }
  }

  claim is_rising(result)

  spaces = rack.along(line)
  loaded = total_weight(spaces)
  step = rack.plan.mark(line).denominator
  prove every solution: List<Space> {
    if rack.leads_to(solution) {
      could_weigh(spaces, step, rack.plan.weight_of(solution, line))
    }
  } by {
    what_a_finished_line_weighs(spaces, rack.plan.line_of(solution, line), rack.plan.mark(line))
  }

  if not spaces.has(:open) { return [loaded] }
  multiples_within(whole_load, step).filter(total => total >= loaded)
}

fn multiples_within(limit: Int, step: Int) -> List<Int> {
  require step >= 1
  claim is_rising(result)
  claim every total in 1..=limit {
    if total % step == 0 { result.has(total) }
  }

  multiples = List.filled_by(limit / step, times => (times + 1) * step)
  prove every total in 1..=limit {
    if total % step == 0 { multiples.get(total / step - 1) == total }
  }

  multiples
}

// The way keeps what's in the line, settles the rest of it, and balances.
pub spec fn finishes(way: [Space], rack: Rack, line: Line) -> Bool {
  line.index < rack.plan.side
    and agrees(rack.plan.line_of(rack.spaces, line), way)
    and not way.has(:open)
    and balances(way, rack.plan.mark(line))
}

// Each of these finishes the line, and no solution's way is missing.
pub spec fn are_all_the_ways(ways: [List<Space>], rack: Rack, line: Line) -> Bool {
  line.index < rack.plan.side
    and (every way in ways { finishes(way, rack, line) })
    and every solution: List<Space> {
      if rack.leads_to(solution) {
        any way in ways { agrees(way, rack.plan.line_of(solution, line)) }
      }
    }
}

type Goal { mark: Fraction, spare: List<Weight>, totals: List<Int>, most_ways: Int }

// Every way to balance the line at a weight that it can have, each with its empty spaces crossed
// out. Returns none if there are more than `most_ways`.
pub fn ways_to_finish(rack: Rack, line: Line, most_ways: Int) -> List<List<Space>>? {
  require line.index < rack.plan.side
  claim if result is some(ways) {
    ways.size <= most_ways and are_all_the_ways(ways, rack, line)
  }

  totals = possible_totals(rack, line)
  goal = Goal { mark: rack.plan.mark(line), spare: rack.spare(), totals, most_ways }
  var spaces = rack.along(line), found = List<List<Space>>()
  collect(goal, edit spaces, edit found)
  if found.size > most_ways { return none }

  prove every solution: List<Space> {
    if rack.leads_to(solution) {
      any way in found { agrees(way, rack.plan.line_of(solution, line)) }
    }
  } by {
    a_solution_gives_a_way(rack, solution, line, goal)
    prove found.has(crossed_out(rack.plan.line_of(solution, line)))
  }

  found
}

// Each open space has a cross or a spare wheel of its own, and the line meets its goal.
spec fn is_way(way: [Space], spaces: [Space], goal: Goal) -> Bool {
  way.size == spaces.size
    and (every i in 0..spaces.size {
      if spaces[i] != :open {
        way[i] == spaces[i]
      } else {
        way[i] == :crossed
          or (way[i] is :wheel(weight)
            and goal.spare.has(weight)
            and every j in 0..way.size { j == i or way[j] != way[i] })
      }
    })
    and balances(way, goal.mark)
    and any total in goal.totals { total == way.sum(space => space.weight()) }
}

// Tries each choice for the first open space, and leaves `spaces` as it was.
fn collect(goal: Goal, edit spaces: List<Space>, edit found: List<List<Space>>) {
  claim spaces == old spaces
  claim found.size >= (old found).size and every way in old found { found.has(way) }
  claim every way in found { (old found).has(way) or is_way(way, spaces, goal) }
  claim found.size > goal.most_ways or every way: List<Space> {
    if is_way(way, spaces, goal) { found.has(way) }
  }

  loaded = total_weight(spaces)
  if found.size > goal.most_ways { return }
  if goal.totals.all(total => total < loaded) { return }

  step = spaces.find(:open) else {
    if goal.totals.has(loaded) and is_balanced(spaces, goal.mark) { found.push(copy spaces) }
    return
  }

  if is_past_saving(spaces, goal.mark, step) {
    proof a_line_that_is_past_saving_has_no_way(spaces, goal, step)
    return
  }

  spec start = spaces
  proof the_ways_part_at_an_open_space(start, goal, step)
  spaces[step] = :crossed
  collect(goal, edit spaces, edit found)
  for tried, weight in goal.spare {
    // Only this one space changes, and it holds the last choice that was tried.
    invariant every i in 0..start.size { i == step or spaces.get(i) == start[i] }
    invariant spaces[step] == :crossed
      or (spaces[step] is :wheel(last) and goal.spare[..tried].has(last))

    // Nothing but a way has been added.
    invariant every way in found { (old found).has(way) or is_way(way, start, goal) }

    // Any way that's still missing has a wheel here that hasn't been tried yet.
    invariant found.size > goal.most_ways or every way: List<Space> {
      if is_way(way, start, goal) {
        found.has(way) or (way[step] is :wheel(needed) and not goal.spare[..tried].has(needed))
      }
    }

    if spaces.has(:wheel(weight)) { continue }
    spaces[step] = :wheel(weight)
    prove spaces == start.with_item_at(step, :wheel(weight))
    collect(goal, edit spaces, edit found)
  }

  spaces[step] = :open
}

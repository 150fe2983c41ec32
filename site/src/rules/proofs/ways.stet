part of ways

// What the first `count` lines weigh that run the same way as `line`, leaving that one out.
spec fn weight_beside(plan: Plan, load: [Space], line: Line, count: Size) -> Int {
  require count <= plan.side and load.size == plan.side * plan.side
  claim 0 <= result <= count * 6 * balance.heaviest

  if count == 0 { return 0 }
  last = Line { axis: line.axis, index: count - 1 }
  weight_beside(plan, load, line, count - 1)
    + if last == line { 0 } else { plan.weight_of(load, last) }
}

proof fn the_others_take_the_rest(plan: Plan, solution: [Space], line: Line) {
  require plan.is_met_by(solution) and line.index < plan.side

  spec whole_load = plan.wheels.sum(weight => Int(weight))
  claim weight_beside(plan, solution, line, plan.side)
    == whole_load - plan.weight_of(solution, line)
  claim every count in 0..=plan.side { weight_beside(plan, solution, line, count) <= whole_load }

  the_lines_share_the_load(plan, solution, line.axis)
  only_one_line_is_left_out(plan, solution, line, plan.side)
}

proof fn only_one_line_is_left_out(plan: Plan, load: [Space], line: Line, count: Size) {
  require count <= plan.side and load.size == plan.side * plan.side
  claim plan.weight_of_first(load, line.axis, count) - weight_beside(plan, load, line, count)
    == if line.index < count { plan.weight_of(load, line) } else { 0 }
  claim every fewer in 0..=count {
    weight_beside(plan, load, line, fewer) <= weight_beside(plan, load, line, count)
  }

  if count > 0 { only_one_line_is_left_out(plan, load, line, count - 1) }
}

spec fn could_weigh(spaces: [Space], step: Int, total: Int) -> Bool {
  loaded = spaces.sum(space => space.weight())
  step >= 1
    and total >= 1
    and total % step == 0
    and total >= loaded
    and (total == loaded or spaces.has(:open))
}

proof fn what_a_finished_line_weighs(spaces: [Space], finished: [Space], mark: Fraction) {
  require agrees(spaces, finished) and balance.balances(finished, mark) and mark.is_reduced()
  claim could_weigh(spaces, mark.denominator, finished.sum(space => space.weight()))

  balance.a_line_weighs_a_multiple_of_its_denominator(finished, mark)
}

spec fn crossed_out(spaces: [Space]) -> [Space] {
  spaces.map(space => if space == :open { Space.crossed } else { space })
}

proof fn a_solution_gives_a_way(rack: Rack, solution: [Space], line: Line, goal: Goal) {
  require rack.leads_to(solution) and line.index < rack.plan.side
  require goal.mark == rack.plan.mark(line) and goal.totals.has(rack.plan.weight_of(solution, line))
  require every weight in rack.plan.wheels {
    goal.spare.has(weight) or rack.spaces.has(:wheel(weight))
  }

  spec finished = rack.plan.line_of(solution, line)
  claim is_way(crossed_out(finished), rack.plan.line_of(rack.spaces, line), goal)
  claim agrees(crossed_out(finished), finished)

  balance.only_weights_matter(crossed_out(finished), finished)
  prove plan.has_no_wheel_twice(finished)
  prove every spot, space in solution {
    if space is :wheel(weight) and rack.spaces[spot] == :open { goal.spare.has(weight) }
  }
}

proof fn a_line_that_is_past_saving_has_no_way(spaces: [Space], goal: Goal, step: Size) {
  require spaces.find(:open) == step and (step + 1) * goal.mark.denominator >= goal.mark.numerator
  require balance.exact_torque(spaces, goal.mark) > 0
  claim every way: List<Space> { not is_way(way, spaces, goal) } by {
    if is_way(way, spaces, goal) {
      balance.weight_beyond_the_mark_tips_it_further(way, spaces, goal.mark, step)
    }
  }
}

proof fn the_ways_part_at_an_open_space(spaces: [Space], goal: Goal, step: Size) {
  require spaces.get(step) == :open
  claim every way: List<Space> {
    is_way(way, spaces.with_item_at(step, :crossed), goal)
      == (is_way(way, spaces, goal) and way[step] == :crossed)
  }

  claim every weight in goal.spare {
    if not spaces.has(:wheel(weight)) {
      every way: List<Space> {
        is_way(way, spaces.with_item_at(step, :wheel(weight)), goal)
          == (is_way(way, spaces, goal) and way[step] == :wheel(weight))
      }
    }
  }
}

part of ways

// What the first `count` lines weigh that run the same way as `line`, leaving that one out.
spec fn weight_beside(plan: Plan, load: [Space], line: Line, count: Size) -> Int {
  require count <= plan.side and load.size == plan.side * plan.side
  claim 0 <= result <= count * 6 * balance.heaviest

  if count == 0 { return 0 }
  last = Line { axis: line.axis, index: count - 1 }
  weight_beside(plan, load, line, count - 1)
    + if last == line { 0 } else { plan.weight_of(load, last) }
}

proof fn the_others_take_the_rest(plan: Plan, solution: [Space], line: Line) {
  require plan.is_met_by(solution) and line.index < plan.side

  spec whole_load = plan.wheels.sum(weight => Int(weight))
  claim weight_beside(plan, solution, line, plan.side)
    == whole_load - plan.weight_of(solution, line)
  claim every count in 0..=plan.side { weight_beside(plan, solution, line, count) <= whole_load }

  the_lines_share_the_load(plan, solution, line.axis)
  only_one_line_is_left_out(plan, solution, line, plan.side)
}

proof fn only_one_line_is_left_out(plan: Plan, load: [Space], line: Line, count: Size) {
  require count <= plan.side and load.size == plan.side * plan.side
  claim plan.weight_of_first(load, line.axis, count) - weight_beside(plan, load, line, count)
    == if line.index < count { plan.weight_of(load, line) } else { 0 }
  claim every fewer in 0..=count {
    weight_beside(plan, load, line, fewer) <= weight_beside(plan, load, line, count)
  }

  if count > 0 { only_one_line_is_left_out(plan, load, line, count - 1) }
}

spec fn could_weigh(spaces: [Space], step: Int, total: Int) -> Bool {
  loaded = spaces.sum(space => space.weight())
  step >= 1
    and total >= 1
    and total % step == 0
    and total >= loaded
    and (total == loaded or spaces.has(:open))
}

proof fn what_a_finished_line_weighs(spaces: [Space], finished: [Space], mark: Fraction) {
  require agrees(spaces, finished) and balance.balances(finished, mark) and mark.is_reduced()
  claim could_weigh(spaces, mark.denominator, finished.sum(space => space.weight()))

  balance.a_line_weighs_a_multiple_of_its_denominator(finished, mark)
  finishing_only_adds_weight(spaces, finished)
  if not spaces.has(:open) { balance.only_weights_matter(spaces, finished) }
}

proof fn finishing_only_adds_weight(spaces: [Space], finished: [Space]) {
  require agrees(spaces, finished)
  claim spaces.sum(space => space.weight()) <= finished.sum(space => space.weight())

  if spaces.size > 0 {
    finishing_only_adds_weight(spaces[..spaces.size - 1], finished[..spaces.size - 1])
  }
}

import ./brute_force { count_solutions }
import ./hints
import ./rack { Rack }

test "each run has exactly one solution, which can be reasoned out" {
  set_time_limit(120s)
  run = runs[each(0..runs.size)]
  expect Rack.loaded(run.plan, run.answer).is_solved()
  expect count_solutions(run.plan) == 1
  expect hints.solve(run.plan) is not none
}

test "hints alone finish each run" {
  set_time_limit(120s)
  run = runs[each(0..runs.size)]
  var rack = Rack(run.plan)
  while hints.hint_for(rack, run.answer) is some(hint) { hint.apply(edit rack) }
  expect rack.is_solved()
}

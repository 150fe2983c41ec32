import ./brute_force { count_solutions }
import ./hints
import ./rack { Rack }

test "each run has exactly one solution, which can be reasoned out" {
  set_time_limit(120s)
  run = runs[each(0..runs.size)]
  expect Rack.loaded(run.plan, run.answer).is_solved()
  expect count_solutions(run.plan) == 1
  expect hints.solve(run.plan) is not none
}

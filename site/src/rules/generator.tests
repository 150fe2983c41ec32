import random
import ./brute_force { count_solutions }
import ./notation { spaces }
import ./rack { Rack }
import ./hints

fn generate(grade: Grade, seed: Int) -> (Plan, List<Space>) {
  var rng = random.new(seed)
  loop {
    run = try_once(grade, edit rng) else continue
    return (run.plan, run.answer)
  }
}

test "the count by trial finds every solution" {
  diagonal = Plan.for_load(spaces("1 . . / . 2 . / . . 3")) else panic("it has a plan")
  expect count_solutions(diagonal) == 6
}

test "a new puzzle has exactly one solution" {
  set_time_limit(120s)
  grade = each(Grade.light, Grade.middling, Grade.heavy)
  (plan, load) = generate(grade, each(0..3))
  expect plan.side == grade.side and plan.wheels.size == grade.wheel_count
  expect Rack.loaded(plan, load).is_solved()
  expect count_solutions(plan) == 1
}

// The hints take the end marks first, so they go another way than the generator's reasoning did.
test "hints alone finish a new puzzle of any size" {
  set_time_limit(120s)
  (plan, load) = generate(each(Grade.light, Grade.middling, Grade.heavy), each(3..5))
  var rack = Rack(plan)
  while hints.hint_for(rack, load) is some(hint) { hint.apply(edit rack) }
  expect rack.is_solved()
}

test "hints lead from any muddle to the solution" (seed: u8, moves: List<(u8, Space)>) {
  set_time_limit(120s)
  (plan, load) = generate(:light, seed)
  var rack = Rack(plan)
  for (spot, space) in moves { rack.put(spot % 16, space) }

  // Each space needs one hint to clear it and one to fill it, at the most.
  for _ in 0..32 {
    hint = hints.hint_for(rack, load) else break
    hint.apply(edit rack)
  }

  expect rack.is_solved()
}

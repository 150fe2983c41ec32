// Makes new puzzles, by scattering wheels at random until their plan can be reasoned out.
import random { Rng }
import ./balance { Space }
import ./hints
import ./plan { Axis, Plan, Side }

pub table Grade | side: Side | wheel_count: Int {
  light         | 4          | 7
  middling      | 5          | 9
  heavy         | 6          | 10
}

// Returns the solution of a new puzzle, or none if this try didn't make a good one. One try is
// short enough that a page can draw between them.
pub fn try_once(grade: Grade, edit rng: Rng) -> List<Space>? {
  loop {
    load = scatter(grade, edit rng)
    plan = Plan.for_load(load) else continue
    if not is_promising(plan, load) { continue }

    // A puzzle is dull if no step has two ways to choose between.
    steps = try hints.solve(plan)
    return if steps.any(step => step.ways.size > 1) { load } else { none }
  }
}

fn scatter(grade: Grade, edit rng: Rng) -> List<Space> {
  var load = List.filled(grade.side * grade.side, Space.open)
  for spot in 0..grade.wheel_count { load[spot] = :wheel(spot + 1) }
  rng.shuffle(edit load)
  load
}

// A line with a lone wheel has nothing to balance. And where the denominators say little about what
// the lines weigh, the search is long and seldom ends well.
fn is_promising(plan: Plan, load: [Space]) -> Bool {
  lone_wheels =
    plan.lines().count(line => line.spaces_in(load, plan.side).count(space => space != :open) == 1)
  lone_wheels < plan.side and Axis.all.all(axis => {
    2 * plan.lines_of(axis).sum(line => plan.mark(line).denominator) > plan.whole_load()
  })
}

// Makes new puzzles, by scattering wheels at random until their plan can be reasoned out.
import random { Rng }
import ./balance { Space }
import ./plan { Axis, Plan, Side }
import ./timetable { Run }

pub table Grade | side: Side | wheel_count: Int {
  light         | 4          | 7
  middling      | 5          | 9
  heavy         | 6          | 10
}

// Returns a new run, or none if this try didn't make a good one. One try is short enough that
// a page can draw between them.
pub fn try_once(grade: Grade, edit rng: Rng) -> Run? {
  claim if result is some(run) { run.plan.is_met_only_by(run.answer) }

  loop {
    load = scatter(grade, edit rng)
    plan = Plan.for_load(load) else continue
    if not is_promising(plan, load) { continue }

    // A puzzle is dull if no step has two ways to choose between.
    (run, steps) = try timetable.extra_run_with_steps(load)
    has_a_choice = steps.any(step => step.reason is :ways(_, ways) and ways.size > 1)
    return if has_a_choice { run } else { none }
  }
}

fn scatter(grade: Grade, edit rng: Rng) -> List<Space> {
  var load = List.filled(grade.side * grade.side, Space.open)
  for spot in 0..grade.wheel_count { load[spot] = :wheel(spot + 1) }
  rng.shuffle(edit load)
  load
}

// A line with a lone wheel has nothing to balance. And where the denominators say little about what
// the lines weigh, the search is long and seldom ends well.
fn is_promising(plan: Plan, load: [Space]) -> Bool {
  lone_wheels =
    plan.lines().count(line => line.spaces_in(load, plan.side).count(space => space != :open) == 1)
  lone_wheels < plan.side and Axis.all.all(axis => {
    2 * plan.lines_of(axis).sum(line => plan.mark(line).denominator) > plan.whole_load()
  })
}

// The puzzles. Each is written as its solution, from which its plan is worked out.
import ./balance { Space }
import ./hints { Deduction }
import ./notation
import ./plan { Plan }

pub type Run {
  pub readonly title: Text,
  pub readonly tip: Text,
  pub readonly answer: List<Space>,
  pub readonly plan: Plan,
}
  // Every run can be solved.
  claim @plan.is_met_by(@answer)

// Reasoning these out would slow the build, so a test does that for each of them.
fn scheduled(title: Str, load: Str, tip: Str) -> Run {
  answer = notation.spaces(load)
  Run { title, tip, plan: Plan.for_load(answer) else panic("this load has no plan"), answer }
}

pub const runs: List<Run> = [
  scheduled(
    "First Milk",
    "2 1 . / . 3 . / . . 4",
    "Drag a wheel into the rack. Twice as far from the triangle, it pulls twice as hard. Press the tag at the end of a line to see it tip.",
  ),
  scheduled(
    "Morning Curd",
    "1 . 2 / . 3 . / . 4 5",
    "A mark on the first or last space means a lone wheel, right on it. Cross out the rest of that line.",
  ),
  scheduled(
    "Cowbell Local",
    "1 6 . / 3 . 5 / 4 2 .",
    "Look at the denominators. A line whose mark is in sevenths weighs 7 kg, or a multiple of that.",
  ),
  scheduled(
    "Larch Wood",
    ". . . 6 / 4 . 1 . / . 3 . . / 2 5 . .",
    "A mark that falls between two spaces needs a wheel on each side of it, though not always next to it.",
  ),
  scheduled(
    "Chapel Halt",
    ". 5 3 . / . 7 6 . / . . 4 . / 1 . . 2",
    "The rows share the whole load, and so do the columns. Add up their denominators, and see how little is left over.",
  ),
  scheduled(
    "Marmot Express",
    ". 2 . . / . 7 4 . / 3 . 6 . / 1 . . 5",
    "Start with the largest denominator. Its line often has the fewest ways to balance.",
  ),
  scheduled(
    "Market Day",
    "6 . 5 . / 4 . 1 3 / . . 2 8 / . 7 . .",
    "A mark on a whole number may be a lone wheel, or several that cancel out.",
  ),
  scheduled(
    "Hay Meadow",
    ". . . 3 . / 7 2 . . . / . . 4 . . / . 5 . . 8 / . . 1 . 6",
    "If every way to balance a line leaves the same space empty, cross it out, and look at the line that meets it there.",
  ),
  scheduled(
    "Waterfall Span",
    "9 8 . . . / 1 . . 7 . / 2 . 6 . . / . . . . 3 / 5 . 4 . .",
    "The heaviest wheels fit in the fewest lines. Ask which lines could weigh enough to take them.",
  ),
  scheduled(
    "Föhn Wind",
    ". . . 5 3 / . . 7 . 8 / . 9 . 4 . / . 6 10 . . / 2 . 1 . .",
    "Doubling every weight leaves a balance point where it was, so a small denominator can hide a heavy line.",
  ),
  scheduled(
    "Harvest Fair",
    ". . . . 10 . / 5 . . . . 2 / 3 . . . . . / . 7 . 6 . . / . . 8 . 4 . / . . 1 . . 9",
    "In a big rack, most of the spaces stay empty. The crosses do half of the work.",
  ),
  scheduled(
    "Last Tram Down",
    ". . . 6 4 . / . . 8 5 . . / 7 . . . 10 . / . 2 9 . . . / 3 . . . . . / . . . . . 1",
    "When a line has a few ways left, try each, and see whether it takes a wheel that another line needs.",
  ),
]

// A run that isn't in the timetable. Its answer may come from saved text, which could be anything,
// so there's none unless it can be reasoned out.
pub fn extra_run(answer: [Space]) -> Run? {
  claim if result is some(run) { run.answer == answer and run.plan.is_met_only_by(answer) }

  (run, _) = try extra_run_with_steps(answer)
  run
}

pub fn extra_run_with_steps(answer: [Space]) -> (Run, List<Deduction>)? {
  plan = try Plan.for_load(answer)
  steps = try hints.solve(plan)
  tip = "This plan is fresh from the dairy. It has just one solution, and needs no guessing."
  (Run { title: "Extra run", tip, plan, answer }, steps)
}

// A run is known by its load, so that a saved rack is never matched with some other plan.
pub fn Run.id(self) -> Text { notation.write(@answer) }

// Its place in the timetable, counting from 1.
pub fn Run.number(self) -> Int? { runs.find(self).map(index => index + 1) }

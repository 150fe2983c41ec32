// The reasoning behind a hint. The same reasoning decides whether a plan is fit to be a puzzle.
import ./balance { Space, agrees }
import ./plan { Axis, Line, Plan }
import ./rack { Rack, a_solved_rack_leads_only_to_itself }
import ./ways { are_all_the_ways, finishes, possible_totals, ways_to_finish }

// Nobody is asked to compare more ways than this at once.
const most_ways = 6

pub data Move { spot: Size, space: Space }

// A way to finish a line. It's ruled out if it spoils something.
pub data Way { spaces: List<Space>, spoils: Spoiled? = none }

// Either a line is left with no way of its own, or else the rows, or the columns, can no longer
// weigh the whole load between them.
pub type Spoiled = line(Line) | total(Axis)

// Either the line's mark is on an end space, which leaves the others empty, or else the moves are
// what all the ways that aren't ruled out agree on.
pub type Reason = end_mark | ways(totals: List<Int>, ways: List<Way>)

pub data Deduction { line: Line, reason: Reason, moves: List<Move> }

pub spec fn Move.is_in(self, solution: [Space]) -> Bool {
  @spot < solution.size and @space.weight() == solution[@spot].weight()
}

pub spec fn Deduction.fills_in_part_of(self, solution: [Space]) -> Bool {
  every move in @moves { move.space != :open and move.is_in(solution) }
}

// All that a deduction tells the player is true of every solution that the rack leads to.
pub spec fn Deduction.is_sound(self, rack: Rack) -> Bool {
  @line.index < rack.plan.side
    and @reason.is_true_of(rack, @line)
    and not @moves.is_empty()
    and (every move in @moves { rack.spaces.get(move.spot) == :open and move.space != :open })
    and every solution: List<Space> {
      if rack.leads_to(solution) {
        every move in @moves { move.is_in(solution) }
      }
    }
}

pub spec fn Reason.is_true_of(self, rack: Rack, line: Line) -> Bool {
  require line.index < rack.plan.side

  match self {
    :end_mark => any end in 0..rack.plan.side { is_marked_end(rack.plan, line, end) }
    :ways(totals, ways) => leaves_each_solution(ways, rack, line) and every solution: List<Space> {
      if rack.leads_to(solution) { totals.has(rack.plan.weight_of(solution, line)) }
    }
  }
}

// The space that's `step` along the line is its first or its last, and the mark is exactly on it.
pub spec fn is_marked_end(plan: Plan, line: Line, step: Int) -> Bool {
  line.index < plan.side
    and (step == 0 or step == plan.side - 1)
    and plan.mark(line).numerator == (step + 1) * plan.mark(line).denominator
}

// Each way finishes the line and balances it. Each solution's way is listed, and isn't ruled out.
pub spec fn leaves_each_solution(ways: [Way], rack: Rack, line: Line) -> Bool {
  line.index < rack.plan.side
    and (every way in ways { finishes(way.spaces, rack, line) })
    and every solution: List<Space> {
      if rack.leads_to(solution) {
        any way in ways {
          way.spoils is none and agrees(way.spaces, rack.plan.line_of(solution, line))
        }
      }
    }
}

// The line's mark is on an end space, and this spot is another of its spaces, and is open.
pub spec fn is_open_beside_end_mark(rack: Rack, line: Line, spot: Int) -> Bool {
  any end in 0..rack.plan.side {
    is_marked_end(rack.plan, line, end) and any step in 0..rack.plan.side {
      step != end and spot == line.spot(step, rack.plan.side) and rack.spaces[spot] == :open
    }
  }
}

// No line is passed over that has a space to cross out beside an end mark: rows come before
// columns, and lower numbers first. The moves cross out all such spaces of the line, and do nothing
// else.
pub spec fn takes_the_first_end_mark(step: Deduction?, rack: Rack) -> Bool {
  (every line: Line {
    every spot in 0..rack.spaces.size {
      if is_open_beside_end_mark(rack, line, spot) {
        step is some(taken)
          and taken.reason == :end_mark
          and (if taken.line.axis == line.axis {
            taken.line.index <= line.index
          } else {
            taken.line.axis == :row
          })
          and if taken.line == line {
            any move in taken.moves { move.spot == spot }
          }
      }
    }
  })
    and if step is some(taken) and taken.reason == :end_mark {
      every move in taken.moves {
        move.space == :crossed and is_open_beside_end_mark(rack, taken.line, move.spot)
      }
    }
}

pub type Hint = mistake(spot: Size) | deduction(Deduction)

// Points out a wheel or a cross that's wrong, or else gives the easiest next step.
pub fn hint_for(rack: Rack, answer: [Space]) -> Hint? {
  claim if result is some(:deduction(step)) { step.is_sound(rack) }

  // What's called a mistake is a wheel or a cross that no solution has.
  claim if result is some(:mistake(spot)) and rack.plan.is_met_only_by(answer) {
    spot < rack.spaces.size and rack.spaces[spot] != :open and every solution: List<Space> {
      if rack.plan.is_met_by(solution) { rack.spaces[spot].weight() != solution[spot].weight() }
    }
  }

  // No mistake is passed over, so a deduction never builds on one.
  claim if rack.plan.is_met_by(answer) and not rack.plan.is_met_by(rack.spaces) {
    (result is some(:mistake(_))) == not rack.leads_to(answer)
  }

  // An end mark comes before any other deduction, and is never missed.
  claim if result is some(:deduction(step)) { takes_the_first_end_mark(step, rack) }
  claim if result is none and not rack.plan.is_met_by(rack.spaces) {
    takes_the_first_end_mark(none, rack)
  }

  if rack.is_solved() { return none }
  if first_mistake(rack, answer) is some(spot) { return :mistake(spot) }
  :deduction(end_mark_deduction(rack) else try next_deduction(rack))
}

// The first spot with a wheel or a cross that the answer doesn't have.
pub fn first_mistake(rack: Rack, answer: [Space]) -> Size? {
  for spot, space in rack.spaces {
    if space != :open and space.weight() != answer[spot].weight() { return spot }
  }

  none
}

pub fn Hint.apply(self, edit rack: Rack) {
  claim rack.plan == old rack.plan
  claim if self is :deduction(step) {
    every solution: List<Space> {
      if (old rack).leads_to(solution) and every move in step.moves { move.is_in(solution) } {
        rack.leads_to(solution)
      }
    }
  }

  // On the way to a solution, it adds all of its moves and disturbs nothing.
  claim if self is :deduction(step) {
    every solution: List<Space> {
      if (old rack).leads_to(solution) and step.fills_in_part_of(solution) {
        (every spot, was in old rack.spaces { was == :open or rack.spaces[spot] == was })
          and every move in step.moves { rack.spaces[move.spot] == move.space }
      }
    }
  }

  match self {
    :mistake(spot) => rack.put(spot, :open)
    :deduction(deduction) => for done, move in deduction.moves {
      invariant every solution: List<Space> {
        if (old rack).leads_to(solution) and deduction.fills_in_part_of(solution) {
          every made in deduction.moves[..done] { rack.spaces[made.spot] == made.space }
        }
      }

      rack.put(move.spot, move.space)
    }
  }
}

// A hint holds while the player only adds to the rack that it was given for, and until it has been
// carried out.
pub fn Hint.is_pending(self, given_for: Rack, rack: Rack) -> Bool {
  // So what it said of every solution is still true, and a mistake that it names is still there.
  claim if result {
    every solution: List<Space> {
      if rack.leads_to(solution) { given_for.leads_to(solution) }
    }
  }

  claim if result {
    rack.plan == given_for.plan
      and every spot, space in given_for.spaces { space == :open or rack.spaces[spot] == space }
  }

  if rack.plan != given_for.plan or rack.is_solved() { return false }
  for spot, space in given_for.spaces {
    if space != :open and rack.spaces[spot] != space { return false }
  }

  match self {
    :mistake(_) => true
    :deduction(deduction) => deduction.moves.any(move => rack.spaces[move.spot] != move.space)
  }
}

// The deductions that take an empty rack to a solved one. Each is forced, so a plan that has them
// has just one solution. They all compare ways, so that which plans are puzzles doesn't depend on
// the shortcuts that a hint takes.
pub fn solve(plan: Plan) -> List<Deduction>? {
  claim if result is not none {
    any answer: List<Space> { plan.is_met_only_by(answer) }
  }

  var rack = Rack(plan), steps = List<Deduction>()
  while not rack.is_solved() {
    // No step loses a solution, so they all end up in the same rack.
    invariant every solution: List<Space> {
      if plan.is_met_by(solution) { rack.leads_to(solution) }
    }

    step = try next_deduction(rack)
    Hint.deduction(step).apply(edit rack)
    steps.push(step)
  }

  prove every other: List<Space> {
    if plan.is_met_by(other) { balance.has_same_wheels(other, rack.spaces) }
  } by {
    a_solved_rack_leads_only_to_itself(rack, other)
  }

  steps
}

fn end_mark_deduction(rack: Rack) -> Deduction? {
  claim if result is some(step) { step.is_sound(rack) }
  claim takes_the_first_end_mark(result, rack)

  for line in rack.plan.lines() {
    moves = crosses_for_end_mark(rack, line)
    if not moves.is_empty() { return Deduction { line, reason: :end_mark, moves } }
  }

  none
}

// A mark on an end space has nothing beyond it, so a wheel anywhere else would tip the line.
fn crosses_for_end_mark(rack: Rack, line: Line) -> List<Move> {
  require line.index < rack.plan.side
  claim every move in result {
    move.space == :crossed and is_open_beside_end_mark(rack, line, move.spot)
  }

  claim every spot in 0..rack.spaces.size {
    if is_open_beside_end_mark(rack, line, spot) {
      any move in result { move.spot == spot }
    }
  }

  claim every solution: List<Space> {
    if rack.leads_to(solution) {
      every move in result { move.is_in(solution) }
    }
  }

  side = rack.plan.side
  mark = rack.plan.mark(line)
  end = [0, side - 1].first_where(step => mark.numerator == (step + 1) * mark.denominator)
    else return []
  prove every solution: List<Space> {
    if rack.leads_to(solution) {
      every step in 0..side { step == end or solution[line.spot(step, side)].weight() == 0 }
    }
  } by {
    balance.a_mark_on_an_end_space_means_a_lone_wheel(rack.plan.line_of(solution, line), mark, end)
  }

  var moves = List<Move>()
  for step in 0..side {
    spot = line.spot(step, side)
    if step != end and rack.spaces[spot] == :open { moves.push(Move { spot, space: :crossed }) }
  }

  moves
}

// Looks at each line alone before it tries a line's ways against the others.
fn next_deduction(rack: Rack) -> Deduction? {
  claim if result is some(step) { step.is_sound(rack) and step.reason != :end_mark }

  var choices = List<(Line, List<List<Space>>)>()
  for line in rack.plan.lines() {
    invariant every choice in choices { are_all_the_ways(choice.1, rack, choice.0) }

    if not rack.along(line).has(:open) { continue }
    if ways_to_finish(rack, line, most_ways) is some(ways) { choices.push((line, ways)) }
  }

  // Fewer ways are easier to compare, and a smaller denominator makes for easier sums.
  choices.sort_by(((line, ways)) => (ways.size, rack.plan.mark(line).denominator))
  for (line, ways) in choices {
    if deduce(rack, line, ways.map(spaces => Way { spaces })) is some(found) { return found }
  }

  for (line, ways) in choices {
    tried = ways.map(spaces => Way { spaces, spoils: spoiled_by(rack, line, spaces) })
    if deduce(rack, line, tried) is some(found) { return found }
  }

  none
}

fn deduce(rack: Rack, line: Line, take ways: List<Way>) -> Deduction? {
  proved require leaves_each_solution(ways, rack, line)
  claim if result is some(step) { step.is_sound(rack) and step.reason != :end_mark }

  standing = ways.filter(way => way.spoils is none)
  first = try standing.first()
  var moves = List<Move>()
  for step, space in first.spaces {
    invariant every solution: List<Space> {
      if rack.leads_to(solution) {
        every move in moves { move.is_in(solution) }
      }
    }

    spot = line.spot(step, rack.plan.side)
    if rack.spaces[spot] == :open and standing.all(way => way.spaces[step] == space) {
      moves.push(Move { spot, space })
    }
  }

  if moves.is_empty() { return none }
  Deduction { line, reason: :ways(possible_totals(rack, line), ways), moves }
}

fn spoiled_by(rack: Rack, line: Line, way: [Space]) -> Spoiled? {
  proved require finishes(way, rack, line)

  // A way is only ruled out if no solution has it.
  claim if result is not none {
    every solution: List<Space> {
      not (rack.leads_to(solution) and agrees(way, rack.plan.line_of(solution, line)))
    }
  }

  var trial = copy rack
  for step, space in way {
    invariant every solution: List<Space> {
      if rack.leads_to(solution) and agrees(way, rack.plan.line_of(solution, line)) {
        trial.leads_to(solution)
      }
    }

    trial.put(line.spot(step, rack.plan.side), space)
  }

  stuck = try rack.plan.lines().first_where(other => ways_to_finish(trial, other, 0) is not none)
  if possible_totals(trial, stuck).is_empty() { :total(stuck.axis) } else { :line(stuck) }
}

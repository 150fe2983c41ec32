// The reasoning behind a hint. The same reasoning decides whether a plan is fit to be a puzzle.
import ./balance { Space }
import ./plan { Line, Plan }
import ./rack { Rack }
import ./ways { possible_totals, ways_to_finish }

// Nobody is asked to compare more ways than this at once.
const most_ways = 6

pub data Move { spot: Size, space: Space }

// A way to finish a line. It's ruled out if it would leave another line with no way of its own.
pub data Way { spaces: List<Space>, spoils: Line? = none }

// `moves` are what all the ways that aren't ruled out agree on.
pub data Deduction { line: Line, totals: List<Int>, ways: List<Way>, moves: List<Move> }

pub type Hint = mistake(spot: Size) | deduction(Deduction)

// Points out a wheel or a cross that's wrong, or else gives the easiest next step.
pub fn hint_for(rack: Rack, answer: [Space]) -> Hint? {
  if rack.is_solved() { return none }
  for spot, space in rack.spaces {
    if space != :open and space.weight() != answer[spot].weight() { return :mistake(spot) }
  }

  :deduction(try next_deduction(rack))
}

pub fn Hint.apply(self, edit rack: Rack) {
  match self {
    :mistake(spot) => rack.put(spot, :open)
    :deduction(deduction) => for move in deduction.moves { rack.put(move.spot, move.space) }
  }
}

// A hint holds while the player only adds to the rack that it was given for, and until it has been
// carried out.
pub fn Hint.is_pending(self, given_for: Rack, rack: Rack) -> Bool {
  if rack.plan != given_for.plan or rack.is_solved() { return false }
  for spot, space in given_for.spaces {
    if space != :open and rack.spaces[spot] != space { return false }
  }

  match self {
    :mistake(_) => true
    :deduction(deduction) => deduction.moves.any(move => rack.spaces[move.spot] != move.space)
  }
}

// The deductions that take an empty rack to a solved one. Each is forced, so a plan that has them
// has just one solution.
pub fn solve(plan: Plan) -> List<Deduction>? {
  var rack = Rack(plan), steps = List<Deduction>()
  while not rack.is_solved() {
    step = try next_deduction(rack)
    Hint.deduction(step).apply(edit rack)
    steps.push(step)
  }

  steps
}

// Looks at each line alone before it tries a line's ways against the others.
fn next_deduction(rack: Rack) -> Deduction? {
  var choices = List<(Line, List<List<Space>>)>()
  for line in rack.plan.lines() {
    if not rack.along(line).has(:open) { continue }
    if ways_to_finish(rack, line, most_ways) is some(ways) { choices.push((line, ways)) }
  }

  // Fewer ways are easier to compare, and a smaller denominator makes for easier sums.
  choices.sort_by(((line, ways)) => (ways.size, rack.plan.mark(line).denominator))
  for (line, ways) in choices {
    if deduce(rack, line, ways.map(spaces => Way { spaces })) is some(found) { return found }
  }

  for (line, ways) in choices {
    tried = ways.map(spaces => Way { spaces, spoils: spoiled_line(rack, line, spaces) })
    if deduce(rack, line, tried) is some(found) { return found }
  }

  none
}

fn deduce(rack: Rack, line: Line, take ways: List<Way>) -> Deduction? {
  standing = ways.filter(way => way.spoils is none)
  first = try standing.first()
  var moves = List<Move>()
  for step, space in first.spaces {
    spot = line.spot(step, rack.plan.side)
    if rack.spaces[spot] == :open and standing.all(way => way.spaces[step] == space) {
      moves.push(Move { spot, space })
    }
  }

  if moves.is_empty() { return none }
  Deduction { line, totals: possible_totals(rack, line), ways, moves }
}

fn spoiled_line(rack: Rack, line: Line, way: [Space]) -> Line? {
  var trial = copy rack
  for step, space in way { trial.put(line.spot(step, rack.plan.side), space) }
  rack.plan.lines().first_where(other => ways_to_finish(trial, other, 0) is not none)
}

// Finds solutions and ways by trial, sharing no reasoning or arithmetic with the page's own code.
import ./balance { Space, Weight }
import ./fraction { Fraction }
import ./plan { Plan }

pub fn count_solutions(plan: Plan) -> Int {
  var weights = List<Int>()
  count_from(plan, edit weights)
}

// `weights` has the spaces that are decided, with 0 for an empty one.
fn count_from(plan: Plan, edit weights: List<Int>) -> Int {
  side = plan.side
  if weights.size > 0 and weights.size % side == 0 {
    if not is_level(weights[weights.size - side..], plan.row_marks[weights.size / side - 1]) {
      return 0
    }

    for column in 0..side {
      if is_lost(weights.chunks(side).map(row => row[column]), plan.column_marks[column], side) {
        return 0
      }
    }
  }

  unused = plan.wheels.map(weight => Int(weight)).filter(weight => not weights.has(weight))
  if weights.size == side * side {
    return if unused.is_empty() { 1 } else { 0 }
  }

  var count = 0
  for weight in unused + [0] {
    weights.push(weight)
    count += count_from(plan, edit weights)
    _ = weights.pop()
  }

  count
}

// The weights of every line that balances, and that has spare wheels in some of these open spaces.
pub fn level_fillings(spaces: [Space], mark: Fraction, spare: [Weight]) -> List<List<Int>> {
  var fillings: List<List<Int>> = [[]]
  for space in spaces {
    fillings = fillings.flat_map(start => {
      choices: List<Int> = match space {
        :open => spare.map(weight => Int(weight)).filter(weight => not start.has(weight)) + [0]
        :crossed => [0]
        :wheel(weight) => [weight]
      }

      choices.map(weight => start + [weight])
    })
  }

  fillings.filter(weights => is_level(weights, mark))
}

// A column that's already heavy at the bottom only gets more so as the rows go on.
fn is_lost(column: [Int], mark: Fraction, side: Int) -> Bool {
  if column.size == side { not is_level(column, mark) } else { lean(column, mark) > 0 }
}

fn is_level(weights: [Int], mark: Fraction) -> Bool {
  weights.sum() > 0 and lean(weights, mark) == 0
}

fn lean(weights: [Int], mark: Fraction) -> Int {
  var sum = 0
  for index, weight in weights {
    sum += weight * ((index + 1) * mark.denominator - mark.numerator)
  }

  sum
}

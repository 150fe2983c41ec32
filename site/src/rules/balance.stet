// The balance of one row or column. Its spaces stand at positions 1, 2, 3 and so on, and its mark
// is a position too.
import ./fraction { Fraction }

pub const heaviest = 10

// No two wheels of a load weigh the same, so a weight in kilograms also names a wheel.
pub type Weight = Int where 1 <= it <= heaviest
pub type Space = open | crossed | wheel(Weight)

pub fn Space.weight(self) -> Int {
  claim (result == 0) == (self is :open | :crossed)
  claim every kilograms: Weight { (result == kilograms) == (self == :wheel(kilograms)) }

  if self is :wheel(weight) { weight } else { 0 }
}

pub fn total_weight(spaces: [Space]) -> Int { spaces.sum(space => space.weight()) }

// The sum of each weight times its position.
pub spec fn exact_moment(spaces: [Space]) -> Int {
  last = spaces.last() else return 0
  exact_moment(spaces[..spaces.size - 1]) + last.weight() * spaces.size
}

// The center of mass, which is the moment over the weight, equals the mark. An empty line has none.
pub spec fn balances(spaces: [Space], mark: Fraction) -> Bool {
  weight = spaces.sum(space => space.weight())
  weight > 0 and exact_moment(spaces) * mark.denominator == weight * mark.numerator
}

fn moment(spaces: [Space]) -> Int {
  claim result == exact_moment(spaces)

  var sum = 0
  for index, space in spaces { sum += space.weight() * (index + 1) }
  sum
}

// How hard the line turns about the mark, in parts of the mark's denominator. It's negative if the
// end at position 1 goes down.
pub fn torque(spaces: [Space], mark: Fraction) -> Int {
  moment(spaces) * mark.denominator - total_weight(spaces) * mark.numerator
}

pub fn is_balanced(spaces: [Space], mark: Fraction) -> Bool {
  claim result == balances(spaces, mark)

  total_weight(spaces) > 0 and torque(spaces, mark) == 0
}

// Where the line balances, in lowest terms.
pub fn balance_point(spaces: [Space]) -> Fraction? {
  claim (result is none) == (total_weight(spaces) == 0)
  claim if result is some(point) { balances(spaces, point) and point.is_reduced() }

  weight = total_weight(spaces)
  if weight == 0 { return none }
  divisor = moment(spaces).gcd(weight)
  proof fraction.dividing_by_the_gcd_reduces(exact_moment(spaces), weight, divisor)
  Fraction { numerator: moment(spaces) / divisor, denominator: weight / divisor }
}

// A hint says this to the player, and the search for a line's ways relies on it.
pub proof fn a_line_weighs_a_multiple_of_its_denominator(spaces: [Space], mark: Fraction) {
  require balances(spaces, mark) and mark.is_reduced()
  claim spaces.sum(space => space.weight()) % mark.denominator == 0

  fraction.an_equal_fraction_is_scaled_up(
    mark,
    exact_moment(spaces),
    spaces.sum(space => space.weight()),
  )
}

// Each wheel is where `finished` has it, and each cross is on a space that `finished` leaves empty.
pub spec fn agrees(spaces: [Space], finished: [Space]) -> Bool {
  spaces.size == finished.size and every i in 0..spaces.size {
    spaces[i] == :open or spaces[i].weight() == finished[i].weight()
  }
}

// They differ only in which of the empty spaces are crossed out.
pub spec fn has_same_wheels(a: [Space], b: [Space]) -> Bool {
  a.size == b.size and every i in 0..a.size { a[i].weight() == b[i].weight() }
}

// A cross weighs the same as an open space.
pub proof fn only_weights_matter(a: [Space], b: [Space]) {
  require a.size == b.size and every i in 0..a.size { a[i].weight() == b[i].weight() }
  claim exact_moment(a) == exact_moment(b)
  claim a.sum(space => space.weight()) == b.sum(space => space.weight())

  if a.size > 0 { only_weights_matter(a[..a.size - 1], b[..b.size - 1]) }
}

// Whether the line is already down at its far end, with every space from the index `from` on lying
// beyond the mark. More weight in those spaces can't balance it, so a search can stop.
pub fn is_past_saving(spaces: [Space], mark: Fraction, from: Size) -> Bool {
  (from + 1) * mark.denominator >= mark.numerator and torque(spaces, mark) > 0
}

pub spec fn exact_torque(spaces: [Space], mark: Fraction) -> Int {
  exact_moment(spaces) * mark.denominator - spaces.sum(space => space.weight()) * mark.numerator
}

pub proof fn weight_beyond_the_mark_tips_it_further(
  after: [Space],
  before: [Space],
  mark: Fraction,
  from: Size,
) {
  require after.size == before.size and (from + 1) * mark.denominator >= mark.numerator
  require every i in 0..after.size {
    after[i] == before[i] or (i >= from and after[i].weight() >= before[i].weight())
  }

  claim exact_torque(after, mark) >= exact_torque(before, mark)

  if after.size > 0 {
    last = after.size - 1
    weight_beyond_the_mark_tips_it_further(after[..last], before[..last], mark, from)
    prove (after[last].weight() - before[last].weight())
        * (after.size * mark.denominator - mark.numerator)
      >= 0
  }
}

// With the mark on an end space, every other wheel would pull the same way.
pub proof fn a_mark_on_an_end_space_means_a_lone_wheel(spaces: [Space], mark: Fraction, end: Int) {
  require (end == 0 or end == spaces.size - 1) and mark.numerator == (end + 1) * mark.denominator
  require balances(spaces, mark)
  claim every i in 0..spaces.size { i == end or spaces[i].weight() == 0 }

  the_moment_lies_between_the_ends(spaces)
}

proof fn the_moment_lies_between_the_ends(spaces: [Space]) {
  spec weight = spaces.sum(space => space.weight())
  claim 0 <= weight <= exact_moment(spaces) <= weight * spaces.size
  claim if exact_moment(spaces) == weight {
    every i in 1..spaces.size { spaces[i].weight() == 0 }
  }

  claim if exact_moment(spaces) == weight * spaces.size {
    every i in 0..spaces.size - 1 { spaces[i].weight() == 0 }
  }

  if spaces.size > 0 { the_moment_lies_between_the_ends(spaces[..spaces.size - 1]) }
}

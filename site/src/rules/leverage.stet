// The working behind a line's balance: weight times distance, on each side of the mark.
import ./balance { Space, Weight, balances, exact_torque, torque }
import ./fraction { Fraction }

// The near end of a line has position 1.
pub type End = near | far

pub data Pull { weight: Weight, distance: Fraction }

pub spec fn lies_toward(index: Int, mark: Fraction, end: End) -> Bool {
  match end {
    :near => (index + 1) * mark.denominator < mark.numerator
    :far => (index + 1) * mark.denominator > mark.numerator
  }
}

// The indexes of the wheels that lie between the mark and this end, in order.
pub spec fn wheels_toward(spaces: [Space], mark: Fraction, end: End) -> [Int] {
  claim every index in result { 0 <= index < spaces.size }

  if spaces.is_empty() { return [] }
  last = spaces.size - 1
  earlier = wheels_toward(spaces[..last], mark, end)
  if spaces[last] is :wheel(_) and lies_toward(last, mark, end) {
    earlier + [last]
  } else {
    earlier
  }
}

// This and the pull are in parts of the mark's denominator.
pub spec fn exact_distance(index: Int, mark: Fraction) -> Int {
  (mark.numerator - (index + 1) * mark.denominator).abs()
}

pub spec fn exact_pull(spaces: [Space], mark: Fraction, end: End) -> Int {
  wheels_toward(spaces, mark, end)
    .sum(index => spaces[index].weight() * exact_distance(index, mark))
}

// How far the space at this index is beyond the mark, in parts of the mark's denominator.
fn offset(index: Int, mark: Fraction) -> Int { (index + 1) * mark.denominator - mark.numerator }

pub fn distance(index: Int, mark: Fraction) -> Fraction {
  claim result.numerator == exact_distance(index, mark) and result.denominator == mark.denominator

  Fraction { numerator: offset(index, mark).abs(), denominator: mark.denominator }
}

// A wheel that's right on the mark pulls toward neither end.
pub fn pulls(spaces: [Space], mark: Fraction, end: End) -> List<Pull> {
  claim result.size == wheels_toward(spaces, mark, end).size
  claim every at, index in wheels_toward(spaces, mark, end) {
    spaces[index] == :wheel(result[at].weight)
      and result[at].distance.numerator == exact_distance(index, mark)
      and result[at].distance.denominator == mark.denominator
  }

  var found = List<Pull>()
  for index, space in spaces {
    invariant found.size == wheels_toward(spaces[..index], mark, end).size
    invariant every at, done in wheels_toward(spaces[..index], mark, end) {
      spaces[done] == :wheel(found[at].weight)
        and found[at].distance.numerator == exact_distance(done, mark)
        and found[at].distance.denominator == mark.denominator
    }

    if space is :wheel(weight) and end_for(offset(index, mark)) == end {
      found.push(Pull { weight, distance: distance(index, mark) })
    }
  }

  found
}

pub fn total_pull(spaces: [Space], mark: Fraction, end: End) -> Fraction {
  claim result.numerator == exact_pull(spaces, mark, end) and result.denominator == mark.denominator

  numerator = pulls(spaces, mark, end).sum(pull => pull.weight * pull.distance.numerator)
  Fraction { numerator, denominator: mark.denominator }
}

pub fn lower_end(spaces: [Space], mark: Fraction) -> End? {
  claim (result == :near) == (exact_pull(spaces, mark, :near) > exact_pull(spaces, mark, :far))
  claim (result == :far) == (exact_pull(spaces, mark, :far) > exact_pull(spaces, mark, :near))

  proof the_pulls_decide_the_balance(spaces, mark)
  end_for(torque(spaces, mark))
}

// The working on the seesaw never contradicts the verdict below it.
pub proof fn the_pulls_decide_the_balance(spaces: [Space], mark: Fraction) {
  spec near = exact_pull(spaces, mark, :near)
  spec far = exact_pull(spaces, mark, :far)
  claim far - near == exact_torque(spaces, mark)
  claim balances(spaces, mark) == (near == far and any space in spaces { space is :wheel(_) })

  if spaces.size > 0 {
    the_pulls_decide_the_balance(spaces[..spaces.size - 1], mark)
  }
}

fn end_for(signed: Int) -> End? {
  if signed < 0 { :near } else if signed > 0 { :far } else { none }
}

// How far to draw the line tipped, from -1 to 1. Even the smallest miss tips it enough to see.
pub fn tilt(spaces: [Space], mark: Fraction) -> F64 {
  spec near = exact_pull(spaces, mark, :near)
  spec far = exact_pull(spaces, mark, :far)
  claim if near == far { result == 0.0 }

  // The extra thousandth is room for rounding.
  claim if near > far { -1.001 <= result <= -0.3 }
  claim if far > near { 0.3 <= result <= 1.001 }

  end = lower_end(spaces, mark) else return 0.0
  miss = F64(torque(spaces, mark).abs()) / F64(mark.denominator)
  prove 0.0 <= miss <= 1e19
  amount = 0.3 + 0.7 * miss / (miss + 3.0)
  prove 0.3 <= amount
  prove amount <= 1.001
  if end == :near { -amount } else { amount }
}

// The working behind a line's balance: weight times distance, on each side of the mark.
import ./balance { Space, Weight, torque }
import ./fraction { Fraction }

// The near end of a line has position 1.
pub type End = near | far

pub data Pull { weight: Weight, distance: Fraction }

// How far the space at this index is beyond the mark, in parts of the mark's denominator.
fn offset(index: Int, mark: Fraction) -> Int { (index + 1) * mark.denominator - mark.numerator }

pub fn distance(index: Int, mark: Fraction) -> Fraction {
  Fraction { numerator: offset(index, mark).abs(), denominator: mark.denominator }
}

// A wheel that's right on the mark pulls toward neither end.
pub fn pulls(spaces: [Space], mark: Fraction, end: End) -> List<Pull> {
  var found = List<Pull>()
  for index, space in spaces {
    if space is :wheel(weight) and end_for(offset(index, mark)) == end {
      found.push(Pull { weight, distance: distance(index, mark) })
    }
  }

  found
}

pub fn total_pull(spaces: [Space], mark: Fraction, end: End) -> Fraction {
  numerator = pulls(spaces, mark, end).sum(pull => pull.weight * pull.distance.numerator)
  Fraction { numerator, denominator: mark.denominator }
}

pub fn lower_end(spaces: [Space], mark: Fraction) -> End? { end_for(torque(spaces, mark)) }

fn end_for(signed: Int) -> End? {
  if signed < 0 { :near } else if signed > 0 { :far } else { none }
}

// How far to draw the line tipped, from -1 to 1. Even the smallest miss tips it enough to see.
pub fn tilt(spaces: [Space], mark: Fraction) -> F64 {
  end = lower_end(spaces, mark) else return 0.0
  miss = F64(torque(spaces, mark).abs()) / F64(mark.denominator)
  amount = 0.3 + 0.7 * miss / (miss + 3.0)
  if end == :near { -amount } else { amount }
}

// Where a line balances with the wheels that it has now, and how far that is from its mark.
import ./balance {
  Space, balance_point, balances, exact_moment, has_same_wheels, torque, total_weight,
}
import ./fraction { Fraction, in_two_places }
import ./plan { Axis }

// The exact gap decides whether the line is on its mark, since a near miss can round to 0.00.
pub fn describe(spaces: [Space], mark: Fraction, axis: Axis) -> Text {
  claim result == sentence(spaces, mark, axis)

  // The player is never told that a line is on its mark when it isn't, however near it comes.
  claim result.ends_with("on its mark.") == balances(spaces, mark)

  center = balance_point(spaces) else return "Nothing on it to balance yet."
  proof fraction.equal_fractions_round_alike(center, exact_moment(spaces), total_weight(spaces))
  miss = torque(spaces, mark)
  if miss == 0 { return "Balances now at {center.decimal()}, on its mark." }

  gap = Fraction { numerator: miss.abs(), denominator: total_weight(spaces) * mark.denominator }
  side = if miss < 0 { axis.before } else { axis.beyond }
  "Balances now at {center.decimal()}, which is {describe_gap(gap)} {side} its mark."
}

fn describe_gap(gap: Fraction) -> Text {
  // A miss never reads as no gap.
  claim result != "0.00"

  if 200 * gap.numerator < gap.denominator { "less than 0.01" } else { gap.decimal() }
}

// The center of mass is the moment over the weight, and the gap is that less the mark.
pub spec fn sentence(spaces: [Space], mark: Fraction, axis: Axis) -> Str {
  if not any space in spaces { space is :wheel(_) } { return "Nothing on it to balance yet." }
  weight = spaces.sum(space => space.weight())
  center = in_two_places(exact_moment(spaces), weight)
  if balances(spaces, mark) { return "Balances now at {center}, on its mark." }

  beyond = exact_moment(spaces) * mark.denominator - mark.numerator * weight
  is_near = 1000 * beyond.abs() < 5 * weight * mark.denominator
  gap = if is_near {
    "less than 0.01"
  } else {
    in_two_places(beyond.abs(), weight * mark.denominator)
  }

  side = match axis {
    :row => if beyond < 0 { "left of" } else { "right of" }
    :column => if beyond < 0 { "above" } else { "below" }
  }

  "Balances now at {center}, which is {gap} {side} its mark."
}

pub proof fn crosses_never_change_it(a: [Space], b: [Space], mark: Fraction, axis: Axis) {
  require has_same_wheels(a, b)
  claim describe(a, mark, axis) == describe(b, mark, axis)

  balance.only_weights_matter(a, b)
}

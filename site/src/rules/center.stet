// Where a line balances with the wheels that it has now, and how far that is from its mark.
import ./balance { Space, balance_point }
import ./fraction { Fraction }
import ./plan { Axis }

// The exact gap decides whether the line is on its mark, since a near miss can round to 0.00.
pub fn describe(spaces: [Space], mark: Fraction, axis: Axis) -> Text {
  center = balance_point(spaces) else return "Nothing on it to balance yet."
  beyond = center.numerator * mark.denominator - mark.numerator * center.denominator
  if beyond == 0 { return "Balances now at {center.decimal()}, on its mark." }

  gap = Fraction { numerator: beyond.abs(), denominator: center.denominator * mark.denominator }
  side = if beyond < 0 { axis.before } else { axis.beyond }
  "Balances now at {center.decimal()}, which is {gap.decimal()} {side} its mark."
}

// Exact fractions. They aren't reduced, so that all the figures of one line share a denominator and
// can be compared at a glance.
pub data Fraction { numerator: Int, denominator: Int } where numerator >= 0 and denominator >= 1

pub fn Fraction.whole(self) -> Int { @numerator / @denominator }

// The numerator of what's left after the whole part.
pub fn Fraction.rest(self) -> Int { @numerator % @denominator }

// Writes a mixed number, such as "2 1/3".
pub fn Fraction.mixed(self) -> Text {
  if @rest() == 0 { return "{@whole()}" }
  if @whole() == 0 { return "{@rest()}/{@denominator}" }
  "{@whole()} {@rest()}/{@denominator}"
}

// This rounds, so it's only for drawing.
pub fn Fraction.approximate(self) -> F64 { F64(@numerator) / F64(@denominator) }

expect Fraction { numerator: 7, denominator: 3 }.mixed() == "2 1/3"
expect Fraction { numerator: 6, denominator: 3 }.mixed() == "2"
expect Fraction { numerator: 2, denominator: 4 }.mixed() == "2/4"
expect Fraction { numerator: 0, denominator: 3 }.mixed() == "0"

// Exact fractions. They aren't reduced, so that all the figures of one line share a denominator and
// can be compared at a glance.
part proofs/fraction

pub data Fraction { numerator: Int, denominator: Int } where numerator >= 0 and denominator >= 1

pub fn Fraction.whole(self) -> Int { @numerator / @denominator }

// The numerator of what's left after the whole part.
pub fn Fraction.rest(self) -> Int {
  claim 0 <= result < @denominator and @whole() * @denominator + result == @numerator

  @numerator % @denominator
}

// Writes a mixed number, such as "2 1/3".
pub fn Fraction.mixed(self) -> Text {
  if @rest() == 0 { return "{@whole()}" }
  if @whole() == 0 { return "{@rest()}/{@denominator}" }
  "{@whole()} {@rest()}/{@denominator}"
}

// Writes two decimal places, such as "2.30". It keeps to whole numbers, since a float can fall just
// short of a half that has to be rounded up.
pub fn Fraction.decimal(self) -> Text {
  claim result == in_two_places(@numerator, @denominator)

  hundredths = (200 * @numerator + @denominator) / (2 * @denominator)
  "{hundredths / 100}.{hundredths / 10 % 10}{hundredths % 10}"
}

pub spec fn in_two_places(top: Int, bottom: Int) -> Str {
  require top >= 0 and bottom >= 1

  hundredths = nearest_hundredths(top, bottom)
  "{hundredths / 100}.{hundredths % 100 / 10}{hundredths % 10}"
}

pub spec fn nearest_hundredths(top: Int, bottom: Int) -> Int {
  require top >= 0 and bottom >= 1

  // It's at most half a hundredth too high, and less than that too low.
  claim (2 * result - 1) * bottom <= 200 * top < (2 * result + 1) * bottom

  100 * top / bottom + if 2 * (100 * top % bottom) >= bottom { 1 } else { 0 }
}

pub proof fn equal_fractions_round_alike(one: Fraction, top: Int, bottom: Int) {
  require bottom >= 1 and top * one.denominator == bottom * one.numerator
  claim top >= 0
  claim nearest_hundredths(one.numerator, one.denominator) == nearest_hundredths(top, bottom)

  // The bounds on the first hold for the second, and only one whole number lies within them.
  nearest = nearest_hundredths(one.numerator, one.denominator)
  prove (2 * nearest - 1) * bottom * one.denominator <= 200 * top * one.denominator

  // The upper bound carries over as the lower one does.
  prove 200 * top * one.denominator < (2 * nearest + 1) * bottom * one.denominator
}

// This rounds, so it's only for drawing.
pub fn Fraction.approximate(self) -> F64 { F64(@numerator) / F64(@denominator) }

pub spec fn share_no_factor(top: Int, bottom: Int) -> Bool {
  every factor in 2..=bottom { top % factor != 0 or bottom % factor != 0 }
}

pub spec fn Fraction.is_reduced(self) -> Bool { share_no_factor(@numerator, @denominator) }

pub proof fn dividing_by_the_gcd_reduces(top: Int, bottom: Int, gcd: Int) {
  require top >= 0 and bottom >= 1 and gcd >= 1 and top % gcd == 0 and bottom % gcd == 0
  require every common in 1..=bottom {
    if top % common == 0 and bottom % common == 0 { gcd % common == 0 }
  }

  claim share_no_factor(top / gcd, bottom / gcd)

  // If they still shared a factor, the gcd times that would divide both, and so divide the gcd.
  prove every factor in 2..=bottom / gcd {
    top / gcd % factor != 0 or bottom / gcd % factor != 0
  } by {
    if top / gcd % factor == 0 and bottom / gcd % factor == 0 {
      division_is_unique(top, gcd * factor, top / gcd / factor, 0)

      // It divides the bottom as it does the top.
      division_is_unique(bottom, gcd * factor, bottom / gcd / factor, 0)

      // But it's too large to divide the gcd.
      division_is_unique(gcd, gcd * factor, 0, gcd)
    }
  }
}

pub proof fn an_equal_fraction_is_scaled_up(reduced: Fraction, numerator: Int, denominator: Int) {
  require reduced.is_reduced() and denominator >= 0
  require numerator * reduced.denominator == denominator * reduced.numerator
  claim denominator % reduced.denominator == 0

  euclid(reduced.numerator, reduced.denominator, numerator, denominator)
}

expect Fraction { numerator: 7, denominator: 3 }.mixed() == "2 1/3"
expect Fraction { numerator: 6, denominator: 3 }.mixed() == "2"
expect Fraction { numerator: 2, denominator: 4 }.mixed() == "2/4"
expect Fraction { numerator: 0, denominator: 3 }.mixed() == "0"

test "a decimal has two places, and a half is rounded up" {
  for (numerator, denominator, written) in [
    (4, 1, "4.00"),
    (22, 5, "4.40"),
    (52, 17, "3.06"),
    (13, 8, "1.63"),
    (9, 40, "0.23"),
    (201, 200, "1.01"),
    (1, 201, "0.00"),
    (399, 200, "2.00"),
  ] {
    expect Fraction { numerator, denominator }.decimal() == written
  }
}

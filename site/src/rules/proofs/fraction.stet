part of fraction

// Euclid's lemma, by Euclid's algorithm: if a/b is top/bottom in lowest terms, bottom divides b.
proof fn euclid(top: Int, bottom: Int, a: Int, b: Int) {
  require top >= 0
    and bottom >= 1
    and b >= 0
    and share_no_factor(top, bottom)
    and a * bottom == b * top
  decreases bottom
  claim b % bottom == 0

  rest = top % bottom
  if rest != 0 {
    // Take the whole part off both fractions, and turn them upside down.
    less = a - top / bottom * b
    euclid(bottom, rest, b, less)
    prove b * rest == less / rest * bottom * rest
  }
}

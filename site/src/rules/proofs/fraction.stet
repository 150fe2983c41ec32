part of fraction

// Euclid's lemma, by Euclid's algorithm: if a/b is top/bottom in lowest terms, bottom divides b.
proof fn euclid(top: Int, bottom: Int, a: Int, b: Int) {
  require top >= 0
    and bottom >= 1
    and b >= 0
    and share_no_factor(top, bottom)
    and a * bottom == b * top
  decreases bottom
  claim b % bottom == 0

  rest = top % bottom
  whole = top / bottom
  if rest == 0 {
    prove bottom % bottom == 0
    prove bottom == 1
  } else {
    prove every factor in 2..=rest {
      if bottom % factor == 0 and rest % factor == 0 { top % factor == 0 }
    } by {
      division_is_unique(top, factor, whole * (bottom / factor) + rest / factor, 0)
    }

    less = a - whole * b
    prove b * rest == less * bottom
    euclid(bottom, rest, b, less)
    prove b * rest == less / rest * bottom * rest
    division_is_unique(b, bottom, less / rest, 0)
  }
}

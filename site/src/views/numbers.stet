// Fractions, set with one number above the other.
import ../rules/fraction { Fraction }

pub view Mixed(value: Fraction) {
  <span class="mixed">
    if value.rest() == 0 {
      "{value.whole()}"
    } else {
      "{value.whole()} "
      <Stacked value={Fraction { numerator: value.rest(), denominator: value.denominator }}/>
    }
  </span>
}

pub view Stacked(value: Fraction) {
  if value.denominator == 1 or value.numerator == 0 {
    "{value.numerator}"
  } else {
    <span class="stacked">
      <span>"{value.numerator}"</span>
      <span class="sr-only">"/"</span>
      <span>"{value.denominator}"</span>
    </span>
  }
}
